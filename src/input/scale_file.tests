import ./samples { Sample }

const sample = Sample {
  text: "# Edit me.\nfrom 2.5 #FF0000\nno-data #303030\nfrom 0 #f0f1f2\n",
  parse,
}

test "the bands are sorted as they're read" {
  scale = parse(sample.text)
  expect scale.bands == [
    Band { from: 0, color: Color { red: 240, green: 241, blue: 242 } },
    Band { from: 2.5, color: Color { red: 255, green: 0, blue: 0 } },
  ]
  expect scale.no_data.ground == Color { red: 48, green: 48, blue: 48 }
}

test "a bad line is refused" {
  color = each("#f00", "ff00000", "#ff00000", "#gg0000", "#+f0000")
  expect sample.refusal("#FF0000", color)
    == "2: expected a color such as #2f80d0, but found \"{color}\""
  expect sample.refusal("2.5", "-1") == "2: expected a rain rate of 0 or more, but found \"-1\""
  expect sample.refusal("from 2.5", "2.5").starts_with("2: expected \"from RATE")
  expect sample.refusal("from 0", "no-data") == "4: there's already a \"no-data\" line"
}

test "a scale that can't be painted with is refused, with the reason" {
  expect sample.refusal("no-data", "#") == "0: there's no \"no-data\" line"
  expect sample.refusal("from 0", "from 1") == "0: there's no band from 0, so dry air has no color"
  expect sample.refusal("2.5", "0.0") == "0: two bands start at 0.00"
  expect sample.refusal("#f0f1f2", "#404040")
    == "0: the color from 0.00 looks too much like no data"
}

test "dry air that looks like no data is refused, though one channel is far off" {
  (no_data, dry) = each(("#00ff00", "#40ff00"), ("#ffff00", "#ffff40"), ("#000040", "#000000"))
  expect parse("no-data {no_data}\nfrom 0 {dry}\n") fails BadInput {
    message: "the color from 0.00 looks too much like no data",
    ..,
  }
}
