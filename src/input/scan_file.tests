import ./samples { Sample }

const sample = Sample {
  text: """
    # Alder Hill
    slot 2027-01-07T06:00:00Z
    site 12.5 -3

    sweep elevation 0.5 beam 1 start 2 length 0.25 gates 3
    ray 0 12.5 M -32
    ray 359.5 B B 55
    sweep elevation 3 beam 2 start 0 length 1 gates 1
    ray 90 0
    end
    """,
  parse,
}

test "each ray gets its own sweep's geometry" {
  site = Place { east: 12.5, north: -3 }
  low = Sweep { site, elevation: 0.5, beam_width: 1, start: 2, gate_length: 0.25 }
  high = Sweep { site, elevation: 3, beam_width: 2, start: 0, gate_length: 1 }
  scan = parse(sample.text)
  expect time.format(scan.slot) == "2027-01-07T06:00:00.000Z"
  expected: List<Ray> = [
    Ray(low, 0, [:valid(12.5), :missing, :valid(-32)]),
    Ray(low, 359.5, [:blocked, :blocked, :valid(55)]),
    Ray(high, 90, [:valid(0)]),
  ]

  expect scan.rays == expected
}

test "a file from Windows reads the same" {
  expect parse("\u{feff}" + sample.text.replace("\n", "\r\n")) == parse(sample.text)
}

test "a radar that's down may send no sweeps" {
  expect parse("slot 2027-01-07T06:00:00Z\nend").rays.is_empty()
}

test "any gate reads back as it was written" (gate: Gate) {
  word = match gate {
    :valid(dbz) => "{dbz}"
    :missing => "M"
    :blocked => "B"
  }

  expect parse_gate(word) == gate
}

test "another format's word for missing is refused, and not read as dry" {
  word = each("-99", "-999", "-9999", "255", "NaN", "-")
  expect sample.refusal(" M ", " {word} ")
    == "6: expected M, B, or dBZ from -50 to 100 with up to 2 decimals, but found \"{word}\""
}

test "a scan that's cut short anywhere is refused" {
  for size in 0..sample.text.size { expect parse(sample.text[..size]) fails BadInput { .. } }
}

test "a mistake in the layout is refused" {
  expect sample.refusal("B B 55", "B 55") == "7: expected 3 gates, but found 2"
  expect sample.refusal("ray 90 0", "ray 90 0 0") == "9: expected 1 gate, but found 2"
  expect sample.refusal("site", "# site") == "5: a sweep needs a \"site\" line before it"
  expect sample.refusal("sweep", "# sweep") == "6: a ray needs a \"sweep\" line before it"
  expect sample.refusal("slot", "# slot") == "0: there's no \"slot\" line"
  expect sample.refusal("end", "site 1 1") == "10: there's already a \"site\" line"
  expect sample.refusal("ray 90 0", "end") == "10: nothing may follow \"end\""
  expect sample.refusal("beam 2", "width 2") == "8: expected \"{sweep_form}\""
  expect sample.refusal("ray 90 0", "ray").starts_with("9: expected \"slot TIME\"")
}

test "a number that's out of range is refused" {
  expect sample.refusal("01-07", "02-30").starts_with("2: expected a time")
  expect sample.refusal("site 12.5", "site 100001").starts_with("3: expected km from -100000")
  expect sample.refusal("site 12.5", "site 0.0001").starts_with("3: expected a number with up to 3")
  expect sample.refusal("elevation 3", "elevation 90").starts_with("8: expected an elevation")
  expect sample.refusal("beam 2", each("beam 0", "beam 180"))
    .starts_with("8: expected a beam width")
  expect sample.refusal("start 0", "start -1").starts_with("8: expected km from 0 to")
  expect sample.refusal("length 1", "length 0").starts_with("8: expected km from 0.001 to")
  expect sample.refusal("gates 1", each("gates -1", "gates x")).starts_with("8: expected a count")
  expect sample.refusal("ray 90", each("ray -1", "ray 360.5")).starts_with("9: expected an azimuth")
}

test "a slot outside the years 0 to 9999 in UTC is refused" {
  slot = each("0000-01-01T00:00:00+05:00", "9999-12-31T23:59:59-05:00")
  expect sample.refusal("2027-01-07T06:00:00Z", slot)
    == "2: expected a time such as 2027-01-07T06:00:00Z, but found \"{slot}\""
}

test "a damaged scan is read or refused, without a panic" (position: u16, byte: u8) {
  var damaged = copy sample.text.bytes
  damaged[Int(position) % damaged.size] = byte
  _ = parse(damaged.utf8_lossy()) catch _ { return }
}
