test "gauges keep their order, and a name may have spaces" {
  gauges = parse("# east north name\n4 -2.5 Öster  Weir #2\n\n0 0 Dam\n")
  expect gauges.size == 2
  expect gauges[0] == Gauge { name: "Öster Weir #2", place: Place { east: 4, north: -2.5 } }
  expect gauges[1].name == "Dam"
}

test "a gauge needs a place and then a name" {
  expect parse("0 0 Dam\n4 2") fails BadInput { line: 2, .. }
  expect parse("Dam 4 2") fails BadInput { line: 1, .. }
}

test "no gauge is lost from a file whose lines end with CR alone" {
  heading = each("", "# east north name\r")
  expect parse("{heading}0 0 Dam\r4 2 Weir\r").map(gauge => gauge.name) == ["Dam", "Weir"]
}
