import ./samples { Sample }

const basin = Grid { southwest: Place { east: -1, north: 0 }, cell_size: 1, columns: 4, rows: 1 }

const sample = Sample {
  text: """
    # The west is first.
    catchment Öster  Otter #2
    corner -1 0
    corner 1 0

    corner 1 1
    catchment Dam
    corner 2 0
    corner 3 0
    corner 2.5 0.5
    """,
  parse: parse(_, basin),
}

test "catchments keep their order, and each has its own corners" {
  catchments = parse(sample.text.replace("\n", each("\n", "\r\n", "\r")), basin)
  expect catchments.map(catchment => "{catchment.name}: {catchment.columns_in(0)}")
    == ["Öster Otter #2: [1]", "Dam: [3]"]
  expect parse("# None yet.\n", basin).is_empty()
}

test "a catchment that can't be used is refused by name" {
  expect sample.refusal("corner 3 0\n", "") == "7: Dam has fewer than three corners"
  expect sample.refusal("# The west is first.", "catchment Bare")
    == "1: Bare has fewer than three corners"
  expect sample.refusal("corner 3 0", "corner 3.001 0")
    == "7: Dam has a corner beyond the grid's edges"
  expect sample.refusal("2.5 0.5", "2.5 0.499") == "7: Dam holds no cell's middle"
  expect sample.refusal("corner 3 0", "corner 100001 0")
    == "9: in Dam, expected km from -100000 to 100000, but found \"100001\""
}

test "a mistake in the layout is refused" {
  expect sample.refusal("catchment Ö", "# Ö") == "3: a corner needs a \"catchment\" line before it"
  expect sample.refusal("catchment Dam", each("catchment", "Dam", "corner 2", "corner 2 0 0"))
    == "7: expected \"catchment NAME\" or \"corner EAST NORTH\""
}
