import ./samples { Sample }

const sample = Sample { text: "southwest -5 10.5\ncell 0.25\ncolumns 40\nrows 30\n", parse }

test "any grid reads back as it was written" (grid: Grid) {
  corner = "southwest {grid.southwest.east} {grid.southwest.north}"
  expect parse("rows {grid.rows}\ncolumns {grid.columns}\ncell {grid.cell_size}\n{corner}") == grid
}

test "each line is needed, once" {
  key = each("southwest", "cell", "columns", "rows")
  expect sample.refusal(key, "# {key}") == "0: there's no \"{key}\" line"
  expect sample.refusal("columns", "rows") == "4: there's already a \"rows\" line"
  expect sample.refusal("cell", "size").starts_with("2: expected \"southwest EAST NORTH\"")
}

test "a size that's out of range is refused" {
  count = each("0", "10001", "1.5")
  expect sample.refusal("40", count) == "3: expected a count from 1 to 10000, but found \"{count}\""
  expect sample.refusal("0.25", "0") == "2: expected km from 0.001 to 100000, but found \"0\""
}
