const sample = "southwest -5 10.5\ncell 0.25\ncolumns 40\nrows 30\n"

// The failure for the sample with one change, as "line: message".
fn refusal(from: Str, to: Str) -> Text {
  _ = parse(sample.replace(from, to)) catch e { return "{e.line else 0}: {e.message}" }
  "accepted"
}

test "any grid reads back as it was written" (grid: Grid) {
  corner = "southwest {grid.southwest.east} {grid.southwest.north}"
  expect parse("rows {grid.rows}\ncolumns {grid.columns}\ncell {grid.cell_size}\n{corner}") == grid
}

test "each line is needed, once" {
  key = each("southwest", "cell", "columns", "rows")
  expect refusal(key, "# {key}") == "0: there's no \"{key}\" line"
  expect refusal("columns", "rows") == "4: there's already a \"rows\" line"
  expect refusal("cell", "size").starts_with("2: expected \"southwest EAST NORTH\"")
}

test "a size that's out of range is refused" {
  count = each("0", "10001", "1.5")
  expect refusal("40", count) == "3: expected a count from 1 to 10000, but found \"{count}\""
  expect refusal("0.25", "0") == "2: expected km from 0.001 to 100000, but found \"0\""
}
