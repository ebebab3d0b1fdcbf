const basin = Grid {
  southwest: Place { east: -1, north: 10 },
  cell_size: 0.1,
  columns: 30,
  rows: 20,
}

test "a cell includes its west and south edges" {
  expect basin.locate(Place { east: -1, north: 10 }) == Position { column: 0, row: 0 }
  expect basin.locate(Place { east: -0.7, north: 10.299 }) == Position { column: 3, row: 2 }
  expect basin.locate(Place { east: 1.999, north: 11.999 }) == Position { column: 29, row: 19 }
}

test "a place just past any edge is off the map" {
  expect basin.locate(Place { east: each(-1.001, 2), north: 11 }) is none
  expect basin.locate(Place { east: 0, north: each(9.999, 12) }) is none
}
