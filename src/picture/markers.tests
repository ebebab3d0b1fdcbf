import mosaic/grid { Coordinate }
import ./color { Color }

const rain = Color { red: 0, green: 0, blue: 255 }
const basin = Grid { southwest: Place { east: 0, north: 0 }, cell_size: 1, columns: 20, rows: 10 }

// The basin at 5 pixels a cell, with one marker.
fn marked(east: Coordinate, north: Coordinate) -> Canvas {
  var map = Canvas(100, 50, (_, _) => rain)
  mark(edit map, basin, 5, Place { east, north }, 12)
  map
}

test "the ring is around the place's cell, and the tag is beside it" {
  map = marked(4.5, 7.5)
  for (across, down) in [(1, 0), (-1, 0), (0, 1), (0, -1)] {
    expect map.pixel(22 + 5 * across, 12 + 5 * down) == black
  }

  expect map.pixel(31, 12) == black
  expect map.pixel(12, 12) == rain
}

test "a marker leaves its own cell showing, even at the map's edge" {
  column = each(0, 10, 19)
  row = each(0, 5, 9)
  map = marked(Coordinate(column), Coordinate(row))
  for y in 0..5 {
    for x in 0..5 { expect map.pixel(5 * column + x, 5 * (9 - row) + y) == rain }
  }
}

test "a place that's off the map isn't marked" {
  map = marked(20, 5)
  for y in 0..50 {
    for x in 0..100 { expect map.pixel(x, y) == rain }
  }
}
