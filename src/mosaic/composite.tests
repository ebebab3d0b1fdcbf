import ./grid { Coordinate }
import ./ray { Sweep }

// One row of four cells, each 1 km square.
const strip = Grid { southwest: Place { east: 0, north: 0 }, cell_size: 1, columns: 4, rows: 1 }

// A narrow ray along the strip from one of its ends, with one gate for each cell that it reaches.
fn ray_from(east: Coordinate, take gates: List<Gate>) -> Ray {
  site = Place { east, north: 0.5 }
  sweep = Sweep { site, elevation: 0, beam_width: 0.001, start: 0, gate_length: 1 }
  Ray(sweep, if east == 0 { 90 } else { 270 }, gates)
}

test "the strongest return wins where radars overlap, in either order" {
  west = ray_from(0, [:valid(10), :valid(45), :valid(20)])
  east = ray_from(4, [:valid(-30), :valid(35), :valid(15)])
  expected: List<Cell> = [:seen(10), :seen(45), :seen(35), :seen(-30)]
  expect Mosaic(strip, [west, east]).rows[0] == expected
  expect Mosaic(strip, [east, west]).rows[0] == expected
}

test "another radar fills in behind a blockage, and what neither saw is no data" {
  west = ray_from(0, [:valid(10), :blocked, :blocked, :blocked])
  east = ray_from(4, [:valid(-30), :missing])
  mosaic = Mosaic(strip, [west, east])
  expect mosaic.rows[0] == [:seen(10), :no_data, :no_data, :seen(-30)]
  expect mosaic.count_no_data() == 2
}

test "with no rays, nothing was seen" { expect Mosaic(strip, []).count_no_data() == 4 }

test "a place has its cell's value" {
  mosaic = Mosaic(strip, [ray_from(0, [:valid(10), :valid(45)])])
  expect mosaic.cell_at(Place { east: 1.5, north: 0.2 }) == :seen(45)
  expect mosaic.cell_at(Place { east: 2, north: 0.2 }) == :no_data
  expect mosaic.cell_at(Place { east: 4, north: 0.2 }) is none
}
