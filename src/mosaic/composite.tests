import random
import ./model { Beam }
import ./scenes { random_radar, random_scene }
import ./strips { eastward, strip, westward }

test "the strongest return wins where radars overlap, in either order" {
  west = eastward([:valid(10), :valid(45), :valid(20)])
  east = westward([:valid(-30), :valid(35), :valid(15)])
  expected: List<Cell> = [:seen(10), :seen(45), :seen(35), :seen(-30)]
  expect Mosaic(strip, [west, east]).rows[0] == expected
  expect Mosaic(strip, [east, west]).rows[0] == expected
}

test "another radar fills in behind a blockage, and what neither saw is no data" {
  west = eastward([:valid(10), :blocked, :blocked, :blocked])
  east = westward([:valid(-30), :missing])
  mosaic = Mosaic(strip, [west, east])
  expect mosaic.rows[0] == [:seen(10), :no_data, :no_data, :seen(-30)]
  expect mosaic.count_no_data() == 2
}

test "with no rays, nothing was seen" { expect Mosaic(strip, []).count_no_data() == 4 }

test "a place has its cell's value" {
  mosaic = Mosaic(strip, [eastward([:valid(10), :valid(45)])])
  expect mosaic.cell_at(Place { east: 1.5, north: 0.2 }) == :seen(45)
  expect mosaic.cell_at(Place { east: 2, north: 0.2 }) == :no_data
  expect mosaic.cell_at(Place { east: 4, north: 0.2 }) is none
}

fn mosaic_of(grid: Grid, beams: [Beam]) -> Mosaic {
  Mosaic(grid, beams.map(beam => Ray(beam.sweep, beam.azimuth, beam.gates)))
}

// The cells that differ from the model's.
fn wrong_cells(grid: Grid, beams: [Beam]) -> List<Position> {
  var wrong = List<Position>()
  for row, cells in mosaic_of(grid, beams).rows {
    for column, cell in cells {
      position = Position { column, row }
      if not model.right_values(beams, grid, position).has(cell) { wrong.push(position) }
    }
  }

  wrong
}

test "a mosaic of several radars and sweeps matches the model, on any grid" (seed: u64) {
  scene = random_scene(seed)
  expect wrong_cells(scene.grid, scene.beams()) == []
}

test "a mosaic that's as long as a grid may be matches the model" {
  var rng = random.new(1)
  (columns, rows) = each((10_000, 1), (1, 10_000))
  grid = Grid { southwest: Place { east: 90_000, north: -90_000 }, cell_size: 0.037, columns, rows }
  beams = random_radar(edit rng, grid)
  expect mosaic_of(grid, beams).count_no_data() < 9000
  expect wrong_cells(grid, beams) == []
}

// Without this, the scenes could all come to miss their grids, and the model would still agree.
test "the scenes have gaps, and cells where radars disagree" {
  var cells = 0, gaps = 0, disputed = 0
  for seed in 0..100 {
    scene = random_scene(u64(seed))
    mosaics = scene.radars.map(beams => mosaic_of(scene.grid, beams))
    for row in 0..scene.grid.rows {
      for column in 0..scene.grid.columns {
        seen = mosaics.map(mosaic => mosaic.rows[row][column]).filter(cell => cell is :seen(_))
        cells += 1
        if seen.is_empty() { gaps += 1 } else if Set.of(seen).size > 1 { disputed += 1 }
      }
    }
  }

  expect gaps > cells / 10
  expect disputed > cells / 10
}
