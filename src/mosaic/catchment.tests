import random
import ./grid { Coordinate }
import ./outlines { held_cells, random_outline }
import ./scenes { random_scene }

const basin = Grid { southwest: Place { east: 0, north: 0 }, cell_size: 1, columns: 5, rows: 3 }

fn outlined(corners: [(Coordinate, Coordinate)], grid: Grid = basin) -> Catchment {
  Catchment("Otter", corners.map(((east, north)) => Place { east, north }), grid)
}

// The rows from north to south, with # for each cell that's held.
fn sketch(corners: [(Coordinate, Coordinate)]) -> Text {
  catchment = outlined(corners)
  List
    .filled_by(3, line => {
      columns = catchment.columns_in(2 - line)
      List.filled_by(5, column => if columns.has(column) { "#" } else { "." }).join("")
    })
    .join(" ")
}

test "a middle on the outline is held, and one that's a meter outside isn't" {
  expect sketch([(0, 0), (3, 0), (0, 3)]) == "#.... ##... ###.."
  expect sketch([(0, 0), (2.999, 0), (0, 2.999)]) == "..... #.... ##..."
  expect sketch([(1.5, 0.5), (1.5, 2.5), (3.5, 2.5), (3.5, 0.5)]) == ".###. .###. .###."
  expect sketch([(2.5, 0.5), (4.5, 1.5), (2.5, 2.5), (0.5, 1.5)]) == "..#.. ##### ..#.."
}

test "an outline may be hollow, cross itself or have no area" {
  expect sketch([(0, 0), (5, 0), (5, 3), (4, 3), (4, 1), (1, 1), (1, 3), (0, 3)])
    == "#...# #...# #####"
  expect sketch([(0, 0), (5, 3), (5, 0), (0, 3)]) == "#...# ##### #...#"
  expect sketch([(0, 0), (3, 3), (0, 0)]) == "..#.. .#... #...."
}

test "what's gone around twice is outside" {
  expect sketch([(0, 0), (5, 0), (5, 3), (0, 3), (0, 0), (2, 0), (2, 2), (0, 2)])
    == "##### ..### ..###"
}

test "too few corners, one beyond the grid, or no cell is refused" {
  expect outlined([(0.5, 0.5), (4.5, 0.5)]) fails :too_few_corners
  beyond: (Coordinate, Coordinate) = each((5.001, 1), (-0.001, 1), (1, 3.001), (1, -0.001))
  expect outlined([(0, 0), (5, 3), beyond]) fails :beyond_grid
  expect outlined([(0, 0), (5, 0), (5, 0.499)]) fails :no_cell
}

test "the farthest corners and the largest cells don't overflow" {
  southwest = Place { east: -100_000, north: -100_000 }
  grid = Grid { southwest, cell_size: 100_000, columns: 10_000, rows: 10_000 }
  catchment = outlined([(-100_000, -100_000), (100_000, -100_000), (100_000, 100_000)], grid)
  expect [0, 1, 2, 9999].map(row => catchment.columns_in(row).size) == [2, 1, 0, 0]
}

test "any outline on any grid holds the model's cells, once each" (seed: u64) {
  var rng = random.new(seed +% 1)
  grid = random_scene(seed).grid
  for _ in 0..20 {
    corners = random_outline(edit rng, grid)
    expected = held_cells(corners, grid)
    if expected.is_empty() {
      expect Catchment("Otter", corners, grid) fails :no_cell
      continue
    }

    catchment = Catchment("Otter", corners, grid)
    var found = List<Position>()
    for row in 0..grid.rows {
      for column in catchment.columns_in(row) { found.push(Position { column, row }) }
    }

    expect found == expected
  }
}
