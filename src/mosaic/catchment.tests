import random
import ./grid { Coordinate }
import ./outlines { has_crossing, held_cells, random_outline, untangled }
import ./scenes { random_scene }

const basin = Grid { southwest: Place { east: 0, north: 0 }, cell_size: 1, columns: 5, rows: 3 }

fn outlined(corners: [(Coordinate, Coordinate)], grid: Grid = basin) -> Catchment {
  Catchment("Otter", corners.map(((east, north)) => Place { east, north }), grid)
}

// The rows from north to south, with # for each cell that's held.
fn sketch(corners: [(Coordinate, Coordinate)]) -> Text {
  catchment = outlined(corners)
  List
    .filled_by(3, line => {
      columns = catchment.columns_in(2 - line)
      List.filled_by(5, column => if columns.has(column) { "#" } else { "." }).join("")
    })
    .join(" ")
}

test "a middle on the outline is held, and one that's a meter outside isn't" {
  expect sketch([(0, 0), (3, 0), (0, 3)]) == "#.... ##... ###.."
  expect sketch([(0, 0), (2.999, 0), (0, 2.999)]) == "..... #.... ##..."
  expect sketch([(1.5, 0.5), (1.5, 2.5), (3.5, 2.5), (3.5, 0.5)]) == ".###. .###. .###."
  expect sketch([(2.5, 0.5), (4.5, 1.5), (2.5, 2.5), (0.5, 1.5)]) == "..#.. ##### ..#.."
}

test "an outline may be hollow, have no area, or pass through itself at a corner" {
  expect sketch([(0, 0), (5, 0), (5, 3), (4, 3), (4, 1), (1, 1), (1, 3), (0, 3)])
    == "#...# #...# #####"
  expect sketch([(0, 0), (2.5, 1.5), (5, 3), (5, 0), (0, 3)]) == "#...# ##### #...#"
  expect sketch([(0, 0), (3, 3), (0, 0)]) == "..#.. .#... #...."
}

test "what's gone around twice is outside" {
  expect sketch([(0, 0), (5, 0), (5, 3), (0, 3), (0, 0), (2, 0), (2, 2), (0, 2)])
    == "##### ..### ..###"
}

test "too few corners, one beyond the grid, or no cell is refused" {
  expect outlined([(0.5, 0.5), (4.5, 0.5)]) fails :too_few_corners
  beyond: (Coordinate, Coordinate) = each((5.001, 1), (-0.001, 1), (1, 3.001), (1, -0.001))
  expect outlined([(0, 0), (5, 3), beyond]) fails :beyond_grid
  expect outlined([(0, 0), (5, 0), (5, 0.499)]) fails :no_cell
}

test "sides that cross are refused, even at another corner, or by less than a meter" {
  expect outlined([(0, 0), (5, 3), (5, 0), (0, 3)]) fails :sides_cross
  expect outlined([(0, 0), (4, 2), (4, 0), (0, 2), (2, 1)]) fails :sides_cross
  expect outlined([(0, 0), (5, 3), (5, 0), (2.501, 1.501), (3, 0)]) fails :sides_cross
}

test "the farthest corners and the largest cells don't overflow" {
  southwest = Place { east: -100_000, north: -100_000 }
  grid = Grid { southwest, cell_size: 100_000, columns: 10_000, rows: 10_000 }
  catchment = outlined([(-100_000, -100_000), (100_000, -100_000), (100_000, 100_000)], grid)
  expect [0, 1, 2, 9999].map(row => catchment.columns_in(row).size) == [2, 1, 0, 0]
  expect outlined(
    [(-100_000, -100_000), (100_000, -100_000), (-100_000, 100_000), (100_000, 100_000)],
    grid,
  ) fails :sides_cross
}

test "any outline on any grid holds the model's cells, once each" (seed: u64) {
  var rng = random.new(seed +% 1)
  grid = random_scene(seed).grid
  for _ in 0..20 {
    drawn = random_outline(edit rng, grid)
    if has_crossing(drawn) { expect Catchment("Otter", drawn, grid) fails :sides_cross }

    corners = if has_crossing(drawn) { untangled(drawn) } else { drawn }
    expected = held_cells(corners, grid)
    if expected.is_empty() {
      expect Catchment("Otter", corners, grid) fails :no_cell
      continue
    }

    catchment = Catchment("Otter", corners, grid)
    var found = List<Position>()
    for row in 0..grid.rows {
      for column in catchment.columns_in(row) { found.push(Position { column, row }) }
    }

    expect found == expected
  }
}

fn is_refused_as_crossing(corners: [Place]) -> Bool {
  _ = Catchment("Otter", corners, basin) catch e { return e == :sides_cross }
  false
}

// Drawn all at once, a long outline would cross in many places, and any of them would do. So this
// grows one that doesn't, and a new corner's crossing is often the only one. Where there are few
// places for a corner, sides often touch and overlap too.
test "an outline is refused as crossing just if the model finds a crossing" (seed: u64) {
  var rng = random.new(seed)
  for most in [2, 3, 4, 6, 12, 3000] {
    var corners = List<Place>()
    for _ in 0..150 {
      at = rng.between(0, corners.size)
      (east, north) = (rng.between(0, most), rng.between(0, most))
      corners.insert(at, Place { east: Coordinate.units(east), north: Coordinate.units(north) })
      crosses = has_crossing(corners)
      expect is_refused_as_crossing(corners) == crosses
      if crosses { _ = corners.remove(at) }
    }
  }
}

test "the check for crossings matches the model on each outline of six corners on nine places" {
  for number in 0..9.pow(6) {
    corners = List.filled_by(6, at => {
      place = number / 9.pow(at) % 9
      Place { east: Coordinate.units(place % 3), north: Coordinate.units(place / 3) }
    })

    expect is_refused_as_crossing(corners) == has_crossing(corners)
  }
}
