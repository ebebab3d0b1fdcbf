// A slow model of which outlines cross and which cells they hold, written from the tickets, and
// outlines to try it on. It must call nothing in catchment.stet or crossing.stet, or it would share
// their slips.
import random { Rng }
import ./grid { Coordinate, Grid, Place, Position }

// Tries every edge against one cell's middle, and counts those that pass due north of it.
pub fn holds(corners: [Place], grid: Grid, cell: Position) -> Bool {
  size = grid.cell_size.units
  middle_x = 2 * grid.southwest.east.units + (2 * cell.column + 1) * size
  middle_y = 2 * grid.southwest.north.units + (2 * cell.row + 1) * size
  offsets = corners.map(corner => {
    (i128(2 * corner.east.units - middle_x), i128(2 * corner.north.units - middle_y))
  })

  var is_inside = false
  for at, (ax, ay) in offsets {
    (bx, by) = offsets[(at + 1) % offsets.size]
    turn = ax * by - ay * bx
    if turn == 0 and ax * bx + ay * by <= 0 { return true }
    if (ax > 0 and bx <= 0 and turn > 0) or (ax <= 0 and bx > 0 and turn < 0) {
      is_inside = not is_inside
    }
  }

  is_inside
}

// From south to north, and each row from west to east.
pub fn held_cells(corners: [Place], grid: Grid) -> List<Position> {
  List
    .filled_by(grid.rows * grid.columns, at => Position {
      column: at % grid.columns,
      row: at / grid.columns,
    })
    .filter(cell => holds(corners, grid, cell))
}

// Solves each pair of sides for the one point where their lines meet, as a share of each's length.
pub fn has_crossing(corners: [Place]) -> Bool {
  for at in 0..corners.size {
    (ax, ay) = offset(corners[at], corners[(at + 1) % corners.size])
    for other in 0..at {
      (bx, by) = offset(corners[other], corners[other + 1])
      (x, y) = offset(corners[at], corners[other])
      whole = ax * by - ay * bx
      shares = [x * by - y * bx, x * ay - y * ax]
      if shares.all(share => 0 < share < whole or whole < share < 0) { return true }
    }
  }

  false
}

fn offset(from: Place, to: Place) -> (Int, Int) {
  (to.east.units - from.east.units, to.north.units - from.north.units)
}

// Puts each corner in the first place where it makes no crossing, or leaves it out if there's none.
pub fn untangled(corners: [Place]) -> List<Place> {
  var kept = List<Place>()
  for corner in corners {
    for at in 0..=kept.size {
      kept.insert(at, corner)
      if not has_crossing(kept) { break }
      _ = kept.remove(at)
    }
  }

  kept
}

// Three to nine corners on the grid, which may cross and repeat. Most outlines keep to the cells'
// edges and middles, since any others would hardly ever pass through a middle.
pub fn random_outline(edit rng: Rng, grid: Grid) -> List<Place> {
  size = grid.cell_size.units
  step = if rng.below(4) == 0 { 1 } else { size }
  count = rng.between(3, 9)
  List.filled_by(count, _ => {
    east = rng.between(0, 2 * grid.columns * size / step) * step / 2
    north = rng.between(0, 2 * grid.rows * size / step) * step / 2
    Place {
      east: grid.southwest.east + Coordinate.units(east),
      north: grid.southwest.north + Coordinate.units(north),
    }
  })
}
