// A slow model of which cells a catchment holds, written from the ticket, and outlines to try it
// on. It must call nothing in catchment.stet, or it would share its slips.
import random { Rng }
import ./grid { Coordinate, Grid, Place, Position }

// Tries every edge against one cell's middle, and counts those that pass due north of it.
pub fn holds(corners: [Place], grid: Grid, cell: Position) -> Bool {
  size = grid.cell_size.units
  middle_x = 2 * grid.southwest.east.units + (2 * cell.column + 1) * size
  middle_y = 2 * grid.southwest.north.units + (2 * cell.row + 1) * size
  offsets = corners.map(corner => {
    (i128(2 * corner.east.units - middle_x), i128(2 * corner.north.units - middle_y))
  })

  var is_inside = false
  for at, (ax, ay) in offsets {
    (bx, by) = offsets[(at + 1) % offsets.size]
    turn = ax * by - ay * bx
    if turn == 0 and ax * bx + ay * by <= 0 { return true }
    if (ax > 0 and bx <= 0 and turn > 0) or (ax <= 0 and bx > 0 and turn < 0) {
      is_inside = not is_inside
    }
  }

  is_inside
}

// From south to north, and each row from west to east.
pub fn held_cells(corners: [Place], grid: Grid) -> List<Position> {
  List
    .filled_by(grid.rows * grid.columns, at => Position {
      column: at % grid.columns,
      row: at / grid.columns,
    })
    .filter(cell => holds(corners, grid, cell))
}

// Three to nine corners on the grid, which may cross and repeat. Most outlines keep to the cells'
// edges and middles, since any others would hardly ever pass through a middle.
pub fn random_outline(edit rng: Rng, grid: Grid) -> List<Place> {
  size = grid.cell_size.units
  step = if rng.below(4) == 0 { 1 } else { size }
  count = rng.between(3, 9)
  List.filled_by(count, _ => {
    east = rng.between(0, 2 * grid.columns * size / step) * step / 2
    north = rng.between(0, 2 * grid.rows * size / step) * step / 2
    Place {
      east: grid.southwest.east + Coordinate.units(east),
      north: grid.southwest.north + Coordinate.units(north),
    }
  })
}
