// Merges rays into a mosaic, in which each cell has the strongest echo that covers it.
pub module

import ./echo { Cell, Dbz, Gate, reaches, strongest }
import ./grid { Grid, Place, Position }
import ./ray { Ray }

// `rows` runs from south to north, and each of them from west to east.
pub type Mosaic { pub readonly grid: Grid, pub readonly rows: List<List<Cell>> }
  claim @rows.size == @grid.rows and every cells in @rows { cells.size == @grid.columns }

// The gates of a ray that cover a cell.
pub spec fn covering(ray: Ray, grid: Grid, column: Size, row: Size) -> [Gate] {
  near = ray.columns_near(grid, row)
  over = ray.gates_over(grid, Position { column, row })
  if near.first <= column < near.end { ray.gates[over.first..over.end] } else { [] }
}

// Whether the cell is the maximum of the valid gates that cover it, or no data if there are none.
pub spec fn is_maximum(cell: Cell, rays: [Ray], grid: Grid, column: Size, row: Size) -> Bool {
  is_never_outdone = every ray in rays {
    every gate in covering(ray, grid, column, row) {
      if gate is :valid(dbz) { reaches(cell, dbz) }
    }
  }

  was_measured = if cell is :seen(dbz) {
    any ray in rays { covering(ray, grid, column, row).has(:valid(dbz)) }
  } else {
    true
  }

  is_never_outdone and was_measured
}

pub fn Mosaic.new(grid: Grid, rays: [Ray]) -> Mosaic {
  claim result.grid == grid
  claim every row, cells in result.rows {
    every column, cell in cells { is_maximum(cell, rays, grid, column, row) }
  }

  // Whatever the geometry does, no value is made up: not for a flagged gate, and not for a gap.
  claim every cells in result.rows {
    every cell in cells {
      if cell is :seen(dbz) {
        any ray in rays { ray.gates.has(:valid(dbz)) }
      }
    }
  }

  var rows = List<List<Cell>>()
  for row in 0..grid.rows { rows.push(merge_row(grid, rays, row)) }
  Mosaic { grid, rows }
}

// Adding scans never weakens a cell or makes a gap of it, and so their order can't matter.
pub proof fn more_rays_never_hide_an_echo(
  grid: Grid,
  some_rays: [Ray],
  all_rays: [Ray],
  position: Position,
) {
  require grid.has(position)
  require every ray in some_rays {
    any other in all_rays { identical(ray, other) }
  }

  claim if Mosaic(grid, some_rays).rows[position.row][position.column] is :seen(dbz) {
    reaches(Mosaic(grid, all_rays).rows[position.row][position.column], dbz)
  }
}

fn merge_row(grid: Grid, rays: [Ray], row: Size) -> List<Cell> {
  claim result.size == grid.columns
  claim every column, cell in result { is_maximum(cell, rays, grid, column, row) }

  var cells = List.filled(grid.columns, Cell.no_data)
  for at, ray in rays {
    invariant cells.size == grid.columns
    invariant every column, cell in cells { is_maximum(cell, rays[..at], grid, column, row) }

    add_ray(edit cells, ray, grid, row)
  }

  cells
}

fn add_ray(edit cells: [Cell], ray: Ray, grid: Grid, row: Size) {
  require cells.size == grid.columns
  claim every column, cell in cells {
    cell == strongest((old cells)[column], covering(ray, grid, column, row))
  }

  near = ray.columns_near(grid, row)
  for column in near.first..near.end {
    over = ray.gates_over(grid, Position { column, row })
    cells[column] = strongest(cells[column], ray.gates[over.first..over.end])
  }
}

// Returns the cell that a place is in, or none if it's off the map.
pub fn Mosaic.cell_at(self, place: Place) -> Cell? {
  claim every row, cells in @rows {
    every column, cell in cells {
      if @grid.is_in_cell(place, column, row) { result == cell }
    }
  }

  claim (result is not none) == any row in 0..@grid.rows {
    any column in 0..@grid.columns { @grid.is_in_cell(place, column, row) }
  }

  position = try @grid.locate(place)
  prove @grid.is_in_cell(place, position.column, position.row)
  @rows[position.row][position.column]
}

pub fn Mosaic.count_no_data(self) -> Int {
  // It counts every cell of the grid that wasn't seen, and no other.
  spec seen = @rows.sum(cells => cells.count(cell => cell is :seen(_)))
  claim result == @grid.columns * @grid.rows - seen

  // The summary never says that all was seen when there's a gap.
  claim (result == 0) == every cells in @rows { not cells.has(:no_data) }

  prove every cells in @rows {
    (cells.count(cell => cell is :no_data) == 0) == not cells.has(:no_data)
  }

  @rows.sum(cells => cells.count(cell => cell is :no_data))
}
