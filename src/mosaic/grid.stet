// The map: a flat plane, and the grid of square cells that's laid on it.
pub module

pub type Kilometers = Decimal(3)

// The range is more than twice around the Earth.
pub type Coordinate = Kilometers where -100_000 <= it <= 100_000
pub type Length = Coordinate where it > 0

pub data Place { east: Coordinate, north: Coordinate }

// The whole mosaic and its picture are held in memory, which this keeps to about 1.5 GB.
pub const max_side = 10_000
pub type Side = Int where 1 <= it <= max_side

// Columns count from the west, and rows from the south.
pub data Grid { southwest: Place, cell_size: Length, columns: Side, rows: Side }
pub data Position { column: Size, row: Size }

pub fn Grid.has(self, position: Position) -> Bool {
  position.column < @columns and position.row < @rows
}

// Whether a place is in a cell, which includes its west and south edges.
pub spec fn Grid.is_in_cell(self, place: Place, column: Int, row: Int) -> Bool {
  size = @cell_size.units
  0 <= place.east.units - @southwest.east.units - column * size < size
    and 0 <= place.north.units - @southwest.north.units - row * size < size
}

// Returns the cell that a place is in, or none if it's off the map.
pub fn Grid.locate(self, place: Place) -> Position? {
  spec x = place.east.units - @southwest.east.units
  spec y = place.north.units - @southwest.north.units
  spec size = @cell_size.units
  claim (result is not none) == (0 <= x < @columns * size and 0 <= y < @rows * size)
  claim if result is some(cell) {
    @has(cell) and 0 <= x - cell.column * size < size and 0 <= y - cell.row * size < size
  }

  claim every row in 0..@rows {
    every column in 0..@columns {
      @is_in_cell(place, column, row) == (result == Position { column, row })
    }
  }

  column = (place.east.units - @southwest.east.units).floor_div(@cell_size.units)
  row = (place.north.units - @southwest.north.units).floor_div(@cell_size.units)
  if 0 <= column < @columns and 0 <= row < @rows { Position { column, row } } else { none }
}
