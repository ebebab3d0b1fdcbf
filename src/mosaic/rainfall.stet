// Adds up the rain in each cell of a grid, a slot at a time, so that no slot has to be kept.
pub module

import ./catchment { Catchment }
import ./composite { Mosaic }
import ./echo { Cell }
import ./grid { Grid, Place, Position }
import ./period { Period }
import ./rain { RainLaw, TooSteep }
import ./total { Tally, Total }

// `rows` is laid out as a mosaic's is. A slot that isn't added has seen nothing.
pub type Rainfall {
  pub readonly grid: Grid,
  pub readonly period: Period,
  pub readonly law: RainLaw,
  pub readonly slots_added: Size,
  pub readonly rows: List<List<Tally>>,
}
  claim @rows.size == @grid.rows and every tallies in @rows { tallies.size == @grid.columns }
  claim @slots_added <= @period.slot_count
  claim every tallies in @rows {
    every tally in tallies { is_within(tally, @slots_added, @law) }
  }
  // So no sum can overflow.
  claim @law.highest_rate().units * @period.slot_count <= Int.max_value()

// Whether this many slots could have made the tally.
spec fn is_within(tally: Tally, slots: Int, law: RainLaw) -> Bool {
  tally.seen <= slots and tally.rates.units <= slots * law.highest_rate().units
}

// It fails if the strongest echo in every slot would be too much for a tally.
pub fn Rainfall.new(grid: Grid, period: Period, take law: RainLaw) -> Rainfall fails TooSteep {
  claim if succeeds { result.grid == grid and result.slots_added == 0 }
  claim if succeeds {
    every tallies in result.rows {
      every tally in tallies { tally == Tally { rates: 0, seen: 0 } }
    }
  }

  if law.highest_rate().units.checked_mul(period.slot_count) is none { fail TooSteep {} }
  rows = List.filled(grid.rows, List.filled(grid.columns, Tally { rates: 0, seen: 0 }))
  Rainfall { grid, period, law, slots_added: 0, rows }
}

// The mosaic has to hold all the scans of its slot, since a slot may be added only once.
pub fn Rainfall.add_slot(edit self, mosaic: Mosaic) {
  require mosaic.grid == @grid, @slots_added < @period.slot_count

  claim @grid == old @grid and @slots_added == old @slots_added + 1
  claim every row, tallies in @rows {
    every column, tally in tallies {
      tally == (old @rows)[row][column].plus(mosaic.rows[row][column], @law)
    }
  }

  for row, cells in mosaic.rows { add_row(edit @rows[row], cells, @law) }
  @slots_added += 1
}

fn add_row(edit tallies: [Tally], cells: [Cell], law: RainLaw) {
  require tallies.size == cells.size

  claim every column, tally in tallies { tally == (old tallies)[column].plus(cells[column], law) }

  for column, cell in cells { tallies[column] = tallies[column].plus(cell, law) }
}

pub fn Rainfall.total_in(self, position: Position) -> Total {
  require @grid.has(position)

  spec tally = @rows[position.row][position.column]
  claim result.is_mean(tally.rates.units, tally.seen, 1, @period)

  @rows[position.row][position.column].total(@period)
}

// Returns the total of the cell that a place is in, or none if it's off the map.
pub fn Rainfall.total_at(self, place: Place) -> Total? {
  claim (result is none) == (@grid.locate(place) is none)
  claim if @grid.locate(place) is some(position) { result == @total_in(position) }

  @total_in(try @grid.locate(place))
}

// The tallies of a catchment's cells in the rows below `end`.
spec fn Rainfall.held(self, catchment: Catchment, end: Size) -> [Tally] {
  require end <= @rows.size

  if end == 0 { return [] }
  @held(catchment, end - 1) + picked(@rows[end - 1], catchment.columns_in(end - 1))
}

spec fn picked(tallies: [Tally], columns: [Size]) -> [Tally] {
  columns.filter(column => column < tallies.size).map(column => tallies[column])
}

// The mean of the cells' unrounded totals.
pub fn Rainfall.total_over(self, catchment: Catchment) -> Total {
  require catchment.grid == @grid

  spec all = @held(catchment, @rows.size)
  claim result.is_mean(
    all.sum(tally => tally.rates.units),
    all.sum(tally => tally.seen),
    all.size,
    @period,
  )

  // It's complete just if every cell is, and no data just if every cell is.
  claim (result is :complete(_)) == every tally in all { tally.seen == @period.slot_count }
  claim (result is :no_data) == every tally in all { tally.seen == 0 }

  var hundredths: i128 = 0, seen = 0, cells = 0
  spec var done: [Tally] = []
  for row, tallies in @rows {
    invariant done == @held(catchment, row)
    invariant are_sums_of(done, hundredths, seen, cells, @period)

    columns = catchment.columns_in(row)
    for at, column in columns {
      invariant done == @held(catchment, row) + picked(tallies, columns[..at])
      invariant are_sums_of(done, hundredths, seen, cells, @period)

      hundredths += tallies[column].rates.units
      seen += tallies[column].seen
      cells += 1
      spec done = done + [tallies[column]]
    }
  }

  Total.mean(hundredths, seen, cells, @period)
}

spec fn are_sums_of(
  tallies: [Tally],
  hundredths: Int,
  seen: Int,
  cells: Int,
  period: Period,
) -> Bool {
  hundredths == tallies.sum(tally => tally.rates.units)
    and seen == tallies.sum(tally => tally.seen)
    and cells == tallies.size
    and 0 <= seen <= cells * period.slot_count
    and (seen == 0) == (every tally in tallies { tally.seen == 0 })
    and (seen == cells * period.slot_count)
      == (every tally in tallies { tally.seen == period.slot_count })
}

pub fn Rainfall.count_no_data(self) -> Int {
  @rows.sum(tallies => tallies.count(tally => tally.seen == 0))
}

pub fn Rainfall.count_gaps(self) -> Int {
  @rows.sum(tallies => tallies.count(tally => 0 < tally.seen < @period.slot_count))
}
