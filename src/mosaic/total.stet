// How the rates that were seen in a period become a depth of rain, and how far it can be trusted.
pub module

import ./echo { Cell, reaches }
import ./period { Period, max_slots }
import ./rain { RainLaw, Rate }

pub type Millimeters = Decimal(2)
pub type Depth = Millimeters where it >= 0

// A total that has a gap is only a lower bound.
pub type Total = no_data | at_least(depth: Depth, percent_seen: Int) | complete(Depth)

// The sum of one cell's rates so far, and the number of slots that saw it.
pub data Tally { rates: Rate, seen: Size }

// Returns the tally after one more slot. A slot that didn't see the cell isn't counted as dry.
pub fn Tally.plus(self, cell: Cell, law: RainLaw) -> Tally {
  claim if cell is :no_data { result == self }
  claim if cell is :seen(dbz) {
    result.rates == @rates + law.rate(dbz) and result.seen == @seen + 1
  }

  match cell {
    :no_data => self
    :seen(dbz) => Tally { rates: @rates + law.rate(dbz), seen: @seen + 1 }
  }
}

// Whether a total is the mean depth over `cells` cells, whose rates add up to `hundredths` of a
// mm/h, and which were seen `seen` times between them.
pub spec fn Total.is_mean(self, hundredths: Int, seen: Int, cells: Int, period: Period) -> Bool {
  chances = cells * period.slot_count
  match self {
    :no_data => seen == 0
    :at_least(depth, percent) => 0 < seen < chances
      and percent * chances <= 100 * seen < (percent + 1) * chances
      and is_rounded(depth.units, hundredths * period.step, 60 * cells)
    :complete(depth) =>
      seen == chances and is_rounded(depth.units, hundredths * period.step, 60 * cells)
  }
}

// Whether it's the whole number that's nearest to the fraction, where a half goes up.
pub spec fn is_rounded(whole: Int, numerator: Int, denominator: Int) -> Bool {
  (2 * whole - 1) * denominator <= 2 * numerator < (2 * whole + 1) * denominator
}

// This is the only place where a total is rounded, so the tables and the picture can't disagree.
pub fn Total.mean(hundredths: i128, seen: Size, cells: Size, period: Period) -> Total {
  require hundredths >= 0, cells > 0, seen <= cells * period.slot_count

  claim result.is_mean(hundredths, seen, cells, period)

  if seen == 0 { return :no_data }
  rounded = (hundredths * period.step).div_round(60 * cells, :half_up) else never
  depth = Depth.units(Int(rounded))
  chances = cells * period.slot_count
  if seen == chances { :complete(depth) } else { :at_least(depth, 100 * seen / chances) }
}

pub fn Tally.total(self, period: Period) -> Total {
  require @seen <= period.slot_count

  claim result.is_mean(@rates.units, @seen, 1, period)

  Total.mean(@rates.units, @seen, 1, period)
}

// Another scan can only strengthen a cell of its own slot. That never lowers the cell's tally, then
// or after any later slot.
pub proof fn stronger_slot_never_lowers_a_tally(
  lower: Tally,
  higher: Tally,
  weaker: Cell,
  stronger: Cell,
  law: RainLaw,
) {
  require lower.rates <= higher.rates, lower.seen <= higher.seen
  require if weaker is :seen(dbz) { reaches(stronger, dbz) }

  claim if lower.plus(weaker, law) returns less and higher.plus(stronger, law) returns more {
    less.rates <= more.rates and less.seen <= more.seen
  }
}

// Nor does rounding undo that.
pub proof fn higher_tally_never_lowers_a_total(lower: Tally, higher: Tally, period: Period) {
  require lower.rates <= higher.rates, lower.seen <= higher.seen <= period.slot_count

  claim if lower.total(period) is :at_least(less, _) | :complete(less) {
    higher.total(period) is :at_least(more, _) | :complete(more) and more >= less
  }
}

pub proof fn order_of_slots_is_ignored(tally: Tally, one: Cell, other: Cell, law: RainLaw) {
  // Rainfall leaves this much room.
  require tally.rates.units + 2 * law.highest_rate().units <= Int.max_value()
  require tally.seen < max_slots

  claim tally.plus(one, law).plus(other, law) == tally.plus(other, law).plus(one, law)
}
