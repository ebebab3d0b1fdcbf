// A stretch of time that's divided into equal slots.
pub module

pub type Minutes = Int where 1 <= it <= 60

const max_days = 31
pub const max_slots = max_days * 24 * 60
pub type SlotCount = Int where 1 <= it <= max_slots

const micros_per_minute = 60_000_000

// Each slot stands for the step that it begins, so `to` isn't one.
pub type Period {
  pub readonly from: Moment,
  pub readonly to: Moment,
  pub readonly step: Minutes,
  pub readonly slot_count: SlotCount,
}
  claim @to.micros() - @from.micros() == @slot_count * @step * 60_000_000

pub table PeriodError | message: Str {
  empty               | "--to has to be after --from"
  too_long            | "a period can be at most 31 days"
  uneven              | "the period has to be a whole number of --every steps"
}

pub fn Period.new(from: Moment, to: Moment, step: Minutes) -> Period fails PeriodError {
  spec micros = to.micros() - from.micros()
  claim succeeds == (0 < micros <= 31 * 86_400_000_000 and micros % (step * 60_000_000) == 0)
  claim if succeeds {
    result.from == from and result.to == to and result.step == step
  }

  length = to - from
  if length <= 0s { fail PeriodError.empty }
  if length > 24h * max_days { fail PeriodError.too_long }
  if length.micros() % (step * micros_per_minute) != 0 { fail PeriodError.uneven }
  Period { from, to, step, slot_count: length.micros() / (step * micros_per_minute) }
}

// How a scan's time fits a period. Slots count from 0.
pub type Timing = outside | between_slots | slot(Size)

pub fn Period.timing(self, time: Moment) -> Timing {
  claim (result is :outside) == not (@from <= time < @to)
  claim if result is :slot(index) { index < @slot_count }
  claim every index in 0..@slot_count {
    (result == :slot(index)) == (time.micros() == @from.micros() + index * @step * 60_000_000)
  }

  if time < @from or time >= @to { return :outside }
  offset = (time - @from).micros()
  step = @step * micros_per_minute
  if offset % step == 0 { :slot(offset / step) } else { :between_slots }
}
