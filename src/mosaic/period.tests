const start = Moment.from_seconds(1_799_301_600)

test "slots start at the period's start, and its end isn't one" {
  period = Period(start, start + 30m, 10)
  expect period.slot_count == 3
  expect period.timing(start) == :slot(0)
  expect period.timing(start + 20m) == :slot(2)
  expect period.timing(start + each(-10m, -1us, 30m, 35m)) == :outside
  expect period.timing(start + each(1us, 15m, 30m - 1us)) == :between_slots
}

test "slots needn't be on round times, or after 1970" {
  from = Moment.from_ms(-90_500)
  expect Period(from, from + 14m, 7).timing(from + 7m) == :slot(1)
}

test "a period is a whole number of steps, from one step to 31 days" {
  expect Period(start, start + 1h, 60).slot_count == 1
  expect Period(start, start + 744h, 1).slot_count == 44_640
  expect Period(start, start + each(0s, -10m), 10) fails :empty
  expect Period(start, start + 744h + 1m, 1) fails :too_long
  expect Period(start, start + each(5m, 25m, 30m + 1us), 10) fails :uneven
}
