import ./echo { Gate }
import ./grid { Coordinate }
import ./period { Minutes }
import ./strips { eastward, strip }
import ./total { Depth }

fn period_of(slot_count: Int, step: Minutes) -> Period {
  Period(Moment.epoch(), Moment.epoch() + 1m * step * slot_count, step)
}

// Each slot has a gate for each cell of the strip.
fn add_up(period: Period, law: RainLaw, slots: [List<Gate>]) -> Rainfall {
  var rainfall = Rainfall(strip, period, law)
  for gates in slots { rainfall.add_slot(Mosaic(strip, [eastward(gates)])) }
  rainfall
}

fn Rainfall.totals(self) -> List<Total> {
  List.filled_by(4, column => @total_in(Position { column, row: 0 }))
}

test "a cell is complete, a lower bound or no data, by the slots that saw it" {
  seen: List<Gate> = [:valid(40), :valid(23), :blocked, :valid(-30)]
  missed: List<Gate> = [:valid(40), :missing, :blocked, :valid(-30)]
  rainfall = add_up(period_of(3, 10), RainLaw(200, 1.6), [seen, missed, seen])
  expect rainfall.totals() == [:complete(5.77), :at_least(0.33, 66), :no_data, :complete(0)]
  expect (rainfall.count_no_data(), rainfall.count_gaps()) == (1, 1)
  expect rainfall.total_at(Place { east: 1, north: 0 }) == :at_least(0.33, 66)
  expect rainfall.total_at(Place { east: 4, north: 0 }) is none
}

test "a slot that's never added is a gap, even in dry air" {
  rainfall = add_up(period_of(2, 30), RainLaw(200, 1.6), [[:valid(-30), :valid(23)]])
  expect rainfall.totals() == [:at_least(0, 50), :at_least(0.5, 50), :no_data, :no_data]
}

test "only the finished total is rounded, and a half goes up" {
  // These rates are 0.06, 0.05 and 0.02 mm/h, and a slot of 5 minutes gets a twelfth of that.
  first: List<Gate> = [:valid(3.5), :valid(2), :valid(-4)]
  later: List<Gate> = [:valid(-30), :valid(-30), :valid(-4)]
  rainfall = add_up(period_of(3, 5), RainLaw(200, 1.6), [first, later, later])
  expect rainfall.totals() == [:complete(0.01), :complete(0), :complete(0.01), :no_data]
}

test "one slot in the longest period is a lower bound, and so are all but one" {
  period = period_of(44_640, 1)
  wet: List<Gate> = [:valid(23)]
  expect add_up(period, RainLaw(200, 1.6), [wet]).totals()[0] == :at_least(0.02, 0)
  expect add_up(period, RainLaw(200, 1.6), List.filled(44_639, wet)).totals()[0]
    == :at_least(743.98, 99)
}

fn Rainfall.total_between(self, west: Coordinate, east: Coordinate) -> Total {
  corners = [(west, 0), (east, 0), (east, 1), (west, 1)]
  @total_over(
    Catchment("Otter", corners.map(((x, y)) => Place { east: x, north: Coordinate(y) }), strip)
  )
}

test "a catchment with a cell that was never seen is a lower bound, though no cell has a gap" {
  rainfall = add_up(period_of(1, 60), RainLaw(200, 1.6), [[:valid(40), :valid(23), :blocked]])
  expect rainfall.total_between(0, 2) == :complete(6.27)
  expect rainfall.total_between(0, 3) == :at_least(4.18, 66)
  expect rainfall.total_between(2, 4) == :no_data
}

test "a law is refused just if the strongest echo in every slot wouldn't fit" {
  // By this law, 100 dBZ is 10^16 mm/h.
  law = RainLaw(100, 0.5)
  strongest = List.filled(4, Gate.valid(100))
  rainfall = add_up(period_of(9, 60), law, List.filled(9, strongest))
  most = Total.complete(Depth.units(law.rate(100).units * 9))
  expect rainfall.totals()[0] == most and rainfall.total_between(0, 4) == most
  expect Rainfall(strip, period_of(10, 60), law) fails TooSteep {}
}
