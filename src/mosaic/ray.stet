// One ray of a sweep: which of its gates count, and which cells they cover.
//
// A gate's footprint is a piece of a ring: as wide as the beam, and from the gate's near range to
// its far one, measured along the ground. It covers each cell that it overlaps.
//
// A weak gate that's high above its radar may have passed over the rain, so it becomes a missing
// one as the ray is made.
pub module

import ./echo { Dbz, Gate }
import ./grid { Grid, Coordinate, Length, Place, Position }
import ./wedge { Extent, Rectangle, Wedge }

pub type Degrees = Decimal(3)
pub type Azimuth = Degrees where 0 <= it <= 360
pub type BeamWidth = Degrees where 0 < it < 180
pub type Elevation = Degrees where -90 < it < 90
pub type Distance = Coordinate where it >= 0

// What the rays of a sweep share. `start` and `gate_length` are measured along the beam.
pub data Sweep {
  site: Place,
  elevation: Elevation,
  beam_width: BeamWidth,
  start: Distance,
  gate_length: Length,
}

// A beam that's higher than this may be over the rain, so a weak echo there says nothing of it.
const highest_dry_meters = 3000.0
const weakest_high_echo: Dbz = 10

// Whether the middle of the gate at this index is too far above the radar to show that it's dry.
// Only at 30 degrees can it be exactly at the limit, and that sine doesn't round up.
pub fn Sweep.is_high(self, index: Size) -> Bool {
  along_beam = F64(@start.units) + (F64(index) + 0.5) * F64(@gate_length.units)
  along_beam * F64(@elevation).to_radians().sin() > highest_dry_meters
}

// What a gate that was measured at this index counts as.
pub spec fn Sweep.counted(self, index: Size, gate: Gate) -> Gate {
  if gate is :valid(dbz) and dbz < 10 and @is_high(index) { :missing } else { gate }
}

pub type Ray {
  site: Place,
  wedge: Wedge,
  ground_start: F64,  // in meters, as is the next
  ground_gate_length: F64,
  pub readonly gates: List<Gate>,
}

pub Ray is Equal

// The indexes from `first` up to, but not including, `end`.
pub data Span { first: Size, end: Size } where first <= end

const empty = Span { first: 0, end: 0 }

// Each side of a cell is moved in by this many meters, which is far more than any rounding error.
// So a gate that only touches a cell's edge doesn't cover it.
const margin = 0.001

pub fn Ray.new(sweep: Sweep, azimuth: Azimuth, take gates: List<Gate>) -> Ray {
  claim result.gates.size == (old gates).size
  claim every index, gate in old gates { result.gates[index] == sweep.counted(index, gate) }

  // Air that's high up never passes for dry ground.
  claim every index, gate in result.gates {
    if gate is :valid(dbz) and sweep.is_high(index) { dbz >= 10 }
  }

  for index, edit gate in gates {
    if gate is :valid(dbz) and dbz < weakest_high_echo and sweep.is_high(index) { gate = :missing }
  }

  foreshortening = F64(sweep.elevation).to_radians().cos()
  Ray {
    site: sweep.site,
    wedge: Wedge(F64(azimuth), F64(sweep.beam_width)),
    ground_start: F64(sweep.start.units) * foreshortening,
    ground_gate_length: F64(sweep.gate_length.units) * foreshortening,
    gates,
  }
}

// The gates that overlap a cell.
pub fn Ray.gates_over(self, grid: Grid, position: Position) -> Span {
  claim result.end <= @gates.size

  cell = Rectangle {
    x: cell_extent(@to_west_edge(grid), grid.cell_size, position.column),
    y: cell_extent(@to_south_edge(grid), grid.cell_size, position.row),
  }

  distances = @wedge.distances_in(cell) else return empty
  steps_touched(distances, @ground_start, @ground_gate_length, @gates.size)
}

// The columns outside which the ray covers nothing in this row. It saves trying every cell.
pub fn Ray.columns_near(self, grid: Grid, row: Size) -> Span {
  claim result.end <= grid.columns

  reach = @ground_start + @ground_gate_length * F64(@gates.size)
  y = cell_extent(@to_south_edge(grid), grid.cell_size, row)
  if y.low > reach or y.high < -reach { return empty }

  strip = Rectangle { x: Extent { low: -reach, high: reach }, y }
  eastings = @wedge.eastings_in(strip) else return empty
  steps_touched(eastings, @to_west_edge(grid), F64(grid.cell_size.units), grid.columns)
}

fn Ray.to_west_edge(self, grid: Grid) -> F64 { F64(grid.southwest.east.units - @site.east.units) }

fn Ray.to_south_edge(self, grid: Grid) -> F64 {
  F64(grid.southwest.north.units - @site.north.units)
}

// Where a row or a column lies, given how far the first one's edge is from the radar.
fn cell_extent(first_edge: F64, cell_size: Length, index: Size) -> Extent {
  low = first_edge + F64(cell_size.units) * F64(index)
  Extent { low: low + margin, high: low + F64(cell_size.units) - margin }
}

// Of `count` steps of one length, laid end to end from `start`, returns those that meet the extent.
// An extent may run past either end of them, and the clamps cut that part off.
fn steps_touched(extent: Extent, start: F64, length: F64, count: Size) -> Span {
  claim result.end <= count

  first = ((extent.low - start) / length).floor().to_int_clamped(0, count)
  end = ((extent.high - start) / length).ceil().to_int_clamped(first, count)
  Span { first, end }
}
