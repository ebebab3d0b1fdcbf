// A slow model of the mosaic, written from the rules. scenes.tests makes up scenes to try it on.
// It must call nothing in ray.stet, wedge.stet or composite.stet, or it would share their slips.
import ./echo { Cell, Dbz, Gate }
import ./grid { Grid, Position }
import ./ray { Azimuth, Sweep }

// A ray, as a scan file gives it.
pub data Beam { sweep: Sweep, azimuth: Azimuth, gates: List<Gate> }

// Meters from the radar: `ahead` along the middle of the beam, and `aside` to its right.
data Spot { ahead: F64, aside: F64 }

// A cell's corners in clockwise order, with each side moved in by `inset` meters.
fn Beam.corners(self, grid: Grid, position: Position, inset: F64) -> List<Spot> {
  size = grid.cell_size.units
  west = grid.southwest.east.units + position.column * size - @sweep.site.east.units
  south = grid.southwest.north.units + position.row * size - @sweep.site.north.units
  (left, right) = (F64(west) + inset, F64(west + size) - inset)
  (bottom, top) = (F64(south) + inset, F64(south + size) - inset)
  angle = F64(@azimuth).to_radians()
  [(left, bottom), (left, top), (right, top), (right, bottom)].map(((east, north)) => Spot {
    ahead: east * angle.sin() + north * angle.cos(),
    aside: east * angle.cos() - north * angle.sin(),
  })
}

fn Spot.toward(self, other: Spot, share: F64) -> Spot {
  Spot {
    ahead: @ahead + (other.ahead - @ahead) * share,
    aside: @aside + (other.aside - @aside) * share,
  }
}

fn Spot.distance(self) -> F64 { @ahead.hypot(@aside) }

// Cuts off the part of a polygon where `depth` is negative.
fn clip(polygon: [Spot], depth: fn(Spot) -> F64) -> List<Spot> {
  var kept = List<Spot>()
  for at, from in polygon {
    to = polygon[(at + 1) % polygon.size]
    if depth(from) >= 0 { kept.push(from) }
    if (depth(from) >= 0) != (depth(to) >= 0) {
      kept.push(from.toward(to, depth(from) / (depth(from) - depth(to))))
    }
  }

  kept
}

fn distance_to_side(from: Spot, to: Spot) -> F64 {
  (ahead, aside) = (to.ahead - from.ahead, to.aside - from.aside)
  square = ahead * ahead + aside * aside
  if square == 0 { return from.distance() }
  from.toward(to, (-(from.ahead * ahead + from.aside * aside) / square).clamp(0, 1)).distance()
}

// The indexes of the gates that overlap a cell whose sides are moved in by `inset` meters.
fn Beam.overlapping(self, grid: Grid, position: Position, inset: F64) -> List<Int> {
  half = (F64(@sweep.beam_width) / 2).to_radians()
  corners = @corners(grid, position, inset)
  cut_once = clip(corners, spot => spot.ahead * half.sin() - spot.aside * half.cos())
  lit = clip(cut_once, spot => spot.ahead * half.sin() + spot.aside * half.cos())

  var nearest = F64.infinity(), furthest = 0.0
  for at, spot in lit {
    nearest = min(nearest, distance_to_side(spot, lit[(at + 1) % lit.size]))
    furthest = max(furthest, spot.distance())
  }

  var indexes = List<Int>()
  for gate in 0..@gates.size {
    if nearest < @ground_range(gate + 1) and @ground_range(gate) < furthest { indexes.push(gate) }
  }

  indexes
}

// Meters along the ground to a gate's near edge.
fn Beam.ground_range(self, gate: Int) -> F64 {
  slant = @sweep.start.units + gate * @sweep.gate_length.units
  F64(slant) * F64(@sweep.elevation).to_radians().cos()
}

// An overlap has to be a millimeter deep. Within a micrometer of that, rounding may go either way.
pub fn Beam.must_cover(self, grid: Grid, position: Position) -> List<Int> {
  @overlapping(grid, position, 0.001_001)
}

pub fn Beam.may_cover(self, grid: Grid, position: Position) -> List<Int> {
  @overlapping(grid, position, 0.000_999)
}

// The beam with `M` for each gate that's under 10 dBZ, and whose middle is more than 3 km up. The
// nanometer allows for rounding at 30 degrees, and no other gate comes within 100 of them.
pub fn Beam.without_overshoots(self) -> Beam {
  var gates = copy @gates
  for at, gate in @gates {
    twice_slant = 2 * @sweep.start.units + (2 * at + 1) * @sweep.gate_length.units
    meters_up = F64(twice_slant) * (90 - F64(@sweep.elevation)).to_radians().cos() / 2
    if gate is :valid(dbz) and dbz <= 9.99 and meters_up > 3000.000_000_001 { gates[at] = :missing }
  }

  Beam { ..self, gates }
}

// The valid values among the gates that `cover` picks from each beam.
fn echoes(beams: [Beam], cover: fn(Beam) -> List<Int>) -> List<Dbz> {
  counted = beams.map(beam => beam.without_overshoots())
  gates = counted.flat_map(beam => cover(beam).map(at => beam.gates[at]))
  gates.filter_map(gate => if gate is :valid(dbz) { dbz } else { none })
}

// What a cell may hold. That's a single value, unless rounding decides whether a gate covers it.
pub fn right_values(beams: [Beam], grid: Grid, position: Position) -> List<Cell> {
  certain = echoes(beams, beam => beam.must_cover(grid, position))
  possible = echoes(beams, beam => beam.may_cover(grid, position))
  var values = possible.filter(dbz => certain.all(other => other <= dbz)).map(dbz => Cell.seen(dbz))
  if certain.is_empty() { values.push(:no_data) }
  values
}
