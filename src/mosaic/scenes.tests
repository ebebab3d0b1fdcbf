// Makes up grids, and radars that look at them. Plain generated values would nearly always miss.
import random { Rng }
import ./echo { Dbz, Gate }
import ./grid { Coordinate, Grid, Place }
import ./model { Beam }
import ./ray { Degrees, Sweep }

// Each radar is a list of its beams, a sweep at a time.
pub data Scene { grid: Grid, radars: List<List<Beam>> }

pub fn Scene.beams(self) -> List<Beam> { @radars.flat_map(beams => copy beams) }

fn one_of(edit rng: Rng, choices: [Int]) -> Int { choices[rng.below(choices.size)] }

// Up to 10 cells each way, of 1 m to 100 km, with a corner up to 50,000 km from the origin.
pub fn random_scene(seed: u64) -> Scene {
  var rng = random.new(seed)
  spread = one_of(edit rng, [0, 10_000, 50_000_000])
  largest_cell = one_of(edit rng, [3, 500, 3000, 100_000])
  grid = Grid {
    southwest: Place {
      east: Coordinate.units(rng.between(-spread, spread)),
      north: Coordinate.units(rng.between(-spread, spread)),
    },
    cell_size: Coordinate.units(rng.between(1, largest_cell)),
    columns: rng.between(1, 10),
    rows: rng.between(1, 10),
  }

  radar_count = rng.between(1, 3)
  Scene { grid, radars: List.filled_by(radar_count, _ => random_radar(edit rng, grid)) }
}

// Up to three sweeps, from inside the grid, beside it or far away.
pub fn random_radar(edit rng: Rng, grid: Grid) -> List<Beam> {
  // A third of the radars use whole cells and round angles, so that gates just touch cells.
  is_round = rng.below(3) == 0
  size = grid.cell_size.units
  (step, turn) = if is_round { (size, 15_000) } else { (1, 1) }
  (width, height) = (grid.columns * size, grid.rows * size)
  outside = size * one_of(edit rng, [0, 3, 100])
  east = rng.between(-outside, width + outside) / step * step
  north = rng.between(-outside, height + outside) / step * step
  site = Place {
    east: grid.southwest.east + Coordinate.units(east),
    north: grid.southwest.north + Coordinate.units(north),
  }

  // The gates end somewhere about the grid.
  middle = F64(width / 2 - east).hypot(F64(height / 2 - north)).to_int_clamped(0, 100_000_000)
  radius = max(width, height)

  var beams = List<Beam>()
  for _ in 0..rng.between(1, 3) {
    most_gates = one_of(edit rng, [3, 20, 20, 300])
    gate_count = rng.between(1, most_gates)
    end = middle + rng.between(0, radius)
    start = if rng.below(2) == 0 { 0 } else { rng.between(0, end) / step * step }
    steepest = one_of(edit rng, [0, 20_000, 89_999])
    widest = one_of(edit rng, [2, 2000, 30_000, 179_999])
    sweep = Sweep {
      site,
      elevation: Degrees.units(rng.between(-steepest, steepest) / turn * turn),
      beam_width: Degrees.units(max(rng.between(1, widest) / (2 * turn), 1) * 2 * turn),
      start: Coordinate.units(start),
      gate_length: Coordinate.units(max((end - start) / gate_count / step, 1) * step),
    }

    for _ in 0..rng.between(1, 5) {
      (x, y) = (rng.between(0, width) - east, rng.between(0, height) - north)
      aim = (F64(x).atan2(F64(y)).to_degrees() * 1000).to_int_clamped(-180_000, 180_000)
      azimuth = Degrees.units(aim.floor_mod(360_000) / turn * turn)
      gates = List.filled_by(gate_count, _ => random_gate(edit rng))
      beams.push(Beam { sweep, azimuth, gates })
    }
  }

  beams
}

// The beam over about the same ground, but tilted to be 3 km up at the middle of its gates.
pub fn raised(beam: Beam) -> Beam {
  Sweep { elevation, start, gate_length, .. } = beam.sweep
  flat = F64(elevation).to_radians().cos()
  ground = (F64(start) + F64(gate_length) * F64(beam.gates.size) / 2) * flat
  tilt = Degrees.units(((3.0).atan2(ground).to_degrees() * 1000).to_int_clamped(1, 89_999))
  stretch = flat / F64(tilt).to_radians().cos()
  sweep = Sweep {
    ..beam.sweep,
    elevation: tilt,
    start: Coordinate.units((F64(start.units) * stretch).to_int_clamped(0, 100_000_000)),
    gate_length: Coordinate.units(
      (F64(gate_length.units) * stretch).to_int_clamped(1, 100_000_000)
    ),
  }

  Beam { ..beam, sweep }
}

fn random_gate(edit rng: Rng) -> Gate {
  match rng.below(6) {
    0 => :missing
    1 => :blocked
    2 => :valid(Dbz.units(rng.between(-5000, 10_000)))
    else => :valid(Dbz.units(rng.between(-5000, 4500)))
  }
}
