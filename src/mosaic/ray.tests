import ./model { Beam }
import ./scenes { random_scene }

// Cells of 1 km, from -4 to 4 km both ways.
const square = Grid { southwest: Place { east: -4, north: -4 }, cell_size: 1, columns: 8, rows: 8 }

const level = Sweep {
  site: Place { east: 0, north: 0 },
  elevation: 0,
  beam_width: 1,
  start: 0,
  gate_length: 1,
}

fn ray_of(sweep: Sweep, azimuth: Azimuth, gate_count: Size) -> Ray {
  Ray(sweep, azimuth, List.filled(gate_count, Gate.valid(0)))
}

// Lists each covered cell by its southwest corner, with the gates that cover it.
fn covered(ray: Ray) -> Text {
  var cells = List<Text>()
  for row in 0..8 {
    for column in 0..8 {
      span = ray.gates_over(square, Position { column, row })
      if span.first == span.end { continue }
      cells.push("({column - 4},{row - 4}) {span.first}..{span.end}")
    }
  }

  cells.join("; ")
}

test "azimuth runs clockwise from north" {
  centered = Sweep { ..level, site: Place { east: 0.5, north: 0.5 }, start: 1.6, gate_length: 0.5 }
  expect covered(ray_of(centered, each(0, 360), 1)) == "(0,2) 0..1"
  expect covered(ray_of(centered, 90, 1)) == "(2,0) 0..1"
  expect covered(ray_of(centered, 180, 1)) == "(0,-2) 0..1"
  expect covered(ray_of(centered, 270, 1)) == "(-2,0) 0..1"
}

test "a gate that only touches a cell's edge doesn't cover it" {
  expect covered(ray_of(Sweep { ..level, beam_width: 90 }, 45, 1)) == "(0,0) 0..1"
  expect covered(ray_of(Sweep { ..level, beam_width: 90 }, 225, 1)) == "(-1,-1) 0..1"
}

test "a beam that straddles north covers both sides" {
  expect covered(ray_of(level, 0, 1)) == "(-1,0) 0..1; (0,0) 0..1"
}

test "all of the small gates in a cell cover it" {
  fine = Sweep { ..level, site: Place { east: 0, north: 0.5 }, start: 0.1, gate_length: 0.2 }
  expect covered(ray_of(fine, 90, 7)) == "(0,0) 0..5; (1,0) 4..7"
}

test "a raised beam reaches less far along the ground" {
  steep = Sweep { ..level, site: Place { east: 0, north: 0.5 }, elevation: 60, start: 2.2 }
  expect covered(ray_of(steep, 90, 2)) == "(1,0) 0..2; (2,0) 1..2"
}

type Meters = Int where -6000 <= it <= 6000
type Range = Int where 0 <= it <= 3000
type GateCount = Int where 1 <= it <= 4

// A ray in or around the square, whose gates are 1 m to 3 km long.
data Aim {
  east: Meters,
  north: Meters,
  azimuth: Azimuth,
  beam_width: BeamWidth,
  elevation: Elevation,
  start: Range,
  length: Range,
  gate_count: GateCount,
} where length > 0

fn Aim.ray(self) -> Ray {
  sweep = Sweep {
    site: Place { east: Coordinate.units(@east), north: Coordinate.units(@north) },
    elevation: @elevation,
    beam_width: @beam_width,
    start: Coordinate.units(@start),
    gate_length: Coordinate.units(@length),
  }

  ray_of(sweep, @azimuth, @gate_count)
}

const samples = 40

// The model: points spread evenly over a gate, in cells from the square's southwest corner.
fn Aim.points_of(self, gate: Int) -> List<(F64, F64)> {
  var points = List<(F64, F64)>()
  for along in 0..samples {
    slant = F64(@start) + F64(@length) * (F64(gate) + (F64(along) + 0.5) / F64(samples))
    ground = slant * F64(@elevation).to_radians().cos()
    for across in 0..samples {
      turn = F64(@beam_width) * ((F64(across) + 0.5) / F64(samples) - 0.5)
      angle = (F64(@azimuth) + turn).to_radians()
      east = F64(@east) + ground * angle.sin()
      north = F64(@north) + ground * angle.cos()
      points.push((east / 1000 + 4, north / 1000 + 4))
    }
  }

  points
}

// Whether a point is in a cell that's been grown by `slack` on each side.
fn is_within(point: (F64, F64), column: Int, row: Int, slack: F64) -> Bool {
  max((point.0 - F64(column) - 0.5).abs(), (point.1 - F64(row) - 0.5).abs()) <= 0.5 + slack
}

test "a gate covers each cell that it has a point in, and none that it's clear of" (aim: Aim) {
  ray = aim.ray()
  for gate in 0..aim.gate_count {
    points = aim.points_of(gate)

    // No part of the gate is further than this from one of its points.
    arc = F64(aim.start + aim.length * (gate + 1)) * F64(aim.beam_width).to_radians()
    gap = (arc + F64(aim.length)) / F64(2 * samples) / 1000
    for row in 0..8 {
      near = ray.columns_near(square, row)
      for column in 0..8 {
        span = ray.gates_over(square, Position { column, row })
        if span.first <= gate < span.end {
          expect near.first <= column < near.end
          expect points.any(point => is_within(point, column, row, gap))
        } else {
          expect not points.any(point => is_within(point, column, row, -0.000002))
        }
      }
    }
  }
}

// A mosaic only shows each cell's strongest gate, so this looks at the weaker ones too.
test "each cell gets just the gates that the model gives it, on any grid" (seed: u64) {
  scene = random_scene(seed)
  for beam in scene.beams() {
    ray = Ray(beam.sweep, beam.azimuth, beam.gates)
    for row in 0..scene.grid.rows {
      near = ray.columns_near(scene.grid, row)
      for column in 0..scene.grid.columns {
        position = Position { column, row }
        span = ray.gates_over(scene.grid, position)
        allowed = beam.may_cover(scene.grid, position)
        for gate in span.first..span.end { expect allowed.has(gate) }
        for gate in beam.must_cover(scene.grid, position) {
          expect span.first <= gate < span.end
          expect near.first <= column < near.end
        }
      }
    }
  }
}

// Gates of a meter have their middles on half meters, and gates of two on whole ones.
test "weak gates go missing just where the model's do, as a beam climbs through 3 km" {
  for thousandths in 2..90_000 {
    elevation = Degrees.units(thousandths)
    limit = (3000 / F64(elevation).to_radians().sin()).to_int() else panic("the beam climbs")
    for gate_length in [Length.units(1), Length.units(2)] {
      sweep = Sweep { ..level, elevation, start: Distance.units(limit - 4), gate_length }
      gates = List.filled(8, Gate.valid(9.99))
      expected = Beam { sweep, azimuth: 0, gates }.without_overshoots().gates
      expect (expected[0], expected[7]) == (:valid(9.99), :missing)
      expect Ray(sweep, 0, gates).gates == expected
    }
  }
}
