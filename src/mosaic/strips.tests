// Rays that look along one row of 1 km cells, so that a test can give each cell a gate of its own.
import ./echo { Gate }
import ./grid { Coordinate, Grid, Place }
import ./ray { Azimuth, Ray, Sweep }

// One row of four cells.
pub const strip = Grid { southwest: Place { east: 0, north: 0 }, cell_size: 1, columns: 4, rows: 1 }

// From the west end of the strip, or of another row whose middle is at `north`.
pub fn eastward(take gates: List<Gate>, north: Coordinate = 0.5) -> Ray {
  narrow_ray(Place { east: 0, north }, 90, gates)
}

// From the east end of the strip.
pub fn westward(take gates: List<Gate>) -> Ray {
  narrow_ray(Place { east: 4, north: 0.5 }, 270, gates)
}

// The beam is so narrow that no gate curves back into the cell before its own.
fn narrow_ray(site: Place, azimuth: Azimuth, take gates: List<Gate>) -> Ray {
  Ray(Sweep { site, elevation: 0, beam_width: 0.001, start: 0, gate_length: 1 }, azimuth, gates)
}
