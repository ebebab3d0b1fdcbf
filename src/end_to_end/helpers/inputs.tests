// Writes the files and options that the command is given.
import random
import mosaic/echo { Gate }
import mosaic/grid { Coordinate, Grid, Position }
import mosaic/model { Beam }
import mosaic/scenes { Scene }
import server/scenarios { write_file }

pub fn today(clock: Str) -> Text { "2027-01-07T{clock}:00Z" }

pub fn period_until(clock: Str, step: Int) -> Text {
  "--from {today("06:00")} --to {today(clock)} --every {step}"
}

pub fn write_grid(columns: Int, rows: Int) {
  write_file("grid", "southwest 0 0\ncell 1\ncolumns {columns}\nrows {rows}\n")
}

// A scan of one level ray. `shape` gives its sweep's beam, start and length.
pub fn scan_text(slot: Str, site: Str, shape: Str, azimuth: Int, gates: Str) -> Text {
  """
    slot {slot}
    site {site}
    sweep elevation 0 {shape} gates {gates.words().count()}
    ray {azimuth} {gates}
    end
    """
}

// The beam is so narrow that each gate covers just one cell.
const gate_per_cell = "beam 0.001 start 0 length 1"

pub fn west_scan(gates: Str) -> Text {
  scan_text(today("06:00"), "0 0.5", gate_per_cell, 90, gates)
}

pub fn east_scan(gates: Str) -> Text {
  scan_text(today("06:00"), "4 0.5", gate_per_cell, 270, gates)
}

// A scan of the row of cells at `north`. The gates at even positions each cover just one cell.
pub fn row_scan(slot: Str, gates: Str, north: Str = "0.5") -> Text {
  scan_text(slot, "0 {north}", "beam 1 start 0.25 length 0.5", 90, gates)
}

// Each corner is a line of the file.
pub fn catchment_text(name: Str, corners: Str) -> Text {
  "catchment {name}\n" + corners.split(',').map(corner => "corner {corner}\n").join("")
}

pub const upper_otter: Text = catchment_text("Upper Otter", "0 0, 2 0, 2 1, 0 1")

pub fn gate_words(gates: [Gate]) -> Text {
  gates
    .map(gate => match gate {
      :valid(dbz) => "{dbz}"
      :missing => "M"
      :blocked => "B"
    })
    .join(" ")
}

// Writes a scene's grid and scans, and returns the scans' names.
pub fn write_scene(scene: Scene) -> Text {
  Grid { southwest, cell_size, columns, rows } = scene.grid
  corner = "southwest {southwest.east} {southwest.north}"
  write_file("grid", "{corner}\ncell {cell_size}\ncolumns {columns}\nrows {rows}\n")

  var names = ""
  for number, beams in scene.radars {
    write_file("radar{number}", radar_text(beams))
    names.add(" radar{number}")
  }

  names
}

pub fn radar_text(beams: [Beam]) -> Text {
  site = beams[0].sweep.site
  var text = "slot 2027-01-07T06:00:00Z\nsite {site.east} {site.north}\n", last_header = ""
  for beam in beams {
    sweep = beam.sweep
    header = "sweep elevation {sweep.elevation} beam {sweep.beam_width} start {sweep.start}"
      + " length {sweep.gate_length} gates {beam.gates.size}\n"
    if header != last_header { text.add(header) }
    text.add("ray {beam.azimuth} {gate_words(beam.gates)}\n")
    last_header = header
  }

  text + "end\n"
}

// Writes up to 12 gauges, each somewhere in a cell or just off the map, and returns their cells.
pub fn write_gauges(grid: Grid, seed: u64) -> List<Position?> {
  var rng = random.new(seed), text = "", positions = List<Position?>()
  size = grid.cell_size.units
  for _ in 0..rng.between(1, 12) {
    (column, row) = (rng.between(-1, grid.columns), rng.between(-1, grid.rows))
    east = grid.southwest.east + Coordinate.units(column * size + rng.below(size))
    north = grid.southwest.north + Coordinate.units(row * size + rng.below(size))
    text.add("{east} {north} Weir\n")
    is_on_map = 0 <= column < grid.columns and 0 <= row < grid.rows
    positions.push(if is_on_map { Position { column, row } } else { none })
  }

  write_file("gauges", text)
  positions
}
