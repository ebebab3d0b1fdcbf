// Makes up periods of rain, and writes their files.
import random
import mosaic/grid { Grid, Place, Position }
import mosaic/outlines { held_cells, random_outline, untangled }
import mosaic/period { Minutes }
import mosaic/scenes { Scene, random_radar, random_scene }
import server/scenarios { write_file }
import ./inputs { catchment_text, radar_text, today, write_scene }

// A made-up period on a made-up grid, with a gauge in every cell. `scans` has each slot's files.
pub data Storm { grid: Grid, step: Minutes, scans: List<List<Text>>, outlines: List<List<Place>> }

pub fn cell_numbered(grid: Grid, index: Int) -> Position {
  Position { column: index % grid.columns, row: index / grid.columns }
}

// Writes up to four slots of up to three scans each, one more scan on each side of the period, and
// up to three catchments.
pub fn write_storm(seed: u64) -> Storm {
  var rng = random.new(seed +% 1)
  grid = random_scene(seed).grid
  _ = write_scene(Scene { grid, radars: [] })
  write_file(
    "gauges",
    List
      .filled_by(grid.columns * grid.rows, index => {
        Position { column, row } = cell_numbered(grid, index)
        corner = grid.southwest
        "{corner.east + grid.cell_size * column} {corner.north + grid.cell_size * row} Weir\n"
      })
      .join(""),
  )

  (step, slot_count) = (rng.between(1, 60), rng.between(1, 4))
  var scans = List.filled(slot_count, List<Text>())
  usual = radar_text(random_radar(edit rng, grid))
  for slot in 0..slot_count {
    for number in 0..rng.between(0, 3) {
      // One radar comes again and again, or hardly any total would be complete.
      text = if number == 0 { copy usual } else { radar_text(random_radar(edit rng, grid)) }
      write_file("s{slot}-{number}", text.replace(today("06:00"), slot_time(slot, step)))
      scans[slot].push("s{slot}-{number}")
    }
  }

  write_file("before", usual.replace(today("06:00"), slot_time(-1, step)))
  write_file("after", usual.replace(today("06:00"), slot_time(slot_count, step)))

  outlines = List
    .filled_by(3, _ => untangled(random_outline(edit rng, grid)))
    .filter(corners => not held_cells(corners, grid).is_empty())
  write_file(
    "catchments",
    outlines
      .map(corners => {
        catchment_text("Otter", corners.map(corner => "{corner.east} {corner.north}").join(", "))
      })
      .join(""),
  )

  Storm { grid, step, scans, outlines }
}

pub fn slot_time(slot: Int, step: Minutes) -> Text {
  minutes = 360 + slot * step
  today("{(minutes / 60).zero_pad(2)}:{(minutes % 60).zero_pad(2)}")
}

pub fn Storm.files(self) -> List<Text> { @scans.flat_map(names => copy names) }

pub fn Storm.arguments(self, options: Str, files: [Text]) -> Text {
  period = "--from {today("06:00")} --to {slot_time(@scans.size, @step)} --every {@step}"
  "--gauges gauges --catchments catchments {period} {options} after {files.join(" ")} before"
}
