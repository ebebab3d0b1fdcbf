// The command: reads the files, hands them to the layers below, and writes what they make.
import cli
import io
import system
import time
import input/catchment_file
import input/gauge_file { Gauge }
import input/grid_file
import input/scale_file
import mosaic/composite { Mosaic }
import mosaic/grid { Grid, max_side }
import mosaic/period { Minutes, Period, PeriodError }
import mosaic/rain { Coefficient, RainLaw }
import mosaic/rainfall { Rainfall }
import picture/canvas { Canvas }
import picture/painter { Zoom }
import picture/palette { Palette }
import picture/scale { Scale }
import picture/sheet
import ./failure { Failure }
import ./loading { Grouping, ScanFiles, group_by_slot, load, load_rays, load_scans }
import ./overwriting { Destination, check_out_early, refuse_to_overwrite_other_data }
import ./report
import ./tables { Amount, Table }

// No other code changes a file.
claim never uses files except [files.read, save_picture]

// Merges one time slot's radar scans into a map of rain rates, or adds up the rain over a period.
data Options {
  scans: ScanFiles,       // the scan files, one or more
  grid: cli.File,         // the map grid
  scale: cli.File,        // the color scale
  out: cli.File,          // where to save the picture, as a PPM
  gauges: cli.File?,      // the gauges to print rain rates or totals for
  from: Text?,            // the first slot of a period to add up, such as 2027-01-07T06:00:00Z
  to: Text?,              // the end of that period, which isn't a slot
  step: Minutes?,         // the minutes from one of its slots to the next
  catchments: cli.File?,  // the catchments to print that period's totals for
  hide_under: Text?,      // leave out the rows that had less rain, in mm/h or a period's mm
  blend: Bool,            // shade each band toward the next one's color
  bare: Bool,             // draw only the cells, with no legend or gauges
  zoom: Zoom?,            // how many pixels wide a cell is (by default, as many as fit in 800)
  a: Coefficient = 200,   // the multiplier in Z = a R^b
  b: Coefficient = 1.6,   // the exponent in Z = a R^b
}

Options is cli.Cli {
  scans as "SCAN",
  out as "-o --out",
  a as "-a NUMBER",
  b as "-b NUMBER",
  from as "--from TIME",
  to as "--to TIME",
  step as "--every MINUTES",
  hide_under as "--hide-under AMOUNT"
}

// What a run goes by, whether it's for one slot or a period.
data Setup { law: RainLaw, grid: Grid, zoom: Zoom, palette: Palette, gauges: List<Gauge> }

// What a run saves and prints.
data Results { picture: Canvas, summary: Text, tables: List<Table> }

fn choose_period(options: Options) -> Period? {
  match (options.from, options.to, options.step) {
    (none, none, none) if options.catchments is none => none
    (none, none, none) => fail Failure.bad_input("--catchments needs --from, --to and --every")
    (some(from), some(to), some(step)) => Period(
      parse_time("--from", from),
      parse_time("--to", to),
      step,
    ) catch PeriodError(e) {
      fail Failure.bad_input(e.message)
    }
    else => fail Failure.bad_input("a period needs all three of --from, --to and --every")
  }
}

fn parse_time(option: Str, word: Str) -> Moment {
  time.parse(word) else fail Failure.bad_input(
    "{option} needs a time such as 2027-01-07T06:00:00Z, but found \"{word}\""
  )
}

fn choose_amount(asked: Text?) -> Amount? {
  word = try asked
  tables.parse_amount(word) else fail Failure.bad_input(
    "--hide-under needs a number from 0.01 to 10000 with up to 2 decimals, but found \"{word}\""
  )
}

fn choose_zoom(asked: Zoom?, grid: Grid) -> Zoom {
  zoom = asked else painter.default_zoom(grid)
  limit = painter.max_zoom(grid)
  if zoom > limit {
    fail Failure.bad_input("--zoom can be at most {limit} for this grid")
  }

  zoom
}

fn choose_totals_zoom(asked: Zoom?, grid: Grid) -> Zoom {
  least = painter.min_totals_zoom
  if painter.max_zoom(grid) < least {
    fail Failure.bad_input("with a period, a grid can be at most {max_side / least} cells each way")
  }

  zoom = choose_zoom(asked else max(least, painter.default_zoom(grid)), grid)
  if zoom < least {
    fail Failure.bad_input("with a period, --zoom has to be at least {least}")
  }

  zoom
}

fn choose_palette(scale: Scale, is_blended: Bool) -> Palette {
  if not is_blended { return Palette.flat(scale) }
  Palette.blended(scale) catch e { fail Failure.bad_input("with --blend, {e.message()}") }
}

fn Options.destination(self) -> Destination {
  var inputs: List<cli.File> = [@grid, @scale]
  inputs.extend(@scans)
  if @gauges is some(file) { inputs.push(file) }
  if @catchments is some(file) { inputs.push(file) }
  Destination { path: @out.path(), inputs }
}

fn save_picture(picture: Canvas, out: Path) {
  claim before io.save_with(saved, _) {
    last overwriting.holds_other_data(checked) returned false and checked == saved
  }

  claim never uses files except [files.read, io.save_with]

  refuse_to_overwrite_other_data(out)
  io.save_with(out, add => picture.write_ppm(add)) catch e {
    fail Failure.write_failed(e.unquoted())
  }
}

fn map_one_slot(options: Options, setup: Setup) -> Results {
  Setup { law, grid, zoom, palette, gauges } = setup
  scan = load_scans(options.scans)
  check_out_early(options.destination())

  mosaic = Mosaic(grid, scan.rays)
  picture = if options.bare {
    painter.paint_rates(mosaic, law, palette.shades, zoom)
  } else {
    places = gauges.map(gauge => gauge.place)
    sheet.draw_rates(mosaic, law, palette, zoom, places, report.slot_name(scan.slot))
  }

  Results {
    picture,
    summary: report.slot_summary(scan.slot, mosaic),
    tables: [report.gauge_rates(gauges, mosaic, law)],
  }
}

fn add_up_period(options: Options, setup: Setup, period: Period) -> Results {
  Setup { law, grid, zoom, palette, gauges } = setup
  var rainfall = Rainfall(grid, period, law) catch _ {
    fail Failure.bad_input("-a and -b give totals that are too large to hold")
  }

  catchments = if options.catchments is some(file) {
    load(file, text => catchment_file.parse(text, grid))
  } else {
    []
  }

  Grouping { slots, outside } = group_by_slot(options.scans, period)
  check_out_early(options.destination())
  for _, sources in slots {
    rainfall.add_slot(Mosaic(grid, sources.flat_map(source => load_rays(source))))
  }

  picture = if options.bare {
    painter.paint_totals(rainfall, palette.shades, zoom)
  } else {
    places = gauges.map(gauge => gauge.place)
    sheet.draw_totals(rainfall, palette, zoom, places, report.period_name(period))
  }

  Results {
    picture,
    summary: report.period_summary(rainfall, outside, options.scans.size),
    tables: [report.gauge_totals(gauges, rainfall), report.catchment_totals(catchments, rainfall)],
  }
}

fn run(options: Options) {
  // A run that's refused saves nothing and prints nothing.
  claim if fails Failure.bad_input(_) { io.save_with never called and io.write_stdout never called }

  // A table is never printed beside an older picture.
  claim before io.write_stdout(_) { io.save_with returned _ }
  claim before io.save_with(_, _) { overwriting.refuse_to_overwrite_input returned _ }

  period = choose_period(options)
  hide_under = choose_amount(options.hide_under)
  law = RainLaw(options.a, options.b) catch _ {
    fail Failure.bad_input("-a and -b give rain rates that are too large to hold")
  }

  grid = load(options.grid, grid_file.parse)
  zoom = if period is none {
    choose_zoom(options.zoom, grid)
  } else {
    choose_totals_zoom(options.zoom, grid)
  }

  palette = choose_palette(load(options.scale, scale_file.parse), options.blend)
  gauges = if options.gauges is some(file) { load(file, gauge_file.parse) } else { [] }
  setup = Setup { law, grid, zoom, palette, gauges }

  results = match period {
    none => map_one_slot(options, setup)
    some(asked) => add_up_period(options, setup, asked)
  }

  text = tables.printout(results.summary, results.tables, hide_under)
  save_picture(results.picture, options.out.path())
  io.write_stdout(text) catch e { fail Failure.write_failed(e.unquoted()) }
}

fn report_error(exit_code: u8, message: Str) -> u8 {
  io.report(exit_code, "radar-mosaic: {system.unquoted_line(message)}")
}

fn main() -> u8 {
  options = cli.read<Options>("radar-mosaic", reject_repeats: true) catch e { return cli.report(e) }
  run(options) catch failure {
    return match failure {
      :bad_input(message) => report_error(2, message)
      :write_failed(message) => report_error(3, message)
    }
  }

  0
}
