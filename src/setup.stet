// Checks the options, and turns them into all that a run goes by.
import cli
import time
import input/gauge_file { Gauge }
import input/grid_file
import input/scale_file
import mosaic/grid { Grid, max_side }
import mosaic/period { Period, PeriodError }
import mosaic/rain { RainLaw }
import picture/painter { Zoom }
import picture/palette { Palette }
import picture/scale { Scale }
import ./failure { Failure }
import ./loading { ScanFiles, load }
import ./options { Options }
import ./overwriting { Destination }
import ./tables { Amount }

// The scans and the catchments are still to be read. `period` is none for a run of one slot.
pub data Setup {
  period: Period?,
  law: RainLaw,
  grid: Grid,
  scans: ScanFiles,
  gauges: List<Gauge>,
  catchments: cli.File?,
  hide_under: Amount?,
  palette: Palette,
  zoom: Zoom,
  is_bare: Bool,
  out: Destination,
}

// If several things are wrong, the order of these steps decides which one the user is told of.
pub fn Setup.new(options: Options) -> Setup {
  period = choose_period(options)
  hide_under = choose_amount(options.hide_under)
  law = RainLaw(options.a, options.b) catch _ {
    fail Failure.bad_input("-a and -b give rain rates that are too large to hold")
  }

  grid = load(options.grid, grid_file.parse)
  zoom = if period is none {
    choose_zoom(options.zoom, grid)
  } else {
    choose_totals_zoom(options.zoom, grid)
  }

  palette = choose_palette(load(options.scale, scale_file.parse), options.blend)
  gauges = if options.gauges is some(file) { load(file, gauge_file.parse) } else { [] }
  Setup {
    period,
    law,
    grid,
    scans: options.scans,
    gauges,
    catchments: options.catchments,
    hide_under,
    palette,
    zoom,
    is_bare: options.bare,
    out: choose_destination(options),
  }
}

fn choose_period(options: Options) -> Period? {
  match (options.from, options.to, options.step) {
    (none, none, none) if options.catchments is none => none
    (none, none, none) => fail Failure.bad_input("--catchments needs --from, --to and --every")
    (some(from), some(to), some(step)) => Period(
      parse_time("--from", from),
      parse_time("--to", to),
      step,
    ) catch PeriodError(e) {
      fail Failure.bad_input(e.message)
    }
    else => fail Failure.bad_input("a period needs all three of --from, --to and --every")
  }
}

fn parse_time(option: Str, word: Str) -> Moment {
  time.parse(word) else fail Failure.bad_input(
    "{option} needs a time such as 2027-01-07T06:00:00Z, but found \"{word}\""
  )
}

fn choose_amount(asked: Text?) -> Amount? {
  word = try asked
  tables.parse_amount(word) else fail Failure.bad_input(
    "--hide-under needs a number from 0.01 to 10000 with up to 2 decimals, but found \"{word}\""
  )
}

fn choose_zoom(asked: Zoom?, grid: Grid) -> Zoom {
  zoom = asked else painter.default_zoom(grid)
  limit = painter.max_zoom(grid)
  if zoom > limit {
    fail Failure.bad_input("--zoom can be at most {limit} for this grid")
  }

  zoom
}

fn choose_totals_zoom(asked: Zoom?, grid: Grid) -> Zoom {
  least = painter.min_totals_zoom
  if painter.max_zoom(grid) < least {
    fail Failure.bad_input("with a period, a grid can be at most {max_side / least} cells each way")
  }

  zoom = choose_zoom(asked else max(least, painter.default_zoom(grid)), grid)
  if zoom < least {
    fail Failure.bad_input("with a period, --zoom has to be at least {least}")
  }

  zoom
}

fn choose_palette(scale: Scale, is_blended: Bool) -> Palette {
  if not is_blended { return Palette.flat(scale) }
  Palette.blended(scale) catch e { fail Failure.bad_input("with --blend, {e.message()}") }
}

fn choose_destination(options: Options) -> Destination {
  var inputs: List<cli.File> = [options.grid, options.scale]
  inputs.extend(options.scans)
  if options.gauges is some(file) { inputs.push(file) }
  if options.catchments is some(file) { inputs.push(file) }
  Destination { path: options.out.path(), inputs }
}
