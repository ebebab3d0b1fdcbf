// The command: reads the files, hands them to the layers below, and writes what they make.
import cli
import io
import system
import input/catchment_file
import mosaic/composite { Mosaic }
import mosaic/period { Period }
import mosaic/rainfall { Rainfall }
import picture/canvas { Canvas }
import picture/painter
import picture/sheet
import ./failure { Failure }
import ./loading { Grouping, group_by_slot, load, load_rays, load_scans }
import ./options { Options }
import ./overwriting { check_out_early, refuse_to_overwrite_other_data }
import ./report
import ./setup { Setup }
import ./tables { Table }

// No other code changes a file.
claim never uses files except [files.read, save_picture]

// What a run saves and prints.
data Results { picture: Canvas, summary: Text, tables: List<Table> }

fn save_picture(picture: Canvas, out: Path) {
  claim before io.save_with(saved, _) {
    last overwriting.holds_other_data(checked) returned false and checked == saved
  }

  claim never uses files except [files.read, io.save_with]

  refuse_to_overwrite_other_data(out)
  io.save_with(out, add => picture.write_ppm(add)) catch e {
    fail Failure.write_failed(e.unquoted())
  }
}

fn map_one_slot(setup: Setup) -> Results {
  Setup { law, grid, zoom, palette, gauges, .. } = setup
  scan = load_scans(setup.scans)
  check_out_early(setup.out)

  mosaic = Mosaic(grid, scan.rays)
  picture = if setup.is_bare {
    painter.paint_rates(mosaic, law, palette.shades, zoom)
  } else {
    places = gauges.map(gauge => gauge.place)
    sheet.draw_rates(mosaic, law, palette, zoom, places, report.slot_name(scan.slot))
  }

  Results {
    picture,
    summary: report.slot_summary(scan.slot, mosaic),
    tables: [report.gauge_rates(gauges, mosaic, law)],
  }
}

fn add_up_period(setup: Setup, period: Period) -> Results {
  Setup { law, grid, zoom, palette, gauges, .. } = setup
  var rainfall = Rainfall(grid, period, law) catch _ {
    fail Failure.bad_input("-a and -b give totals that are too large to hold")
  }

  catchments = if setup.catchments is some(file) {
    load(file, text => catchment_file.parse(text, grid))
  } else {
    []
  }

  Grouping { slots, outside } = group_by_slot(setup.scans, period)
  check_out_early(setup.out)
  for _, sources in slots {
    rainfall.add_slot(Mosaic(grid, sources.flat_map(source => load_rays(source))))
  }

  picture = if setup.is_bare {
    painter.paint_totals(rainfall, palette.shades, zoom)
  } else {
    places = gauges.map(gauge => gauge.place)
    sheet.draw_totals(rainfall, palette, zoom, places, report.period_name(period))
  }

  Results {
    picture,
    summary: report.period_summary(rainfall, outside, setup.scans.size),
    tables: [report.gauge_totals(gauges, rainfall), report.catchment_totals(catchments, rainfall)],
  }
}

fn run(options: Options) {
  // A run that's refused saves nothing and prints nothing.
  claim if fails Failure.bad_input(_) { io.save_with never called and io.write_stdout never called }

  // A table is never printed beside an older picture.
  claim before io.write_stdout(_) { io.save_with returned _ }
  claim before io.save_with(_, _) { overwriting.refuse_to_overwrite_input returned _ }

  setup = Setup(options)
  results = match setup.period {
    none => map_one_slot(setup)
    some(period) => add_up_period(setup, period)
  }

  text = tables.printout(results.summary, results.tables, setup.hide_under)
  save_picture(results.picture, setup.out.path)
  io.write_stdout(text) catch e { fail Failure.write_failed(e.unquoted()) }
}

fn report_error(exit_code: u8, message: Str) -> u8 {
  io.report(exit_code, "radar-mosaic: {system.unquoted_line(message)}")
}

fn main() -> u8 {
  options = cli.read<Options>("radar-mosaic", reject_repeats: true) catch e { return cli.report(e) }
  run(options) catch failure {
    return match failure {
      :bad_input(message) => report_error(2, message)
      :write_failed(message) => report_error(3, message)
    }
  }

  0
}
