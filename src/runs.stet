// The two kinds of run: a map of one slot's rates, and the totals over a period. Neither saves or
// prints anything.
import input/catchment_file
import mosaic/composite { Mosaic }
import mosaic/period { Period }
import mosaic/rainfall { Rainfall }
import picture/canvas { Canvas }
import picture/painter
import picture/sheet
import ./failure { Failure }
import ./loading { Grouping, group_by_slot, load, load_rays, load_scans }
import ./overwriting { check_out_early }
import ./report
import ./setup { Setup }
import ./tables { Table }

// What a run saves and prints.
pub data Results { picture: Canvas, summary: Text, tables: List<Table> }

pub fn carry_out(setup: Setup) -> Results {
  match setup.period {
    none => map_one_slot(setup)
    some(period) => add_up_period(setup, period)
  }
}

fn map_one_slot(setup: Setup) -> Results {
  Setup { law, grid, zoom, palette, gauges, .. } = setup
  scan = load_scans(setup.scans)
  check_out_early(setup.out)

  mosaic = Mosaic(grid, scan.rays)
  picture = if setup.is_bare {
    painter.paint_rates(mosaic, law, palette.shades, zoom)
  } else {
    places = gauges.map(gauge => gauge.place)
    sheet.draw_rates(mosaic, law, palette, zoom, places, report.slot_name(scan.slot))
  }

  Results {
    picture,
    summary: report.slot_summary(scan.slot, mosaic),
    tables: [report.gauge_rates(gauges, mosaic, law)],
  }
}

fn add_up_period(setup: Setup, period: Period) -> Results {
  Setup { law, grid, zoom, palette, gauges, .. } = setup
  var rainfall = Rainfall(grid, period, law) catch _ {
    fail Failure.bad_input("-a and -b give totals that are too large to hold")
  }

  catchments = if setup.catchments is some(file) {
    load(file, text => catchment_file.parse(text, grid))
  } else {
    []
  }

  Grouping { slots, outside } = group_by_slot(setup.scans, period)
  check_out_early(setup.out)
  for _, sources in slots {
    rainfall.add_slot(Mosaic(grid, sources.flat_map(source => load_rays(source))))
  }

  picture = if setup.is_bare {
    painter.paint_totals(rainfall, palette.shades, zoom)
  } else {
    places = gauges.map(gauge => gauge.place)
    sheet.draw_totals(rainfall, palette, zoom, places, report.period_name(period))
  }

  Results {
    picture,
    summary: report.period_summary(rainfall, outside, setup.scans.size),
    tables: [report.gauge_totals(gauges, rainfall), report.catchment_totals(catchments, rainfall)],
  }
}
