// The text that the command prints: how much of the map was seen, and the rain at each gauge
// and over each catchment.
import time
import input/gauge_file { Gauge }
import mosaic/catchment { Catchment }
import mosaic/composite { Mosaic }
import mosaic/echo { Cell }
import mosaic/period { Period }
import mosaic/rain { RainLaw }
import mosaic/rainfall { Rainfall }
import mosaic/total { Total }
import ./tables { Rain, Row, Table, count_line }

// A time slot, as in "2027-01-07 06:00:00 UTC".
pub fn slot_name(slot: Moment) -> Text { "{time.date(slot)} {time.time_of_day(slot)} UTC" }

pub fn slot_summary(slot: Moment, mosaic: Mosaic) -> Text {
  cells = mosaic.grid.columns * mosaic.grid.rows
  "{slot_name(slot)}\n" + count_line("Cells with no data", mosaic.count_no_data(), cells)
}

pub fn gauge_rates(gauges: [Gauge], mosaic: Mosaic, law: RainLaw) -> Table {
  // Each gauge has a row, with its number, its name and its own cell's values.
  claim result.rows.size == gauges.size
  claim every index, gauge in gauges {
    cell = mosaic.cell_at(gauge.place)
    result.rows[index].words == ["{index + 1}", gauge.name, dbz_text(cell), rate_text(cell, law)]
      and result.rows[index].rain == known_rate(cell, law)
  }

  var rows = List<Row>()
  for index, gauge in gauges {
    cell = mosaic.cell_at(gauge.place)
    rows.push(Row {
      words: ["{index + 1}", gauge.name, dbz_text(cell), rate_text(cell, law)],
      rain: known_rate(cell, law),
    })
  }

  Table {
    title: "Gauges",
    unit: "mm/h",
    heading: ["#", "gauge", "dBZ", "mm/h"],
    alignments: [:right, :left, :right, :right],
    rows,
  }
}

fn dbz_text(cell: Cell?) -> Text {
  claim if cell is some(:seen(dbz)) { result == dbz.text() } else { result == "-" }

  if cell is some(:seen(dbz)) { dbz.text() } else { "-" }
}

fn rate_text(cell: Cell?, law: RainLaw) -> Text {
  // A gauge that no radar saw gets words, and never a number.
  claim if cell is none { result == "off the map" }
  claim if cell is some(:no_data) { result == "no data" }
  claim if cell is some(:seen(dbz)) { result == law.rate(dbz).text() }

  match cell {
    none => "off the map"
    some(:no_data) => "no data"
    some(:seen(dbz)) => law.rate(dbz).text()
  }
}

fn known_rate(cell: Cell?, law: RainLaw) -> Rain? {
  claim if cell is some(:seen(dbz)) { result?.units == law.rate(dbz).units } else { result is none }

  if cell is some(:seen(dbz)) { Rain.units(law.rate(dbz).units) } else { none }
}

pub fn period_name(period: Period) -> Text { "{slot_name(period.from)} to {slot_name(period.to)}" }

pub fn period_summary(rainfall: Rainfall, scans_outside: Size, scans: Size) -> Text {
  slots = rainfall.period.slot_count
  cells = rainfall.grid.columns * rainfall.grid.rows
  var text = "{period_name(rainfall.period)}\n"
  text += count_line("Slots with no scan", slots - rainfall.slots_added, slots)
  if scans_outside > 0 {
    text += count_line("Scans outside the period", scans_outside, scans)
  }

  text += count_line("Cells with no data", rainfall.count_no_data(), cells)
  text + count_line("Cells with a gap", rainfall.count_gaps(), cells)
}

pub fn gauge_totals(gauges: [Gauge], rainfall: Rainfall) -> Table {
  claim result.rows.size == gauges.size
  claim every index, gauge in gauges {
    total = rainfall.total_at(gauge.place)
    result.rows[index].words == ["{index + 1}", gauge.name, depth_text(total), seen_text(total)]
      and result.rows[index].rain == known_depth(total)
  }

  var rows = List<Row>()
  for index, gauge in gauges {
    total = rainfall.total_at(gauge.place)
    rows.push(Row {
      words: ["{index + 1}", gauge.name, depth_text(total), seen_text(total)],
      rain: known_depth(total),
    })
  }

  Table {
    title: "Gauges",
    unit: "mm",
    heading: ["#", "gauge", "mm", "seen"],
    alignments: [:right, :left, :right, :right],
    rows,
  }
}

pub fn catchment_totals(catchments: [Catchment], rainfall: Rainfall) -> Table {
  claim result.rows.size == catchments.size
  claim every index, catchment in catchments {
    if rainfall.total_over(catchment) returns total {
      result.rows[index].words == [catchment.name, depth_text(total), seen_text(total)]
        and result.rows[index].rain == known_depth(total)
    }
  }

  var rows = List<Row>()
  for catchment in catchments {
    total = rainfall.total_over(catchment)
    rows.push(Row {
      words: [catchment.name, depth_text(total), seen_text(total)],
      rain: known_depth(total),
    })
  }

  Table {
    title: "Catchments",
    unit: "mm",
    heading: ["catchment", "mm", "seen"],
    alignments: [:left, :right, :right],
    rows,
  }
}

fn depth_text(total: Total?) -> Text {
  // Only a complete total gets a plain number.
  claim if total is none { result == "off the map" }
  claim if total is some(:no_data) { result == "no data" }
  claim if total is some(:at_least(depth, _)) { result == "at least " + depth.text() }
  claim if total is some(:complete(depth)) { result == depth.text() }

  match total {
    none => "off the map"
    some(:no_data) => "no data"
    some(:at_least(depth, _)) => "at least " + depth.text()
    some(:complete(depth)) => depth.text()
  }
}

fn seen_text(total: Total?) -> Text {
  match total {
    none => "-"
    some(:no_data) => "0%"
    some(:at_least(_, percent)) => "{percent}%"
    some(:complete(_)) => "100%"
  }
}

// A total that has a gap is only a lower bound, so it can't show that there was little rain.
fn known_depth(total: Total?) -> Rain? {
  claim if total is some(:complete(depth)) { result?.units == depth.units } else { result is none }

  if total is some(:complete(depth)) { Rain.units(depth.units) } else { none }
}
