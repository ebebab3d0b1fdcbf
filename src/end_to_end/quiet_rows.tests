// Which rows --hide-under leaves out, in worked examples and then against a model.
import random
import mosaic/scenes { random_scene }
import mosaic/total { Millimeters }
import server/scenarios { CommandResult, read_file_bytes, write_file }
import ../main { run_three_slots, run_with, with_three_slots, with_tool }
import ./helpers/inputs {
  catchment_text, period_until, row_scan, today, upper_otter, write_gauges, write_scene,
}
import ./helpers/printouts { paragraphs, printed, refused, table_lines }
import ./helpers/storms { write_storm }

// Four cells with a gauge in each. `a` is a slot by itself, and `0600` and `0630` make a period.
fn with_quiet_river(scene: fn()) {
  with_tool(() => {
    write_file("gauges", "0.5 0.5 Weir\n1.5 0.5 Long Meadow Farm\n2.5 0.5 Ford\n3.5 0.5 Mill\n")
    write_file("catchments", upper_otter + catchment_text("Brook", "2 0, 4 0, 4 1, 2 1"))
    write_file("a", row_scan(today("06:00"), "40 M 22.9 M 23 M -30"))
    write_file("0600", row_scan(today("06:00"), "40 M 30 M 50 M -30"))
    write_file("0630", row_scan(today("06:30"), "-30 M 23 M 40 M 30"))
    scene()
  })
}

const slot_summary = "2027-01-07 06:00:00 UTC\nCells with no data: 0 of 4"

test "a gauge with less rain is left out, and the rest keep their numbers" with scenarios {
  with_quiet_river(() => {
    // Ford's rate is 0.9985 before it's rounded.
    expect run_with("--gauges gauges --hide-under 1 a") == printed([
      slot_summary,
      "Gauges under 1.00 mm/h: 2 of 4",
      "",
      "#  gauge    dBZ   mm/h",
      "1  Weir   40.00  11.53",
      "3  Ford   23.00   1.00",
    ])
  })
}

test "a table with no rows is left out, and so is the count if there are no gauges" with scenarios {
  with_quiet_river(() => {
    expect run_with("--gauges gauges --hide-under 10000 a")
      == printed([slot_summary, "Gauges under 10000.00 mm/h: 4 of 4"])
    expect run_with("--hide-under 0.01 a") == printed([slot_summary])

    write_file("gauges", "# None yet.\n")
    expect run_with("--gauges gauges --hide-under 0.01 a") == printed([slot_summary])
  })
}

test "the counts have commas, and the amount has none" with scenarios {
  with_quiet_river(() => {
    write_file("gauges", "0.5 0.5 Weir\n".repeat(1200))
    expect run_with("--gauges gauges --bare --hide-under 1234.5 a")
      == printed([slot_summary, "Gauges under 1234.50 mm/h: 1,200 of 1,200"])
  })
}

fn run_quiet_period(arguments: Str) -> CommandResult {
  run_with("--catchments catchments {period_until("07:00", 30)} {arguments} 0600 0630")
}

const period_summary = """
  2027-01-07 06:00:00 UTC to 2027-01-07 07:00:00 UTC
  Slots with no scan: 0 of 2
  Cells with no data: 0 of 4
  Cells with a gap: 0 of 4
  """

test "with a period, the amount is in mm, and catchments are left out too" with scenarios {
  with_quiet_river(() => {
    expect run_quiet_period("--gauges gauges --hide-under 5.77") == printed([
      period_summary,
      "Gauges under 5.77 mm: 2 of 4",
      "Catchments under 5.77 mm: 1 of 2",
      "",
      "#  gauge     mm  seen",
      "1  Weir    5.77  100%",
      "3  Ford   30.08  100%",
      "",
      "catchment     mm  seen",
      "Brook      15.72  100%",
    ])

    expect run_quiet_period("--gauges gauges --hide-under 20") == printed([
      period_summary,
      "Gauges under 20.00 mm: 3 of 4",
      "Catchments under 20.00 mm: 2 of 2",
      "",
      "#  gauge     mm  seen",
      "3  Ford   30.08  100%",
    ])

    expect run_quiet_period("--hide-under 0.5") == printed([
      period_summary,
      "Catchments under 0.50 mm: 0 of 2",
      "",
      "catchment       mm  seen",
      "Upper Otter   3.82  100%",
      "Brook        15.72  100%",
    ])
  })
}

test "a gauge with no data, or off the map, is never taken for a quiet one" with scenarios {
  expected = """
    2027-01-07 06:00:00 UTC
    Cells with no data: 1 of 4
    Gauges under 10000.00 mm/h: 3 of 5

    #  gauge  dBZ         mm/h
    3  Gorge    -      no data
    5  Coast    -  off the map

    """
  with_tool(() => {
    expect run_with("--gauges gauges --hide-under 10000 west east")
      == CommandResult { stdout: expected }
  })
}

test "a total that has a gap is never taken for a quiet one, however low it is" with scenarios {
  expected = """
    2027-01-07 06:00:00 UTC to 2027-01-07 06:30:00 UTC
    Slots with no scan: 0 of 3
    Cells with no data: 1 of 4
    Cells with a gap: 1 of 4
    Gauges under 6.00 mm: 1 of 4
    Catchments under 6.00 mm: 1 of 3

    #  gauge               mm  seen
    2  Ford     at least 0.33   66%
    3  Farm           no data    0%
    4  Estuary    off the map     -

    catchment               mm  seen
    Upper Otter  at least 3.05   83%
    Blocked            no data    0%

    """
  with_three_slots(() => {
    blocked = catchment_text("Blocked", "2 0, 3 0, 3 1, 2 1")
    write_file("catchments", upper_otter + blocked + catchment_text("Dry", "3 0, 4 0, 4 1, 3 1"))
    expect run_three_slots("--catchments catchments --hide-under 6")
      == CommandResult { stdout: expected }
  })
}

test "a bad amount is refused by the option's name, and nothing is saved" with scenarios {
  wanted = "--hide-under needs a number from 0.01 to 10000 with up to 2 decimals"
  with_quiet_river(() => {
    for bad in ["0", "1.005", "10000.01", "-1", "lots"] {
      expect run_with("--gauges gauges --hide-under {bad} a")
        == refused("{wanted}, but found \"{bad}\"")
    }

    forgotten = run_with("a --hide-under")
    expect forgotten.exit_code == 2 and forgotten.stderr.contains("--hide-under")
    expect read_file_bytes("map") is none
  })
}

// The rain that a printed row gives as a plain number. It's the last number, after any dBZ.
fn printed_rain(row: Str) -> Millimeters? {
  if row.contains("at least") { return none }
  Millimeters.read(try row.words().list().last_where(word => word.has('.')))
}

// The model: what --hide-under should make of the paragraphs that are printed without it.
fn without_quiet_rows(plain: [List<Text>], amount: Millimeters) -> List<List<Text>> {
  var parts: List<List<Text>> = [plain[0]]
  for table in plain[1..] {
    (heading, rows) = (table[0], table[1..])
    title = if heading.starts_with("catchment") { "Catchments" } else { "Gauges" }
    unit = if heading.ends_with("mm/h") { "mm/h" } else { "mm" }
    kept = rows.filter(row => not (printed_rain(row) is some(rain) and rain < amount))
    parts[0].push("{title} under {amount} {unit}: {rows.size - kept.size} of {rows.size}")
    if not kept.is_empty() { parts.push([heading] + kept) }
  }

  parts
}

// Raises the amount past a few of the rows, trying each one's own rain and 0.01 more.
fn check_hiding(arguments: Str, seed: u64) {
  plain = paragraphs(run_with(arguments))
  picture = read_file_bytes("map")

  var rng = random.new(seed), shown = table_lines(plain)
  var rains = shown.filter_map(row => printed_rain(row))
  rng.shuffle(edit rains)
  var amounts: List<Millimeters> = [0.01, 10_000]
  for rain in rains.first_items(2) { amounts.append([rain, rain + 0.01]) }

  for amount in amounts.filter(near => 0.01 <= near <= 10_000).sorted() {
    write_file("map", "")
    hidden = paragraphs(run_with("--hide-under {amount} {arguments}"))
    expect hidden == without_quiet_rows(plain, amount)
    expect read_file_bytes("map") == picture

    rows = table_lines(hidden)
    expect rows.all(row => shown.has(row))
    shown = rows
  }
}

test "--hide-under changes one slot's table as the model does, and not its picture" (seed: u64)
    with scenarios {
  with_tool(() => {
    scene = random_scene(seed)
    _ = write_gauges(scene.grid, seed +% 1)
    check_hiding("--gauges gauges --zoom 4{write_scene(scene)}", seed)
  })
}

test "--hide-under changes a period's tables as the model does, and not its picture" (seed: u64)
    with scenarios {
  with_tool(() => {
    storm = write_storm(seed)
    check_hiding(storm.arguments("--zoom 4", storm.files()), seed)
  })
}
