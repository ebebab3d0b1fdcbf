// These tests run the real main on a simulated machine.
import random
import mosaic/scenes { Scene, raised, random_scene }
import mosaic/total { Millimeters }
import server/scenarios { CommandResult, read_file_bytes, run_command, write_file }
import ./end_to_end/helpers/inputs {
  catchment_text, east_scan, period_until, row_scan, today, upper_otter, west_scan, write_gauges,
  write_grid, write_scene,
}
import ./end_to_end/helpers/printouts { paragraphs, printed, refused, table_lines }
import ./end_to_end/helpers/storms { write_storm }

const scale_text = "no-data #303030\nfrom 0 #ffffff\nfrom 0.5 #0000ff\nfrom 10 #ff0000\n"
pub const gauges_text = "0.5 0.5 Dam\n1.5 0.5 Mill Weir\n2.5 0.5 Gorge\n3.5 0.5 Ford\n9 9 Coast\n"
pub const earlier_picture = "P6\n1 1\n255\nrgb"

// The map is one row of four cells, with a radar at each end that looks along it.
pub fn with_tool(scene: fn()) {
  scenarios.run(main, autostart: false, () => {
    write_grid(4, 1)
    write_file("scale", scale_text)
    write_file("gauges", gauges_text)
    write_file("west", west_scan("20 30 B B"))
    write_file("east", east_scan("-32 M 40 M"))
    scene()
  })
}

pub const required = "--grid grid --scale scale"

pub fn run_with(arguments: Str) -> CommandResult { run_command("{required} -o map {arguments}") }

// Two cells, each with a gauge. The test writes their scans.
pub fn with_weir_and_ford(scene: fn()) {
  with_tool(() => {
    write_grid(2, 1)
    write_file("gauges", "0.5 0.5 Weir\n1.5 0.5 Ford\n")
    scene()
  })
}

// Three slots of four cells: one wet, one with a gap, one blocked and one dry.
pub fn with_three_slots(scene: fn()) {
  with_tool(() => {
    write_file("scale", "no-data #2b2b2e\nfrom 0 #f6f3ea\nfrom 1 #6db8ee\nfrom 5 #f7dc3c\n")
    write_file("gauges", "0.5 0.5 Weir\n1.5 0.5 Ford\n2.5 0.5 Farm\n4 0.5 Estuary\n")
    write_file("0600", row_scan(today("06:00"), "40 M 23 M B M -30"))
    write_file("0610", row_scan(today("06:10"), "40 M M M B M -30"))
    write_file("0620", row_scan(today("06:20"), "40 M 23 M B M -30"))
    scene()
  })
}

pub fn run_three_slots(arguments: Str) -> CommandResult {
  run_with("--gauges gauges {period_until("06:30", 10)} {arguments} 0600 0610 0620")
}

pub const three_slots_table = """
  2027-01-07 06:00:00 UTC to 2027-01-07 06:30:00 UTC
  Slots with no scan: 0 of 3
  Cells with no data: 1 of 4
  Cells with a gap: 1 of 4

  #  gauge               mm  seen
  1  Weir              5.77  100%
  2  Ford     at least 0.33   66%
  3  Farm           no data    0%
  4  Estuary    off the map     -

  """

// Four cells with a gauge in each. `a` is a slot by itself, and `0600` and `0630` make a period.
fn with_quiet_river(scene: fn()) {
  with_tool(() => {
    write_file("gauges", "0.5 0.5 Weir\n1.5 0.5 Long Meadow Farm\n2.5 0.5 Ford\n3.5 0.5 Mill\n")
    write_file("catchments", upper_otter + catchment_text("Brook", "2 0, 4 0, 4 1, 2 1"))
    write_file("a", row_scan(today("06:00"), "40 M 22.9 M 23 M -30"))
    write_file("0600", row_scan(today("06:00"), "40 M 30 M 50 M -30"))
    write_file("0630", row_scan(today("06:30"), "-30 M 23 M 40 M 30"))
    scene()
  })
}

const slot_summary = "2027-01-07 06:00:00 UTC\nCells with no data: 0 of 4"

test "a gauge with less rain is left out, and the rest keep their numbers" with scenarios {
  with_quiet_river(() => {
    // Ford's rate is 0.9985 before it's rounded.
    expect run_with("--gauges gauges --hide-under 1 a") == printed([
      slot_summary,
      "Gauges under 1.00 mm/h: 2 of 4",
      "",
      "#  gauge    dBZ   mm/h",
      "1  Weir   40.00  11.53",
      "3  Ford   23.00   1.00",
    ])
  })
}

test "a table with no rows is left out, and so is the count if there are no gauges" with scenarios {
  with_quiet_river(() => {
    expect run_with("--gauges gauges --hide-under 10000 a")
      == printed([slot_summary, "Gauges under 10000.00 mm/h: 4 of 4"])
    expect run_with("--hide-under 0.01 a") == printed([slot_summary])

    write_file("gauges", "# None yet.\n")
    expect run_with("--gauges gauges --hide-under 0.01 a") == printed([slot_summary])
  })
}

test "the counts have commas, and the amount has none" with scenarios {
  with_quiet_river(() => {
    write_file("gauges", "0.5 0.5 Weir\n".repeat(1200))
    expect run_with("--gauges gauges --bare --hide-under 1234.5 a")
      == printed([slot_summary, "Gauges under 1234.50 mm/h: 1,200 of 1,200"])
  })
}

fn run_quiet_period(arguments: Str) -> CommandResult {
  run_with("--catchments catchments {period_until("07:00", 30)} {arguments} 0600 0630")
}

const period_summary = """
  2027-01-07 06:00:00 UTC to 2027-01-07 07:00:00 UTC
  Slots with no scan: 0 of 2
  Cells with no data: 0 of 4
  Cells with a gap: 0 of 4
  """

test "with a period, the amount is in mm, and catchments are left out too" with scenarios {
  with_quiet_river(() => {
    expect run_quiet_period("--gauges gauges --hide-under 5.77") == printed([
      period_summary,
      "Gauges under 5.77 mm: 2 of 4",
      "Catchments under 5.77 mm: 1 of 2",
      "",
      "#  gauge     mm  seen",
      "1  Weir    5.77  100%",
      "3  Ford   30.08  100%",
      "",
      "catchment     mm  seen",
      "Brook      15.72  100%",
    ])

    expect run_quiet_period("--gauges gauges --hide-under 20") == printed([
      period_summary,
      "Gauges under 20.00 mm: 3 of 4",
      "Catchments under 20.00 mm: 2 of 2",
      "",
      "#  gauge     mm  seen",
      "3  Ford   30.08  100%",
    ])

    expect run_quiet_period("--hide-under 0.5") == printed([
      period_summary,
      "Catchments under 0.50 mm: 0 of 2",
      "",
      "catchment       mm  seen",
      "Upper Otter   3.82  100%",
      "Brook        15.72  100%",
    ])
  })
}

test "a gauge with no data, or off the map, is never taken for a quiet one" with scenarios {
  expected = """
    2027-01-07 06:00:00 UTC
    Cells with no data: 1 of 4
    Gauges under 10000.00 mm/h: 3 of 5

    #  gauge  dBZ         mm/h
    3  Gorge    -      no data
    5  Coast    -  off the map

    """
  with_tool(() => {
    expect run_with("--gauges gauges --hide-under 10000 west east")
      == CommandResult { stdout: expected }
  })
}

test "a total that has a gap is never taken for a quiet one, however low it is" with scenarios {
  expected = """
    2027-01-07 06:00:00 UTC to 2027-01-07 06:30:00 UTC
    Slots with no scan: 0 of 3
    Cells with no data: 1 of 4
    Cells with a gap: 1 of 4
    Gauges under 6.00 mm: 1 of 4
    Catchments under 6.00 mm: 1 of 3

    #  gauge               mm  seen
    2  Ford     at least 0.33   66%
    3  Farm           no data    0%
    4  Estuary    off the map     -

    catchment               mm  seen
    Upper Otter  at least 3.05   83%
    Blocked            no data    0%

    """
  with_three_slots(() => {
    blocked = catchment_text("Blocked", "2 0, 3 0, 3 1, 2 1")
    write_file("catchments", upper_otter + blocked + catchment_text("Dry", "3 0, 4 0, 4 1, 3 1"))
    expect run_three_slots("--catchments catchments --hide-under 6")
      == CommandResult { stdout: expected }
  })
}

test "a bad amount is refused by the option's name, and nothing is saved" with scenarios {
  wanted = "--hide-under needs a number from 0.01 to 10000 with up to 2 decimals"
  with_quiet_river(() => {
    for bad in ["0", "1.005", "10000.01", "-1", "lots"] {
      expect run_with("--gauges gauges --hide-under {bad} a")
        == refused("{wanted}, but found \"{bad}\"")
    }

    forgotten = run_with("a --hide-under")
    expect forgotten.exit_code == 2 and forgotten.stderr.contains("--hide-under")
    expect read_file_bytes("map") is none
  })
}

// The rain that a printed row gives as a plain number. It's the last number, after any dBZ.
fn printed_rain(row: Str) -> Millimeters? {
  if row.contains("at least") { return none }
  Millimeters.read(try row.words().list().last_where(word => word.has('.')))
}

// The model: what --hide-under should make of the paragraphs that are printed without it.
fn without_quiet_rows(plain: [List<Text>], amount: Millimeters) -> List<List<Text>> {
  var parts: List<List<Text>> = [plain[0]]
  for table in plain[1..] {
    (heading, rows) = (table[0], table[1..])
    title = if heading.starts_with("catchment") { "Catchments" } else { "Gauges" }
    unit = if heading.ends_with("mm/h") { "mm/h" } else { "mm" }
    kept = rows.filter(row => not (printed_rain(row) is some(rain) and rain < amount))
    parts[0].push("{title} under {amount} {unit}: {rows.size - kept.size} of {rows.size}")
    if not kept.is_empty() { parts.push([heading] + kept) }
  }

  parts
}

// Raises the amount past a few of the rows, trying each one's own rain and 0.01 more.
fn check_hiding(arguments: Str, seed: u64) {
  plain = paragraphs(run_with(arguments))
  picture = read_file_bytes("map")

  var rng = random.new(seed), shown = table_lines(plain)
  var rains = shown.filter_map(row => printed_rain(row))
  rng.shuffle(edit rains)
  var amounts: List<Millimeters> = [0.01, 10_000]
  for rain in rains.first_items(2) { amounts.append([rain, rain + 0.01]) }

  for amount in amounts.filter(near => 0.01 <= near <= 10_000).sorted() {
    write_file("map", "")
    hidden = paragraphs(run_with("--hide-under {amount} {arguments}"))
    expect hidden == without_quiet_rows(plain, amount)
    expect read_file_bytes("map") == picture

    rows = table_lines(hidden)
    expect rows.all(row => shown.has(row))
    shown = rows
  }
}

test "--hide-under changes one slot's table as the model does, and not its picture" (seed: u64)
    with scenarios {
  with_tool(() => {
    scene = random_scene(seed)
    _ = write_gauges(scene.grid, seed +% 1)
    check_hiding("--gauges gauges --zoom 4{write_scene(scene)}", seed)
  })
}

test "--hide-under changes a period's tables as the model does, and not its picture" (seed: u64)
    with scenarios {
  with_tool(() => {
    storm = write_storm(seed)
    check_hiding(storm.arguments("--zoom 4", storm.files()), seed)
  })
}

test "a blocked place isn't dry, though a sweep far above the rain is" with scenarios {
  scan = """
    slot 2027-01-07T06:00:00Z
    site 0 0.5
    sweep elevation 0.5 beam 1 start 50.25 length 0.5 gates 5
    ray 90 B M -30 M B
    sweep elevation 10 beam 1 start 51 length 0.5 gates 5
    ray 90 -30 M -30 M 40
    end
    """
  expected = """
    2027-01-07 06:00:00 UTC to 2027-01-07 07:00:00 UTC
    Slots with no scan: 0 of 1
    Cells with no data: 1 of 3
    Cells with a gap: 0 of 3
    Gauges under 0.01 mm: 1 of 3

    #  gauge       mm  seen
    1  Weir   no data    0%
    3  Farm     11.53  100%

    """
  with_tool(() => {
    write_file("grid", "southwest 50 0\ncell 1\ncolumns 3\nrows 1\n")
    write_file("gauges", "50.5 0.5 Weir\n51.5 0.5 Ford\n52.5 0.5 Farm\n")
    write_file("a", scan)
    expect run_with("--gauges gauges {period_until("07:00", 60)} --hide-under 0.01 a")
      == CommandResult { stdout: expected }
  })
}

test "a gate is missing just if it's under 10 dBZ and more than 3 km up" with scenarios {
  // At 30 degrees, a middle that's 6 km along the beam is exactly 3 km up.
  at_limit = "sweep elevation 30 beam 1 start 5.9 length 0.2 gates 1\nray 90"
  above = at_limit.replace("5.9", "5.902")
  below = "sweep elevation 0 beam 1 start 5.25 length 0.5 gates 1\nray 90"
  places = [
    ("At the limit", "{at_limit} -30"),
    ("Just above", "{above} -30"),
    ("Faint", "{above} 9.99"),
    ("Echo", "{above} 10"),
    ("Seen below", "{above} 9.99\n{below} -30"),
  ]

  expected = """
    2027-01-07 06:00:00 UTC
    Cells with no data: 2 of 5

    #  gauge            dBZ     mm/h
    1  At the limit  -30.00     0.00
    2  Just above         -  no data
    3  Faint              -  no data
    4  Echo           10.00     0.15
    5  Seen below    -30.00     0.00

    """
  with_tool(() => {
    write_file("grid", "southwest 5 0\ncell 1\ncolumns 1\nrows 5\n")
    var gauges = ""
    for row, (name, sweeps) in places {
      gauges.add("5.5 {row}.5 {name}\n")
      write_file("s{row}", "slot {today("06:00")}\nsite 0 {row}.5\n{sweeps}\nend\n")
    }

    write_file("gauges", gauges)
    expect run_with("--gauges gauges s0 s1 s2 s3 s4") == CommandResult { stdout: expected }
  })
}

test "a weak gate that's more than 3 km up gives just what M would give" (seed: u64)
    with scenarios {
  Scene { grid, radars } = random_scene(seed)
  high = radars.map(beams => beams.map(beam => raised(beam)))
  flagged = high.map(beams => beams.map(beam => beam.without_overshoots()))
  with_tool(() => {
    _ = write_gauges(grid, seed +% 1)
    for period in ["", period_until("07:00", 60)] {
      options = "--gauges gauges --zoom 4 {period}"
      outcome = run_with("{options}{write_scene(Scene { grid, radars: high })}")
      picture = read_file_bytes("map")
      expect outcome.exit_code == 0
      expect run_with("{options}{write_scene(Scene { grid, radars: flagged })}") == outcome
      expect read_file_bytes("map") == picture
    }
  })
}
