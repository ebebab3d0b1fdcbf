// These tests run the real main on a simulated machine.
import random
import mosaic/scenes { Scene, raised, random_scene }
import mosaic/total { Millimeters }
import server/scenarios { CommandResult, read_file_bytes, run_command, write_file }
import ./end_to_end/helpers/inputs {
  catchment_text, east_scan, period_until, row_scan, today, upper_otter, west_scan, write_gauges,
  write_grid, write_scene,
}
import ./end_to_end/helpers/ppm { read_picture }
import ./end_to_end/helpers/printouts { paragraphs, printed, refused, table_lines }
import ./end_to_end/helpers/storms { write_storm }

const scale_text = "no-data #303030\nfrom 0 #ffffff\nfrom 0.5 #0000ff\nfrom 10 #ff0000\n"
pub const gauges_text = "0.5 0.5 Dam\n1.5 0.5 Mill Weir\n2.5 0.5 Gorge\n3.5 0.5 Ford\n9 9 Coast\n"
pub const earlier_picture = "P6\n1 1\n255\nrgb"

// The map is one row of four cells, with a radar at each end that looks along it.
pub fn with_tool(scene: fn()) {
  scenarios.run(main, autostart: false, () => {
    write_grid(4, 1)
    write_file("scale", scale_text)
    write_file("gauges", gauges_text)
    write_file("west", west_scan("20 30 B B"))
    write_file("east", east_scan("-32 M 40 M"))
    scene()
  })
}

pub const required = "--grid grid --scale scale"

pub fn run_with(arguments: Str) -> CommandResult { run_command("{required} -o map {arguments}") }

// Two cells, each with a gauge. The test writes their scans.
pub fn with_weir_and_ford(scene: fn()) {
  with_tool(() => {
    write_grid(2, 1)
    write_file("gauges", "0.5 0.5 Weir\n1.5 0.5 Ford\n")
    scene()
  })
}

// Three slots of four cells: one wet, one with a gap, one blocked and one dry.
pub fn with_three_slots(scene: fn()) {
  with_tool(() => {
    write_file("scale", "no-data #2b2b2e\nfrom 0 #f6f3ea\nfrom 1 #6db8ee\nfrom 5 #f7dc3c\n")
    write_file("gauges", "0.5 0.5 Weir\n1.5 0.5 Ford\n2.5 0.5 Farm\n4 0.5 Estuary\n")
    write_file("0600", row_scan(today("06:00"), "40 M 23 M B M -30"))
    write_file("0610", row_scan(today("06:10"), "40 M M M B M -30"))
    write_file("0620", row_scan(today("06:20"), "40 M 23 M B M -30"))
    scene()
  })
}

fn run_three_slots(arguments: Str) -> CommandResult {
  run_with("--gauges gauges {period_until("06:30", 10)} {arguments} 0600 0610 0620")
}

const three_slots_table = """
  2027-01-07 06:00:00 UTC to 2027-01-07 06:30:00 UTC
  Slots with no scan: 0 of 3
  Cells with no data: 1 of 4
  Cells with a gap: 1 of 4

  #  gauge               mm  seen
  1  Weir              5.77  100%
  2  Ford     at least 0.33   66%
  3  Farm           no data    0%
  4  Estuary    off the map     -

  """

test "the totals tell complete, a gap, no data and off the map apart" with scenarios {
  with_three_slots(() => {
    expect run_three_slots("") == CommandResult { stdout: three_slots_table }

    // The legend's heading is "mm", and then the period, whose last 3 is that of 06:30.
    picture = read_picture(1, 200)
    expect picture.letter(24, 212, "000000") == "..... ..... ##.#. #.#.# #.#.# #.#.# #.#.#"
    expect picture.letter(36, 212, "000000") == "..... ..... ..... ..... ..... ..... ....."
    expect picture.letter(680, 212, "000000") == ".###. #...# ....# ..##. ....# #...# .###."
  })
}

test "each slot is merged first, whatever the scans' order, and with one repeated" with scenarios {
  with_weir_and_ford(() => {
    write_file("a1", row_scan(today("06:00"), "40 M B"))
    write_file("b1", row_scan(today("06:00"), "30 M -30"))
    write_file("a2", row_scan(today("06:30"), "23 M -30"))
    write_file("b2", row_scan(today("06:30"), "50 M M"))
    options = "--gauges gauges {period_until("07:00", 30)} -a 300 -b 1.4 --blend"
    expect run_with("{options} b2 a1 a2 b1 a1") == CommandResult {
      stdout: """
        2027-01-07 06:00:00 UTC to 2027-01-07 07:00:00 UTC
        Slots with no scan: 0 of 2
        Cells with no data: 0 of 2
        Cells with a gap: 0 of 2

        #  gauge     mm  seen
        1  Weir   37.82  100%
        2  Ford    0.00  100%

        """,
    }
  })
}

test "a scan outside the period is skipped, and a radar that's down leaves a gap" with scenarios {
  with_weir_and_ford(() => {
    write_file("early", row_scan(today("23:22"), "60 M 60"))
    write_file("2345", row_scan("2027-01-08T00:45:00+01:00", "40 M -30"))
    write_file("down", "slot 2027-01-08T00:00:00Z\nsite 0 0.5\nend\n")
    write_file("late", row_scan("2027-01-08T00:30:00Z", "60 M 60"))
    period = "--from {today("23:30")} --to 2027-01-08T00:30:00Z --every 15"
    expect run_with("--gauges gauges {period} early 2345 down late") == CommandResult {
      stdout: """
        2027-01-07 23:30:00 UTC to 2027-01-08 00:30:00 UTC
        Slots with no scan: 2 of 4
        Scans outside the period: 2 of 4
        Cells with no data: 0 of 2
        Cells with a gap: 2 of 2

        #  gauge             mm  seen
        1  Weir   at least 2.88   25%
        2  Ford   at least 0.00   25%

        """,
    }
  })
}

test "a scan with the wrong zone is counted each time, though its slot has another" with scenarios {
  expected = """
    2027-01-07 06:00:00 UTC to 2027-01-07 07:00:00 UTC
    Slots with no scan: 0 of 1
    Scans outside the period: 2 of 3
    Cells with no data: 0 of 1
    Cells with a gap: 0 of 1
    Gauges under 5.00 mm: 1 of 1

    """
  with_tool(() => {
    write_grid(1, 1)
    write_file("gauges", "0.5 0.5 Weir\n")
    write_file("a", row_scan(today("06:00"), "10"))
    write_file("b", row_scan("2027-01-07T06:00:00+01:00", "50"))
    expect run_with("--gauges gauges {period_until("07:00", 60)} --hide-under 5 a b b")
      == CommandResult { stdout: expected }
  })
}

type ScanHour = Int where 4 <= it <= 10
type ScanHours = List<ScanHour> where 1 <= it.size <= 12

test "each scan is either merged into its slot or counted as outside" (hours: ScanHours)
    with scenarios {
  with_tool(() => {
    // Each scan sees a cell of its own, whose gauge shows whether it was merged.
    write_grid(1, hours.size)
    var gauges = "", names = ""
    for row, hour in hours {
      gauges.add("0.5 {row}.5 Weir\n")
      write_file("s{row}", row_scan(today("{hour.zero_pad(2)}:00"), "23", north: "{row}.5"))
      names.add(" s{row}")
    }

    write_file("gauges", gauges)
    [summary, table] = paragraphs(
      run_with("--gauges gauges --zoom 2 {period_until("09:00", 60)}{names}")
    ) else panic("there's a summary and a table")
    is_merged = table[1..].map(row => row.ends_with("at least 1.00 33%"))
    expect is_merged == hours.map(hour => 6 <= hour < 9)

    skipped = is_merged.count(merged => not merged)
    counted = if skipped == 0 { "" } else { "Scans outside the period: {skipped} of {hours.size}" }
    expect summary[2..summary.size - 2].join("\n") == counted
  })
}

test "a period with no scan in it is all no data, and its counts have commas" with scenarios {
  with_tool(() => {
    write_grid(1000, 2)
    period = "--from 9999-12-01T00:59:59.5+01:00 --to 9999-12-31T23:59:59.5Z --every 1"
    expect run_with(period + " west".repeat(1001)) == CommandResult {
      stdout: """
        9999-11-30 23:59:59.500 UTC to 9999-12-31 23:59:59.500 UTC
        Slots with no scan: 44,640 of 44,640
        Scans outside the period: 1,001 of 1,001
        Cells with no data: 2,000 of 2,000
        Cells with a gap: 0 of 2,000

        """,
    }

    // The default zoom would be 1 without a period.
    expect read_picture(2, 2).width == 2000
  })
}

test "a scan between slots is refused, and so is a bad one outside the period" with scenarios {
  with_three_slots(() => {
    write_file("0615", row_scan(today("06:15"), "40 M 23 M B M -30"))
    expect run_three_slots("0615")
      == refused("0615 is for 2027-01-07 06:15:00 UTC, which is between two of the period's slots")

    write_file("cut", row_scan(today("05:00"), "40").replace("end", ""))
    expect run_three_slots("cut")
      == refused("cut: there's no \"end\" line, so the scan may be incomplete")
    expect read_file_bytes("map") is none
  })
}

test "totals need 2 pixels a cell, and a law whose sums fit" with scenarios {
  with_three_slots(() => {
    expect run_three_slots("--zoom 1") == refused("with a period, --zoom has to be at least 2")
    expect run_three_slots("--zoom 2501") == refused("--zoom can be at most 2500 for this grid")
    expect run_with("-b 0.46 0600").exit_code == 0
    expect run_three_slots("-b 0.46") == refused("-a and -b give totals that are too large to hold")

    write_grid(1, 5001)
    expect run_three_slots("--bare")
      == refused("with a period, a grid can be at most 5000 cells each way")
    write_grid(1, 5000)
    expect run_three_slots("--bare").exit_code == 0
  })
}

test "the catchments' table follows the gauges', and they aren't drawn" with scenarios {
  with_three_slots(() => {
    write_file("catchments", "# None yet.\n")
    expect run_three_slots("--catchments catchments").stdout == three_slots_table
    without = read_file_bytes("map")

    write_file("catchments", upper_otter)
    table = "catchment               mm  seen\nUpper Otter  at least 3.05   83%\n"
    expect run_three_slots("--catchments catchments")
      == CommandResult { stdout: "{three_slots_table}\n{table}" }
    expect read_file_bytes("map") == without
  })
}

test "a catchment's total is the mean of unrounded totals" with scenarios {
  with_weir_and_ford(() => {
    write_file("catchments", catchment_text("Both", "0 0, 2 0, 2 1, 0 1"))
    write_file("0", row_scan(today("06:00"), "23 M 3.5"))
    write_file("1", row_scan(today("06:05"), "23 M -30"))
    write_file("2", row_scan(today("06:10"), "23 M -30"))
    options = "--gauges gauges --catchments catchments {period_until("06:15", 5)} --bare --zoom 2"
    expect run_with("{options} 0 1 2") == CommandResult {
      stdout: """
        2027-01-07 06:00:00 UTC to 2027-01-07 06:15:00 UTC
        Slots with no scan: 0 of 3
        Cells with no data: 0 of 2
        Cells with a gap: 0 of 2

        #  gauge    mm  seen
        1  Weir   0.25  100%
        2  Ford   0.01  100%

        catchment    mm  seen
        Both       0.13  100%

        """,
    }
  })
}

test "catchments may overlap and have any shape, and need no gauges" with scenarios {
  with_tool(() => {
    write_grid(3, 2)
    write_file(
      "catchments",
      [
        catchment_text("Wedge", "0 0, 2 0, 0 2"),
        catchment_text("Whole basin", "0 0, 0 2, 3 2, 3 0"),
        catchment_text("Behind the ridge", "2 1, 3 1, 2.5 2"),
        catchment_text("Horseshoe", "0 0, 3 0, 3 1, 2 1, 2 0.2, 1 0.2, 1 2, 0 2"),
      ].join(""),
    )
    write_file("south", row_scan(today("06:00"), "40 M 30 M 50"))
    write_file("north", row_scan(today("06:00"), "23 M -30 M B", north: "1.5"))
    expect run_with("--catchments catchments {period_until("07:00", 60)} south north")
      == CommandResult {
        stdout: """
          2027-01-07 06:00:00 UTC to 2027-01-07 07:00:00 UTC
          Slots with no scan: 0 of 1
          Cells with no data: 1 of 6
          Cells with a gap: 0 of 6

          catchment                     mm  seen
          Wedge                       5.09  100%
          Whole basin       at least 10.65   83%
          Behind the ridge         no data    0%
          Horseshoe                  20.38  100%

          """,
      }
  })
}

test "an outline whose sides cross is refused by name" with scenarios {
  otter = "26 40, 42 34, 52 46, 48 60, 32 56"
  brook = "68 36, 100 38, 106 58, 80 64"
  joined = "{otter}, {brook}"
  swapped = otter.replace("52 46, 48 60", "48 60, 52 46")
  with_three_slots(() => {
    write_grid(120, 90)
    for corners in [joined, swapped] {
      write_file("catchments", catchment_text("Upper Otter", corners))
      expect run_three_slots("--catchments catchments")
        == refused("catchments:1: Upper Otter has two sides that cross")
    }

    // Here one of the two is the side from the last corner to the first.
    write_file("catchments", upper_otter + catchment_text("Tanners Brook", "2 0, 4 0, 2 2, 4 2"))
    expect run_three_slots("--catchments catchments")
      == refused("catchments:6: Tanners Brook has two sides that cross")
    expect read_file_bytes("map") is none
  })
}

test "sides may touch or run along each other, and corners may repeat" with scenarios {
  outlines = [
    catchment_text("Closed twice", "0 0, 2 0, 2 0, 2 1, 0 1, 0 0"),
    catchment_text("Two fields", "0 0, 1 0, 1 1, 2 1, 2 2, 1 2, 1 1, 0 1"),
    catchment_text("Notch", "0 0, 4 0, 4 2, 2 0, 0 2"),
    catchment_text("Spur", "3 0, 4 0, 4 1, 3 1, 3 0.2, 2 0.2, 3 0.2"),
  ]

  expected = """
    2027-01-07 06:00:00 UTC to 2027-01-07 07:00:00 UTC
    Slots with no scan: 0 of 1
    Cells with no data: 0 of 8
    Cells with a gap: 0 of 8

    catchment        mm  seen
    Closed twice   7.13  100%
    Two fields     5.77  100%
    Notch         12.74  100%
    Spur           1.00  100%

    """
  with_tool(() => {
    write_grid(4, 2)
    write_file("catchments", outlines.join(""))
    write_file("south", row_scan(today("06:00"), "40 M 30 M 50 M 23"))
    write_file("north", row_scan(today("06:00"), "23 M -30 M 30 M 40", north: "1.5"))
    expect run_with("--catchments catchments {period_until("07:00", 60)} south north")
      == CommandResult { stdout: expected }
  })
}

test "catchments need a period, have to be on the grid, and are never saved over" with scenarios {
  with_three_slots(() => {
    write_file("catchments", upper_otter + catchment_text("Lower Otter", "2 0, 4.001 0, 4 1"))
    expect run_three_slots("--catchments catchments")
      == refused("catchments:6: Lower Otter has a corner beyond the grid's edges")
    expect run_with("--catchments catchments 0600")
      == refused("--catchments needs --from, --to and --every")
    expect read_file_bytes("map") is none

    write_file("map", "")
    expect run_three_slots("--catchments map")
      == refused("--out would overwrite map, which is an input")
  })
}

// Four cells with a gauge in each. `a` is a slot by itself, and `0600` and `0630` make a period.
fn with_quiet_river(scene: fn()) {
  with_tool(() => {
    write_file("gauges", "0.5 0.5 Weir\n1.5 0.5 Long Meadow Farm\n2.5 0.5 Ford\n3.5 0.5 Mill\n")
    write_file("catchments", upper_otter + catchment_text("Brook", "2 0, 4 0, 4 1, 2 1"))
    write_file("a", row_scan(today("06:00"), "40 M 22.9 M 23 M -30"))
    write_file("0600", row_scan(today("06:00"), "40 M 30 M 50 M -30"))
    write_file("0630", row_scan(today("06:30"), "-30 M 23 M 40 M 30"))
    scene()
  })
}

const slot_summary = "2027-01-07 06:00:00 UTC\nCells with no data: 0 of 4"

test "a gauge with less rain is left out, and the rest keep their numbers" with scenarios {
  with_quiet_river(() => {
    // Ford's rate is 0.9985 before it's rounded.
    expect run_with("--gauges gauges --hide-under 1 a") == printed([
      slot_summary,
      "Gauges under 1.00 mm/h: 2 of 4",
      "",
      "#  gauge    dBZ   mm/h",
      "1  Weir   40.00  11.53",
      "3  Ford   23.00   1.00",
    ])
  })
}

test "a table with no rows is left out, and so is the count if there are no gauges" with scenarios {
  with_quiet_river(() => {
    expect run_with("--gauges gauges --hide-under 10000 a")
      == printed([slot_summary, "Gauges under 10000.00 mm/h: 4 of 4"])
    expect run_with("--hide-under 0.01 a") == printed([slot_summary])

    write_file("gauges", "# None yet.\n")
    expect run_with("--gauges gauges --hide-under 0.01 a") == printed([slot_summary])
  })
}

test "the counts have commas, and the amount has none" with scenarios {
  with_quiet_river(() => {
    write_file("gauges", "0.5 0.5 Weir\n".repeat(1200))
    expect run_with("--gauges gauges --bare --hide-under 1234.5 a")
      == printed([slot_summary, "Gauges under 1234.50 mm/h: 1,200 of 1,200"])
  })
}

fn run_quiet_period(arguments: Str) -> CommandResult {
  run_with("--catchments catchments {period_until("07:00", 30)} {arguments} 0600 0630")
}

const period_summary = """
  2027-01-07 06:00:00 UTC to 2027-01-07 07:00:00 UTC
  Slots with no scan: 0 of 2
  Cells with no data: 0 of 4
  Cells with a gap: 0 of 4
  """

test "with a period, the amount is in mm, and catchments are left out too" with scenarios {
  with_quiet_river(() => {
    expect run_quiet_period("--gauges gauges --hide-under 5.77") == printed([
      period_summary,
      "Gauges under 5.77 mm: 2 of 4",
      "Catchments under 5.77 mm: 1 of 2",
      "",
      "#  gauge     mm  seen",
      "1  Weir    5.77  100%",
      "3  Ford   30.08  100%",
      "",
      "catchment     mm  seen",
      "Brook      15.72  100%",
    ])

    expect run_quiet_period("--gauges gauges --hide-under 20") == printed([
      period_summary,
      "Gauges under 20.00 mm: 3 of 4",
      "Catchments under 20.00 mm: 2 of 2",
      "",
      "#  gauge     mm  seen",
      "3  Ford   30.08  100%",
    ])

    expect run_quiet_period("--hide-under 0.5") == printed([
      period_summary,
      "Catchments under 0.50 mm: 0 of 2",
      "",
      "catchment       mm  seen",
      "Upper Otter   3.82  100%",
      "Brook        15.72  100%",
    ])
  })
}

test "a gauge with no data, or off the map, is never taken for a quiet one" with scenarios {
  expected = """
    2027-01-07 06:00:00 UTC
    Cells with no data: 1 of 4
    Gauges under 10000.00 mm/h: 3 of 5

    #  gauge  dBZ         mm/h
    3  Gorge    -      no data
    5  Coast    -  off the map

    """
  with_tool(() => {
    expect run_with("--gauges gauges --hide-under 10000 west east")
      == CommandResult { stdout: expected }
  })
}

test "a total that has a gap is never taken for a quiet one, however low it is" with scenarios {
  expected = """
    2027-01-07 06:00:00 UTC to 2027-01-07 06:30:00 UTC
    Slots with no scan: 0 of 3
    Cells with no data: 1 of 4
    Cells with a gap: 1 of 4
    Gauges under 6.00 mm: 1 of 4
    Catchments under 6.00 mm: 1 of 3

    #  gauge               mm  seen
    2  Ford     at least 0.33   66%
    3  Farm           no data    0%
    4  Estuary    off the map     -

    catchment               mm  seen
    Upper Otter  at least 3.05   83%
    Blocked            no data    0%

    """
  with_three_slots(() => {
    blocked = catchment_text("Blocked", "2 0, 3 0, 3 1, 2 1")
    write_file("catchments", upper_otter + blocked + catchment_text("Dry", "3 0, 4 0, 4 1, 3 1"))
    expect run_three_slots("--catchments catchments --hide-under 6")
      == CommandResult { stdout: expected }
  })
}

test "a bad amount is refused by the option's name, and nothing is saved" with scenarios {
  wanted = "--hide-under needs a number from 0.01 to 10000 with up to 2 decimals"
  with_quiet_river(() => {
    for bad in ["0", "1.005", "10000.01", "-1", "lots"] {
      expect run_with("--gauges gauges --hide-under {bad} a")
        == refused("{wanted}, but found \"{bad}\"")
    }

    forgotten = run_with("a --hide-under")
    expect forgotten.exit_code == 2 and forgotten.stderr.contains("--hide-under")
    expect read_file_bytes("map") is none
  })
}

// The rain that a printed row gives as a plain number. It's the last number, after any dBZ.
fn printed_rain(row: Str) -> Millimeters? {
  if row.contains("at least") { return none }
  Millimeters.read(try row.words().list().last_where(word => word.has('.')))
}

// The model: what --hide-under should make of the paragraphs that are printed without it.
fn without_quiet_rows(plain: [List<Text>], amount: Millimeters) -> List<List<Text>> {
  var parts: List<List<Text>> = [plain[0]]
  for table in plain[1..] {
    (heading, rows) = (table[0], table[1..])
    title = if heading.starts_with("catchment") { "Catchments" } else { "Gauges" }
    unit = if heading.ends_with("mm/h") { "mm/h" } else { "mm" }
    kept = rows.filter(row => not (printed_rain(row) is some(rain) and rain < amount))
    parts[0].push("{title} under {amount} {unit}: {rows.size - kept.size} of {rows.size}")
    if not kept.is_empty() { parts.push([heading] + kept) }
  }

  parts
}

// Raises the amount past a few of the rows, trying each one's own rain and 0.01 more.
fn check_hiding(arguments: Str, seed: u64) {
  plain = paragraphs(run_with(arguments))
  picture = read_file_bytes("map")

  var rng = random.new(seed), shown = table_lines(plain)
  var rains = shown.filter_map(row => printed_rain(row))
  rng.shuffle(edit rains)
  var amounts: List<Millimeters> = [0.01, 10_000]
  for rain in rains.first_items(2) { amounts.append([rain, rain + 0.01]) }

  for amount in amounts.filter(near => 0.01 <= near <= 10_000).sorted() {
    write_file("map", "")
    hidden = paragraphs(run_with("--hide-under {amount} {arguments}"))
    expect hidden == without_quiet_rows(plain, amount)
    expect read_file_bytes("map") == picture

    rows = table_lines(hidden)
    expect rows.all(row => shown.has(row))
    shown = rows
  }
}

test "--hide-under changes one slot's table as the model does, and not its picture" (seed: u64)
    with scenarios {
  with_tool(() => {
    scene = random_scene(seed)
    _ = write_gauges(scene.grid, seed +% 1)
    check_hiding("--gauges gauges --zoom 4{write_scene(scene)}", seed)
  })
}

test "--hide-under changes a period's tables as the model does, and not its picture" (seed: u64)
    with scenarios {
  with_tool(() => {
    storm = write_storm(seed)
    check_hiding(storm.arguments("--zoom 4", storm.files()), seed)
  })
}

test "a blocked place isn't dry, though a sweep far above the rain is" with scenarios {
  scan = """
    slot 2027-01-07T06:00:00Z
    site 0 0.5
    sweep elevation 0.5 beam 1 start 50.25 length 0.5 gates 5
    ray 90 B M -30 M B
    sweep elevation 10 beam 1 start 51 length 0.5 gates 5
    ray 90 -30 M -30 M 40
    end
    """
  expected = """
    2027-01-07 06:00:00 UTC to 2027-01-07 07:00:00 UTC
    Slots with no scan: 0 of 1
    Cells with no data: 1 of 3
    Cells with a gap: 0 of 3
    Gauges under 0.01 mm: 1 of 3

    #  gauge       mm  seen
    1  Weir   no data    0%
    3  Farm     11.53  100%

    """
  with_tool(() => {
    write_file("grid", "southwest 50 0\ncell 1\ncolumns 3\nrows 1\n")
    write_file("gauges", "50.5 0.5 Weir\n51.5 0.5 Ford\n52.5 0.5 Farm\n")
    write_file("a", scan)
    expect run_with("--gauges gauges {period_until("07:00", 60)} --hide-under 0.01 a")
      == CommandResult { stdout: expected }
  })
}

test "a gate is missing just if it's under 10 dBZ and more than 3 km up" with scenarios {
  // At 30 degrees, a middle that's 6 km along the beam is exactly 3 km up.
  at_limit = "sweep elevation 30 beam 1 start 5.9 length 0.2 gates 1\nray 90"
  above = at_limit.replace("5.9", "5.902")
  below = "sweep elevation 0 beam 1 start 5.25 length 0.5 gates 1\nray 90"
  places = [
    ("At the limit", "{at_limit} -30"),
    ("Just above", "{above} -30"),
    ("Faint", "{above} 9.99"),
    ("Echo", "{above} 10"),
    ("Seen below", "{above} 9.99\n{below} -30"),
  ]

  expected = """
    2027-01-07 06:00:00 UTC
    Cells with no data: 2 of 5

    #  gauge            dBZ     mm/h
    1  At the limit  -30.00     0.00
    2  Just above         -  no data
    3  Faint              -  no data
    4  Echo           10.00     0.15
    5  Seen below    -30.00     0.00

    """
  with_tool(() => {
    write_file("grid", "southwest 5 0\ncell 1\ncolumns 1\nrows 5\n")
    var gauges = ""
    for row, (name, sweeps) in places {
      gauges.add("5.5 {row}.5 {name}\n")
      write_file("s{row}", "slot {today("06:00")}\nsite 0 {row}.5\n{sweeps}\nend\n")
    }

    write_file("gauges", gauges)
    expect run_with("--gauges gauges s0 s1 s2 s3 s4") == CommandResult { stdout: expected }
  })
}

test "a weak gate that's more than 3 km up gives just what M would give" (seed: u64)
    with scenarios {
  Scene { grid, radars } = random_scene(seed)
  high = radars.map(beams => beams.map(beam => raised(beam)))
  flagged = high.map(beams => beams.map(beam => beam.without_overshoots()))
  with_tool(() => {
    _ = write_gauges(grid, seed +% 1)
    for period in ["", period_until("07:00", 60)] {
      options = "--gauges gauges --zoom 4 {period}"
      outcome = run_with("{options}{write_scene(Scene { grid, radars: high })}")
      picture = read_file_bytes("map")
      expect outcome.exit_code == 0
      expect run_with("{options}{write_scene(Scene { grid, radars: flagged })}") == outcome
      expect read_file_bytes("map") == picture
    }
  })
}
