// Totals over catchments, and which outlines are accepted.
import server/scenarios { CommandResult, read_file_bytes, write_file }
import ../main {
  run_three_slots, run_with, three_slots_table, with_three_slots, with_tool, with_weir_and_ford,
}
import ./helpers/inputs { catchment_text, period_until, row_scan, today, upper_otter, write_grid }
import ./helpers/printouts { printed, refused }

test "the catchments' table follows the gauges', and they aren't drawn" with scenarios {
  with_three_slots(() => {
    write_file("catchments", "# None yet.\n")
    expect run_three_slots("--catchments catchments").stdout == three_slots_table
    without = read_file_bytes("map")

    write_file("catchments", upper_otter)
    table = "catchment               mm  seen\nUpper Otter  at least 3.05   83%\n"
    expect run_three_slots("--catchments catchments")
      == CommandResult { stdout: "{three_slots_table}\n{table}" }
    expect read_file_bytes("map") == without
  })
}

test "a catchment's total is the mean of unrounded totals" with scenarios {
  with_weir_and_ford(() => {
    write_file("catchments", catchment_text("Both", "0 0, 2 0, 2 1, 0 1"))
    write_file("0", row_scan(today("06:00"), "23 M 3.5"))
    write_file("1", row_scan(today("06:05"), "23 M -30"))
    write_file("2", row_scan(today("06:10"), "23 M -30"))
    options = "--gauges gauges --catchments catchments {period_until("06:15", 5)} --bare --zoom 2"
    expect run_with("{options} 0 1 2") == CommandResult {
      stdout: """
        2027-01-07 06:00:00 UTC to 2027-01-07 06:15:00 UTC
        Slots with no scan: 0 of 3
        Cells with no data: 0 of 2
        Cells with a gap: 0 of 2

        #  gauge    mm  seen
        1  Weir   0.25  100%
        2  Ford   0.01  100%

        catchment    mm  seen
        Both       0.13  100%

        """,
    }
  })
}

test "catchments may overlap and have any shape, and need no gauges" with scenarios {
  with_tool(() => {
    write_grid(3, 2)
    write_file(
      "catchments",
      [
        catchment_text("Wedge", "0 0, 2 0, 0 2"),
        catchment_text("Whole basin", "0 0, 0 2, 3 2, 3 0"),
        catchment_text("Behind the ridge", "2 1, 3 1, 2.5 2"),
        catchment_text("Horseshoe", "0 0, 3 0, 3 1, 2 1, 2 0.2, 1 0.2, 1 2, 0 2"),
      ].join(""),
    )
    write_file("south", row_scan(today("06:00"), "40 M 30 M 50"))
    write_file("north", row_scan(today("06:00"), "23 M -30 M B", north: "1.5"))
    expect run_with("--catchments catchments {period_until("07:00", 60)} south north")
      == CommandResult {
        stdout: """
          2027-01-07 06:00:00 UTC to 2027-01-07 07:00:00 UTC
          Slots with no scan: 0 of 1
          Cells with no data: 1 of 6
          Cells with a gap: 0 of 6

          catchment                     mm  seen
          Wedge                       5.09  100%
          Whole basin       at least 10.65   83%
          Behind the ridge         no data    0%
          Horseshoe                  20.38  100%

          """,
      }
  })
}

test "an outline whose sides cross is refused by name" with scenarios {
  otter = "26 40, 42 34, 52 46, 48 60, 32 56"
  brook = "68 36, 100 38, 106 58, 80 64"
  joined = "{otter}, {brook}"
  swapped = otter.replace("52 46, 48 60", "48 60, 52 46")
  with_three_slots(() => {
    write_grid(120, 90)
    for corners in [joined, swapped] {
      write_file("catchments", catchment_text("Upper Otter", corners))
      expect run_three_slots("--catchments catchments")
        == refused("catchments:1: Upper Otter has two sides that cross")
    }

    // Here one of the two is the side from the last corner to the first.
    write_file("catchments", upper_otter + catchment_text("Tanners Brook", "2 0, 4 0, 2 2, 4 2"))
    expect run_three_slots("--catchments catchments")
      == refused("catchments:6: Tanners Brook has two sides that cross")
    expect read_file_bytes("map") is none
  })
}

test "sides may touch or run along each other, and corners may repeat" with scenarios {
  outlines = [
    catchment_text("Closed twice", "0 0, 2 0, 2 0, 2 1, 0 1, 0 0"),
    catchment_text("Two fields", "0 0, 1 0, 1 1, 2 1, 2 2, 1 2, 1 1, 0 1"),
    catchment_text("Notch", "0 0, 4 0, 4 2, 2 0, 0 2"),
    catchment_text("Spur", "3 0, 4 0, 4 1, 3 1, 3 0.2, 2 0.2, 3 0.2"),
  ]

  expected = """
    2027-01-07 06:00:00 UTC to 2027-01-07 07:00:00 UTC
    Slots with no scan: 0 of 1
    Cells with no data: 0 of 8
    Cells with a gap: 0 of 8

    catchment        mm  seen
    Closed twice   7.13  100%
    Two fields     5.77  100%
    Notch         12.74  100%
    Spur           1.00  100%

    """
  with_tool(() => {
    write_grid(4, 2)
    write_file("catchments", outlines.join(""))
    write_file("south", row_scan(today("06:00"), "40 M 30 M 50 M 23"))
    write_file("north", row_scan(today("06:00"), "23 M -30 M 30 M 40", north: "1.5"))
    expect run_with("--catchments catchments {period_until("07:00", 60)} south north")
      == CommandResult { stdout: expected }
  })
}

test "two catchments may share a name, and one may pass through itself at a corner" with scenarios {
  knotted = catchment_text("Otter", "0 0, 2 1, 4 2, 4 0, 0 2")
  with_tool(() => {
    write_grid(4, 2)
    write_file("catchments", knotted + catchment_text("Otter", "1 0, 3 0, 3 1, 1 1"))
    write_file("south", row_scan(today("06:00"), "40 M 30 M 50 M 23"))
    write_file("north", row_scan(today("06:00"), "23 M -30 M 30 M 40", north: "1.5"))
    expect run_with("--catchments catchments {period_until("07:00", 60)} south north") == printed([
      "2027-01-07 06:00:00 UTC to 2027-01-07 07:00:00 UTC",
      "Slots with no scan: 0 of 1",
      "Cells with no data: 0 of 8",
      "Cells with a gap: 0 of 8",
      "",
      "catchment     mm  seen",
      "Otter       6.27  100%",
      "Otter      25.68  100%",
    ])
  })
}

test "catchments need a period, have to be on the grid, and are never saved over" with scenarios {
  with_three_slots(() => {
    write_file("catchments", upper_otter + catchment_text("Lower Otter", "2 0, 4.001 0, 4 1"))
    expect run_three_slots("--catchments catchments")
      == refused("catchments:6: Lower Otter has a corner beyond the grid's edges")
    expect run_with("--catchments catchments 0600")
      == refused("--catchments needs --from, --to and --every")
    expect read_file_bytes("map") is none

    write_file("map", "")
    expect run_three_slots("--catchments map")
      == refused("--out would overwrite map, which is an input")
  })
}
