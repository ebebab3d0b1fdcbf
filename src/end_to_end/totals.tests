// Totals over a period: which scans count, and how gaps are shown. totals_model.tests has more.
import server/scenarios { CommandResult, read_file_bytes, write_file }
import ../main {
  run_three_slots, run_with, three_slots_table, with_three_slots, with_tool, with_weir_and_ford,
}
import ./helpers/inputs { period_until, row_scan, today, write_grid }
import ./helpers/ppm { read_picture }
import ./helpers/printouts { paragraphs, refused }

test "the totals tell complete, a gap, no data and off the map apart" with scenarios {
  with_three_slots(() => {
    expect run_three_slots("") == CommandResult { stdout: three_slots_table }

    // The legend's heading is "mm", and then the period, whose last 3 is that of 06:30.
    picture = read_picture(1, 200)
    expect picture.letter(24, 212, "000000") == "..... ..... ##.#. #.#.# #.#.# #.#.# #.#.#"
    expect picture.letter(36, 212, "000000") == "..... ..... ..... ..... ..... ..... ....."
    expect picture.letter(680, 212, "000000") == ".###. #...# ....# ..##. ....# #...# .###."
  })
}

test "each slot is merged first, whatever the scans' order, and with one repeated" with scenarios {
  with_weir_and_ford(() => {
    write_file("a1", row_scan(today("06:00"), "40 M B"))
    write_file("b1", row_scan(today("06:00"), "30 M -30"))
    write_file("a2", row_scan(today("06:30"), "23 M -30"))
    write_file("b2", row_scan(today("06:30"), "50 M M"))
    options = "--gauges gauges {period_until("07:00", 30)} -a 300 -b 1.4 --blend"
    expect run_with("{options} b2 a1 a2 b1 a1") == CommandResult {
      stdout: """
        2027-01-07 06:00:00 UTC to 2027-01-07 07:00:00 UTC
        Slots with no scan: 0 of 2
        Cells with no data: 0 of 2
        Cells with a gap: 0 of 2

        #  gauge     mm  seen
        1  Weir   37.82  100%
        2  Ford    0.00  100%

        """,
    }
  })
}

test "a scan outside the period is skipped, and a radar that's down leaves a gap" with scenarios {
  with_weir_and_ford(() => {
    write_file("early", row_scan(today("23:22"), "60 M 60"))
    write_file("2345", row_scan("2027-01-08T00:45:00+01:00", "40 M -30"))
    write_file("down", "slot 2027-01-08T00:00:00Z\nsite 0 0.5\nend\n")
    write_file("late", row_scan("2027-01-08T00:30:00Z", "60 M 60"))
    period = "--from {today("23:30")} --to 2027-01-08T00:30:00Z --every 15"
    expect run_with("--gauges gauges {period} early 2345 down late") == CommandResult {
      stdout: """
        2027-01-07 23:30:00 UTC to 2027-01-08 00:30:00 UTC
        Slots with no scan: 2 of 4
        Scans outside the period: 2 of 4
        Cells with no data: 0 of 2
        Cells with a gap: 2 of 2

        #  gauge             mm  seen
        1  Weir   at least 2.88   25%
        2  Ford   at least 0.00   25%

        """,
    }
  })
}

test "a scan with the wrong zone is counted each time, though its slot has another" with scenarios {
  expected = """
    2027-01-07 06:00:00 UTC to 2027-01-07 07:00:00 UTC
    Slots with no scan: 0 of 1
    Scans outside the period: 2 of 3
    Cells with no data: 0 of 1
    Cells with a gap: 0 of 1
    Gauges under 5.00 mm: 1 of 1

    """
  with_tool(() => {
    write_grid(1, 1)
    write_file("gauges", "0.5 0.5 Weir\n")
    write_file("a", row_scan(today("06:00"), "10"))
    write_file("b", row_scan("2027-01-07T06:00:00+01:00", "50"))
    expect run_with("--gauges gauges {period_until("07:00", 60)} --hide-under 5 a b b")
      == CommandResult { stdout: expected }
  })
}

type ScanHour = Int where 4 <= it <= 10
type ScanHours = List<ScanHour> where 1 <= it.size <= 12

test "each scan is either merged into its slot or counted as outside" (hours: ScanHours)
    with scenarios {
  with_tool(() => {
    // Each scan sees a cell of its own, whose gauge shows whether it was merged.
    write_grid(1, hours.size)
    var gauges = "", names = ""
    for row, hour in hours {
      gauges.add("0.5 {row}.5 Weir\n")
      write_file("s{row}", row_scan(today("{hour.zero_pad(2)}:00"), "23", north: "{row}.5"))
      names.add(" s{row}")
    }

    write_file("gauges", gauges)
    [summary, table] = paragraphs(
      run_with("--gauges gauges --zoom 2 {period_until("09:00", 60)}{names}")
    ) else panic("there's a summary and a table")
    is_merged = table[1..].map(row => row.ends_with("at least 1.00 33%"))
    expect is_merged == hours.map(hour => 6 <= hour < 9)

    skipped = is_merged.count(merged => not merged)
    counted = if skipped == 0 { "" } else { "Scans outside the period: {skipped} of {hours.size}" }
    expect summary[2..summary.size - 2].join("\n") == counted
  })
}

test "a period with no scan in it is all no data, and its counts have commas" with scenarios {
  with_tool(() => {
    write_grid(1000, 2)
    period = "--from 9999-12-01T00:59:59.5+01:00 --to 9999-12-31T23:59:59.5Z --every 1"
    expect run_with(period + " west".repeat(1001)) == CommandResult {
      stdout: """
        9999-11-30 23:59:59.500 UTC to 9999-12-31 23:59:59.500 UTC
        Slots with no scan: 44,640 of 44,640
        Scans outside the period: 1,001 of 1,001
        Cells with no data: 2,000 of 2,000
        Cells with a gap: 0 of 2,000

        """,
    }

    // The default zoom would be 1 without a period.
    expect read_picture(2, 2).width == 2000
  })
}

test "a scan between slots is refused, and so is a bad one outside the period" with scenarios {
  with_three_slots(() => {
    write_file("0615", row_scan(today("06:15"), "40 M 23 M B M -30"))
    expect run_three_slots("0615")
      == refused("0615 is for 2027-01-07 06:15:00 UTC, which is between two of the period's slots")

    write_file("cut", row_scan(today("05:00"), "40").replace("end", ""))
    expect run_three_slots("cut")
      == refused("cut: there's no \"end\" line, so the scan may be incomplete")
    expect read_file_bytes("map") is none
  })
}

test "totals need 2 pixels a cell, and a law whose sums fit" with scenarios {
  with_three_slots(() => {
    expect run_three_slots("--zoom 1") == refused("with a period, --zoom has to be at least 2")
    expect run_three_slots("--zoom 2501") == refused("--zoom can be at most 2500 for this grid")
    expect run_with("-b 0.46 0600").exit_code == 0
    expect run_three_slots("-b 0.46") == refused("-a and -b give totals that are too large to hold")

    write_grid(1, 5001)
    expect run_three_slots("--bare")
      == refused("with a period, a grid can be at most 5000 cells each way")
    write_grid(1, 5000)
    expect run_three_slots("--bare").exit_code == 0
  })
}
