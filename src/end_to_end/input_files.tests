// Input files that are bad, or whose lines end in unusual ways.
import server/scenarios { CommandResult, read_file, read_file_bytes, write_file }
import ../main { earlier_picture, run_with, with_tool }
import ./helpers/inputs { period_until, row_scan, today, upper_otter, west_scan }
import ./helpers/printouts { refused }

test "a bad file is named, with its line" with scenarios {
  with_tool(() => {
    write_file("short", west_scan("1 1 1 1").replace("1 1 1 1", "1 1 1"))
    write_file("flagged", row_scan(today("06:00"), "40 M -999"))
    write_file("empty", "")
    expect run_with("west short") == refused("short:4: expected 4 gates, but found 3")
    expect run_with("flagged") == refused(
      "flagged:4: expected M, B, or dBZ from -50 to 100 with up to 2 decimals, but found \"-999\""
    )
    expect run_with("empty")
      == refused("empty: there's no \"end\" line, so the scan may be incomplete")
    expect run_with("west lost") == refused("lost: no such file or folder")
    expect run_with("").exit_code == 2
  })
}

test "one bad file of any kind leaves the earlier picture, and prints no table" with scenarios {
  bad = each("grid", "scale", "gauges", "west", "east")
  with_tool(() => {
    write_file("map", earlier_picture)
    write_file(bad, "nonsense\n")
    outcome = run_with("--gauges gauges west east")
    expect (outcome.exit_code, outcome.stdout) == (2, "")
    expect outcome.stderr.starts_with("radar-mosaic: {bad}:1: expected ")
    expect read_file("map") == earlier_picture
  })
}

test "a word processor's line break loses no gauge, and ends a comment" with scenarios {
  gauges = "# east north name\u{b}0.5 0.5 Weir\u{2028}1.5 0.5 Ford\u{2029}2.5 0.5 Farm\u{c}"
    + "3.5 0.5 Mill\u{85}0.5 0.5 Lock\n"
  scan = row_scan(today("06:00"), "40 M 30 M 50 M 23").replace("ray", "# the only ray\u{2028}ray")
  expected = """
    2027-01-07 06:00:00 UTC
    Cells with no data: 0 of 4

    #  gauge    dBZ   mm/h
    1  Weir   40.00  11.53
    2  Ford   30.00   2.73
    3  Farm   50.00  48.62
    4  Mill   23.00   1.00
    5  Lock   40.00  11.53

    """
  with_tool(() => {
    write_file("gauges", gauges)
    write_file("a", scan)
    expect run_with("--gauges gauges a") == CommandResult { stdout: expected }
  })
}

test "every kind of file reads and numbers its lines alike, however they end" with scenarios {
  ending = each("\r\n", "\r", "\u{b}", "\u{c}", "\u{85}", "\u{2028}", "\u{2029}")
  arguments = "--gauges gauges --catchments catchments --zoom 2 {period_until("07:00", 60)} west"
  with_tool(() => {
    write_file("catchments", upper_otter)
    usual = run_with(arguments)
    picture = read_file_bytes("map")
    expect usual.exit_code == 0
    for name in ["grid", "scale", "gauges", "catchments", "west"] {
      text = "# A comment\n\n" + (read_file(name) else panic("it was written"))
      write_file(name, text.replace("\n\n", "\n\nnonsense\n").replace("\n", ending))
      expect run_with(arguments).stderr.starts_with("radar-mosaic: {name}:3: expected ")

      write_file(name, text.replace("\n", ending))
      expect run_with(arguments) == usual and read_file_bytes("map") == picture
    }
  })
}
