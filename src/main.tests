// These tests run the real main on a simulated machine.
import server/scenarios { CommandResult, run_command, write_file }

// The map is one row of four cells, with a radar at each end that looks along it.
const grid = "southwest 0 0\ncell 1\ncolumns 4\nrows 1\n"
const gauges = "0.5 0.5 Dam\n1.5 0.5 Mill Weir\n2.5 0.5 Gorge\n3.5 0.5 Ford\n9 9 Coast\n"

fn scan_text(east: Int, azimuth: Int, gates: Str) -> Text {
  """
    slot 2027-01-07T06:00:00Z
    site {east} 0.5
    sweep elevation 0 beam 0.001 start 0 length 1 gates 4
    ray {azimuth} {gates}
    end
    """
}

fn west_scan(gates: Str) -> Text { scan_text(0, 90, gates) }
fn east_scan(gates: Str) -> Text { scan_text(4, 270, gates) }

fn with_tool(scene: fn()) {
  scenarios.run(main, autostart: false, () => {
    write_file("grid", grid)
    write_file("gauges", gauges)
    write_file("west", west_scan("20 30 B B"))
    write_file("east", east_scan("-32 M 40 M"))
    scene()
  })
}

fn run_with(arguments: Str) -> CommandResult { run_command("--grid grid {arguments}") }

fn refused(message: Str) -> CommandResult {
  CommandResult { exit_code: 2, stderr: "radar-mosaic: {message}\n" }
}

test "the table tells rain, dry air, no data and off the map apart" with scenarios {
  expected = """
    2027-01-07 06:00:00 UTC
    Cells with no data: 1 of 4

    #  gauge         dBZ         mm/h
    1  Dam         20.00         0.65
    2  Mill Weir   40.00        11.53
    3  Gorge           -      no data
    4  Ford       -32.00         0.00
    5  Coast           -  off the map

    """
  with_tool(() => {
    expect run_with("--gauges gauges west east") == CommandResult { stdout: expected }
  })
}

test "the power law can be changed" with scenarios {
  with_tool(() => {
    expect run_with("--gauges gauges -a 100 -b 2 east").stdout.contains("40.00        10.00\n")
    expect run_with("-b 0.1 east")
      == refused("-a and -b give rain rates that are too large to hold")
    for bad in ["-a 0", "-b -1", "-a NaN", "-b inf"] {
      expect run_with("{bad} east").exit_code == 2
    }
  })
}

test "scans from different slots are refused" with scenarios {
  with_tool(() => {
    write_file("old", west_scan("1 1 1 1").replace("06:00", "05:55"))
    expect run_with("west east old")
      == refused("old is for 2027-01-07 05:55:00 UTC, but west is for 2027-01-07 06:00:00 UTC")
  })
}

test "slots are compared as times, however they're written" with scenarios {
  with_tool(() => {
    write_file("local", west_scan("1 1 1 1").replace("06:00:00Z", "07:00:00+01:00"))
    expect run_with("east local")
      == CommandResult { stdout: "2027-01-07 06:00:00 UTC\nCells with no data: 0 of 4\n" }
  })
}

test "a bad file is named, with its line" with scenarios {
  with_tool(() => {
    write_file("short", west_scan("1 1 1"))
    write_file("empty", "")
    expect run_with("west short") == refused("short:4: expected 4 gates, but found 3")
    expect run_with("empty")
      == refused("empty: there's no \"end\" line, so the scan may be incomplete")
    expect run_with("west lost") == refused("lost: no such file or folder")
    expect run_with("").exit_code == 2
  })
}
