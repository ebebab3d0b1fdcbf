// Weak gates that are high above their radar, and so count as missing.
import mosaic/scenes { Scene, raised, random_scene }
import server/scenarios { CommandResult, read_file_bytes, write_file }
import ../main { run_with, with_tool }
import ./helpers/inputs { period_until, today, write_gauges, write_scene }

test "a blocked place isn't dry, though a sweep far above the rain is" with scenarios {
  scan = """
    slot 2027-01-07T06:00:00Z
    site 0 0.5
    sweep elevation 0.5 beam 1 start 50.25 length 0.5 gates 5
    ray 90 B M -30 M B
    sweep elevation 10 beam 1 start 51 length 0.5 gates 5
    ray 90 -30 M -30 M 40
    end
    """
  expected = """
    2027-01-07 06:00:00 UTC to 2027-01-07 07:00:00 UTC
    Slots with no scan: 0 of 1
    Cells with no data: 1 of 3
    Cells with a gap: 0 of 3
    Gauges under 0.01 mm: 1 of 3

    #  gauge       mm  seen
    1  Weir   no data    0%
    3  Farm     11.53  100%

    """
  with_tool(() => {
    write_file("grid", "southwest 50 0\ncell 1\ncolumns 3\nrows 1\n")
    write_file("gauges", "50.5 0.5 Weir\n51.5 0.5 Ford\n52.5 0.5 Farm\n")
    write_file("a", scan)
    expect run_with("--gauges gauges {period_until("07:00", 60)} --hide-under 0.01 a")
      == CommandResult { stdout: expected }
  })
}

test "a gate is missing just if it's under 10 dBZ and more than 3 km up" with scenarios {
  // At 30 degrees, a middle that's 6 km along the beam is exactly 3 km up.
  at_limit = "sweep elevation 30 beam 1 start 5.9 length 0.2 gates 1\nray 90"
  above = at_limit.replace("5.9", "5.902")
  below = "sweep elevation 0 beam 1 start 5.25 length 0.5 gates 1\nray 90"
  places = [
    ("At the limit", "{at_limit} -30"),
    ("Just above", "{above} -30"),
    ("Faint", "{above} 9.99"),
    ("Echo", "{above} 10"),
    ("Seen below", "{above} 9.99\n{below} -30"),
  ]

  expected = """
    2027-01-07 06:00:00 UTC
    Cells with no data: 2 of 5

    #  gauge            dBZ     mm/h
    1  At the limit  -30.00     0.00
    2  Just above         -  no data
    3  Faint              -  no data
    4  Echo           10.00     0.15
    5  Seen below    -30.00     0.00

    """
  with_tool(() => {
    write_file("grid", "southwest 5 0\ncell 1\ncolumns 1\nrows 5\n")
    var gauges = ""
    for row, (name, sweeps) in places {
      gauges.add("5.5 {row}.5 {name}\n")
      write_file("s{row}", "slot {today("06:00")}\nsite 0 {row}.5\n{sweeps}\nend\n")
    }

    write_file("gauges", gauges)
    expect run_with("--gauges gauges s0 s1 s2 s3 s4") == CommandResult { stdout: expected }
  })
}

test "a weak gate that's more than 3 km up gives just what M would give" (seed: u64)
    with scenarios {
  Scene { grid, radars } = random_scene(seed)
  high = radars.map(beams => beams.map(beam => raised(beam)))
  flagged = high.map(beams => beams.map(beam => beam.without_overshoots()))
  with_tool(() => {
    _ = write_gauges(grid, seed +% 1)
    for period in ["", period_until("07:00", 60)] {
      options = "--gauges gauges --zoom 4 {period}"
      outcome = run_with("{options}{write_scene(Scene { grid, radars: high })}")
      picture = read_file_bytes("map")
      expect outcome.exit_code == 0
      expect run_with("{options}{write_scene(Scene { grid, radars: flagged })}") == outcome
      expect read_file_bytes("map") == picture
    }
  })
}
