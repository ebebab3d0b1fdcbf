// What the tests of the whole command start from. They run the real main on a simulated machine,
// and src/end_to_end has a file of them for each subject. The helpers that write their inputs and
// read their outputs are in src/end_to_end/helpers.
import server/scenarios { CommandResult, run_command, write_file }
import ./end_to_end/helpers/inputs {
  east_scan, period_until, row_scan, today, west_scan, write_grid,
}

const scale_text = "no-data #303030\nfrom 0 #ffffff\nfrom 0.5 #0000ff\nfrom 10 #ff0000\n"
pub const gauges_text = "0.5 0.5 Dam\n1.5 0.5 Mill Weir\n2.5 0.5 Gorge\n3.5 0.5 Ford\n9 9 Coast\n"
pub const earlier_picture = "P6\n1 1\n255\nrgb"

// The map is one row of four cells, with a radar at each end that looks along it.
pub fn with_tool(scene: fn()) {
  scenarios.run(main, autostart: false, () => {
    write_grid(4, 1)
    write_file("scale", scale_text)
    write_file("gauges", gauges_text)
    write_file("west", west_scan("20 30 B B"))
    write_file("east", east_scan("-32 M 40 M"))
    scene()
  })
}

pub const required = "--grid grid --scale scale"

pub fn run_with(arguments: Str) -> CommandResult { run_command("{required} -o map {arguments}") }

// Two cells, each with a gauge. The test writes their scans.
pub fn with_weir_and_ford(scene: fn()) {
  with_tool(() => {
    write_grid(2, 1)
    write_file("gauges", "0.5 0.5 Weir\n1.5 0.5 Ford\n")
    scene()
  })
}

// Three slots of four cells: one wet, one with a gap, one blocked and one dry.
pub fn with_three_slots(scene: fn()) {
  with_tool(() => {
    write_file("scale", "no-data #2b2b2e\nfrom 0 #f6f3ea\nfrom 1 #6db8ee\nfrom 5 #f7dc3c\n")
    write_file("gauges", "0.5 0.5 Weir\n1.5 0.5 Ford\n2.5 0.5 Farm\n4 0.5 Estuary\n")
    write_file("0600", row_scan(today("06:00"), "40 M 23 M B M -30"))
    write_file("0610", row_scan(today("06:10"), "40 M M M B M -30"))
    write_file("0620", row_scan(today("06:20"), "40 M 23 M B M -30"))
    scene()
  })
}

pub fn run_three_slots(arguments: Str) -> CommandResult {
  run_with("--gauges gauges {period_until("06:30", 10)} {arguments} 0600 0610 0620")
}

pub const three_slots_table = """
  2027-01-07 06:00:00 UTC to 2027-01-07 06:30:00 UTC
  Slots with no scan: 0 of 3
  Cells with no data: 1 of 4
  Cells with a gap: 1 of 4

  #  gauge               mm  seen
  1  Weir              5.77  100%
  2  Ford     at least 0.33   66%
  3  Farm           no data    0%
  4  Estuary    off the map     -

  """
