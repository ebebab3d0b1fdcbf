// Which files --out may replace, and what's left there when a run fails.
import file_details
import sim
import server/scenarios {
  CommandResult, check_all_or_nothing, check_concurrent, main_host, read_file, read_file_bytes,
  run_command, write_file,
}
import ../main {
  earlier_picture, gauges_text, required, run_with, with_three_slots, with_tool, with_weir_and_ford,
}
import ./helpers/inputs { east_scan, period_until, scan_text, today }
import ./helpers/printouts { printed, refused }

fn refused_to_overwrite(name: Str) -> CommandResult {
  refused("--out would overwrite {name}, which isn't a PPM picture")
}

test "the picture never replaces an input" with scenarios {
  with_tool(() => {
    for input in ["grid", "scale", "gauges", "west", "east"] {
      before = read_file(input)
      expect run_command("{required} --gauges gauges -o ./{input} west east")
        == refused("--out would overwrite {input}, which is an input")
      expect read_file(input) == before
    }
  })
}

test "with the picture's name left out, the first scan is kept" with scenarios {
  with_tool(() => {
    expect run_command("{required} --gauges gauges -o east west") == refused_to_overwrite("east")
    expect read_file("east") == east_scan("-32 M 40 M")
  })
}

test "a list of gauges that the run doesn't read is kept" with scenarios {
  with_tool(() => {
    expect run_command("{required} -o gauges west east") == refused_to_overwrite("gauges")
    expect read_file("gauges") == gauges_text
  })
}

test "a picture of totals never replaces an input, or a scan that isn't one" with scenarios {
  with_three_slots(() => {
    command = "{required} {period_until("06:10", 10)} 0600 0610"
    expect run_command("{command} -o 0610")
      == refused("--out would overwrite 0610, which is an input")
    expect run_command("{command} -o 0620") == refused_to_overwrite("0620")
  })
}

fn run_to(out: Str, scans: Str) -> CommandResult {
  run_command("{required} --gauges gauges -o {out} {scans}")
}

test "a run replaces the last one's picture, or an empty file, but not a note" with scenarios {
  with_weir_and_ford(() => {
    shape = "beam 1 start 0 length 0.25"
    write_file("a.scan", scan_text(today("06:00"), "0.5 0.5", shape, 0, "40"))
    write_file("b.scan", scan_text(today("06:00"), "1.5 0.5", shape, 0, "23"))
    expect run_to("latest", "a.scan b.scan") == printed([
      "2027-01-07 06:00:00 UTC",
      "Cells with no data: 0 of 2",
      "",
      "#  gauge    dBZ   mm/h",
      "1  Weir   40.00  11.53",
      "2  Ford   23.00   1.00",
    ])

    first = read_file_bytes("latest")
    expect run_to("latest", "b.scan") == printed([
      "2027-01-07 06:00:00 UTC",
      "Cells with no data: 1 of 2",
      "",
      "#  gauge    dBZ     mm/h",
      "1  Weir       -  no data",
      "2  Ford   23.00     1.00",
    ])
    expect read_file_bytes("latest") != first

    write_file("empty.ppm", "")
    expect run_to("empty.ppm", "a.scan") == printed([
      "2027-01-07 06:00:00 UTC",
      "Cells with no data: 1 of 2",
      "",
      "#  gauge    dBZ     mm/h",
      "1  Weir   40.00    11.53",
      "2  Ford       -  no data",
    ])

    write_file("notes.ppm", "P60 culvert is blocked\n")
    expect run_to("notes.ppm", "a.scan") == refused_to_overwrite("notes.ppm")
    expect run_to("a.scan", "b.scan") == refused_to_overwrite("a.scan")
    expect run_to("a.scan", "a.scan b.scan")
      == refused("--out would overwrite a.scan, which is an input")
  })
}

// Runs the command with a file of these contents at --out, or a link to one.
fn check_out(contents: [u8], name: Path, is_linked: Bool, options: Str) {
  write_file("{name}", contents)
  if is_linked {
    main_host().run_function(() => file_details.make_symlink(name, "link"))
  }

  out = if is_linked { "link" } else { "{name}" }
  outcome = run_command("{required} -o {out} {options} west")

  is_picture = contents is ['P', '6', ' ' | 9..=13, ..]
  if contents.is_empty() or is_picture {
    expect outcome == run_with("{options} west") and outcome.exit_code == 0
    expect read_file_bytes("{name}") == read_file_bytes("map")
  } else {
    expect outcome == refused_to_overwrite(out)
    expect read_file_bytes("{name}") == contents
  }
}

test "a file is replaced just if it's empty or a picture, whatever it's called" (
  rest: List<u8>,
  is_linked: Bool,
  is_bare: Bool,
) with scenarios {
  // Few random files come close to a picture, so most of these are given a start that does.
  start = sim.one_of(["", "P", "P6", "P6\n", "P6 ", "P5\n", "p6\n", " P6\n", "# A list\nP6\n"])
  name: Path = if Sim.below(2) == 0 { "old.ppm" } else { "old.scan" }
  options = if is_bare { "--zoom 1 --bare" } else { "--zoom 1 --gauges gauges" }
  with_tool(() => check_out(concat([start, rest]), name, is_linked, options))
}

test "only white space may follow a picture's P6" with scenarios {
  with_tool(() => {
    for byte in 0..256 {
      check_out(['P', '6', u8(byte)], "old", false, "--zoom 1 --bare")
    }
  })
}

test "an empty file is replaced, and one that stops short of P6 and a space isn't" with scenarios {
  with_tool(() => check_out(each("", "\n", "P", "P6"), "old", each(false, true), "--zoom 1"))
}

test "a file that can't be read is kept, whatever it holds" with scenarios {
  contents = each("", "P6\n", "notes")
  with_tool(() => {
    write_file("map", contents)
    main_host().run_function(() => file_details.chmod("map", 0o200))
    expect run_with("west")
      == CommandResult { exit_code: 3, stderr: "radar-mosaic: map: access is denied\n" }
    expect read_file("map") == contents
  })
}

test "a picture that can't be saved is an error" with scenarios {
  with_tool(() => {
    expect run_command("{required} -o lost/map west")
      == CommandResult { exit_code: 3, stderr: "radar-mosaic: lost/map: no such file or folder\n" }
  })
}

test "/dev/null takes a picture, and a folder or a pipe doesn't" with scenarios {
  with_tool(() => {
    expect run_command("{required} -o /dev/null west") == run_with("west")

    write_file("folder/notes", "notes")
    expect run_command("{required} -o folder west")
      == CommandResult { exit_code: 3, stderr: "radar-mosaic: folder: it's a folder\n" }

    main_host().run_function(() => file_details.make_pipe("pipe", 0o600))
    reason = "it's a pipe, a socket or a device that can't be used here"
    expect run_command("{required} -o pipe west")
      == CommandResult { exit_code: 3, stderr: "radar-mosaic: pipe: {reason}\n" }
  })
}

test "whatever fails, the picture is the old one or the new one" with scenarios {
  with_tool(() => {
    write_file("map", earlier_picture)
    check_all_or_nothing("{required} -o map --bare --zoom 1 west east")
  })
}

test "two runs can save to one place at once, and neither refuses the other's picture"
    with scenarios {
  command = "{required} -o map --bare --zoom 1"
  with_tool(() => check_concurrent("{command} west", "{command} east"))
}
