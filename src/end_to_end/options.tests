// Options that are repeated, or that don't make a period.
import server/scenarios { CommandResult, read_file_bytes, run_command, write_file }
import ../main { required, run_with, with_three_slots, with_tool }
import ./helpers/inputs { period_until, today, upper_otter }
import ./helpers/printouts { refused }

fn given_twice(option: Str) -> CommandResult { refused("{option} was given twice (see --help)") }

test "a second list of gauges is refused, and doesn't replace the first" with scenarios {
  with_tool(() => {
    write_file("upper", "1.5 0.5 Weir\n")
    write_file("lower", "3.5 0.5 Ford\n")
    expect run_with("--gauges upper --gauges lower --hide-under 5 west east")
      == given_twice("--gauges")
    expect read_file_bytes("map") is none
  })
}

test "no option takes a value twice, however it's written, but a flag may repeat" with scenarios {
  with_tool(() => {
    write_file("catchments", upper_otter)
    options = "{required} --out map --gauges gauges --catchments catchments --hide-under 5"
      + " {period_until("07:00", 60)} --zoom 2 -a 300 -b 1.4"
    for pair in options.words().list().chunks(2) {
      expect run_command("{options} west {pair.join(" ")}") == given_twice(pair[0])
    }

    for again in ["-o map", "-omap", "--out=map"] {
      expect run_with("{again} west") == given_twice("--out")
    }

    expect read_file_bytes("map") is none
    once = run_command("{options} --blend --bare west")
    picture = read_file_bytes("map")
    expect once.exit_code == 0
    expect run_command("{options} --blend --bare --blend --bare west") == once
    expect read_file_bytes("map") == picture
  })
}

test "a period that's incomplete, uneven, empty or too long is refused" with scenarios {
  (from, to) = ("--from {today("06:00")}", "--to {today("06:30")}")
  with_three_slots(() => {
    for part in [from, to, "--every 10", "{from} {to}", "{from} --every 10", "{to} --every 10"] {
      expect run_with("{part} 0600")
        == refused("a period needs all three of --from, --to and --every")
    }

    for step in ["0", "61", "2.5", "10m"] {
      expect run_with("{from} {to} --every {step} 0600").exit_code == 2
    }

    expect run_with("{period_until("06:25", 10)} 0600 0610 0620")
      == refused("the period has to be a whole number of --every steps")
    expect run_with("{period_until("06:00", 10)} 0600") == refused("--to has to be after --from")
    expect run_with("{from} --to 2027-02-07T06:01:00Z --every 1 0600")
      == refused("a period can be at most 31 days")
    expect run_with("{from} --to 06:30 --every 10 0600")
      == refused("--to needs a time such as 2027-01-07T06:00:00Z, but found \"06:30\"")
    expect read_file_bytes("map") is none
  })
}
