// One slot's rain rates, in worked examples and then against the models.
import codec
import mosaic/echo { Cell, Decibels, Gate }
import mosaic/grid { Position }
import mosaic/model
import mosaic/scenes { Scene, random_scene }
import server/scenarios { CommandResult, read_file_bytes, write_file }
import ../main { run_with, with_tool }
import ./helpers/inputs {
  east_scan, gate_words, row_scan, scan_text, today, west_scan, write_gauges, write_scene,
}
import ./helpers/ppm { read_picture, reading_for }
import ./helpers/printouts { printed, refused }

test "the table tells rain, dry air, no data and off the map apart" with scenarios {
  expected = """
    2027-01-07 06:00:00 UTC
    Cells with no data: 1 of 4

    #  gauge         dBZ         mm/h
    1  Dam         20.00         0.65
    2  Mill Weir   40.00        11.53
    3  Gorge           -      no data
    4  Ford       -32.00         0.00
    5  Coast           -  off the map

    """
  with_tool(() => {
    expect run_with("--gauges gauges west east") == CommandResult { stdout: expected }
  })
}

test "a gauge on an edge is in the cell to its east or north, or else off the map" with scenarios {
  gauges =
    "0 0 Corner\n-0.001 0 Just west\n0 -0.001 Just south\n1 0.5 East edge\n0.5 1 North edge\n"
  with_tool(() => {
    write_file("grid", "southwest -1 -1\ncell 1\ncolumns 2\nrows 2\n")
    write_file("gauges", gauges)
    write_file("a", scan_text(today("06:00"), "0 0", "beam 90 start 0 length 1", 45, "40"))
    expect run_with("--gauges gauges a") == printed([
      "2027-01-07 06:00:00 UTC",
      "Cells with no data: 3 of 4",
      "",
      "#  gauge         dBZ         mm/h",
      "1  Corner      40.00        11.53",
      "2  Just west       -      no data",
      "3  Just south      -      no data",
      "4  East edge       -  off the map",
      "5  North edge      -  off the map",
    ])
  })
}

test "a steep sweep from Windows, in another time zone, merges with a level one" with scenarios {
  steep = scan_text("2027-01-07T07:00:00+01:00", "0 0.5", "beam 1 start 2.2 length 1", 90, "50 30")
    .replace("elevation 0", "elevation 60")
  with_tool(() => {
    write_file("gauges", "0.5 0.5 Weir\n1.5 0.5 Ford\n2.5 0.5 Farm\n3.5 0.5 Mill\n")
    write_file("a", "\u{feff}" + steep.replace("\n", "\r\n"))
    write_file("b", row_scan(today("06:00"), "M M M M M M -50"))
    expect run_with("--gauges gauges a b") == printed([
      "2027-01-07 06:00:00 UTC",
      "Cells with no data: 1 of 4",
      "",
      "#  gauge     dBZ     mm/h",
      "1  Weir        -  no data",
      "2  Ford    50.00    48.62",
      "3  Farm    30.00     2.73",
      "4  Mill   -50.00     0.00",
    ])
  })
}

test "the power law can be changed" with scenarios {
  with_tool(() => {
    expect run_with("--gauges gauges -a 100 -b 2 east").stdout.contains("40.00        10.00\n")
    expect run_with("-b 0.1 east")
      == refused("-a and -b give rain rates that are too large to hold")
    for bad in ["-a 0", "-b -1", "-a NaN", "-b inf"] {
      expect run_with("{bad} east").exit_code == 2
    }
  })
}

test "scans from different slots are refused" with scenarios {
  with_tool(() => {
    write_file("old", west_scan("1 1 1 1").replace("06:00", "05:55"))
    expect run_with("west east old")
      == refused("old is for 2027-01-07 05:55:00 UTC, but west is for 2027-01-07 06:00:00 UTC")
  })
}

test "slots are compared as times, however they're written" with scenarios {
  with_tool(() => {
    write_file("local", west_scan("1 1 1 1").replace("06:00:00Z", "07:00:00+01:00"))
    expect run_with("east local")
      == CommandResult { stdout: "2027-01-07 06:00:00 UTC\nCells with no data: 0 of 4\n" }
  })
}

// The model: the greatest of a cell's valid gates, and its rate straight from the formula.
fn expected_rate(gates: [Gate]) -> F64? {
  dbz = try gates.filter_map(gate => if gate is :valid(value) { value } else { none }).max()
  ((10.0).pow(F64(dbz) / 10) / 200).pow(1 / 1.6).round_to(2)
}

test "the table and the picture match a simple model" (west: [Gate; 4], east: [Gate; 4])
    with scenarios {
  with_tool(() => {
    write_file("west", west_scan(gate_words(west)))
    write_file("east", east_scan(gate_words(east)))
    rows =
      run_with("--gauges gauges --bare --zoom 1 west east").stdout.lines().map(line => Text(line))
    picture = read_file_bytes("map") else panic("the picture was saved")
    for column in 0..4 {
      pixel = codec.hex(picture[picture.size - 12 + 3 * column..][..3])
      row = rows[4 + column]
      if expected_rate([west[column], east[3 - column]]) is some(rate) {
        expect row.ends_with(" {rate.to_fixed(2)}")
        expect pixel
          == if rate >= 10 { "ff0000" } else if rate >= 0.5 { "0000ff" } else { "ffffff" }
      } else {
        expect row.ends_with(" no data")
        expect pixel == if column < 2 { "4f4f4f" } else { "303030" }
      }
    }
  })
}

// What the model has in the table's last column for a cell.
fn expected_words(cell: Cell) -> Text {
  :seen(dbz) = cell else return "no data"
  (expected_rate([:valid(dbz)]) else panic("the gate is valid")).to_fixed(2)
}

// Runs the command with and without --bare, and checks both pictures and the table.
fn check_scene(scene: Scene, seed: u64, zoom: Int, options: Str) {
  grid = scene.grid
  beams = scene.beams()
  gauges = write_gauges(grid, seed)
  arguments = "--gauges gauges {options}{write_scene(scene)}"

  // The bare picture is the model's, and the summary counts its gaps.
  outcome = run_with("--bare {arguments}")
  bare = read_picture(grid.rows, zoom)
  var gaps = 0
  for row in 0..grid.rows {
    for column in 0..grid.columns {
      position = Position { column, row }
      expect model.right_values(beams, grid, position)
        .any(cell => reading_for(expected_words(cell)) == bare.reading(position))
      if bare.reading(position) == "no data" { gaps += 1 }
    }
  }

  lines = outcome.stdout.lines()
  expect lines[1] == "Cells with no data: {gaps} of {grid.columns * grid.rows}"
  expect lines.size == 4 + gauges.size

  // Each row of the table is the model's, and the usual picture shows the same inside the ring.
  expect run_with(arguments) == outcome
  usual = read_picture(grid.rows, zoom)
  for index, gauge in gauges {
    words = lines[4 + index].words().list()
    expect words[..2] == ["{index + 1}", "Weir"]
    rate = words[3..].join(" ")
    if gauge is some(position) {
      cell: Cell = if Decibels.read(words[2]) is some(dbz) { :seen(dbz) } else { :no_data }
      expect model.right_values(beams, grid, position).has(cell)
      expect rate == expected_words(cell)
      expect usual.reading(position) == reading_for(rate)
    } else {
      expect (words[2], rate) == ("-", "off the map")
    }
  }

  // The usual picture's map is the bare one, beyond the reach of a ring and a tag of two digits.
  middles = gauges.filter_map(gauge => gauge.map(position => usual.middle(position)))
  for y in 0..grid.rows * zoom {
    for x in 0..bare.width {
      if usual.rgb(x, y) == bare.rgb(x, y) { continue }
      expect middles.any(((east, south)) => is_in_reach((x - east).abs(), (y - south).abs()))
    }
  }
}

// A tag is 26 pixels by 18, and is 9 from the ring's middle, either beside it or above or below it.
fn is_in_reach(across: Int, down: Int) -> Bool {
  (across <= 35 and down <= 18) or (across <= 26 and down <= 27)
}

type SmallZoom = Int where 1 <= it <= 20

test "the usual picture and the table agree with each other and the model" (
  seed: u64,
  zoom: SmallZoom,
) with scenarios {
  with_tool(() => check_scene(random_scene(seed), seed +% 1, zoom, "--zoom {zoom}"))
}

test "the picture, the table and the model agree at the default zoom" with scenarios {
  scene = random_scene(1)
  with_tool(() => check_scene(scene, 1, 800 / max(scene.grid.columns, scene.grid.rows), ""))
}
