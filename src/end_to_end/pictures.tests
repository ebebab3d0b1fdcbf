// What the saved picture shows: its cells, stripes, blended shades, markers and legend.
import codec
import mosaic/grid { Position }
import picture/color { Color }
import picture/eye { shows_on }
import server/scenarios { read_file_bytes, write_file }
import ../main { run_with, with_tool }
import ./helpers/inputs { east_scan, period_until, west_scan }
import ./helpers/ppm { read_picture }
import ./helpers/printouts { refused }

test "a bare picture has a pixel for each cell" with scenarios {
  pixels: List<u8> = [0, 0, 255, 255, 0, 0, 48, 48, 48, 255, 255, 255]
  with_tool(() => {
    expect run_with("--bare --zoom 1 west east").exit_code == 0
    expect read_file_bytes("map") == concat(["P6\n4 1\n255\n", pixels])
    expect run_with("--zoom 2501 west") == refused("--zoom can be at most 2500 for this grid")
  })
}

test "the picture is painted by the same power law as the table" with scenarios {
  with_tool(() => {
    // By the default law, 30 dBZ is light rain.
    write_file("west", west_scan("30 B B B"))
    outcome = run_with("--gauges gauges -a 10 -b 2 --zoom 9 {each("", "--bare")} west")
    expect outcome.stdout.contains("30.00        10.00\n")
    expect read_picture(1, 9).reading(Position { column: 0, row: 0 }) == "heavy"
  })
}

test "the saved picture has stripes that show, whatever the color of no data" (
  ground: Color,
  is_bare: Bool,
  is_blended: Bool,
) with scenarios {
  no_data = codec.hex([ground.red, ground.green, ground.blue])
  dry = if ground.green < 128 { "ffffff" } else { "000000" }
  options = "{if is_bare { "--bare" } else { "" }} {if is_blended { "--blend" } else { "" }}"
  with_tool(() => {
    write_file("scale", "no-data #{no_data}\nfrom 0 #{dry}\n")
    write_file("west", west_scan("B B B B"))
    expect run_with("--zoom 8 {options} west").exit_code == 0

    // Each row of a cell's pixels is mostly the ground, and has a stripe across it.
    picture = read_picture(1, 8)
    for y in 0..8 {
      row = List.filled_by(8, x => picture.color(x, y))
      expect row.count(pixel => pixel == ground) == 6
      expect row.count(pixel => shows_on(pixel, ground)) == 2
    }
  })
}

test "a band that's near only the stripes of a light gray is refused" with scenarios {
  with_tool(() => {
    write_file("scale", "no-data #b0b0b0\nfrom 0 #ffffff\nfrom 10 #606060\n")
    expect run_with("--gauges gauges west")
      == refused("scale: the color from 10.00 looks too much like no data")
  })
}

test "--blend shades a cell within its band, and leaves dry air and no data alone" with scenarios {
  with_tool(() => {
    write_file("west", west_scan("20 38 B B"))
    write_file("east", east_scan("-32 M M M"))
    expect run_with("--bare --zoom 1 --blend west east").exit_code == 0
    picture = read_file_bytes("map") else panic("the picture was saved")
    expect codec.hex(picture.last_items(12)) == "0000ff" + "bc00bc" + "303030" + "ffffff"

    write_file("scale", "no-data #909090\nfrom 0 #ffffff\nfrom 1 #000000\nfrom 7 #ffffff\n")
    expect run_with("--blend west")
      == refused("with --blend, the color from 2.00 looks too much like no data")
  })
}

test "--blend shades the usual map and its legend, whose labels stay the same" with scenarios {
  with_tool(() => {
    write_file("west", west_scan("20 38 B B"))
    expect run_with("--zoom 100 west").exit_code == 0
    flat = read_picture(1, 100)
    expect run_with("--zoom 100 --blend west").exit_code == 0
    blended = read_picture(1, 100)
    expect codec.hex(blended.rgb(150, 50)) == "bc00bc"

    // Below the map, only the light band's swatch changes, and it has that shade too.
    expect blended.pixels.size == flat.pixels.size
    var shades = Set<Text>()
    for y in 100..flat.pixels.size / 3 / flat.width {
      for x in 0..flat.width {
        if blended.rgb(x, y) == flat.rgb(x, y) { continue }
        expect codec.hex(flat.rgb(x, y)) == "0000ff"
        shades.add(codec.hex(blended.rgb(x, y)))
      }
    }

    expect shades.size == 5 and shades.has("bc00bc")
  })
}

test "--blend shades a total within its band, and keeps its dots" with scenarios {
  with_tool(() => {
    write_file("west", west_scan("38 B B B"))
    expect run_with(
      "{period_until("08:00", 60)} --blend --zoom 50 {each("", "--bare")} west"
    ).exit_code == 0
    expect read_picture(1, 50).colors_in(Position { column: 0, row: 0 }, 2)
      == Set.of(["bc00bc", "303030"])
  })
}

test "the legend can show any slot" with scenarios {
  slot = each("0000-01-01T00:00:00Z", "9999-12-31T23:59:59.999Z", "2027-01-07T06:00:00+05:30")
  with_tool(() => {
    write_file("west", west_scan("1 1 1 1").replace("2027-01-07T06:00:00Z", slot))
    expect run_with("--zoom 100 west").exit_code == 0
    picture = read_file_bytes("map") else panic("the picture was saved")
    expect picture.starts_with("P6\n4")
  })
}

test "markers have the table's numbers, and the legend has its slot" with scenarios {
  with_tool(() => {
    write_file("gauges", "9 9 Coast\n2.5 0.5 Gorge\n0.5 0.5 Dam\n")
    table = run_with("--gauges gauges --zoom 100 west east").stdout
    expect table.contains("\n2  Gorge ") and table.contains("\n3  Dam ")

    picture = read_picture(1, 100)
    expect picture.letter(261, 43, "ffffff") == ".###. #...# ....# ...#. ..#.. .#... #####"
    expect picture.letter(61, 43, "ffffff") == ".###. #...# ....# ..##. ....# #...# .###."

    // This is the 6 of 06:00.
    expect picture.letter(256, 112, "000000") == "..##. .#... #.... ####. #...# #...# .###."
  })
}
