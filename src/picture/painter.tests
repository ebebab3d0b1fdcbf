import mosaic/echo { Gate }
import mosaic/grid { Coordinate, Place }
import mosaic/ray { Ray, Sweep }
import ./scale { Band, Hatch }

const dry = Color { red: 255, green: 255, blue: 255 }
const wet = Color { red: 0, green: 0, blue: 255 }
const hatch: Hatch = Hatch(Color { red: 48, green: 48, blue: 48 })
const basin = Grid { southwest: Place { east: 0, north: 0 }, cell_size: 1, columns: 3, rows: 2 }

// The beam is so narrow that no gate curves back into the cell before its own.
fn eastward(north: Coordinate, take gates: List<Gate>) -> Ray {
  site = Place { east: 0, north }
  Ray(Sweep { site, elevation: 0, beam_width: 0.001, start: 0, gate_length: 1 }, 90, gates)
}

// The map as text: . is dry, o is wet, and # and / are the two shades of no data.
fn sketch(zoom: Zoom) -> Text {
  north = eastward(1.5, [:valid(40), :valid(-30), :blocked])
  south = eastward(0.5, [:missing, :valid(39.99), :valid(60)])
  scale = Scale([Band { from: 0, color: dry }, Band { from: 11.53, color: wet }], hatch)
  canvas = paint_map(Mosaic(basin, [north, south]), RainLaw(200, 1.6), scale, zoom)
  signs = Map.of_pairs([(dry, "."), (wet, "o"), (hatch.ground, "#"), (hatch.stripe, "/")])

  var text = ""
  for y in 0..canvas.height {
    for x in 0..canvas.width { text.add(signs.get(canvas.pixel(x, y)) else "?") }
    text.add("\n")
  }

  text
}

test "north is up, each cell has its band's color, and no data is striped" {
  expect sketch(1) == "o.#\n/.o\n"
  expect sketch(4) == """
    oooo....//##
    oooo..../###
    oooo....####
    oooo....####
    ####....oooo
    ###/....oooo
    ##//....oooo
    #//#....oooo

    """
}

test "the default zoom is always allowed" (grid: Grid) {
  expect default_zoom(grid) <= max_zoom(grid)
}
