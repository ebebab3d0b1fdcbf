import mosaic/grid { Place }
import mosaic/period { Period }
import mosaic/strips { eastward }
import ./scale { Band, Hatch }

const dry = Color { red: 255, green: 255, blue: 255 }
const wet = Color { red: 0, green: 0, blue: 255 }
const hatch: Hatch = Hatch(Color { red: 48, green: 48, blue: 48 })
const basin = Grid { southwest: Place { east: 0, north: 0 }, cell_size: 1, columns: 3, rows: 2 }

fn sketch(zoom: Zoom) -> Text {
  north = eastward([:valid(40), :valid(-30), :blocked], north: 1.5)
  south = eastward([:missing, :valid(39.99), :valid(60)], north: 0.5)
  scale = Scale([Band { from: 0, color: dry }, Band { from: 11.53, color: wet }], hatch)
  as_text(paint_rates(Mosaic(basin, [north, south]), RainLaw(200, 1.6), scale, zoom))
}

// The map as text: . is dry, o is wet, and # and / are the two shades of no data.
fn as_text(canvas: Canvas) -> Text {
  signs = Map.of_pairs([(dry, "."), (wet, "o"), (hatch.ground, "#"), (hatch.stripe, "/")])

  var text = ""
  for y in 0..canvas.height {
    for x in 0..canvas.width { text.add(signs.get(canvas.pixel(x, y)) else "?") }
    text.add("\n")
  }

  text
}

test "north is up, each cell has its band's color, and no data is striped" {
  expect sketch(1) == "o.#\n/.o\n"
  expect sketch(4) == """
    oooo....//##
    oooo..../###
    oooo....####
    oooo....####
    ####....oooo
    ###/....oooo
    ##//....oooo
    #//#....oooo

    """
}

test "the default zoom is always allowed" (grid: Grid) {
  expect default_zoom(grid) <= max_zoom(grid)
}

// Two slots of half an hour. The north row is seen in both, and the south row only in the first.
fn sketch_totals(zoom: Zoom) -> Text {
  north = eastward([:valid(40), :valid(-30), :blocked], north: 1.5)
  south = eastward([:valid(40), :valid(39.99), :valid(-30)], north: 0.5)
  period = Period(Moment.epoch(), Moment.epoch() + 1h, 30)
  var rainfall = Rainfall(basin, period, RainLaw(200, 1.6))
  rainfall.add_slot(Mosaic(basin, [north, south]))
  rainfall.add_slot(Mosaic(basin, [north]))

  // The southwest cell's 5.765 mm is only in the wet band once it's rounded.
  scale = Scale([Band { from: 0, color: dry }, Band { from: 5.77, color: wet }], hatch)
  as_text(paint_totals(rainfall, scale, zoom))
}

test "a total has its band's color, and is dotted just if it has a gap" {
  expect sketch_totals(2) == """
    oo..##
    oo..##
    #o#.#.
    oo....

    """
  expect sketch_totals(6) == """
    oooooo......####//
    oooooo......###//#
    oooooo......##//##
    oooooo......#//###
    oooooo......//####
    oooooo....../#####
    oooooo............
    o#oo#o.#..#..#..#.
    oooooo............
    oooooo............
    o#oo#o.#..#..#..#.
    oooooo............

    """
}
