import ./scale { Band, Hatch }

const hatch: Hatch = Hatch(Color { red: 48, green: 48, blue: 48 })
const title = "2027-01-07 06:00:00 UTC"

fn scale_from(bounds: [Rate]) -> Scale {
  var bands: List<Band> = [Band { from: 0, color: Color { red: 250, green: 250, blue: 250 } }]
  for at, from in Set.of(bounds).keys() {
    if from > 0 {
      bands.push(Band { from, color: Color { red: 255, green: u8(at), blue: 0 } })
    }
  }

  Scale(bands, hatch)
}

// A map of rates with its legend, in flat bands.
fn with_legend(map: Canvas, scale: Scale) -> Canvas {
  add_legend(map, Legend { title, subject: :rates, palette: Palette.flat(scale) })
}

fn colors_below(sheet: Canvas, top: Size) -> Set<Color> {
  var colors = Set<Color>()
  for y in top..sheet.height {
    for x in 0..sheet.width { colors.add(sheet.pixel(x, y)) }
  }

  colors
}

test "the legend shows every band and no data, and leaves the map as it was" (
  bounds: [Rate; 6],
  map_width: u8,
) {
  scale = scale_from(bounds)
  map = Canvas(map_width, 2, (x, y) => Color { red: u8(x), green: u8(y), blue: 99 })
  sheet = with_legend(map, scale)
  for x in 0..map.width { expect sheet.pixel(x, 1) == map.pixel(x, 1) }
  expect sheet.pixel(sheet.width - 1, 1) == hatch.color_at(sheet.width - 1, 1)

  shown = colors_below(sheet, map.height)
  expect scale.bands.all(band => shown.has(band.color))
  expect shown.has(hatch.ground) and shown.has(hatch.stripe)
}

test "the legend of a blended map shows its shades" {
  scale = scale_from([1, 7, 20])
  palette = Palette.blended(scale)
  legend = Legend { title, subject: :rates, palette }
  shown = colors_below(add_legend(Canvas(1, 1, (_, _) => white), legend), 1)
  expect scale.blended().bands.all(band => shown.has(band.color))
}

test "a band is labeled with its lower bound, and a full row wraps" {
  palette = Palette.flat(scale_from([0.5, 10, 100.25]))
  swatches = lay_out(meanings_of(palette.labeled_bounds, :rates), 240)
  expect swatches.map(swatch => "{swatch.meaning.label()} at {swatch.left},{swatch.row}")
    == ["0 at 12,0", "0.5 at 72,0", "10 at 132,0", "100.25 at 12,1", "no data at 114,1"]
}

test "each swatch has the color of the band that's named below it" {
  scale = scale_from([20, 0.5, 7])
  sheet = with_legend(Canvas(400, 1, (_, _) => white), scale)
  for at, label in ["0", "0.5", "7", "20"] {
    left = 12 + 60 * at
    for x in 1..60 { expect sheet.pixel(left + x, 45) == scale.bands[at].color }
    expect has_label(sheet, left, 61, label)
  }

  for x in 277..366 { expect [hatch.ground, hatch.stripe].has(sheet.pixel(x, 45)) }
  expect has_label(sheet, 276, 61, "no data")
  expect has_label(sheet, 12, 13, "mm/h") and has_label(sheet, 112, 13, title)
}

test "a legend of totals gives the period and mm, and explains the dots" {
  period = "{title} to 2027-01-07 06:30:00 UTC"
  scale = scale_from([5])
  palette = Palette.flat(scale)
  legend = Legend { title: period, subject: :totals, palette }
  sheet = add_legend(Canvas(1, 1, (_, _) => white), legend)
  expect has_label(sheet, 12, 13, "mm") and has_label(sheet, 60, 13, period)
  expect has_label(sheet, 156, 61, "gap: at least") and has_label(sheet, 342, 61, "no data")

  swatch = Canvas(161, 16, (x, y) => sheet.pixel(157 + x, 39 + y))
  expect colors_below(swatch, 0)
    == Set.of([hatch.ground, scale.bands[0].color, scale.bands[1].color])
}

fn has_label(sheet: Canvas, left: Size, top: Size, text: Str) -> Bool {
  var label = Canvas(text_width(text + " "), text_height, (_, _) => white)
  draw_text(edit label, 0, 0, text, black)
  label == Canvas(label.width, label.height, (x, y) => sheet.pixel(left + x, top + y))
}
