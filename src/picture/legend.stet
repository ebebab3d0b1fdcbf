// Puts a legend below a map: its time, and what each color means.
pub module

import mosaic/rain { Rate }
import ./canvas { Canvas }
import ./color { Color, black, white }
import ./font { can_draw, draw_text, text_height, text_width }
import ./painter { is_dot_in_pattern }
import ./palette { Palette }
import ./scale { Scale }

// In pixels.
const margin = 12
const gap = 6
const swatch_height = 16
const min_swatch_width = 60
const row_height = swatch_height + gap + text_height + margin

// What a map shows.
pub table Subject | unit: Str {
  rates           | "mm/h"
  totals          | "mm"
}

pub data Legend { title: Str, subject: Subject, palette: read Palette }

// What a swatch shows: the rates from one bound up to another, which the last band doesn't have.
type Meaning = rates(from: Rate, to: Rate?) | gap | no_data

// `left` is in pixels, and `row` counts the legend's rows of swatches.
data Swatch { meaning: Meaning, left: Int, row: Size }

fn Meaning.label(self) -> Text {
  match self {
    :rates(from, _) => from.text().without_trailing_zeros()
    :gap => "gap: at least"
    :no_data => "no data"
  }
}

fn Meaning.width(self) -> Int { max(min_swatch_width, text_width(@label()) + gap) }

pub fn add_legend(map: Canvas, legend: Legend) -> Canvas {
  require can_draw(legend.title)

  // The map is left as it was, and any space beside it is drawn as no data.
  claim result.starts_with(map)
  claim every y in 0..map.height {
    every x in map.width..result.width {
      result.pixel(x, y) == legend.palette.shades.no_data.color_at(x, y)
    }
  }

  Legend { title, subject, palette } = legend
  meanings = meanings_of(palette.labeled_bounds, subject)
  heading_width = text_width(title) + 2 * margin + text_width(subject.unit)
  widest = meanings.map(meaning => meaning.width()).max() else panic("no data is always there")
  width = max(map.width, max(heading_width, widest) + 2 * margin)
  swatches = lay_out(meanings, width)

  heading_top = map.height + margin
  swatches_top = heading_top + text_height + margin
  height = swatches_top + (swatches[swatches.size - 1].row + 1) * row_height

  // Beside a narrow map there's no data either, and plain paper there could pass for dry air.
  var sheet = Canvas(width, height, (x, y) => {
    if y >= map.height { return white }
    if x < map.width { map.pixel(x, y) } else { palette.shades.no_data.color_at(x, y) }
  })

  spec blank = sheet
  sheet.fill(0, map.height, width, 1, (_, _) => black)
  draw_text(edit sheet, margin, heading_top, subject.unit, black)
  draw_text(edit sheet, width - margin - text_width(title), heading_top, title, black)
  for swatch in swatches {
    invariant sheet.is_same_above(blank, map.height)

    draw_swatch(edit sheet, swatch, swatches_top + swatch.row * row_height, palette.shades)
  }

  sheet
}

fn meanings_of(bounds: [Rate], subject: Subject) -> List<Meaning> {
  var meanings = List<Meaning>()
  for at, from in bounds { meanings.push(:rates(from, bounds.get(at + 1))) }
  if subject is :totals { meanings.push(:gap) }
  meanings + [:no_data]
}

// Sets the swatches side by side, and starts another row when one is full.
fn lay_out(meanings: [Meaning], width: Int) -> List<Swatch> {
  var swatches = List<Swatch>(), left = margin, row = 0
  for meaning in meanings {
    if meaning is :gap | :no_data { left += 2 * margin }
    if left + meaning.width() > width - margin {
      left = margin
      row += 1
    }

    swatches.push(Swatch { meaning, left, row })
    left += meaning.width()
  }

  swatches
}

// The label is below the swatch's left edge, which is where its band starts.
fn draw_swatch(edit sheet: Canvas, swatch: Swatch, top: Int, shades: Scale) {
  claim sheet.is_same_above(old sheet, top - 1)

  Swatch { meaning, left, .. } = swatch
  width = meaning.width()
  sheet.fill(left, top - 1, width + 1, swatch_height + 2, (_, _) => black)
  sheet.fill(left + 1, top, width - 1, swatch_height, (x, y) => meaning.color_at(x, y, shades))
  draw_text(edit sheet, left, top + swatch_height + gap, meaning.label(), black)
}

// x and y count from the swatch's top left corner.
fn Meaning.color_at(self, x: Size, y: Size, shades: Scale) -> Color {
  match self {
    :rates(from, to) => {
      span = (to else from) - from
      offset = span.mul_div(x, @width(), :down) else panic("a part of a span fits")
      shades.band_for(from + offset).color
    }
    // The dots may be on any band, so they're shown on them all.
    :gap if is_dot_in_pattern(x, y) => shades.no_data.ground
    :gap => shades.bands[x * shades.bands.size / @width()].color
    :no_data => shades.no_data.color_at(x, y)
  }
}
