// The picture that a user gets unless it's bare: the map, with its markers and its legend.
pub module

import mosaic/composite { Mosaic }
import mosaic/grid { Grid, Place }
import mosaic/rain { RainLaw }
import mosaic/rainfall { Rainfall }
import ./canvas { Canvas }
import ./legend { Legend, add_legend }
import ./markers { is_same_around, mark, middle_of }
import ./painter {
  Zoom, cell_under, is_color_of_rate, is_color_of_total, is_dot, max_zoom, min_totals_zoom,
  paint_rates, paint_totals,
}
import ./palette { Palette }
import ./scale { Scale }

// Whether a picture shows, at a gauge that's on the map, the same rate as the table does.
pub spec fn shows_rate(
  picture: Canvas,
  mosaic: Mosaic,
  law: RainLaw,
  shades: Scale,
  zoom: Zoom,
  place: Place,
) -> Bool {
  cell = mosaic.cell_at(place) else return true
  (x, y) = middle_of(mosaic.grid, zoom, place) else return false
  x < picture.width
    and y < picture.height
    and is_color_of_rate(picture.pixel(x, y), cell, law, shades)
}

pub fn draw_rates(
  mosaic: Mosaic,
  law: RainLaw,
  palette: Palette,
  zoom: Zoom,
  gauges: [Place],
  title: Str,
) -> Canvas {
  require zoom <= max_zoom(mosaic.grid)

  claim every place in gauges { shows_rate(result, mosaic, law, palette.shades, zoom, place) }

  shades = palette.shades
  map = paint_rates(mosaic, law, shades, zoom)
  spec bare = map
  sheet = annotate(map, mosaic.grid, zoom, gauges, Legend { title, subject: :rates, palette })
  prove every place in gauges { shows_rate(sheet, mosaic, law, shades, zoom, place) } by {
    if middle_of(mosaic.grid, zoom, place) is some((x, y)) {
      cell = cell_under(mosaic, zoom, x, y)
      prove mosaic.cell_at(place) == cell
      prove x < bare.width and y < bare.height
      prove is_color_of_rate(bare.pixel(x, y), cell, law, shades)
      same_pixel(sheet, bare, x, y)
      prove is_color_of_rate(sheet.pixel(x, y), cell, law, shades)
    } else {
      prove mosaic.cell_at(place) is none
    }
  }

  sheet
}

proof fn same_pixel(sheet: Canvas, map: Canvas, x: Size, y: Size) {
  require is_same_around(sheet, map, x, y), x < map.width, y < map.height

  claim x < sheet.width and y < sheet.height and sheet.pixel(x, y) == map.pixel(x, y)
}

// Whether a picture shows, at a gauge that's on the map, the same total as the table does: at the
// middle of its cell, and at each pixel of the cell that touches the middle, of which one is a dot.
pub spec fn shows_total(
  picture: Canvas,
  rainfall: Rainfall,
  shades: Scale,
  zoom: Zoom,
  place: Place,
) -> Bool {
  total = rainfall.total_at(place) else return true
  (middle_x, middle_y) = middle_of(rainfall.grid, zoom, place) else return false
  every y in middle_y - 1..=middle_y + 1 {
    every x in middle_x - 1..=middle_x + 1 {
      if x >= 0 and y >= 0 and x / zoom == middle_x / zoom and y / zoom == middle_y / zoom {
        x < picture.width
          and y < picture.height
          and is_color_of_total(
            picture.pixel(x, y),
            total,
            shades,
            is_dot(zoom, x % zoom, y % zoom),
          )
      }
    }
  }
}

pub fn draw_totals(
  rainfall: Rainfall,
  palette: Palette,
  zoom: Zoom,
  gauges: [Place],
  title: Str,
) -> Canvas {
  require min_totals_zoom <= zoom <= max_zoom(rainfall.grid)

  claim every place in gauges { shows_total(result, rainfall, palette.shades, zoom, place) }

  map = paint_totals(rainfall, palette.shades, zoom)
  annotate(map, rainfall.grid, zoom, gauges, Legend { title, subject: :totals, palette })
}

// Adds the markers and the legend to a map.
fn annotate(take map: Canvas, grid: Grid, zoom: Zoom, gauges: [Place], legend: Legend) -> Canvas {
  require map.width == grid.columns * zoom, map.height == grid.rows * zoom

  claim every place in gauges {
    if middle_of(grid, zoom, place) is some((x, y)) { is_same_around(result, old map, x, y) }
  }

  mark(edit map, grid, zoom, gauges)

  // allow(slow-guard): it checks one short title, once.
  add_legend(map, legend)
}
