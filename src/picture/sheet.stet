// The picture that a user gets unless it's bare: the map, with its markers and its legend.
pub module

import mosaic/composite { Mosaic }
import mosaic/grid { Place }
import mosaic/rain { RainLaw }
import ./canvas { Canvas }
import ./legend { add_legend }
import ./markers { mark, middle_of }
import ./painter { Zoom, cell_under, is_color_of, max_zoom, paint_map }
import ./scale { Scale }

// Whether a picture shows, at a gauge that's on the map, the same cell as the table does.
pub spec fn shows_gauge(
  picture: Canvas,
  mosaic: Mosaic,
  law: RainLaw,
  shades: Scale,
  zoom: Zoom,
  place: Place,
) -> Bool {
  cell = mosaic.cell_at(place) else return true
  (x, y) = middle_of(mosaic.grid, zoom, place) else return false
  x < picture.width and y < picture.height and is_color_of(picture.pixel(x, y), cell, law, shades)
}

// `scale` has the bands to label, and `shades` is the scale to paint with.
pub fn draw(
  mosaic: Mosaic,
  law: RainLaw,
  scale: Scale,
  shades: Scale,
  zoom: Zoom,
  gauges: [Place],
  title: Str,
) -> Canvas {
  require zoom <= max_zoom(mosaic.grid)

  claim every place in gauges { shows_gauge(result, mosaic, law, shades, zoom, place) }

  var map = paint_map(mosaic, law, shades, zoom)
  spec bare = map
  mark(edit map, mosaic.grid, zoom, gauges)

  // allow(slow-guard): it checks one short title, once.
  sheet = add_legend(map, title, scale, shades)
  prove every place in gauges { shows_gauge(sheet, mosaic, law, shades, zoom, place) } by {
    if middle_of(mosaic.grid, zoom, place) is some((x, y)) {
      cell = cell_under(mosaic, zoom, x, y)
      prove mosaic.cell_at(place) == cell
      prove x < bare.width and y < bare.height
      prove is_color_of(bare.pixel(x, y), cell, law, shades)
      prove map.pixel(x, y) == bare.pixel(x, y)
      same_pixel(sheet, map, x, y)
      prove is_color_of(sheet.pixel(x, y), cell, law, shades)
    } else {
      prove mosaic.cell_at(place) is none
    }
  }

  sheet
}

proof fn same_pixel(sheet: Canvas, map: Canvas, x: Size, y: Size) {
  require sheet.starts_with(map), x < map.width, y < map.height

  claim x < sheet.width and y < sheet.height and sheet.pixel(x, y) == map.pixel(x, y)
}
