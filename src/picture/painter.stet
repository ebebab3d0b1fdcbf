// Paints one slot's rates, or a period's totals, as a map, with north at the top.
pub module

import mosaic/composite { Mosaic }
import mosaic/echo { Cell }
import mosaic/grid { Grid, Position, max_side }
import mosaic/rain { RainLaw, Rate }
import mosaic/rainfall { Rainfall }
import mosaic/total { Depth, Total }
import ./canvas { Canvas }
import ./color { Color }
import ./scale { Scale }

// How many pixels wide a cell is.
pub type Zoom = Int where 1 <= it <= max_side

const comfortable_side = 800

// The largest zoom that keeps the map to a size that fits a screen, or else 1.
pub fn default_zoom(grid: Grid) -> Zoom { max(1, comfortable_side / max(grid.columns, grid.rows)) }

// A map may have as many pixels along a side as a grid may have cells.
pub fn max_zoom(grid: Grid) -> Zoom { max_side / max(grid.columns, grid.rows) }

// The cell that a pixel of the map is in. Rows count from the south, and pixels from the top.
pub spec fn cell_under(mosaic: Mosaic, zoom: Zoom, x: Size, y: Size) -> Cell {
  opaque

  require x < mosaic.grid.columns * zoom, y < mosaic.grid.rows * zoom

  mosaic.rows[mosaic.grid.rows - 1 - y / zoom][x / zoom]
}

// A cell that was seen has its band's color, and one that wasn't has either shade of no data.
pub spec fn is_color_of_rate(color: Color, cell: Cell, law: RainLaw, scale: Scale) -> Bool {
  opaque
  match cell {
    :seen(dbz) => color == scale.band_for(law.rate(dbz)).color
    :no_data => color == scale.no_data.ground or color == scale.no_data.stripe
  }
}

pub fn paint_rates(mosaic: Mosaic, law: RainLaw, scale: Scale, zoom: Zoom) -> Canvas {
  require zoom <= max_zoom(mosaic.grid)

  // Each cell is a square of `zoom` pixels in its own color, with north at the top.
  claim result.width == mosaic.grid.columns * zoom and result.height == mosaic.grid.rows * zoom
  claim every y in 0..result.height {
    every x in 0..result.width {
      is_color_of_rate(result.pixel(x, y), cell_under(mosaic, zoom, x, y), law, scale)
    }
  }

  // Just the cells that were seen look clearly different from no data.
  claim every y in 0..result.height {
    every x in 0..result.width {
      is_seen = cell_under(mosaic, zoom, x, y) is :seen(_)
      scale.no_data.stands_out_from(result.pixel(x, y)) == is_seen
    }
  }

  Grid { columns, rows, .. } = mosaic.grid
  Canvas(columns * zoom, rows * zoom, (x, y) => {
    color_of_rate(mosaic.rows[rows - 1 - y / zoom][x / zoom], law, scale, x, y)
  })
}

// The color of a pixel that's in this cell.
fn color_of_rate(cell: Cell, law: RainLaw, scale: Scale, x: Size, y: Size) -> Color {
  claim if cell is :seen(dbz) { result == scale.band_for(law.rate(dbz)).color }
  claim if cell is :no_data {
    result == scale.no_data.ground or result == scale.no_data.stripe
  }

  match cell {
    :seen(dbz) => scale.band_for(law.rate(dbz)).color
    :no_data => scale.no_data.color_at(x, y)
  }
}

// Nobody takes a gap in the coverage for dry air or rain, wherever the two are on the map.
pub proof fn no_data_never_looks_seen(
  seen: Cell,
  law: RainLaw,
  scale: Scale,
  here: (Size, Size),
  there: (Size, Size),
) {
  require seen is not :no_data

  claim color_of_rate(:no_data, law, scale, here.0, here.1)
    .stands_out_from(color_of_rate(seen, law, scale, there.0, there.1))
}

// A cell with a gap needs room for a dot beside its middle.
pub const min_totals_zoom = 2

const dot_spacing = 3  // pixels

// Whether the pattern that marks a gap has a dot this many pixels from any one of its dots.
internal fn is_dot_in_pattern(across: Int, down: Int) -> Bool {
  across.floor_mod(dot_spacing) == 0 and down.floor_mod(dot_spacing) == 0
}

// Whether a pixel of a cell with a gap is a dot. x and y count from the cell's top left corner.
pub fn is_dot(zoom: Zoom, x: Size, y: Size) -> Bool {
  // In a cell of 2 pixels, the middle is the bottom right one, and the usual dots would all fall
  // outside. So it gets just one, at its top left.
  if zoom == 2 { return x == 0 and y == 0 }

  // One dot is just below and to the right of the middle, so that it shows inside a gauge's ring.
  dot = zoom / 2 + 1
  is_dot_in_pattern(x - dot, y - dot)
}

// The scale's bounds are read as mm.
pub fn band_color(scale: Scale, depth: Depth) -> Color {
  scale.band_for(Rate.units(depth.units)).color
}

// The total of the cell that a pixel of the map is in.
pub spec fn total_under(rainfall: Rainfall, zoom: Zoom, x: Size, y: Size) -> Total {
  opaque

  require x < rainfall.grid.columns * zoom, y < rainfall.grid.rows * zoom

  rainfall.total_in(Position { column: x / zoom, row: rainfall.grid.rows - 1 - y / zoom })
}

// Only a total that has a gap shows the dots.
pub spec fn is_color_of_total(color: Color, total: Total, scale: Scale, is_on_dot: Bool) -> Bool {
  opaque
  match total {
    :complete(depth) => color == band_color(scale, depth)
    :at_least(depth, _) => color
      == if is_on_dot { scale.no_data.ground } else { band_color(scale, depth) }
    :no_data => color == scale.no_data.ground or color == scale.no_data.stripe
  }
}

pub fn paint_totals(rainfall: Rainfall, scale: Scale, zoom: Zoom) -> Canvas {
  require min_totals_zoom <= zoom <= max_zoom(rainfall.grid)

  claim result.width == rainfall.grid.columns * zoom and result.height == rainfall.grid.rows * zoom
  claim every y in 0..result.height {
    every x in 0..result.width {
      total = total_under(rainfall, zoom, x, y)
      is_color_of_total(result.pixel(x, y), total, scale, is_dot(zoom, x % zoom, y % zoom))
    }
  }

  Grid { columns, rows, .. } = rainfall.grid
  Canvas(columns * zoom, rows * zoom, (x, y) => {
    total = rainfall.total_in(Position { column: x / zoom, row: rows - 1 - y / zoom })
    color_of_total(total, scale, zoom, x, y)
  })
}

fn color_of_total(total: Total, scale: Scale, zoom: Zoom, x: Size, y: Size) -> Color {
  claim is_color_of_total(result, total, scale, is_dot(zoom, x % zoom, y % zoom))

  match total {
    :no_data => scale.no_data.color_at(x, y)
    :at_least(_, _) if is_dot(zoom, x % zoom, y % zoom) => scale.no_data.ground
    :at_least(depth, _) | :complete(depth) => band_color(scale, depth)
  }
}

// So every cell with a gap shows both colors, with the band's at its middle.
pub proof fn a_dot_touches_the_middle(zoom: Zoom) {
  require zoom >= min_totals_zoom

  spec middle = zoom / 2
  claim not is_dot(zoom, middle, middle)
  claim is_dot(zoom, middle - 1, middle - 1)
    or (middle + 1 < zoom and is_dot(zoom, middle + 1, middle + 1))
}
