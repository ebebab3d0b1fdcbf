// Marks places on a painted map.
pub module

import mosaic/grid { Grid, Place, Position }
import ./canvas { Canvas }
import ./color { Color, black, white }
import ./painter { Zoom }
import ./tags { lay_out_tags }

// In pixels.
const inner_radius = 4
const outer_radius = 7

data Pixel { x: Size, y: Size, color: Color }

// Whether two pictures are alike at a pixel, and at those that touch it.
pub spec fn is_same_around(one: Canvas, other: Canvas, x: Size, y: Size) -> Bool {
  every row in 0..other.height {
    every column in 0..other.width {
      if touches(column, row, x, y) {
        column < one.width
          and row < one.height
          and one.pixel(column, row) == other.pixel(column, row)
      }
    }
  }
}

spec fn touches(column: Int, row: Int, x: Int, y: Int) -> Bool {
  x - 1 <= column <= x + 1 and y - 1 <= row <= y + 1
}

// Whether the list has this pixel of the map and those that touch it, reading as far as `left` in
// the row `top`.
spec fn has_all_before(
  pixels: [Pixel],
  map: Canvas,
  x: Size,
  y: Size,
  left: Int,
  top: Int,
) -> Bool {
  every row in 0..map.height {
    every column in 0..map.width {
      if touches(column, row, x, y) and (row < top or (row == top and column < left)) {
        pixels.has(Pixel { x: column, y: row, color: map.pixel(column, row) })
      }
    }
  }
}

// Draws a ring around the middle of each place's cell, with its number in the list beside it if
// there's room. The ring is hollow, so that the cell's own color shows. A place that's off the map
// gets no marker.
pub fn mark(edit map: Canvas, grid: Grid, zoom: Zoom, places: [Place]) {
  require map.width == grid.columns * zoom, map.height == grid.rows * zoom

  claim map.width == old map.width and map.height == old map.height

  // No marker hides the middle of a place's cell, or the dot beside it that marks a gap.
  claim every place in places {
    if middle_of(grid, zoom, place) is some((x, y)) { is_same_around(map, old map, x, y) }
  }

  // Markers may overlap, and a neighbor's white rim inside a ring would pass for dry air.
  var kept = List<Pixel>()
  for at, place in places {
    invariant every pixel in kept { is_on(pixel, map) }
    invariant every done in places[..at] {
      if middle_of(grid, zoom, done) is some((x, y)) {
        has_all_before(kept, map, x, y, 0, map.height)
      }
    }

    (x, y) = middle_of(grid, zoom, place) else continue
    kept.append(hollow_at(map, x, y))
  }

  rings = places.map(place => middle_of(grid, zoom, place))
  for ring in rings {
    (x, y) = ring else continue
    draw_ring(edit map, x, y)
  }

  for tag in lay_out_tags(map, rings) { tag.draw(edit map) }

  for at, pixel in kept {
    invariant map.width == old map.width and map.height == old map.height
    invariant every done in kept[..at] { is_on(done, map) }

    map.set_pixel(pixel.x, pixel.y, pixel.color)
  }
}

spec fn is_on(pixel: Pixel, map: Canvas) -> Bool {
  pixel.x < map.width and pixel.y < map.height and map.pixel(pixel.x, pixel.y) == pixel.color
}

// The pixel in the middle of a place's cell, or none if it's off the map.
pub fn middle_of(grid: Grid, zoom: Zoom, place: Place) -> (Size, Size)? {
  claim (result is none) == (grid.locate(place) is none)
  claim if result is some((x, y)) {
    x < grid.columns * zoom
      and y < grid.rows * zoom
      and grid.locate(place) == Position { column: x / zoom, row: grid.rows - 1 - y / zoom }
  }

  position = try grid.locate(place)
  (position.column * zoom + zoom / 2, (grid.rows - 1 - position.row) * zoom + zoom / 2)
}

// The pixels that a ring around this one leaves showing.
fn hollow_at(map: Canvas, x: Size, y: Size) -> List<Pixel> {
  require x < map.width, y < map.height

  claim every pixel in result { is_on(pixel, map) }
  claim has_all_before(result, map, x, y, 0, map.height)

  var pixels = List<Pixel>()
  for row in max(y - inner_radius, 0)..min(y + inner_radius, map.height) {
    invariant has_all_before(pixels, map, x, y, 0, row)

    for column in max(x - inner_radius, 0)..min(x + inner_radius, map.width) {
      invariant has_all_before(pixels, map, x, y, column, row)

      if is_in_hollow(column - x, row - y) {
        pixels.push(Pixel { x: column, y: row, color: map.pixel(column, row) })
      }
    }
  }

  pixels
}

// Whether a pixel's distance from the middle rounds to less than `inner_radius`.
fn is_in_hollow(across: Int, down: Int) -> Bool {
  across * across + down * down <= inner_radius * (inner_radius - 1)
}

// It's black with a white rim, to show on any color.
fn draw_ring(edit map: Canvas, x: Int, y: Int) {
  for down in -outer_radius..=outer_radius {
    for across in -outer_radius..=outer_radius {
      radius = F64(across).hypot(F64(down)).round()
      if is_in_hollow(across, down) or radius > F64(outer_radius) { continue }
      color = if radius < F64(outer_radius - 1) { black } else { white }
      map.fill(x + across, y + down, 1, 1, (_, _) => color)
    }
  }
}
