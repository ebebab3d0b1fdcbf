// Marks places on a painted map.
pub module

import mosaic/grid { Grid, Place }
import ./canvas { Canvas }
import ./color { black, white }
import ./font { draw_text, text_height, text_width }
import ./painter { Zoom }

// In pixels.
const inner_radius = 4
const outer_radius = 7
const padding = 2

// Draws a ring around the middle of a place's cell, and a number beside it. The ring is hollow, so
// that the cell's own color shows. A place that's off the map gets no marker.
pub fn mark(edit map: Canvas, grid: Grid, zoom: Zoom, place: Place, number: Size) {
  position = grid.locate(place) else return
  x = position.column * zoom + zoom / 2
  y = (grid.rows - 1 - position.row) * zoom + zoom / 2
  draw_ring(edit map, x, y)
  draw_tag(edit map, x, y, "{number}")
}

// It's black with a white rim, to show on any color.
fn draw_ring(edit map: Canvas, x: Int, y: Int) {
  for down in -outer_radius..=outer_radius {
    for across in -outer_radius..=outer_radius {
      radius = F64(across).hypot(F64(down)).round()
      if radius < F64(inner_radius) or radius > F64(outer_radius) { continue }
      color = if radius < F64(outer_radius - 1) { black } else { white }
      map.fill(x + across, y + down, 1, 1, (_, _) => color)
    }
  }
}

// The tag goes to the right of the ring if there's room, and moves in from the top or the bottom.
fn draw_tag(edit map: Canvas, x: Int, y: Int, text: Str) {
  width = text_width(text) + padding
  height = text_height + 2 * padding
  offset = outer_radius + padding
  left = if x + offset + width <= map.width { x + offset } else { x - offset - width }
  top = max(0, min(y - height / 2, map.height - height))
  map.fill(left, top, width, height, (_, _) => black)
  draw_text(edit map, left + padding, top + padding, text, white)
}
