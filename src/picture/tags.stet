// The numbers beside a map's markers. One that's cut off, covered or next to the wrong ring would
// pass for another gauge's, so each goes where it can be read, or else nowhere.
import ./canvas { Canvas }
import ./color { black, white }
import ./font { draw_text, text_height, text_width }

// In pixels.
const padding = 2
const height = text_height + 2 * padding
const offset = 9           // from the middle of a ring to its tag
const gap = 6              // between two tags
const ample_distance = 18  // from a tag to the middle of another ring

internal type Tag { text: Text, left: Int, top: Int }

fn width_for(text: Str) -> Int { text_width(text) + padding }

fn Tag.right(self) -> Int { @left + width_for(@text) }
fn Tag.bottom(self) -> Int { @top + height }

// `rings` has the middle of each marker, in the order of their numbers, or none for one that's off
// the map. Where there isn't room for all of the tags, the lower numbers come first.
internal fn lay_out_tags(map: Canvas, rings: [(Size, Size)?]) -> List<Tag> {
  middles = Set.of(rings.filter_map(ring => ring)).keys()
  var tags = List<Tag>()
  for index, ring in rings {
    own = ring else continue
    others = middles.filter(middle => middle != own)
    readable = choices(map, own, "{index + 1}").filter(tag => {
      tag.is_within(map)
        and tags.all(placed => tag.is_clear_of(placed))
        and tag.clearance(others) > tag.squared_distance(own)
    })

    if readable.max_by(tag => tag.clearance(others)) is some(best) { tags.push(best) }
  }

  tags
}

// To the right of the ring, to its left, above it and below it, each moved in from the map's edges.
fn choices(map: Canvas, middle: (Size, Size), text: Str) -> List<Tag> {
  (x, y) = middle
  width = width_for(text)
  left = max(0, min(x - width / 2, map.width - width))
  top = max(0, min(y - height / 2, map.height - height))
  [
    Tag { text, left: x + offset, top },
    Tag { text, left: x - offset - width, top },
    Tag { text, left, top: y - offset - height },
    Tag { text, left, top: y + offset },
  ]
}

fn Tag.is_within(self, map: Canvas) -> Bool {
  @left >= 0 and @top >= 0 and @right() <= map.width and @bottom() <= map.height
}

fn Tag.is_clear_of(self, other: Tag) -> Bool {
  max(@left, other.left) - min(@right(), other.right()) >= gap
    or max(@top, other.top) - min(@bottom(), other.bottom()) >= gap
}

// The squared distance to the nearest of these rings. All that are amply far count the same.
fn Tag.clearance(self, middles: [(Size, Size)]) -> Int {
  var nearest = ample_distance * ample_distance
  for middle in middles { nearest = min(nearest, @squared_distance(middle)) }
  nearest
}

fn Tag.squared_distance(self, pixel: (Size, Size)) -> Int {
  (x, y) = pixel
  across = max(0, max(@left - x, x - (@right() - 1)))
  down = max(0, max(@top - y, y - (@bottom() - 1)))
  across * across + down * down
}

internal fn Tag.draw(self, edit map: Canvas) {
  map.fill(@left, @top, width_for(@text), height, (_, _) => black)
  draw_text(edit map, @left + padding, @top + padding, @text, white)
}
