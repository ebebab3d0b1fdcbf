import mosaic/grid { Coordinate }
import ./font { draw_text, text_width }

const rain = Color { red: 0, green: 0, blue: 255 }
const basin = Grid { southwest: Place { east: 0, north: 0 }, cell_size: 1, columns: 20, rows: 10 }

const off_the_map = Place { east: -1, north: -1 }

// The basin at 5 pixels a cell, with one marker, whose number is 12.
fn marked(east: Coordinate, north: Coordinate) -> Canvas {
  var map = Canvas(100, 50, (_, _) => rain)
  mark(edit map, basin, 5, List.filled(11, off_the_map) + [Place { east, north }])
  map
}

test "the ring is around the place's cell, and the tag is beside it" {
  map = marked(4.5, 7.5)
  for (across, down) in [(1, 0), (-1, 0), (0, 1), (0, -1)] {
    expect map.pixel(22 + 5 * across, 12 + 5 * down) == black
  }

  expect map.pixel(31, 12) == black
  expect map.pixel(12, 12) == rain
}

test "a marker leaves its own cell showing, even at the map's edge" {
  column = each(0, 10, 19)
  row = each(0, 5, 9)
  map = marked(Coordinate(column), Coordinate(row))
  for y in 0..5 {
    for x in 0..5 { expect map.pixel(5 * column + x, 5 * (9 - row) + y) == rain }
  }
}

test "a place that's off the map isn't marked" {
  map = marked(20, 5)
  for y in 0..50 {
    for x in 0..100 { expect map.pixel(x, y) == rain }
  }
}

test "a tag has the place's number in the list, counting those that are off the map" {
  map = marked(4.5, 7.5)
  var tag = Canvas(26, 18, (_, _) => black)
  draw_text(edit tag, 2, 2, "12", white)
  expect Canvas(26, 18, (x, y) => map.pixel(31 + x, 3 + y)) == tag

  // In the northeast corner, it moves to the left of the ring and down.
  corner = marked(19.5, 9.5)
  expect Canvas(26, 18, (x, y) => corner.pixel(62 + x, y)) == tag
}

test "a neighbor's ring or tag never covers a place's cell, whichever is drawn first" {
  here = Place { east: 10, north: 5 }
  there = Place { east: Coordinate(each(4..=16)), north: Coordinate(each(3..=7)) }
  var map = Canvas(100, 50, (_, _) => rain)
  mark(edit map, basin, 5, [there, here, there])
  for y in 20..25 {
    for x in 50..55 { expect map.pixel(x, y) == rain }
  }
}

// Where a number can be read: the top left corner of each whole tag that has the map all around it.
fn find_tags(map: Canvas, number: Int) -> List<(Int, Int)> {
  var tag = Canvas(text_width("{number}") + 2, 18, (_, _) => black), found = List<(Int, Int)>()
  draw_text(edit tag, 2, 2, "{number}", white)
  for top in 0..=map.height - tag.height {
    for left in 0..=map.width - tag.width {
      if map.pixel(left, top) == black and has_tag_at(map, tag, left, top) {
        found.push((left, top))
      }
    }
  }

  found
}

fn has_tag_at(map: Canvas, tag: Canvas, left: Int, top: Int) -> Bool {
  for y in max(top - 1, 0)..min(top + tag.height + 1, map.height) {
    for x in max(left - 1, 0)..min(left + tag.width + 1, map.width) {
      is_inside = left <= x < left + tag.width and top <= y < top + tag.height
      expected = if is_inside { tag.pixel(x - left, y - top) } else { rain }
      if map.pixel(x, y) != expected { return false }
    }
  }

  true
}

test "the numbers of two close places can both be read" {
  west = Place { east: 8, north: 5 }
  east = Place { east: Coordinate(each(8..=14)), north: 5 }
  var map = Canvas(100, 50, (_, _) => rain)
  mark(edit map, basin, 5, List.filled(10, off_the_map) + [west, east])
  expect find_tags(map, 11).size == 1 and find_tags(map, 12).size == 1
}

test "a narrow map doesn't cut 12 down to 2" {
  var map = Canvas(45, 50, (_, _) => rain)
  places = List.filled(11, off_the_map) + [Place { east: 4, north: 1 }]
  mark(edit map, Grid { ..basin, columns: 9 }, 5, places)
  expect find_tags(map, 12).size == 1
}

type Side = Int where 1 <= it <= 120

// The square of the distance from a pixel to the nearest one of a tag.
fn squared_distance(from: (Int, Int), corner: (Int, Int), width: Int) -> Int {
  across = from.0 - from.0.clamp(corner.0, corner.0 + width - 1)
  down = from.1 - from.1.clamp(corner.1, corner.1 + 17)
  across * across + down * down
}

test "all that's drawn is a ring, or a whole number that's nearest to its own ring" (
  columns: Side,
  rows: Side,
  spots: [(u8, u8); 5],
  count: u8,
) {
  // The places get the numbers from 8 up, so that some have one digit and some have two.
  middles = spots[..=Int(count) % 5].map(((x, y)) => (Int(x) % columns, Int(y) % rows))
  places = middles.map(((x, y)) => Place { east: Coordinate(x), north: Coordinate(rows - 1 - y) })
  var map = Canvas(columns, rows, (_, _) => rain)
  mark(edit map, Grid { ..basin, columns, rows }, 1, List.filled(7, off_the_map) + places)

  // This rubs out each number and ring that's as it should be.
  var rest = copy map
  for index, own in middles {
    width = text_width("{index + 8}") + 2
    for corner in find_tags(map, index + 8) {
      distance = squared_distance(own, corner, width)
      expect distance <= 10 * 10
      expect middles.all(other => other == own or squared_distance(other, corner, width) > distance)
      rest.fill(corner.0, corner.1, width, 18, (_, _) => rain)
    }

    rest.fill(own.0 - 7, own.1 - 7, 15, 15, (_, _) => rain)
  }

  is_all_rubbed_out = rest == Canvas(columns, rows, (_, _) => rain)
  expect is_all_rubbed_out
}

test "a place that has room gets its number, anywhere on the map" (x: u8, y: u8) {
  map = marked(Coordinate(Int(x) % 20), Coordinate(Int(y) % 10))
  expect find_tags(map, 12).size == 1
}
