// Reads back the picture that a run saved at "map".
import codec
import mosaic/grid { Position }
import picture/color { Color }
import server/scenarios { read_file_bytes }

// A saved picture of a grid that has `rows` rows, at `zoom` pixels a cell.
pub data Picture { width: Int, pixels: List<u8>, rows: Int, zoom: Int }

pub fn read_picture(rows: Int, zoom: Int) -> Picture {
  file = read_file_bytes("map") else panic("the picture was saved")
  [_, width, height, ..] = file.first_items(20).words().list() else panic("a PPM has a header")
  (across, down) = (width.to_int() else panic("a width"), height.to_int() else panic("a height"))
  pixels = file.strip_prefix("P6\n{across} {down}\n255\n") else panic("the header is a PPM's")
  expect pixels.size == 3 * across * down
  Picture { width: across, pixels, rows, zoom }
}

pub fn Picture.rgb(self, x: Int, y: Int) -> [u8] { @pixels[3 * (y * @width + x)..][..3] }

pub fn Picture.color(self, x: Int, y: Int) -> Color {
  rgb = @rgb(x, y)
  Color { red: rgb[0], green: rgb[1], blue: rgb[2] }
}

pub fn Picture.middle(self, cell: Position) -> (Int, Int) {
  (cell.column * @zoom + @zoom / 2, (@rows - 1 - cell.row) * @zoom + @zoom / 2)
}

// What a reader makes of the middle of a cell, going by `scale_text`.
pub fn Picture.reading(self, cell: Position) -> Str {
  (x, y) = @middle(cell)
  match codec.hex(@rgb(x, y)) {
    "303030" | "4f4f4f" => "no data"
    "ffffff" => "dry"
    "0000ff" => "light"
    "ff0000" => "heavy"
    else => "not in the scale"
  }
}

// The reading that goes with the words in that column.
pub fn reading_for(words: Str) -> Str {
  rate = words.to_float() else return words
  if rate >= 10 { "heavy" } else if rate >= 0.5 { "light" } else { "dry" }
}

// The colors of a cell's pixels that are within `reach` of its middle, each way.
pub fn Picture.colors_in(self, cell: Position, reach: Int) -> Set<Text> {
  (x, y) = @middle(cell)
  (first, end) = (max(-reach, -(@zoom / 2)), min(reach + 1, @zoom - @zoom / 2))
  var colors = Set<Text>()
  for down in first..end {
    for across in first..end { colors.add(codec.hex(@rgb(x + across, y + down))) }
  }

  colors
}

// The letter at this corner, as five dots by seven, where # is a dot in this color.
pub fn Picture.letter(self, left: Int, top: Int, ink: Str) -> Text {
  var dots = ""
  for row in 0..7 {
    for column in 0..5 {
      dots.add(if codec.hex(@rgb(left + 2 * column, top + 2 * row)) == ink { "#" } else { "." })
    }

    dots.add(" ")
  }

  dots.trim()
}
