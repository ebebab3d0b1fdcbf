// A picture in memory, and its PPM file.
pub module

import ./color { Color }

// x counts from the left, and y from the top.
pub type Canvas { pub readonly width: Size, pub readonly height: Size, pixels: List<Color> }
  claim @pixels.size == @width * @height

internal fn Canvas.new(width: Size, height: Size, color_at: fn(Size, Size) -> Color) -> Canvas {
  claim result.width == width and result.height == height
  claim every y in 0..height {
    every x in 0..width { result.pixel(x, y) == color_at(x, y) }
  }

  var pixels = List<Color>()
  pixels.reserve(width * height)
  for y in 0..height {
    invariant pixels.size == y * width
    invariant every row in 0..y {
      every column in 0..width { pixels[row * width + column] == color_at(column, row) }
    }

    for x in 0..width {
      invariant pixels.size == y * width + x
      invariant every row in 0..y {
        every column in 0..width { pixels[row * width + column] == color_at(column, row) }
      }

      invariant every column in 0..x { pixels[y * width + column] == color_at(column, y) }

      pixels.push(color_at(x, y))
    }
  }

  Canvas { width, height, pixels }
}

pub fn Canvas.pixel(self, x: Size, y: Size) -> Color {
  require x < @width, y < @height

  @pixels[y * @width + x]
}

internal fn Canvas.set_pixel(edit self, x: Size, y: Size, color: Color) {
  require x < @width, y < @height

  claim @width == old @width and @height == old @height
  claim every row in 0..@height {
    every column in 0..@width {
      @pixel(column, row)
        == if column == x and row == y { color } else { (old self).pixel(column, row) }
    }
  }

  @pixels[y * @width + x] = color
}

// Whether the two are the same size, and are alike in all the rows above `top`.
pub spec fn Canvas.is_same_above(self, other: Canvas, top: Int) -> Bool {
  @width == other.width and @height == other.height and every y in 0..min(top, @height) {
    every x in 0..@width { @pixel(x, y) == other.pixel(x, y) }
  }
}

// Whether the other picture is in this one's top left corner.
pub spec fn Canvas.starts_with(self, other: Canvas) -> Bool {
  opaque
  @width >= other.width and @height >= other.height and every y in 0..other.height {
    every x in 0..other.width { @pixel(x, y) == other.pixel(x, y) }
  }
}

// Paints as much of a rectangle as is on the canvas. `color_at` counts from the rectangle's corner.
internal fn Canvas.fill(
  edit self,
  left: Int,
  top: Int,
  width: Int,
  height: Int,
  color_at: fn(Size, Size) -> Color,
) {
  claim @is_same_above(old self, top)

  for y in max(top, 0)..min(top + height, @height) {
    invariant @is_same_above(old self, top)

    for x in max(left, 0)..min(left + width, @width) {
      invariant @is_same_above(old self, top)

      @set_pixel(x, y, color_at(x - left, y - top))
    }
  }
}

// Passes on a binary PPM file, a piece at a time.
pub fn Canvas.write_ppm<E>(self, add: fn([u8]) fails E) fails E {
  add("P6\n{@width} {@height}\n255\n")
  var line = List<u8>()
  for y in 0..@height {
    line.clear()
    for x in 0..@width {
      color = @pixel(x, y)
      line.extend([color.red, color.green, color.blue])
    }

    add(line)
  }
}

// As PPM has it, with the vertical tab that `is_space` leaves out.
const white_space = ascii_set(" \t\n\u{b}\u{c}\r")

// Whether a file begins as a binary PPM does. Its first three bytes are enough to tell.
pub fn starts_like_ppm(file: [u8]) -> Bool {
  file is ['P', '6', next, ..] and white_space.has(next)
}

test "a PPM has its header, and then red, green and blue for each pixel from the top left" {
  var file = List<u8>()
  Canvas(3, 2, (x, y) => Color { red: u8(x), green: u8(y), blue: 9 })
    .write_ppm(bytes => file.extend(bytes))
  pixels: List<u8> = [0, 0, 9, 1, 0, 9, 2, 0, 9, 0, 1, 9, 1, 1, 9, 2, 1, 9]
  expect file == concat(["P6\n3 2\n255\n", pixels])
}
