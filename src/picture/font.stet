// Just enough of a font for the legend and the markers: numbers, "mm/h", "no data",
// "gap: at least", and times such as "2027-01-07 06:00:00 UTC", with "to" between two of them.
import ./canvas { Canvas }
import ./color { Color }

const dot = 2  // pixels
const advance = 6 * dot
internal const text_height = 7 * dot

// Five dots by seven, in rows from the top.
table glyph(letter: u8) -> Str? {
  '0'  => ".###. #...# #...# #...# #...# #...# .###."
  '1'  => "..#.. .##.. ..#.. ..#.. ..#.. ..#.. .###."
  '2'  => ".###. #...# ....# ...#. ..#.. .#... #####"
  '3'  => ".###. #...# ....# ..##. ....# #...# .###."
  '4'  => "...#. ..##. .#.#. #..#. ##### ...#. ...#."
  '5'  => "##### #.... ####. ....# ....# #...# .###."
  '6'  => "..##. .#... #.... ####. #...# #...# .###."
  '7'  => "##### ....# ...#. ..#.. .#... .#... .#..."
  '8'  => ".###. #...# #...# .###. #...# #...# .###."
  '9'  => ".###. #...# #...# .#### ....# ...#. .##.."
  '+'  => "..... ..#.. ..#.. ##### ..#.. ..#.. ....."
  '-'  => "..... ..... ..... .###. ..... ..... ....."
  '.'  => "..... ..... ..... ..... ..... .##.. .##.."
  ':'  => "..... .##.. .##.. ..... .##.. .##.. ....."
  '/'  => "....# ....# ...#. ..#.. .#... #.... #...."
  ' '  => "..... ..... ..... ..... ..... ..... ....."
  'C'  => ".###. #...# #.... #.... #.... #...# .###."
  'T'  => "##### ..#.. ..#.. ..#.. ..#.. ..#.. ..#.."
  'U'  => "#...# #...# #...# #...# #...# #...# .###."
  'a'  => "..... ..... .###. ....# .#### #...# .####"
  'd'  => "....# ....# .#### #...# #...# #...# .####"
  'e'  => "..... ..... .###. #...# ##### #.... .###."
  'g'  => "..... ..... .#### #...# .#### ....# .###."
  'h'  => "#.... #.... ####. #...# #...# #...# #...#"
  'l'  => ".##.. ..#.. ..#.. ..#.. ..#.. ..#.. .###."
  'm'  => "..... ..... ##.#. #.#.# #.#.# #.#.# #.#.#"
  'n'  => "..... ..... ####. #...# #...# #...# #...#"
  'o'  => "..... ..... .###. #...# #...# #...# .###."
  'p'  => "..... ..... ####. #...# ####. #.... #...."
  's'  => "..... ..... .#### #.... .###. ....# ####."
  't'  => ".#... .#... ####. .#... .#... .#..# ..##."
  else => none
}

internal fn can_draw(text: Str) -> Bool { text.bytes.all(letter => glyph(letter) is not none) }

internal fn text_width(text: Str) -> Int { text.size * advance }

internal fn draw_text(edit canvas: Canvas, left: Int, top: Int, text: Str, color: Color) {
  claim canvas.is_same_above(old canvas, top)

  for at, letter in text.bytes {
    invariant canvas.is_same_above(old canvas, top)

    dots = glyph(letter) else panic("a picture's text has only the letters in this font")
    for index, sign in dots.bytes {
      invariant canvas.is_same_above(old canvas, top)

      if sign != '#' { continue }
      x = left + at * advance + index % 6 * dot
      canvas.fill(x, top + index / 6 * dot, dot, dot, (_, _) => color)
    }
  }
}

test "each glyph is five dots by seven" (letter: u8) {
  dots = glyph(letter) else return
  expect dots.words().map(row => row.size) == [5; 7]
}
