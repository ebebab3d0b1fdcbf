// What the input files have in common: lines of words, with blank lines and comments between them.
pub module

import mosaic/grid { Kilometers, Coordinate, Length, Place }

// Why a file was refused. It has no line if the fault is in the file as a whole.
pub data BadInput { line: Int?, message: Text }

internal data Line { number: Int, words: List<Str> }

// What Unicode ends a line with, besides LF and CR LF. Word processors use some of them.
const other_endings = ["\r", "\u{b}", "\u{c}", "\u{85}", "\u{2028}", "\u{2029}"]

// Passes on each line that isn't blank, and doesn't start with #.
internal fn each_line(text: Str, handle: fn(Line) fails BadInput) fails BadInput {
  var lines = text.trim_prefix("\u{feff}").lines()
  for ending in other_endings {
    if text.contains(ending) { lines = lines.flat_map(line => line.split_text(ending)) }
  }

  for index, line in lines {
    if line.is_blank() or line.trim_start().starts_with("#") { continue }
    handle(Line { number: index + 1, words: line.words().list() })
  }
}

internal fn bad_file(message: Str) -> BadInput { BadInput { line: none, message } }

internal fn Line.error(self, message: Str) -> BadInput { BadInput { line: @number, message } }

internal fn Line.expected(self, wanted: Str, found: Str) -> BadInput {
  @error("expected {wanted}, but found \"{found}\"")
}

// Fills in a value that a file may give only once.
internal fn Line.set_once<T: Owned>(self, edit setting: T?, take value: T) {
  if setting is not none { fail @error("there's already a \"{@words[0]}\" line") }
  setting = value
}

internal fn Line.decimal<D: Decimal>(self, word: Str) -> D {
  D.read(word) else fail @expected("a number with up to {D.places} decimals", word)
}

internal fn Line.place(self, east: Str, north: Str) -> Place {
  Place { east: @coordinate(east), north: @coordinate(north) }
}

fn Line.coordinate(self, word: Str) -> Coordinate {
  Coordinate.of(@decimal<Kilometers>(word)) else fail @expected("km from -100000 to 100000", word)
}

internal fn Line.length(self, word: Str) -> Length {
  Length.of(@decimal<Kilometers>(word)) else fail @expected("km from 0.001 to 100000", word)
}
