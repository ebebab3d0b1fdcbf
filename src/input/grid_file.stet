// Reads the map grid. README.md describes the format.
pub module

import mosaic/grid { Grid, Length, Place, Side, max_side }
import ./lines { BadInput, Line, bad_file, each_line }

pub fn parse(text: Str) -> Grid fails BadInput {
  var southwest: Place? = none, cell_size: Length? = none, columns: Side? = none, rows: Side? = none
  each_line(text, line => {
    match line.words {
      ["southwest", east, north] => line.set_once(edit southwest, line.place(east, north))
      ["cell", size] => line.set_once(edit cell_size, line.length(size))
      ["columns", count] => line.set_once(edit columns, parse_side(line, count))
      ["rows", count] => line.set_once(edit rows, parse_side(line, count))
      else => fail line.error(
        "expected \"southwest EAST NORTH\", \"cell KM\", \"columns COUNT\" or \"rows COUNT\""
      )
    }
  })

  Grid {
    southwest: southwest else fail bad_file("there's no \"southwest\" line"),
    cell_size: cell_size else fail bad_file("there's no \"cell\" line"),
    columns: columns else fail bad_file("there's no \"columns\" line"),
    rows: rows else fail bad_file("there's no \"rows\" line"),
  }
}

fn parse_side(line: Line, word: Str) -> Side {
  if word.to_int() is some(count) and Side.of(count) is some(side) { return side }
  fail line.expected("a count from 1 to {max_side}", word)
}
