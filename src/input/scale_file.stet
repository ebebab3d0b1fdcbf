// Reads the color scale. README.md describes the format.
pub module

import mosaic/rain { MillimetersPerHour, Rate }
import picture/color { Color }
import picture/scale { Band, Hatch, Scale }
import ./lines { BadInput, Line, bad_file, each_line }

pub fn parse(text: Str) -> Scale fails BadInput {
  var no_data: Color? = none, bands = List<Band>()
  each_line(text, line => {
    match line.words {
      ["no-data", color] => line.set_once(edit no_data, parse_color(line, color))
      ["from", rate, color] => bands.push(parse_band(line, rate, color))
      else => fail line.error("expected \"from RATE #RRGGBB\" or \"no-data #RRGGBB\"")
    }
  })

  ground = no_data else fail bad_file("there's no \"no-data\" line")
  Scale(bands, Hatch(ground)) catch e { fail bad_file(e.message()) }
}

fn parse_band(line: Line, rate: Str, color: Str) -> Band {
  from = Rate.of(line.decimal<MillimetersPerHour>(rate))
    else fail line.expected("a rain rate of 0 or more", rate)
  Band { from, color: parse_color(line, color) }
}

fn parse_color(line: Line, word: Str) -> Color {
  if word.size == 7 and word.strip_prefix("#")?.parse_digits(16) is some(rgb) {
    return Color.from_hex(u32(rgb))
  }

  fail line.expected("a color such as #2f80d0", word)
}
