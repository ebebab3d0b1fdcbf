// Reads the list of rain gauges. README.md describes the format.
pub module

import mosaic/grid { Place }
import ./lines { BadInput, each_line }

pub data Gauge { name: Text, place: Place }

pub fn parse(text: Str) -> List<Gauge> fails BadInput {
  var gauges = List<Gauge>()
  each_line(text, line => {
    [east, north, _, ..] = line.words else fail line.error("expected \"EAST NORTH NAME\"")
    gauges.push(Gauge { name: line.words[2..].join(" "), place: line.place(east, north) })
  })

  gauges
}
