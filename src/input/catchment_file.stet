// Reads the catchments' outlines. README.md describes the format.
pub module

import mosaic/catchment { Catchment }
import mosaic/grid { Grid, Place }
import ./lines { BadInput, each_line }

// `line` is the number of the one that has its name.
data Outline { name: Text, line: Int, corners: List<Place> }

pub fn parse(text: Str, grid: Grid) -> List<Catchment> fails BadInput {
  var outlines = List<Outline>()
  each_line(text, line => {
    match line.words {
      ["catchment", _, ..] =>
        outlines.push(Outline { name: line.words[1..].join(" "), line: line.number, corners: [] })
      ["corner", east, north] => {
        edit outline =
          outlines.last() else fail line.error("a corner needs a \"catchment\" line before it")
        corner = line.place(east, north) catch e {
          fail line.error("in {outline.name}, {e.message}")
        }

        outline.corners.push(corner)
      }
      else => fail line.error("expected \"catchment NAME\" or \"corner EAST NORTH\"")
    }
  })

  outlines.map(outline => Catchment(outline.name, outline.corners, grid) catch e {
    fail BadInput { line: outline.line, message: "{outline.name} {e.message}" }
  })
}
