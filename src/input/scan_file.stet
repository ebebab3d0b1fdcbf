// Reads one radar's scan. README.md describes the format.
pub module

import time
import mosaic/echo { Dbz, Decibels, Gate }
import mosaic/grid { Kilometers, Place }
import mosaic/ray { Azimuth, BeamWidth, Degrees, Distance, Elevation, Ray, Sweep }
import ./lines { BadInput, Line, bad_file, each_line }

pub data Scan { slot: Moment, rays: List<Ray> }

// A sweep says how many gates its rays have, since a dropped one would move all that follow it.
data SweepHeader { sweep: Sweep, gate_count: Size }

const sweep_form = "sweep elevation DEGREES beam DEGREES start KM length KM gates COUNT"

pub fn parse(text: Str) -> Scan fails BadInput {
  var slot: Moment? = none, site: Place? = none, header: SweepHeader? = none
  var rays = List<Ray>(), has_ended = false
  each_line(text, line => {
    if has_ended { fail line.error("nothing may follow \"end\"") }
    match line.words {
      ["slot", moment] => line.set_once(edit slot, parse_slot(line, moment))
      ["site", east, north] => line.set_once(edit site, line.place(east, north))
      ["sweep", ..] => {
        place = site else fail line.error("a sweep needs a \"site\" line before it")
        header = parse_sweep(line, place)
      }
      ["ray", _, ..] => {
        current = header else fail line.error("a ray needs a \"sweep\" line before it")
        rays.push(parse_ray(line, current))
      }
      ["end"] => has_ended = true
      else =>
        fail line.error("expected \"slot TIME\", \"site EAST NORTH\", a sweep, a ray or \"end\"")
    }
  })

  // Without this, a file that was cut short could turn a last gate of 55 into 5.
  if not has_ended {
    fail bad_file("there's no \"end\" line, so the scan may be incomplete")
  }

  Scan { slot: slot else fail bad_file("there's no \"slot\" line"), rays }
}

fn parse_slot(line: Line, word: Str) -> Moment {
  time.parse(word) else fail line.expected("a time such as 2027-01-07T06:00:00Z", word)
}

fn parse_sweep(line: Line, site: Place) -> SweepHeader {
  [_, "elevation", tilt, "beam", width, "start", start, "length", length, "gates", count] =
    line.words else fail line.error("expected \"{sweep_form}\"")

  sweep = Sweep {
    site,
    elevation: Elevation.of(line.decimal<Degrees>(tilt))
      else fail line.expected("an elevation between -90 and 90", tilt),
    beam_width: BeamWidth.of(line.decimal<Degrees>(width))
      else fail line.expected("a beam width between 0 and 180", width),
    start: Distance.of(line.decimal<Kilometers>(start))
      else fail line.expected("km from 0 to 100000", start),
    gate_length: line.length(length),
  }

  gate_count = Size.of(count.to_int() else fail line.expected("a count of gates", count))
    else fail line.expected("a count of gates", count)
  SweepHeader { sweep, gate_count }
}

fn parse_ray(line: Line, header: SweepHeader) -> Ray {
  // No gate is dropped, added or moved along the ray.
  claim if succeeds {
    result.gates.size == line.words.size - 2 and every at, gate in result.gates {
      parse_gate(line.words[at + 2]) is some(written) and gate == header.sweep.counted(at, written)
    }
  }

  azimuth = Azimuth.of(line.decimal<Degrees>(line.words[1]))
    else fail line.expected("an azimuth from 0 to 360", line.words[1])

  words = line.words[2..]
  if words.size != header.gate_count {
    fail line.error(
      "expected {header.gate_count.with_noun("gate", "gates")}, but found {words.size}"
    )
  }

  gates = words.map(word => {
    parse_gate(word)
      else fail line.expected("M, B, or dBZ from -50 to 100 with up to 2 decimals", word)
  })

  Ray(header.sweep, azimuth, gates)
}

fn parse_gate(word: Str) -> Gate? {
  // A flag is never read as a value, and a value is the number that was written.
  claim (result == :missing) == (word == "M") and (result == :blocked) == (word == "B")
  claim if result is some(:valid(dbz)) { Decibels.read(word) == dbz }

  match word {
    "M" => :missing
    "B" => :blocked
    else => :valid(try Dbz.of(try Decibels.read(word)))
  }
}
