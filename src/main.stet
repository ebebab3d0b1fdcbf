// The command: reads the files, hands them to the layers below, and writes what they make.
import cli
import io
import system
import input/gauge_file
import input/grid_file
import input/lines { BadInput }
import input/scale_file
import input/scan_file { Scan }
import mosaic/composite { Mosaic }
import mosaic/grid { Grid }
import mosaic/rain { Coefficient, RainLaw }
import picture/canvas { Canvas }
import picture/painter { Zoom }
import picture/scale { Scale }
import picture/sheet
import ./report

// No other code changes a file.
claim never uses files except [files.read, save_picture]

// Merges one time slot's radar scans into a map of rain rates.
data Options {
  scans: ScanFiles,      // the scan files, one or more
  grid: cli.File,        // the map grid
  scale: cli.File,       // the color scale
  out: cli.File,         // where to save the picture, as a PPM
  gauges: cli.File?,     // the gauges to print rain rates for
  blend: Bool,           // shade each band toward the next one's color
  bare: Bool,            // draw only the cells, with no legend or gauges
  zoom: Zoom?,           // how many pixels wide a cell is (by default, as many as fit in 800)
  a: Coefficient = 200,  // the multiplier in Z = a R^b
  b: Coefficient = 1.6,  // the exponent in Z = a R^b
}

type ScanFiles = List<cli.File> where it.size > 0

Options is cli.Cli {
  scans as "SCAN", out as "-o --out", a as "-a NUMBER", b as "-b NUMBER"
}

// The ways that a run can fail. Each one holds the message for the user.
type Failure = bad_input(Text) | write_failed(Text)

fn load<T: Owned>(file: cli.File, parse: fn(Str) -> T fails BadInput) -> T {
  text = io.read_text(file.path()) catch e { fail Failure.bad_input(e.unquoted()) }
  parse(text) catch e {
    place = if e.line is some(number) { "{file}:{number}" } else { "{file}" }
    fail Failure.bad_input("{place}: {e.message}")
  }
}

// Returns the rays of all the files. They have to share a slot, or old rain would pass for new.
fn load_scans(files: ScanFiles) -> Scan {
  var all = load(files[0], scan_file.parse)
  for file in files[1..] {
    scan = load(file, scan_file.parse)
    if scan.slot != all.slot {
      found = report.slot_name(scan.slot)
      wanted = report.slot_name(all.slot)
      fail Failure.bad_input("{file} is for {found}, but {files[0]} is for {wanted}")
    }

    all.rays.append(scan.rays)
  }

  all
}

fn choose_zoom(asked: Zoom?, grid: Grid) -> Zoom {
  zoom = asked else painter.default_zoom(grid)
  limit = painter.max_zoom(grid)
  if zoom > limit {
    fail Failure.bad_input("--zoom can be at most {limit} for this grid")
  }

  zoom
}

fn blend(scale: Scale) -> Scale {
  scale.blended() catch e { fail Failure.bad_input("with --blend, {e.message()}") }
}

fn refuse_to_overwrite_input(options: Options) {
  var inputs: List<cli.File> = [options.grid, options.scale]
  inputs.extend(options.scans)
  if options.gauges is some(file) { inputs.push(file) }
  for input in inputs {
    is_same = io.is_same_file(options.out.path(), input.path()) catch e {
      fail Failure.write_failed(e.unquoted())
    }

    if is_same {
      fail Failure.bad_input("--out would overwrite {input}, which is an input")
    }
  }
}

// Whether there's a file here that's neither empty nor a picture. What isn't a plain file is left
// to the save, which takes only /dev/null, since reading a pipe would wait.
fn holds_other_data(path: Path) -> Bool {
  claim never uses files except [files.read]
  claim every contents: List<u8> {
    if succeeds and io.holds(path.display(), contents) {
      result
        == ((any io.stat(at) returned found { at == path and found?.kind == :file })
          and contents.size > 0
          and contents is not ['P', '6', ' ' | 9..=13, ..])
    }
  }

  if io.stat(path)?.kind != :file { return false }
  var start: [u8; 3] = [0; 3]
  size = io.open(path).read_at(0, edit start)
  size > 0 and not canvas.starts_like_ppm(start[..size])
}

fn refuse_to_overwrite_other_data(out: Path) {
  claim if succeeds { last holds_other_data(path) returned false and path == out }

  is_in_the_way = holds_other_data(out) catch e { fail Failure.write_failed(e.unquoted()) }
  if is_in_the_way {
    fail Failure.bad_input("--out would overwrite {out.display()}, which isn't a PPM picture")
  }
}

fn save_picture(picture: Canvas, out: Path) {
  claim before io.save_with(saved, _) {
    last holds_other_data(checked) returned false and checked == saved
  }

  claim never uses files except [files.read, io.save_with]

  refuse_to_overwrite_other_data(out)
  io.save_with(out, add => picture.write_ppm(add)) catch e {
    fail Failure.write_failed(e.unquoted())
  }
}

fn run(options: Options) {
  // A run that's refused saves nothing and prints nothing.
  claim if fails Failure.bad_input(_) { io.save_with never called and io.write_stdout never called }

  // A table is never printed beside an older picture.
  claim before io.write_stdout(_) { io.save_with returned _ }
  claim before io.save_with(_, _) { refuse_to_overwrite_input returned _ }

  law = RainLaw(options.a, options.b) catch _ {
    fail Failure.bad_input("-a and -b give rain rates that are too large to hold")
  }

  grid = load(options.grid, grid_file.parse)
  zoom = choose_zoom(options.zoom, grid)
  scale = load(options.scale, scale_file.parse)
  shades = if options.blend { blend(scale) } else { copy scale }
  gauges = if options.gauges is some(file) { load(file, gauge_file.parse) } else { [] }
  scan = load_scans(options.scans)
  refuse_to_overwrite_input(options)

  // The mosaic can take minutes, so this spares the wait. The save looks again.
  refuse_to_overwrite_other_data(options.out.path())

  mosaic = Mosaic(grid, scan.rays)
  picture = if options.bare {
    painter.paint_map(mosaic, law, shades, zoom)
  } else {
    places = gauges.map(gauge => gauge.place)
    sheet.draw(mosaic, law, scale, shades, zoom, places, report.slot_name(scan.slot))
  }

  save_picture(picture, options.out.path())

  var text = report.summary(scan.slot, mosaic)
  if not gauges.is_empty() { text += "\n" + report.gauge_table(gauges, mosaic, law) }
  io.write_stdout(text) catch e { fail Failure.write_failed(e.unquoted()) }
}

fn report_error(exit_code: u8, message: Str) -> u8 {
  io.report(exit_code, "radar-mosaic: {system.unquoted_line(message)}")
}

fn main() -> u8 {
  options = cli.read<Options>("radar-mosaic") catch e { return cli.report(e) }
  run(options) catch failure {
    return match failure {
      :bad_input(message) => report_error(2, message)
      :write_failed(message) => report_error(3, message)
    }
  }

  0
}
