// Refuses an --out that would replace something that the user needs. It only looks, and main saves.
import cli
import io
import picture/canvas
import ./failure { Failure }

// Where the picture goes, and the run's inputs, which it mustn't replace.
pub data Destination { path: Path, inputs: List<cli.File> }

// A mosaic can take minutes, so this spares the wait. The save looks again.
pub fn check_out_early(out: Destination) {
  refuse_to_overwrite_input(out)
  refuse_to_overwrite_other_data(out.path)
}

fn refuse_to_overwrite_input(out: Destination) {
  for input in out.inputs {
    is_same = io.is_same_file(out.path, input.path()) catch e {
      fail Failure.write_failed(e.unquoted())
    }

    if is_same {
      fail Failure.bad_input("--out would overwrite {input}, which is an input")
    }
  }
}

// Whether there's a file here that's neither empty nor a picture. What isn't a plain file is left
// to the save, which takes only /dev/null, since reading a pipe would wait.
fn holds_other_data(path: Path) -> Bool {
  claim never uses files except [files.read]
  claim every contents: List<u8> {
    if succeeds and io.holds(path.display(), contents) {
      result
        == ((any io.stat(at) returned found { at == path and found?.kind == :file })
          and contents.size > 0
          and contents is not ['P', '6', ' ' | 9..=13, ..])
    }
  }

  if io.stat(path)?.kind != :file { return false }
  var start: [u8; 3] = [0; 3]
  size = io.open(path).read_at(0, edit start)
  size > 0 and not canvas.starts_like_ppm(start[..size])
}

pub fn refuse_to_overwrite_other_data(out: Path) {
  claim if succeeds { last holds_other_data(path) returned false and path == out }

  is_in_the_way = holds_other_data(out) catch e { fail Failure.write_failed(e.unquoted()) }
  if is_in_the_way {
    fail Failure.bad_input("--out would overwrite {out.display()}, which isn't a PPM picture")
  }
}
