// The command: reads its options, has the run carried out, and saves and prints the results.
import cli
import io
import system
import picture/canvas { Canvas }
import ./failure { Failure }
import ./options { Options }
import ./overwriting { refuse_to_overwrite_other_data }
import ./runs
import ./setup { Setup }
import ./tables

// No other code changes a file.
claim never uses files except [files.read, save_picture]

fn save_picture(picture: Canvas, out: Path) {
  claim before io.save_with(saved, _) {
    last overwriting.holds_other_data(checked) returned false and checked == saved
  }

  claim never uses files except [files.read, io.save_with]

  refuse_to_overwrite_other_data(out)
  io.save_with(out, add => picture.write_ppm(add)) catch e {
    fail Failure.write_failed(e.unquoted())
  }
}

fn run(options: Options) {
  // A run that's refused saves nothing and prints nothing.
  claim if fails Failure.bad_input(_) { io.save_with never called and io.write_stdout never called }

  // A table is never printed beside an older picture.
  claim before io.write_stdout(_) { io.save_with returned _ }
  claim before io.save_with(_, _) { overwriting.refuse_to_overwrite_input returned _ }

  setup = Setup(options)
  results = runs.carry_out(setup)
  text = tables.printout(results.summary, results.tables, setup.hide_under)
  save_picture(results.picture, setup.out.path)
  io.write_stdout(text) catch e { fail Failure.write_failed(e.unquoted()) }
}

fn report_error(exit_code: u8, message: Str) -> u8 {
  io.report(exit_code, "radar-mosaic: {system.unquoted_line(message)}")
}

fn main() -> u8 {
  options = cli.read<Options>("radar-mosaic", reject_repeats: true) catch e { return cli.report(e) }
  run(options) catch failure {
    return match failure {
      :bad_input(message) => report_error(2, message)
      :write_failed(message) => report_error(3, message)
    }
  }

  0
}
