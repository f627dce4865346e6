// garage [FILE]
//
// This is the only module that reads or prints.
import cli
import io
import system
import ./drawing
import ./report
import ./roads { Garage }
import ./survey

// Checks a drawing of a one-way parking garage.
data Options {
  file: cli.FileOrDash?,  // the drawing, or standard input if it's left out
}

Options is cli.Cli { file as "FILE" }

const problems_found_code: u8 = 1
const bad_input_code: u8 = 2
const lost_output_code: u8 = 3

fn complain(exit_code: u8, message: Str) -> u8 {
  io.report(exit_code, "garage: {system.unquoted_line(message)}")
}

fn main() -> u8 {
  options = cli.read<Options>("garage") catch e { return cli.report(e) }
  input = io.reader_or_stdin(options.file?.path()).read_all() catch e {
    return complain(bad_input_code, "{e}")
  }

  plan = drawing.parse(input) catch mistake { return complain(bad_input_code, mistake.message()) }
  garage = Garage(plan)
  found = survey.of(garage)
  io.with_stdout(add => add(report.write(garage.plan, found))) catch e {
    return complain(lost_output_code, "the report is incomplete: {e}")
  }

  if found.is_all_clear() { 0 } else { problems_found_code }
}
