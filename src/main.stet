// garage [--spaces] [FILE]
//
// This is the only module that reads or prints.
import cli
import io
import system
import ./drawing
import ./report
import ./roads { Garage }
import ./survey

// Checks a drawing of a one-way parking garage, and says what its exit signs should read.
//
// Begin each level with a line such as "Level 1", and draw it with these:
//   > < ^ v   one-way lane       +         junction
//   I         entrance           O         exit
//   P         parking space      N E S W   space that's open on that side
//   X         barrier in a lane  # .       wall, closed space, or nothing
//   a-z 0-9   end of a ramp (not v), matched by the same symbol on another level
//
// Exits with 0 if all is well, 1 if it lists problems, 2 if the drawing can't be read,
// or 3 if the report can't be written.
data Options {
  file: cli.FileOrDash?,  // the drawing, or standard input if it's left out
  spaces: Bool,           // also list every space, with the side that opens onto its lane
}

Options is cli.Cli { file as "FILE" }

const problems_found_code: u8 = 1
const bad_input_code: u8 = 2
const lost_output_code: u8 = 3

fn complain(exit_code: u8, message: Str) -> u8 {
  io.report(exit_code, "garage: {system.unquoted_line(message)}")
}

fn main() -> u8 {
  // A drawing that's read is surveyed just as it was drawn. One that isn't gives 2.
  claim after drawing.parse(_) returned _ { survey.of called }
  claim before survey.of(surveyed) {
    last drawing.parse returned drawn
      and identical(surveyed.plan, drawn)
      and surveyed.closed.is_empty()
  }

  claim if drawing.parse failed _ { result == 2 }

  // Once the command line is accepted, nothing passes for a result unless it was surveyed.
  claim cli.read failed _ or result == 2 or survey.of called

  // Unless output is lost, the survey's report is printed, and the code says if it's all clear.
  claim (result == 3) == io.with_stdout failed _
  claim every survey.of(surveyed) returned findings {
    result == 3
      or (result == (if findings.is_all_clear() { 0 } else { 1 })
        and io.printed() is some(output)
        and output.starts_with(report.write(surveyed.plan, findings)))
  }

  options = cli.read<Options>("garage") catch e { return cli.report(e) }
  input = io.reader_or_stdin(options.file?.path()).read_all() catch e {
    return complain(bad_input_code, "{e}")
  }

  plan = drawing.parse(input) catch mistake { return complain(bad_input_code, mistake.message()) }
  garage = Garage(plan)
  found = survey.of(garage)
  var text = report.write(garage.plan, found)
  if options.spaces { text += report.list_spaces(garage.plan, found) }
  io.with_stdout(add => add(text)) catch e {
    return complain(lost_output_code, "the report is incomplete: {e}")
  }

  if found.is_all_clear() { 0 } else { problems_found_code }
}
