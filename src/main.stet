// garage [--spaces | --usual USUAL [--keep-signs]] [FILE]
//
// This is the only module that reads or prints.
import cli
import io
import system
import ./closure
import ./drawing { Drawing }
import ./report
import ./roads { Garage }
import ./survey
import ./work_order

// Checks a drawing of a one-way parking garage, and says what its exit signs should read.
//
// Begin each level with a line such as "Level 1", and draw it with these:
//   > < ^ v   one-way lane       +         junction
//   I         entrance           O         exit
//   P         parking space      N E S W   space that's open on that side
//   X         barrier in a lane  # .       wall, closed space, or nothing
//   a-z 0-9   end of a ramp (not v), matched by the same symbol on another level
//
// Exits with 0 if all is well, 1 if it lists problems, 2 if the drawing can't be read,
// or 3 if the report can't be written.
//
// With --usual, FILE is the same garage with X over what's closed, or # over a closed space,
// and a work order replaces the report. It exits with 1 if there's an entrance to shut or the
// usual drawing has problems, and with 2 if the drawings differ in any other way.
data Options {
  file: cli.FileOrDash?,  // the drawing, or standard input if it's left out
  spaces: Bool,           // also list every space, with the side that opens onto its lane
  usual: cli.File?,       // the everyday drawing, to get a work order for what FILE closes
  keep_signs: Bool,       // with --usual, leave a sign alone if it still leads to a way out
}

Options is cli.Cli { file as "FILE", usual as "--usual USUAL" }

const problems_found_code: u8 = 1
const bad_input_code: u8 = 2
const lost_output_code: u8 = 3

fn complain(exit_code: u8, message: Str) -> u8 {
  io.report(exit_code, "garage: {system.unquoted_line(message)}")
}

fn refuse(message: Str) -> u8 { complain(bad_input_code, message) }

// Returns `exit_code`, unless the text can't be written.
fn print(text: Str, exit_code: u8) -> u8 {
  io.with_stdout(add => add(text)) catch e {
    return complain(lost_output_code, "the report is incomplete: {e}")
  }

  exit_code
}

fn main() -> u8 {
  // Once the command line is accepted, nothing passes for a result unless it was surveyed.
  claim cli.read failed _ or result == 2 or survey.of called

  // The output and the exit code are those of the one job that was done.
  claim check_drawing.calls.size + plan_closure.calls.size + print_help.calls.size <= 1
  claim never uses Stdout except [cli.read, cli.report, check_drawing, plan_closure, print_help]
  claim every check_drawing(_, _) returned exit_code { result == exit_code }
  claim every plan_closure(_, _, _) returned exit_code { result == exit_code }
  claim every print_help(_) returned exit_code { result == exit_code }
  claim before print_help(_) { cli.read failed _ }

  // All output goes through `print`, and gives 3 if it's lost. The library prints none by itself.
  claim (result == 3) == io.with_stdout failed _
  claim never uses Stdout except [cli.read, cli.report, print]
  claim Console.print never called
  claim Console.line never called

  // Signs are kept just if the command line asks for that.
  claim before plan_closure(_, _, keeps_signs) {
    last cli.read<Options> returned given and keeps_signs == given.keep_signs
  }

  options = cli.read<Options>("garage", prints_help: false) catch e {
    return if e.reason is :help { print_help(e.help) } else { cli.report(e) }
  }

  if options.keep_signs and options.usual is none {
    return cli.report(cli.invalid("garage", "--keep-signs can only be used with --usual"))
  }

  usual = options.usual else return check_drawing(options.file?.path(), options.spaces)
  if options.spaces {
    return cli.report(cli.invalid("garage", "--spaces can't be used with --usual"))
  }

  plan_closure(usual.path(), options.file?.path(), options.keep_signs)
}

fn print_help(lines: [LogLine]) -> u8 { print(lines.map(line => "{line}\n").join(""), 0) }

type Unreadable { message: Text }

// With two drawings, a mistake has to say which one it's in, and `names_file` asks for that.
fn read_drawing(file: Path?, names_file: Bool) -> Drawing {
  claim if succeeds {
    last drawing.parse returned parsed and identical(result, parsed)
  }

  input = io.reader_or_stdin(file).read_all() catch e { fail Unreadable { message: "{e}" } }
  drawing.parse(input) catch mistake {
    if not names_file { fail Unreadable { message: mistake.message() } }
    name = if file is some(path) { "\"{path}\"" } else { "standard input" }
    fail Unreadable { message: "{name}: {mistake.message()}" }
  }
}

fn check_drawing(file: Path?, lists_spaces: Bool) -> u8 {
  // A drawing that's read is surveyed just as it was drawn. One that isn't gives 2.
  claim after drawing.parse(_) returned _ { survey.of called }
  claim before survey.of(surveyed) {
    last drawing.parse returned drawn
      and identical(surveyed.plan, drawn)
      and surveyed.closed.is_empty()
  }

  claim if drawing.parse failed _ { result == 2 }

  // Unless output is lost, the survey's report is printed, and the code says if it's all clear.
  claim (result == 3) == io.with_stdout failed _
  claim every survey.of(surveyed) returned findings {
    result == 3
      or (result == (if findings.is_all_clear() { 0 } else { 1 })
        and io.printed() is some(output)
        and output.starts_with(report.write(surveyed.plan, findings)))
  }

  plan = read_drawing(file, names_file: false) catch e { return refuse(e.message) }
  garage = Garage(plan)
  found = survey.of(garage)
  var text = report.write(garage.plan, found)
  if lists_spaces { text += report.list_spaces(garage.plan, found) }
  print(text, if found.is_all_clear() { 0 } else { problems_found_code })
}

fn plan_closure(usual_file: Path, file: Path?, keeps_signs: Bool) -> u8 {
  // Drawings that can't be read or don't match give 2, and no output.
  claim (result == 2) == (read_drawing failed _ or closure.closed_squares failed _)
  claim if result == 2 { io.with_stdout never called }

  // Unless output is lost, the usual drawing's report is printed if it has problems. Otherwise the
  // order is, and the code says if there's an entrance to shut.
  claim (result == 3) == io.with_stdout failed _
  claim every closure.closed_squares(everyday, changed) returned squares {
    findings = survey.of(Garage(everyday))
    result == 3
      or if findings.is_all_clear() {
        closed_garage = Garage(everyday).with_closed(squares)
        in_full = work_order.of(closed_garage, findings)
        to_do = if keeps_signs {
          work_order.keep_signs(closed_garage, findings, in_full)
        } else {
          in_full
        }

        io.printed() == report.write_order(everyday, changed, findings.spaces.size, to_do).bytes
          and result == if to_do.entrances_to_shut.is_empty() { 0 } else { 1 }
      } else {
        io.printed() == report.write(everyday, findings).bytes and result == 1
      }
  }

  // The drawings that are compared are the two that were read, the right way round.
  claim before closure.closed_squares(everyday, changed) {
    any read_drawing(path) returned first { path == usual_file and identical(everyday, first) }
      and last read_drawing(file) returned second
      and identical(changed, second)
  }

  // Each stage is run just if its answer is needed.
  claim survey.of called == closure.closed_squares returned _
  claim after survey.of(_) returned findings { findings.is_all_clear() == work_order.of called }
  claim work_order.keep_signs called == (keeps_signs and work_order.of called)

  usual = read_drawing(usual_file, names_file: true) catch e { return refuse(e.message) }
  drawn = read_drawing(file, names_file: true) catch e { return refuse(e.message) }
  closed = closure.closed_squares(usual, drawn) catch mismatch {
    return refuse(mismatch.message(drawn))
  }

  garage = Garage(usual)
  found = survey.of(garage)
  if not found.is_all_clear() {
    exit_code = print(report.write(garage.plan, found), problems_found_code)
    return complain(exit_code, "the usual drawing has problems, so mend it first")
  }

  during = garage.with_closed(closed)
  whole = work_order.of(during, found)
  order = if keeps_signs { work_order.keep_signs(during, found, whole) } else { whole }
  text = report.write_order(garage.plan, drawn, found.spaces.size, order)
  print(text, if order.entrances_to_shut.is_empty() { 0 } else { problems_found_code })
}
