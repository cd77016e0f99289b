// bridle [FILE]
//
// Reads a rig file, prints the cut sheet, and says on standard error why any bridle was refused.
import cli
import io
import system
import ./rig_file
import ./sheet
import ./show

// Prints a cut sheet for the bridles in FILE, or in standard input. The lines are like these, in
// whole millimeters and kilograms, with z up:
//
//     tolerance MM
//     apex-tolerance MM  (optional)
//     stock NAME length MM count N rating KG
//     beam NAME at X Y Z [rating KG]
//     beam NAME from X Y Z to X Y Z [rating KG]
//     beam NAME on BEAM at MM  (a spot, MM from a straight beam's first end)
//     bridle NAME at X Y Z load KG from BEAM [BEAM [BEAM]]
data Options { file: cli.FileOrDash? }

Options is cli.Cli { file as "FILE" }

const some_refused: u8 = 1
const bad_input: u8 = 2
const output_lost: u8 = 3

// Prints the message on standard error, with any control characters escaped, and returns the code.
fn report(exit_code: u8, message: Str) -> u8 {
  io.report(exit_code, "bridle: {system.unquoted_line(message)}")
}

fn read_input(file: cli.FileOrDash?) -> List<u8> { io.reader_or_stdin(file?.path()).read_all() }

fn main() -> u8 {
  // Apart from --help, all that goes to standard output is one sheet, of the rig that was read.
  claim never uses Stdout except [io.write_stdout, cli.read, cli.report]
  claim io.write_stdout.calls.size <= 1
  claim before io.write_stdout(text) {
    last rig_file.parse(_) returned parsed
      and text == sheet.cut_sheet(parsed, show.plan_show(parsed)).bytes
  }

  options = cli.read<Options>("bridle") catch e { return cli.report(e) }
  input = read_input(options.file) catch e { return report(bad_input, "{e}") }
  rig = rig_file.parse(input) catch e {
    return report(
      bad_input,
      if e.line is some(line) { "line {line}: {e.message}" } else { e.message },
    )
  }

  planned = show.plan_show(rig)
  var exit_code: u8 = 0
  io.write_stdout(sheet.cut_sheet(rig, planned)) catch e {
    return report(output_lost, "the cut sheet is incomplete: {e}")
  }

  // These come last, so that a long sheet can't scroll them off the screen.
  for at, outcome in planned.outcomes {
    :refused(refusal) = outcome else continue
    bridle = rig.bridles[at]
    exit_code = report(some_refused, "{bridle.name} is refused: {refusal.message(bridle.spots)}")
  }

  exit_code
}
