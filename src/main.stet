// The command: reads a flute's design, and prints where to drill its finger holes.
import cli
import io
import system
import ./design as design_file
import ./plan
import ./report
import ./tuner { Solver }

// Finds the finger hole positions that best tune a flute, and prints a drilling plan.
data Options {
  file: cli.FileOrDash,  // the flute's design, or - for standard input
  rounds: Size = plan.default_rounds,  // how long to search, in rounds of eight fresh starts
  plain: Bool,  // predict one fingering at a time, which is slower and gives the same plan
}

Options is cli.Cli { file as "FILE" }

const exit_note_not_found: u8 = 1
const exit_bad_input: u8 = 2
const exit_output_lost: u8 = 3

fn refuse(message: Str) -> u8 {
  io.report(exit_bad_input, "flute: {system.unquoted_line(message)}")
}

fn main() -> u8 {
  options = cli.read<Options>("flute") catch e { return cli.report(e) }
  bytes = io.reader_or_stdin(options.file.path()).read_all() catch e { return refuse("{e}") }
  text = bytes.utf8() else return refuse("the design isn't UTF-8 text")
  design = design_file.parse(text) catch e {
    return refuse(
      if e.line_number is some(number) { "line {number}: {e.message}" } else { e.message }
    )
  }

  solver: Solver = if options.plain { :plain } else { :lanes }
  drilling = plan.make(design, solver, options.rounds) catch e {
    return refuse("the holes don't fit on the tube: there's no room for hole {e.hole + 1}")
  }

  io.with_stdout(add => add(report.text(design, drilling))) catch e {
    return io.report(exit_output_lost, "flute: the plan is incomplete: {e}")
  }

  if drilling.frequencies.has(none) { exit_note_not_found } else { 0 }
}
