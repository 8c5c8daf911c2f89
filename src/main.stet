// The command: reads a flute's design, and prints where to drill its finger holes.
import cli
import io
import system
import ./blame
import ./design as design_file
import ./layout
import ./lengths
import ./mark
import ./plan
import ./report
import ./tuner { Solver }

// Finds the finger hole positions that best tune a flute, and prints a drilling plan.
data Options {
  file: cli.FileOrDash,  // the flute's design, or - for standard input
  rounds: Size = plan.default_rounds,  // how long to search, in rounds of eight fresh starts
  plain: Bool,  // predict one fingering at a time, which is slower and gives the same plan
}

Options is cli.Cli { file as "FILE" }

const exit_note_not_found: u8 = 1
const exit_bad_input: u8 = 2
const exit_output_lost: u8 = 3

fn refuse(message: Str) -> u8 {
  io.report(exit_bad_input, "flute: {system.unquoted_line(message)}")
}

fn main() -> u8 {
  // A plan is printed as it was made, for the design that was read, and with nothing else.
  claim design_file.parse.calls.size <= 1 and plan.make.calls.size <= 1
  claim before design_file.parse(text) {
    any io.Reader.read_all(_, _) returned bytes { text == bytes }
  }

  claim before plan.make(design, _, _) {
    last design_file.parse returned parsed and identical(parsed.design, design)
  }

  claim every plan.make(design, _, _) returned drilling {
    result == exit_output_lost
      or (io.printed() == report.text(design, drilling)
        and result == if drilling.rounded.frequencies.has(none) { exit_note_not_found } else { 0 })
  }

  // Its tube is the design's, cut to a length that the design allows.
  claim every plan.make(design, _, _) returned drilling {
    design.lengths().has(drilling.tube.foot()) and lengths.is_made_from(drilling.tube, design)
  }

  // No hole in it overlaps another, or runs off the ends or the sides of the tube.
  claim every plan.make(design, _, _) returned drilling {
    layout.fits_along(design, drilling.tube.foot(), drilling.rounded.centers)
      and every i, hole in design.holes {
        design.fits_across(hole.diameter, drilling.rounded.centers[i])
      }
  }

  // No hole without an `at` is above the quarter mark, unless no layout at all keeps to the mark.
  claim every plan.make(design, _, _) returned drilling {
    mark.is_kept(design, drilling.tube.foot(), drilling.rounded.centers)
      or not mark.can_be_kept(design)
  }

  // A design that has been read is only refused if `make` finds no room, even without the mark.
  claim not (design_file.parse returned _) or plan.make called

  options = cli.read<Options>("flute") catch e { return cli.report(e) }
  bytes = io.reader_or_stdin(options.file.path()).read_all() catch e { return refuse("{e}") }
  text = bytes.utf8() else return refuse("the design isn't UTF-8 text")
  parsed = design_file.parse(text) catch e { return refuse(e.text()) }

  solver: Solver = if options.plain { :plain } else { :lanes }
  drilling = plan.make(parsed.design, solver, options.rounds) catch e {
    return refuse(blame.explain(parsed, e).text())
  }

  io.with_stdout(add => add(report.text(parsed.design, drilling))) catch e {
    return io.report(exit_output_lost, "flute: the plan is incomplete: {e}")
  }

  if drilling.rounded.frequencies.has(none) { exit_note_not_found } else { 0 }
}
