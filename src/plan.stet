// Makes a drilling plan.
import ./acoustics { Air }
import ./cutting { Choice }
import ./descent { cost_at }
import ./flute { Flute, Length, Note }
import ./guess
import ./layout
import ./lengths
import ./mark
import ./reference { Problem }
import ./search
import ./tuner { Solver, Tuner, pitch_of }

pub const default_rounds = 32

pub data Plan {
  tube: Flute,  // What's to be drilled, with the quarter mark in its holes' ranges.
  centers: List<Int>,
  frequencies: List<F64?>,  // For each note, or none if its resonance wasn't found.
  undrilled: F64?,          // The first all-closed note, on the tube with no finger holes.
}

// Whether the secant steps settled on this pitch, within half an octave of the note's wavenumber.
spec fn is_settled(design: Flute, centers: [Int], note: Note, hertz: F64) -> Bool {
  air = Air.inside(design)
  target = air.wavenumber(note.pitch)
  any root: F32 {
    identical(hertz, air.frequency(root))
      and Problem.at(design, centers, note.is_open).settles_at(root)
      and target / 1.4142135 <= root <= target * 1.4142135
  }
}

pub fn make(design: Flute, solver: Solver, rounds: Size) -> Plan {
  claim if succeeds { mark.allows(design, result.tube.foot(), result.centers) }
  claim if succeeds { layout.is_drillable(result.tube, result.centers) }
  claim if succeeds { result.frequencies.size == design.notes.size }

  // Whichever solver is used, each pitch is the plain version's for the very tube and positions in
  // the plan.
  claim if succeeds {
    every i, note in design.notes {
      identical(result.frequencies[i], pitch_of(result.tube, result.centers, note))
    }
  }

  claim if succeeds {
    every i, note in design.notes {
      if result.frequencies[i] is some(hertz) {
        is_settled(result.tube, result.centers, note, hertz)
      }
    }
  }

  claim if fails { not layout.has_room(design) }

  Choice { length, centers, .. } = choose(design, solver, rounds)
  tube = lengths.tube(design, length)
  prove every note in design.notes {
    if pitch_of(tube, centers, note) is some(hertz) { is_settled(tube, centers, note, hertz) }
  } by {
    reference.roots_have_settled(
      Problem.at(tube, centers, note.is_open),
      Air.inside(tube).wavenumber(note.pitch),
    )
  }

  frequencies = Tuner(tube, solver).frequencies(centers)
  Plan { tube, centers, frequencies, undrilled: undrilled_pitch(tube, solver) }
}

// A cut can't be undone, so a shorter tube has to beat the plan that the longest would get alone.
fn choose(design: Flute, solver: Solver, rounds: Size) -> Choice {
  usable = lengths.usable(design)
  longest = choose_at(design, usable.longest, solver, rounds)
  if usable.shortest == usable.longest { return longest }
  cutting.better_of(longest, cutting.best_choice(design, usable, solver, rounds))
}

fn choose_at(design: Flute, length: Length, solver: Solver, rounds: Size) -> Choice {
  // The search's shortcuts never change the positions.
  claim if succeeds {
    cut = lengths.tube(design, length)
    result.centers == search.plain_centers(cut, first_layout(cut), rounds)
  }

  tube = lengths.tube(design, length)
  tuner = Tuner(tube, solver)
  centers = layout.fit(tube, search.best_centers(tuner, first_layout(tube), rounds))
  Choice { length, centers, cost: descent.cost_of_layout(tuner, centers) }
}

fn undrilled_pitch(tube: Flute, solver: Solver) -> F64? {
  closed = try tube.notes.first_where(note => not note.is_open.has(true))
  bare = Flute { ..tube, holes: [], notes: [Note { ..closed, is_open: [] }] }
  Tuner(bare, solver).frequencies([])[0]
}

fn first_layout(design: Flute) -> List<Int> {
  layout.fit(design, guess.centers(design, Air.inside(design)))
}

// `--plain` gives the same plan, to the last bit of every pitch.
pub proof fn solvers_agree(design: Flute, rounds: Size) {
  claim if make(design, :lanes, rounds) returns fast and make(design, :plain, rounds) returns slow {
    identical(fast, slow)
  }
}

// A higher `--rounds` gives the same positions, or ones that are better in tune.
pub proof fn searching_longer_never_hurts(design: Flute, solver: Solver, fewer: Size, more: Size) {
  require fewer <= more
  claim if make(design, solver, fewer) returns early and make(design, solver, more) returns late {
    late.centers == early.centers
      or cost_at(late.tube, late.centers) < cost_at(early.tube, early.centers)
  } by {
    search.more_rounds_never_hurt(mark.apply(design), first_layout(mark.apply(design)), fewer, more)
  }
}
