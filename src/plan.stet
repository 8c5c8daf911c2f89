// Makes a drilling plan.
import ./acoustics { Air }
import ./descent { cost_at }
import ./flute { Flute, Note }
import ./guess
import ./layout
import ./lengths
import ./mark
import ./reference { Problem }
import ./search
import ./tuner { Solver, Tuner, pitch_of }

pub const default_rounds = 32

pub data Plan {
  tube: Flute,  // What's to be drilled, with the quarter mark in its holes' ranges.
  centers: List<Int>,
  frequencies: List<F64?>,  // For each note, or none if its resonance wasn't found.
  undrilled: F64?,          // The first all-closed note, on the tube with no finger holes.
}

// Whether the secant steps settled on this pitch, within half an octave of the note's wavenumber.
spec fn is_settled(design: Flute, centers: [Int], note: Note, hertz: F64) -> Bool {
  air = Air.inside(design)
  target = air.wavenumber(note.pitch)
  any root: F32 {
    identical(hertz, air.frequency(root))
      and Problem.at(design, centers, note.is_open).settles_at(root)
      and target / 1.4142135 <= root <= target * 1.4142135
  }
}

pub fn make(design: Flute, solver: Solver, rounds: Size) -> Plan {
  claim if succeeds { mark.allows(design, result.tube.foot(), result.centers) }
  claim if fails { not layout.has_room(design) }

  drill(lengths.tube(design, lengths.usable(design).longest), solver, rounds)
}

fn drill(design: Flute, solver: Solver, rounds: Size) -> Plan {
  claim if succeeds { identical(result.tube, design) }
  claim if succeeds { layout.is_drillable(design, result.centers) }
  claim if succeeds { result.frequencies.size == design.notes.size }

  // The search's shortcuts never change the positions.
  claim if succeeds {
    result.centers == search.plain_centers(design, first_layout(design), rounds)
  }

  // Whichever solver is used, each pitch is the plain version's at the very positions in the plan.
  claim if succeeds {
    every i, note in design.notes {
      identical(result.frequencies[i], pitch_of(design, result.centers, note))
    }
  }

  claim if succeeds {
    every i, note in design.notes {
      if result.frequencies[i] is some(hertz) { is_settled(design, result.centers, note, hertz) }
    }
  }

  claim if fails {
    every centers: List<Int> { not layout.is_drillable(design, centers) }
  }

  tuner = Tuner(design, solver)
  centers = layout.fit(design, search.best_centers(tuner, first_layout(design), rounds))
  prove every note in design.notes {
    if pitch_of(design, centers, note) is some(hertz) { is_settled(design, centers, note, hertz) }
  } by {
    reference.roots_have_settled(
      Problem.at(design, centers, note.is_open),
      Air.inside(design).wavenumber(note.pitch),
    )
  }

  Plan {
    tube: design,
    centers,
    frequencies: tuner.frequencies(centers),
    undrilled: undrilled_pitch(design, solver),
  }
}

fn undrilled_pitch(tube: Flute, solver: Solver) -> F64? {
  closed = try tube.notes.first_where(note => not note.is_open.has(true))
  bare = Flute { ..tube, holes: [], notes: [Note { ..closed, is_open: [] }] }
  Tuner(bare, solver).frequencies([])[0]
}

fn first_layout(design: Flute) -> List<Int> {
  layout.fit(design, guess.centers(design, Air.inside(design)))
}

// `--plain` gives the same plan, to the last bit of every pitch.
pub proof fn solvers_agree(design: Flute, rounds: Size) {
  claim if make(design, :lanes, rounds) returns fast and make(design, :plain, rounds) returns slow {
    identical(fast, slow)
  }
}

// A higher `--rounds` gives the same positions, or ones that are better in tune.
pub proof fn searching_longer_never_hurts(design: Flute, solver: Solver, fewer: Size, more: Size) {
  require fewer <= more
  claim if make(design, solver, fewer) returns early and make(design, solver, more) returns late {
    late.centers == early.centers
      or cost_at(late.tube, late.centers) < cost_at(early.tube, early.centers)
  } by {
    search.more_rounds_never_hurt(mark.apply(design), first_layout(mark.apply(design)), fewer, more)
  }
}
