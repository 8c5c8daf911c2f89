// Makes a drilling plan.
import ./acoustics { Air }
import ./cutting
import ./descent { cost_at }
import ./flute { Cut, Flute, Length, Note }
import ./layout
import ./lengths
import ./mark
import ./reference { Problem }
import ./ruler
import ./trimming { Trim }
import ./tuner { Solver, Tuner, pitch_of }

pub const default_rounds = 32

// A layout, and how it sounds.
pub data Prediction {
  centers: List<Int>,
  frequencies: List<F64?>,  // For each note, or none if its resonance wasn't found.
}

fn Prediction.is_sized_for(self, tube: Flute) -> Bool {
  @centers.size == tube.holes.size and @frequencies.size == tube.notes.size
}

pub data Plan {
  tube: Flute,            // The cut tube, with the quarter mark in its holes' ranges.
  rounded: Prediction,    // What's to be drilled.
  unrounded: Prediction,  // What the search found, before the ruler moved the holes.
  trim: Trim?,
} where rounded.is_sized_for(tube), unrounded.is_sized_for(tube)

// Whether the secant steps settled on this pitch, within half an octave of the note's wavenumber.
spec fn is_settled(design: Flute, centers: [Int], note: Note, hertz: F64) -> Bool {
  air = Air.inside(design)
  target = air.wavenumber(note.pitch)
  any root: F32 {
    identical(hertz, air.frequency(root))
      and Problem.at(design, centers, note.is_open).settles_at(root)
      and target / 1.4142135 <= root <= target * 1.4142135
  }
}

pub fn make(design: Flute, solver: Solver, rounds: Size) -> Plan {
  claim if succeeds {
    mark.allows(design, result.tube.foot(), result.rounded.centers)
  }

  claim if succeeds { lengths.is_made_from(result.tube, design) }
  claim if succeeds { layout.is_drillable(result.tube, result.rounded.centers) }
  claim if succeeds { result.rounded.frequencies.size == design.notes.size }
  claim if succeeds { result.unrounded.frequencies.size == design.notes.size }

  // The search's shortcuts never change the length or the positions.
  claim if succeeds {
    cutting.reference_choice(design, rounds) is some(choice)
      and identical(lengths.try_tube(design, choice.length), some(result.tube))
      and result.unrounded.centers == choice.centers
      and identical(result.unrounded_cost(), choice.cost)
      and identical(cutting.reference_rounding(design, choice), some(result.rounded.centers))
  }

  // With no ruler, nothing overrules the search.
  claim if succeeds and design.ruler == flute.finest_step {
    identical(cutting.reference_search(design, rounds), cutting.reference_choice(design, rounds))
  }

  // Each hole goes to the nearest tick in the range that its maker wrote, if that's allowed.
  claim every nearest: List<Int> {
    if succeeds
        and ruler.are_nearest(
          result.tube.foot(),
          design.ruler,
          design.holes,
          result.unrounded.centers,
          nearest,
        )
        and mark.allows(design, result.tube.foot(), nearest) {
      result.rounded.centers == nearest
    }
  }

  // In any case, a hole only moves to a tick beside it, and not at all if it's already drilled.
  claim if succeeds {
    every i, hole in design.holes {
      ruler.is_close(
        result.tube.foot(),
        design.ruler,
        result.unrounded.centers[i],
        result.rounded.centers[i],
      ) and if hole.earliest == hole.latest { result.rounded.centers[i] == hole.earliest }
    }
  }

  claim if succeeds and design.ruler == flute.finest_step {
    result.rounded.centers == result.unrounded.centers
  }

  // Whichever solver is used, each pitch is the plain version's for the very tube and positions in
  // the plan.
  claim if succeeds {
    every i, note in design.notes {
      identical(result.rounded.frequencies[i], pitch_of(result.tube, result.rounded.centers, note))
        and identical(
          result.unrounded.frequencies[i],
          pitch_of(result.tube, result.unrounded.centers, note),
        )
    }
  }

  claim if succeeds {
    every i, note in design.notes {
      if result.rounded.frequencies[i] is some(hertz) {
        is_settled(result.tube, result.rounded.centers, note, hertz)
      }
    }
  }

  claim if succeeds {
    identical(result.trim, trimming.reference_trim(design, result.tube))
  }

  claim if fails { not layout.has_room(design) }

  choice = cutting.choose(design, solver, rounds)
  tube = lengths.tube(design, choice.length)
  tuner = Tuner(tube, solver)
  unrounded = predict(tuner, choice.centers)
  centers = ruler.round(tube, design.ruler, choice.centers)
  rounded = if centers == unrounded.centers { unrounded } else { predict(tuner, centers) }
  prove every note in design.notes {
    if pitch_of(tube, centers, note) is some(hertz) { is_settled(tube, centers, note, hertz) }
  } by {
    reference.roots_have_settled(
      Problem.at(tube, centers, note.is_open),
      Air.inside(tube).wavenumber(note.pitch),
    )
  }

  Plan { tube, rounded, unrounded, trim: trimming.predict(design, tube, solver) }
}

fn predict(tuner: Tuner, centers: [Int]) -> Prediction {
  Prediction { centers, frequencies: tuner.frequencies(centers) }
}

// `--plain` gives the same plan, to the last bit of every pitch.
pub proof fn solvers_agree(design: Flute, rounds: Size) {
  claim if make(design, :lanes, rounds) returns fast and make(design, :plain, rounds) returns slow {
    identical(fast, slow)
  }
}

// The cost of the plan as it would be drilled.
spec fn Plan.cost(self) -> F64 { cost_at(@tube, @rounded.centers) }

// The search goes by this, and takes no account of what a ruler then loses.
spec fn Plan.unrounded_cost(self) -> F64 { cost_at(@tube, @unrounded.centers) }

// A higher `--rounds` gives the same plan, or one that's at least as well in tune before rounding.
// If there's only one length, it's better. With a ruler and a range, the search's better choice may
// be turned down for the longest tube.
pub proof fn searching_longer_never_hurts(design: Flute, solver: Solver, fewer: Size, more: Size) {
  require fewer <= more

  spec has_range = design.lengths().shortest < design.lengths().longest
  claim if make(design, solver, fewer) returns early and make(design, solver, more) returns late {
    (identical(late.tube, early.tube) and late.rounded.centers == early.rounded.centers)
      or late.unrounded_cost() < early.unrounded_cost()
      or (has_range and late.unrounded_cost() == early.unrounded_cost())
      or (has_range
        and design.ruler > flute.finest_step
        and lengths.is_longest_usable(design, late.tube.foot()))
  } by {
    cutting.search_never_gets_worse(design, fewer, more)
    cutting.choice_is_the_best_or_the_longest(design, fewer)
    cutting.choice_is_the_best_or_the_longest(design, more)
  }
}

// As it would be drilled, a shorter tube is better in tune than the plan for the longest length
// that isn't passed over.
pub proof fn only_cuts_for_a_gain(
  design: Flute,
  fixed: Flute,
  longest: Length,
  solver: Solver,
  rounds: Size,
) {
  require lengths.is_longest_usable(design, longest)
  require identical(fixed, Flute { ..design, cut: Cut { shortest: longest, longest } })

  claim if make(design, solver, rounds) returns plan and make(fixed, solver, rounds) returns long {
    plan.tube.foot() == longest or plan.cost() < long.cost()
  } by {
    cutting.choice_is_only_shorter_for_a_gain(design, fixed, longest, rounds)
  }
}
