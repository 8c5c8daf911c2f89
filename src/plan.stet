// Makes a drilling plan.
import ./acoustics { Air }
import ./cutting
import ./descent { cost_at }
import ./flute { Cut, Flute, Length, Note }
import ./layout
import ./lengths
import ./mark
import ./reference { Problem }
import ./ruler
import ./trimming { Trim }
import ./tuner { Solver, Tuner, pitch_of }

pub const default_rounds = 32

// A layout, and how it sounds.
pub data Prediction {
  centers: List<Int>,
  frequencies: List<F64?>,  // For each note, or none if its resonance wasn't found.
}

fn Prediction.is_sized_for(self, tube: Flute) -> Bool {
  @centers.size == tube.holes.size and @frequencies.size == tube.notes.size
}

pub data Plan {
  tube: Flute,            // The cut tube, with the quarter mark in its holes' ranges.
  rounded: Prediction,    // What's to be drilled.
  unrounded: Prediction,  // What the search found, before the ruler moved the holes.
  trim: Trim?,
} where rounded.is_sized_for(tube), unrounded.is_sized_for(tube)

pub fn make(design: Flute, solver: Solver, rounds: Size) -> Plan {
  claim if fails { not layout.has_room(design) }

  // These follow the steps below, and each is spelled out after this function.
  claim if succeeds { result.has_chosen(design, rounds) }
  claim if succeeds { result.is_allowed(design) }
  claim if succeeds { result.keeps_to_ruler(design) }
  claim if succeeds {
    result.unrounded.is_right(result.tube) and result.rounded.is_right(result.tube)
  }

  claim if succeeds {
    identical(result.trim, trimming.reference_trim(design, result.tube))
  }

  choice = cutting.choose(design, solver, rounds)
  tube = lengths.tube(design, choice.length)
  centers = ruler.round(tube, design.ruler, choice.centers)

  tuner = Tuner(tube, solver)
  unrounded = predict(tuner, choice.centers)
  rounded = if centers == choice.centers { unrounded } else { predict(tuner, centers) }
  Plan { tube, rounded, unrounded, trim: trimming.predict(design, tube, solver) }
}

fn predict(tuner: Tuner, centers: [Int]) -> Prediction {
  spec tube = tuner.design
  proved require layout.is_drillable(tube, centers)
  claim result.centers == centers and result.is_right(tube)

  prove every note in tube.notes {
    if pitch_of(tube, centers, note) is some(hertz) { is_settled(tube, centers, note, hertz) }
  } by {
    reference.roots_have_settled(
      Problem.at(tube, centers, note.is_open),
      Air.inside(tube).wavenumber(note.pitch),
    )
  }

  Prediction { centers, frequencies: tuner.frequencies(centers) }
}

// Whether the length and the positions are the reference search's, so that no shortcut has changed
// them. With no ruler, nothing overrules the best that it finds.
spec fn Plan.has_chosen(self, design: Flute, rounds: Size) -> Bool {
  cutting.reference_choice(design, rounds) is some(choice)
    and identical(lengths.try_tube(design, choice.length), some(@tube))
    and @unrounded.centers == choice.centers
    and identical(@unrounded_cost(), choice.cost)
    and identical(cutting.reference_rounding(design, choice), some(@rounded.centers))
    and if design.ruler == flute.finest_step {
      identical(cutting.reference_search(design, rounds), some(choice))
    }
}

// Whether the tube is cut from the design's blank, and the holes fit on it and keep to the mark.
spec fn Plan.is_allowed(self, design: Flute) -> Bool {
  lengths.is_made_from(@tube, design)
    and layout.is_drillable(@tube, @rounded.centers)
    and mark.allows(design, @tube.foot(), @rounded.centers)
}

// Whether each hole has gone to the nearest tick in the range that its maker wrote, if that's
// allowed. In any case, it only moves to a tick beside it, and not at all if it's already drilled
// or there's no ruler.
spec fn Plan.keeps_to_ruler(self, design: Flute) -> Bool {
  (foot, step) = (@tube.foot(), design.ruler)
  (found, planned) = (@unrounded.centers, @rounded.centers)
  takes_nearest = every nearest: List<Int> {
    if ruler.are_nearest(foot, step, design.holes, found, nearest)
        and mark.allows(design, foot, nearest) {
      planned == nearest
    }
  }

  stays_close = every i, hole in design.holes {
    ruler.is_close(foot, step, found[i], planned[i])
      and if hole.earliest == hole.latest { planned[i] == hole.earliest }
  }

  takes_nearest and stays_close and if step == flute.finest_step { planned == found }
}

// Whichever solver is used, each pitch is the plain version's for this very tube and layout.
spec fn Prediction.is_right(self, tube: Flute) -> Bool {
  @frequencies.size == tube.notes.size and every i, note in tube.notes {
    identical(@frequencies[i], pitch_of(tube, @centers, note))
      and if @frequencies[i] is some(hertz) { is_settled(tube, @centers, note, hertz) }
  }
}

// Whether the secant steps settled on this pitch, within half an octave of the note's wavenumber.
spec fn is_settled(design: Flute, centers: [Int], note: Note, hertz: F64) -> Bool {
  air = Air.inside(design)
  target = air.wavenumber(note.pitch)
  any root: F32 {
    identical(hertz, air.frequency(root))
      and Problem.at(design, centers, note.is_open).settles_at(root)
      and target / 1.4142135 <= root <= target * 1.4142135
  }
}

// `--plain` gives the same plan, to the last bit of every pitch.
pub proof fn solvers_agree(design: Flute, rounds: Size) {
  claim if make(design, :lanes, rounds) returns fast and make(design, :plain, rounds) returns slow {
    identical(fast, slow)
  }
}

// The cost of the plan as it would be drilled.
spec fn Plan.cost(self) -> F64 { cost_at(@tube, @rounded.centers) }

// The search goes by this, and takes no account of what a ruler then loses.
spec fn Plan.unrounded_cost(self) -> F64 { cost_at(@tube, @unrounded.centers) }

// A higher `--rounds` gives the same plan, or one that's at least as well in tune before rounding.
// If there's only one length, it's better. With a ruler and a range, the search's better choice may
// be turned down for the longest tube.
pub proof fn searching_longer_never_hurts(design: Flute, solver: Solver, fewer: Size, more: Size) {
  require fewer <= more

  spec has_range = design.lengths().shortest < design.lengths().longest
  claim if make(design, solver, fewer) returns early and make(design, solver, more) returns late {
    (identical(late.tube, early.tube) and late.rounded.centers == early.rounded.centers)
      or late.unrounded_cost() < early.unrounded_cost()
      or (has_range and late.unrounded_cost() == early.unrounded_cost())
      or (has_range
        and design.ruler > flute.finest_step
        and lengths.is_longest_usable(design, late.tube.foot()))
  } by {
    cutting.search_never_gets_worse(design, fewer, more)
    cutting.choice_is_the_best_or_the_longest(design, fewer)
    cutting.choice_is_the_best_or_the_longest(design, more)
  }
}

// As it would be drilled, a shorter tube is better in tune than the plan for the longest length
// that isn't passed over.
pub proof fn only_cuts_for_a_gain(
  design: Flute,
  fixed: Flute,
  longest: Length,
  solver: Solver,
  rounds: Size,
) {
  require lengths.is_longest_usable(design, longest)
  require identical(fixed, Flute { ..design, cut: Cut { shortest: longest, longest } })

  claim if make(design, solver, rounds) returns plan and make(fixed, solver, rounds) returns long {
    plan.tube.foot() == longest or plan.cost() < long.cost()
  } by {
    cutting.choice_is_only_shorter_for_a_gain(design, fixed, longest, rounds)
  }
}
