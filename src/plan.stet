// Makes a drilling plan. Nothing that's claimed here depends on how the search goes.
import ./flute { Flute }
import ./guess
import ./layout
import ./search
import ./tuner { Solver, Tuner }

pub const default_rounds = 32

pub data Plan {
  centers: List<Int>,
  frequencies: List<F64?>,  // For each note, or none if its resonance wasn't found.
}

pub fn make(design: Flute, solver: Solver, rounds: Size) -> Plan {
  claim if succeeds { layout.is_drillable(design, result.centers) }
  claim if succeeds { result.frequencies.size == design.notes.size }
  claim if succeeds {
    identical(result.frequencies, Tuner(design, solver).frequencies(result.centers))
  }

  claim if fails {
    every centers: List<Int> { not layout.is_drillable(design, centers) }
  }

  tuner = Tuner(design, solver)
  first = layout.fit(design, guess.centers(design, tuner.air))
  best = search.best_centers(tuner, first, rounds) catch _ {
    panic("`fit` only fails if no layout fits, and the first one did")
  }

  centers = layout.fit(design, best)
  Plan { centers, frequencies: tuner.frequencies(centers) }
}
