// Makes a drilling plan. Nothing that's claimed here depends on how the positions were chosen.
import ./descent
import ./flute { Flute }
import ./guess
import ./layout
import ./tuner { Solver, Tuner }

pub data Plan {
  centers: List<Int>,
  frequencies: List<F64?>,  // For each note, or none if its resonance wasn't found.
}

pub fn make(design: Flute, solver: Solver) -> Plan {
  claim if succeeds { layout.is_drillable(design, result.centers) }
  claim if fails {
    every centers: List<Int> { not layout.is_drillable(design, centers) }
  }

  tuner = Tuner(design, solver)
  best = descent.descend(tuner, guess.centers(design, tuner.air))
  centers = layout.fit(design, best.centers)
  Plan { centers, frequencies: tuner.frequencies(centers) }
}
