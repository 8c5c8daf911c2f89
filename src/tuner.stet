// Predicts how one flute sounds, wherever its holes are put.
import ./acoustics { Air, Fingering, Tube }
import ./flute { Flute }
import ./lanes
import ./plain

pub type Solver = lanes | plain

pub type Tuner {
  pub readonly design: read Flute,
  pub readonly air: Air,
  fingerings: List<Fingering>,
  solver: Solver,
}

pub fn Tuner.new(design: Flute, solver: Solver) -> Tuner {
  air = Air.inside(design)
  Tuner { design, air, fingerings: acoustics.fingerings(design, air), solver }
}

// The frequency of each note in the chart, or none where its resonance wasn't found.
pub fn Tuner.frequencies(self, centers: [Int]) -> List<F64?> {
  tube = Tube(@design, centers)
  wavenumbers = match @solver {
    :lanes => lanes.resonances(tube, @fingerings)
    :plain => plain.resonances(tube, @fingerings)
  }

  wavenumbers.map(found => found.map(k => @air.frequency(k)))
}
