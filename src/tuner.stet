// Predicts how one flute sounds, wherever its holes are put.
import ./acoustics { Air, Fingering, Tube }
import ./flute { Flute }
import ./lanes { Batch }
import ./plain
import ./route { Bore, Route }

pub type Solver = lanes | plain

pub type Tuner {
  pub readonly design: read Flute,
  pub readonly air: Air,
  fingerings: List<Fingering>,
  solver: Solver,
  bore: Bore,
  batches: List<Batch>,
}

pub fn Tuner.new(design: Flute, solver: Solver) -> Tuner {
  air = Air.inside(design)
  fingerings = acoustics.fingerings(design, air)
  batches = lanes.batches(fingerings, design.holes.size)
  Tuner { design, air, fingerings, solver, bore: Bore(design), batches }
}

// The frequency of each note in the chart, or none where its resonance wasn't found.
pub fn Tuner.frequencies(self, centers: [Int]) -> List<F64?> {
  wavenumbers = match @solver {
    :lanes => lanes.resonances(@design, centers, @fingerings)
    :plain => plain.resonances(Tube(@design, centers), @fingerings)
  }

  wavenumbers.map(found => found.map(k => @air.frequency(k)))
}

// The same, for the search, which reuses what it can from one layout to the next.
pub fn Tuner.frequencies_again(self, centers: [Int]) -> List<F64?> {
  if @solver is :plain { return @frequencies(centers) }
  wavenumbers = lanes.solve_all(@bore, Route(@design, @bore, centers), @batches)
  wavenumbers.map(found => found.map(k => @air.frequency(k)))
}
