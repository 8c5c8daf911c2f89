// Predicts how one flute sounds, wherever its holes are put.
import ./acoustics { Air, Fingering, Tube }
import ./flute { Flute }
import ./lanes
import ./pitch
import ./plain
import ./route { nudge }

pub type Solver = lanes | plain

pub type Tuner {
  pub readonly design: read Flute,
  pub readonly air: Air,
  fingerings: List<Fingering>,
  solver: Solver,
  in_lanes: lanes.Solver,
}

pub fn Tuner.new(design: Flute, solver: Solver) -> Tuner {
  air = Air.inside(design)
  fingerings = acoustics.fingerings(design, air)
  Tuner { design, air, fingerings, solver, in_lanes: lanes.Solver(design, fingerings) }
}

// The frequency of each note in the chart, or none where its resonance wasn't found.
pub fn Tuner.frequencies(self, centers: [Int]) -> List<F64?> {
  wavenumbers = match @solver {
    :lanes => lanes.resonances(@design, centers, @fingerings)
    :plain => plain.resonances(Tube(@design, centers), @fingerings)
  }

  wavenumbers.map(found => found.map(k => @air.frequency(k)))
}

// A table with each note's error in cents, or NaN where its resonance wasn't found. Its first line
// is for `centers`. With nudges, there's then a line for each hole, where that one is nudged.
pub fn Tuner.errors(self, centers: [Int], with_nudges: Bool) -> List<F64> {
  wavenumbers = match @solver {
    :lanes => @in_lanes.wavenumbers(centers, with_nudges)
    :plain => @plain_wavenumbers(centers, with_nudges)
  }

  var errors = List<F64>()
  errors.reserve(wavenumbers.size)
  for line in wavenumbers.chunks(@fingerings.size) {
    for i, k in line {
      errors.push(pitch.cents(@air.frequency(k), @design.notes[i].pitch))
    }
  }

  errors
}

fn Tuner.plain_wavenumbers(self, centers: [Int], with_nudges: Bool) -> List<F32> {
  var found = List<F32>()
  for line in 0..=if with_nudges { centers.size } else { 0 } {
    var moved = copy centers
    if line > 0 { moved[line - 1] += nudge }
    for k in plain.resonances(Tube(@design, moved), @fingerings) { found.push(k else F32.nan()) }
  }

  found
}
