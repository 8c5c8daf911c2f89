// Predicts how one flute sounds, wherever its holes are put.
import cpu/simd512
import ./acoustics { Air, Fingering, Tube }
import ./flute { Flute }
import ./lanes
import ./layout { is_drillable }
import ./pitch
import ./plain
import ./route { nudge }
import ./secant { Scratch }

pub type Solver = lanes | plain

const cents_width = 16

pub type Tuner {
  pub readonly design: read Flute,
  pub readonly air: Air,
  fingerings: List<Fingering>,
  solver: Solver,
  in_lanes: lanes.Model,
  intended: List<F64>,  // The pitch for each place in a table of errors.
}
  claim identical(@in_lanes.design, @design)

pub fn Tuner.new(design: Flute, solver: Solver) -> Tuner {
  air = Air.inside(design)
  fingerings = acoustics.fingerings(design, air)
  in_lanes = lanes.Model(design, fingerings)
  notes = design.notes
  intended =
    List.filled_by((1 + design.holes.size) * notes.size, i => F64(notes[i % notes.size].pitch))
  Tuner { design, air, fingerings, solver, in_lanes, intended }
}

// The frequency of each note in the chart, or none where its resonance wasn't found.
pub fn Tuner.frequencies(self, centers: [Int]) -> List<F64?> {
  wavenumbers = match @solver {
    :lanes => lanes.resonances(@design, centers, @fingerings)
    :plain => plain.resonances(Tube(@design, centers), @fingerings)
  }

  wavenumbers.map(found => found.map(k => @air.frequency(k)))
}

// A table with each note's error in cents, or NaN where its resonance wasn't found. Its first line
// is for `centers`. With nudges, there's then a line for each hole, where that one is nudged.
pub fn Tuner.errors(self, edit scratch: Scratch, centers: [Int], with_nudges: Bool) -> List<F64> {
  proved require is_drillable(@design, centers)

  wavenumbers = match @solver {
    :lanes => @in_lanes.wavenumbers(edit scratch, centers, with_nudges)
    :plain => @plain_wavenumbers(centers, with_nudges)
  }

  in_cents(@air, wavenumbers, @intended[..wavenumbers.size])
}

simd fn in_cents(air: Air, wavenumbers: [F32], intended: [F64]) -> List<F64> {
  require intended.size == wavenumbers.size

  simd512.enable()
  var errors = List.filled(wavenumbers.size, 0.0)
  if errors.size < cents_width {
    for i, edit error in errors {
      error = pitch.cents(air.frequency(wavenumbers[i]), intended[i])
    }

    return errors
  }

  for start in 0..errors.size by cents_width {
    at = min(start, errors.size - cents_width)  // The last row may overlap the one before it.
    for lane in 0..cents_width {
      errors[at + lane] = pitch.cents(air.frequency(wavenumbers[at + lane]), intended[at + lane])
    }
  }

  errors
}

fn Tuner.plain_wavenumbers(self, centers: [Int], with_nudges: Bool) -> List<F32> {
  var found = List<F32>()
  for line in 0..=if with_nudges { centers.size } else { 0 } {
    var moved = copy centers
    if line > 0 { moved[line - 1] += nudge }
    for k in plain.resonances(Tube(@design, moved), @fingerings) { found.push(k else F32.nan()) }
  }

  found
}
