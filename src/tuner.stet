// Predicts how one flute sounds, wherever its holes are put.
import cpu/simd512
import ./acoustics { Air, Fingering, Tube }
import ./flute { Flute, Note }
import ./lanes
import ./layout { is_drillable }
import ./pitch
import ./plain
import ./reference { Problem, is_table, root_in_table }
import ./route { nudge, with_nudge }
import ./secant { Scratch }

pub type Solver = lanes | plain

const cents_width = 16

pub type Tuner {
  pub readonly design: read Flute,
  pub readonly air: Air,
  fingerings: List<Fingering>,
  solver: Solver,
  in_lanes: lanes.Model,
  intended: List<F64>,  // The pitch for each place in a table of errors.
}
  claim identical(@air, Air.inside(@design)) and identical(@fingerings, fingerings_of(@design))
  claim identical(@in_lanes.design, @design)
    and identical(@in_lanes.fingerings[..], @fingerings[..])
  claim every i, hertz in @intended {
    identical(hertz, F64(@design.notes[i % @design.notes.size].pitch))
  }

spec fn fingerings_of(design: Flute) -> List<Fingering> {
  acoustics.fingerings(design, Air.inside(design))
}

// The plain version's pitch for a note. No solver, memo or scratch space comes into it.
pub spec fn pitch_of(design: Flute, centers: [Int], note: Note) -> F64? {
  air = Air.inside(design)
  root = Problem.at(design, centers, note.is_open).root(air.wavenumber(note.pitch))
  if root.is_nan() { none } else { air.frequency(root) }
}

spec fn error_in_table(design: Flute, centers: [Int], i: Int) -> F64 {
  if i < 0 { return F64.nan() }
  root = root_in_table(design, centers, fingerings_of(design), i)
  pitch.cents(Air.inside(design).frequency(root), design.notes[i % design.notes.size].pitch)
}

// The same for the first `size` places of a table of errors.
pub spec fn errors_of(design: Flute, centers: [Int], size: Int) -> [F64] {
  opaque

  decreases size
  claim result.size == max(size, 0)
  claim every i, error in result { identical(error, error_in_table(design, centers, i)) }

  if size <= 0 { return [] }
  errors_of(design, centers, size - 1) + [error_in_table(design, centers, size - 1)]
}

pub fn Tuner.new(design: Flute, solver: Solver) -> Tuner {
  claim identical(result.design, design)

  air = Air.inside(design)
  fingerings = acoustics.fingerings(design, air)
  in_lanes = lanes.Model(design, fingerings)
  notes = design.notes
  intended =
    List.filled_by((1 + design.holes.size) * notes.size, i => F64(notes[i % notes.size].pitch))
  Tuner { design, air, fingerings, solver, in_lanes, intended }
}

// The frequency of each note in the chart, or none where its resonance wasn't found.
pub fn Tuner.frequencies(self, centers: [Int]) -> List<F64?> {
  claim if is_drillable(@design, centers) {
    result.size == @design.notes.size
      and every i, note in @design.notes { identical(result[i], pitch_of(@design, centers, note)) }
  }

  wavenumbers = match @solver {
    :lanes => lanes.resonances(@design, centers, @fingerings)
    :plain => plain.resonances(Tube(@design, centers), @fingerings)
  }

  wavenumbers.map(found => found.map(k => @air.frequency(k)))
}

// A table with each note's error in cents, or NaN where its resonance wasn't found. Its first line
// is for `centers`. With nudges, there's then a line for each hole, where that one is nudged.
pub fn Tuner.errors(self, edit scratch: Scratch, centers: [Int], with_nudges: Bool) -> List<F64> {
  proved require is_drillable(@design, centers)
  claim result.size == (if with_nudges { 1 + centers.size } else { 1 }) * @design.notes.size
  claim identical(result[..], errors_of(@design, centers, result.size))

  wavenumbers = match @solver {
    :lanes => @in_lanes.wavenumbers(edit scratch, centers, with_nudges)
    :plain => @plain_wavenumbers(centers, with_nudges)
  }

  in_cents(@air, wavenumbers, @intended[..wavenumbers.size])
}

simd fn in_cents(air: Air, wavenumbers: [F32], intended: [F64]) -> List<F64> {
  require intended.size == wavenumbers.size
  claim result.size == wavenumbers.size
  claim every i, error in result {
    identical(error, pitch.cents(air.frequency(wavenumbers[i]), intended[i]))
  }

  simd512.enable()
  var errors = List.filled(wavenumbers.size, 0.0)
  if errors.size < cents_width {
    for i, edit error in errors {
      error = pitch.cents(air.frequency(wavenumbers[i]), intended[i])
    }

    return errors
  }

  for row in 0..errors.size.ceil_div(cents_width) {
    // The last row may overlap the one before it.
    at = min(row * cents_width, errors.size - cents_width)
    for lane in 0..cents_width {
      invariant every i in 0..at + lane {
        identical(errors[i], pitch.cents(air.frequency(wavenumbers[i]), intended[i]))
      }

      errors[at + lane] = pitch.cents(air.frequency(wavenumbers[at + lane]), intended[at + lane])
    }
  }

  errors
}

fn Tuner.plain_wavenumbers(self, centers: [Int], with_nudges: Bool) -> List<F32> {
  proved require lanes.has_room_to_nudge(@design, centers)
  claim is_table(result, @design, centers, @fingerings, with_nudges)

  var found = List<F32>()
  for line in 0..if with_nudges { 1 + centers.size } else { 1 } {
    invariant every i, root in found {
      identical(root, root_in_table(@design, centers, @fingerings, i))
    }

    var moved = copy centers
    if line > 0 { moved[line - 1] += nudge }
    for note, k in plain.resonances(Tube(@design, moved), @fingerings) {
      invariant found.size == line * @fingerings.size + note

      proof reference.place_in_table(@design, centers, @fingerings, line, note)
      found.push(k else F32.nan())
    }
  }

  found
}
