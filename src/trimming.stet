// The pitch to trim to. A maker plays the tube against a tuner while cutting it down, before any
// new hole is drilled.
import ./flute { Flute, Hole, Note }
import ./layout
import ./lengths
import ./tuner { Solver, Tuner, pitch_of }

// What the cut tube sounds, and whether it has drilled holes to cover while it's played.
pub data Trim { hertz: F64, has_holes: Bool }

// There's none if the chart has no all-closed note, or if that note's resonance isn't found.
pub fn predict(design: Flute, tube: Flute, solver: Solver) -> Trim? {
  proved require lengths.is_usable(design, tube.foot()), lengths.is_made_from(tube, design)
  claim identical(result, reference_trim(design, tube))

  trimmed = try as_trimmed(design, tube)
  prove every centers: List<Int> {
    if layout.fits_along(design, tube.foot(), centers) {
      layout.are_drilled_apart(trimmed.holes, design.gap)
    }
  } by {
    layout.drilled_holes_stay_apart(design.holes, design.gap)
  }

  hertz = try Tuner(trimmed, solver).frequencies(drilled_centers(trimmed))[0]
  Trim { hertz, has_holes: not trimmed.holes.is_empty() }
}

// What `predict` should give. No solver comes into it.
pub spec fn reference_trim(design: Flute, tube: Flute) -> Trim? {
  trimmed = try as_trimmed(design, tube)
  hertz = try pitch_of(trimmed, drilled_centers(trimmed), trimmed.notes[0])
  Trim { hertz, has_holes: trimmed.holes.size > 0 }
}

// The cut tube as it's played while it's trimmed. It has just the holes that are already drilled,
// and the first of the notes that has none open.
fn as_trimmed(design: Flute, tube: Flute) -> Flute? {
  claim (result is none) == design.notes.all(note => note.is_open.has(true))
  claim if result is some(trimmed) {
    identical(trimmed, Flute { ..tube, holes: trimmed.holes, notes: trimmed.notes })
      and not trimmed.notes[0].is_open.has(true)
      and every hole: Hole {
        trimmed.holes.has(hole) == (design.holes.has(hole) and hole.earliest == hole.latest)
      }
  }

  closed = try design.notes.first_where(note => not note.is_open.has(true))
  holes = design.holes.filter(hole => hole.is_drilled())
  Flute { ..tube, holes, notes: [Note { ..closed, is_open: List.filled(holes.size, false) }] }
}

fn drilled_centers(trimmed: Flute) -> List<Int> { trimmed.holes.map(hole => Int(hole.earliest)) }
