// A first layout, by the rule of thumb that a tube sounds as if it ended just past its first open
// hole.
import math { pi }
import ./acoustics { Air }
import ./flute { Flute, mm }

// The positions are in order, but they may overlap or be off the tube.
pub fn centers(design: Flute, air: Air) -> List<Int> {
  List.filled_by(design.holes.size, hole => center(design, air, hole)).sorted()
}

fn center(design: Flute, air: Air, hole: Int) -> Int {
  mouth = design.mouth.center
  vented = design.notes.filter(note => note.is_open.find(true) == hole)
  lowest = vented.min_by(note => note.pitch) else {
    // No note says where this hole goes, so it takes its share of the tube's lower half.
    half = (design.length() - mouth) / 2
    return mouth + half + half * hole / design.holes.size
  }

  half_wave = pi / F64(air.wavenumber(lowest.pitch))
  radius = mm(design.holes[hole].diameter) / 2.0
  beyond = acoustics.hole_correction(radius, design.radius_at(mouth), mm(design.wall))

  // The open holes further down help this one to vent, which about halves its correction.
  mouth + flute.from_mm(half_wave - acoustics.mouth_correction(design) - 0.5 * beyond)
}
