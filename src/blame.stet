// Tells a maker why the holes don't fit. It goes by the longest tube, and takes no account of the
// quarter mark, which never gets a design refused.
import ./design as design_file { Invalid, Parsed }
import ./flute { Flute }
import ./layout { NoRoom, are_apart, is_on_tube }

// If an `at` is to blame, its line is refused like any other. If not, no one line is at fault, and
// the message can only say where packing the holes from the foot came to a stop.
pub fn explain(parsed: Parsed, failure: NoRoom) -> Invalid {
  if hole_at_fault(parsed.design) is some(hole) {
    message = "the 'at' of hole {hole + 1} leaves no room for the holes to fit on the tube"
    return Invalid { line_number: parsed.hole_line_numbers[hole], message }
  }

  message = "the holes don't fit on the tube: there's no room for hole {failure.hole + 1}"
  Invalid { line_number: none, message }
}

// Whether this layout would fit if only the first `count` holes kept their ranges.
spec fn fits_with_ats(design: Flute, count: Int, centers: [Int]) -> Bool {
  foot = design.lengths().longest
  centers.size == design.holes.size and every i, hole in design.holes {
    is_on_tube(design, foot, if i < count { hole } else { hole.without_at() }, centers[i])
      and every j in 0..i { are_apart(design, centers, j, i) }
  }
}

spec fn can_fit_with_ats(design: Flute, count: Int) -> Bool {
  any centers: List<Int> { fits_with_ats(design, count, centers) }
}

// The first hole, counting from 0, whose `at` leaves no room along with the `at`s before it.
// There's none if the holes fit, or if they wouldn't even with no `at`.
pub fn hole_at_fault(design: Flute) -> Int? {
  spec hole_count = design.holes.size
  claim (result is none)
    == (can_fit_with_ats(design, hole_count) or not can_fit_with_ats(design, 0))
  claim if result is some(hole) {
    0 <= hole < hole_count
      and every count in 0..=hole_count { can_fit_with_ats(design, count) == (count <= hole) }
  }

  // A hole that could go anywhere is never blamed.
  claim if result is some(hole) { design.holes[hole] != design.holes[hole].without_at() }

  var fitting = 0, too_many: Int = design.holes.size
  if packs_with_ats(design, too_many) or not packs_with_ats(design, fitting) { return none }
  while too_many - fitting > 1 {
    invariant 0 <= fitting < too_many <= hole_count
    invariant can_fit_with_ats(design, fitting) and not can_fit_with_ats(design, too_many)

    middle = (fitting + too_many) / 2
    if packs_with_ats(design, middle) { fitting = middle } else { too_many = middle }
  }

  fitting
}

// Whether the holes can be packed onto the tube if only the first `count` keep their ranges.
fn packs_with_ats(design: Flute, count: Int) -> Bool {
  claim result == can_fit_with_ats(design, count)

  holes = List.filled_by(design.holes.size, i => {
    if i < count { design.holes[i] } else { design.holes[i].without_at() }
  })

  tube = Flute { ..design.cut_to(design.lengths().longest), holes }
  prove every centers: List<Int> {
    layout.is_drillable(tube, centers) == fits_with_ats(design, count, centers)
  }

  _ = layout.extremes(tube) catch _ { return false }
  true
}
