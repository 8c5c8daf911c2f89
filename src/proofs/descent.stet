// The reference descent, which the real one is proved to match. None of this runs. It has no memo,
// and works out every layout afresh from the plain version's pitches. It shares the real one's
// arithmetic for a step.
part of descent

spec fn table_size(design: Flute) -> Int { (1 + design.holes.size) * design.notes.size }

pub spec fn cost_at(design: Flute, centers: [Int]) -> F64 {
  cost_of(errors_of(design, centers, design.notes.size))
}

// A proof knows nothing of a call that may not return, unless its result is optional. Then that's
// none. So the reference descent calls code through these.
fn try_nearest(design: Flute, wanted: [Int]) -> List<Int>? { nearest(design, wanted) }

fn try_equations(errors: [F64], note_count: Size) -> Equations? { equations_of(errors, note_count) }

fn try_step(design: Flute, centers: [Int], equations: Equations, damping: F64) -> List<Int>? {
  moved_by(equations.step(damping, limits(design, centers)), centers)
}

spec fn reference_equations(design: Flute, centers: [Int]) -> Equations? {
  if table_size(design) > Size.max_items() { return none }
  try_equations(errors_of(design, centers, table_size(design)), design.notes.size)
}

// A better layout, and the damping for the iteration after it.
data Move { centers: List<Int>, damping: F64 }

spec fn move_from(design: Flute, centers: [Int], damping: F64, tries_left: Int) -> Move? {
  decreases tries_left
  claim if result is some(move) {
    is_drillable(design, move.centers) and cost_at(design, move.centers) < cost_at(design, centers)
  }

  if tries_left <= 0 or damping > most_damping { return none }
  wanted = try try_step(design, centers, try reference_equations(design, centers), damping)
  if wanted == centers { return none }

  next = try try_nearest(design, wanted)
  if cost_at(design, next) < cost_at(design, centers) {
    return Move { centers: next, damping: max(damping / 5.0, least_damping) }
  }

  move_from(design, centers, damping * 8.0, tries_left - 1)
}

spec fn end_at(design: Flute, centers: [Int]) -> End {
  End { centers, cost: cost_at(design, centers) }
}

spec fn end_from(design: Flute, centers: [Int], iteration: Int, damping: F64) -> End {
  decreases max_iterations - iteration
  claim identical(result.cost, cost_at(design, result.centers))
  claim result.centers == centers
    or (is_drillable(design, result.centers) and result.cost < cost_at(design, centers))

  here = end_at(design, centers)
  if iteration >= max_iterations { return here }
  move = move_from(design, centers, damping, max_tries) else return here
  next = end_at(design, move.centers)
  if here.cost - next.cost < least_gain * here.cost { return next }
  end_from(design, move.centers, iteration + 1, move.damping)
}

// Where a descent from `start` ends.
pub spec fn end_of(design: Flute, start: [Int]) -> End {
  claim identical(result.cost, cost_at(design, result.centers))

  first = try_nearest(design, start) else return end_at(design, start)
  end_from(design, first, 0, first_damping)
}
