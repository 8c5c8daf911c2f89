// Where the holes may go. The search proposes any positions that it likes, and `fit` decides.
must only panic explicitly

import ./flute { Flute, Hole, Length }

// The holes don't fit. Packing them from the foot up left no room for this one, counting from 0.
pub data NoRoom { hole: Int }

// Whether there's at least `gap` of wall from the edge of one hole down to the edge of another.
// Both sides are doubled, so that a radius is a whole number.
spec fn is_clear(upper: Int, upper_size: Int, lower: Int, lower_size: Int, gap: Int) -> Bool {
  2 * upper + upper_size + 2 * gap <= 2 * lower - lower_size
}

// Whether a hole is where the design allows, past the mouth hole and short of the foot.
pub spec fn is_on_tube(design: Flute, foot: Int, hole: Hole, center: Int) -> Bool {
  hole.earliest <= center <= hole.latest
    and is_clear(design.mouth.center, design.mouth.diameter, center, hole.diameter, design.gap)
    and is_clear(center, hole.diameter, foot, 0, design.gap)
}

pub spec fn are_apart(design: Flute, centers: [Int], upper: Int, lower: Int) -> Bool {
  (holes, gap) = (design.holes, design.gap)
  is_clear(centers[upper], holes[upper].diameter, centers[lower], holes[lower].diameter, gap)
}

pub spec fn is_drillable(design: Flute, centers: [Int]) -> Bool {
  fits_along(design, design.foot(), centers)
}

// Whether the holes could be drilled if the tube ended at `foot`.
pub spec fn fits_along(design: Flute, foot: Int, centers: [Int]) -> Bool {
  centers.size == design.holes.size and starts_to_fit(design, foot, centers)
}

// The same, for just the first few holes.
pub spec fn starts_to_fit(design: Flute, foot: Int, centers: [Int]) -> Bool {
  centers.size <= design.holes.size
    and every i in 0..centers.size { is_on_tube(design, foot, design.holes[i], centers[i]) }
    and every i in 0..centers.size {
      every j in 0..i { are_apart(design, centers, j, i) }
    }
}

// Whether the holes fit at some length that the tube may have.
pub spec fn has_room(design: Flute) -> Bool {
  any length: Int {
    design.lengths().has(length) and any centers: List<Int> { fits_along(design, length, centers) }
  }
}

// Whether each of these holes that's already drilled is clear of those above it that are too.
pub spec fn are_drilled_apart(holes: [Hole], gap: Int) -> Bool {
  every i, lower in holes {
    every j in 0..i {
      if holes[j].is_drilled() and lower.is_drilled() {
        is_clear(holes[j].earliest, holes[j].diameter, lower.earliest, lower.diameter, gap)
      }
    }
  }
}

// Leaving out the other holes keeps them so.
pub proof fn drilled_holes_stay_apart(holes: [Hole], gap: Int) {
  require are_drilled_apart(holes, gap)
  decreases holes.size
  claim are_drilled_apart(holes.filter(hole => hole.is_drilled()), gap)

  if holes.size > 0 { drilled_holes_stay_apart(holes[..holes.size - 1], gap) }
}

// Whether no hole is nearer to the foot in the first layout than it is in the second.
pub spec fn is_above(upper: [Int], lower: [Int]) -> Bool {
  upper.size == lower.size and every i in 0..upper.size { upper[i] <= lower[i] }
}

// A hole keeps the same gap from the foot as from another hole's edge, so the foot is spaced like a
// hole with no width.
const foot_diameter = 0

// The least distance between the centers of two holes.
pub fn spacing(design: Flute, upper_diameter: Length, lower_diameter: Length) -> Int {
  (upper_diameter + lower_diameter + 1) / 2 + design.gap
}

// The nearest to the mouth hole that a hole could go, if there were no others.
pub fn first_center(design: Flute, hole: Hole) -> Int {
  max(hole.earliest, design.mouth.center + spacing(design, design.mouth.diameter, hole.diameter))
}

// The nearest to the foot that a hole could go, if there were no others.
pub fn last_center(design: Flute, hole: Hole) -> Int {
  min(hole.latest, design.length() - spacing(design, hole.diameter, foot_diameter))
}

// Packs the holes as near to the foot as they can go.
fn last_centers(design: Flute) -> List<Int> {
  claim if succeeds { is_drillable(design, result) }
  claim every other: List<Int> {
    if is_drillable(design, other) {
      succeeds and every i in 0..other.size { other[i] <= result[i] }
    }
  }

  var centers = List.filled(design.holes.size, 0)
  var below: Length = design.length(), below_diameter: Length = foot_diameter
  for i, hole in reverse design.holes {
    invariant if i == centers.size {
      below == design.length() and below_diameter == foot_diameter
    } else {
      below == centers[i] and below_diameter == design.holes[i].diameter
    }

    invariant every j in i..centers.size {
      every k in i..j { are_apart(design, centers, k, j) }
    }

    // No layout has a hole further down than these, so if one of them has no room, none fits.
    invariant every other: List<Int> {
      if is_drillable(design, other) {
        every j in i..other.size { other[j] <= centers[j] }
      }
    }

    center = min(hole.latest, below - spacing(design, hole.diameter, below_diameter))
    if center < first_center(design, hole) { fail NoRoom { hole: i } }
    centers[i] = center
    (below, below_diameter) = (center, hole.diameter)
  }

  centers
}

// Puts each hole, from the mouth down, as near to its wanted position as it can go.
pub fn fit(design: Flute, wanted: [Int]) -> List<Int> {
  require wanted.size == design.holes.size
  claim if succeeds { is_drillable(design, result) }
  claim if is_drillable(design, wanted) { succeeds and result == wanted }
  claim if fails {
    every other: List<Int> { not is_drillable(design, other) }
  }

  // No hole is pushed further down than it has to be.
  claim every other: List<Int> {
    if succeeds and is_drillable(design, other) and is_above(wanted, other) {
      is_above(result, other)
    }
  }

  last = last_centers(design)
  var centers = List<Int>()
  for i, hole in design.holes {
    // Clearing the hole just above is enough to clear all of them.
    invariant every j in 0..i {
      every k in 0..j { are_apart(design, centers, k, j) }
    }

    // A layout that already fits isn't moved.
    invariant if is_drillable(design, wanted) {
      every j in 0..i { centers[j] == wanted[j] }
    }

    invariant every other: List<Int> {
      if is_drillable(design, other) and is_above(wanted, other) {
        every j in 0..i { centers[j] <= other[j] }
      }
    }

    var first = first_center(design, hole)
    if i > 0 {
      first =
        max(first, centers[i - 1] + spacing(design, design.holes[i - 1].diameter, hole.diameter))
    }

    centers.push(wanted[i].clamp(first, last[i]))
  }

  centers
}

// The holes packed toward the mouth, and packed toward the foot.
pub fn extremes(design: Flute) -> (List<Int>, List<Int>) {
  claim if succeeds {
    is_drillable(design, result.0) and is_drillable(design, result.1)
  }

  claim every other: List<Int> {
    if is_drillable(design, other) {
      succeeds and is_above(result.0, other) and is_above(other, result.1)
    }
  }

  (fit(design, List.filled(design.holes.size, 0)), last_centers(design))
}
