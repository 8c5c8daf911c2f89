// The quarter mark, which keeps finger holes that have no `at` away from the mouth hole.
import ./flute { Flute, Hole }
import ./layout { fits_along, is_drillable }

// Whether each hole with no `at` is a quarter of the way from the mouth hole to the foot, or more.
pub spec fn is_kept(design: Flute, foot: Int, centers: [Int]) -> Bool {
  mouth = design.mouth.center
  centers.size == design.holes.size
    and every i, hole in design.holes { hole.has_at or 4 * (centers[i] - mouth) >= foot - mouth }
}

pub spec fn can_be_kept(design: Flute) -> Bool {
  any length: Int {
    design.lengths().has(length) and any centers: List<Int> {
      fits_along(design, length, centers) and is_kept(design, length, centers)
    }
  }
}

// Of the lengths and layouts that fit, the mark allows those that keep to it, or all if none does.
pub spec fn allows(design: Flute, length: Int, centers: [Int]) -> Bool {
  design.lengths().has(length)
    and fits_along(design, length, centers)
    and (is_kept(design, length, centers) or not can_be_kept(design))
}

// Starts the range of each hole with no `at` at the mark, unless that leaves no layout.
pub fn apply(design: Flute) -> Flute {
  proved require design.cut is none
  claim identical(result, Flute { ..design, holes: result.holes })
  claim result.holes.size == design.holes.size
    and every i, hole in design.holes { result.holes[i].diameter == hole.diameter }
  claim every i, hole in design.holes { result.holes[i].is_within(hole) }
  claim every centers: List<Int> {
    is_drillable(result, centers) == allows(design, design.foot(), centers)
  }

  (mouth, foot) = (design.mouth.center, design.length())
  mark = mouth + (foot - mouth).ceil_div(4)
  holes = design.holes.map(hole => {
    if hole.has_at { hole } else { Hole { ..hole, earliest: max(hole.earliest, mark) } }
  })

  marked = Flute { ..design, holes }

  // The new ranges say just what the mark does.
  prove every centers: List<Int> {
    is_drillable(marked, centers)
      == (fits_along(design, foot, centers) and is_kept(design, foot, centers))
  }

  _ = layout.extremes(marked) catch _ { return design }
  marked
}
