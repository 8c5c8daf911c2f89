// The quarter mark, which keeps finger holes that have no `at` away from the mouth hole.
import ./flute { Flute, Hole }
import ./layout { is_drillable }

// Whether each hole with no `at` is a quarter of the way from the mouth hole to the foot, or more.
pub spec fn is_kept(design: Flute, centers: [Int]) -> Bool {
  mouth = design.mouth.center
  centers.size == design.holes.size and every i, hole in design.holes {
    hole.has_at or 4 * (centers[i] - mouth) >= design.foot() - mouth
  }
}

// The design with no limits on its holes but the ones that its maker wrote.
pub spec fn as_written(design: Flute) -> Flute {
  holes =
    design.holes.map(hole => if hole.has_at { hole } else { Hole { diameter: hole.diameter } })
  Flute { ..design, holes }
}

pub spec fn can_be_kept(design: Flute) -> Bool {
  any centers: List<Int> {
    is_drillable(as_written(design), centers) and is_kept(design, centers)
  }
}

// Whether the design allows just those of its maker's layouts that keep to the mark, or all of them
// if none does.
pub spec fn is_applied(design: Flute) -> Bool {
  every centers: List<Int> {
    is_allowed = is_kept(design, centers) or not can_be_kept(design)
    is_drillable(design, centers) == (is_drillable(as_written(design), centers) and is_allowed)
  }
}

// Gives each hole with no `at` the range from the mark to the foot, unless that leaves no layout.
pub fn apply(design: Flute) -> Flute {
  proved require identical(as_written(design), design)
  claim identical(as_written(result), design)
  claim is_applied(result)

  (mouth, foot) = (design.mouth.center, design.length())
  mark = mouth + (foot - mouth).ceil_div(4)
  holes = design.holes.map(hole => {
    if hole.has_at { hole } else { Hole { ..hole, earliest: mark, latest: foot } }
  })

  marked = Flute { ..design, holes }
  _ = layout.extremes(marked) catch _ { return design }
  marked
}
