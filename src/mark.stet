// The quarter mark, which keeps finger holes that have no `at` away from the mouth hole.
import ./flute { Flute, Hole }
import ./layout { is_drillable }

// Whether each hole with no `at` is a quarter of the way from the mouth hole to the foot, or more.
pub spec fn is_kept(design: Flute, centers: [Int]) -> Bool {
  mouth = design.mouth.center
  centers.size == design.holes.size and every i, hole in design.holes {
    hole.has_at or 4 * (centers[i] - mouth) >= design.foot() - mouth
  }
}

pub spec fn can_be_kept(design: Flute) -> Bool {
  any centers: List<Int> { is_drillable(design, centers) and is_kept(design, centers) }
}

// The mark allows just those layouts that keep to it, or all of them if none does.
pub spec fn allows(design: Flute, centers: [Int]) -> Bool {
  is_drillable(design, centers) and (is_kept(design, centers) or not can_be_kept(design))
}

// Starts the range of each hole with no `at` at the mark, unless that leaves no layout.
pub fn apply(design: Flute) -> Flute {
  claim identical(result, Flute { ..design, holes: result.holes })
  claim every centers: List<Int> { is_drillable(result, centers) == allows(design, centers) }

  (mouth, foot) = (design.mouth.center, design.length())
  mark = mouth + (foot - mouth).ceil_div(4)
  holes = design.holes.map(hole => {
    if hole.has_at { hole } else { Hole { ..hole, earliest: max(hole.earliest, mark) } }
  })

  marked = Flute { ..design, holes }
  _ = layout.extremes(marked) catch _ { return design }
  marked
}
