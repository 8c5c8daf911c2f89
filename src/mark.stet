// The quarter mark, which keeps finger holes that have no `at` away from the mouth hole.
import ./flute { Flute, Hole }
import ./layout { is_drillable }

// Whether each hole with no `at` is a quarter of the way from the mouth hole to the foot, or more.
pub spec fn is_kept(design: Flute, centers: [Int]) -> Bool {
  mouth = design.mouth.center
  centers.size == design.holes.size and every i, hole in design.holes {
    hole.has_at or 4 * (centers[i] - mouth) >= design.foot() - mouth
  }
}

// The design with no limits on its holes but the ones that its maker wrote.
pub spec fn as_written(design: Flute) -> Flute {
  holes =
    design.holes.map(hole => if hole.has_at { hole } else { Hole { diameter: hole.diameter } })
  Flute { ..design, holes }
}

pub spec fn can_be_kept(design: Flute) -> Bool {
  any centers: List<Int> {
    is_drillable(as_written(design), centers) and is_kept(design, centers)
  }
}
