// Moves finger holes onto the ticks of a ruler that's hooked over the tube's foot.
import ./flute { Flute, Hole, Step }
import ./layout { is_drillable }

spec fn is_tick(foot: Int, step: Step, position: Int) -> Bool { (foot - position) % step == 0 }

spec fn is_tick_for(foot: Int, step: Step, hole: Hole, position: Int) -> Bool {
  is_tick(foot, step, position) and hole.earliest <= position <= hole.latest
}

// Of two that are as near, the one toward the foot is preferred.
spec fn is_preferred(center: Int, tick: Int, other: Int) -> Bool {
  (distance, other_distance) = ((tick - center).abs(), (other - center).abs())
  distance < other_distance or (distance == other_distance and tick >= other)
}

// Whether a hole has gone to the nearest tick in its range, or has stayed because there's none.
spec fn is_nearest(foot: Int, step: Step, hole: Hole, center: Int, moved: Int) -> Bool {
  (moved == center or is_tick_for(foot, step, hole, moved)) and every tick: Int {
    if is_tick_for(foot, step, hole, tick) {
      is_tick_for(foot, step, hole, moved) and is_preferred(center, moved, tick)
    }
  }
}

pub spec fn are_nearest(
  foot: Int,
  step: Step,
  holes: [Hole],
  centers: [Int],
  moved: [Int],
) -> Bool {
  centers.size == holes.size
    and moved.size == holes.size
    and every i, hole in holes { is_nearest(foot, step, hole, centers[i], moved[i]) }
}

// Whether a hole has stayed, or has gone less than a step to a tick.
pub spec fn is_close(foot: Int, step: Step, center: Int, moved: Int) -> Bool {
  moved == center or (is_tick(foot, step, moved) and (moved - center).abs() < step)
}

// A layout for the first few holes, and what it costs.
data Draft { centers: List<Int> = [], off_ruler: Int = 0, moved: Int = 0 }

// Moves each hole to its nearest tick, unless the holes would no longer fit.
pub fn round(tube: Flute, step: Step, centers: [Int]) -> List<Int> {
  proved require is_drillable(tube, centers)
  claim succeeds and is_drillable(tube, result)
  claim if succeeds {
    every i, center in centers { is_close(tube.foot(), step, center, result[i]) }
  }

  claim every wanted: List<Int> {
    if are_nearest(tube.foot(), step, tube.holes, centers, wanted) and is_drillable(tube, wanted) {
      succeeds and result == wanted
    }
  }

  foot = tube.length()
  nearest = List.filled_by(centers.size, i => nearest_tick(foot, step, tube.holes[i], centers[i]))
  if layout.fit(tube, nearest) == nearest { nearest } else { round_crowded(tube, step, centers) }
}

// Each hole may take a tick on either side of it, or stay. Of the layouts that fit, this finds the
// one with the fewest holes off the ruler, and then the least movement. Going from the mouth down,
// it only has to keep the best draft for each place of the latest hole.
fn round_crowded(tube: Flute, step: Step, centers: [Int]) -> List<Int> {
  proved require is_drillable(tube, centers)
  claim is_drillable(tube, result)
  claim every i, center in centers { is_close(tube.foot(), step, center, result[i]) }

  foot = tube.length()
  var drafts: List<Draft> = [Draft {}]
  for i, center in centers {
    invariant every draft in drafts { draft.is_right(tube, step, centers[..i]) }

    var places = ticks_beside(foot, step, tube.holes[i], center)
    places.push_unique(center)

    var longer = List<Draft>()
    for place in places {
      invariant every draft in longer { draft.is_right(tube, step, centers[..i + 1]) }

      fitting = drafts.filter(draft => fits_next(tube, draft.centers, place))
      best = fitting.min_by(draft => draft.cost()) else continue
      longer.push(Draft {
        centers: best.centers + [place],
        off_ruler: best.off_ruler + if (foot - place) % step == 0 { 0 } else { 1 },
        moved: best.moved + (place - center).abs(),
      })
    }

    drafts = longer
  }

  best = drafts.min_by(draft => draft.cost()) else panic("the holes fit if they all stay")
  best.centers
}

spec fn Draft.is_right(self, tube: Flute, step: Step, unrounded: [Int]) -> Bool {
  @centers.size == unrounded.size
    and layout.starts_to_fit(tube, tube.foot(), @centers)
    and every i, center in unrounded { is_close(tube.foot(), step, center, @centers[i]) }
}

fn Draft.cost(self) -> (Int, Int) { (@off_ruler, @moved) }

// Whether the next hole fits at this place, between the holes above it and the foot.
fn fits_next(tube: Flute, above: [Int], place: Int) -> Bool {
  i = above.size
  hole = tube.holes[i]
  if not (layout.first_center(tube, hole) <= place <= layout.last_center(tube, hole)) {
    return false
  }

  i == 0 or place - above[i - 1] >= layout.spacing(tube, tube.holes[i - 1].diameter, hole.diameter)
}

// A hole whose range has no tick stays where it is.
fn nearest_tick(foot: Int, step: Step, hole: Hole, center: Int) -> Int {
  proved require hole.earliest <= center <= hole.latest, center <= foot
  claim is_nearest(foot, step, hole, center, result) and is_close(foot, step, center, result)

  ticks_beside(foot, step, hole, center).min_by(tick => (tick - center).abs()) else center
}

// The ticks that are in a hole's range and less than a step from it. The one toward the foot comes
// first, so that it wins a tie.
fn ticks_beside(foot: Int, step: Step, hole: Hole, center: Int) -> List<Int> {
  proved require hole.earliest <= center <= hole.latest, center <= foot
  claim every tick: Int {
    result.has(tick) == (is_tick_for(foot, step, hole, tick) and (tick - center).abs() < step)
  }

  lower = center + (foot - center) % step
  if lower == center { return [center] }
  [lower, lower - step].filter(tick => hole.earliest <= tick <= hole.latest)
}
