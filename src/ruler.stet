// Moves finger holes onto the ticks of a ruler that's hooked over the tube's foot.
import ./flute { Flute, Hole, Step }
import ./layout { is_drillable }

// A layout for the first few holes, and what it costs.
data Draft { centers: List<Int> = [], off_ruler: Int = 0, moved: Int = 0 }

// Moves each hole to its nearest tick, unless the holes would no longer fit.
pub fn round(tube: Flute, step: Step, centers: [Int]) -> List<Int> {
  proved require is_drillable(tube, centers)

  foot = tube.length()
  nearest = List.filled_by(centers.size, i => nearest_tick(foot, step, tube.holes[i], centers[i]))
  if layout.fit(tube, nearest) == nearest { nearest } else { round_crowded(tube, step, centers) }
}

// Each hole may take a tick on either side of it, or stay. Of the layouts that fit, this finds the
// one with the fewest holes off the ruler, and then the least movement. Going from the mouth down,
// it only has to keep the best draft for each place of the latest hole.
fn round_crowded(tube: Flute, step: Step, centers: [Int]) -> List<Int> {
  proved require is_drillable(tube, centers)

  foot = tube.length()
  var drafts: List<Draft> = [Draft {}]
  for i, center in centers {
    var places = ticks_beside(foot, step, tube.holes[i], center)
    places.push_unique(center)

    var longer = List<Draft>()
    for place in places {
      fitting = drafts.filter(draft => has_room(tube, draft.centers, place))
      best = fitting.min_by(draft => draft.cost()) else continue
      longer.push(Draft {
        centers: best.centers + [place],
        off_ruler: best.off_ruler + if (foot - place) % step == 0 { 0 } else { 1 },
        moved: best.moved + (place - center).abs(),
      })
    }

    drafts = longer
  }

  best = drafts.min_by(draft => draft.cost()) else panic("the holes fit if they all stay")
  best.centers
}

fn Draft.cost(self) -> (Int, Int) { (@off_ruler, @moved) }

// Whether the next hole fits at this place, between the holes above it and the foot.
fn has_room(tube: Flute, above: [Int], place: Int) -> Bool {
  i = above.size
  hole = tube.holes[i]
  last = tube.length() - layout.spacing(tube, hole.diameter, 0)
  if not (layout.first_center(tube, hole) <= place <= last) { return false }
  i == 0 or place - above[i - 1] >= layout.spacing(tube, tube.holes[i - 1].diameter, hole.diameter)
}

// A hole whose range has no tick stays where it is.
fn nearest_tick(foot: Int, step: Step, hole: Hole, center: Int) -> Int {
  ticks_beside(foot, step, hole, center).min_by(tick => (tick - center).abs()) else center
}

// The ticks that are in a hole's range and less than a step from it. The one toward the foot comes
// first, so that it wins a tie.
fn ticks_beside(foot: Int, step: Step, hole: Hole, center: Int) -> List<Int> {
  lower = center + (foot - center) % step
  if lower == center { return [center] }
  [lower, lower - step].filter(tick => hole.earliest <= tick <= hole.latest)
}
