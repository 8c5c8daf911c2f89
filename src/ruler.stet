// Moves finger holes onto the ticks of a ruler that's hooked over the tube's foot.
import ./flute { Flute, Hole, Step }
import ./layout { is_drillable }

// Moves each hole to its nearest tick, so long as the holes still fit.
pub fn round(tube: Flute, step: Step, centers: [Int]) -> List<Int> {
  proved require is_drillable(tube, centers)

  foot = tube.length()
  nearest = List.filled_by(centers.size, i => nearest_tick(foot, step, tube.holes[i], centers[i]))
  if layout.fit(tube, nearest) == nearest { nearest } else { centers }
}

// A hole whose range has no tick stays where it is.
fn nearest_tick(foot: Int, step: Step, hole: Hole, center: Int) -> Int {
  ticks_beside(foot, step, hole, center).min_by(tick => (tick - center).abs()) else center
}

// The ticks that are in a hole's range and less than a step from it. The one toward the foot comes
// first, so that it wins a tie.
fn ticks_beside(foot: Int, step: Step, hole: Hole, center: Int) -> List<Int> {
  lower = center + (foot - center) % step
  if lower == center { return [center] }
  [lower, lower - step].filter(tick => hole.earliest <= tick <= hole.latest)
}
