// Slides the holes downhill, from one layout to the best one near it.
import ./flute { Flute, mm }
import ./layout
import ./least_squares { Equations, Limit }
import ./pitch
import ./tuner { Tuner }

// A note that wasn't found counts as this many cents off, which is worse than any that was.
const lost_cents = 700.0

// A hole is moved by 0.1 mm to see what it does. That's less than any hole's radius, so it stays in
// order and on the tube. If a note then moves by a whole jump, it has gone to another resonance.
const nudge = 10
const jump_cents = 20.0

const max_rounds = 40

// The descent ends when a round gains less than this fraction of the cost.
const least_gain = 1e-4

// In cents squared for each millimeter squared.
const first_damping = 1.0
const least_damping = 1e-4
const most_damping = 1e5

// A layout that fits, and how it sounds.
pub data Trial {
  centers: List<Int>,
  errors: List<F64?>,  // In cents, for each note.
  cost: F64,           // The sum of their squares.
}

// Tries the nearest layout that fits.
pub fn Trial.new(tuner: Tuner, wanted: [Int]) -> Trial {
  centers = layout.fit(tuner.design, wanted)
  errors = errors_at(tuner, centers)
  Trial { centers, errors, cost: errors.sum(error => (error else lost_cents).powi(2)) }
}

fn errors_at(tuner: Tuner, centers: [Int]) -> List<F64?> {
  var errors = tuner.frequencies_again(centers)
  for i, edit error in errors {
    error = error.map(hertz => pitch.cents(hertz, tuner.design.notes[i].pitch))
  }

  errors
}

// Returns a trial that costs no more than the start.
pub fn descend(tuner: Tuner, start: [Int]) -> Trial {
  var best = Trial(tuner, start), damping = first_damping
  for _ in 0..max_rounds {
    better = improve(tuner, best, edit damping) else break
    has_leveled_off = best.cost - better.cost < least_gain * best.cost
    best = better
    if has_leveled_off { break }
  }

  best
}

// Tries ever shorter steps until one helps, and leaves the damping ready for the next round.
fn improve(tuner: Tuner, from: Trial, edit damping: F64) -> Trial? {
  // A note that's lost has no slopes, so it doesn't pull on any hole.
  equations = Equations(slopes(tuner, from), from.errors.map(error => error else 0.0))
  room = limits(tuner.design, from.centers)
  while damping <= most_damping {
    step = equations.step(damping, room)
    wanted = List.filled_by(step.size, i => from.centers[i] + flute.from_mm(step[i]))
    if wanted == from.centers { break }
    trial = Trial(tuner, wanted)
    if trial.cost < from.cost {
      damping = max(damping / 5.0, least_damping)
      return trial
    }

    damping *= 8.0
  }

  none
}

// For each hole, the cents that each note rises as the hole moves a millimeter toward the foot.
fn slopes(tuner: Tuner, from: Trial) -> List<List<F64>> {
  List.filled_by(from.centers.size, hole => {
    var centers = copy from.centers
    centers[hole] += nudge
    nudged = errors_at(tuner, centers)
    List.filled_by(nudged.size, note => match (from.errors[note], nudged[note]) {
      (some(before), some(after)) if (after - before).abs() < jump_cents =>
        (after - before) / mm(nudge)
      else => 0.0
    })
  })
}

// How far each hole can move, in millimeters. Knowing this lets holes that touch slide together.
fn limits(design: Flute, centers: [Int]) -> List<Limit> {
  var room = List<Limit>()
  for i, hole in design.holes {
    last = min(hole.latest, design.length() - layout.spacing(design, hole.diameter, 0))
    room.push(Limit { plus: i, slack: mm(centers[i] - layout.first_center(design, hole)) })
    room.push(Limit { minus: i, slack: mm(last - centers[i]) })
    if i > 0 {
      nearest = centers[i - 1] + layout.spacing(design, design.holes[i - 1].diameter, hole.diameter)
      room.push(Limit { plus: i, minus: i - 1, slack: mm(centers[i] - nearest) })
    }
  }

  room
}
