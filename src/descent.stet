// Slides the holes downhill, from one layout to the best one near it.
import cpu/simd512
import ./flute { Flute, mm }
import ./layout
import ./least_squares { Equations, Limit }
import ./route { nudge }
import ./secant { Scratch }
import ./tuner { Tuner }

// A note that wasn't found counts as this many cents off, which is worse than any that was.
const lost_cents = 700.0

// If a note moves this far when a hole is nudged, it has gone to another resonance.
const jump_cents = 20.0

const max_rounds = 40

// The descent ends when a round gains less than this fraction of the cost.
const least_gain = 1e-4

// In cents squared for each millimeter squared.
const first_damping = 1.0
const least_damping = 1e-4
const most_damping = 1e5

// A layout that fits, and how it sounds.
pub data Trial {
  centers: List<Int>,
  errors: List<F64>,  // A table from `Tuner.errors`, which may not have the nudges yet.
  cost: F64,          // The sum of the squared errors.
}

// Tries the nearest layout that fits. It's quicker to do the nudges now, if they'll be needed.
pub fn Trial.new(
  tuner: Tuner,
  edit scratch: Scratch,
  wanted: [Int],
  with_nudges: Bool = false,
) -> Trial {
  centers = layout.fit(tuner.design, wanted)
  errors = tuner.errors(edit scratch, centers, with_nudges)
  cost = errors[..tuner.design.notes.size].sum(error => known(error, lost_cents).powi(2))
  Trial { centers, errors, cost }
}

fn known(error: F64, otherwise: F64) -> F64 {
  if error.is_nan() { otherwise } else { error }
}

// Returns a trial that costs no more than the start.
pub fn descend(tuner: Tuner, start: [Int]) -> Trial {
  var scratch = Scratch.new()
  var best = Trial(tuner, edit scratch, start, with_nudges: true), damping = first_damping
  for _ in 0..max_rounds {
    better = improve(tuner, edit scratch, best, edit damping) else break
    has_leveled_off = best.cost - better.cost < least_gain * best.cost
    best = better
    if has_leveled_off { break }
  }

  best
}

// Tries ever shorter steps until one helps, and leaves the damping ready for the next round.
fn improve(tuner: Tuner, edit scratch: Scratch, from: Trial, edit damping: F64) -> Trial? {
  equations = equations_at(tuner, edit scratch, from)
  var is_first_try = true
  room = limits(tuner.design, from.centers)
  while damping <= most_damping {
    step = equations.step(damping, room)
    wanted = List.filled_by(step.size, i => from.centers[i] + flute.from_mm(step[i]))
    if wanted == from.centers { break }

    // A first try nearly always helps, and leads to another round unless it gains very little.
    is_promising = is_first_try and equations.gain(step) > least_gain * from.cost
    trial = Trial(tuner, edit scratch, wanted, with_nudges: is_promising)
    if trial.cost < from.cost {
      damping = max(damping / 5.0, least_damping)
      return trial
    }

    damping *= 8.0
    is_first_try = false
  }

  none
}

// A slope is the cents that a note rises as a hole moves a millimeter toward the foot. A note
// that's lost has none, so it doesn't pull on any hole.
fn equations_at(tuner: Tuner, edit scratch: Scratch, from: Trial) -> Equations {
  note_count = tuner.design.notes.size
  has_nudges = from.errors.size > note_count
  errors = if has_nudges {
    from.errors
  } else {
    tuner.errors(edit scratch, from.centers, with_nudges: true)
  }

  Equations(slopes_in(errors, note_count), errors[..note_count].map(error => known(error, 0.0)))
}

simd fn slopes_in(errors: [F64], note_count: Size) -> List<F64> {
  simd512.enable()
  var slopes = copy errors[note_count..]
  for at in 0..slopes.size by note_count {
    for note, edit slope in slopes[at..at + note_count] { slope -= errors[note] }
  }

  for edit slope in slopes {
    slope = if slope.abs() < jump_cents { slope / mm(nudge) } else { 0.0 }
  }

  slopes
}

// How far each hole can move, in millimeters. Knowing this lets holes that touch slide together.
fn limits(design: Flute, centers: [Int]) -> List<Limit> {
  var room = List<Limit>()
  for i, hole in design.holes {
    last = min(hole.latest, design.length() - layout.spacing(design, hole.diameter, 0))
    room.push(Limit { plus: i, slack: mm(centers[i] - layout.first_center(design, hole)) })
    room.push(Limit { minus: i, slack: mm(last - centers[i]) })
    if i > 0 {
      nearest = centers[i - 1] + layout.spacing(design, design.holes[i - 1].diameter, hole.diameter)
      room.push(Limit { plus: i, minus: i - 1, slack: mm(centers[i] - nearest) })
    }
  }

  room
}
