// Slides the holes downhill, from one layout to the best one near it.
import cpu/simd512
import ./flute { Flute, mm }
import ./layout
import ./least_squares { Equations, Limit }
import ./memo { Findings, Key, Memo }
import ./route { nudge }
import ./secant { Scratch }
import ./tuner { Tuner }

// A note that wasn't found counts as this many cents off, which is worse than any that was.
const lost_cents = 700.0

// If a note moves this far when a hole is nudged, it has gone to another resonance.
const jump_cents = 20.0

const max_rounds = 40

// The descent ends when a round gains less than this fraction of the cost.
const least_gain = 1e-4

// In cents squared for each millimeter squared.
const first_damping = 1.0
const least_damping = 1e-4
const most_damping = 1e5

// A layout that fits, and how it sounds.
data Trial {
  centers: List<Int>,
  errors: List<F64>,  // As much of a table from `Tuner.errors` as has been needed so far.
  cost: F64,          // The sum of the squared errors.
}

// Where a descent ended.
pub data End { centers: List<Int>, cost: F64 }

type Descent { tuner: read Tuner, memo: read Memo, scratch: Scratch, findings: Findings }

// Returns a layout that costs no more than the nearest one to `start` that fits.
pub fn descend(tuner: Tuner, start: [Int]) -> End {
  (end, _) = descend_below(tuner, Memo(start.size, 0), start, F64.infinity())
  end else panic("every cost is finite")
}

// The same, but it returns none unless that layout costs less than `bar`. Many descents run into
// the track of an earlier one, and then the memo tells how they'd end.
pub fn descend_below(tuner: Tuner, memo: Memo, start: [Int], bar: F64) -> (End?, Findings) {
  var descent = Descent { tuner, memo, scratch: Scratch.new(), findings: Findings.new() }
  var best = descent.trial(layout.fit(tuner.design, start), with_nudges: true)
  var damping = first_damping, track = List<(List<Int>, [u32; 3])>(), foreseen: F64? = none
  for round in 0..max_rounds {
    invariant identical(descent.tuner, tuner) and layout.is_drillable(tuner.design, best.centers)

    question = final_cost_from(round, damping)
    if memo.get(Key(best.centers, question)) is some(cost) and cost >= bar {
      foreseen = cost
      break
    }

    track.push((best.centers, question))

    better = descent.improve(best, edit damping) else break
    has_leveled_off = best.cost - better.cost < least_gain * best.cost
    best = better
    if has_leveled_off { break }
  }

  cost = foreseen else best.cost
  for (centers, question) in track { descent.findings.note(memo, Key(centers, question), cost) }
  (if cost < bar { End { centers: best.centers, cost } } else { none }, descent.findings)
}

// The memo is asked for a layout's own cost, or for the cost at which a descent from there ends.
// That depends on nothing but the layout, the round and the damping.
const own_cost: [u32; 3] = [0, 0, 0]

fn final_cost_from(round: Size, damping: F64) -> [u32; 3] {
  [u32(round + 1), u32.wrap(damping.bits()), u32(damping.bits() >> 32)]
}

// It's quicker to do the nudges now, if they'll be needed.
fn Descent.trial(edit self, take centers: List<Int>, with_nudges: Bool) -> Trial {
  proved require layout.is_drillable(@tuner.design, centers)

  key = Key(centers, own_cost)
  if @memo.get(key) is some(cost) { return Trial { centers, errors: [], cost } }

  errors = @tuner.errors(edit @scratch, centers, with_nudges)
  cost = errors[..@tuner.design.notes.size].sum(error => known(error, lost_cents).powi(2))
  @findings.note(@memo, key, cost)
  Trial { centers, errors, cost }
}

fn known(error: F64, otherwise: F64) -> F64 {
  if error.is_nan() { otherwise } else { error }
}

// Tries ever shorter steps until one helps, and leaves the damping ready for the next round.
fn Descent.improve(edit self, from: Trial, edit damping: F64) -> Trial? {
  proved require layout.is_drillable(@tuner.design, from.centers)
  claim identical(@tuner, old @tuner)
  claim if succeeds and result is some(better) {
    layout.is_drillable(@tuner.design, better.centers)
  }

  equations = @equations_at(from)
  room = limits(@tuner.design, from.centers)
  var refused = List<Int>()
  while damping <= most_damping {
    step = equations.step(damping, room)
    wanted = List.filled_by(step.size, i => from.centers[i] + flute.from_mm(step[i]))
    if wanted == from.centers { break }

    centers = layout.fit(@tuner.design, wanted)
    if centers != refused and centers != from.centers {
      // A first try nearly always helps, and leads to another round unless it gains very little.
      is_promising = refused.is_empty() and equations.gain(step) > least_gain * from.cost
      trial = @trial(centers, with_nudges: is_promising)
      if trial.cost < from.cost {
        damping = max(damping / 5.0, least_damping)
        return trial
      }

      refused = take trial.centers
    }

    damping *= 8.0
  }

  none
}

// A slope is the cents that a note rises as a hole moves a millimeter toward the foot. A note
// that's lost has none, so it doesn't pull on any hole.
fn Descent.equations_at(edit self, from: Trial) -> Equations {
  proved require layout.is_drillable(@tuner.design, from.centers)

  note_count = @tuner.design.notes.size
  if from.errors.size > note_count { return equations_of(from.errors, note_count) }
  equations_of(@tuner.errors(edit @scratch, from.centers, with_nudges: true), note_count)
}

fn equations_of(errors: [F64], note_count: Size) -> Equations {
  Equations(slopes_in(errors, note_count), errors[..note_count].map(error => known(error, 0.0)))
}

simd fn slopes_in(errors: [F64], note_count: Size) -> List<F64> {
  simd512.enable()
  var slopes = copy errors[note_count..]
  for at in 0..slopes.size by note_count {
    for note, edit slope in slopes[at..at + note_count] { slope -= errors[note] }
  }

  for edit slope in slopes {
    slope = if slope.abs() < jump_cents { slope / mm(nudge) } else { 0.0 }
  }

  slopes
}

// How far each hole can move, in millimeters. Knowing this lets holes that touch slide together.
fn limits(design: Flute, centers: [Int]) -> List<Limit> {
  var room = List<Limit>()
  for i, hole in design.holes {
    last = min(hole.latest, design.length() - layout.spacing(design, hole.diameter, 0))
    room.push(Limit { plus: i, slack: mm(centers[i] - layout.first_center(design, hole)) })
    room.push(Limit { minus: i, slack: mm(last - centers[i]) })
    if i > 0 {
      nearest = centers[i - 1] + layout.spacing(design, design.holes[i - 1].diameter, hole.diameter)
      room.push(Limit { plus: i, minus: i - 1, slack: mm(centers[i] - nearest) })
    }
  }

  room
}
