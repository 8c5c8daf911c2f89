// Slides the holes downhill, from one layout to the best one near it.
part proofs/descent

import cpu/simd512
import ./flute { Flute, mm }
import ./layout { is_drillable }
import ./least_squares { Equations, Limit }
import ./memo { Fact, Findings, Key, Memo, Question }
import ./route { nudge }
import ./secant { Scratch }
import ./tuner { Tuner, errors_of }

// A note that wasn't found counts as this many cents off, which is worse than any that was.
const lost_cents = 700.0

// If a note moves this far when a hole is nudged, it has gone to another resonance.
const jump_cents = 20.0

// An iteration works out the slopes once, and then tries steps until one helps.
const max_iterations = 40

// The descent ends when an iteration gains less than this fraction of the cost.
const least_gain = 1e-4

// In cents squared for each millimeter squared.
const first_damping = 1.0
const least_damping = 1e-4
const most_damping = 1e5

// This many take the least damping past the most.
const max_tries = 10

// A layout that fits, and how it sounds.
data Trial {
  centers: List<Int>,
  errors: List<F64>,  // As much of a table from `Tuner.errors` as has been needed so far.
  cost: F64,          // The sum of the squared errors.
}

spec fn Trial.is_right(self, design: Flute) -> Bool {
  is_drillable(design, @centers)
    and identical(@cost, cost_at(design, @centers))
    and identical(@errors[..], errors_of(design, @centers, @errors.size))
    and (@errors.size <= design.notes.size or @errors.size == table_size(design))
}

// Where a descent ended.
pub data End { centers: List<Int>, cost: F64 }

type Descent { tuner: read Tuner, memo: read Memo, scratch: Scratch, findings: Findings }

// Whether all that's in a memo is true of this flute.
pub spec fn is_sound(memo: Memo, design: Flute) -> Bool {
  memo.hole_count() == design.holes.size and every fact: Fact {
    if memo.has(fact) { is_true(fact, design) }
  }
}

pub spec fn are_sound(findings: Findings, design: Flute) -> Bool {
  findings.are_for(design.holes.size) and every fact: Fact {
    if findings.has(design.holes.size, fact) { is_true(fact, design) }
  }
}

spec fn is_true(fact: Fact, design: Flute) -> Bool {
  identical(fact.value, answer(design, fact.centers, fact.question))
}

// Returns a layout that costs no more than the nearest one to `start` that fits.
pub fn descend(tuner: Tuner, start: [Int]) -> End {
  proved require start.size == tuner.design.holes.size
  claim identical(result, end_of(tuner.design, start))
    and is_drillable(tuner.design, result.centers)
  claim if is_drillable(tuner.design, start) { not (result.cost > cost_at(tuner.design, start)) }

  (end, _) = descend_below(tuner, Memo(start.size, 0), start, F64.infinity())
  end else panic("every cost is finite")
}

// The same, but it returns none unless that layout costs less than `bar`. Many descents run into
// the track of an earlier one, and then the memo tells how they'd end.
pub fn descend_below(tuner: Tuner, memo: Memo, start: [Int], bar: F64) -> (End?, Findings) {
  spec design = tuner.design
  spec reference_end = end_of(design, start)
  proved require is_sound(memo, design)
  claim are_sound(result.1, design)
  claim (result.0 is not none) == (reference_end.cost < bar)
  claim if result.0 is some(end) {
    identical(end, reference_end) and is_drillable(design, end.centers)
  }

  var descent = Descent { tuner, memo, scratch: Scratch.new(), findings: Findings.new() }
  var best = descent.trial(nearest(tuner.design, start), with_nudges: true)
  var damping = first_damping, track = List<(List<Int>, Question)>(), foreseen: F64? = none
  for iteration in 0..max_iterations {
    invariant are_sound(descent.findings, design) and best.is_right(design) and foreseen is none
    invariant identical(end_from(design, best.centers, iteration, damping), reference_end)
    invariant every (centers, question) in track {
      centers.size == design.holes.size
        and identical(answer(design, centers, question), reference_end.cost)
    }

    question = Question { iterations_left: u32(max_iterations - iteration), damping }
    prove identical(answer(design, best.centers, question), reference_end.cost)
    if descent.recall(Key(best.centers, question)) is some(cost) and cost >= bar {
      foreseen = cost
      break
    }

    track.push((best.centers, question))

    better = descent.improve(best, edit damping) else break
    has_leveled_off = best.cost - better.cost < least_gain * best.cost
    best = better
    if has_leveled_off { break }
  }

  cost = foreseen else best.cost
  prove identical(cost, reference_end.cost)
  for (centers, question) in track { descent.note(Key(centers, question), cost) }

  (if cost < bar { End { centers: best.centers, cost } } else { none }, descent.findings)
}

// The layout that fits and is nearest to this one. A search only starts if there is one.
fn nearest(design: Flute, wanted: [Int]) -> List<Int> {
  claim is_drillable(design, result)

  layout.fit(design, wanted) catch _ { panic("`fit` only fails if no layout fits") }
}

// A descent with no iterations left ends where it is, so this asks the memo for a layout's own
// cost.
const own_cost = Question { iterations_left: 0, damping: 0.0 }

spec fn answer(design: Flute, centers: [Int], question: Question) -> F64 {
  end_from(design, centers, max_iterations - question.iterations_left, question.damping).cost
}

fn Descent.recall(self, key: Key) -> F64? {
  proved require is_sound(@memo, @tuner.design)
  claim if result is some(value) {
    identical(value, answer(@tuner.design, key.centers, key.question))
  }

  found = @memo.get(key)
  prove if found is some(value) {
    @memo.has(Fact { centers: key.centers, question: key.question, value })
  }

  found
}

fn Descent.note(edit self, key: Key, value: F64) {
  proved require are_sound(@findings, @tuner.design), key.centers.size == @tuner.design.holes.size
  proved require identical(value, answer(@tuner.design, key.centers, key.question))
  claim are_sound(@findings, @tuner.design)

  @findings.note(@memo, key, value)
}

// It's quicker to do the nudges now, if they'll be needed.
fn Descent.trial(edit self, take centers: List<Int>, with_nudges: Bool) -> Trial {
  proved require is_drillable(@tuner.design, centers)
  proved require is_sound(@memo, @tuner.design), are_sound(@findings, @tuner.design)
  claim result.centers == old centers and result.is_right(@tuner.design)
  claim are_sound(@findings, @tuner.design)

  key = Key(centers, own_cost)
  if @recall(key) is some(cost) { return Trial { centers, errors: [], cost } }

  errors = @tuner.errors(edit @scratch, centers, with_nudges)
  note_count = @tuner.design.notes.size
  cost = cost_of(errors[..note_count])
  @note(key, cost)
  Trial { centers, errors, cost }
}

pub fn cost_of_layout(tuner: Tuner, centers: [Int]) -> F64 {
  proved require is_drillable(tuner.design, centers)
  claim identical(result, cost_at(tuner.design, centers))

  var scratch = Scratch.new()
  cost_of(tuner.errors(edit scratch, centers, with_nudges: false))
}

fn cost_of(errors: [F64]) -> F64 { errors.sum(error => known(error, lost_cents).powi(2)) }

fn known(error: F64, otherwise: F64) -> F64 {
  if error.is_nan() { otherwise } else { error }
}

// Tries ever shorter steps until one helps, and leaves the damping ready for the next iteration.
fn Descent.improve(edit self, from: Trial, edit damping: F64) -> Trial? {
  spec design = old @tuner.design
  spec reference_move = move_from(design, from.centers, old damping, max_tries)
  proved require from.is_right(@tuner.design)
  proved require is_sound(@memo, @tuner.design), are_sound(@findings, @tuner.design)
  claim identical(@tuner, old @tuner) and identical(@memo, old @memo)
  claim are_sound(@findings, design)
  claim (result is none) == (reference_move is none)
  claim if result is some(better) and reference_move is some(move) {
    better.is_right(design) and better.centers == move.centers and identical(damping, move.damping)
  }

  equations = @equations_at(from)
  room = limits(@tuner.design, from.centers)
  var refused = List<Int>()
  for tries in 0..max_tries {
    invariant identical(move_from(design, from.centers, damping, max_tries - tries), reference_move)
    invariant refused.is_empty() or not (cost_at(design, refused) < from.cost)

    if damping > most_damping { break }
    step = equations.step(damping, room)
    wanted = moved_by(step, from.centers)
    if wanted == from.centers { break }

    centers = nearest(@tuner.design, wanted)
    if centers != refused and centers != from.centers {
      // A first try nearly always helps, and another iteration follows unless it gains very little.
      is_promising = refused.is_empty() and equations.gain(step) > least_gain * from.cost
      trial = @trial(centers, with_nudges: is_promising)
      if trial.cost < from.cost {
        damping = max(damping / 5.0, least_damping)
        return trial
      }

      refused = take trial.centers
    }

    damping *= 8.0
  }

  none
}

fn moved_by(step: [F64], centers: [Int]) -> List<Int> {
  List.filled_by(step.size, i => centers[i] + flute.from_mm(step[i]))
}

// A slope is the cents that a note rises as a hole moves a millimeter toward the foot. A note
// that's lost has none, so it doesn't pull on any hole.
fn Descent.equations_at(edit self, from: Trial) -> Equations {
  proved require from.is_right(@tuner.design)
  claim reference_equations(@tuner.design, from.centers) is some(expected)
    and identical(result, expected)

  note_count = @tuner.design.notes.size
  if from.errors.size > note_count { return equations_of(from.errors, note_count) }
  equations_of(@tuner.errors(edit @scratch, from.centers, with_nudges: true), note_count)
}

fn equations_of(errors: [F64], note_count: Size) -> Equations {
  Equations(slopes_in(errors, note_count), errors[..note_count].map(error => known(error, 0.0)))
}

simd fn slopes_in(errors: [F64], note_count: Size) -> List<F64> {
  simd512.enable()
  var slopes = copy errors[note_count..]
  for at in 0..slopes.size by note_count {
    for note, edit slope in slopes[at..at + note_count] { slope -= errors[note] }
  }

  for edit slope in slopes {
    slope = if slope.abs() < jump_cents { slope / mm(nudge) } else { 0.0 }
  }

  slopes
}

// How far each hole can move, in millimeters. Knowing this lets holes that touch slide together.
fn limits(design: Flute, centers: [Int]) -> List<Limit> {
  var room = List<Limit>()
  for i, hole in design.holes {
    room.push(Limit { plus: i, slack: mm(centers[i] - layout.first_center(design, hole)) })
    room.push(Limit { minus: i, slack: mm(layout.last_center(design, hole) - centers[i]) })
    if i > 0 {
      closest = centers[i - 1] + layout.spacing(design, design.holes[i - 1].diameter, hole.diameter)
      room.push(Limit { plus: i, minus: i - 1, slack: mm(centers[i] - closest) })
    }
  }

  room
}
