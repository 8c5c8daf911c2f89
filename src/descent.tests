import ./helpers/designs { pipe }
import ./helpers/samples
import ./slow_models/slow_search

fn descend_from(text: Str, start: [Int]) -> slow_search.Trial {
  design = samples.from_text(pipe + text)
  slow_search.trial_near(design, descend(Tuner(design, :lanes), start).centers)
}

test "three holes are tuned to three notes, from either side" {
  start: List<Int> = each([350_00, 380_00, 410_00], [440_00, 480_00, 520_00])
  best = descend_from("hole 8\nhole 8\nhole 8\nnote E4 xxo\nnote F#4 xoo\nnote G4 ooo", start)
  expect best.errors.all(error => error is some(cents) and cents.abs() < 0.05)
}

test "a hole that can't reach its note stops at the end of its range" {
  expect descend_from("hole 8 at 470 490\nnote E4 o", [485_00]).centers == [470_00]
  expect descend_from("hole 8\nnote C4 o", [500_00]).centers == [540_00]
}

test "two holes that want the same place end up touching, at the best such place" {
  design = samples.from_text("{pipe}hole 8\nhole 8\nnote E4 ox\nnote E4 xo")
  tuner = Tuner(design, :lanes)
  best = descend(tuner, [380_00, 400_00])
  expect best.centers[1] - best.centers[0] == 11_00
  for center in 400_00..500_00 by 10 {
    expect best.cost <= slow_search.trial_near(design, [center, center + 11_00]).cost * 1.001
  }
}

test "a note that can't be found doesn't pull the others out of tune" {
  best = descend_from("hole 8\nnote E4 o\nnote D2 o", [400_00])
  expect best.errors[0] is some(cents) and cents.abs() < 0.05
  expect best.errors[1] is none
}

test "a descent ends just where the slow one does, whatever the memo has learned" (
  seed: u32,
  holes: u8,
  notes: u8,
) {
  (design, start) = samples.made_up(seed, 3, 1 + holes % 4, 1 + notes % 6)
  tuner = Tuner(design, :lanes)
  slow_search.Trial { centers, cost, .. } = slow_search.descend(design, start)
  var memo = Memo(start.size, 1000)
  for _ in 0..3 {
    (end, findings) = descend_below(tuner, memo, start, cost.nextafter(F64.infinity()))
    expect end == End { centers, cost }
    expect descend_below(tuner, memo, start, cost).0 is none
    memo.learn(findings)
  }
}

test "a descent that starts on another's track doesn't take its ending, since its damping differs" {
  (design, start) = samples.made_up(each(0..12), 3, 3, 5)
  tuner = Tuner(design, :lanes)
  var memo = Memo(start.size, 1000)
  for _ in 0..2 {
    memo.learn(descend_below(tuner, memo, start, F64.infinity()).1)
  }

  var damping = first_damping
  second =
    slow_search.improve(design, slow_search.trial_near(design, start), edit damping) else return
  slow_search.Trial { centers, cost, .. } = slow_search.descend(design, second.centers)
  (end, _) = descend_below(tuner, memo, second.centers, cost.nextafter(F64.infinity()))
  expect end == End { centers, cost }
}

test "the limit on tries never ends an iteration before the damping would" {
  expect least_damping * 8.0.powi(max_tries) > most_damping
}
