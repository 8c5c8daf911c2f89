import random

fn is_near(step: [F64], expected: [F64]) -> Bool {
  step.size == expected.size
    and List.filled_by(step.size, i => (step[i] - expected[i]).abs()).all(off => off < 1e-5)
}

// Two independent unknowns, which would like to move by 3 and by -1.
fn two_unknowns() -> Equations { Equations([1.0, 0.0, 0.0, 1.0], [-3.0, 1.0]) }

test "with no limits, a step removes the errors" {
  expect is_near(two_unknowns().step(1e-9, []), [3.0, -1.0])
}

test "damping shortens the step" { expect is_near(two_unknowns().step(1.0, []), [1.5, -0.5]) }

test "an unknown that affects nothing stays put" {
  expect is_near(Equations([2.0, 0.0], [4.0]).step(1e-9, []), [-2.0, 0.0])
}

test "a limit stops one unknown, and leaves the other free" {
  limits = [Limit { minus: 0, slack: 2.0 }, Limit { plus: 1, slack: 5.0 }]
  expect is_near(two_unknowns().step(1e-9, limits), [2.0, -1.0])
}

test "two unknowns that meet move on together" {
  expect is_near(two_unknowns().step(1e-9, [Limit { plus: 1, minus: 0, slack: 1.0 }]), [1.5, 0.5])
}

test "a problem that has an exact answer gets it" (seed: u32, size: u8) {
  var rng = random.new(seed)
  n = Int(size % 10)
  slopes = List.filled_by(n, _ => List.filled_by(n + 10, _ => rng.normal()))
  answer = List.filled_by(n, _ => rng.normal())
  errors = List.filled_by(n + 10, j => -math.dot(slopes.map(row => row[j]), answer))
  expect is_near(Equations(slopes.flatten(), errors).step(1e-9, []), answer)
}
