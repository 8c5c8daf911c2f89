import random { Rng }
import ./design as design_file
import ./mark

// The quarter mark is at 100.08 mm, and the foot is at 340.30.
fn rounded(holes: [Str], step: Step, centers: [Int]) -> List<Int> {
  lines = "{holes.join("\n")}\nnote A4 {"x".repeat(holes.size)}"
  tube = mark.apply(design_file.parse("bore 340.3 19\nwall 3\nmouth 20 10\n{lines}"))
  round(tube, step, layout.fit(tube, centers))
}

test "a hole goes to the nearest tick from the foot, and toward the foot from halfway" {
  expect rounded(["hole 8"], 1_00, [each(199_80, 200_29, 200_30, 200_79)]) == [200_30]
  expect rounded(["hole 8"], 1_00, [199_79]) == [199_30]
  expect rounded(["hole 8"], 3, [each(340_30 - 30_01, 340_30 - 29_99)]) == [340_30 - 30_00]
  expect rounded(["hole 8"], 1, [199_79]) == [199_79]
}

test "a hole that's already drilled stays" {
  expect rounded(["hole 8 at 200.29", "hole 8"], 1_00, [200_29, 250_00]) == [200_29, 250_30]
}

test "a hole takes the nearest tick in its range, or stays if there's none" {
  expect rounded(["hole 8 at 199.3 200.29"], 1_00, [200_29]) == [199_30]
  expect rounded(["hole 8 at 199.31 200.3"], 1_00, [199_31]) == [200_30]
  expect rounded(["hole 8 at 199.31 200.29"], 1_00, [200_00]) == [200_00]
}

test "only a hole with an `at` is rounded to above the quarter mark" {
  expect rounded(["hole 8"], 50, [100_08]) == [100_30]
  expect rounded(["hole 8"], 5_00, [100_08]) == [100_30]
  expect rounded(["hole 8"], 1_10, [100_08]) == [100_50]
  expect rounded(["hole 8"], 2_70, [100_08]) == [102_70]
  expect rounded(["hole 8 at 50 150"], 2_70, [100_08]) == [100_00]
}

test "holes that are packed together may move together" {
  expect rounded(["hole 8", "hole 8"], 1_00, [200_00, 211_00]) == [200_30, 211_30]
  expect rounded(["hole 8", "hole 8"], 1_00, [200_50, 211_50]) == [200_30, 211_30]
}

test "a hole takes the further tick if the nearer is too near the foot or the mouth hole" {
  expect rounded(["hole 8"], 5_00, [333_30]) == [330_30]
  expect rounded(["hole 8 at 0 300"], 5_00, [32_00]) == [35_30]
}

test "a hole makes way for one that's already drilled" {
  expect rounded(["hole 8", "hole 8 at 211"], 1_00, [200_00, 211_00]) == [199_30, 211_00]
  expect rounded(["hole 8 at 189.5", "hole 8"], 1_00, [189_50, 200_50]) == [189_50, 201_30]
}

test "of two holes that would be too close, the one that loses less gives way" {
  holes = ["hole 8", "hole 8", "hole 8"]
  expect rounded(holes, 5_00, [198_00, 211_00, 299_00]) == [195_30, 210_30, 300_30]
  expect rounded(holes, 5_00, [200_00, 212_00, 299_00]) == [200_30, 215_30, 300_30]
}

// At its nearest tick, the first hole would leave the second no tick, though it could still stay.
test "a hole gives way so that its neighbor can be on the ruler too" {
  expect rounded(["hole 8", "hole 8.6"], 1_00, [321_00, 332_70]) == [320_30, 332_30]
}

test "a hole with no room at either tick stays, and the rest are still rounded" {
  holes = ["hole 8", "hole 8 at 189", "hole 8", "hole 8 at 211.2"]
  expect rounded(holes, 1_00, [150_00, 189_00, 200_10, 211_20]) == [150_30, 189_00, 200_10, 211_20]
}

// A short tube with its holes close together, often against the mouth hole, the mark or the foot.
fn crowded_tube(edit rng: Rng, slack: Int) -> (Flute, List<Int>) {
  var edge = 25_00, centers = List<Int>(), lines = ""
  for _ in 0..rng.between(0, 4) {
    radius = rng.between(50, 5_00)
    center = edge + 3_00 + radius + max(0, rng.between(-slack, slack))
    range = match rng.below(5) {
      0 => "at {center}e-2"
      1 => "at {center - rng.below(slack)}e-2 {center + rng.below(slack)}e-2"
      2 => "at 0 1000"
      else => ""
    }

    lines.add("hole {2 * radius - rng.below(2) * min(1, radius - 50)}e-2 {range}\n")
    centers.push(center)
    edge = center + radius
  }

  foot = edge + 3_00 + rng.below(3 * slack)
  text = "bore {foot}e-2 19\nwall 3\nmouth 20 10\n{lines}note A4 {"x".repeat(centers.size)}"
  tube = mark.apply(design_file.parse(text))
  (tube, layout.fit(tube, centers))
}

// The ticket's rule for one hole, by walking up the ruler from the foot.
fn slow_nearest(foot: Int, step: Int, hole: Hole, center: Int) -> Int {
  var best: Int? = none
  for steps in 0..=foot / step {
    tick = foot - steps * step
    if tick < hole.earliest or tick > hole.latest { continue }
    if best is some(found) and (found - center).abs() <= (tick - center).abs() { continue }
    best = tick
  }

  best else center
}

// Every layout that fits, with each hole where it was or on a tick that's less than a step away.
fn all_roundings(tube: Flute, step: Int, centers: [Int]) -> List<List<Int>> {
  var layouts: List<List<Int>> = [[]]
  for center in centers {
    var longer = List<List<Int>>()
    for place in center - step + 1..center + step {
      if place == center or (tube.length() - place) % step == 0 {
        for above in layouts { longer.push(above + [place]) }
      }
    }

    layouts = longer
  }

  layouts.filter(each => layout.fit(tube, each) == each)
}

fn loss(tube: Flute, step: Int, centers: [Int], moved: [Int]) -> (Int, Int) {
  var distance = 0
  for i, center in centers { distance += (moved[i] - center).abs() }
  (moved.count(center => (tube.length() - center) % step != 0), distance)
}

test "holes go to their nearest ticks if they fit there, and else lose the least" (seed: u32) {
  var rng = random.new(seed)
  for step in [2, 10, 50, 1_00, 5_00, rng.between(1, 5_00)] {
    (tube, centers) = crowded_tube(edit rng, step)
    moved = round(tube, step, centers)
    nearest = List.filled_by(centers.size, i => {
      slow_nearest(tube.length(), step, tube.holes[i], centers[i])
    })

    layouts = all_roundings(tube, step, centers)
    expect layouts.has(moved)
    expect moved == nearest or not layouts.has(nearest)
    expect layouts.all(
      other => loss(tube, step, centers, moved) <= loss(tube, step, centers, other)
    )
  }
}
