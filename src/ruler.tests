// The tests of `ruler`. Those of how it can change a cut are in cutting.tests, and those of the
// notes that it makes doubtful are in doubtful.tests.
import random { Rng }
import server/scenarios { run_command }
import ./helpers/command { expect_plan, refusal, with_tool }
import ./helpers/designs {
  d_bore, d_chart, d_holes, d_wall_and_mouth, three_hole_chart, three_holes, wall_and_mouth,
}
import ./helpers/samples
import ./mark

// The quarter mark is at 100.08 mm, and the foot is at 340.30.
fn rounded(holes: [Str], step: Step, centers: [Int]) -> List<Int> {
  lines = "{holes.join("\n")}\nnote A4 {"x".repeat(holes.size)}"
  tube = mark.apply(samples.from_text("bore 340.3 19\nwall 3\nmouth 20 10\n{lines}"))
  round(tube, step, layout.fit(tube, centers))
}

// A short tube with its holes close together, often against the mouth hole, the mark or the foot.
fn crowded_tube(edit rng: Rng, slack: Int) -> (Flute, List<Int>) {
  var edge = 25_00, centers = List<Int>(), lines = ""
  for _ in 0..rng.between(0, 4) {
    radius = rng.between(50, 5_00)
    center = edge + 3_00 + radius + max(0, rng.between(-slack, slack))
    range = match rng.below(5) {
      0 => "at {center}e-2"
      1 => "at {center - rng.below(slack)}e-2 {center + rng.below(slack)}e-2"
      2 => "at 0 1000"
      else => ""
    }

    lines.add("hole {2 * radius - rng.below(2) * min(1, radius - 50)}e-2 {range}\n")
    centers.push(center)
    edge = center + radius
  }

  foot = edge + 3_00 + rng.below(3 * slack)
  text = "bore {foot}e-2 19\nwall 3\nmouth 20 10\n{lines}note A4 {"x".repeat(centers.size)}"
  tube = mark.apply(samples.from_text(text))
  (tube, layout.fit(tube, centers))
}

// The nearest tick in a hole's range, found by walking up the ruler from the foot. Of two that are
// as near, the one toward the foot is met first, and is kept.
fn slow_nearest(foot: Int, step: Int, hole: Hole, center: Int) -> Int {
  var best: Int? = none
  for steps in 0..=foot / step {
    tick = foot - steps * step
    if tick < hole.earliest or tick > hole.latest { continue }
    if best is some(found) and (found - center).abs() <= (tick - center).abs() { continue }
    best = tick
  }

  best else center
}

// Every layout that fits, with each hole where it was or on a tick that's less than a step away.
fn all_roundings(tube: Flute, step: Int, centers: [Int]) -> List<List<Int>> {
  var layouts: List<List<Int>> = [[]]
  for center in centers {
    var longer = List<List<Int>>()
    for place in center - step + 1..center + step {
      if place == center or (tube.length() - place) % step == 0 {
        for above in layouts { longer.push(above + [place]) }
      }
    }

    layouts = longer
  }

  layouts.filter(each => layout.fit(tube, each) == each)
}

fn loss(tube: Flute, step: Int, centers: [Int], moved: [Int]) -> (Int, Int) {
  var distance = 0
  for i, center in centers { distance += (moved[i] - center).abs() }
  (moved.count(center => (tube.length() - center) % step != 0), distance)
}

test "a hole goes to the nearest tick from the foot, and toward the foot from halfway" {
  expect rounded(["hole 8"], 1_00, [each(199_80, 200_29, 200_30, 200_79)]) == [200_30]
  expect rounded(["hole 8"], 1_00, [199_79]) == [199_30]
  expect rounded(["hole 8"], 3, [each(340_30 - 30_01, 340_30 - 29_99)]) == [340_30 - 30_00]
  expect rounded(["hole 8"], 1, [199_79]) == [199_79]
}

test "a hole that's already drilled stays" {
  expect rounded(["hole 8 at 200.29", "hole 8"], 1_00, [200_29, 250_00]) == [200_29, 250_30]
}

test "a hole takes the nearest tick in its range, or stays if there's none" {
  expect rounded(["hole 8 at 199.3 200.29"], 1_00, [200_29]) == [199_30]
  expect rounded(["hole 8 at 199.31 200.3"], 1_00, [199_31]) == [200_30]
  expect rounded(["hole 8 at 199.31 200.29"], 1_00, [200_00]) == [200_00]
}

test "only a hole with an `at` is rounded to above the quarter mark" {
  expect rounded(["hole 8"], 50, [100_08]) == [100_30]
  expect rounded(["hole 8"], 5_00, [100_08]) == [100_30]
  expect rounded(["hole 8"], 1_10, [100_08]) == [100_50]
  expect rounded(["hole 8"], 2_70, [100_08]) == [102_70]
  expect rounded(["hole 8 at 50 150"], 2_70, [100_08]) == [100_00]
}

test "holes that are packed together may move together" {
  expect rounded(["hole 8", "hole 8"], 1_00, [200_00, 211_00]) == [200_30, 211_30]
  expect rounded(["hole 8", "hole 8"], 1_00, [200_50, 211_50]) == [200_30, 211_30]
}

test "a hole takes the further tick if the nearer is too near the foot or the mouth hole" {
  expect rounded(["hole 8"], 5_00, [333_30]) == [330_30]
  expect rounded(["hole 8 at 0 300"], 5_00, [32_00]) == [35_30]
}

test "a hole makes way for one that's already drilled" {
  expect rounded(["hole 8", "hole 8 at 211"], 1_00, [200_00, 211_00]) == [199_30, 211_00]
  expect rounded(["hole 8 at 189.5", "hole 8"], 1_00, [189_50, 200_50]) == [189_50, 201_30]
}

test "of two holes that would be too close, the one that loses less gives way" {
  holes = ["hole 8", "hole 8", "hole 8"]
  expect rounded(holes, 5_00, [198_00, 211_00, 299_00]) == [195_30, 210_30, 300_30]
  expect rounded(holes, 5_00, [200_00, 212_00, 299_00]) == [200_30, 215_30, 300_30]
}

// At its nearest tick, the first hole would leave the second no tick, though it could still stay.
test "a hole gives way so that its neighbor can be on the ruler too" {
  expect rounded(["hole 8", "hole 8.6"], 1_00, [321_00, 332_70]) == [320_30, 332_30]
}

test "a hole with no room at either tick stays, and the rest are still rounded" {
  holes = ["hole 8", "hole 8 at 189", "hole 8", "hole 8 at 211.2"]
  expect rounded(holes, 1_00, [150_00, 189_00, 200_10, 211_20]) == [150_30, 189_00, 200_10, 211_20]
}

test "holes go to their nearest ticks if they fit there, and else lose the least" (seed: u32) {
  var rng = random.new(seed)
  for step in [2, 10, 50, 1_00, 5_00, rng.between(1, 5_00)] {
    (tube, centers) = crowded_tube(edit rng, step)
    moved = round(tube, step, centers)
    nearest = List.filled_by(centers.size, i => {
      slow_nearest(tube.length(), step, tube.holes[i], centers[i])
    })

    layouts = all_roundings(tube, step, centers)
    expect layouts.has(moved)
    expect moved == nearest or not layouts.has(nearest)
    expect layouts.all(
      other => loss(tube, step, centers, moved) <= loss(tube, step, centers, other)
    )
  }
}

test "six holes are rounded to half millimeters" with scenarios {
  design = """
    {d_wall_and_mouth}
    ruler 0.5
    {d_bore}
    {d_holes}
    {d_chart}
    """
  expected = """
    Drilling plan for a tube of 545.00 mm from cork to foot. Positions are of hole centers.

    hole   diameter  from cork  from mouth  from foot
    mouth     10.50      19.00        0.00     526.00
    1          7.50     250.00      231.00     295.00
    2          8.50     289.50      270.50     255.50
    3          7.00     324.00      305.00     221.00
    4          8.00     383.50      364.50     161.50
    5          9.50     408.50      389.50     136.50
    6          6.00     446.50      427.50      98.50

    note  fingering  intended Hz  predicted Hz  cents
    D4    xxxxxx          293.66        293.09   -3.4
    E4    xxxxxo          329.63        330.12   +2.6
    F#4   xxxxoo          369.99        369.38   -2.9
    G4    xxxooo          392.00        390.69   -5.8
    A4    xxoooo          440.00        440.49   +1.9
    B4    xooooo          493.88        494.02   +0.5
    C5    oxxooo          523.25        525.11   +6.1
    C#5   oooooo          554.37        551.98   -7.5
    D5    oxxxxx          587.33        591.01  +10.8
    E5    xxxxxo          659.26        658.52   -1.9
    F#5   xxxxoo          739.99        740.88   +2.1
    G5    xxxooo          783.99        785.42   +3.1
    A5    xxoooo          880.00        879.15   -1.7
    B5    xooooo          987.77        988.80   +1.8

    Remaining error: 4.6 cents RMS, +10.8 at worst (+ is sharp).
    These pitches are a model's. Drill undersize, and finish the tuning by hand.
    """
  expect_plan(design, expected)
}

test "a ruler measures from the foot of the cut tube" with scenarios {
  design = """
    {wall_and_mouth}
    ruler 0.5
    bore 570 19
    cut 520 570
    {three_holes}
    {three_hole_chart}
    """
  expected = """
    Drilling plan for a tube of 549.17 mm from cork to foot. Positions are of hole centers.
    Cut 20.83 mm off the foot of the 570.00 mm blank.
    With no finger holes, the cut tube sounds 293.95 Hz.

    hole   diameter  from cork  from mouth  from foot
    mouth     10.00      17.00        0.00     532.17
    1          8.00     385.17      368.17     164.00
    2          9.00     409.17      392.17     140.00
    3          7.00     455.67      438.67      93.50

    note  fingering  intended Hz  predicted Hz  cents
    D4    xxx             293.66        293.67    0.0
    E4    xxo             329.63        329.55   -0.4
    F#4   xoo             369.99        370.12   +0.6
    G4    ooo             392.00        392.79   +3.5
    G5    ooo             783.99        782.53   -3.2

    Remaining error: 2.2 cents RMS, +3.5 at worst (+ is sharp).
    These pitches are a model's. Drill undersize, and finish the tuning by hand.
    """
  expect_plan(design, expected)
}

test "the pitches are for the rounded positions" with scenarios {
  design = """
    {wall_and_mouth}
    ruler 2
    bore 552 19
    {three_holes}
    {three_hole_chart}
    """
  expected = """
    Drilling plan for a tube of 552.00 mm from cork to foot. Positions are of hole centers.

    hole   diameter  from cork  from mouth  from foot
    mouth     10.00      17.00        0.00     535.00
    1          8.00     386.00      369.00     166.00
    2          9.00     410.00      393.00     142.00
    3          7.00     456.00      439.00      96.00

    note  fingering  intended Hz  predicted Hz  cents
    D4    xxx             293.66        292.23   -8.5
    E4    xxo             329.63        329.10   -2.8
    F#4   xoo             369.99        369.46   -2.5
    G4    ooo             392.00        392.05   +0.2
    G5    ooo             783.99        781.03   -6.5

    Remaining error: 5.1 cents RMS, -8.5 at worst (+ is sharp).
    These pitches are a model's. Drill undersize, and finish the tuning by hand.
    """
  expect_plan(design, expected)
}

test "a hole that's already drilled isn't rounded" with scenarios {
  design = """
    {wall_and_mouth}
    ruler 1
    bore 550.3 19
    hole 8
    hole 9
    hole 7 at 455.12
    {three_hole_chart}
    """
  expected = """
    Drilling plan for a tube of 550.30 mm from cork to foot. Positions are of hole centers.

    hole   diameter  from cork  from mouth  from foot
    mouth     10.00      17.00        0.00     533.30
    1          8.00     385.30      368.30     165.00
    2          9.00     409.30      392.30     141.00
    3          7.00     455.12      438.12      95.18

    note  fingering  intended Hz  predicted Hz  cents
    D4    xxx             293.66        293.09   -3.4
    E4    xxo             329.63        329.74   +0.6
    F#4   xoo             369.99        370.05   +0.3
    G4    ooo             392.00        392.69   +3.1
    G5    ooo             783.99        782.31   -3.7

    Remaining error: 2.6 cents RMS, -3.7 at worst (+ is sharp).
    These pitches are a model's. Drill undersize, and finish the tuning by hand.
    """
  expect_plan(design, expected)
}

test "a hole is only rounded within its range" with scenarios {
  design = """
    {wall_and_mouth}
    ruler 1
    bore 552 19
    hole 8 at 380 383.8
    hole 9 at 405.2 405.9
    hole 7 at 440 470
    {three_hole_chart}
    """
  expected = """
    Drilling plan for a tube of 552.00 mm from cork to foot. Positions are of hole centers.

    hole   diameter  from cork  from mouth  from foot
    mouth     10.00      17.00        0.00     535.00
    1          8.00     383.00      366.00     169.00
    2          9.00     405.90      388.90     146.10
    3          7.00     456.00      439.00      96.00

    note  fingering  intended Hz  predicted Hz  cents
    D4    xxx             293.66        292.22   -8.6
    E4    xxo             329.63        329.08   -2.9
    F#4   xoo             369.99        372.38  +11.1
    G4    ooo             392.00        394.91  +12.8
    G5    ooo             783.99        786.43   +5.4

    Remaining error: 8.9 cents RMS, +12.8 at worst (+ is sharp).
    These pitches are a model's. Drill undersize, and finish the tuning by hand.
    """
  expect_plan(design, expected)
}

test "a hole takes the further tick to keep its gap from one that's already drilled"
    with scenarios {
  design = """
    {wall_and_mouth}
    bore 552 19
    ruler 1
    gap 16
    hole 8 at 385.7
    hole 9
    hole 7
    note D4 xxx
    note E4 xxo
    note F#4 xoo
    note G4 ooo
    """
  expected = """
    Drilling plan for a tube of 552.00 mm from cork to foot. Positions are of hole centers.

    hole   diameter  from cork  from mouth  from foot
    mouth     10.00      17.00        0.00     535.00
    1          8.00     385.70      368.70     166.30
    2          9.00     411.00      394.00     141.00
    3          7.00     455.00      438.00      97.00

    note  fingering  intended Hz  predicted Hz  cents
    D4    xxx             293.66        292.23   -8.5
    E4    xxo             329.63        329.65   +0.1
    F#4   xoo             369.99        368.84   -5.4
    G4    ooo             392.00        392.09   +0.4

    Remaining error: 5.0 cents RMS, -8.5 at worst (+ is sharp).
    These pitches are a model's. Drill undersize, and finish the tuning by hand.
    """
  expect_plan(design, expected)
}

test "the coarsest ruler has a tick every 5 mm" with scenarios {
  design = """
    {wall_and_mouth}
    ruler 5
    bore 552 19
    {three_holes}
    {three_hole_chart}
    """
  expected = """
    Drilling plan for a tube of 552.00 mm from cork to foot. Positions are of hole centers.

    hole   diameter  from cork  from mouth  from foot
    mouth     10.00      17.00        0.00     535.00
    1          8.00     387.00      370.00     165.00
    2          9.00     407.00      390.00     145.00
    3          7.00     457.00      440.00      95.00

    note  fingering  intended Hz  predicted Hz  cents
    D4    xxx             293.66        292.23   -8.5
    E4    xxo             329.63        328.55   -5.7
    F#4   xoo             369.99        371.52   +7.1
    G4    ooo             392.00        391.94   -0.2
    G5    ooo             783.99        780.87   -6.9

    Remaining error: 6.4 cents RMS, -8.5 at worst (+ is sharp).
    These pitches are a model's. Drill undersize, and finish the tuning by hand.
    """
  expect_plan(design, expected)
}

test "a ruler's step that's out of range is refused" with scenarios {
  tube = "{wall_and_mouth}\nbore 552 19"
  reason = "isn't a length from 0.01 to 5.00 mm, with at most two decimals"
  with_tool(() => {
    expect run_command("-", input: "{tube}\nruler 0\n{three_holes}\n{three_hole_chart}\n")
      == refusal("line 4: '0' {reason}")
    expect run_command("-", input: "{tube}\n{three_holes}\nruler 5.01\n{three_hole_chart}\n")
      == refusal("line 7: '5.01' {reason}")
  })
}
