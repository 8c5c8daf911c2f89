// The tests of the pitch to trim to, which is the third line of a report with a cut.
import random
import server/scenarios { run_command }
import ./flute { mm_text }
import ./helpers/command { expect_plan, with_tool }
import ./helpers/designs { d_bore, d_chart, d_wall_and_mouth, three_hole_chart, wall_and_mouth }
import ./helpers/samples
import ./pitch
import ./plan { make }
import ./report
import ./slow_models/textbook

test "the pitch to trim to counts the holes that are already drilled" with scenarios {
  design = """
    {d_wall_and_mouth}
    {d_bore}
    bore 30 15.5
    cut 500 575
    hole 7.5 at 250.17
    hole 8.5 at 289.49
    hole 7 at 324.2
    hole 8 at 383.25
    hole 9.5 at 408.36
    hole 6 at 446.7
    {d_chart}
    """
  expected = """
    Drilling plan for a tube of 546.01 mm from cork to foot. Positions are of hole centers.
    Cut 28.99 mm off the foot of the 575.00 mm blank.
    With only its drilled holes, all closed, the cut tube sounds 292.62 Hz.

    hole   diameter  from cork  from mouth  from foot
    mouth     10.50      19.00        0.00     527.01
    1          7.50     250.17      231.17     295.84
    2          8.50     289.49      270.49     256.52
    3          7.00     324.20      305.20     221.81
    4          8.00     383.25      364.25     162.76
    5          9.50     408.36      389.36     137.65
    6          6.00     446.70      427.70      99.31

    note  fingering  intended Hz  predicted Hz  cents
    D4    xxxxxx          293.66        292.62   -6.2
    E4    xxxxxo          329.63        329.92   +1.5
    F#4   xxxxoo          369.99        369.46   -2.5
    G4    xxxooo          392.00        390.88   -4.9
    A4    xxoooo          440.00        440.35   +1.4
    B4    xooooo          493.88        494.00   +0.4
    C5    oxxooo          523.25        524.96   +5.7
    C#5   oooooo          554.37        551.75   -8.2
    D5    oxxxxx          587.33        590.15   +8.3
    E5    xxxxxo          659.26        658.02   -3.2
    F#5   xxxxoo          739.99        740.98   +2.3
    G5    xxxooo          783.99        785.78   +3.9
    A5    xxoooo          880.00        879.00   -2.0
    B5    xooooo          987.77        988.79   +1.8

    Remaining error: 4.5 cents RMS, +8.3 at worst (+ is sharp).
    These pitches are a model's. Drill undersize, and finish the tuning by hand.
    """
  expect_plan(design, expected)
}

test "the pitch to trim to doesn't count a hole that has a range or no `at`" with scenarios {
  design = """
    {wall_and_mouth}
    bore 570 19
    cut 549.5
    ruler 0.5
    hole 8 at 385.2
    hole 9 at 400 420
    hole 7
    {three_hole_chart}
    """
  expected = """
    Drilling plan for a tube of 549.50 mm from cork to foot. Positions are of hole centers.
    Cut 20.50 mm off the foot of the 570.00 mm blank.
    With only its drilled holes, all closed, the cut tube sounds 293.63 Hz.

    hole   diameter  from cork  from mouth  from foot
    mouth     10.00      17.00        0.00     532.50
    1          8.00     385.20      368.20     164.30
    2          9.00     409.50      392.50     140.00
    3          7.00     455.50      438.50      94.00

    note  fingering  intended Hz  predicted Hz  cents
    D4    xxx             293.66        293.50   -0.9
    E4    xxo             329.63        329.61   -0.1
    F#4   xoo             369.99        369.89   -0.5
    G4    ooo             392.00        392.71   +3.2
    G5    ooo             783.99        782.36   -3.6

    Remaining error: 2.2 cents RMS, -3.6 at worst (+ is sharp).
    These pitches are a model's. Drill undersize, and finish the tuning by hand.
    """
  expect_plan(design, expected)
}

// These deep holes bring the note within reach of 190 Hz, which the bare tube's isn't.
test "a bare tube's pitch that isn't found is left out, and doesn't change the exit code"
    with scenarios {
  design = """
    wall 40
    mouth 17 10 3
    bore 600 19
    cut 547
    hole 18 at 240 240.01
    hole 18 at 270 270.01
    note 190 xx
    note D5 xx
    """
  with_tool(() => {
    planned = run_command("-", input: design)
    expect planned.exit_code == 0 and planned.stdout.contains(" 600.00 mm blank.\n\nhole ")
  })
}

test "a pitch to trim to is found with two deep holes drilled, but not with one" with scenarios {
  tube = "wall 40\nmouth 17 10 3\nbore 600 19\ncut 547\nnote 190 xx\nnote D5 xx\nhole 18 at 240\n"
  with_tool(() => {
    expect run_command("-", input: "{tube}hole 18 at 270").stdout.lines()[2]
      == "With only its drilled holes, all closed, the cut tube sounds 262.02 Hz."
    planned = run_command("-", input: "{tube}hole 18 at 270 270.01")
    expect planned.exit_code == 0 and planned.stdout.contains(" 600.00 mm blank.\n\nhole ")
  })
}

// A maker who trims against a tuner plays the tube as it is, covering whichever holes it has.
test "the pitch to trim to is the cut tube's, with just its drilled holes, closed" (seed: u32) {
  var rng = random.new(seed)
  var holes = "", drilled = "", centers = List<Int>()
  for i in 0..3 {
    (hole, center) = ("hole {rng.between(5, 12)}", 250 + 70 * i + rng.below(40))
    kind = rng.below(4)
    holes.add(
      hole + ["", " at {center} {center}.01", " at {center}", " at {center} {center}"][kind]
    )
    holes.add("\n")
    if kind >= 2 {
      drilled.add("{hole}\n")
      centers.push(center * 100)
    }
  }

  common = "wall {rng.between(2, 6)}\nmouth 17 10\nruler {rng.between(1, 5_00)}e-2\n"
  closed = ["D4", "D5"][rng.below(2)]
  notes = "note E4 xxo\nnote {closed} xxx\nnote A5 xxx"
  design = samples.from_text("{common}bore 600 19\ncut 549 550\n{holes}{notes}")
  plan = make(design, :lanes, 0)
  (with_holes, sounds) = report.text(design, plan).lines()[2].cut_text(", the cut tube sounds ")
  expect with_holes
    == if centers.is_empty() {
      "With no finger holes"
    } else {
      "With only its drilled holes, all closed"
    }

  bore = "bore {mm_text(plan.tube.length())} 19\n"
  played = samples.from_text("{common}{bore}{drilled}note {closed} {"x".repeat(centers.size)}")
  note = played.notes[0]
  expect sounds?.trim_suffix(" Hz.").to_float() is some(hertz)
    and textbook.resonates(played, centers, note.is_open, hertz, 0.1)
    and pitch.cents(hertz, note.pitch).abs() < 100.0
}
