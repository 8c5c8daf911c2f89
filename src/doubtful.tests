// The tests of the report's "Doubtful" lines, for notes that change greatly when holes are rounded.
import server/scenarios
import ./flute { Flute }
import ./helpers/command { expect_plan }
import ./helpers/designs { d_flute }
import ./helpers/samples
import ./plan { Plan, Prediction, make }
import ./report { two_holes }

test "a note that's lost by rounding is doubtful" with scenarios {
  expected = """
    Drilling plan for a tube of 545.00 mm from cork to foot. Positions are of hole centers.

    hole   diameter  from cork  from mouth  from foot
    mouth     10.50      19.00        0.00     526.00
    1          7.50     250.00      231.00     295.00
    2          8.50     288.50      269.50     256.50
    3          7.00     323.00      304.00     222.00
    4          8.00     385.50      366.50     159.50
    5          9.50     408.50      389.50     136.50
    6          6.00     447.50      428.50      97.50

    note  fingering  intended Hz  predicted Hz  cents
    D4    xxxxxx          293.66        293.10   -3.3
    E4    xxxxxo          329.63        329.59   -0.2
    F#4   xxxxoo          369.99        369.33   -3.1
    G4    xxxooo          392.00        389.27  -12.1
    A4    xxoooo          440.00        441.08   +4.3
    B4    xooooo          493.88        495.32   +5.0
    C5    oxxooo          523.25        524.69   +4.7
    C#5   oooooo          554.37        552.35   -6.3
    D5    oxxxxx          587.33        591.01  +10.8
    E5    xxxxxo          659.26        657.67   -4.2
    F#5   xxxxoo          739.99        740.83   +2.0
    G5    xxxooo          783.99        782.69   -2.9
    A5    xxoooo          880.00        879.43   -1.1
    B5    xooooo          987.77        990.63   +5.0
    Eb6   oooooo         1244.51     NOT FOUND      ?

    Remaining error: 5.6 cents RMS, -12.1 at worst (+ is sharp).
    NOT FOUND: no playable resonance was found near 1 note.
    Doubtful: Eb6 oooooo changes greatly when the holes are rounded.
    These pitches are a model's. Drill undersize, and finish the tuning by hand.
    """
  design = "{d_flute.utf8_lossy()}note Eb6 oooooo\nruler 0.5"
  expect_plan(design, expected, exit_code: 1)
}

test "a note that rounding moves to another resonance is doubtful" with scenarios {
  expected = """
    Drilling plan for a tube of 545.00 mm from cork to foot. Positions are of hole centers.

    hole   diameter  from cork  from mouth  from foot
    mouth     10.50      19.00        0.00     526.00
    1          7.50     253.00      234.00     292.00
    2          8.50     276.00      257.00     269.00
    3          7.00     323.50      304.50     221.50
    4          8.00     389.00      370.00     156.00
    5          9.50     401.50      382.50     143.50
    6          6.00     418.50      399.50     126.50

    note  fingering  intended Hz  predicted Hz   cents
    D4    xxxxxx          293.66        293.02    -3.8
    E4    xxxxxo          329.63        345.93   +83.6
    F#4   xxxxoo          369.99        376.34   +29.5
    G4    xxxooo          392.00        388.89   -13.8
    A4    xxoooo          440.00        440.44    +1.7
    B4    xooooo          493.88        510.81   +58.3
    C5    oxxooo          523.25        520.99    -7.5
    C#5   oooooo          554.37        552.93    -4.5
    D5    oxxxxx          587.33        589.93    +7.6
    E5    xxxxxo          659.26        682.84   +60.9
    F#5   xxxxoo          739.99        754.31   +33.2
    G5    xxxooo          783.99        782.18    -4.0
    A5    xxoooo          880.00        877.94    -4.0
    B5    xooooo          987.77       1011.87   +41.7
    C#6   xooooo         1108.73       1011.87  -158.3

    Remaining error: 53.7 cents RMS, -158.3 at worst (+ is sharp).
    Doubtful: C#6 xooooo changes greatly when the holes are rounded.
    These pitches are a model's. Drill undersize, and finish the tuning by hand.
    """
  design = "{d_flute.utf8_lossy()}note C#6 xooooo\nruler 0.5"
  expect_plan(design, expected)
}

// 50 cents above 880 Hz is 905.786 Hz, and 50 below 1000 is 971.532.
test "a note is doubtful if rounding finds it, loses it or moves it over 50 cents either way" {
  tube = samples.from_text(two_holes)
  plan = Plan {
    tube,
    rounded: Prediction { centers: [300_00, 410_00], frequencies: [440.0, 905.79, 971.53, none] },
    unrounded: Prediction { centers: [300_07, 409_98], frequencies: [none, 880.0, 1000.0, 220.0] },
    trim: none,
  }

  expect report.text(tube, plan).ends_with("""
    NOT FOUND: no playable resonance was found near 1 note.
    Doubtful: A4 xx changes greatly when the holes are rounded.
    Doubtful: A5 xo changes greatly when the holes are rounded.
    Doubtful: 1000 oo changes greatly when the holes are rounded.
    Doubtful: A3 ox changes greatly when the holes are rounded.
    These pitches are a model's. Drill undersize, and finish the tuning by hand.

    """)
  steady = Plan {
    ..plan,
    rounded: Prediction { ..plan.rounded, frequencies: [none, 905.78, 971.54, 220.0] },
  }

  expect not report.text(tube, steady).contains("Doubtful")
}

// High notes with random fingerings rely on weak resonances, which rounding may lose or bring out.
test "a report doubts just the notes that rounding finds, loses or moves by over 50 cents" (
  seed: u32,
  step: flute.Step,
) {
  (made_up, _) = samples.made_up(seed, 2, 4, 12)
  design = Flute { ..made_up, ruler: step }
  plan = make(design, :lanes, 0)
  unrounded = make(made_up, :lanes, 0).rounded.frequencies

  var doubts = List<Text>()
  for i, note in design.notes {
    is_steady = match (unrounded[i], plan.rounded.frequencies[i]) {
      (some(before), some(after)) => max(before / after, after / before) <= (1.0 / 24.0).exp2()
      (none, none) => true
      else => false
    }

    if is_steady { continue }
    marks = note.is_open.map(is_open => if is_open { "o" } else { "x" }).join("")
    doubts.push("Doubtful: {note.name} {marks} changes greatly when the holes are rounded.")
  }

  lines = report.text(design, plan).lines().map(line => Text(line))
  expect lines.count(line => line.starts_with("Doubtful")) == doubts.size
  expect lines[..lines.size - 1].last_items(doubts.size) == doubts
}
