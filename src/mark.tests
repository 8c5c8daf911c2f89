// The tests of the quarter mark. Those of how it limits a cut are in lengths.tests.
import random
import server/scenarios { run_command }
import ./helpers/command { expect_plan, with_tool }
import ./helpers/designs { one_octave }
import ./helpers/samples
import ./layout { NoRoom }
import ./plan

const second_octave = """
  note D5  xxx xxx
  note E5  xxx xxo
  note F#5 xxx xoo
  note G5  xxx ooo
  note A5  xxo ooo
  note B5  xoo ooo
  """

// A quarter of the way from its mouth hole to its foot is 35.0025 mm from the cork.
const short_tube = """
  wall 3
  mouth 10 8
  bore 110.01 12
  hole 6
  hole 6
  hole 6
  hole 6
  hole 6
  hole 6
  note 1320 xxxxxx
  note 1560 xxxxoo
  note 1790 xxxooo
  """

const pinned_high = """
  wall 3
  mouth 17 10
  bore 552 19
  hole 4
  hole 4 at 100
  hole 8
  note D4 xxx
  note E4 xxo
  note D5 oxx
  """

const narrow_head = """
  wall 3
  mouth 12 8
  bore 60 10
  bore 340 14
  hole 10.5
  note 380 x
  note 440 o
  """

// The mark is at 100 mm.
const pipe = "bore 340 19\nwall 3\nmouth 20 10\n"

// What the maker is told: a plan, or why there's none.
fn answer(text: Str) -> Text {
  told = run_command("--rounds 1 -", input: text)
  told.stdout + told.stderr
}

// Where packing the holes from the foot stops, which a refusal that blames an `at` doesn't say.
fn hole_with_no_room(text: Str) -> Int? {
  _ = plan.make(samples.from_text(text), :lanes, 1) catch NoRoom { hole } { return hole }
  none
}

fn with_range(holes: [Text], range: Str) -> Text {
  holes.map(line => if line.contains("at") { line } else { "{line} at {range}" }).join("\n")
}

test "a chart of one octave doesn't put a hole beside the mouth hole" with scenarios {
  expected = """
    Drilling plan for a tube of 545.00 mm from cork to foot. Positions are of hole centers.

    hole   diameter  from cork  from mouth  from foot
    mouth     10.50      19.00        0.00     526.00
    1          7.50     248.23      229.23     296.77
    2          8.50     289.52      270.52     255.48
    3          7.00     324.84      305.84     220.16
    4          8.00     381.85      362.85     163.15
    5          9.50     407.60      388.60     137.40
    6          6.00     447.40      428.40      97.60

    note  fingering  intended Hz  predicted Hz  cents
    D4    xxxxxx          293.66        293.09   -3.4
    E4    xxxxxo          329.63        329.63    0.0
    F#4   xxxxoo          369.99        369.99    0.0
    G4    xxxooo          392.00        391.99    0.0
    A4    xxoooo          440.00        440.00    0.0
    B4    xooooo          493.88        493.88    0.0
    C#5   oooooo          554.37        554.37    0.0

    Remaining error: 1.3 cents RMS, -3.4 at worst (+ is sharp).
    These pitches are a model's. Drill undersize, and finish the tuning by hand.
    """
  expect_plan(one_octave, expected)
}

test "a chart of two octaves doesn't put a hole beside the mouth hole" with scenarios {
  expected = """
    Drilling plan for a tube of 545.00 mm from cork to foot. Positions are of hole centers.

    hole   diameter  from cork  from mouth  from foot
    mouth     10.50      19.00        0.00     526.00
    1          7.50     248.21      229.21     296.79
    2          8.50     289.77      270.77     255.23
    3          7.00     324.23      305.23     220.77
    4          8.00     383.05      364.05     161.95
    5          9.50     408.37      389.37     136.63
    6          6.00     446.70      427.70      98.30

    note  fingering  intended Hz  predicted Hz  cents
    D4    xxxxxx          293.66        293.10   -3.4
    E4    xxxxxo          329.63        330.01   +2.0
    F#4   xxxxoo          369.99        369.46   -2.5
    G4    xxxooo          392.00        391.02   -4.3
    A4    xxoooo          440.00        440.34   +1.3
    B4    xooooo          493.88        493.65   -0.8
    C#5   oooooo          554.37        554.34   -0.1
    D5    xxxxxx          587.33        588.95   +4.8
    E5    xxxxxo          659.26        658.34   -2.4
    F#5   xxxxoo          739.99        741.05   +2.5
    G5    xxxooo          783.99        786.12   +4.7
    A5    xxoooo          880.00        879.12   -1.7
    B5    xooooo          987.77        988.25   +0.8

    Remaining error: 2.8 cents RMS, +4.8 at worst (+ is sharp).
    These pitches are a model's. Drill undersize, and finish the tuning by hand.
    """
  expect_plan("{one_octave}\n{second_octave}", expected)
}

test "a hole with an `at` range may go beside the mouth hole" with scenarios {
  expected = """
    Drilling plan for a tube of 545.00 mm from cork to foot. Positions are of hole centers.

    hole   diameter  from cork  from mouth  from foot
    mouth     10.50      19.00        0.00     526.00
    1          7.50      43.23       24.23     501.77
    2          8.50     289.47      270.47     255.53
    3          7.00     325.11      306.11     219.89
    4          8.00     382.41      363.41     162.59
    5          9.50     408.26      389.26     136.74
    6          6.00     448.35      429.35      96.65

    note  fingering  intended Hz  predicted Hz  cents
    D4    xxxxxx          293.66        293.51   -0.9
    E4    xxxxxo          329.63        329.63    0.0
    F#4   xxxxoo          369.99        369.99    0.0
    G4    xxxooo          392.00        391.99    0.0
    A4    xxoooo          440.00        440.00    0.0
    B4    xooooo          493.88        493.89    0.0
    C#5   oooooo          554.37        554.36    0.0

    Remaining error: 0.3 cents RMS, -0.9 at worst (+ is sharp).
    These pitches are a model's. Drill undersize, and finish the tuning by hand.
    """
  expect_plan(one_octave.replace("hole 7.5", "hole 7.5 at 35 60"), expected)
}

test "the mark is rounded toward the foot, and kept at any cost in tuning" with scenarios {
  expected = """
    Drilling plan for a tube of 110.01 mm from cork to foot. Positions are of hole centers.

    hole   diameter  from cork  from mouth  from foot
    mouth      8.00      10.00        0.00     100.01
    1          6.00      35.01       25.01      75.00
    2          6.00      48.01       38.01      62.00
    3          6.00      61.01       51.01      49.00
    4          6.00      74.01       64.01      36.00
    5          6.00      87.01       77.01      23.00
    6          6.00     100.01       90.01      10.00

    note  fingering  intended Hz  predicted Hz   cents
    1320  xxxxxx         1320.00       1322.27    +3.0
    1560  xxxxoo         1560.00       1492.38   -76.7
    1790  xxxooo         1790.00       1666.58  -123.7

    Remaining error: 84.0 cents RMS, -123.7 at worst (+ is sharp).
    These pitches are a model's. Drill undersize, and finish the tuning by hand.
    """
  expect_plan("{short_tube}\ngap 7", expected)
}

test "the mark is dropped if it leaves too little room" with scenarios {
  expected = """
    Drilling plan for a tube of 110.01 mm from cork to foot. Positions are of hole centers.

    hole   diameter  from cork  from mouth  from foot
    mouth      8.00      10.00        0.00     100.01
    1          6.00      25.95       15.95      84.06
    2          6.00      39.08       29.08      70.93
    3          6.00      52.22       42.22      57.79
    4          6.00      65.23       55.23      44.78
    5          6.00      80.69       70.69      29.32
    6          6.00      94.58       84.58      15.43

    note  fingering  intended Hz  predicted Hz  cents
    1320  xxxxxx         1320.00       1320.00    0.0
    1560  xxxxoo         1560.00       1560.00    0.0
    1790  xxxooo         1790.00       1790.00    0.0

    Remaining error: 0.0 cents RMS, 0.0 at worst (+ is sharp).
    These pitches are a model's. Drill undersize, and finish the tuning by hand.
    """
  expect_plan("{short_tube}\ngap 7.01", expected)
}

test "the mark is dropped if another hole's `at` rules it out" with scenarios {
  expected = """
    Drilling plan for a tube of 552.00 mm from cork to foot. Positions are of hole centers.

    hole   diameter  from cork  from mouth  from foot
    mouth     10.00      17.00        0.00     535.00
    1          4.00      27.00       10.00     525.00
    2          4.00     100.00       83.00     452.00
    3          8.00     460.30      443.30      91.70

    note  fingering  intended Hz  predicted Hz  cents
    D4    xxx             293.66        292.50   -6.9
    E4    xxo             329.63        329.68   +0.3
    D5    oxx             587.33        600.16  +37.4

    Remaining error: 22.0 cents RMS, +37.4 at worst (+ is sharp).
    These pitches are a model's. Drill undersize, and finish the tuning by hand.
    """
  expect_plan(pinned_high, expected)
}

test "a hole isn't refused for a narrow head that's above the mark" with scenarios {
  expected = """
    Drilling plan for a tube of 400.00 mm from cork to foot. Positions are of hole centers.

    hole   diameter  from cork  from mouth  from foot
    mouth      8.00      12.00        0.00     388.00
    1         10.50     331.55      319.55      68.45

    note  fingering  intended Hz  predicted Hz  cents
    380   x               380.00        377.24  -12.6
    440   o               440.00        439.97   -0.1

    Remaining error: 8.9 cents RMS, -12.6 at worst (+ is sharp).
    These pitches are a model's. Drill undersize, and finish the tuning by hand.
    """
  expect_plan(narrow_head, expected)
}

// The tubes are short and have narrow parts, so that the mark often decides whether holes fit.
test "the answer is the one for `at MARK FOOT`, or for no mark if that has no room" (seed: u32)
    with scenarios {
  var rng = random.new(seed)
  (mouth, head) = (rng.between(4_00, 15_00), rng.between(10_00, 35_00))
  foot = head + rng.between(10_00, 80_00)
  holes = List.filled_by(rng.between(1, 5), _ => {
    first = rng.below(foot)
    range = " at {first}e-2 {rng.between(first, foot)}e-2"
    "hole {rng.between(2_00, 10_00)}e-2{if rng.chance(0.2) { range } else { "" }}"
  })

  tube = """
    wall 3
    mouth {mouth}e-2 6
    bore {head}e-2 {rng.between(7, 12)}
    bore {foot - head}e-2 12 {rng.between(8, 12)}
    note {rng.between(1500, 4000)} {"o".repeat(holes.size)}

    """

  var mark = mouth
  while 3 * (mark - mouth) < foot - mark { mark += 1 }
  (free, unmarked) = (tube + holes.join("\n"), tube + with_range(holes, "0 100000"))
  with_tool(() => {
    marked = answer(tube + with_range(holes, "{mark}e-2 {foot}e-2"))
    actual = answer(free)
    expect actual == if marked.contains("no room") { answer(unmarked) } else { marked }
    if actual.contains("no room") {
      expect hole_with_no_room(free) == hole_with_no_room(unmarked)
    }
  })
}

test "even the widest `at` overrides the mark, and only for its own hole" {
  design = samples.from_text("{pipe}hole 8 at 0 100000\nhole 8\nnote A4 xx")
  expect layout.fit(apply(design), [0, 0]) == [32_00, 100_00]
}

test "a narrow head counts against a hole if it reaches the mark, or if the mark is dropped"
    with scenarios {
  rest = "wall 3\nmouth 20 8\nnote A4 xx\nhole 12\nhole 4"
  too_wide = "flute: line 6: the hole is wider"
  with_tool(() => {
    expect answer("bore 99.99 10\nbore 240.01 19\n{rest}").starts_with("Drilling plan")
    expect answer("bore 100 10\nbore 240 19\n{rest}").starts_with(too_wide)
    expect answer("bore 60 10\nbore 280 19\n{rest} at 111").starts_with("Drilling plan")
    expect answer("bore 60 10\nbore 280 19\n{rest} at 110.99").starts_with(too_wide)
  })
}

test "a mouth hole that's past the foot is still refused" with scenarios {
  text = pipe.replace("mouth 20", each("mouth 340.01", "mouth 100000"))
  with_tool(() => {
    expect answer("{text}hole 8\nnote A4 x") == "flute: line 3: the mouth hole runs off the tube\n"
  })
}
