// The tests of `cut`: the search for a length, the plans that it gives, and then cuts with a ruler.
// Which lengths are passed over is in lengths.tests, and the pitch to trim to in trimming.tests.
import random
import server/scenarios { run_command }
import ./flute { Hole, mm_text }
import ./helpers/command { expect_plan, refusal, refusal_of_at, with_tool }
import ./helpers/designs {
  d_bore, d_holes, d_wall_and_mouth, three_hole_chart, three_holes, wall_and_mouth,
}
import ./helpers/samples
import ./plan { Plan, make }
import ./report
import ./ruler

// The README's three holes, already drilled, and a chart with no all-closed note.
const three_pinned = """
  hole 8 at 385.2
  hole 9 at 409.35
  hole 7 at 455
  note E4 xxo
  note F#4 xoo
  note G4 ooo
  """

fn chosen(design: Flute, rounds: Size) -> Choice {
  best_choice(design, lengths.usable(design), :lanes, rounds)
}

// A made-up or odd flute, with a range that often begins where its holes have no room.
fn any_blank(seed: Int, holes: Int) -> Flute {
  var rng = random.new(seed)
  (design, _) = if rng.chance(0.5) {
    samples.odd(seed, 3, holes, 2)
  } else {
    samples.made_up(seed, 3, holes, 2)
  }

  least = design.mouth.center + design.mouth.diameter / 2
  roomy = lengths.usable(Flute { ..design, cut: Cut { shortest: least, longest: design.length() } })
  longest = roomy.shortest + (rng.between(0, roomy.longest - roomy.shortest) >> rng.below(8))
  Flute { ..design, cut: Cut { shortest: rng.between(max(least, longest / 2), longest), longest } }
}

fn cost(plan: Plan) -> F64 {
  descent.cost_of_layout(Tuner(plan.tube, :plain), plan.rounded.centers)
}

fn tables(text: Str) -> List<Text> {
  design = samples.from_text(text)
  report.text(design, make(design, :lanes, 0)).split_text("\n\n").map(part => Text(part))[1..]
}

fn check_ruled_cut(blank: Flute, step: flute.Step) {
  ruled = Flute { ..blank, ruler: step }
  longest = lengths.usable(blank).longest
  uncut = make(Flute { ..ruled, cut: Cut { shortest: longest, longest } }, :lanes, 0)

  unruled = make(blank, :lanes, 0)
  tube = Flute { ..unruled.tube, ruler: step }
  centers = ruler.round(tube, step, unruled.rounded.centers)
  cost_if_rounded = descent.cost_of_layout(Tuner(tube, :plain), centers)

  plan = make(ruled, :lanes, 0)
  if tube.length() < longest and cost_if_rounded >= cost(uncut) {
    expect plan == uncut
  } else {
    expect plan.tube == tube and plan.rounded.centers == centers
    expect plan.unrounded.centers == unruled.rounded.centers and plan.trim == unruled.trim
  }
}

// The cone's rounded end makes the cost jump as the length changes.
test "with the holes pinned, the search does as well as trying every length" {
  set_time_limit(120s)
  var rng = random.new(each(0..6))
  design = samples.from_text("""
    wall 3
    mouth 17 10
    bore 300 19
    bore 300 19 {rng.between(17, 21)}
    cut 520 580
    hole 7 at {rng.between(440, 470)}
    note {rng.between(290, 298)} x
    note E4 o
    note D5 x
    """)
  every_length = List.filled_by(60_01, i => {
    tuned(design, :lanes, Start { length: 520_00 + i, centers: [0] })
  })

  found = chosen(design, 32)
  expect not every_length.any(choice => choice.beats(found))
}

test "of equal costs the search takes the longest tube, even across bands" {
  design = samples.from_text("wall 3\nmouth 17 10\nbore 600 19\ncut 100 555.55\nnote 20")
  expect chosen(design, each(0, 3)).length == 555_55
}

test "the search reaches each length in a tiny range, and on either side of a band's end" {
  range = each("486.6 486.61", "486.61 486.62", "486.55 486.7", "400 729.91", "400 729.93")
  design = samples.from_text("wall 3\nmouth 17 10\nbore 800 19\ncut {range}\nnote E4")
  expect chosen(design, 0).length == 486_61
}

test "the mark and the distances go by the cut tube, and not the blank" with scenarios {
  design = """
    {wall_and_mouth}
    bore 1200 19
    cut 550
    hole 8
    hole 9
    hole 8
    hole 8
    hole 10
    hole 7
    note D4 xxxxxx
    note E4 xxxxxo
    note F#4 xxxxoo
    note G4 xxxooo
    note A4 xxoooo
    note B4 xooooo
    note C#5 oooooo
    note D5 xxxxxx
    note E5 xxxxxo
    note F#5 xxxxoo
    note G5 xxxooo
    note A5 xxoooo
    note B5 xooooo
    """
  expected = """
    Drilling plan for a tube of 550.00 mm from cork to foot. Positions are of hole centers.
    Cut 650.00 mm off the foot of the 1200.00 mm blank.
    With no finger holes, the cut tube sounds 293.52 Hz.

    hole   diameter  from cork  from mouth  from foot
    mouth     10.00      17.00        0.00     533.00
    1          8.00     255.47      238.47     294.53
    2          9.00     293.08      276.08     256.92
    3          8.00     330.51      313.51     219.49
    4          8.00     384.26      367.26     165.74
    5         10.00     410.35      393.35     139.65
    6          7.00     451.76      434.76      98.24

    note  fingering  intended Hz  predicted Hz  cents
    D4    xxxxxx          293.66        292.34   -7.8
    E4    xxxxxo          329.63        330.69   +5.6
    F#4   xxxxoo          369.99        371.02   +4.8
    G4    xxxooo          392.00        393.24   +5.5
    A4    xxoooo          440.00        442.76  +10.8
    B4    xooooo          493.88        497.27  +11.8
    C#5   oooooo          554.37        554.42   +0.2
    D5    xxxxxx          587.33        586.85   -1.4
    E5    xxxxxo          659.26        656.77   -6.5
    F#5   xxxxoo          739.99        737.81   -5.1
    G5    xxxooo          783.99        782.63   -3.0
    A5    xxoooo          880.00        873.83  -12.2
    B5    xooooo          987.77        979.40  -14.7

    Remaining error: 8.1 cents RMS, -14.7 at worst (+ is sharp).
    These pitches are a model's. Drill undersize, and finish the tuning by hand.
    """
  expect_plan(design, expected)
}

test "a cone can be cut" with scenarios {
  design = """
    {d_wall_and_mouth}
    {d_bore}
    cut 450
    {d_holes}
    note F4 xxxxxx
    note G4 xxxxxo
    note A4 xxxxoo
    note Bb4 xxxooo
    note C5 xxoooo
    note D5 xooooo
    note E5 oooooo
    note F5 xxxxxx
    note G5 xxxxxo
    """
  expected = """
    Drilling plan for a tube of 450.00 mm from cork to foot. Positions are of hole centers.
    Cut 95.00 mm off the foot of the 545.00 mm blank.
    With no finger holes, the cut tube sounds 350.63 Hz.

    hole   diameter  from cork  from mouth  from foot
    mouth     10.50      19.00        0.00     431.00
    1          7.50     200.65      181.65     249.35
    2          8.50     235.30      216.30     214.70
    3          7.00     263.51      244.51     186.49
    4          8.00     313.03      294.03     136.97
    5          9.50     333.95      314.95     116.05
    6          6.00     363.52      344.52      86.48

    note  fingering  intended Hz  predicted Hz  cents
    F4    xxxxxx          349.23        348.19   -5.2
    G4    xxxxxo          392.00        392.45   +2.0
    A4    xxxxoo          440.00        439.98   -0.1
    Bb4   xxxooo          466.16        466.14   -0.1
    C5    xxoooo          523.25        523.22   -0.1
    D5    xooooo          587.33        587.32    0.0
    E5    oooooo          659.26        659.27    0.0
    F5    xxxxxx          698.46        702.64  +10.3
    G5    xxxxxo          783.99        782.82   -2.6

    Remaining error: 4.0 cents RMS, +10.3 at worst (+ is sharp).
    These pitches are a model's. Drill undersize, and finish the tuning by hand.
    """
  expect_plan(design, expected)
}

test "a cut that's past the foot, or leaves no room, is refused" with scenarios {
  blank = "{wall_and_mouth}\nbore 570 19\n"
  with_tool(() => {
    expect run_command("-", input: "{blank}cut 540 570.01\n{three_pinned}")
      == refusal("line 4: the cut is past the foot of the 570.00 mm blank")
    expect run_command("-", input: "{blank}cut 440 461.49\n{three_pinned}")
      == refusal_of_at(line: 7, hole: 3)

    // On the shortest tube, it would be hole 1 that left no room.
    expect run_command("-", input: "{blank}cut 440 500\n{three_pinned}\ngap 20")
      == refusal_of_at(line: 6, hole: 2)
  })
}

test "a tube with no holes is cut to its note" with scenarios {
  design = """
    {wall_and_mouth}
    bore 600 19
    cut 400 600
    note E4
    """
  expected = """
    Drilling plan for a tube of 486.61 mm from cork to foot. Positions are of hole centers.
    Cut 113.39 mm off the foot of the 600.00 mm blank.
    With no finger holes, the cut tube sounds 329.63 Hz.

    hole   diameter  from cork  from mouth  from foot
    mouth     10.00      17.00        0.00     469.61

    note  fingering  intended Hz  predicted Hz  cents
    E4                    329.63        329.63    0.0

    Remaining error: 0.0 cents RMS, 0.0 at worst (+ is sharp).
    These pitches are a model's. Drill undersize, and finish the tuning by hand.
    """
  expect_plan(design, expected)
}

test "a cut stops a gap below the last hole, however flat that leaves it" with scenarios {
  design = """
    {wall_and_mouth}
    bore 600 19
    cut 500 600
    hole 7 at 556
    note D4 x
    note D5 x
    """
  expected = """
    Drilling plan for a tube of 562.50 mm from cork to foot. Positions are of hole centers.
    Cut 37.50 mm off the foot of the 600.00 mm blank.
    With only its drilled holes, all closed, the cut tube sounds 287.38 Hz.

    hole   diameter  from cork  from mouth  from foot
    mouth     10.00      17.00        0.00     545.50
    1          7.00     556.00      539.00       6.50

    note  fingering  intended Hz  predicted Hz  cents
    D4    x               293.66        287.38  -37.5
    D5    x               587.33        576.05  -33.6

    Remaining error: 35.6 cents RMS, -37.5 at worst (+ is sharp).
    These pitches are a model's. Drill undersize, and finish the tuning by hand.
    """
  expect_plan(design, expected)
}

test "the long end of the range is named, with the first all-closed note" with scenarios {
  design = """
    {wall_and_mouth}
    bore 540 19
    cut 500 540
    {three_pinned}
    note D5 xxx
    note D4 xxx
    """
  expected = """
    Drilling plan for a tube of 540.00 mm from cork to foot. Positions are of hole centers.
    Cut 0.00 mm off the foot of the 540.00 mm blank. That is the long end of the range.
    With only its drilled holes, all closed, the cut tube sounds 597.04 Hz.

    hole   diameter  from cork  from mouth  from foot
    mouth     10.00      17.00        0.00     523.00
    1          8.00     385.20      368.20     154.80
    2          9.00     409.35      392.35     130.65
    3          7.00     455.00      438.00      85.00

    note  fingering  intended Hz  predicted Hz  cents
    E4    xxo             329.63        330.88   +6.5
    F#4   xoo             369.99        370.19   +0.9
    G4    ooo             392.00        392.80   +3.5
    D5    xxx             587.33        597.04  +28.4
    D4    xxx             293.66        298.45  +28.0

    Remaining error: 18.1 cents RMS, +28.4 at worst (+ is sharp).
    These pitches are a model's. Drill undersize, and finish the tuning by hand.
    """
  expect_plan(design, expected)
}

test "the short end of the range is named, with no all-closed note" with scenarios {
  design = """
    {wall_and_mouth}
    bore 620 19
    cut 570 600
    {three_pinned}
    """
  expected = """
    Drilling plan for a tube of 570.00 mm from cork to foot. Positions are of hole centers.
    Cut 50.00 mm off the foot of the 620.00 mm blank. That is the short end of the range.

    hole   diameter  from cork  from mouth  from foot
    mouth     10.00      17.00        0.00     553.00
    1          8.00     385.20      368.20     184.80
    2          9.00     409.35      392.35     160.65
    3          7.00     455.00      438.00     115.00

    note  fingering  intended Hz  predicted Hz  cents
    E4    xxo             329.63        328.03   -8.4
    F#4   xoo             369.99        369.75   -1.1
    G4    ooo             392.00        392.67   +3.0

    Remaining error: 5.2 cents RMS, -8.4 at worst (+ is sharp).
    These pitches are a model's. Drill undersize, and finish the tuning by hand.
    """
  expect_plan(design, expected)
}

// The first hole can't keep to the mark of a tube that's over 340 mm, and the note wants a longer
// one.
test "the last length that isn't passed over isn't called the end of the range" with scenarios {
  design = "wall 3\nmouth 20 10\nbore 600 19\ncut 300 600\nhole 8\nhole 8 at 111\nnote G4 xx"
  with_tool(() => {
    expect run_command("--rounds 0 -", input: design).stdout.lines()[1]
      == "Cut 260.00 mm off the foot of the 600.00 mm blank."
  })
}

test "a cut may count on a sliver of the next section" with scenarios {
  design = """
    {wall_and_mouth}
    bore 548 19
    bore 5 14
    bore 50 19
    cut 500 599
    note D4
    """
  expected = """
    Drilling plan for a tube of 548.01 mm from cork to foot. Positions are of hole centers.
    Cut 54.99 mm off the foot of the 603.00 mm blank.
    With no finger holes, the cut tube sounds 293.31 Hz.

    hole   diameter  from cork  from mouth  from foot
    mouth     10.00      17.00        0.00     531.01

    note  fingering  intended Hz  predicted Hz  cents
    D4                    293.66        293.31   -2.1

    Remaining error: 2.1 cents RMS, -2.1 at worst (+ is sharp).
    These pitches are a model's. Drill undersize, and finish the tuning by hand.
    """
  expect_plan(design, expected)
}

test "a cut is the same from both solvers, and is only shorter if it's better" (
  seed: u32,
  holes: u8,
) {
  blank = any_blank(seed, holes % 3)
  Cut { shortest, longest } = blank.lengths()
  plan = make(blank, :lanes, 1)
  expect plan == make(blank, :plain, 1)
  expect shortest <= plan.tube.length() <= longest
  expect cost(plan) <= cost(make(blank, :lanes, 0))

  uncut = make(Flute { ..blank, cut: Cut { shortest: longest, longest } }, :lanes, 1)
  expect plan == uncut or cost(plan) < cost(uncut)
}

test "the cut tube, written out, gets the same tables" (seed: u32) {
  var rng = random.new(seed)
  taper = rng.between(-5, 5)
  common = "wall 3\nmouth 17 10\nbore 200 19\nnote {rng.between(300, 500)} xx\nnote 560 xo\n"
  blank = "{common}bore 400 18 {18 + taper}\nhole 7\nhole 8\n"
  ranged = "{blank}cut 320 450"
  plan = make(samples.from_text(ranged), :lanes, 0)

  cone = plan.tube.length() - 200_00
  diameter = 18_00 + (taper * cone + 200).floor_div(400)
  written = "{common}bore {mm_text(cone)} 18 {mm_text(diameter)}\n"
  pinned =
    "hole 7 at {mm_text(plan.rounded.centers[0])}\nhole 8 at {mm_text(plan.rounded.centers[1])}"
  expect tables(ranged) == tables(written + pinned)
  expect tables("{blank}cut {mm_text(plan.tube.length())}") == tables("{written}hole 7\nhole 8")
}

test "a shorter cut isn't made if it's worse once the holes are rounded" with scenarios {
  design = """
    {wall_and_mouth}
    bore 570 19
    cut 520 550
    ruler 5
    {three_holes}
    {three_hole_chart}
    """
  expected = """
    Drilling plan for a tube of 550.00 mm from cork to foot. Positions are of hole centers.
    Cut 20.00 mm off the foot of the 570.00 mm blank. That is the long end of the range.
    With no finger holes, the cut tube sounds 293.52 Hz.

    hole   diameter  from cork  from mouth  from foot
    mouth     10.00      17.00        0.00     533.00
    1          8.00     385.00      368.00     165.00
    2          9.00     410.00      393.00     140.00
    3          7.00     455.00      438.00      95.00

    note  fingering  intended Hz  predicted Hz  cents
    D4    xxx             293.66        293.25   -2.5
    E4    xxo             329.63        329.84   +1.1
    F#4   xoo             369.99        369.57   -2.0
    G4    ooo             392.00        392.76   +3.4
    G5    ooo             783.99        782.44   -3.4

    Remaining error: 2.6 cents RMS, -3.4 at worst (+ is sharp).
    These pitches are a model's. Drill undersize, and finish the tuning by hand.
    """
  expect_plan(design, expected)
}

test "a ruled plan may be for the last length that isn't passed over" with scenarios {
  design = """
    wall 3
    mouth 20 10
    bore 400 19
    cut 320 400
    ruler 2
    hole 8
    hole 8 at 111
    hole 8
    note 463 xxx
    note 520 xxo
    """
  expected = """
    Drilling plan for a tube of 340.00 mm from cork to foot. Positions are of hole centers.
    Cut 60.00 mm off the foot of the 400.00 mm blank.
    With only its drilled holes, all closed, the cut tube sounds 463.05 Hz.

    hole   diameter  from cork  from mouth  from foot
    mouth     10.00      20.00        0.00     320.00
    1          8.00     100.00       80.00     240.00
    2          8.00     111.00       91.00     229.00
    3          8.00     276.00      256.00      64.00

    note  fingering  intended Hz  predicted Hz  cents
    463   xxx             463.00        462.52   -1.8
    520   xxo             520.00        520.27   +0.9

    Remaining error: 1.4 cents RMS, -1.8 at worst (+ is sharp).
    These pitches are a model's. Drill undersize, and finish the tuning by hand.
    """
  expect_plan(design, expected)
}

// Random charts press the holes against each other and the ends, where rounding has least room.
test "a ruler only changes a cut that would gain nothing, and its plan can be written out" (
  seed: u32,
  holes: u8,
  step: flute.Step,
) {
  blank = any_blank(seed, holes % 4)
  check_ruled_cut(blank, step)

  plan = make(Flute { ..blank, ruler: step }, :lanes, 0)
  var written = copy plan.tube
  for i, center in plan.rounded.centers {
    written.holes[i] = Hole { ..written.holes[i], earliest: center, latest: center }
  }

  again = make(written, :plain, 0)
  expect again.rounded == plan.rounded
}

// With a range this near to the best length, a cut gains about as much as a ruler can lose.
test "with a ruler, the cut is kept if it's better as drilled, and else the longest is planned" (
  seed: u32,
  step: flute.Step,
) {
  var rng = random.new(seed)
  longest: Length = rng.between(549_00, 552_00)
  text = "wall 3\nmouth 17 10\nbore 570 19\nhole 8\nhole 7\nnote D4 xx\nnote E4 xo\nnote F#4 oo\n"
  blank = Flute { ..samples.from_text(text), cut: Cut { shortest: 548_00, longest } }
  check_ruled_cut(blank, step)
}
