// These tests run the real main on a simulated machine.
import random
import server/scenarios { CommandResult, run_command, start_command }
import ./flute { Flute }
import ./helpers/command { expect_plan, refusal, refusal_of_at, with_tool }
import ./helpers/designs {
  d_bore, d_chart, d_flute, d_holes, d_wall_and_mouth, one_octave, pipe, three_hole_chart,
  three_holes, wall_and_mouth,
}
import ./textbook

const readme: [u8] = embed "../README.md"

test "the example gets a plan, and the same one from the plain version" with scenarios {
  with_tool(() => {
    planned = run_command("--rounds 1 d-flute")
    expect planned.exit_code == 0 and planned.stderr == ""
    expect planned.stdout.contains("\nB5    xooooo ")
    expect run_command("--rounds 1 --plain d-flute") == planned
  })
}

test "a note with no resonance is flagged, and the exit code says so" with scenarios {
  with_tool(() => {
    planned = run_command("-", input: "{pipe}hole 8\nnote D4 x\nnote E4 o\nnote D2 x\n")
    expect planned.exit_code == 1 and planned.stderr == ""
    expect planned.stdout.contains("\nD2    x                73.42     NOT FOUND      ?\n")
  })
}

test "a flute with no finger holes just has its notes predicted" with scenarios {
  with_tool(() => {
    planned = run_command("-", input: "{pipe}note D4\nnote D5\nnote A5\n")
    expect planned.exit_code == 0 and planned.stdout.contains("\nA5 ")
  })
}

test "bad input gets a message and no plan" with scenarios {
  with_tool(() => {
    expect run_command("nothing") == refusal("\"nothing\": no such file or folder")
    expect run_command("-", input: pipe) == refusal("there's no line 'note PITCH FINGERING'")
    expect run_command("-", input: "{pipe}gap") == refusal("line 4: expected 'gap LENGTH'")
    expect run_command("-", input: "{pipe}hole 8 at 545\nnote D4 x")
      == refusal_of_at(line: 4, hole: 1)
  })
}

test "a reader that goes away ends the tool with 141" with scenarios {
  with_tool(() => {
    process = start_command("--rounds 0 d-flute")
    process.close_output()
    expect process.wait_for_exit(1m) == 141
  })
}

// These deep holes bring the note within reach of 190 Hz, which the bare tube's isn't.
test "a bare tube's pitch that isn't found is left out, and doesn't change the exit code"
    with scenarios {
  design = """
    wall 40
    mouth 17 10 3
    bore 600 19
    cut 547
    hole 18 at 240 240.01
    hole 18 at 270 270.01
    note 190 xx
    note D5 xx
    """
  with_tool(() => {
    planned = run_command("-", input: design)
    expect planned.exit_code == 0 and planned.stdout.contains(" 600.00 mm blank.\n\nhole ")
  })
}

test "once both of those holes are drilled, it's found, but not with just one" with scenarios {
  tube = "wall 40\nmouth 17 10 3\nbore 600 19\ncut 547\nnote 190 xx\nnote D5 xx\nhole 18 at 240\n"
  with_tool(() => {
    expect run_command("-", input: "{tube}hole 18 at 270").stdout.lines()[2]
      == "With only its drilled holes, all closed, the cut tube sounds 262.02 Hz."
    planned = run_command("-", input: "{tube}hole 18 at 270 270.01")
    expect planned.exit_code == 0 and planned.stdout.contains(" 600.00 mm blank.\n\nhole ")
  })
}

test "the pitch to trim to counts the holes that are already drilled" with scenarios {
  design = """
    {d_wall_and_mouth}
    {d_bore}
    bore 30 15.5
    cut 500 575
    hole 7.5 at 250.17
    hole 8.5 at 289.49
    hole 7 at 324.2
    hole 8 at 383.25
    hole 9.5 at 408.36
    hole 6 at 446.7
    {d_chart}
    """
  expected = """
    Drilling plan for a tube of 546.01 mm from cork to foot. Positions are of hole centers.
    Cut 28.99 mm off the foot of the 575.00 mm blank.
    With only its drilled holes, all closed, the cut tube sounds 292.62 Hz.

    hole   diameter  from cork  from mouth  from foot
    mouth     10.50      19.00        0.00     527.01
    1          7.50     250.17      231.17     295.84
    2          8.50     289.49      270.49     256.52
    3          7.00     324.20      305.20     221.81
    4          8.00     383.25      364.25     162.76
    5          9.50     408.36      389.36     137.65
    6          6.00     446.70      427.70      99.31

    note  fingering  intended Hz  predicted Hz  cents
    D4    xxxxxx          293.66        292.62   -6.2
    E4    xxxxxo          329.63        329.92   +1.5
    F#4   xxxxoo          369.99        369.46   -2.5
    G4    xxxooo          392.00        390.88   -4.9
    A4    xxoooo          440.00        440.35   +1.4
    B4    xooooo          493.88        494.00   +0.4
    C5    oxxooo          523.25        524.96   +5.7
    C#5   oooooo          554.37        551.75   -8.2
    D5    oxxxxx          587.33        590.15   +8.3
    E5    xxxxxo          659.26        658.02   -3.2
    F#5   xxxxoo          739.99        740.98   +2.3
    G5    xxxooo          783.99        785.78   +3.9
    A5    xxoooo          880.00        879.00   -2.0
    B5    xooooo          987.77        988.79   +1.8

    Remaining error: 4.5 cents RMS, +8.3 at worst (+ is sharp).
    These pitches are a model's. Drill undersize, and finish the tuning by hand.
    """
  expect_plan(design, expected)
}

test "it doesn't count a hole that has a range or no `at`" with scenarios {
  design = """
    {wall_and_mouth}
    bore 570 19
    cut 549.5
    ruler 0.5
    hole 8 at 385.2
    hole 9 at 400 420
    hole 7
    {three_hole_chart}
    """
  expected = """
    Drilling plan for a tube of 549.50 mm from cork to foot. Positions are of hole centers.
    Cut 20.50 mm off the foot of the 570.00 mm blank.
    With only its drilled holes, all closed, the cut tube sounds 293.63 Hz.

    hole   diameter  from cork  from mouth  from foot
    mouth     10.00      17.00        0.00     532.50
    1          8.00     385.20      368.20     164.30
    2          9.00     409.50      392.50     140.00
    3          7.00     455.50      438.50      94.00

    note  fingering  intended Hz  predicted Hz  cents
    D4    xxx             293.66        293.50   -0.9
    E4    xxo             329.63        329.61   -0.1
    F#4   xoo             369.99        369.89   -0.5
    G4    ooo             392.00        392.71   +3.2
    G5    ooo             783.99        782.36   -3.6

    Remaining error: 2.2 cents RMS, -3.6 at worst (+ is sharp).
    These pitches are a model's. Drill undersize, and finish the tuning by hand.
    """
  expect_plan(design, expected)
}

test "a mistyped `at` is blamed for the lack of room, and of two that clash, the later"
    with scenarios {
  mistyped = one_octave.replace("hole 6", "hole 6 at 44.67")
  clashing = one_octave
    .replace("hole 8.5", "hole 8.5 at 389.49")
    .replace("hole 8\n", "hole 8 at 380 390\n")
    .replace("hole 6", "hole 6 at 446.7")
  with_tool(() => {
    expect run_command("-", input: mistyped) == refusal_of_at(line: 11, hole: 6)
    expect run_command("-", input: clashing) == refusal_of_at(line: 9, hole: 4)
    expect run_command("-", input: "\u{feff}# hole 1\r\n\r\n{mistyped}")
      == refusal_of_at(line: 13, hole: 6)
  })
}

// On the shortest tube, it would be hole 3 that had no room.
test "no `at` is blamed if the holes wouldn't fit without any" with scenarios {
  holes = "hole 8\nhole 8\nhole 8 at 30 99\nnote A4 xxx\n"
  with_tool(() => {
    expect run_command("-", input: "{pipe}{holes}cut 30 57.99")
      == refusal("the holes don't fit on the tube: there's no room for hole 1")
    expect run_command("-", input: "{pipe}{holes.replace(" 99", " 40")}cut 30 57.99")
      == refusal("the holes don't fit on the tube: there's no room for hole 1")
    expect run_command("-", input: "{pipe}{holes.replace(" 99", " 40")}cut 30 58")
      == refusal_of_at(line: 6, hole: 3)
  })
}

// Whether the holes fit with only the first few `at`s, by packing them toward the mouth hole.
fn fit_with_ats(design: Flute, count: Int) -> Bool {
  var edge: Int = design.mouth.center + design.mouth.diameter / 2
  for i, hole in design.holes {
    var center = edge + design.gap + hole.diameter / 2
    if i < count {
      center = max(center, hole.earliest)
      if center > hole.latest { return false }
    }

    edge = center + hole.diameter / 2
  }

  edge + design.gap <= design.lengths().longest
}

test "whatever the holes, the first `at` that leaves no room is blamed, on its own line" (seed: u32)
    with scenarios {
  var rng = random.new(seed)
  var text = "{pipe}cut 30 {rng.between(60, 160)}\n", line_numbers = List<Int>()
  for i in 0..rng.between(1, 7) {
    text.add(["", "\n", "# hole 8\n"][rng.below(3)])
    at = 30 + 14 * i + rng.between(-8, 20)
    range = ["", "", " at {at}", " at {at} {at + rng.below(20)}"][rng.below(4)]
    text.add("hole {rng.between(4, 10)}{range}\n")
    line_numbers.push(text.lines().size)
  }

  count = line_numbers.size
  text.add("note C7 {"x".repeat(count)}")
  design = design_file.parse(text)
  fitting = List.filled_by(count + 1, ats => fit_with_ats(design, ats))
  with_tool(() => {
    answer = run_command("--rounds 0 -", input: text)
    match fitting.find(false) {
      none => expect answer.stderr == ""
      some(0) => expect answer.stderr.starts_with("flute: the holes don't fit on the tube: ")
      some(hole) => expect answer == refusal_of_at(line_numbers[hole - 1], hole)
    }
  })
}

// The copies of a design that README.md shows in its steps for setting `lip`.
fn lip_copies() -> List<Text> {
  text = readme.utf8_lossy()
  steps = text.cut_text("\n### Setting `lip`\n").1 else return []
  blocks = steps.cut_text("\n### ").0.split_text("```text\n")
  blocks[1..].map(block => Text(block.cut_text("```").0))
}

test "the README's copy for setting `lip` predicts the 570 mm blank" with scenarios {
  blank = "wall 3\nmouth 17 10\nbore 570 19\nnote D4\n"
  expected = """
    Drilling plan for a tube of 570.00 mm from cork to foot. Positions are of hole centers.

    hole   diameter  from cork  from mouth  from foot
    mouth     10.00      17.00        0.00     553.00

    note  fingering  intended Hz  predicted Hz  cents
    D4                    293.66        283.71  -59.7

    Remaining error: 59.7 cents RMS, -59.7 at worst (+ is sharp).
    These pitches are a model's. Drill undersize, and finish the tuning by hand.
    """
  expect lip_copies().has(blank)
  expect_plan(blank, expected)
}

// The blank from the README's cut, as it would be played at each stage of the work.
const tubes_as_played: List<Text> = [
  "bore 570 19\nnote D4",
  "bore 555 19\nnote D4",
  "bore 555 19\nhole 8 at 385.2\nnote D4 x",
]

test "whatever the lip, each of the README's copies predicts the tube as it's played" (percent: u8)
    with scenarios {
  lip = "lip {percent % 91}\n"
  copies = lip_copies()
  expect copies.size == tubes_as_played.size
  with_tool(
    () => for i, lines in tubes_as_played {
      played = design_file.parse("{lip}wall 3\nmouth 17 10\n{lines}")
      centers: List<Int> = played.holes.map(hole => Int(hole.earliest))
      printed = run_command("--rounds 0 -", input: lip + copies[i]).stdout
      expect predictions(printed) is [some(hertz)]
        and textbook.resonates(played, centers, played.notes[0].is_open, hertz, 0.1)
    }
  )
}

// A report's column of predicted pitches.
fn predictions(printed: Str) -> List<F64?> {
  printed.split_text("\n\n")[2].lines()[1..].map(line => {
    words = line.words().list()
    words[words.size - 2].to_float()
  })
}
