// Runs the designs that README.md shows.
import server/scenarios { run_command }
import ./helpers/command { expect_plan, with_tool }
import ./helpers/samples
import ./slow_models/textbook

const readme: [u8] = embed "../README.md"

// The blank from the README's cut, as it would be played at each stage of the work.
const tubes_as_played: List<Text> = [
  "bore 570 19\nnote D4",
  "bore 555 19\nnote D4",
  "bore 555 19\nhole 8 at 385.2\nnote D4 x",
]

// The copies of a design that README.md shows in its steps for setting `lip`.
fn lip_copies() -> List<Text> {
  text = readme.utf8_lossy()
  steps = text.cut_text("\n### Setting `lip`\n").1 else return []
  blocks = steps.cut_text("\n### ").0.split_text("```text\n")
  blocks[1..].map(block => Text(block.cut_text("```").0))
}

// A report's column of predicted pitches.
fn predictions(printed: Str) -> List<F64?> {
  printed.split_text("\n\n")[2].lines()[1..].map(line => {
    words = line.words().list()
    words[words.size - 2].to_float()
  })
}

test "the README's copy for setting `lip` predicts the 570 mm blank" with scenarios {
  blank = "wall 3\nmouth 17 10\nbore 570 19\nnote D4\n"
  expected = """
    Drilling plan for a tube of 570.00 mm from cork to foot. Positions are of hole centers.

    hole   diameter  from cork  from mouth  from foot
    mouth     10.00      17.00        0.00     553.00

    note  fingering  intended Hz  predicted Hz  cents
    D4                    293.66        283.71  -59.7

    Remaining error: 59.7 cents RMS, -59.7 at worst (+ is sharp).
    These pitches are a model's. Drill undersize, and finish the tuning by hand.
    """
  expect lip_copies().has(blank)
  expect_plan(blank, expected)
}

test "whatever the lip, each of the README's copies predicts the tube as it's played" (percent: u8)
    with scenarios {
  lip = "lip {percent % 91}\n"
  copies = lip_copies()
  expect copies.size == tubes_as_played.size
  with_tool(
    () => for i, lines in tubes_as_played {
      played = samples.from_text("{lip}wall 3\nmouth 17 10\n{lines}")
      centers: List<Int> = played.holes.map(hole => Int(hole.earliest))
      printed = run_command("--rounds 0 -", input: lip + copies[i]).stdout
      expect predictions(printed) is [some(hertz)]
        and textbook.resonates(played, centers, played.notes[0].is_open, hertz, 0.1)
    }
  )
}
