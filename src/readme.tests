// Runs the designs that README.md shows.
import server/scenarios { run_command }
import ./helpers/command { expect_plan, with_tool }
import ./helpers/samples
import ./slow_models/textbook

const readme: [u8] = embed "../README.md"

// The blank from the README's cut, as it would be played at each stage of the work.
const tubes_as_played: List<Text> = [
  "bore 570 19\nnote D4",
  "bore 555 19\nnote D4",
  "bore 555 19\nhole 8 at 385.2\nnote D4 x",
]

// The blocks of text that are shown under a heading, before the next one.
fn blocks_under(heading: Str) -> List<Text> {
  text = readme.utf8_lossy()
  rest = text.cut_text("\n{heading}\n").1 else return []
  blocks = rest.cut_text("\n#").0.split_text("```text\n")
  blocks[1..].map(block => Text(block.cut_text("```").0))
}

// The design that the first example gives on standard input.
fn example() -> Text {
  text = readme.utf8_lossy()
  rest = text.cut_text("tmp/flute - <<'END'\n").1 else return ""
  rest.cut_text("END\n").0
}

// The copies of a design that are shown in the step for setting `lip`.
fn lip_copies() -> List<Text> { blocks_under("### 2. Set `lip`") }

// A report's column of predicted pitches.
fn predictions(printed: Str) -> List<F64?> {
  printed.split_text("\n\n")[2].lines()[1..].map(line => {
    words = line.words().list()
    words[words.size - 2].to_float()
  })
}

test "the README's example prints what it shows" with scenarios {
  expect_plan(example(), blocks_under("## An example")[0].trim_end())
}

test "the README's blank gets the cut that it shows" with scenarios {
  blank = example().replace("bore 552 19\n", blocks_under("### 1. Describe the flute")[0])
  expect_plan(blank, blocks_under("#### The length")[0].trim_end())
}

test "the README's copy for setting `lip` predicts the 570 mm blank" with scenarios {
  blank = "wall 3\nmouth 17 10\nbore 570 19\nnote D4\n"
  expected = """
    Drilling plan for a tube of 570.00 mm from cork to foot. Positions are of hole centers.

    hole   diameter  from cork  from mouth  from foot
    mouth     10.00      17.00        0.00     553.00

    note  fingering  intended Hz  predicted Hz  cents
    D4                    293.66        283.71  -59.7

    Remaining error: 59.7 cents RMS, -59.7 at worst (+ is sharp).
    These pitches are a model's. Drill undersize, and finish the tuning by hand.
    """
  expect lip_copies().has(blank)
  expect_plan(blank, expected)
}

test "whatever the lip, each of the README's copies predicts the tube as it's played" (percent: u8)
    with scenarios {
  lip = "lip {percent % 91}\n"
  copies = lip_copies()
  expect copies.size == tubes_as_played.size
  with_tool(
    () => for i, lines in tubes_as_played {
      played = samples.from_text("{lip}wall 3\nmouth 17 10\n{lines}")
      centers: List<Int> = played.holes.map(hole => Int(hole.earliest))
      printed = run_command("--rounds 0 -", input: lip + copies[i]).stdout
      expect predictions(printed) is [some(hertz)]
        and textbook.resonates(played, centers, played.notes[0].is_open, hertz, 0.1)
    }
  )
}
