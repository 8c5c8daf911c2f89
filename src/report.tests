import random
import ./helpers/samples
import ./plan { Prediction }
import ./trimming { Trim }

pub const two_holes = """
  bore 500 19
  wall 3
  mouth 17 10
  hole 7.94
  hole 9
  note A4 xx
  note A5 xo
  note 1000 oo
  note A3 ox
  """

test "a report has every hole and every note" {
  tube = samples.from_text(two_holes)
  plan = Plan {
    tube,
    rounded: Prediction { centers: [300_05, 410_00], frequencies: [439.999, 882.0, 990.0, none] },
    unrounded: Prediction { centers: [300_07, 409_98], frequencies: [440.0, 882.1, 989.9, none] },
    trim: Trim { hertz: 441.0, has_holes: false },
  }

  expect text(tube, plan) == """
    Drilling plan for a tube of 500.00 mm from cork to foot. Positions are of hole centers.

    hole   diameter  from cork  from mouth  from foot
    mouth     10.00      17.00        0.00     483.00
    1          7.94     300.05      283.05     199.95
    2          9.00     410.00      393.00      90.00

    note  fingering  intended Hz  predicted Hz  cents
    A4    xx              440.00        440.00    0.0
    A5    xo              880.00        882.00   +3.9
    1000  oo             1000.00        990.00  -17.4
    A3    ox              220.00     NOT FOUND      ?

    Remaining error: 10.3 cents RMS, -17.4 at worst (+ is sharp).
    NOT FOUND: no playable resonance was found near 1 note.
    These pitches are a model's. Drill undersize, and finish the tuning by hand.

    """
}

test "if no note was found, no error is claimed" {
  tube = samples.from_text(two_holes)
  plan = Plan {
    tube,
    rounded: Prediction { centers: [300_00, 410_00], frequencies: [none, none, none, none] },
    unrounded: Prediction { centers: [300_00, 410_00], frequencies: [none, none, none, none] },
    trim: none,
  }

  report = text(tube, plan)
  expect report.contains("near 4 notes") and not report.contains("Remaining error")
}

// Whether a printed number is this value, rounded to the nearest `unit`.
fn is_rounded(word: Str, value: F64, unit: F64) -> Bool {
  word.to_float() is some(number) and (number - value).abs() <= 0.500_001 * unit
}

// The claims stop at the tables' cells, so this reads the finished text as a maker would.
test "every number in a report reads back as the plan's" (seed: u32, holes: u8, notes: u8) {
  (design, centers) = samples.odd(seed, 3, 1 + holes % 12, 1 + notes % 12)
  var rng = random.new(seed)
  errors: List<F64?> = design.notes.map(_ => {
    if rng.chance(0.2) { none } else { 600.0 * (2.0 * rng.float() - 1.0).powi(5) }
  })

  frequencies = List.filled_by(errors.size, i => {
    errors[i].map(cents => design.notes[i].pitch * (cents / 1200.0).exp2())
  })

  plan = Plan {
    tube: design,
    rounded: Prediction { centers, frequencies },
    unrounded: Prediction { centers, frequencies },
    trim: none,
  }

  report = text(design, plan)
  parts = report.split_text("\n\n").map(part => part.lines().map(line => line.words().list()))
  (hole_lines, note_lines) = (parts[1][2..], parts[2][1..])
  expect hole_lines.size == centers.size and note_lines.size == errors.size
  for i, center in centers {
    expect hole_lines[i][0] == "{i + 1}"
    lengths: List<Int> = [
      design.holes[i].diameter,
      center,
      center - design.mouth.center,
      design.length() - center,
    ]
    expect hole_lines[i][1..].map(word => word.to_float())
      == lengths.map(units => some(F64(units) / 100.0))
  }

  for i, note in design.notes {
    words = note_lines[i]
    expect words[0] == note.name and words[1].bytes.map(mark => mark == 'o') == note.is_open
    expect is_rounded(words[2], note.pitch, 0.01)
    if errors[i] is some(cents) and frequencies[i] is some(hertz) {
      expect is_rounded(words[3], hertz, 0.01) and is_rounded(words[4], cents, 0.1)
    } else {
      expect words[3..].join(" ") == "NOT FOUND ?"
    }
  }

  found = errors.filter_map(error => error)
  expect report.contains("near {errors.size - found.size} note") == (found.size < errors.size)
  if found.max_by(cents => cents.abs()) is some(worst) {
    remaining = parts[3][0]
    expect is_rounded(
      remaining[2],
      (found.sum(cents => cents * cents) / F64(found.size)).sqrt(),
      0.1,
    )
    expect is_rounded(remaining[5], worst, 0.1)
  }
}
