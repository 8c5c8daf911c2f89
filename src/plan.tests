import ./flute { Cut, Note, Section }
import ./helpers/samples
import ./pitch
import ./slow_models/textbook

// A made-up flute whose notes are just what some hidden layout plays, so it can be tuned exactly.
fn tunable(seed: Int, sections: Int, holes: Int, notes: Int) -> Flute {
  (design, hidden) = samples.made_up(seed, sections, holes, notes)
  var played = List<Note>()
  for i, frequency in Tuner(design, :lanes).frequencies(hidden) {
    if frequency is some(hertz) { played.push(Note { ..design.notes[i], pitch: hertz }) }
  }

  Flute { ..design, notes: played }
}

fn is_in_tune(design: Flute, plan: Plan) -> Bool {
  for i, note in design.notes {
    hertz = plan.rounded.frequencies[i] else return false
    if pitch.cents(hertz, note.pitch).abs() > 1.0 { return false }
  }

  true
}

test "the search finds a hidden layout that's in tune" {
  set_time_limit(120s)
  design = tunable(each(0..8), 5, 6, 14)
  expect is_in_tune(design, make(design, :lanes, default_rounds))
}

test "the search finds a hidden layout with thirty fingerings and fifty sections" {
  set_time_limit(120s)
  design = tunable(1, 50, 10, 30)
  expect is_in_tune(design, make(design, :lanes, 8))
}

// A tube of twice the hidden length nearly plays the chart too, in a higher register.
test "the search finds a hidden length, in a range of over an octave" {
  set_time_limit(120s)
  hidden = tunable(each(0..4), 3, 4, 10)
  (start, end) = (hidden.length(), hidden.length() * 11 / 5)
  extra = Section { start, end, start_diameter: 19_00, end_diameter: 19_00 }
  blank = Flute {
    ..hidden,
    bore: hidden.bore + [extra],
    cut: Cut { shortest: start * 2 / 3, longest: end },
  }

  expect is_in_tune(blank, make(blank, :lanes, 16))
}

// These charts are random, so the search presses the holes against each other and the tube's ends.
test "every note has its pitch at the planned positions, however hopeless the chart" (
  seed: u32,
  holes: u8,
) {
  (design, _) = samples.made_up(seed, 4, holes % 7, 5)
  plan = make(design, :lanes, 1)
  expect layout.fit(design, plan.rounded.centers) == plan.rounded.centers
  expect plan.rounded.frequencies.size == design.notes.size
  for i, note in design.notes {
    if plan.rounded.frequencies[i] is some(hertz) {
      expect textbook.resonates(design, plan.rounded.centers, note.is_open, hertz, 0.05)
    }
  }
}

test "holes with no room to move, or no note to tune, still get a plan" {
  tube = "bore 100 19\nwall 0\nmouth 15 10\ngap 0\n"
  packed = samples.from_text("{tube}{"hole 16\n".repeat(5)}note C7 xxxoo")
  expect make(packed, :lanes, 2).rounded.centers == [28_00, 44_00, 60_00, 76_00, 92_00]
  idle = samples.from_text("{tube}hole 1\nhole 1\nnote 20 xx\nnote 20000 xx")
  expect make(idle, :lanes, 2).rounded.centers.size == 2
}

test "an odd flute gets a plan too, and the same one from both solvers" (seed: u32, holes: u8) {
  (design, _) = samples.odd(seed, 3, holes % 4, 3)
  expect make(design, :lanes, 1) == make(design, :plain, 1)
}
