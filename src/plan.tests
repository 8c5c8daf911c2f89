import random
import ./design as design_file
import ./flute { Cut, Hole, Note, Section, mm_text }
import ./pitch
import ./report
import ./helpers/samples
import ./textbook

// A made-up flute whose notes are just what some hidden layout plays, so it can be tuned exactly.
fn tunable(seed: Int, sections: Int, holes: Int, notes: Int) -> Flute {
  (design, hidden) = samples.made_up(seed, sections, holes, notes)
  var played = List<Note>()
  for i, frequency in Tuner(design, :lanes).frequencies(hidden) {
    if frequency is some(hertz) { played.push(Note { ..design.notes[i], pitch: hertz }) }
  }

  Flute { ..design, notes: played }
}

fn is_in_tune(design: Flute, plan: Plan) -> Bool {
  for i, note in design.notes {
    hertz = plan.frequencies[i] else return false
    if pitch.cents(hertz, note.pitch).abs() > 1.0 { return false }
  }

  true
}

test "the search finds a hidden layout that's in tune" {
  set_time_limit(120s)
  design = tunable(each(0..8), 5, 6, 14)
  expect is_in_tune(design, make(design, :lanes, default_rounds))
}

test "it does so with thirty fingerings and fifty sections" {
  set_time_limit(120s)
  design = tunable(1, 50, 10, 30)
  expect is_in_tune(design, make(design, :lanes, 8))
}

// A tube of twice the hidden length nearly plays the chart too, in a higher register.
test "it finds a hidden length too, in a range of over an octave" {
  set_time_limit(120s)
  hidden = tunable(each(0..4), 3, 4, 10)
  (start, end) = (hidden.length(), hidden.length() * 11 / 5)
  extra = Section { start, end, start_diameter: 19_00, end_diameter: 19_00 }
  blank = Flute {
    ..hidden,
    bore: hidden.bore + [extra],
    cut: Cut { shortest: start * 2 / 3, longest: end },
  }

  expect is_in_tune(blank, make(blank, :lanes, 16))
}

// These charts are random, so the search presses the holes against each other and the tube's ends.
test "every note has its pitch at the planned positions, however hopeless the chart" (
  seed: u32,
  holes: u8,
) {
  (design, _) = samples.made_up(seed, 4, holes % 7, 5)
  plan = make(design, :lanes, 1)
  expect layout.fit(design, plan.centers) == plan.centers
  expect plan.frequencies.size == design.notes.size
  for i, note in design.notes {
    if plan.frequencies[i] is some(hertz) {
      expect textbook.resonates(design, plan.centers, note.is_open, hertz, 0.05)
    }
  }
}

test "holes with no room to move, or no note to tune, still get a plan" {
  tube = "bore 100 19\nwall 0\nmouth 15 10\ngap 0\n"
  packed = design_file.parse("{tube}{"hole 16\n".repeat(5)}note C7 xxxoo")
  expect make(packed, :lanes, 2).centers == [28_00, 44_00, 60_00, 76_00, 92_00]
  idle = design_file.parse("{tube}hole 1\nhole 1\nnote 20 xx\nnote 20000 xx")
  expect make(idle, :lanes, 2).centers.size == 2
}

test "an odd flute gets a plan too, and the same one from both solvers" (seed: u32, holes: u8) {
  (design, _) = samples.odd(seed, 3, holes % 4, 3)
  expect make(design, :lanes, 1) == make(design, :plain, 1)
}

// A maker who trims against a tuner plays the tube as it is, covering whichever holes it has.
test "the pitch to trim to is the cut tube's, with just its drilled holes, closed" (seed: u32) {
  var rng = random.new(seed)
  var holes = "", drilled = "", centers = List<Int>()
  for i in 0..3 {
    (hole, center) = ("hole {rng.between(5, 12)}", 250 + 70 * i + rng.below(40))
    kind = rng.below(4)
    holes.add(
      hole + ["", " at {center} {center}.01", " at {center}", " at {center} {center}"][kind]
    )
    holes.add("\n")
    if kind >= 2 {
      drilled.add("{hole}\n")
      centers.push(center * 100)
    }
  }

  common = "wall {rng.between(2, 6)}\nmouth 17 10\nruler {rng.between(1, 5_00)}e-2\n"
  closed = ["D4", "D5"][rng.below(2)]
  notes = "note E4 xxo\nnote {closed} xxx\nnote A5 xxx"
  design = design_file.parse("{common}bore 600 19\ncut 549 550\n{holes}{notes}")
  plan = make(design, :lanes, 0)
  (with_holes, sounds) = report.text(design, plan).lines()[2].cut_text(", the cut tube sounds ")
  expect with_holes
    == if centers.is_empty() {
      "With no finger holes"
    } else {
      "With only its drilled holes, all closed"
    }

  bore = "bore {mm_text(plan.tube.length())} 19\n"
  played = design_file.parse("{common}{bore}{drilled}note {closed} {"x".repeat(centers.size)}")
  note = played.notes[0]
  expect sounds?.trim_suffix(" Hz.").to_float() is some(hertz)
    and textbook.resonates(played, centers, note.is_open, hertz, 0.1)
    and pitch.cents(hertz, note.pitch).abs() < 100.0
}
