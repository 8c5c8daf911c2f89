import random
import ./design as design_file
import ./flute { Cut, Hole, Note, Section, mm_text }
import ./pitch
import ./report
import ./helpers/samples
import ./textbook

// A made-up flute whose notes are just what some hidden layout plays, so it can be tuned exactly.
fn tunable(seed: Int, sections: Int, holes: Int, notes: Int) -> Flute {
  (design, hidden) = samples.made_up(seed, sections, holes, notes)
  var played = List<Note>()
  for i, frequency in Tuner(design, :lanes).frequencies(hidden) {
    if frequency is some(hertz) { played.push(Note { ..design.notes[i], pitch: hertz }) }
  }

  Flute { ..design, notes: played }
}

fn is_in_tune(design: Flute, plan: Plan) -> Bool {
  for i, note in design.notes {
    hertz = plan.frequencies[i] else return false
    if pitch.cents(hertz, note.pitch).abs() > 1.0 { return false }
  }

  true
}

test "the search finds a hidden layout that's in tune" {
  set_time_limit(120s)
  design = tunable(each(0..8), 5, 6, 14)
  expect is_in_tune(design, make(design, :lanes, default_rounds))
}

test "it does so with thirty fingerings and fifty sections" {
  set_time_limit(120s)
  design = tunable(1, 50, 10, 30)
  expect is_in_tune(design, make(design, :lanes, 8))
}

// A tube of twice the hidden length nearly plays the chart too, in a higher register.
test "it finds a hidden length too, in a range of over an octave" {
  set_time_limit(120s)
  hidden = tunable(each(0..4), 3, 4, 10)
  (start, end) = (hidden.length(), hidden.length() * 11 / 5)
  extra = Section { start, end, start_diameter: 19_00, end_diameter: 19_00 }
  blank = Flute {
    ..hidden,
    bore: hidden.bore + [extra],
    cut: Cut { shortest: start * 2 / 3, longest: end },
  }

  expect is_in_tune(blank, make(blank, :lanes, 16))
}

// These charts are random, so the search presses the holes against each other and the tube's ends.
test "every note has its pitch at the planned positions, however hopeless the chart" (
  seed: u32,
  holes: u8,
) {
  (design, _) = samples.made_up(seed, 4, holes % 7, 5)
  plan = make(design, :lanes, 1)
  expect layout.fit(design, plan.centers) == plan.centers
  expect plan.frequencies.size == design.notes.size
  for i, note in design.notes {
    if plan.frequencies[i] is some(hertz) {
      expect textbook.resonates(design, plan.centers, note.is_open, hertz, 0.05)
    }
  }
}

test "holes with no room to move, or no note to tune, still get a plan" {
  tube = "bore 100 19\nwall 0\nmouth 15 10\ngap 0\n"
  packed = design_file.parse("{tube}{"hole 16\n".repeat(5)}note C7 xxxoo")
  expect make(packed, :lanes, 2).centers == [28_00, 44_00, 60_00, 76_00, 92_00]
  idle = design_file.parse("{tube}hole 1\nhole 1\nnote 20 xx\nnote 20000 xx")
  expect make(idle, :lanes, 2).centers.size == 2
}

test "an odd flute gets a plan too, and the same one from both solvers" (seed: u32, holes: u8) {
  (design, _) = samples.odd(seed, 3, holes % 4, 3)
  expect make(design, :lanes, 1) == make(design, :plain, 1)
}

// A made-up or odd flute, with a range that often begins where its holes have no room.
fn any_blank(seed: Int, holes: Int) -> Flute {
  var rng = random.new(seed)
  (design, _) = if rng.chance(0.5) {
    samples.odd(seed, 3, holes, 2)
  } else {
    samples.made_up(seed, 3, holes, 2)
  }

  least = design.mouth.center + design.mouth.diameter / 2
  roomy = lengths.usable(Flute { ..design, cut: Cut { shortest: least, longest: design.length() } })
  longest = roomy.shortest + (rng.between(0, roomy.longest - roomy.shortest) >> rng.below(8))
  Flute { ..design, cut: Cut { shortest: rng.between(max(least, longest / 2), longest), longest } }
}

fn cost(plan: Plan) -> F64 {
  descent.cost_of_layout(Tuner(plan.tube, :plain), plan.centers)
}

test "a cut is the same from both solvers, and is only shorter if it's better" (
  seed: u32,
  holes: u8,
) {
  blank = any_blank(seed, holes % 3)
  Cut { shortest, longest } = blank.lengths()
  plan = make(blank, :lanes, 1)
  expect plan == make(blank, :plain, 1)
  expect shortest <= plan.tube.length() <= longest
  expect cost(plan) <= cost(make(blank, :lanes, 0))

  uncut = make(Flute { ..blank, cut: Cut { shortest: longest, longest } }, :lanes, 1)
  expect plan == uncut or cost(plan) < cost(uncut)
}

fn tables(text: Str) -> List<Text> {
  design = design_file.parse(text)
  report.text(design, make(design, :lanes, 0)).split_text("\n\n").map(part => Text(part))[1..]
}

test "the cut tube, written out, gets the same tables" (seed: u32) {
  var rng = random.new(seed)
  taper = rng.between(-5, 5)
  common = "wall 3\nmouth 17 10\nbore 200 19\nnote {rng.between(300, 500)} xx\nnote 560 xo\n"
  blank = "{common}bore 400 18 {18 + taper}\nhole 7\nhole 8\n"
  ranged = "{blank}cut 320 450"
  plan = make(design_file.parse(ranged), :lanes, 0)

  cone = plan.tube.length() - 200_00
  diameter = 18_00 + (taper * cone + 200).floor_div(400)
  written = "{common}bore {mm_text(cone)} 18 {mm_text(diameter)}\n"
  pinned = "hole 7 at {mm_text(plan.centers[0])}\nhole 8 at {mm_text(plan.centers[1])}"
  expect tables(ranged) == tables(written + pinned)
  expect tables("{blank}cut {mm_text(plan.tube.length())}") == tables("{written}hole 7\nhole 8")
}

// Random charts press the holes against each other and the ends, where rounding has least room.
test "a ruler only changes a cut that would gain nothing, and its plan can be written out" (
  seed: u32,
  holes: u8,
  step: flute.Step,
) {
  blank = any_blank(seed, holes % 4)
  check_ruled_cut(blank, step)

  plan = make(Flute { ..blank, ruler: step }, :lanes, 0)
  var written = copy plan.tube
  for i, center in plan.centers {
    written.holes[i] = Hole { ..written.holes[i], earliest: center, latest: center }
  }

  again = make(written, :plain, 0)
  expect again.centers == plan.centers and again.frequencies == plan.frequencies
}

// A maker who trims against a tuner plays the tube as it is, covering whichever holes it has.
test "the pitch to trim to is the cut tube's, with just its drilled holes, closed" (seed: u32) {
  var rng = random.new(seed)
  var holes = "", drilled = "", centers = List<Int>()
  for i in 0..3 {
    (hole, center) = ("hole {rng.between(5, 12)}", 250 + 70 * i + rng.below(40))
    kind = rng.below(4)
    holes.add(
      hole + ["", " at {center} {center}.01", " at {center}", " at {center} {center}"][kind]
    )
    holes.add("\n")
    if kind >= 2 {
      drilled.add("{hole}\n")
      centers.push(center * 100)
    }
  }

  common = "wall {rng.between(2, 6)}\nmouth 17 10\nruler {rng.between(1, 5_00)}e-2\n"
  closed = ["D4", "D5"][rng.below(2)]
  notes = "note E4 xxo\nnote {closed} xxx\nnote A5 xxx"
  design = design_file.parse("{common}bore 600 19\ncut 549 550\n{holes}{notes}")
  plan = make(design, :lanes, 0)
  (with_holes, sounds) = report.text(design, plan).lines()[2].cut_text(", the cut tube sounds ")
  expect with_holes
    == if centers.is_empty() {
      "With no finger holes"
    } else {
      "With only its drilled holes, all closed"
    }

  bore = "bore {mm_text(plan.tube.length())} 19\n"
  played = design_file.parse("{common}{bore}{drilled}note {closed} {"x".repeat(centers.size)}")
  note = played.notes[0]
  expect sounds?.trim_suffix(" Hz.").to_float() is some(hertz)
    and textbook.resonates(played, centers, note.is_open, hertz, 0.1)
    and pitch.cents(hertz, note.pitch).abs() < 100.0
}

// With a range this near to the best length, a cut gains about as much as a ruler can lose.
test "with a ruler, the cut is kept if it's better as drilled, and else the longest is planned" (
  seed: u32,
  step: flute.Step,
) {
  var rng = random.new(seed)
  longest: Length = rng.between(549_00, 552_00)
  text = "wall 3\nmouth 17 10\nbore 570 19\nhole 8\nhole 7\nnote D4 xx\nnote E4 xo\nnote F#4 oo\n"
  blank = Flute { ..design_file.parse(text), cut: Cut { shortest: 548_00, longest } }
  check_ruled_cut(blank, step)
}

fn check_ruled_cut(blank: Flute, step: flute.Step) {
  ruled = Flute { ..blank, ruler: step }
  longest = lengths.usable(blank).longest
  uncut = make(Flute { ..ruled, cut: Cut { shortest: longest, longest } }, :lanes, 0)

  unruled = make(blank, :lanes, 0)
  tube = Flute { ..unruled.tube, ruler: step }
  rounded = Plan { ..unruled, tube, centers: ruler.round(tube, step, unruled.centers) }

  plan = make(ruled, :lanes, 0)
  if tube.length() < longest and cost(rounded) >= cost(uncut) {
    expect plan == uncut
  } else {
    expect plan.tube == tube and plan.centers == rounded.centers
    expect plan.unrounded == unruled.centers and plan.trim_pitch == unruled.trim_pitch
  }
}
