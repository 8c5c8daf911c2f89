// Lays out a plan for the workshop.
import unicode
import ./flute { Flute, Note, mm_text, reads_as }
import ./pitch
import ./plan { Plan }

const hole_headings: List<Text> = ["hole", "diameter", "from cork", "from mouth", "from foot"]
const note_headings: List<Text> = ["note", "fingering", "intended Hz", "predicted Hz", "cents"]
const advice = "These pitches are a model's. Drill undersize, and finish the tuning by hand.\n"

// A note is doubtful if rounding the holes moves it further than this.
const most_steady_cents = 50.0

// `blank` is the design as it was read. Only the lines on cutting use it, and all the rest goes by
// the plan's own tube.
pub fn text(blank: Flute, plan: Plan) -> Text {
  claim result.contains(hole_table(plan)) and result.contains(note_table(plan))

  length = mm_text(plan.tube.length())
  heading =
    "Drilling plan for a tube of {length} mm from cork to foot. Positions are of hole centers.\n"
  cutting = cutting_lines(blank, plan)
  "{heading}{cutting}\n{hole_table(plan)}\n{note_table(plan)}\n{summary(plan)}"
}

fn cutting_lines(blank: Flute, plan: Plan) -> Text {
  cut = blank.cut else return ""
  (whole, length) = (blank.length(), plan.tube.length())
  var lines = "Cut {mm_text(whole - length)} mm off the foot of the {mm_text(whole)} mm blank."
  if cut.shortest < cut.longest {
    if length == cut.shortest { lines.add(" That is the short end of the range.") }
    if length == cut.longest { lines.add(" That is the long end of the range.") }
  }

  if plan.trim is some(trim) {
    holes = if trim.has_holes { "only its drilled holes, all closed" } else { "no finger holes" }
    lines.add("\nWith {holes}, the cut tube sounds {trim.hertz.to_fixed(2)} Hz.")
  }

  lines + "\n"
}

fn hole_table(plan: Plan) -> Text {
  unicode.format_table(hole_rows(plan), [:left, :right, :right, :right, :right])
}

// Whether a row has this hole's diameter, and all three of its distances lead to this center.
spec fn shows_hole(row: [Text], tube: Flute, diameter: Int, center: Int) -> Bool {
  row.size == 5
    and reads_as(row[1], diameter)
    and reads_as(row[2], center)
    and reads_as(row[3], center - tube.mouth.center)
    and reads_as(row[4], tube.length() - center)
}

// The headings, the mouth hole, and then each finger hole at its planned position.
fn hole_rows(plan: Plan) -> List<List<Text>> {
  claim result.size == 2 + plan.tube.holes.size
  claim shows_hole(result[1], plan.tube, plan.tube.mouth.diameter, plan.tube.mouth.center)
  claim every i, hole in plan.tube.holes {
    shows_hole(result[2 + i], plan.tube, hole.diameter, plan.rounded.centers[i])
      and result[2 + i][0] == "{i + 1}"
  }

  tube = plan.tube
  var rows: List<List<Text>> = [hole_headings]
  rows.push(hole_row(tube, "mouth", tube.mouth.diameter, tube.mouth.center))
  for i, hole in tube.holes {
    rows.push(hole_row(tube, "{i + 1}", hole.diameter, plan.rounded.centers[i]))
  }

  rows
}

fn hole_row(tube: Flute, name: Str, diameter: Int, center: Int) -> List<Text> {
  claim shows_hole(result, tube, diameter, center) and result[0] == name

  from_mouth = center - tube.mouth.center
  [name, mm_text(diameter), mm_text(center), mm_text(from_mouth), mm_text(tube.length() - center)]
}

fn note_table(plan: Plan) -> Text {
  unicode.format_table(note_rows(plan), [:left, :left, :right, :right, :right])
}

// Whether a row has this note, with the error of this frequency or else the flag.
spec fn shows_note(row: [Text], note: Note, frequency: F64?) -> Bool {
  row.size == 5
    and row[0] == note.name
    and row[1] == note.is_open.map(is_open => if is_open { u8('o') } else { u8('x') })
    and row[2] == note.pitch.to_fixed(2)
    and match frequency {
      some(hertz) =>
        row[3] == hertz.to_fixed(2) and row[4] == signed(pitch.cents(hertz, note.pitch))
      none => row[3] == "NOT FOUND" and row[4] == "?"
    }
}

// The headings, and then each note of the chart in its order.
fn note_rows(plan: Plan) -> List<List<Text>> {
  claim result.size == 1 + plan.tube.notes.size
  claim every i, note in plan.tube.notes {
    shows_note(result[1 + i], note, plan.rounded.frequencies[i])
  }

  var rows: List<List<Text>> = [note_headings]
  for i, note in plan.tube.notes { rows.push(note_row(note, plan.rounded.frequencies[i])) }
  rows
}

fn note_row(note: Note, frequency: F64?) -> List<Text> {
  claim shows_note(result, note, frequency)

  fingering = fingering_text(note)
  intended = note.pitch.to_fixed(2)
  hertz = frequency else return [note.name, fingering, intended, "NOT FOUND", "?"]
  [note.name, fingering, intended, hertz.to_fixed(2), signed(pitch.cents(hertz, note.pitch))]
}

fn fingering_text(note: Note) -> Text {
  var fingering = ""
  for is_open in note.is_open {
    fingering.push(if is_open { 'o' } else { 'x' })
  }

  fingering
}

fn signed(cents: F64) -> Text {
  size = cents.abs().to_fixed(1)
  if size == "0.0" { size } else if cents < 0.0 { "-{size}" } else { "+{size}" }
}

fn summary(plan: Plan) -> Text {
  error_line(plan) + not_found_line(plan) + doubtful_lines(plan) + advice
}

// It only covers the notes that were found, and is left out if none was.
fn error_line(plan: Plan) -> Text {
  var errors = List<F64>()
  for i, note in plan.tube.notes {
    if plan.rounded.frequencies[i] is some(hertz) { errors.push(pitch.cents(hertz, note.pitch)) }
  }

  worst = errors.max_by(error => error.abs()) else return ""
  typical = (errors.sum(error => error * error) / F64(errors.size)).sqrt()
  "Remaining error: {typical.to_fixed(1)} cents RMS, {signed(worst)} at worst (+ is sharp).\n"
}

fn not_found_line(plan: Plan) -> Text {
  lost = plan.rounded.frequencies.count(frequency => frequency is none)
  if lost == 0 { return "" }
  "NOT FOUND: no playable resonance was found near {lost.with_noun("note", "notes")}.\n"
}

fn doubtful_lines(plan: Plan) -> Text {
  var lines = ""
  for i, note in plan.tube.notes {
    if is_doubtful(plan.unrounded.frequencies[i], plan.rounded.frequencies[i]) {
      named = "{note.name} {fingering_text(note)}"
      lines.add("Doubtful: {named} changes greatly when the holes are rounded.\n")
    }
  }

  lines
}

fn is_doubtful(unrounded: F64?, rounded: F64?) -> Bool {
  match (unrounded, rounded) {
    (some(before), some(after)) => pitch.cents(after, before).abs() > most_steady_cents
    (none, none) => false
    else => true
  }
}
