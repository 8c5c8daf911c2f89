// Lays out a plan for the workshop.
import unicode
import ./flute { Flute, Note, mm_text }
import ./pitch
import ./plan { Plan }

pub fn text(design: Flute, plan: Plan) -> Text {
  length = mm_text(design.length())
  heading =
    "Drilling plan for a tube of {length} mm from cork to foot. Positions are of hole centers.\n"
  [heading, hole_table(design, plan), note_table(design, plan), summary(design, plan)].join("\n")
}

fn hole_table(design: Flute, plan: Plan) -> Text {
  var rows: List<List<Text>> = [["hole", "diameter", "from cork", "from mouth", "from foot"]]
  rows.push(hole_row(design, "mouth", design.mouth.diameter, design.mouth.center))
  for i, hole in design.holes {
    rows.push(hole_row(design, "{i + 1}", hole.diameter, plan.centers[i]))
  }

  unicode.format_table(rows, [:left, :right, :right, :right, :right])
}

fn hole_row(design: Flute, name: Str, diameter: Int, center: Int) -> List<Text> {
  from_mouth = center - design.mouth.center
  [name, mm_text(diameter), mm_text(center), mm_text(from_mouth), mm_text(design.length() - center)]
}

fn note_table(design: Flute, plan: Plan) -> Text {
  var rows: List<List<Text>> = [["note", "fingering", "intended Hz", "predicted Hz", "cents"]]
  for i, note in design.notes { rows.push(note_row(note, plan.frequencies[i])) }
  unicode.format_table(rows, [:left, :left, :right, :right, :right])
}

fn note_row(note: Note, frequency: F64?) -> List<Text> {
  fingering = note.is_open.map(is_open => if is_open { "o" } else { "x" }).join("")
  intended = note.pitch.to_fixed(2)
  hertz = frequency else return [note.name, fingering, intended, "NOT FOUND", "?"]
  [note.name, fingering, intended, hertz.to_fixed(2), signed(pitch.cents(hertz, note.pitch))]
}

fn signed(cents: F64) -> Text {
  size = cents.abs().to_fixed(1)
  if size == "0.0" { size } else if cents < 0.0 { "-{size}" } else { "+{size}" }
}

fn summary(design: Flute, plan: Plan) -> Text {
  var errors = List<F64>()
  for i, note in design.notes {
    if plan.frequencies[i] is some(hertz) { errors.push(pitch.cents(hertz, note.pitch)) }
  }

  var lines = ""
  if errors.max_by(error => error.abs()) is some(worst) {
    typical = (errors.sum(error => error * error) / F64(errors.size)).sqrt()
    lines.add(
      "Remaining error: {typical.to_fixed(1)} cents RMS, {signed(worst)} at worst (+ is sharp).\n"
    )
  }

  lost = design.notes.size - errors.size
  if lost > 0 {
    lines.add(
      "NOT FOUND: no playable resonance was found near {lost.with_noun("note", "notes")}.\n"
    )
  }

  lines + "These pitches are a model's. Drill undersize, and finish the tuning by hand.\n"
}
