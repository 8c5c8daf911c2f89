// Made-up flutes, for the tests of several modules.
import random
import ../design as design_file
import ../flute { Flute }
import ../layout

pub fn from_text(text: Str) -> Flute { design_file.parse(text).design }

// This lets the tests try holes all along the tube, even beside the mouth hole.
const anywhere = "at 0 100000"

// A flute, and somewhere that its holes could go. Its bore has cones, cylinders and steps. Its
// fingerings are random, and so are its pitches, which span three octaves.
pub fn made_up(seed: Int, sections: Int, holes: Int, notes: Int) -> (Flute, List<Int>) {
  var rng = random.new(seed)
  var text = "wall {rng.between(1, 6)}\nmouth {rng.between(8, 25)} {rng.between(8, 12)}\n"
  length = rng.between(400, 800)
  var diameter = rng.between(14, 24)
  for _ in 0..sections {
    if rng.chance(0.1) { diameter = (diameter + rng.between(-2, 2)).clamp(12, 26) }
    start_diameter = diameter
    diameter = (diameter + rng.between(-1, 1)).clamp(12, 26)
    text.add("bore {length / sections} {start_diameter} {diameter}\n")
  }

  for _ in 0..holes { text.add("hole {rng.between(4, 11)} {anywhere}\n") }
  for _ in 0..notes {
    closed = rng.between(0, holes)
    marks = List.filled_by(holes, i => if i < closed or rng.chance(0.25) { "x" } else { "o" })
    text.add("note {250.0 * (3.0 * rng.float()).exp2()} {marks.join("")}\n")
  }

  design = from_text(text)
  wanted =
    List.filled_by(holes, _ => rng.between(design.length() * 2 / 5, design.length() * 9 / 10))
  (design, layout.fit(design, wanted.sorted()))
}

// A flute that no maker would want, though the program accepts it. Its bore is from 4 cm to 40 m
// long, with slivers and steps, and its pitches span the range of hearing. Its holes are as small
// as can be, and are often packed together or within a nudge of a joint.
pub fn odd(seed: Int, sections: Int, holes: Int, notes: Int) -> (Flute, List<Int>) {
  var rng = random.new(seed)
  length = 40 << rng.below(11)
  width = 2 << rng.below(8)
  var text = "wall {rng.between(0, 9)}\nmouth {rng.between(1, 10)} 1\ngap 0\n"
  text.add("lip {rng.between(0, 90)}\ntemperature {rng.between(-50, 60)}\n")
  for _ in 0..sections {
    if rng.chance(0.3) {
      text.add("bore {rng.between(1, 12)}e-2 {width} {width + 1}\n")
    }

    (first, last) = (rng.between(width, 2 * width), rng.between(width, 2 * width))
    text.add("bore {length.ceil_div(sections)} {first} {last}\n")
  }

  text.add("hole 1 {anywhere}\n".repeat(holes))
  for _ in 0..notes {
    marks = List.filled_by(holes, _ => if rng.chance(0.5) { "x" } else { "o" })
    text.add("note {20.0 * 1000.0.pow(rng.float())} {marks.join("")}\n")
  }

  design = from_text(text)
  wanted = List.filled_by(holes, _ => {
    joint = design.bore[rng.below(design.bore.size)].start
    if rng.chance(0.5) { joint + rng.between(-11, 1) } else { rng.below(design.length()) }
  })

  (design, layout.fit(design, wanted.sorted()))
}
