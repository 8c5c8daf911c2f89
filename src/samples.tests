// Made-up flutes, for the tests of several modules.
import random
import ./design as design_file
import ./flute { Flute }
import ./layout

// A flute, and somewhere that its holes could go. Its bore has cones, cylinders and steps. Its
// fingerings are random, and so are its pitches, which span three octaves.
pub fn made_up(seed: Int, sections: Int, holes: Int, notes: Int) -> (Flute, List<Int>) {
  var rng = random.new(seed)
  var text = "wall {rng.between(1, 6)}\nmouth {rng.between(8, 25)} {rng.between(8, 12)}\n"
  length = rng.between(400, 800)
  var diameter = rng.between(14, 24)
  for _ in 0..sections {
    if rng.chance(0.1) { diameter = (diameter + rng.between(-2, 2)).clamp(12, 26) }
    start_diameter = diameter
    diameter = (diameter + rng.between(-1, 1)).clamp(12, 26)
    text.add("bore {length / sections} {start_diameter} {diameter}\n")
  }

  for _ in 0..holes { text.add("hole {rng.between(4, 11)}\n") }
  for _ in 0..notes {
    closed = rng.between(0, holes)
    marks = List.filled_by(holes, i => if i < closed or rng.chance(0.25) { "x" } else { "o" })
    text.add("note {250.0 * (3.0 * rng.float()).exp2()} {marks.join("")}\n")
  }

  design = design_file.parse(text)
  wanted =
    List.filled_by(holes, _ => rng.between(design.length() * 2 / 5, design.length() * 9 / 10))
  (design, layout.fit(design, wanted.sorted()))
}
