import random
import ./flute { Hole }
import ./helpers/samples
import ./layout { NoRoom }

fn blank(holes: [Text], shortest: Length, longest: Length) -> Flute {
  lines = "bore 600 19\nwall 3\nmouth 20 10\n{holes.join("\n")}\nnote D4 {"x".repeat(holes.size)}"
  Flute { ..samples.from_text(lines), cut: Cut { shortest, longest } }
}

test "a length with no room for the holes is passed over" {
  expect usable(blank(["hole 7 at 556"], 500_00, 600_00))
    == Cut { shortest: 562_50, longest: 600_00 }
  expect usable(blank(["hole 7 at 556"], 500_00, 562_49)) fails NoRoom { hole: 0 }
}

// The first hole can't be past 100 mm, which is the mark of a 340 mm tube.
test "a length whose mark can't be kept is passed over, unless that's so of them all" {
  holes: List<Text> = ["hole 8", "hole 8 at 111"]
  expect usable(blank(holes, 300_00, 600_00)) == Cut { shortest: 300_00, longest: 340_00 }
  expect usable(blank(holes, 340_00, 600_00)) == Cut { shortest: 340_00, longest: 340_00 }
  expect usable(blank(holes, 340_01, 600_00)) == Cut { shortest: 340_01, longest: 600_00 }
}

data Room { length: Int, first: List<Int>, last: List<Int> }

// Tries every length in the range, one at a time.
fn rooms(design: Flute, with_mark: Bool) -> List<Room> {
  var found = List<Room>(), quarter = 0
  for length in design.lengths().shortest..=design.lengths().longest {
    while with_mark and 3 * (quarter - design.mouth.center) < length - quarter { quarter += 1 }
    holes =
      design.holes.map(hole => if hole.has_at { hole } else { Hole { ..hole, earliest: quarter } })
    (first, last) = layout.extremes(Flute { ..design.cut_to(length), holes }) catch _ { continue }
    found.push(Room { length, first, last })
  }

  found
}

// These holes begin to fit at about 72 mm, and to keep to the mark just after. The last one's `at`
// may then rule the mark out again, so that only the middle of the range is left.
test "the usable lengths and the holes' reach are those found by trying every length" (seed: u32) {
  var rng = random.new(seed)
  var holes = List.filled_by(4, _ => "hole {rng.between(7_95, 8_05)}e-2")
  if rng.chance(0.8) { holes[3].add(" at 0 {rng.between(65_80, 66_80)}e-2") }
  shortest = rng.between(70_00, 74_00)
  design = blank(holes, shortest, shortest + rng.below(6_00))

  marked = rooms(design, with_mark: true)
  found = if marked.is_empty() { rooms(design, with_mark: false) } else { marked }
  if found.is_empty() {
    expect usable(design) fails NoRoom { .. }
    return
  }

  cut = usable(design)
  expect found.map(room => room.length)
    == List.filled_by(cut.longest - cut.shortest + 1, i => cut.shortest + i)
  (first, last) = extremes(design)
  for i in 0..holes.size {
    expect found.map(room => room.first[i]).min() == first[i]
    expect found.map(room => room.last[i]).max() == last[i]
  }
}
