import random { Rng }
import ./helpers/samples { from_text }

const everything = """
  # Every kind of line.
  note F#4 x xo   # A note may come before its holes.
  bore 150 19
  bore 400.25 18.5 12

  wall 3.5
  mouth 17 10 5
  hole 7.94
  hole 8 at 300
  hole 9 at 320 400
  note 440 ooo
  gap 2
  ruler 0.5
  a4 415
  temperature 25
  lip 50
  """

const least = "bore 500 19\nwall 3\nmouth 17 10\nnote D4"

// Returns the message for a design, with its line number in front.
fn refusal(text: Str) -> Text {
  _ = parse(text) catch e { return "{e.line_number else 0}: {e.message}" }
  "accepted"
}

test "every kind of line is read" {
  design = from_text(everything)
  expect design.bore == [
    Section { start: 0, end: 150_00, start_diameter: 19_00, end_diameter: 19_00 },
    Section { start: 150_00, end: 550_25, start_diameter: 18_50, end_diameter: 12_00 },
  ]
  expect design.mouth == Mouth { center: 17_00, diameter: 10_00, height: 5_00, covered: 0.5 }
  expect design.holes == [
    Hole { diameter: 7_94 },
    Hole { diameter: 8_00, earliest: 300_00, latest: 300_00, has_at: true },
    Hole { diameter: 9_00, earliest: 320_00, latest: 400_00, has_at: true },
  ]
  expect mark.apply(design).holes[0].earliest == 150_32
  expect (design.wall, design.gap, design.celsius) == (3_50, 2_00, 25.0)
  expect design.ruler == 50
  expect design.notes.map(note => note.name) == ["F#4", "440"]
  expect design.notes[0].is_open == [false, false, true]
  expect (design.notes[0].pitch - 348.97).abs() < 0.01
  expect design.notes[1].pitch == 440.0
}

test "each hole's line is counted from the top, with comments and blank lines" {
  expect parse(everything).hole_line_numbers == [8, 9, 10]
}

test "the optional lines have defaults" {
  design = from_text(least)
  expect design.mouth == Mouth { center: 17_00, diameter: 10_00, height: 3_00, covered: 0.25 }
  expect (design.gap, design.celsius) == (3_00, 22.0)
  expect design.ruler == 1
  expect (design.notes[0].pitch - 293.66).abs() < 0.01
}

test "a file from a Windows editor is read" {
  expect from_text("\u{feff}" + least.replace("\n", "\r\n")) == from_text(least)
}

test "a required line can't be left out" {
  keyword = each("bore", "wall", "mouth", "note")
  expect refusal(least.replace(keyword, "#")).starts_with("0: there's no line '{keyword} ")
}

test "a bad line is named, with what's wrong" {
  (line, message) = each(
    ("hloe 8", "'hloe' isn't one of bore, cut, wall,"),
    ("wall 4", "'wall' is on line 2 too"),
    ("gap", "expected 'gap LENGTH'"),
    ("gap -1", "'-1' isn't a length from 0.00 to 100000.00 mm"),
    ("bore 10", "expected 'bore "),
    ("bore 0 19", "'0' isn't a length from 0.01 to"),
    ("bore 99999 19", "the bore is longer than 100000.00 mm"),
    ("bore 10 19 0.5", "'0.5' isn't a length from 1.00 to"),
    ("bore 10.125 19", "'10.125' isn't a length"),
    ("cut", "expected 'cut SHORTEST [LONGEST]'"),
    ("cut 300 400 500", "expected 'cut "),
    ("cut 400.125", "'400.125' isn't a length"),
    ("cut 400.01 400", "the shortest length is past the longest one"),
    ("cut 500.01", "the cut is past the foot of the 500.00 mm blank"),
    ("cut 400 500.01", "the cut is past the foot"),
    ("cut 21.99 400", "the mouth hole would run off a tube of 21.99 mm"),
    ("cut 0", "the mouth hole would run off"),
    ("ruler", "expected 'ruler STEP'"),
    ("ruler 0.5 mm", "expected 'ruler STEP'"),
    ("ruler 0", "'0' isn't a length from 0.01 to 5.00 mm, with at most two decimals"),
    ("ruler 5.01", "'5.01' isn't a length from 0.01 to 5.00 mm"),
    ("ruler -1", "'-1' isn't a length"),
    ("ruler 0.125", "'0.125' isn't a length"),
    ("ruler 1/2", "'1/2' isn't a length"),
    ("hole 8 300", "expected 'hole "),
    ("hole 8 at 300 200", "the first position is past the last one"),
    ("temperature nan", "'nan' isn't a number from -50 to 60"),
    ("lip 100", "'100' isn't a number from 0 to 90"),
    ("note H4", "'H4' isn't a pitch"),
    ("note E4 o", "the flute has 0 holes, so"),
  )
  expect refusal("{least}\n{line}").starts_with("5: {message}")
}

test "a cut is one length or a range, and is given once" {
  expect from_text(least).cut is none
  expect from_text("cut 450.5\n{least}").cut == Cut { shortest: 450_50, longest: 450_50 }
  expect from_text("{least}\ncut 22 500").cut == Cut { shortest: 22_00, longest: 500_00 }
  expect refusal("{least}\ncut 400\ncut 400") == "6: 'cut' is on line 5 too"
}

test "a ruler's step is from 0.01 to 5 mm, and is given once" {
  expect from_text("ruler 0.01\n{least}").ruler == 1
  expect from_text("{least}\nruler 5").ruler == 5_00
  expect refusal("{least}\nruler 1\nruler 1") == "6: 'ruler' is on line 5 too"
}

// The narrow head ends at the mark of a 340 mm tube, and a hole stops 9 mm short of the foot.
test "a narrow part counts against a hole at any length that isn't passed over" {
  blank = "hole 12\nbore 100 10\nbore 300 19\nbore 100 10\nwall 3\nmouth 20 8\nnote A4 x"
  expect refusal("{blank}\ncut 340.01 408.99") == "accepted"
  expect refusal("{blank}\ncut {each("340 408.99", "340.01 409")}")
    .starts_with("1: the hole is wider")
}

// The holes fit on 126 mm, but only keep to the mark on 144 mm or more, where it's at 51 mm.
test "a length that's passed over for its mark gets no hole refused" {
  blank = "hole 12\nhole 12\nbore 50.99 10\nbore 300 19\nwall 3\nmouth 20 8\ngap 3\n"
  rest = "{"hole 15\n".repeat(3)}hole 12\nnote A4 xxxxxx\n"
  expect refusal("{blank}{rest}cut 100 144") == "accepted"
  expect refusal("{blank}{rest}cut 100 143.99").starts_with("1: the hole is wider")
}

test "a hole's width goes by the blank, and not by the rounded end of a cut cone" {
  rest = "wall 3\nmouth 17 8\nnote A4 x\nbore 1000 10 10.1\n"
  expect refusal("hole 10.02 at 200\n{rest}cut 240") == "accepted"
  expect refusal("hole 10.02 at 199.99\n{rest}cut 260").starts_with("1: the hole is wider")
}

test "a fingering has only x and o" {
  expect refusal("{least} h\nhole 8").starts_with("4: the flute has 1 hole, so")
}

test "the mouth hole has to be on the tube" {
  expect refusal(least.replace("17 10", each("5 10", "495 10", "17 19"))) == "accepted"
  expect refusal(least.replace("17 10", each("4.99 10", "495.01 10", "600 10")))
    == "3: the mouth hole runs off the tube"
  expect refusal(least.replace("17 10", "17 19.01")) == "3: the mouth hole is wider than the bore"
}

// A 10.16 mm hole stops 8.08 mm short of the foot, where the bore is 10.1616 mm.
test "a hole can't be allowed anywhere that it's wider than the bore" {
  tapered = "bore 500 20 10\nwall 3\nmouth 17 10\nnote D4 x\nhole"
  expect refusal("{tapered} {each("10", "10.01", "10.16", "15 at 100 250")}") == "accepted"
  expect refusal("{tapered} {each("10.17", "15 at 100 251")}").starts_with("5: the hole is wider")
}

// Writes a design as its maker might, with the kinds of line in any order. The lines of one kind
// keep theirs.
fn written(design: Flute, edit rng: Rng) -> Text {
  mouth = design.mouth
  var kinds: List<List<Text>> = [
    design.bore.map(each => {
      "bore {in_mm([each.end - each.start, each.start_diameter, each.end_diameter])}"
    }),
    design.holes.map(each => {
      "hole {in_mm([each.diameter])} at {in_mm([each.earliest, each.latest])}"
    }),
    design.notes.map(each => {
      "note {each.name} {each.is_open.map(is_open => if is_open { "o" } else { "x" }).join("")}"
    }),
    ["wall {in_mm([design.wall])}"],
    ["gap {in_mm([design.gap])}"],
    ["ruler {in_mm([design.ruler])}"],
    ["mouth {in_mm([mouth.center, mouth.diameter, mouth.height])}"],
    ["lip {mouth.covered * 100.0}"],
    ["temperature {design.celsius}"],
  ]

  if design.cut is some(cut) { kinds.push(["cut {in_mm([cut.shortest, cut.longest])}"]) }

  var text = ""
  while not kinds.is_empty() {
    line = kinds[rng.below(kinds.size)].remove(0)
    text.add(line + ["\n", "\r\n", " # note A4 x\n", "\n\n\t", "\n#hole 8\n"][rng.below(5)])
    kinds.retain(lines => not lines.is_empty())
  }

  text
}

fn in_mm(values: [Int]) -> Text { values.map(units => "{F64(units) / 100.0}").join(" ") }

fn any_design(edit rng: Rng) -> Flute {
  var bore = List<Section>(), start: Length = 0
  for _ in 0..rng.between(1, 5) {
    end = start + rng.between(40_00, 200_00)
    (start_diameter, end_diameter) = (rng.between(12_00, 30_00), rng.between(12_00, 30_00))
    bore.push(Section { start, end, start_diameter, end_diameter })
    start = end
  }

  holes = List.filled_by(rng.between(1, 5), _ => {
    earliest = rng.below(start)
    diameter = rng.between(1_00, 12_00)
    Hole { diameter, earliest, latest: rng.between(earliest, start), has_at: true }
  })

  notes = List.filled_by(rng.between(1, 5), _ => {
    hertz = F64(rng.between(20_00, 20_000_00)) / 100.0
    Note { name: "{hertz}", pitch: hertz, is_open: holes.map(_ => rng.chance(0.5)) }
  })

  mouth = Mouth {
    center: rng.between(6_00, 30_00),
    diameter: rng.between(1_00, 12_00),
    height: rng.below(9_00),
    covered: F64(rng.below(8)) / 8.0,
  }

  celsius = F64(rng.between(-500, 600)) / 10.0
  shortest = rng.between(36_00, start)
  cut: Cut? = if rng.chance(0.5) {
    Cut { shortest, longest: rng.between(shortest, start) }
  } else {
    none
  }

  (wall, gap, ruler) = (rng.below(9_00), rng.below(9_00), rng.between(1, 5_00))
  Flute { bore, wall, mouth, holes, gap, celsius, notes, cut, ruler }
}

test "a design that's written out reads back the same" (seed: u32) {
  var rng = random.new(seed)
  design = any_design(edit rng)
  expect from_text(written(design, edit rng)) == design
}

test "a hole that's wider than a long cone by the least amount is refused" {
  cone = "bore 99990 9.99 10\nbore 10 10\nwall 3\nmouth 17 9\nnote D4 x\nhole 10 at"
  expect refusal("{cone} 99990") == "accepted"
  expect refusal("{cone} 99989.99").starts_with("6: the hole is wider")
}

test "a large hole isn't refused for a narrow foot that it can't get to" {
  conical = "bore 150 19\nbore 380 18.5 10.8\nwall 4\nmouth 19 11\n"
  expect refusal("{conical}hole 11\nhole 6\nnote F#4 oo") == "accepted"
}

test "a section isn't lost in a comment that ends with a lone carriage return" {
  expect refusal("{least}\n# The foot joint.\rbore 47 19").starts_with("5: there's a line break")
}

// These are Unicode's mandatory line breaks, and the pairs that converting a file can leave.
test "whatever ends its lines, a design is read whole or is refused" (seed: u32) {
  var rng = random.new(seed)
  design = any_design(edit rng)
  lines = written(design, edit rng).lines().map(line => Text(line))
  at = rng.below(lines.size)
  for ending in ["\r", "\u{b}", "\u{c}", "\u{85}", "\u{2028}", "\u{2029}"] {
    text = lines[..at].join("\n") + ending + lines[at..].join("\n")
    expect refusal(text) != "accepted" or from_text(text) == design
  }

  for ending in ["\n\r", "\r\r\n"] { expect from_text(lines.join(ending)) == design }
}
