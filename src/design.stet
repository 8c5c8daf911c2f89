// Reads a design file, whose format is in README.md.
import unicode
import ./flute { Cut, Diameter, Flute, Hole, Length, Mouth, Note, Section, Step }
import ./lengths
import ./mark
import ./pitch { Hertz }

// A design, with the number of the line that each finger hole is on, for a later refusal to name.
pub data Parsed { design: Flute, hole_line_numbers: List<Int> }
  where hole_line_numbers.size == design.holes.size

// Why a design is refused.
pub data Invalid { line_number: Int?, message: Text }

pub fn Invalid.text(self) -> Text {
  if @line_number is some(number) { "line {number}: {@message}" } else { @message }
}

const default_gap = 3 * flute.units_per_mm
const default_a4 = 440.0
const default_celsius = 22.0
const default_lip_percent = 25.0

table Keyword | usage: Str {
  bore        | "LENGTH DIAMETER [END_DIAMETER]"
  cut         | "SHORTEST [LONGEST]"
  wall        | "THICKNESS"
  mouth       | "POSITION DIAMETER [HEIGHT]"
  hole        | "DIAMETER [at POSITION [LAST_POSITION]]"
  note        | "PITCH FINGERING"
  gap         | "LENGTH"
  ruler       | "STEP"
  a4          | "HERTZ"
  temperature | "CELSIUS"
  lip         | "PERCENT"
}

type Line { number: Int, keyword: Keyword, values: List<Text> }

type Millimeters = Decimal(2)

// The mouth hole is between the ends of the shortest tube, and no hole can go where it's wider than
// the bore.
pub spec fn has_room_across(design: Flute) -> Bool {
  Mouth { center, diameter, .. } = design.mouth
  diameter <= 2 * center <= 2 * design.lengths().shortest - diameter
    and design.fits_across(diameter, center)
    and holes_fit_across(design)
}

spec fn holes_fit_across(design: Flute) -> Bool {
  every length: Int {
    every centers: List<Int> {
      if mark.allows(design, length, centers) {
        every i, hole in design.holes { design.fits_across(hole.diameter, centers[i]) }
      }
    }
  }
}

// How many of a design's lines begin with this word.
pub spec fn count_lines(text: Str, keyword: Str) -> Int {
  text.trim_prefix("\u{feff}").lines().count(line => begins_with(line, keyword))
}

spec fn begins_with(line: Str, keyword: Str) -> Bool {
  words = line.word_list()
  words.size > 0 and words[0] == keyword
}

pub fn parse(text: Str) -> Parsed {
  claim if succeeds { has_room_across(result.design) }

  // A hole has no limits but the ones that its maker wrote.
  claim if succeeds {
    every hole in result.design.holes { hole.has_at or hole == Hole { diameter: hole.diameter } }
  }

  // With no `ruler` line, every position counts as a tick, so no hole is moved.
  claim if succeeds and count_lines(text, "ruler") == 0 { result.design.ruler == flute.finest_step }

  // No section, hole or note is dropped or made up.
  claim if succeeds {
    result.design.bore.size == count_lines(text, "bore")
      and result.design.holes.size == count_lines(text, "hole")
      and result.design.notes.size == count_lines(text, "note")
  }

  lines = split_lines(text)
  bore = read_bore(lines_with(lines, :bore))
  wall = read_length(lines, :wall) else fail missing(:wall)
  gap = read_length(lines, :gap) else default_gap
  ruler = read_ruler(lines) else flute.finest_step
  celsius = read_number(lines, :temperature, -50.0, 60.0) else default_celsius
  a4 = read_number(lines, :a4, 20.0, 20_000.0) else default_a4
  lip_percent = read_number(lines, :lip, 0.0, 90.0) else default_lip_percent

  mouth_line = only_line(lines, :mouth) else fail missing(:mouth)
  mouth = read_mouth(mouth_line, wall, lip_percent / 100.0)
  hole_lines = lines_with(lines, :hole)
  holes = hole_lines.map(line => read_hole(line))
  notes = lines_with(lines, :note).map(line => read_note(line, a4, holes.size))
  if notes.is_empty() { fail missing(:note) }

  blank = Flute { bore, wall, mouth, holes, gap, celsius, notes, ruler }
  check_mouth(blank, mouth_line)
  cut = read_cut(lines, blank)
  design = Flute { ..blank, cut }
  check_widths(design, hole_lines)

  Parsed { design, hole_line_numbers: hole_lines.map(line => line.number) }
}

// A comment starts at a word that begins with #, so that F#4 isn't one.
fn split_lines(text: Str) -> List<Line> {
  claim every keyword: Keyword {
    if succeeds {
      result.count(line => line.keyword == keyword) == count_lines(text, keyword.name)
    }
  }

  var lines = List<Line>()
  texts = text.trim_prefix("\u{feff}").lines()
  for index, line in texts {
    invariant every keyword: Keyword {
      lines.count(each => each.keyword == keyword)
        == texts[..index].count(each => begins_with(each, keyword.name))
    }

    if has_line_break_inside(line) {
      message = "there's a line break here that isn't LF or CR LF"
      fail Invalid { line_number: index + 1, message }
    }

    words = line.words().list()
    end = words.find_where(word => word.starts_with("#")) else words.size
    if end == 0 { continue }
    keyword = Keyword.from_name(words[0]) else {
      known = Keyword.all.map(each => each.name).join(", ")
      fail Invalid { line_number: index + 1, message: "'{words[0]}' isn't one of {known}" }
    }

    lines.push(Line { number: index + 1, keyword, values: words[1..end].map(word => Text(word)) })
  }

  lines
}

// An editor may show such a line as two, and a comment in the first would hide the second.
fn has_line_break_inside(line: Str) -> Bool {
  unicode.trim(line).chars
    .any(c => c is '\r' | '\u{b}' | '\u{c}' | '\u{85}' | '\u{2028}' | '\u{2029}')
}

fn missing(keyword: Keyword) -> Invalid {
  Invalid { line_number: none, message: "there's no line '{keyword.name} {keyword.usage}'" }
}

fn Line.invalid(self, message: Str) -> Invalid { Invalid { line_number: @number, message } }

fn Line.misshapen(self) -> Invalid { @invalid("expected '{@keyword.name} {@keyword.usage}'") }

fn Line.length(self, word: Str, least: Length = 0, most: Length = flute.max_length) -> Length {
  if Millimeters.read(word) is some(length) and least <= length.units <= most {
    return length.units
  }

  range = "{flute.mm_text(least)} to {flute.mm_text(most)}"
  fail @invalid("'{word}' isn't a length from {range} mm, with at most two decimals")
}

fn Line.diameter(self, word: Str) -> Diameter { @length(word, least: flute.units_per_mm) }

fn lines_with(lines: [Line], keyword: Keyword) -> List<Line> {
  claim result.size == lines.count(line => line.keyword == keyword)

  lines.filter(line => line.keyword == keyword)
}

fn only_line(lines: [Line], keyword: Keyword) -> Line? {
  found = lines_with(lines, keyword)
  if found.size > 1 {
    fail found[1].invalid("'{keyword.name}' is on line {found[0].number} too")
  }

  found.first()
}

fn read_length(lines: [Line], keyword: Keyword) -> Length? {
  line = try only_line(lines, keyword)
  [word] = line.values else fail line.misshapen()
  line.length(word)
}

fn read_ruler(lines: [Line]) -> Step? {
  line = try only_line(lines, :ruler)
  [word] = line.values else fail line.misshapen()
  line.length(word, least: flute.finest_step, most: flute.coarsest_step)
}

fn read_number(lines: [Line], keyword: Keyword, low: F64, high: F64) -> F64? {
  line = try only_line(lines, keyword)
  [word] = line.values else fail line.misshapen()
  if word.to_float() is some(number) and low <= number <= high { return number }
  fail line.invalid("'{word}' isn't a number from {low} to {high}")
}

fn read_bore(lines: [Line]) -> List<Section> {
  claim if succeeds { result.size == lines.size }

  if lines.is_empty() { fail missing(:bore) }
  var bore = List<Section>(), start: Length = 0
  for line in lines {
    if not (2 <= line.values.size <= 3) { fail line.misshapen() }
    end = Length.of(start + line.length(line.values[0], least: 1))
      else fail line.invalid("the bore is longer than {flute.mm_text(flute.max_length)} mm")
    start_diameter = line.diameter(line.values[1])
    end_diameter = line.diameter(line.values[line.values.size - 1])
    bore.push(Section { start, end, start_diameter, end_diameter })
    start = end
  }

  bore
}

fn read_mouth(line: Line, wall: Length, covered: F64) -> Mouth {
  height = match line.values {
    [_, _] => wall
    [_, _, word] => line.length(word)
    else => fail line.misshapen()
  }

  center = line.length(line.values[0])
  Mouth { center, diameter: line.diameter(line.values[1]), height, covered }
}

fn read_hole(line: Line) -> Hole {
  claim if succeeds {
    result.has_at or result == Hole { diameter: result.diameter }
  }

  (earliest, latest) = match line.values {
    [_] => (0, flute.max_length)
    [_, "at", position] => (line.length(position), line.length(position))
    [_, "at", first, last] => (line.length(first), line.length(last))
    else => fail line.misshapen()
  }

  if earliest > latest { fail line.invalid("the first position is past the last one") }
  Hole { diameter: line.diameter(line.values[0]), earliest, latest, has_at: line.values.size > 1 }
}

fn read_note(line: Line, a4: Hertz, hole_count: Int) -> Note {
  name = line.values.first() else fail line.misshapen()
  frequency = pitch.read(name, a4)
    else fail line.invalid("'{name}' isn't a pitch such as F#4 or 370, from 20 to 20000 Hz")
  fingering = line.values[1..].join("")
  if fingering.size != hole_count or not fingering.bytes.all(mark => mark is 'x' | 'o') {
    holes = hole_count.with_noun("hole", "holes")
    fail line.invalid("the flute has {holes}, so write an x (closed) or an o (open) for each")
  }

  Note { name, pitch: frequency, is_open: fingering.bytes.map(mark => mark == 'o') }
}

fn read_cut(lines: [Line], blank: Flute) -> Cut? {
  line = try only_line(lines, :cut)
  (shortest, longest) = match line.values {
    [length] => (line.length(length), line.length(length))
    [first, last] => (line.length(first), line.length(last))
    else => fail line.misshapen()
  }

  if shortest > longest {
    fail line.invalid("the shortest length is past the longest one")
  }

  if longest > blank.length() {
    fail line.invalid("the cut is past the foot of the {flute.mm_text(blank.length())} mm blank")
  }

  if blank.mouth.diameter > 2 * (shortest - blank.mouth.center) {
    fail line.invalid("the mouth hole would run off a tube of {flute.mm_text(shortest)} mm")
  }

  Cut { shortest, longest }
}

fn check_mouth(design: Flute, line: Line) {
  Mouth { center, diameter, .. } = design.mouth
  if diameter > 2 * min(center, design.length() - center) {
    fail line.invalid("the mouth hole runs off the tube")
  }

  if not design.is_wide_enough(diameter, center, center) {
    fail line.invalid("the mouth hole is wider than the bore")
  }
}

// A hole that's wider than the bore would run off the sides of the tube.
fn check_widths(design: Flute, hole_lines: [Line]) {
  require hole_lines.size == design.holes.size
  claim if succeeds { holes_fit_across(design) }

  // A narrow part of the bore is only held against a hole that some layout puts there. That
  // layout fits without the mark too, so the mark never gets a hole refused.
  claim if fails { not holes_fit_across(design) }

  // If the holes don't fit along the tube at all, planning fails, and blame.stet says why.
  (first, last) = lengths.extremes(design) catch _ { return }
  for i, hole in design.holes {
    if not design.is_wide_enough(hole.diameter, first[i], last[i]) {
      // Some allowed length and layout put the hole at each of these positions.
      prove every center in first[i]..=last[i] { lengths.can_land(design, i, center) }

      fail hole_lines[i].invalid(
        "the hole is wider than part of the bore; use 'at' to keep it off that part"
      )
    }
  }
}
