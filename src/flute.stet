// A flute as its maker describes it, before the finger holes have positions.
import ./pitch { Hertz }

// Lengths are whole hundredths of a millimeter, so the plan that's printed is exactly the one that
// was checked. A position is a length, measured from the face of the cork toward the foot.
pub const units_per_mm = 100
pub const max_length = 100_000 * units_per_mm
pub type Length = Int where 0 <= it <= max_length
pub type Diameter = Int where units_per_mm <= it <= max_length

// The distance between a ruler's ticks. Every position is on a tick of the finest.
pub const finest_step = 1
pub const coarsest_step = 5 * units_per_mm
pub type Step = Int where finest_step <= it <= coarsest_step

// A cone, or a cylinder if its diameters are equal.
pub data Section { start: Length, end: Length, start_diameter: Diameter, end_diameter: Diameter }
  where start < end

pub data Mouth {
  center: Length,
  diameter: Diameter,
  height: Length,
  covered: F64,  // The fraction of its area that's under the player's lip.
}

// A finger hole, whose center may be anywhere from `earliest` to `latest`.
pub data Hole {
  diameter: Diameter,
  earliest: Length = 0,
  latest: Length = max_length,
  has_at: Bool = false,  // Whether the maker chose that range.
}

// A hole with just one position is taken to be in the tube already.
pub fn Hole.is_drilled(self) -> Bool { @earliest == @latest }

pub fn Hole.without_at(self) -> Hole { Hole { diameter: @diameter } }

// Whether this hole's range is all or part of another's.
pub spec fn Hole.is_within(self, other: Hole) -> Bool {
  other.earliest <= @earliest and @latest <= other.latest
}

pub data Note { name: Text, pitch: Hertz, is_open: List<Bool> }

// The lengths that the finished tube may have, including both ends.
pub data Cut { shortest: Length, longest: Length } where 0 < shortest <= longest

pub spec fn Cut.has(self, length: Int) -> Bool { @shortest <= length <= @longest }

pub data Flute {
  bore: List<Section>,  // From the cork to the foot.
  wall: Length,
  mouth: Mouth,
  holes: List<Hole>,  // In order, from the mouth to the foot.
  gap: Length,        // The least wall to leave between two holes, and before the foot.
  celsius: F64,
  notes: List<Note>,
  cut: Cut? = none,  // If there is one, the bore is a blank's.
  ruler: Step = finest_step,
}
  where bore.size > 0,
    is_joined(bore),
    notes.size > 0,
    every note in notes { note.is_open.size == holes.size },
    if cut is some(range) { range.longest <= bore[bore.size - 1].end }

// Whether each section starts where the last one ends, and the first at the cork.
pub fn is_joined(bore: [Section]) -> Bool {
  every i, section in bore {
    section.start == if i == 0 { 0 } else { bore[i - 1].end }
  }
}

pub spec fn Flute.foot(self) -> Int { @bore[@bore.size - 1].end }

pub fn Flute.length(self) -> Length {
  claim result == @foot()

  @bore[@bore.size - 1].end
}

pub fn Flute.lengths(self) -> Cut { @cut else Cut { shortest: @length(), longest: @length() } }

// Whether a bore is a blank's as far as it goes, but for the rounding of its last diameter.
pub spec fn is_cut_from(bore: [Section], blank: [Section]) -> Bool {
  last = bore.size - 1
  0 <= last < blank.size and bore[..last] == blank[..last] and is_top_of(bore[last], blank[last])
}

spec fn is_top_of(top: Section, whole: Section) -> Bool {
  (above, below) = (top.end - whole.start, whole.end - top.end)
  span = whole.end - whole.start
  excess = top.end_diameter * span - (whole.start_diameter * below + whole.end_diameter * above)
  top.start == whole.start
    and top.start_diameter == whole.start_diameter
    and below >= 0
    and -span < 2 * excess <= span
}

// The tube that's left when everything beyond `length` is cut off.
pub fn Flute.cut_to(self, length: Length) -> Flute {
  require 0 < length <= @length()
  claim result.foot() == length and is_cut_from(result.bore, @bore)
  claim identical(result, Flute { ..self, bore: result.bore, cut: none })

  last = @bore.find_where(section => section.end >= length) else panic("it's short of the foot")
  Flute { ..self, bore: @bore[..last] + [@bore[last].cut_to(length)], cut: none }
}

// The new end's diameter is rounded to the nearest unit, with halves going up.
fn Section.cut_to(self, end: Length) -> Section {
  require @start < end <= @end
  claim result.end == end and is_top_of(result, self)

  weighted = @start_diameter * (@end - end) + @end_diameter * (end - @start)
  span = @end - @start
  Section { ..self, end, end_diameter: (2 * weighted + span) / (2 * span) }
}

pub fn mm(length: Int) -> F64 { F64(length) / F64(units_per_mm) }

// Rounds a proposed distance, and shortens one that's longer than any tube.
pub fn from_mm(distance: F64) -> Int {
  (distance * F64(units_per_mm)).round().to_int_clamped(-max_length, max_length)
}

// Whether a reader would take this text for so many hundredths of a millimeter.
pub spec fn reads_as(text: [u8], length: Int) -> Bool {
  point = text.size - 3
  point > 0
    and text[point] == '.'
    and text[point + 1].is_digit()
    and text[point + 2].is_digit()
    and parsed_int(text[..point]) is some(whole)
    and length == 100 * whole + 10 * (text[point + 1] - '0') + (text[point + 2] - '0')
}

pub fn mm_text(length: Length) -> Text {
  claim reads_as(result, length)

  "{length / units_per_mm}.{(length % units_per_mm).zero_pad(2)}"
}

// The radius in millimeters.
pub fn Section.radius_at(self, position: Int) -> F64 {
  along = F64(position - @start) / F64(@end - @start)
  (mm(@start_diameter) + along * mm(@end_diameter - @start_diameter)) / 2.0
}

// At a step in the bore, this is the radius on the foot's side.
pub fn Flute.radius_at(self, position: Int) -> F64 {
  index = @bore.partition_point(section => section.start <= position) - 1
  @bore[index].radius_at(position)
}

// Whether a hole at this position is no wider than the bore. At a joint, both sides count.
pub spec fn Flute.fits_across(self, diameter: Int, position: Int) -> Bool {
  every section in @bore {
    if section.start <= position <= section.end { is_within(section, diameter, position) }
  }
}

// A cone's diameter is the mean of those at its ends, weighted by how near they are.
spec fn is_within(section: Section, diameter: Int, position: Int) -> Bool {
  (above, below) = (position - section.start, section.end - position)
  diameter * (above + below) <= section.start_diameter * below + section.end_diameter * above
}

// Whether the bore is at least this wide at every position from `first` to `last`.
pub fn Flute.is_wide_enough(self, diameter: Diameter, first: Length, last: Length) -> Bool {
  claim result == every position in first..=last { @fits_across(diameter, position) }

  for section in @bore {
    (from, to) = (max(first, section.start), min(last, section.end))
    if from > to { continue }
    narrowest = if section.start_diameter < section.end_diameter { from } else { to }
    widening = (section.end_diameter - section.start_diameter) * (narrowest - section.start)
    if (diameter - section.start_diameter) * (section.end - section.start) > widening {
      prove not @fits_across(diameter, narrowest)
      return false
    }
  }

  true
}
