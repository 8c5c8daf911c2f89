// A flute as its maker describes it, before the finger holes have positions.
import ./pitch { Hertz }

// Lengths are whole hundredths of a millimeter, so the plan that's printed is exactly the one that
// was checked. A position is a length, measured from the face of the cork toward the foot.
pub const units_per_mm = 100
pub const max_length = 100_000 * units_per_mm
pub type Length = Int where 0 <= it <= max_length
pub type Diameter = Int where units_per_mm <= it <= max_length

// A cone, or a cylinder if its diameters are equal.
pub data Section { start: Length, end: Length, start_diameter: Diameter, end_diameter: Diameter }
  where start < end

pub data Mouth {
  center: Length,
  diameter: Diameter,
  height: Length,
  covered: F64,  // The fraction of its area that's under the player's lip.
}

// A finger hole, whose center may be anywhere from `earliest` to `latest`.
pub data Hole { diameter: Diameter, earliest: Length = 0, latest: Length = max_length }

pub data Note { name: Text, pitch: Hertz, is_open: List<Bool> }

pub data Flute {
  bore: List<Section>,  // From the cork to the foot, each starting where the last one ends.
  wall: Length,
  mouth: Mouth,
  holes: List<Hole>,  // In order, from the mouth to the foot.
  gap: Length,        // The least wall to leave between two holes, and before the foot.
  celsius: F64,
  notes: List<Note>,
} where bore.size > 0

pub fn Flute.length(self) -> Length { @bore[@bore.size - 1].end }

pub fn mm(length: Int) -> F64 { F64(length) / F64(units_per_mm) }

// Rounds a proposed distance, and shortens one that's longer than any tube.
pub fn from_mm(distance: F64) -> Int {
  (distance * F64(units_per_mm)).round().to_int_clamped(-max_length, max_length)
}

pub fn mm_text(length: Length) -> Text {
  "{length / units_per_mm}.{(length % units_per_mm).zero_pad(2)}"
}

// The radius in millimeters.
pub fn Section.radius_at(self, position: Int) -> F64 {
  along = F64(position - @start) / F64(@end - @start)
  (mm(@start_diameter) + along * mm(@end_diameter - @start_diameter)) / 2.0
}

// At a step in the bore, this is the radius on the foot's side.
pub fn Flute.radius_at(self, position: Int) -> F64 {
  index = @bore.partition_point(section => section.start <= position) - 1
  @bore[index].radius_at(position)
}

// Whether the bore is at least this wide at every position from `first` to `last`.
pub fn Flute.is_wide_enough(self, diameter: Diameter, first: Length, last: Length) -> Bool {
  radius = mm(diameter) / 2.0 - 1e-9  // A hole that's just as wide as the bore survives rounding.
  @bore.all(section => {
    (from, to) = (max(first, section.start), min(last, section.end))
    from > to or (section.radius_at(from) >= radius and section.radius_at(to) >= radius)
  })
}
