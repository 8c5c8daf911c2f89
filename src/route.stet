// The chains of acoustics.Tube, in a form that's quick to make again for each layout. A section
// with no hole in it is the same in all of them, so its matrix is only worked out once.
import ./acoustics { Branch, Cone, Ends }
import ./flute { Flute, Section }

// Spans of the same length have the same sines and cosines, which take longer than all the rest.
pub data Span { cone: Cone, length: u32 }

// The tube without its finger holes. The mouth hole cuts one section into two spans.
pub data Bore {
  head: List<Span>,  // From the cork down to the mouth hole.
  body: List<Span>,  // From the foot up to the mouth hole.
  ends: Ends,
}

pub type Leg =
  | spans(first: Size, end: Size)  // A range of the bore's body.
  | piece(Cone)                    // A part of a section, which begins or ends at a hole.
  | hole(Branch)

// The way from the foot up to the mouth hole.
pub data Route { legs: List<Leg> }

pub fn Bore.new(design: Flute) -> Bore {
  mouth = design.mouth.center
  var head = List<Span>(), body = List<Span>()
  for section in design.bore {
    if section.start >= mouth { break }
    head.push(span(section, section.start, min(section.end, mouth)))
  }

  for section in reverse design.bore {
    if section.end <= mouth { break }
    body.push(span(section, section.end, max(section.start, mouth)))
  }

  Bore { head, body, ends: Ends(design) }
}

fn span(section: Section, from: Int, to: Int) -> Span {
  Span { cone: acoustics.cone(section, from, to), length: u32((to - from).abs()) }
}

// The centers have to be in order, between the mouth hole and the foot.
pub fn Route.new(design: Flute, bore: Bore, centers: [Int]) -> Route {
  require centers.size == design.holes.size

  var legs = List<Leg>(), holes_left = centers.size, spans_done: Size = 0
  legs.reserve(4 * centers.size + 1)
  for index in 0..bore.body.size {
    if holes_left == 0 { break }
    section = design.bore[design.bore.size - 1 - index]
    if centers[holes_left - 1] < section.start { continue }

    if spans_done < index { legs.push(:spans(spans_done, index)) }
    spans_done = index + 1
    var at: Int = section.end
    while holes_left > 0 and centers[holes_left - 1] >= section.start {
      holes_left -= 1
      center = centers[holes_left]
      legs.push(:piece(acoustics.cone(section, at, center)))
      legs.push(:hole(acoustics.branch(design, holes_left, section.radius_at(center))))
      at = center
    }

    top = max(section.start, design.mouth.center)
    if at > top { legs.push(:piece(acoustics.cone(section, at, top))) }
  }

  legs.push(:spans(spans_done, bore.body.size))
  Route { legs }
}
