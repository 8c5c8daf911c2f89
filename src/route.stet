// The chains of acoustics.Tube, in a form that's quick to make again for each layout. A section
// with no hole in it is the same in all of them, so its matrix is only worked out once.
import ./acoustics { Branch, Cone, Ends }
import ./flute { Flute, Section }

// Spans of the same length have the same sines and cosines, which take longer than all the rest.
pub type Span { pub readonly cone: Cone, pub readonly length: u32 }
  claim @length > 0 and identical(@cone.half_turns, acoustics.half_turns_in(@length))

// The tube without its finger holes. The mouth hole cuts one section into two spans.
pub data Bore {
  head: List<Span>,  // From the cork down to the mouth hole.
  body: List<Span>,  // From the foot up to the mouth hole.
  ends: Ends,
}

// A hole is moved by 0.1 mm to see what it does. That's less than any hole's radius, so it stays in
// order and on the tube.
pub const nudge = 10

// A route describes several layouts. Number 0 is the one that was given, and each of the others has
// one hole nudged toward the foot.
pub const max_layouts = 16

// What one layout has in place of layout 0's element. If `layout` is 0, there's no such layout.
pub data Change<T> { layout: u8, to: T }

// A part of a section, which changes with the hole at either of its ends.
pub data Piece { cone: Cone, lower: Change<Cone>, upper: Change<Cone>, most_half_turns: F32 }

pub type Leg =
  | spans(first: Size, end: Size)  // A range of the bore's body.
  | piece(Piece)
  | hole(Branch, Change<Branch>)

// The way from the foot up to the mouth hole.
pub data Route {
  legs: List<Leg>,
  nudged: List<Int>,  // The hole that's nudged in each layout from 1 on, starting at the foot.
} where nudged.size < max_layouts

pub fn Bore.new(design: Flute) -> Bore {
  mouth = design.mouth.center
  var head = List<Span>(), body = List<Span>()
  for section in design.bore {
    if section.start >= mouth { break }
    head.push(span(section, section.start, min(section.end, mouth)))
  }

  for section in reverse design.bore {
    if section.end <= mouth { break }
    body.push(span(section, section.end, max(section.start, mouth)))
  }

  Bore { head, body, ends: Ends(design) }
}

fn span(section: Section, from: Int, to: Int) -> Span {
  require from != to

  Span { cone: acoustics.cone(section, from, to), length: u32((to - from).abs()) }
}

// The centers have to be in order, between the mouth hole and the foot. The route has a layout for
// each hole from `first_nudged` up to `end_nudged`, unless the nudge touches a joint of the bore.
// That one's elements wouldn't line up with the others', so it needs a route of its own.
pub fn Route.new(
  design: Flute,
  bore: Bore,
  centers: [Int],
  first_nudged: Int = 0,
  end_nudged: Int = 0,
) -> Route {
  require centers.size == design.holes.size, end_nudged - first_nudged < max_layouts

  var legs = List<Leg>(), nudged = List<Int>(), holes_left = centers.size, spans_done: Size = 0
  legs.reserve(4 * centers.size + 1)
  nudged.reserve(max_layouts)
  for index in 0..bore.body.size {
    if holes_left == 0 { break }
    section = design.bore[design.bore.size - 1 - index]
    if centers[holes_left - 1] < section.start { continue }

    if spans_done < index { legs.push(:spans(spans_done, index)) }
    spans_done = index + 1
    var from = Stop { at: section.end }
    while holes_left > 0 and centers[holes_left - 1] >= section.start {
      holes_left -= 1
      var to = Stop { at: centers[holes_left] }
      if first_nudged <= holes_left < end_nudged and section.start < to.at < section.end - nudge {
        nudged.push(holes_left)
        to.layout = u8(nudged.size)
      }

      legs.push(:piece(piece(section, from, to)))
      legs.push(hole(design, holes_left, section, to))
      from = to
    }

    top = max(section.start, design.mouth.center)
    if from.at > top { legs.push(:piece(piece(section, from, Stop { at: top }))) }
  }

  legs.push(:spans(spans_done, bore.body.size))
  Route { legs, nudged }
}

// A position on the tube, and the layout that nudges it, or 0 if none does.
data Stop { at: Int, layout: u8 = 0 }

fn piece(section: Section, from: Stop, to: Stop) -> Piece {
  cone = acoustics.cone(section, from.at, to.at)
  lower = if from.layout == 0 { cone } else { acoustics.cone(section, from.at + nudge, to.at) }
  upper = if to.layout == 0 { cone } else { acoustics.cone(section, from.at, to.at + nudge) }
  Piece {
    cone,
    lower: Change { layout: from.layout, to: lower },
    upper: Change { layout: to.layout, to: upper },
    most_half_turns: lower.half_turns.max_ignoring_nan(cone.half_turns),
  }
}

fn hole(design: Flute, number: Size, section: Section, center: Stop) -> Leg {
  branch = acoustics.branch(design, number, section.radius_at(center.at))
  if center.layout == 0 { return :hole(branch, Change { layout: 0, to: branch }) }
  moved = acoustics.branch(design, number, section.radius_at(center.at + nudge))
  :hole(branch, Change { layout: center.layout, to: moved })
}
