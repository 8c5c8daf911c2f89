// The chains of acoustics.Tube, in a form that's quick to make again for each layout. A section
// with no hole in it is the same in all of them, so its matrix is only worked out once.
part proofs/route

import ./acoustics {
  Branch, Cone, Element, Ends, are_on_tube, body_above, body_of, head_below, is_zero_or_sizable,
}
import ./flute { Flute, Section, max_length }

// Spans of the same length have the same sines and cosines, which take longer than all the rest.
pub type Span { pub readonly cone: Cone, pub readonly length: u32 }
  claim @length > 0 and identical(@cone.half_turns, acoustics.half_turns_in(@length))
  claim is_zero_or_sizable(@cone.half_turns)

// The tube without its finger holes. The mouth hole cuts one section into two spans.
pub data Bore {
  head: List<Span>,  // From the cork down to the mouth hole.
  body: List<Span>,  // From the foot up to the mouth hole.
  ends: Ends,
}

// A hole is moved by 0.1 mm to see what it does. That's less than any hole's radius, so it stays in
// order and on the tube.
pub const nudge = 10

// A route describes several layouts. Number 0 is the one that was given, and each of the others has
// one hole nudged toward the foot.
pub const max_layouts = 16

// What one layout has in place of layout 0's element. If `layout` is 0, there's no such layout.
pub data Change<T> { layout: u8, to: T }

// A part of a section, which changes with the hole at either of its ends.
pub data Piece { cone: Cone, lower: Change<Cone>, upper: Change<Cone>, most_half_turns: F32 }

pub type Leg =
  | spans(first: Size, end: Size)  // A range of the bore's body.
  | piece(Piece)
  | hole(Branch, Change<Branch>)

// The way from the foot up to the mouth hole.
pub type Route {
  pub readonly legs: List<Leg>,
  // The hole that's nudged in each layout from 1 on, starting at the foot.
  pub readonly nudged: List<Int>,
} where nudged.size < max_layouts
  claim are_numbered(@legs) and layouts_in(@legs) == 1 + @nudged.size

// How many layouts have parted ways in these legs.
pub spec fn layouts_in(legs: [Leg]) -> Int {
  claim result >= 1

  last = legs.last() else return 1
  layouts_in(legs[..legs.size - 1]) + Int(last is :piece(part) and part.upper.layout != 0)
}

pub spec fn are_numbered(legs: [Leg]) -> Bool {
  last = legs.last() else return true
  before = legs[..legs.size - 1]
  are_numbered(before) and last.may_follow(layouts_in(before))
}

// A leg only changes in the newest of the layouts so far, or starts the next one.
pub spec fn Leg.may_follow(self, layouts: Int) -> Bool {
  match self {
    :spans(_, _) => true
    :piece(part) => {
      (part.lower.layout == 0 or part.lower.layout == layouts - 1)
        and (part.upper.layout == 0 or part.upper.layout == layouts)
        and part.is_bounded()
    }
    :hole(usual, change) => change.to.hole == usual.hole
      and if change.layout == 0 {
        identical(change.to, usual)
      } else {
        change.layout == layouts - 1
      }
  }
}

pub spec fn Piece.is_bounded(self) -> Bool {
  every cone in [@cone, @lower.to, @upper.to] {
    is_zero_or_sizable(cone.half_turns) and cone.half_turns <= @most_half_turns
  }
}

pub proof fn each_leg_may_follow(legs: [Leg], at: Int) {
  require are_numbered(legs), 0 <= at < legs.size
  claim legs[at].may_follow(layouts_in(legs[..at]))
    and layouts_in(legs[..at + 1]) <= layouts_in(legs)

  if at < legs.size - 1 { each_leg_may_follow(legs[..legs.size - 1], at) }
}

pub spec fn cones_of(spans: [Span]) -> [Element] { spans.map(each => Element.cone(each.cone)) }

pub spec fn Bore.cones(self, first: Int, end: Int) -> [Element] {
  if 0 <= first <= end <= @body.size { cones_of(@body[first..end]) } else { [] }
}

pub spec fn Piece.cone_in(self, layout: Int) -> Cone {
  if layout == 0 { return @cone }
  if layout == @upper.layout {
    @upper.to
  } else if layout == @lower.layout {
    @lower.to
  } else {
    @cone
  }
}

// What a leg stands for in one layout's chain.
pub spec fn Leg.elements(self, bore: Bore, layout: Int) -> [Element] {
  match self {
    :spans(first, end) => bore.cones(first, end)
    :piece(part) => [Element.cone(part.cone_in(layout))]
    :hole(usual, change) => [
      Element.branch(if layout == change.layout { change.to } else { usual }),
    ]
  }
}

pub spec fn Bore.chain(self, legs: [Leg], layout: Int) -> [Element] {
  last = legs.last() else return []
  @chain(legs[..legs.size - 1], layout) + last.elements(self, layout)
}

// A layout with one hole nudged, or with none if `hole` is -1.
pub spec fn with_nudge(centers: [Int], hole: Int) -> [Int] {
  if 0 <= hole < centers.size { centers.with_item_at(hole, centers[hole] + nudge) } else { centers }
}

pub spec fn Bore.is_of(self, design: Flute) -> Bool {
  (sections, mouth) = (design.bore, design.mouth.center)
  identical(cones_of(@head), head_below(design, 0))
    and identical(@ends, Ends(design))
    and @body.size <= sections.size
    and (@body.size == sections.size or sections[sections.size - 1 - @body.size].end <= mouth)
    and every i, each in @body {
      section = sections[sections.size - 1 - i]
      section.end > mouth
        and identical(each.cone, acoustics.cone(section, section.end, max(section.start, mouth)))
    }
}

pub fn Bore.new(design: Flute) -> Bore {
  claim result.is_of(design)

  mouth = design.mouth.center
  var head = List<Span>(), body = List<Span>()
  for done, section in design.bore {
    invariant identical(cones_of(head) + head_below(design, done), head_below(design, 0))

    if section.start >= mouth { break }
    head.push(span(section, section.start, min(section.end, mouth)))
  }

  for left, section in reverse design.bore {
    invariant body.size == design.bore.size - left
    invariant every i, each in body {
      whole = design.bore[design.bore.size - 1 - i]
      whole.end > mouth
        and identical(each.cone, acoustics.cone(whole, whole.end, max(whole.start, mouth)))
    }

    if section.end <= mouth { break }
    body.push(span(section, section.end, max(section.start, mouth)))
  }

  Bore { head, body, ends: Ends(design) }
}

fn span(section: Section, from: Int, to: Int) -> Span {
  require from != to

  Span { cone: acoustics.cone(section, from, to), length: u32((to - from).abs()) }
}

// The centers have to be in order, between the mouth hole and the foot. The route has a layout for
// each hole from `first_nudged` up to `end_nudged`, unless the nudge touches a joint of the bore.
// That one's elements wouldn't line up with the others', so it needs a route of its own.
pub fn Route.new(
  design: Flute,
  bore: Bore,
  centers: [Int],
  first_nudged: Int = 0,
  end_nudged: Int = 0,
) -> Route {
  require centers.size == design.holes.size, end_nudged - first_nudged < max_layouts
  proved require bore.is_of(design), are_on_tube(design, centers)
  claim identical(bore.chain(result.legs, 0), body_of(design, centers))
  claim every i, moved in result.nudged {
    identical(bore.chain(result.legs, i + 1), body_of(design, with_nudge(centers, moved)))
  }

  claim every moved in result.nudged {
    max(first_nudged, 0) <= moved < min(end_nudged, centers.size)
  }

  claim if result.nudged.size == end_nudged - first_nudged {
    every moved in first_nudged..end_nudged { result.nudged.has(moved) }
  }

  var legs = List<Leg>(), nudged = List<Int>(), holes_left = centers.size, spans_done: Size = 0
  legs.reserve(4 * centers.size + 1)
  nudged.reserve(max_layouts)
  spec var sections_done = 0
  for index in 0..bore.body.size {
    spec now = at_joint(design, legs, nudged, spans_done, index, holes_left)

    // For each layout, the legs so far begin the plain tube's chain.
    invariant now.is_faithful(design, bore, centers)
    invariant are_among(nudged, max(first_nudged, holes_left), end_nudged)
    invariant are_numbered(legs) and layouts_in(legs) == 1 + nudged.size

    if holes_left == 0 { break }
    spec sections_done += 1
    section = design.bore[design.bore.size - 1 - index]
    if centers[holes_left - 1] < section.start {
      proof passes_span(design, bore, centers, now)
      continue
    }

    spec before = at_joint(design, legs, nudged, spans_done, index, holes_left)
    if spans_done < index { legs.push(:spans(spans_done, index)) }
    proof adds_spans(design, bore, centers, before, legs)
    spans_done = index + 1
    var from = Stop { at: section.end }
    while holes_left > 0 and centers[holes_left - 1] >= section.start {
      // That stays true from one hole of a section to the next.
      invariant inside(legs, nudged, index, holes_left, from).is_inside(design, bore, centers)
        and inside(legs, nudged, index, holes_left, from).is_faithful(design, bore, centers)
      invariant from.layout == 0 or from.at > max(section.start, design.mouth.center)
      invariant are_numbered(legs) and layouts_in(legs) == 1 + nudged.size
      invariant from.layout == 0 or from.layout == nudged.size

      spec below = inside(legs, nudged, index, holes_left, from)
      holes_left -= 1
      var to = Stop { at: centers[holes_left] }
      if first_nudged <= holes_left < end_nudged and section.start < to.at < section.end - nudge {
        nudged.push(holes_left)
        to.layout = u8(nudged.size)
      }

      (part, vent) = (piece(section, from, to), hole(design, holes_left, section, to))
      legs.push(:piece(part))
      legs.push(vent)
      from = to
      proof adds_hole(
        design,
        bore,
        centers,
        below,
        inside(legs, nudged, index, holes_left, to),
        part,
        vent,
      )
    }

    top = max(section.start, design.mouth.center)
    spec last = inside(legs, nudged, index, holes_left, from)
    if from.at > top { legs.push(:piece(piece(section, from, Stop { at: top }))) }
    proof ends_section(design, bore, centers, last, legs)
  }

  spec end = at_joint(design, legs, nudged, spans_done, sections_done, holes_left)
  legs.push(:spans(spans_done, bore.body.size))
  proof finishes(design, bore, centers, end, 0, -1)
  prove every i, moved in nudged {
    identical(bore.chain(legs, i + 1), body_of(design, with_nudge(centers, moved)))
  } by {
    finishes(design, bore, centers, end, i + 1, moved)
  }

  Route { legs, nudged }
}

// A position on the tube, and the layout that nudges it, or 0 if none does.
data Stop { at: Int, layout: u8 = 0 }

fn piece(section: Section, from: Stop, to: Stop) -> Piece {
  claim result.lower.layout == from.layout
    and result.upper.layout == to.layout
    and result.is_bounded()
  claim if 0 <= from.at <= max_length
      and 0 <= to.at <= max_length
      and (to.layout == 0 or to.layout != from.layout) {
    result.joins(section, from.at, from.layout, to.at, to.layout)
  }

  cone = acoustics.cone(section, from.at, to.at)
  lower = if from.layout == 0 { cone } else { acoustics.cone(section, from.at + nudge, to.at) }
  upper = if to.layout == 0 { cone } else { acoustics.cone(section, from.at, to.at + nudge) }
  Piece {
    cone,
    lower: Change { layout: from.layout, to: lower },
    upper: Change { layout: to.layout, to: upper },
    most_half_turns: lower.half_turns
      .max_ignoring_nan(cone.half_turns)
      .max_ignoring_nan(upper.half_turns),
  }
}

fn hole(design: Flute, number: Size, section: Section, center: Stop) -> Leg {
  claim result is :hole(usual, change)
    and change.to.hole == usual.hole
    and change.layout == center.layout
    and (center.layout != 0 or identical(change.to, usual))
  claim if 0 <= center.at <= max_length {
    result.is_hole(design, number, section, center.at, center.layout)
  }

  branch = acoustics.branch(design, number, section.radius_at(center.at))
  if center.layout == 0 { return :hole(branch, Change { layout: 0, to: branch }) }
  moved = acoustics.branch(design, number, section.radius_at(center.at + nudge))
  :hole(branch, Change { layout: center.layout, to: moved })
}
