// Why a route has the chains of acoustics.Tube, for each of its layouts.
part of route

// How far `Route.new` has got. Its legs, and then the spans that it has passed over since, reach up
// to `from`.
spec data Progress {
  legs: List<Leg>,
  nudged: List<Int>,
  spans_done: Int,
  sections_done: Int,
  holes_left: Int,
  from: Int,
  from_layout: Int,
}

spec fn end_of_next(design: Flute, sections_done: Int) -> Int {
  left = design.bore.size - sections_done
  if 0 < left <= design.bore.size { design.bore[left - 1].end } else { 0 }
}

// Whether this layout nudges this hole, or still may. Layout 0 has -1 for its hole.
spec fn Progress.may_nudge(self, design: Flute, centers: [Int], layout: Int, hole: Int) -> Bool {
  if layout <= 0 { return layout == 0 and hole == -1 }
  if not (0 <= hole < centers.size) { return false }
  if layout <= @nudged.size { return @nudged[layout - 1] == hole }
  hole < @holes_left and centers[hole] + nudge < end_of_next(design, @sections_done)
}

// The layout's chain so far, and then the rest of the tube's.
spec fn Progress.chain(self, design: Flute, bore: Bore, centers: [Int], layout: Int) -> [Element] {
  at = position(@from, @from_layout, layout)
  bore.chain(@legs, layout)
    + bore.cones(@spans_done, @sections_done)
    + body_above(design, centers, design.bore.size - @sections_done, @holes_left, at)
}

spec fn Progress.keeps(
  self,
  design: Flute,
  bore: Bore,
  centers: [Int],
  layout: Int,
  hole: Int,
) -> Bool {
  opaque

  moved = with_nudge(centers, hole)
  if @may_nudge(design, centers, layout, hole) {
    identical(@chain(design, bore, moved, layout), body_of(design, moved))
  } else {
    true
  }
}

spec fn Progress.is_faithful(self, design: Flute, bore: Bore, centers: [Int]) -> Bool {
  every layout in 0..max_layouts {
    every hole in -1..centers.size { @keeps(design, bore, centers, layout, hole) }
  }
}

spec fn Progress.is_inside(self, design: Flute, bore: Bore, centers: [Int]) -> Bool {
  bore.is_of(design)
    and are_on_tube(design, centers)
    and 0 <= @spans_done <= @sections_done <= bore.body.size
    and 0 <= @holes_left <= centers.size
    and 0 <= @from_layout <= @nudged.size
    and (every hole in @nudged {
      @holes_left <= hole < centers.size and centers[hole] + nudge <= max_length
    })
    and 0 <= @from <= max_length
    and (@from_layout == 0 or @from + nudge <= max_length)
}

spec fn Progress.is_at_joint(self, design: Flute) -> Bool {
  @from == end_of_next(design, @sections_done) and @from_layout == 0
}

spec fn at_joint(
  design: Flute,
  legs: [Leg],
  nudged: [Int],
  spans_done: Int,
  sections_done: Int,
  holes_left: Int,
) -> Progress {
  from = end_of_next(design, sections_done)
  Progress { legs, nudged, spans_done, sections_done, holes_left, from, from_layout: 0 }
}

spec fn inside(legs: [Leg], nudged: [Int], index: Int, holes_left: Int, from: Stop) -> Progress {
  Progress {
    legs,
    nudged,
    spans_done: index,
    sections_done: index,
    holes_left,
    from: from.at,
    from_layout: from.layout,
  }
}

proof fn passes_span(design: Flute, bore: Bore, centers: [Int], now: Progress) {
  spec left = design.bore.size - now.sections_done

  require now.is_inside(design, bore, centers), now.is_faithful(design, bore, centers)
  require now.is_at_joint(design), now.sections_done < bore.body.size
  require now.holes_left > 0, centers[now.holes_left - 1] < design.bore[left - 1].start

  spec next =
    at_joint(design, now.legs, now.nudged, now.spans_done, now.sections_done + 1, now.holes_left)
  claim next.is_faithful(design, bore, centers)

  whole = Element.cone(bore.body[now.sections_done].cone)
  prove next.from == design.bore[left - 1].start
  prove identical(
    bore.cones(now.spans_done, next.sections_done),
    bore.cones(now.spans_done, now.sections_done) + [whole],
  )
  prove every layout in 0..max_layouts {
    every hole in -1..centers.size { next.keeps(design, bore, centers, layout, hole) }
  } by {
    prove now.keeps(design, bore, centers, layout, hole)
    unfold now.keeps(design, bore, centers, layout, hole)
    unfold next.keeps(design, bore, centers, layout, hole)
    prove now.may_nudge(design, centers, layout, hole)
    moved = with_nudge(centers, hole)
    prove identical(
      body_above(design, moved, left, now.holes_left, now.from),
      [whole] + body_above(design, moved, left - 1, now.holes_left, next.from),
    )
  }
}

proof fn adds_spans(design: Flute, bore: Bore, centers: [Int], now: Progress, legs: [Leg]) {
  require now.is_inside(design, bore, centers), now.is_faithful(design, bore, centers)
  require if now.spans_done < now.sections_done {
    identical(legs, now.legs + [Leg.spans(now.spans_done, now.sections_done)])
  } else {
    identical(legs, now.legs)
  }

  spec next = Progress { ..now, legs, spans_done: now.sections_done }
  claim next.is_faithful(design, bore, centers)
}

proof fn adds_hole(
  design: Flute,
  bore: Bore,
  centers: [Int],
  now: Progress,
  next: Progress,
  below: Piece,
  vent: Leg,
) {
  spec left = design.bore.size - now.sections_done
  spec section = design.bore[left - 1]
  spec number = now.holes_left - 1

  require now.is_inside(design, bore, centers), now.is_faithful(design, bore, centers)
  require now.spans_done == now.sections_done < bore.body.size, now.holes_left > 0
  require next.from == centers[number] >= section.start, next.holes_left == number
  require next.spans_done == next.sections_done == now.sections_done
  require identical(next.legs, now.legs + [Leg.piece(below)] + [vent])
  require if next.from_layout == 0 {
    next.nudged == now.nudged
  } else {
    next.nudged == now.nudged + [number]
      and next.from_layout == next.nudged.size
      and next.from + nudge < section.end
  }

  require below.joins(section, now.from, now.from_layout, next.from, next.from_layout)
  require vent.is_hole(design, number, section, next.from, next.from_layout)

  claim next.is_faithful(design, bore, centers)

  prove bore.cones(now.sections_done, now.sections_done).size == 0
  prove every layout in 0..max_layouts {
    every hole in -1..centers.size { next.keeps(design, bore, centers, layout, hole) }
  } by {
    prove now.keeps(design, bore, centers, layout, hole)
    unfold now.keeps(design, bore, centers, layout, hole)
    unfold next.keeps(design, bore, centers, layout, hole)
    prove now.may_nudge(design, centers, layout, hole)
    moved = with_nudge(centers, hole)
    (from, to) =
      (position(now.from, now.from_layout, layout), position(next.from, next.from_layout, layout))
    prove moved[number] == to
    (cone, branch) = (Leg.piece(below).elements(bore, layout), vent.elements(bore, layout))
    prove identical(cone, [Element.cone(acoustics.cone(section, from, to))])
    prove identical(branch, [
      Element.branch(acoustics.branch(design, number, section.radius_at(to))),
    ])
    prove identical(
      body_above(design, moved, left, now.holes_left, from),
      cone + branch + body_above(design, moved, left, number, to),
    )
    prove identical(
      bore.chain(now.legs + [Leg.piece(below)], layout),
      bore.chain(now.legs, layout) + cone,
    )
    prove identical(
      bore.chain(next.legs, layout),
      bore.chain(now.legs + [Leg.piece(below)], layout) + branch,
    )
  }
}

proof fn ends_section(design: Flute, bore: Bore, centers: [Int], now: Progress, legs: [Leg]) {
  spec left = design.bore.size - now.sections_done
  spec section = design.bore[left - 1]
  spec top = max(section.start, design.mouth.center)

  require now.is_inside(design, bore, centers), now.is_faithful(design, bore, centers)
  require now.spans_done == now.sections_done < bore.body.size
  require now.holes_left == 0 or centers[now.holes_left - 1] < section.start
  require if now.from > top {
    legs.last() is some(:piece(last))
      and identical(legs, now.legs + [Leg.piece(last)])
      and last.joins(section, now.from, now.from_layout, top, 0)
  } else {
    identical(legs, now.legs) and now.from_layout == 0
  }

  spec done = now.sections_done + 1
  spec next = at_joint(design, legs, now.nudged, done, done, now.holes_left)
  claim next.is_faithful(design, bore, centers)

  prove next.from == section.start
  prove bore.cones(now.sections_done, now.sections_done).size == 0
    and bore.cones(done, done).size == 0
  prove every layout in 0..max_layouts {
    every hole in -1..centers.size { next.keeps(design, bore, centers, layout, hole) }
  } by {
    prove now.keeps(design, bore, centers, layout, hole)
    unfold next.keeps(design, bore, centers, layout, hole)
    prove now.may_nudge(design, centers, layout, hole)
    moved = with_nudge(centers, hole)
    at = position(now.from, now.from_layout, layout)
    rest = body_above(design, moved, left - 1, now.holes_left, next.from)
    if now.from > top {
      cone = Element.cone(acoustics.cone(section, at, top))
      prove identical(bore.chain(legs, layout), bore.chain(now.legs, layout) + [cone])
      prove identical(body_above(design, moved, left, now.holes_left, at), [cone] + rest)
    } else {
      prove identical(body_above(design, moved, left, now.holes_left, at), rest)
    }
  }
}

// Above the last hole, there are only spans.
proof fn rest_is_spans(design: Flute, bore: Bore, centers: [Int], done: Int, holes_left: Int) {
  require bore.is_of(design), 0 <= done <= bore.body.size, holes_left == 0 or done == bore.body.size
  decreases bore.body.size - done

  spec rest =
    body_above(design, centers, design.bore.size - done, holes_left, end_of_next(design, done))
  claim identical(rest, bore.cones(done, bore.body.size))

  if done == bore.body.size { return }
  rest_is_spans(design, bore, centers, done + 1, holes_left)
}

proof fn finishes(
  design: Flute,
  bore: Bore,
  centers: [Int],
  now: Progress,
  layout: Int,
  hole: Int,
) {
  require now.is_inside(design, bore, centers), now.is_at_joint(design)
  require now.holes_left == 0 or now.sections_done == bore.body.size
  require now.keeps(design, bore, centers, layout, hole),
    now.may_nudge(design, centers, layout, hole)

  spec legs = now.legs + [Leg.spans(now.spans_done, bore.body.size)]
  claim identical(bore.chain(legs, layout), body_of(design, with_nudge(centers, hole)))

  rest_is_spans(design, bore, with_nudge(centers, hole), now.sections_done, now.holes_left)
}

// Where one layout has a stop.
spec fn position(at: Int, nudged_in: Int, layout: Int) -> Int {
  if layout != 0 and layout == nudged_in { at + nudge } else { at }
}

// Whether each layout has this piece from one stop to the other.
spec fn Piece.joins(
  self,
  section: Section,
  from: Int,
  from_layout: Int,
  to: Int,
  to_layout: Int,
) -> Bool {
  0 <= from <= max_length and 0 <= to <= max_length and every layout in 0..max_layouts {
    (lower, upper) = (position(from, from_layout, layout), position(to, to_layout, layout))
    identical(@cone_in(layout), acoustics.cone(section, lower, upper))
  }
}

spec fn Leg.is_hole(
  self,
  design: Flute,
  number: Int,
  section: Section,
  at: Int,
  nudged_in: Int,
) -> Bool {
  0 <= number < design.holes.size
    and 0 <= at <= max_length
    and self is :hole(usual, change)
    and change.layout == nudged_in
    and identical(usual, acoustics.branch(design, number, section.radius_at(at)))
    and identical(
      change.to,
      acoustics.branch(design, number, section.radius_at(position(at, nudged_in, nudged_in))),
    )
}

// Whether these holes are all in a range, and are the whole of it if there are enough of them.
spec fn are_among(holes: [Int], first: Int, end: Int) -> Bool {
  holes.size <= max(end - first, 0)
    and (every hole in holes { first <= hole < end })
    and (holes.size < end - first or every hole in first..end { holes.has(hole) })
}
