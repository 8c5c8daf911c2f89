// The vector code goes by spans and legs, and not by elements. This is why that's the same.
part of reference

pub spec fn Wave.along_spans(self, spans: [Span], k: F32) -> Wave {
  last = spans.last() else return self
  @along_spans(spans[..spans.size - 1], k).across(:cone(last.cone), [], k).counted()
}

pub spec fn Wave.along_leg(
  self,
  bore: Bore,
  leg: Leg,
  layout: Int,
  is_open: [Bool],
  k: F32,
) -> Wave {
  match leg {
    :spans(first, end) => {
      if first <= end <= bore.body.size { @along_spans(bore.body[first..end], k) } else { self }
    }
    :piece(piece) => @across(:cone(piece.cone_in(layout)), is_open, k).counted()
    :hole(usual, change) => {
      @across(:branch(if layout == change.layout { change.to } else { usual }), is_open, k)
        .counted()
    }
  }
}

// The wave from the foot, after so many legs.
pub spec fn after_legs(
  bore: Bore,
  legs: [Leg],
  done: Int,
  layout: Int,
  is_open: [Bool],
  k: F32,
) -> Wave {
  decreases done

  if not (0 < done <= legs.size) { return Wave.at_foot(bore.ends, k) }
  after_legs(bore, legs, done - 1, layout, is_open, k)
    .along_leg(bore, legs[done - 1], layout, is_open, k)
}

proof fn spans_are_cones(start: Wave, spans: [Span], is_open: [Bool], k: F32) {
  claim identical(start.along_spans(spans, k), start.along(cones_of(spans), is_open, k))

  if spans.size == 0 { return }
  spans_are_cones(start, spans[..spans.size - 1], is_open, k)
}

proof fn chains_join(start: Wave, first: [Element], second: [Element], is_open: [Bool], k: F32) {
  claim identical(
    start.along(first + second, is_open, k),
    start.along(first, is_open, k).along(second, is_open, k),
  )

  if second.size == 0 { return }
  chains_join(start, first, second[..second.size - 1], is_open, k)
}

proof fn leg_is_elements(start: Wave, bore: Bore, leg: Leg, layout: Int, is_open: [Bool], k: F32) {
  claim identical(
    start.along_leg(bore, leg, layout, is_open, k),
    start.along(leg.elements(bore, layout), is_open, k),
  )

  if leg is :spans(first, end) and first <= end <= bore.body.size {
    spans_are_cones(start, bore.body[first..end], is_open, k)
  }
}

proof fn legs_are_chain(bore: Bore, legs: [Leg], done: Int, layout: Int, is_open: [Bool], k: F32) {
  require 0 <= done <= legs.size
  decreases done

  spec start = Wave.at_foot(bore.ends, k)
  claim identical(
    after_legs(bore, legs, done, layout, is_open, k),
    start.along(bore.chain(legs[..done], layout), is_open, k),
  )

  if done == 0 { return }
  legs_are_chain(bore, legs, done - 1, layout, is_open, k)
  (before, last) = (bore.chain(legs[..done - 1], layout), legs[done - 1].elements(bore, layout))
  chains_join(start, before, last, is_open, k)
  leg_is_elements(start.along(before, is_open, k), bore, legs[done - 1], layout, is_open, k)
}

pub proof fn mismatch_by_legs(bore: Bore, route: Route, batch: Batch, slot: Int, k: F32) {
  spec is_open = batch.is_open(slot % batch_size)
  spec head = Wave.at_cork().along_spans(bore.head, k).finished()
  spec body =
    after_legs(bore, route.legs, route.legs.size, slot / batch_size, is_open, k).finished()
  claim identical(
    Problem.in_slot(bore, route, batch, slot).mismatch(k),
    mismatch_between(bore.ends, k, head, body),
  )

  spans_are_cones(Wave.at_cork(), bore.head, is_open, k)
  legs_are_chain(bore, route.legs, route.legs.size, slot / batch_size, is_open, k)
}
