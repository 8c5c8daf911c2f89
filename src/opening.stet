// Works out the mismatch at the secant's first two points, which are the same for every layout of a
// route. So the layouts share their sines and cosines, and each has layout 0's very wave from the
// foot up to its nudged hole.
part proofs/opening

import cpu/simd512
import ./acoustics { Branch, Cone, is_zero_or_sizable }
import ./chart { Batch, batch_size }
import ./plain { first_point, run_size }
import ./reference { Problem, after_legs }
import ./route {
  Bore, Change, Leg, Piece, Route, Span, each_leg_may_follow, layouts_in, max_layouts,
}
import ./trig
import ./wave { Row, Turns, Waves, are_inverses, is_safe, width }

// Whether these are the plain version's mismatches at the first two points, in every slot that's
// used.
pub spec fn are_first_two(
  at_target: [F32],
  at_first_point: [F32],
  bore: Bore,
  route: Route,
  batch: Batch,
) -> Bool {
  every slot in 0..(1 + route.nudged.size) * batch_size {
    is_done(at_target, at_first_point, bore, route, batch, slot)
  }
}

pub spec fn is_done(
  at_target: [F32],
  at_first_point: [F32],
  bore: Bore,
  route: Route,
  batch: Batch,
  slot: Int,
) -> Bool {
  if not (0 <= slot < min(at_target.size, at_first_point.size)) { return false }
  (problem, target) = (Problem.in_slot(bore, route, batch, slot), batch.target[slot % batch_size])
  slot % batch_size >= batch.size
    or (identical(at_target[slot], problem.mismatch(target))
      and identical(at_first_point[slot], problem.mismatch(first_point * target)))
}

// Fills in the mismatches for each slot, at its target and at `first_point` times that.
pub fn mismatches(
  bore: Bore,
  route: Route,
  batch: Batch,
  edit at_target: [F32],
  edit at_first_point: [F32],
) {
  claim are_first_two(at_target, at_first_point, bore, route, batch)

  if batch.size <= width {
    walk<2>(bore, route, batch, edit at_target, edit at_first_point)
  } else {
    walk<4>(bore, route, batch, edit at_target, edit at_first_point)
  }
}

// The even rows are at the notes' targets, and the odd ones at their first points.
simd fn walk<rows>(
  bore: Bore,
  route: Route,
  batch: Batch,
  edit at_target: [F32],
  edit at_first_point: [F32],
) {
  require at_target.size == max_layouts * batch_size, at_first_point.size == at_target.size
  proved require batch.size <= rows / 2 * width
  claim are_first_two(at_target, at_first_point, bore, route, batch)

  simd512.enable()
  var k = wave.filled<rows>(0.0), inverse_k = wave.filled<rows>(0.0)
  load_points(batch, edit k, edit inverse_k)

  head = Waves.from_cork(bore, batch.short_cone, k, inverse_k)
  var waves = [Waves.at_foot(bore.ends, k); max_layouts], count: Size = 1
  var turns = Turns.unset<rows>(), turned_length: u32 = 0, elements: u32 = 0
  for done, leg in route.legs {
    invariant count == layouts_in(route.legs[..done]) and count <= max_layouts
    invariant turns.are_kept(turned_length, k, batch.short_cone)
    invariant every layout in 0..max_layouts {
      every row in 0..rows {
        every lane in 0..width {
          identical(
            waves[stand_in(layout, count)].at(row, lane, elements),
            after_legs(
              bore,
              route.legs,
              done,
              layout,
              batch.is_open(note_in(row, lane)),
              k[row][lane],
            ),
          )
        }
      }
    }

    proof each_leg_may_follow(route.legs, done)
    match leg {
      :spans(first, end) => {
        spans = bore.body[first..end]
        cross_spans(
          edit waves[..count],
          spans,
          batch.short_cone,
          k,
          inverse_k,
          edit turns,
          edit turned_length,
          edit elements,
        )
        continue
      }
      :piece(piece) => {
        cross_piece(edit waves, count, piece, batch.short_cone, k, inverse_k)
        count += Int(piece.upper.layout != 0)
      }
      :hole(usual, change) => cross_hole(edit waves, count, usual, change, batch, k, inverse_k)
    }

    if wave.ends_run(edit elements) { scale_back(edit waves[..count]) }
  }

  if elements % run_size != 0 { scale_back(edit waves[..count]) }

  for layout, body in waves[..count] {
    invariant every slot in 0..layout * batch_size {
      is_done(at_target, at_first_point, bore, route, batch, slot)
    }

    miss = wave.mismatches(bore.ends, head, body)
    prove every row in 0..rows {
      every lane in 0..width {
        slot = layout * batch_size + note_in(row, lane)
        identical(miss[row][lane], Problem.in_slot(bore, route, batch, slot).mismatch(k[row][lane]))
      }
    } by {
      reference.mismatch_by_legs(
        bore,
        route,
        batch,
        layout * batch_size + note_in(row, lane),
        k[row][lane],
      )
    }

    for row in 0..rows / 2 {
      invariant every slot in 0..layout * batch_size + row * width {
        is_done(at_target, at_first_point, bore, route, batch, slot)
      }

      at = layout * batch_size + row * width
      wave.store_row(edit at_target, at, miss[2 * row])
      wave.store_row(edit at_first_point, at, miss[2 * row + 1])
    }
  }
}

inline fn load_points<rows>(batch: Batch, edit k: [Row; rows], edit inverse_k: [Row; rows]) {
  claim are_inverses(k, inverse_k) and are_safe(k, batch.short_cone)
  claim every row in 0..rows {
    every lane in 0..width {
      target = batch.target[note_in(row, lane)]
      identical(k[row][lane], if row % 2 == 0 { target } else { first_point * target })
    }
  }

  prove every target in batch.target {
    is_safe(target, batch.short_cone) and is_safe(first_point * target, batch.short_cone)
  }

  for row in 0..rows {
    for lane in 0..width {
      target = batch.target[row / 2 * width + lane]
      k[row][lane] = if row % 2 == 0 { target } else { first_point * target }
      inverse_k[row][lane] = 1.0 / k[row][lane]
    }
  }
}

inline fn cross_spans<rows>(
  edit waves: [Waves<rows>],
  spans: [Span],
  short_cone: F32,
  k: [Row; rows],
  inverse_k: [Row; rows],
  edit turns: Turns<rows>,
  edit turned_length: u32,
  edit elements: u32,
) {
  proved require are_inverses(k, inverse_k),
    are_safe(k, short_cone),
    turns.are_kept(turned_length, k, short_cone)
  claim turns.are_kept(turned_length, k, short_cone)
  claim every i in 0..waves.size {
    is_past(waves[i], elements, (old waves)[i], old elements, spans, k)
  }

  for done, span in spans {
    invariant turns.are_kept(turned_length, k, short_cone)
    invariant every i in 0..waves.size {
      is_past(waves[i], elements, (old waves)[i], old elements, spans[..done], k)
    }

    if span.length != turned_length {
      (turns, turned_length) = (Turns.of(span.cone, k, short_cone), span.length)
    }

    if wave.ends_run(edit elements) {
      cross_cone(edit waves, span.cone, turns, k, inverse_k, ends_run: true)
    } else {
      cross_cone(edit waves, span.cone, turns, k, inverse_k, ends_run: false)
    }
  }
}

inline fn cross_piece<rows>(
  edit waves: [Waves<rows>; max_layouts],
  count: Size,
  piece: Piece,
  short_cone: F32,
  k: [Row; rows],
  inverse_k: [Row; rows],
) {
  spec new_count = count + Int(piece.upper.layout != 0)
  proved require are_inverses(k, inverse_k), are_safe(k, short_cone)
  proved require 1 <= count, new_count <= max_layouts, Leg.piece(piece).may_follow(count)
  claim every layout in 0..max_layouts {
    is_across(
      waves[stand_in(layout, new_count)],
      (old waves)[stand_in(layout, count)],
      piece.cone_in(layout),
      k,
      false,
    )
  }

  (lower, upper) = (Int(piece.lower.layout), Int(piece.upper.layout))
  if upper != 0 {
    waves[upper] = waves[0]
    cross_changed_cone(edit waves[upper], piece.upper.to, short_cone, k, inverse_k)
  }

  if lower != 0 {
    cross_changed_cone(edit waves[lower], piece.lower.to, short_cone, k, inverse_k)
  }

  // The layouts are numbered from the foot, so those two are the last.
  turns = Turns.of(piece.cone, k, short_cone)
  cross_cone(
    edit waves[..count - Int(lower != 0)],
    piece.cone,
    turns,
    k,
    inverse_k,
    ends_run: false,
  )
}

inline fn cross_cone<rows>(
  edit waves: [Waves<rows>],
  cone: Cone,
  turns: Turns<rows>,
  k: [Row; rows],
  inverse_k: [Row; rows],
  ends_run: Bool,
) {
  proved require are_inverses(k, inverse_k), are_turns_of(turns, cone, k)
  claim every i in 0..waves.size { is_across(waves[i], (old waves)[i], cone, k, ends_run) }

  for done, edit each in waves {
    invariant every i in 0..waves.size {
      if i < done {
        is_across(waves[i], (old waves)[i], cone, k, ends_run)
      } else {
        identical(waves[i], (old waves)[i])
      }
    }

    each.cross(cone, turns, inverse_k)
    if ends_run { each.scale_back() }
  }
}

inline fn cross_changed_cone<rows>(
  edit waves: Waves<rows>,
  cone: Cone,
  short_cone: F32,
  k: [Row; rows],
  inverse_k: [Row; rows],
) {
  proved require are_inverses(k, inverse_k),
    are_safe(k, short_cone),
    is_zero_or_sizable(cone.half_turns)
  claim is_across(waves, old waves, cone, k, false)

  waves.cross(cone, Turns.of(cone, k, short_cone), inverse_k)
}

inline fn cross_hole<rows>(
  edit waves: [Waves<rows>; max_layouts],
  count: Size,
  usual: Branch,
  change: Change<Branch>,
  batch: Batch,
  k: [Row; rows],
  inverse_k: [Row; rows],
) {
  proved require are_inverses(k, inverse_k),
    1 <= count <= max_layouts,
    Leg.hole(usual, change).may_follow(count)
  claim every layout in 0..max_layouts {
    (i, branch) = (stand_in(layout, count), if layout == change.layout { change.to } else { usual })
    is_across_hole(waves[i], (old waves)[i], branch, batch, k)
  }

  has_change = change.layout != 0
  if has_change {
    cross_branch(edit waves[Int(change.layout)], change.to, batch, k, inverse_k)
  }

  for done in 0..count - Int(has_change) {
    cross_branch(edit waves[done], usual, batch, k, inverse_k)
  }
}

inline fn cross_branch<rows>(
  edit waves: Waves<rows>,
  branch: Branch,
  batch: Batch,
  k: [Row; rows],
  inverse_k: [Row; rows],
) {
  proved require are_inverses(k, inverse_k)
  claim is_across_hole(waves, old waves, branch, batch, k)

  open_notes = batch.open_notes[branch.hole]
  waves.update((row, lane, pressure, flow) => {
    is_open = (open_notes & (u32(1) << (row / 2 * width + lane))) != 0
    wave.across_hole(branch, is_open, k[row][lane], inverse_k[row][lane], pressure, flow)
  })
}

inline fn scale_back<rows>(edit waves: [Waves<rows>]) {
  claim every i in 0..waves.size { is_scaled_back(waves[i], (old waves)[i]) }

  for edit each in waves { each.scale_back() }
}
