// Why each slot ends with the plain version's root, however its lane has been moved about.
part of secant

spec fn Searches.at(self, lane: Int) -> Secant {
  require 0 <= lane < width

  Secant {
    least: @least[lane],
    most: @most[lane],
    low: @low[lane],
    high: @high[lane],
    previous: @previous[lane],
    previous_miss: @previous_miss[lane],
    k: @k[lane],
  }
}

spec fn Lanes.at(self, i: Int) -> Secant {
  require 0 <= i < slot_count

  Secant {
    least: @least[i],
    most: @most[i],
    low: @low[i],
    high: @high[i],
    previous: @previous[i],
    previous_miss: @previous_miss[i],
    k: @k[i],
  }
}

// Whether the steps are within the range that the batch's short cones allow for.
spec fn is_around(secant: Secant, target: F32) -> Bool {
  identical(secant.most, target * reach)
    and 1e-7 <= secant.low <= 2.0 * target
    and 1e-7 <= secant.high <= 2.0 * target
    and 1e-7 <= secant.k <= 2.0 * target
}

// Whether the steps that are left lead from here to this slot's root.
spec fn is_under_way(
  bore: Bore,
  route: Route,
  batch: Batch,
  slot: Int,
  secant: Secant,
  steps_left: Int,
) -> Bool {
  opaque

  0 <= slot
    and (batch.short_cone < 0.0 or is_around(secant, batch.target[slot % batch_size]))
    and identical(
      Problem.in_slot(bore, route, batch, slot).root_from(secant, steps_left),
      root_in(bore, route, batch, slot),
    )
}

proof fn starts(bore: Bore, route: Route, batch: Batch, slot: Int, first_miss: F32) {
  require 0 <= slot

  spec target = batch.target[slot % batch_size]

  require identical(
    first_miss,
    Problem.in_slot(bore, route, batch, slot).mismatch(first_point * target),
  )

  claim is_under_way(bore, route, batch, slot, Secant.start(target, first_miss), max_steps)
}

proof fn stays_around(secant: Secant, ends: Ends, miss: F32, target: F32) {
  require 1e-6 <= target <= 10.0, is_around(secant, target), not secant.is_over(miss)
  claim is_around(secant.next(ends, miss), target)
}

proof fn steps(
  bore: Bore,
  route: Route,
  batch: Batch,
  slot: Int,
  secant: Secant,
  miss: F32,
  steps_left: Int,
) {
  require steps_left > 0, is_under_way(bore, route, batch, slot, secant, steps_left)
  require walk.is_mismatch(miss, bore, route, batch, slot, secant.k)
  claim if secant.is_over(miss) {
    identical(secant.found(bore.ends, miss), root_in(bore, route, batch, slot))
  } else {
    secant.found(bore.ends, miss).is_nan()
      and is_under_way(bore, route, batch, slot, secant.next(bore.ends, miss), steps_left - 1)
  }

  target = batch.target[slot % batch_size]
  prove chart.suits(batch.short_cone, target)
  prove wave.is_safe(secant.k, batch.short_cone)
  unfold Problem.in_slot(bore, route, batch, slot).root_from(secant, steps_left)
  if not (batch.short_cone < 0.0 or secant.is_over(miss)) {
    stays_around(secant, bore.ends, miss, target)
  }
}

proof fn runs_out(bore: Bore, route: Route, batch: Batch, slot: Int, secant: Secant) {
  require is_under_way(bore, route, batch, slot, secant, 0)
  claim root_in(bore, route, batch, slot).is_nan()
}

spec fn Lanes.are_under_way(self, bore: Bore, route: Route, batch: Batch, steps_left: Int) -> Bool {
  @count <= slot_count and walk.are_rising(@slot, @count) and every i in 0..@count {
    is_under_way(bore, route, batch, @slot[i], @at(i), steps_left)
  }
}

spec fn Lanes.has(self, slot: Int) -> Bool {
  any i in 0..min(@count, slot_count) { @slot[i] == slot }
}

// A slot's root stays NaN for as long as it has a lane.
spec fn Lanes.accounts_for(
  self,
  bore: Bore,
  route: Route,
  batch: Batch,
  slot: Int,
  root: F32,
) -> Bool {
  identical(root, root_in(bore, route, batch, slot)) or (root.is_nan() and @has(slot))
}

spec fn Scratch.is_after(self, bore: Bore, route: Route, batch: Batch, steps_left: Int) -> Bool {
  @lanes.are_under_way(bore, route, batch, steps_left)
    and every slot in 0..(1 + route.nudged.size) * batch_size {
      slot % batch_size >= batch.size or @lanes.accounts_for(bore, route, batch, slot, @roots[slot])
    }
}

// Whether the lanes are as they were, but for the row's worth of places after the old ones.
spec fn Lanes.is_same_outside(self, was: Lanes) -> Bool {
  every i in 0..slot_count {
    was.count <= i < was.count + width or (@slot[i] == was.slot[i] and identical(@at(i), was.at(i)))
  }
}

// Whether the first step has been taken in the slots before `end`, and no others are touched.
spec fn has_started(
  lanes: Lanes,
  roots: Column,
  opened: Column,
  bore: Bore,
  route: Route,
  batch: Batch,
  end: Int,
) -> Bool {
  0 <= end <= slot_count
    and lanes.are_under_way(bore, route, batch, max_steps - 1)
    and (every i in 0..lanes.count { lanes.slot[i] < end })
    and (every slot in end..slot_count { identical(roots[slot], opened[slot]) })
    and every slot in 0..end {
      slot % batch_size >= batch.size or lanes.accounts_for(bore, route, batch, slot, roots[slot])
    }
}

proof fn only_first_lanes(bits: u16, live: Int) {
  require 0 <= live <= width

  spec chosen = bits & first_lanes(live)
  claim chosen.count_ones() <= live
  claim every lane in 0..16 {
    is_chosen(chosen, lane) == (lane < live and is_chosen(bits, lane))
  }
}
