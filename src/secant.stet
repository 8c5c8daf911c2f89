// Takes plain.stet's secant steps for every layout of a route and every note of a batch, one in
// each lane. Most lanes finish after a step or two, and the rest are then packed into fewer rows.
part proofs/secant

import masks
import cpu/simd512
import ./acoustics { Ends }
import ./chart { Batch, batch_size }
import ./opening
import ./packing { is_chosen }
import ./plain { first_point, max_miss, max_steepness, max_steps, max_turn, reach, tolerance }
import ./reference { Problem, Secant }
import ./route { Bore, Route, max_layouts }
import ./walk
import ./wave { Row, width }

const slot_count = max_layouts * batch_size

type Column = [F32; slot_count]

// The lanes that haven't finished, in order of their slots.
type Lanes {
  count: Size = 0,
  slot: [u32; slot_count] = [0; slot_count],
  least: Column = [0.0; slot_count],
  most: Column = [0.0; slot_count],
  low: Column = [0.0; slot_count],
  high: Column = [0.0; slot_count],
  previous: Column = [0.0; slot_count],
  previous_miss: Column = [0.0; slot_count],
  k: Column = [0.0; slot_count],
}

// The room that `solve` works in, which takes too long to clear for each call.
pub type Scratch {
  // The wavenumber of the resonance for each slot, or NaN where it wasn't found.
  pub readonly roots: Column = [0.0; slot_count],
  miss: Column = [0.0; slot_count],
  solved_slot: [u32; slot_count] = [0; slot_count],
  lanes: Lanes = Lanes {},
}

pub fn Scratch.new() -> Scratch { Scratch {} }

// What the plain version finds for the layout and note in a slot.
pub spec fn root_in(bore: Bore, route: Route, batch: Batch, slot: Int) -> F32 {
  if slot < 0 { return F32.nan() }
  Problem.in_slot(bore, route, batch, slot).root(batch.target[slot % batch_size])
}

pub simd fn Scratch.solve(edit self, bore: Bore, route: Route, batch: Batch) {
  claim every slot in 0..(1 + route.nudged.size) * batch_size {
    slot % batch_size >= batch.size or identical(@roots[slot], root_in(bore, route, batch, slot))
  }

  simd512.enable()
  @take_first_step(bore, route, batch)
  for taken in 1..max_steps {
    // Each slot has its plain root, or a lane that's on its way there.
    invariant @is_after(bore, route, batch, max_steps - taken)

    if @lanes.count == 0 { return }
    @take_step(bore, route, batch, max_steps - taken)
  }

  prove every i in 0..@lanes.count { root_in(bore, route, batch, @lanes.slot[i]).is_nan() } by {
    runs_out(bore, route, batch, @lanes.slot[i], @lanes.at(i))
  }
}

inline fn Scratch.take_first_step(edit self, bore: Bore, route: Route, batch: Batch) {
  claim @is_after(bore, route, batch, max_steps - 1)

  edit lanes = @lanes
  lanes.count = 0

  // Until a row's roots are known, their place holds the mismatches at its first point.
  opening.mismatches(bore, route, batch, edit @miss, edit @roots)
  spec opened = @roots
  for layout in 0..route.nudged.size + 1 {
    invariant has_started(lanes, @roots, opened, bore, route, batch, layout * batch_size)

    for row_number in 0..batch.size.ceil_div(width) {
      invariant has_started(
        lanes,
        @roots,
        opened,
        bore,
        route,
        batch,
        layout * batch_size + row_number * width,
      )

      note = row_number * width
      slot = chart.slot_of(layout, note)
      row = Searches(slot, wave.row_at(batch.target, note), wave.row_at(@roots, slot))
      miss = wave.row_at(@miss, slot)
      prove every lane in 0..min(width, batch.size - note) {
        is_under_way(bore, route, batch, row.slot[lane], row.at(lane), max_steps)
          and walk.is_mismatch(miss[lane], bore, route, batch, row.slot[lane], row.k[lane])
      } by {
        starts(bore, route, batch, slot + lane, opened[slot + lane])
      }

      found = lanes.advance(row, miss, batch.size - note, bore, route, batch, max_steps)
      wave.store_row(edit @roots, slot, found)
    }
  }
}

// The lanes are packed in place, since those that are kept never get ahead of those that are read.
inline fn Scratch.take_step(edit self, bore: Bore, route: Route, batch: Batch, steps_left: Int) {
  proved require steps_left > 0, @is_after(bore, route, batch, steps_left)
  claim @is_after(bore, route, batch, steps_left - 1)

  edit lanes = @lanes
  spec before = lanes
  count = replace(edit lanes.count, 0)
  walk.mismatches(bore, route, batch, count, lanes.slot, lanes.k, edit @miss)
  spec misses = @miss
  for row_number in 0..count.ceil_div(width) {
    spec read = row_number * width

    invariant every i in 0..lanes.count { read >= count or lanes.slot[i] < before.slot[read] }
    invariant every i in read..count {
      lanes.slot[i] == before.slot[i]
        and identical(lanes.at(i), before.at(i))
        and identical(@miss[i], misses[i])
    }

    invariant every i in 0..min(read, count) {
      @solved_slot[i] == before.slot[i]
        and lanes.accounts_for(bore, route, batch, before.slot[i], @miss[i])
    }

    at = row_number * width
    row = lanes.row(at)
    wave.store_row(edit @solved_slot, at, row.slot)
    found = lanes.advance(row, wave.row_at(@miss, at), count - at, bore, route, batch, steps_left)
    wave.store_row(edit @miss, at, found)
  }

  for at, slot in @solved_slot[..count] {
    invariant every each in 0..(1 + route.nudged.size) * batch_size {
      each % batch_size >= batch.size
        or lanes.accounts_for(bore, route, batch, each, @roots[each])
        or any i in at..count { before.slot[i] == each }
    }

    @roots[Int(slot)] = @miss[at]
  }
}

// Takes a step in a row's first `used` lanes, keeps those that need another, and returns the roots.
// What begins with an underscore is only there for the proof.
inline fn Lanes.advance(
  edit self,
  row: Searches,
  miss: Row,
  used: Size,
  bore: Bore,
  _route: Route,
  _batch: Batch,
  _steps_left: Int,
) -> Row {
  spec live = min(used, width)
  proved require used > 0, _steps_left > 0, @are_under_way(bore, _route, _batch, _steps_left - 1)
  proved require walk.are_rising(row.slot, live), every i in 0..@count { @slot[i] < row.slot[0] }
  proved require every lane in 0..live {
    is_under_way(bore, _route, _batch, row.slot[lane], row.at(lane), _steps_left)
      and walk.is_mismatch(miss[lane], bore, _route, _batch, row.slot[lane], row.k[lane])
  }

  claim @are_under_way(bore, _route, _batch, _steps_left - 1)
    and old @count <= @count <= old @count + live
  claim @is_same_outside(old self) and every i in 0..@count { @slot[i] <= row.slot[live - 1] }
  claim every slot: Int {
    if (old self).has(slot) { @has(slot) }
  }

  claim every lane in 0..live {
    @accounts_for(bore, _route, _batch, row.slot[lane], result[lane])
  }

  var stepped = copy row
  (found, unfinished) = stepped.step(bore.ends, miss)
  chosen = unfinished & first_lanes(used)
  proof only_first_lanes(unfinished, live)
  prove every lane in 0..live {
    if is_chosen(chosen, lane) {
      found[lane].is_nan()
        and is_under_way(bore, _route, _batch, row.slot[lane], stepped.at(lane), _steps_left - 1)
    } else {
      identical(found[lane], root_in(bore, _route, _batch, row.slot[lane]))
    }
  } by {
    steps(bore, _route, _batch, row.slot[lane], row.at(lane), miss[lane], _steps_left)
  }

  @keep(stepped, chosen)
  found
}

inline fn first_lanes(count: Size) -> u16 { u16((1 << min(count, width)) - 1) }

// One row of `Lanes`.
data Searches {
  slot: [u32; width],
  least: Row,  // The range in which a resonance counts as the note.
  most: Row,
  low: Row,
  high: Row,
  previous: Row,
  previous_miss: Row,
  k: Row,
}

inline fn Searches.new(first_slot: u32, target: Row, first_miss: Row) -> Searches {
  claim every lane in 0..width {
    result.slot[lane] == first_slot +% u32(lane)
      and identical(result.at(lane), Secant.start(target[lane], first_miss[lane]))
  }

  var slot = [first_slot; width], least = target, most = target
  var low = target, high = target, previous = target
  for lane in 0..width {
    slot[lane] +%= u32(lane)
    (least[lane], most[lane]) = (target[lane] / reach, target[lane] * reach)
    (low[lane], high[lane]) = (0.5 * target[lane], 2.0 * target[lane])
    previous[lane] = first_point * target[lane]
  }

  Searches { slot, least, most, low, high, previous, previous_miss: first_miss, k: target }
}

// Takes a step in each lane. Returns the roots that this found, with NaN in the other lanes, and a
// bit for each lane that needs another step.
inline fn Searches.step(edit self, ends: Ends, miss: Row) -> (Row, u16) {
  claim @slot == old @slot
  claim every lane in 0..width {
    was = (old self).at(lane)
    identical(result.0[lane], was.found(ends, miss[lane]))
      and is_chosen(result.1, lane) == not was.is_over(miss[lane])
      and identical(@at(lane), was.next(ends, miss[lane]))
  }

  stride = max_turn / ends.phase_length
  steepest = max_steepness * ends.phase_length
  var found = [F32(0); width], is_unfinished = [u32(0); width]
  for lane in 0..width {
    invariant every i in 0..lane {
      was = (old self).at(i)
      identical(found[i], was.found(ends, miss[i]))
        and (is_unfinished[i] == 0) == was.is_over(miss[i])
        and identical(@at(i), was.next(ends, miss[i]))
    }

    invariant every i in lane..width { identical(@at(i), (old self).at(i)) }

    (here, is_below) = (@k[lane], miss[lane] < 0.0)
    (least, most) = (@least[lane], @most[lane])
    slope = (miss[lane] - @previous_miss[lane]) / (here - @previous[lane])
    step = -miss[lane] / slope
    root = here + step
    has_settled = (slope > 0.0) & (step.abs() <= tolerance * here) & (miss[lane].abs() <= max_miss)
    is_note = has_settled & (not (slope > steepest)) & (least <= root) & (root <= most)
    found[lane] = if is_note { root } else { F32.nan() }

    @low[lane] = if is_below { here } else { @low[lane] }
    @high[lane] = if is_below { @high[lane] } else { here }
    is_out_of_reach = (@low[lane] > most) | (@high[lane] < least)
    is_unfinished[lane] = if has_settled | is_out_of_reach { 0 } else { 1 }

    (@previous[lane], @previous_miss[lane]) = (here, miss[lane])
    strode = here + if is_below { stride } else { -stride }
    next = if (slope > 0.0) & (step.abs() <= stride) { root } else { strode }
    is_bracketed = (@low[lane] < next) & (next < @high[lane])
    @k[lane] = if is_bracketed { next } else { 0.5 * (@low[lane] + @high[lane]) }
  }

  (found, masks.bitmask_x16(lane => is_unfinished[lane] != 0))
}

inline fn Lanes.row(self, at: Size) -> Searches {
  require at + width <= slot_count
  claim every lane in 0..width {
    result.slot[lane] == @slot[at + lane] and identical(result.at(lane), @at(at + lane))
  }

  Searches {
    slot: wave.row_at(@slot, at),
    least: wave.row_at(@least, at),
    most: wave.row_at(@most, at),
    low: wave.row_at(@low, at),
    high: wave.row_at(@high, at),
    previous: wave.row_at(@previous, at),
    previous_miss: wave.row_at(@previous_miss, at),
    k: wave.row_at(@k, at),
  }
}

// Adds the lanes of a row whose bits are set. This overwrites a whole row's worth of places.
inline fn Lanes.keep(edit self, row: Searches, chosen: u16) {
  require @count + width <= slot_count
  claim @count == old @count + chosen.count_ones() and @is_same_outside(old self)
  claim every i in old @count..@count {
    any lane in 0..width {
      is_chosen(chosen, lane) and @slot[i] == row.slot[lane] and identical(@at(i), row.at(lane))
    }
  }

  claim every lane in 0..width {
    if is_chosen(chosen, lane) {
      any i in old @count..@count { @slot[i] == row.slot[lane] }
    }
  }

  claim every live in 0..=width {
    if walk.are_rising(row.slot, live)
        and every lane in live..width { not is_chosen(chosen, lane) } {
      every j in old @count..@count {
        every i in old @count..j { @slot[i] < @slot[j] }
      }
    }
  }

  order = packing.order(chosen)
  at = @count
  wave.store_row(edit @slot, at, packing.in_order(row.slot, order))
  wave.store_row(edit @least, at, packing.in_order(row.least, order))
  wave.store_row(edit @most, at, packing.in_order(row.most, order))
  wave.store_row(edit @low, at, packing.in_order(row.low, order))
  wave.store_row(edit @high, at, packing.in_order(row.high, order))
  wave.store_row(edit @previous, at, packing.in_order(row.previous, order))
  wave.store_row(edit @previous_miss, at, packing.in_order(row.previous_miss, order))
  wave.store_row(edit @k, at, packing.in_order(row.k, order))
  prove every i in at..at + width {
    lane = order[i - at] % width
    @slot[i] == row.slot[lane] and identical(@at(i), row.at(lane))
  }

  prove every i in 0..width { @slot[at + i] == row.slot[order[i] % width] }
  @count += chosen.count_ones()
}
