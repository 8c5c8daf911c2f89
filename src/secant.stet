// Takes plain.stet's secant steps for every layout of a route and every note of a batch, one in
// each lane. Most lanes finish after a step or two, and the rest are then packed into fewer rows.
import masks
import cpu/simd512
import ./acoustics { Ends }
import ./chart { Batch, batch_size }
import ./opening
import ./plain { first_point, max_steepness, max_steps, max_turn, reach, tolerance }
import ./route { Bore, Route, max_layouts }
import ./walk
import ./wave { Row, width }

const slot_count = max_layouts * batch_size

// The wavenumber of the resonance for each slot, or NaN where it wasn't found.
pub type Roots = [F32; slot_count]

// The lanes that haven't finished, in order of their slots.
type Lanes {
  count: Size = 0,
  slot: [u32; slot_count] = [0; slot_count],
  target: [F32; slot_count] = [0.0; slot_count],
  low: [F32; slot_count] = [0.0; slot_count],
  high: [F32; slot_count] = [0.0; slot_count],
  previous: [F32; slot_count] = [0.0; slot_count],
  previous_miss: [F32; slot_count] = [0.0; slot_count],
  k: [F32; slot_count] = [0.0; slot_count],
}

pub simd fn solve(bore: Bore, route: Route, batch: Batch, edit roots: Roots) {
  simd512.enable()
  var lanes = Lanes {}, miss = [F32(0); slot_count], first_miss = [F32(0); slot_count]
  opening.mismatches(bore, route, batch, edit miss, edit first_miss)
  for layout in 0..=route.nudged.size {
    for note in 0..batch.size by width {
      slot = chart.slot_of(layout, note)
      var row = Searches(slot, wave.row_at(batch.target, note), wave.row_at(first_miss, slot))
      (found, unfinished) = row.step(bore.ends, wave.row_at(miss, slot))
      wave.store_row(edit roots, slot, found)
      lanes.keep(row, unfinished, min(batch.size - note, width))
    }
  }

  for _ in 1..max_steps {
    count = replace(edit lanes.count, 0)
    if count == 0 { break }
    walk.mismatches(bore, route, batch, count, lanes.slot, lanes.k, edit miss)
    for at in 0..count by width {
      var row = lanes.row(at)
      (found, unfinished) = row.step(bore.ends, wave.row_at(miss, at))
      size = min(count - at, width)
      for lane in 0..size { roots[Int(row.slot[lane])] = found[lane] }
      lanes.keep(row, unfinished, size)
    }
  }
}

// One row of `Lanes`.
data Searches {
  slot: [u32; width],
  target: Row,
  low: Row,
  high: Row,
  previous: Row,
  previous_miss: Row,
  k: Row,
}

inline fn Searches.new(first_slot: u32, target: Row, first_miss: Row) -> Searches {
  var slot = [first_slot; width], low = target, high = target, previous = target
  for lane in 0..width {
    slot[lane] +%= u32(lane)
    (low[lane], high[lane]) = (0.5 * target[lane], 2.0 * target[lane])
    previous[lane] = first_point * target[lane]
  }

  Searches { slot, target, low, high, previous, previous_miss: first_miss, k: target }
}

// Takes a step in each lane. Returns the roots that this found, with NaN in the other lanes, and a
// bit for each lane that needs another step.
inline fn Searches.step(edit self, ends: Ends, miss: Row) -> (Row, u16) {
  stride = max_turn / ends.phase_length
  steepest = max_steepness * ends.phase_length
  var found = [F32(0); width], is_unfinished = [u32(0); width]
  for lane in 0..width {
    (here, is_below) = (@k[lane], miss[lane] < 0.0)
    (least, most) = (@target[lane] / reach, @target[lane] * reach)
    slope = (miss[lane] - @previous_miss[lane]) / (here - @previous[lane])
    step = -miss[lane] / slope
    root = here + step
    has_settled = (slope > 0.0) & (step.abs() <= tolerance * here)
    is_note = has_settled & (not (slope > steepest)) & (least <= root) & (root <= most)
    found[lane] = if is_note { root } else { F32.nan() }

    @low[lane] = if is_below { here } else { @low[lane] }
    @high[lane] = if is_below { @high[lane] } else { here }
    is_out_of_reach = (@low[lane] > most) | (@high[lane] < least)
    is_unfinished[lane] = if has_settled | is_out_of_reach { 0 } else { 1 }

    (@previous[lane], @previous_miss[lane]) = (here, miss[lane])
    strode = here + if is_below { stride } else { -stride }
    next = if (slope > 0.0) & (step.abs() <= stride) { root } else { strode }
    is_bracketed = (@low[lane] < next) & (next < @high[lane])
    @k[lane] = if is_bracketed { next } else { 0.5 * (@low[lane] + @high[lane]) }
  }

  (found, masks.bitmask_x16(lane => is_unfinished[lane] != 0))
}

inline fn Lanes.row(self, at: Size) -> Searches {
  Searches {
    slot: wave.row_at(@slot, at),
    target: wave.row_at(@target, at),
    low: wave.row_at(@low, at),
    high: wave.row_at(@high, at),
    previous: wave.row_at(@previous, at),
    previous_miss: wave.row_at(@previous_miss, at),
    k: wave.row_at(@k, at),
  }
}

// Adds those of a row's first `size` lanes whose bits are set.
inline fn Lanes.keep(edit self, row: Searches, chosen: u16, size: Size) {
  var left = u64(chosen) & ((u64(1) << size) - 1)
  if left == (u64(1) << size) - 1 {
    wave.store_row(edit @slot, @count, row.slot)
    wave.store_row(edit @target, @count, row.target)
    wave.store_row(edit @low, @count, row.low)
    wave.store_row(edit @high, @count, row.high)
    wave.store_row(edit @previous, @count, row.previous)
    wave.store_row(edit @previous_miss, @count, row.previous_miss)
    wave.store_row(edit @k, @count, row.k)
    @count += size
    return
  }

  while left != 0 {
    (at, lane) = (@count, masks.first_set_bit(left))
    (@slot[at], @target[at], @k[at]) = (row.slot[lane], row.target[lane], row.k[lane])
    (@low[at], @high[at]) = (row.low[lane], row.high[lane])
    (@previous[at], @previous_miss[at]) = (row.previous[lane], row.previous_miss[lane])
    @count += 1
    left = masks.clear_first_set_bit(left)
  }
}
