// Takes plain.stet's secant steps for every layout of a route and every note of a batch, one in
// each lane. Most lanes finish after a step or two, and the rest are then packed into fewer rows.
import masks
import cpu/simd512
import ./acoustics { Ends }
import ./chart { Batch, batch_size }
import ./opening
import ./packing
import ./plain { first_point, max_steepness, max_steps, max_turn, reach, tolerance }
import ./route { Bore, Route, max_layouts }
import ./walk
import ./wave { Row, width }

const slot_count = max_layouts * batch_size

type Column = [F32; slot_count]

// The lanes that haven't finished, in order of their slots.
type Lanes {
  count: Size = 0,
  slot: [u32; slot_count] = [0; slot_count],
  least: Column = [0.0; slot_count],
  most: Column = [0.0; slot_count],
  low: Column = [0.0; slot_count],
  high: Column = [0.0; slot_count],
  previous: Column = [0.0; slot_count],
  previous_miss: Column = [0.0; slot_count],
  k: Column = [0.0; slot_count],
}

// The room that `solve` works in, which takes too long to clear for each call.
pub type Scratch {
  // The wavenumber of the resonance for each slot, or NaN where it wasn't found.
  pub readonly roots: Column = [0.0; slot_count],
  miss: Column = [0.0; slot_count],
  solved_slot: [u32; slot_count] = [0; slot_count],
  lanes: Lanes = Lanes {},
}

pub fn Scratch.new() -> Scratch { Scratch {} }

pub simd fn Scratch.solve(edit self, bore: Bore, route: Route, batch: Batch) {
  simd512.enable()
  edit lanes = @lanes
  lanes.count = 0

  // Until a row's roots are known, their place holds the mismatches at its first point.
  opening.mismatches(bore, route, batch, edit @miss, edit @roots)
  for layout in 0..=route.nudged.size {
    for note in 0..batch.size by width {
      slot = chart.slot_of(layout, note)
      var row = Searches(slot, wave.row_at(batch.target, note), wave.row_at(@roots, slot))
      (found, unfinished) = row.step(bore.ends, wave.row_at(@miss, slot))
      wave.store_row(edit @roots, slot, found)
      lanes.keep(row, unfinished & first_lanes(batch.size - note))
    }
  }

  for _ in 1..max_steps {
    count = replace(edit lanes.count, 0)
    if count == 0 { break }
    walk.mismatches(bore, route, batch, count, lanes.slot, lanes.k, edit @miss)
    for at in 0..count by width {
      var row = lanes.row(at)
      (found, unfinished) = row.step(bore.ends, wave.row_at(@miss, at))
      wave.store_row(edit @miss, at, found)
      wave.store_row(edit @solved_slot, at, row.slot)
      lanes.keep(row, unfinished & first_lanes(count - at))
    }

    for at, slot in @solved_slot[..count] { @roots[Int(slot)] = @miss[at] }
  }
}

inline fn first_lanes(count: Size) -> u16 { u16((1 << min(count, width)) - 1) }

// One row of `Lanes`.
data Searches {
  slot: [u32; width],
  least: Row,  // The range in which a resonance counts as the note.
  most: Row,
  low: Row,
  high: Row,
  previous: Row,
  previous_miss: Row,
  k: Row,
}

inline fn Searches.new(first_slot: u32, target: Row, first_miss: Row) -> Searches {
  var slot = [first_slot; width], least = target, most = target
  var low = target, high = target, previous = target
  for lane in 0..width {
    slot[lane] +%= u32(lane)
    (least[lane], most[lane]) = (target[lane] / reach, target[lane] * reach)
    (low[lane], high[lane]) = (0.5 * target[lane], 2.0 * target[lane])
    previous[lane] = first_point * target[lane]
  }

  Searches { slot, least, most, low, high, previous, previous_miss: first_miss, k: target }
}

// Takes a step in each lane. Returns the roots that this found, with NaN in the other lanes, and a
// bit for each lane that needs another step.
inline fn Searches.step(edit self, ends: Ends, miss: Row) -> (Row, u16) {
  stride = max_turn / ends.phase_length
  steepest = max_steepness * ends.phase_length
  var found = [F32(0); width], is_unfinished = [u32(0); width]
  for lane in 0..width {
    (here, is_below) = (@k[lane], miss[lane] < 0.0)
    (least, most) = (@least[lane], @most[lane])
    slope = (miss[lane] - @previous_miss[lane]) / (here - @previous[lane])
    step = -miss[lane] / slope
    root = here + step
    has_settled = (slope > 0.0) & (step.abs() <= tolerance * here)
    is_note = has_settled & (not (slope > steepest)) & (least <= root) & (root <= most)
    found[lane] = if is_note { root } else { F32.nan() }

    @low[lane] = if is_below { here } else { @low[lane] }
    @high[lane] = if is_below { @high[lane] } else { here }
    is_out_of_reach = (@low[lane] > most) | (@high[lane] < least)
    is_unfinished[lane] = if has_settled | is_out_of_reach { 0 } else { 1 }

    (@previous[lane], @previous_miss[lane]) = (here, miss[lane])
    strode = here + if is_below { stride } else { -stride }
    next = if (slope > 0.0) & (step.abs() <= stride) { root } else { strode }
    is_bracketed = (@low[lane] < next) & (next < @high[lane])
    @k[lane] = if is_bracketed { next } else { 0.5 * (@low[lane] + @high[lane]) }
  }

  (found, masks.bitmask_x16(lane => is_unfinished[lane] != 0))
}

inline fn Lanes.row(self, at: Size) -> Searches {
  Searches {
    slot: wave.row_at(@slot, at),
    least: wave.row_at(@least, at),
    most: wave.row_at(@most, at),
    low: wave.row_at(@low, at),
    high: wave.row_at(@high, at),
    previous: wave.row_at(@previous, at),
    previous_miss: wave.row_at(@previous_miss, at),
    k: wave.row_at(@k, at),
  }
}

// Adds the lanes of a row whose bits are set. This overwrites a whole row's worth of places.
inline fn Lanes.keep(edit self, row: Searches, chosen: u16) {
  order = packing.order(chosen)
  at = @count
  wave.store_row(edit @slot, at, packing.in_order(row.slot, order))
  wave.store_row(edit @least, at, packing.in_order(row.least, order))
  wave.store_row(edit @most, at, packing.in_order(row.most, order))
  wave.store_row(edit @low, at, packing.in_order(row.low, order))
  wave.store_row(edit @high, at, packing.in_order(row.high, order))
  wave.store_row(edit @previous, at, packing.in_order(row.previous, order))
  wave.store_row(edit @previous_miss, at, packing.in_order(row.previous_miss, order))
  wave.store_row(edit @k, at, packing.in_order(row.k, order))
  @count += chosen.count_ones()
}
