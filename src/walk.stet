// Works out the mismatch for lanes that each have their own layout, note and wavenumber.
import cpu/simd512
import ./acoustics { Branch, Cone }
import ./chart { Batch, batch_size }
import ./plain { run_size }
import ./reference { Problem, after_legs }
import ./route { Bore, Change, Piece, Route }
import ./trig
import ./wave { Row, Turns, Waves, are_inverses, is_safe, width }

// Each element waits for the one before it, so it takes several rows to keep the processor busy.
// With AVX-512, four rows take 1.6 times as long as one, and seven take 2.2 times as long.
const most_rows = 7

pub spec fn are_rising(slots: [u32], count: Int) -> Bool {
  count <= slots.size and every j in 0..count {
    every i in 0..j { slots[i] < slots[j] }
  }
}

// Whether this is the plain version's mismatch for the layout and note in a slot.
pub spec fn is_mismatch(
  miss: F32,
  bore: Bore,
  route: Route,
  batch: Batch,
  slot: Int,
  k: F32,
) -> Bool {
  not is_safe(k, batch.short_cone)
    or identical(miss, Problem.in_slot(bore, route, batch, slot).mismatch(k))
}

// Fills in `miss` for the first `count` lanes, which are in order of their slots. The rest of the
// last row is scratch space.
pub fn mismatches(
  bore: Bore,
  route: Route,
  batch: Batch,
  count: Size,
  slots: [u32],
  k: [F32],
  edit miss: [F32],
) {
  require count <= slots.size, count <= k.size, count <= miss.size
  claim if are_rising(slots, count) {
    every i in 0..count { is_mismatch(miss[i], bore, route, batch, slots[i], k[i]) }
  }

  var at = 0
  for groups_left in reverse 1..count.ceil_div(most_rows * width) + 1 {
    invariant 0 <= at <= count
    invariant count - at <= (groups_left - 1) * most_rows * width
    invariant if are_rising(slots, count) {
      every i in 0..at { is_mismatch(miss[i], bore, route, batch, slots[i], k[i]) }
    }

    rows = (count - at).ceil_div(width).ceil_div(groups_left)
    end = min(at + rows * width, count)
    group = Group { bore, route, batch, slots: slots[at..], last_slot: slots[end - 1], k: k[at..] }
    match rows {
      1 => walk<1>(group, edit miss[at..])
      2 => walk<2>(group, edit miss[at..])
      3 => walk<3>(group, edit miss[at..])
      4 => walk<4>(group, edit miss[at..])
      5 => walk<5>(group, edit miss[at..])
      6 => walk<6>(group, edit miss[at..])
      else => walk<most_rows>(group, edit miss[at..])
    }

    at = end
  }
}

// The lanes that go along the route together.
data Group {
  bore: read Bore,
  route: read Route,
  batch: read Batch,
  slots: [u32],
  last_slot: u32,
  k: [F32],
}

// Whether a lane is one of the group's, and not the scratch space after them.
spec fn Group.counts(self, layout: u32, k: F32) -> Bool {
  @slots.size > 0
    and @slots[0] / batch_size <= layout <= @last_slot / batch_size
    and is_safe(k, @batch.short_cone)
}

// Whether any of the lanes may be in the layout that has this change.
inline fn Group.has<T>(self, change: Change<T>) -> Bool {
  max(chart.layout_of(@slots[0]), 1) <= change.layout <= chart.layout_of(@last_slot)
}

inline fn seen_by<T: Plain>(layout: u32, usual: T, change: Change<T>) -> T {
  if layout == change.layout { change.to } else { usual }
}

simd fn walk<rows>(group: Group, edit miss: [F32]) {
  require group.slots.size >= rows * width, group.k.size >= rows * width, miss.size >= rows * width
  claim every i in 0..rows * width {
    if group.slots[0] <= group.slots[i] <= group.last_slot {
      is_mismatch(miss[i], group.bore, group.route, group.batch, group.slots[i], group.k[i])
    }
  }

  simd512.enable()
  bore = group.bore
  short_cone = group.batch.short_cone
  var k = wave.filled<rows>(0.0), inverse_k = wave.filled<rows>(0.0)
  var layouts = [[u32(0); width]; rows], note_bits = [[u32(0); width]; rows]
  load_lanes(group, edit k, edit inverse_k, edit layouts, edit note_bits)

  head = Waves.from_cork(bore, short_cone, k, inverse_k)
  var body = Waves.at_foot(bore.ends, k)
  var turns = Turns.unset<rows>(), turned_length: u32 = 0, elements: u32 = 0
  for done, leg in group.route.legs {
    invariant turns.are_kept(turned_length, k, short_cone)
    invariant every row in 0..rows {
      every lane in 0..width {
        if group.counts(layouts[row][lane], k[row][lane]) {
          is_open = group.batch.is_open(group.slots[row * width + lane] % batch_size)
          identical(
            body.at(row, lane, elements),
            after_legs(bore, group.route.legs, done, layouts[row][lane], is_open, k[row][lane]),
          )
        }
      }
    }

    proof route.each_leg_may_follow(group.route.legs, done)
    match leg {
      :spans(first, end) => {
        spans = bore.body[first..end]
        body.cross_spans(
          spans,
          short_cone,
          k,
          inverse_k,
          edit turns,
          edit turned_length,
          edit elements,
        )
        continue
      }
      :piece(piece) => cross_piece(edit body, group, piece, layouts, k, inverse_k)
      :hole(usual, change) => {
        cross_hole(edit body, group, usual, change, layouts, note_bits, k, inverse_k)
      }
    }

    body.count_element(edit elements)
  }

  if elements % run_size != 0 { body.scale_back() }

  misses = wave.mismatches(bore.ends, head, body)
  prove every row in 0..rows {
    every lane in 0..width {
      slot = group.slots[row * width + lane]
      if group.slots[0] <= slot <= group.last_slot {
        is_mismatch(misses[row][lane], bore, group.route, group.batch, slot, k[row][lane])
      }
    }
  } by {
    reference.mismatch_by_legs(
      bore,
      group.route,
      group.batch,
      group.slots[row * width + lane],
      k[row][lane],
    )
  }

  for row in 0..rows {
    invariant every i in 0..row * width { identical(miss[i], misses[i / width][i % width]) }

    wave.store_row(edit miss, row * width, misses[row])
  }
}

inline fn load_lanes<rows>(
  group: Group,
  edit k: [Row; rows],
  edit inverse_k: [Row; rows],
  edit layouts: [[u32; width]; rows],
  edit note_bits: [[u32; width]; rows],
) {
  require group.slots.size >= rows * width, group.k.size >= rows * width
  claim are_inverses(k, inverse_k)
  claim every row in 0..rows {
    every lane in 0..width {
      slot = group.slots[row * width + lane]
      identical(k[row][lane], group.k[row * width + lane])
        and layouts[row][lane] == slot / batch_size
        and note_bits[row][lane] == u32(1) << (slot % batch_size)
    }
  }

  for row in 0..rows {
    for lane in 0..width {
      k[row][lane] = group.k[row * width + lane]
      inverse_k[row][lane] = 1.0 / k[row][lane]
      layouts[row][lane] = chart.layout_of(group.slots[row * width + lane])
      note_bits[row][lane] = u32(1) << chart.note_of(group.slots[row * width + lane])
    }
  }
}

inline fn cross_hole<rows>(
  edit waves: Waves<rows>,
  group: Group,
  usual: Branch,
  change: Change<Branch>,
  layouts: [[u32; width]; rows],
  note_bits: [[u32; width]; rows],
  k: [Row; rows],
  inverse_k: [Row; rows],
) {
  proved require are_inverses(k, inverse_k),
    change.to.hole == usual.hole,
    group.slots.size >= rows * width
  proved require every row in 0..rows {
    every lane in 0..width {
      note_bits[row][lane] == u32(1) << (group.slots[row * width + lane] % batch_size)
    }
  }

  claim every row in 0..rows {
    every lane in 0..width {
      branch = if layouts[row][lane] == change.layout { change.to } else { usual }
      is_open = group.batch.is_open(group.slots[row * width + lane] % batch_size)
      identical(
        waves.at(row, lane, 0),
        (old waves).at(row, lane, 0).across(:branch(branch), is_open, k[row][lane]),
      )
    }
  }

  open_notes = group.batch.open_notes[usual.hole]
  waves.update((row, lane, pressure, flow) => {
    branch = seen_by(layouts[row][lane], usual, change)
    is_open = (open_notes & note_bits[row][lane]) != 0
    wave.across_hole(branch, is_open, k[row][lane], inverse_k[row][lane], pressure, flow)
  })
}

inline fn cross_piece<rows>(
  edit waves: Waves<rows>,
  group: Group,
  piece: Piece,
  layouts: [[u32; width]; rows],
  k: [Row; rows],
  inverse_k: [Row; rows],
) {
  proved require are_inverses(k, inverse_k), piece.is_bounded()
  claim every row in 0..rows {
    every lane in 0..width {
      if group.counts(layouts[row][lane], k[row][lane]) {
        cone = piece.cone_in(layouts[row][lane])
        identical(
          waves.at(row, lane, 0),
          (old waves).at(row, lane, 0).across(:cone(cone), [], k[row][lane]),
        )
      }
    }
  }

  is_short = piece.most_half_turns <= group.batch.short_cone
  prove every layout: u32 {
    every each: F32 {
      if is_safe(each, group.batch.short_cone) {
        x = piece.cone_in(layout).half_turns * each
        identical(wave.sin_cos(x, is_short), trig.sin_cos_up_to_sign(x))
      }
    }
  } by {
    if is_short {
      wave.short_cones_need_no_reduction(piece.cone_in(layout), each, group.batch.short_cone)
    }
  }

  (has_lower, has_upper) = (group.has(piece.lower), group.has(piece.upper))
  if has_lower and has_upper {
    cross_cones(edit waves, is_short, k, inverse_k, (row, lane) => {
      layout = layouts[row][lane]
      seen_by(layout, seen_by(layout, piece.cone, piece.lower), piece.upper)
    })
  } else if has_lower or has_upper {
    change = if has_lower { piece.lower } else { piece.upper }
    cross_cones(edit waves, is_short, k, inverse_k, (row, lane) => {
      seen_by(layouts[row][lane], piece.cone, change)
    })
  } else {
    cross_cones(edit waves, is_short, k, inverse_k, (_, _) => piece.cone)
  }
}

inline fn cross_cones<rows>(
  edit waves: Waves<rows>,
  is_short: Bool,
  k: [Row; rows],
  inverse_k: [Row; rows],
  cone_in: fn(Int, Int) -> Cone,
) {
  claim every row in 0..rows {
    every lane in 0..width {
      (pressure, flow) = ((old waves).pressure[row][lane], (old waves).flow[row][lane])
      identical(
        (waves.pressure[row][lane], waves.flow[row][lane]),
        across_piece(
          cone_in(row, lane),
          is_short,
          k[row][lane],
          inverse_k[row][lane],
          pressure,
          flow,
        ),
      )
    }
  }

  if is_short {
    waves.update((row, lane, pressure, flow) => {
      across_piece(cone_in(row, lane), true, k[row][lane], inverse_k[row][lane], pressure, flow)
    })
  } else {
    waves.update((row, lane, pressure, flow) => {
      across_piece(cone_in(row, lane), false, k[row][lane], inverse_k[row][lane], pressure, flow)
    })
  }
}

inline fn across_piece(
  cone: Cone,
  is_short: Bool,
  k: F32,
  inverse_k: F32,
  pressure: F32,
  flow: F32,
) -> (F32, F32) {
  (sine, cosine) = wave.sin_cos(cone.half_turns * k, is_short)
  wave.across_cone(cone, sine, cosine, inverse_k, pressure, flow)
}
