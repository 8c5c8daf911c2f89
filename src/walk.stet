// Works out the mismatch for lanes that each have their own layout, note and wavenumber.
import cpu/simd512
import ./acoustics { Cone }
import ./chart { Batch }
import ./plain { run_size }
import ./route { Bore, Change, Route }
import ./wave { Row, Turns, Waves, width }

// Each element waits for the one before it, so it takes several rows to keep the processor busy.
// With AVX-512, four rows take 1.6 times as long as one, and seven take 2.2 times as long.
const most_rows = 7

// Fills in `miss` for the first `count` lanes, which are in order of their slots. The rest of the
// last row is scratch space.
pub fn mismatches(
  bore: Bore,
  route: Route,
  batch: Batch,
  count: Size,
  slots: [u32],
  k: [F32],
  edit miss: [F32],
) {
  var at = 0
  for groups_left in reverse 1..=count.ceil_div(most_rows * width) {
    rows = (count - at).ceil_div(width).ceil_div(groups_left)
    end = min(at + rows * width, count)
    group = Group { bore, route, batch, slots: slots[at..], last_slot: slots[end - 1], k: k[at..] }
    match rows {
      1 => walk<1>(group, edit miss[at..])
      2 => walk<2>(group, edit miss[at..])
      3 => walk<3>(group, edit miss[at..])
      4 => walk<4>(group, edit miss[at..])
      5 => walk<5>(group, edit miss[at..])
      6 => walk<6>(group, edit miss[at..])
      else => walk<most_rows>(group, edit miss[at..])
    }

    at = end
  }
}

// The lanes that go along the route together.
data Group {
  bore: read Bore,
  route: read Route,
  batch: read Batch,
  slots: [u32],
  last_slot: u32,
  k: [F32],
}

// Whether any of the lanes may be in the layout that has this change.
inline fn Group.has<T>(self, change: Change<T>) -> Bool {
  max(chart.layout_of(@slots[0]), 1) <= change.layout <= chart.layout_of(@last_slot)
}

inline fn seen_by<T: Plain>(layout: u32, usual: T, change: Change<T>) -> T {
  if layout == change.layout { change.to } else { usual }
}

simd fn walk<rows>(group: Group, edit miss: [F32]) {
  require group.slots.size >= rows * width, group.k.size >= rows * width, miss.size >= rows * width

  simd512.enable()
  bore = group.bore
  short_cone = group.batch.short_cone
  var k = wave.filled<rows>(0.0), inverse_k = wave.filled<rows>(0.0)
  var layouts = [[u32(0); width]; rows], note_bits = [[u32(0); width]; rows]
  for row in 0..rows {
    for lane in 0..width {
      k[row][lane] = group.k[row * width + lane]
      inverse_k[row][lane] = 1.0 / k[row][lane]
      layouts[row][lane] = chart.layout_of(group.slots[row * width + lane])
      note_bits[row][lane] = u32(1) << chart.note_of(group.slots[row * width + lane])
    }
  }

  head = Waves.from_cork(bore, short_cone, k, inverse_k)
  var body = Waves.at_foot(bore.ends, k)
  var turns = Turns { sine: k, cosine: k }, turned_length: u32 = 0, elements: u32 = 0
  for leg in group.route.legs {
    match leg {
      :spans(first, end) => {
        spans = bore.body[first..end]
        body.cross_spans(
          spans,
          short_cone,
          k,
          inverse_k,
          edit turns,
          edit turned_length,
          edit elements,
        )
        continue
      }
      :piece(piece) => {
        is_short = piece.most_half_turns <= short_cone
        (has_lower, has_upper) = (group.has(piece.lower), group.has(piece.upper))
        if has_lower and has_upper {
          cross_piece(edit body, is_short, k, inverse_k, (row, lane) => {
            layout = layouts[row][lane]
            seen_by(layout, seen_by(layout, piece.cone, piece.lower), piece.upper)
          })
        } else if has_lower or has_upper {
          change = if has_lower { piece.lower } else { piece.upper }
          cross_piece(edit body, is_short, k, inverse_k, (row, lane) => {
            seen_by(layouts[row][lane], piece.cone, change)
          })
        } else {
          cross_piece(edit body, is_short, k, inverse_k, (_, _) => piece.cone)
        }
      }
      :hole(usual, change) => {
        open_notes = group.batch.open_notes[usual.hole]
        body.update((row, lane, pressure, flow) => {
          branch = seen_by(layouts[row][lane], usual, change)
          is_open = (note_bits[row][lane] & open_notes) != 0
          wave.across_hole(branch, is_open, k[row][lane], inverse_k[row][lane], pressure, flow)
        })
      }
    }

    if wave.ends_run(edit elements) { body.scale_back() }
  }

  if elements % run_size != 0 { body.scale_back() }

  misses = wave.mismatches(bore.ends, head, body)
  for row in 0..rows { wave.store_row(edit miss, row * width, misses[row]) }
}

inline fn cross_piece<rows>(
  edit waves: Waves<rows>,
  is_short: Bool,
  k: [Row; rows],
  inverse_k: [Row; rows],
  cone_in: fn(Int, Int) -> Cone,
) {
  if is_short {
    waves.update((row, lane, pressure, flow) => {
      across_piece(cone_in(row, lane), true, k[row][lane], inverse_k[row][lane], pressure, flow)
    })
  } else {
    waves.update((row, lane, pressure, flow) => {
      across_piece(cone_in(row, lane), false, k[row][lane], inverse_k[row][lane], pressure, flow)
    })
  }
}

inline fn across_piece(
  cone: Cone,
  is_short: Bool,
  k: F32,
  inverse_k: F32,
  pressure: F32,
  flow: F32,
) -> (F32, F32) {
  (sine, cosine) = wave.sin_cos(cone.half_turns * k, is_short)
  wave.across_cone(cone, sine, cosine, inverse_k, pressure, flow)
}
