// Works out the mismatch at the secant's first two points, which are the same for every layout of a
// route. So the layouts share their sines and cosines, and each has layout 0's very wave from the
// foot up to its nudged hole.
import cpu/simd512
import ./acoustics { Branch, Cone }
import ./chart { Batch, batch_size }
import ./plain { first_point, run_size }
import ./route { Bore, Route, max_layouts }
import ./wave { Row, Turns, Waves, width }

// Fills in the mismatches for each slot, at its target and at `first_point` times that.
pub fn mismatches(
  bore: Bore,
  route: Route,
  batch: Batch,
  edit at_target: [F32],
  edit at_first_point: [F32],
) {
  if batch.size <= width {
    walk<2>(bore, route, batch, edit at_target, edit at_first_point)
  } else {
    walk<4>(bore, route, batch, edit at_target, edit at_first_point)
  }
}

// The even rows are at the notes' targets, and the odd ones at their first points.
simd fn walk<rows>(
  bore: Bore,
  route: Route,
  batch: Batch,
  edit at_target: [F32],
  edit at_first_point: [F32],
) {
  require at_target.size == max_layouts * batch_size, at_first_point.size == at_target.size

  simd512.enable()
  var k = wave.filled<rows>(0.0), inverse_k = wave.filled<rows>(0.0)
  for row in 0..rows {
    for lane in 0..width {
      target = batch.target[row / 2 * width + lane]
      k[row][lane] = if row % 2 == 0 { target } else { first_point * target }
      inverse_k[row][lane] = 1.0 / k[row][lane]
    }
  }

  head = Waves.from_cork(bore, batch.short_cone, k, inverse_k)
  var waves = [Waves.at_foot(bore.ends, k); max_layouts], count: Size = 1
  var turns = Turns { sine: k, cosine: k }, turned_length: u32 = 0, elements: u32 = 0
  for leg in route.legs {
    match leg {
      :spans(first, end) => {
        for span in bore.body[first..end] {
          if span.length != turned_length {
            (turns, turned_length) = (Turns.of(span.cone, k, batch.short_cone), span.length)
          }

          if wave.ends_run(edit elements) {
            for edit each in waves[..count] {
              each.cross(span.cone, turns, inverse_k)
              each.scale_back()
            }
          } else {
            for edit each in waves[..count] { each.cross(span.cone, turns, inverse_k) }
          }
        }

        continue
      }
      :piece(piece) => {
        (lower, upper) = (Int(piece.lower.layout), Int(piece.upper.layout))
        if upper != 0 {
          waves[upper] = waves[0]
          cross_cone(edit waves[upper], piece.upper.to, batch.short_cone, k, inverse_k)
        }

        if lower != 0 {
          cross_cone(edit waves[lower], piece.lower.to, batch.short_cone, k, inverse_k)
        }

        // The layouts are numbered from the foot, so those two are the last.
        piece_turns = Turns.of(piece.cone, k, batch.short_cone)
        for edit each in waves[..count - Int(lower != 0)] {
          each.cross(piece.cone, piece_turns, inverse_k)
        }

        count += Int(upper != 0)
      }
      :hole(usual, change) => {
        open_notes = batch.open_notes[usual.hole]
        has_change = change.layout != 0
        if has_change {
          cross_hole(edit waves[Int(change.layout)], change.to, open_notes, k, inverse_k)
        }

        for edit each in waves[..count - Int(has_change)] {
          cross_hole(edit each, usual, open_notes, k, inverse_k)
        }
      }
    }

    if wave.ends_run(edit elements) {
      for edit each in waves[..count] { each.scale_back() }
    }
  }

  for layout, edit body in waves[..count] {
    if elements % run_size != 0 { body.scale_back() }
    miss = wave.mismatches(bore.ends, head, body)
    for row in 0..rows / 2 {
      at = layout * batch_size + row * width
      wave.store_row(edit at_target, at, miss[2 * row])
      wave.store_row(edit at_first_point, at, miss[2 * row + 1])
    }
  }
}

inline fn cross_cone<rows>(
  edit waves: Waves<rows>,
  cone: Cone,
  short_cone: F32,
  k: [Row; rows],
  inverse_k: [Row; rows],
) {
  waves.cross(cone, Turns.of(cone, k, short_cone), inverse_k)
}

inline fn cross_hole<rows>(
  edit waves: Waves<rows>,
  branch: Branch,
  open_notes: u32,
  k: [Row; rows],
  inverse_k: [Row; rows],
) {
  waves.update((row, lane, pressure, flow) => {
    is_open = (open_notes & (u32(1) << (row / 2 * width + lane))) != 0
    wave.across_hole(branch, is_open, k[row][lane], inverse_k[row][lane], pressure, flow)
  })
}
