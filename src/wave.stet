// The arithmetic of plain.stet's waves, in pieces that the vector code puts in its own loops. Any
// change to it has to be made there too, in the same order.
import ./acoustics { Branch, Cone, Ends, is_zero_or_sizable }
import ./plain { run_size }
import ./reference { Wave }
import ./route { Bore, Span }
import ./trig

// A row is one vector with AVX-512, and two with AVX2.
pub const width = 16
pub type Row = [F32; width]

// One wave in each lane of `rows` rows.
pub data Waves<rows> { pressure: [Row; rows], flow: [Row; rows] }

// The sines and cosines for one length of bore.
pub data Turns<rows> { sine: [Row; rows], cosine: [Row; rows] }

pub spec fn Waves.at<rows>(self, row: Int, lane: Int, elements: u32) -> Wave {
  require 0 <= row < rows, 0 <= lane < width

  Wave { pressure: @pressure[row][lane], flow: @flow[row][lane], elements }
}

pub spec fn are_inverses<rows>(k: [Row; rows], inverse_k: [Row; rows]) -> Bool {
  every row in 0..rows {
    every lane in 0..width { identical(inverse_k[row][lane], 1.0 / k[row][lane]) }
  }
}

// Whether a short cone has no half turns to take off at this wavenumber. Nothing is claimed of the
// other lanes, such as those that hold no note.
pub spec fn is_safe(k: F32, short_cone: F32) -> Bool {
  opaque

  short_cone < 0.0 or (1e-7 <= k <= 100.0 and short_cone <= 1e6 and short_cone * k <= 0.485)
}

pub proof fn short_cones_need_no_reduction(cone: Cone, k: F32, short_cone: F32) {
  require is_zero_or_sizable(cone.half_turns), is_safe(k, short_cone), cone.half_turns <= short_cone

  spec x = cone.half_turns * k
  claim identical(trig.sin_cos_within_quarter(x), trig.sin_cos_up_to_sign(x))

  if cone.half_turns >= 1e-3 {
    prove 0.0 < x <= 0.49
    prove x.round_half_even() == 0.0
    prove identical(x - x.round_half_even(), x)
  } else {
    prove identical(F32(0) - F32(0).round_half_even(), 0.0)
  }
}

pub spec fn Turns.are_for<rows>(self, half_turns: F32, k: [Row; rows], short_cone: F32) -> Bool {
  every row in 0..rows {
    every lane in 0..width {
      if is_safe(k[row][lane], short_cone) {
        identical(
          (@sine[row][lane], @cosine[row][lane]),
          trig.sin_cos_up_to_sign(half_turns * k[row][lane]),
        )
      }
    }
  }
}

// Turns are kept with their span's length, which is 0 until there are any.
pub spec fn Turns.are_kept<rows>(self, length: u32, k: [Row; rows], short_cone: F32) -> Bool {
  length == 0 or @are_for(acoustics.half_turns_in(length), k, short_cone)
}

pub inline fn filled<rows>(value: F32) -> [Row; rows] { [[value; width]; rows] }

// What a walk starts with, along with a length of 0. No span has that length, so the first span
// replaces these before they're read.
pub inline fn Turns.unset<rows>() -> Turns<rows> {
  Turns { sine: filled<rows>(0.0), cosine: filled<rows>(0.0) }
}

pub inline fn row_at<T: Plain>(items: [T], at: Size) -> [T; width] {
  require at + width <= items.size
  claim every lane in 0..width { identical(result[lane], items[at + lane]) }

  var row = [items[at]; width]
  for lane in 0..width { row[lane] = items[at + lane] }
  row
}

pub inline fn store_row<T: Plain>(edit items: [T], at: Size, row: [T; width]) {
  require at + width <= items.size
  claim every i in 0..items.size {
    identical(items[i], if at <= i < at + width { row[i - at] } else { (old items)[i] })
  }

  for lane in 0..width { items[at + lane] = row[lane] }
}

pub inline fn sin_cos(half_turns: F32, is_short: Bool) -> (F32, F32) {
  if is_short {
    trig.sin_cos_within_quarter(half_turns)
  } else {
    trig.sin_cos_up_to_sign(half_turns)
  }
}

// `short_cone` is the batch's. Choosing outside the loops is what saves the time.
pub inline fn Turns.of<rows>(cone: Cone, k: [Row; rows], short_cone: F32) -> Turns<rows> {
  proved require is_zero_or_sizable(cone.half_turns)
  claim result.are_for(cone.half_turns, k, short_cone)

  prove every each: F32 {
    if is_safe(each, short_cone) and cone.half_turns <= short_cone {
      x = cone.half_turns * each
      identical(trig.sin_cos_within_quarter(x), trig.sin_cos_up_to_sign(x))
    }
  } by {
    short_cones_need_no_reduction(cone, each, short_cone)
  }

  if cone.half_turns <= short_cone { turns_of(cone, k, true) } else { turns_of(cone, k, false) }
}

inline fn turns_of<rows>(cone: Cone, k: [Row; rows], is_short: Bool) -> Turns<rows> {
  claim every row in 0..rows {
    every lane in 0..width {
      identical(
        (result.sine[row][lane], result.cosine[row][lane]),
        sin_cos(cone.half_turns * k[row][lane], is_short),
      )
    }
  }

  var sine = filled<rows>(0.0), cosine = filled<rows>(0.0)
  for row in 0..rows {
    for lane in 0..width {
      (sine[row][lane], cosine[row][lane]) = sin_cos(cone.half_turns * k[row][lane], is_short)
    }
  }

  Turns { sine, cosine }
}

pub inline fn across_cone(
  cone: Cone,
  sine: F32,
  cosine: F32,
  inverse_k: F32,
  pressure: F32,
  flow: F32,
) -> (F32, F32) {
  entering = (cone.entry_taper * inverse_k).mul_add(pressure, cone.entry_scale * flow)
  leaving = cosine.mul_add(entering, -(sine * pressure))
  exit_pressure = sine.mul_add(entering, cosine * pressure)
  (exit_pressure, (cone.exit_taper * inverse_k).mul_add(exit_pressure, cone.exit_scale * leaving))
}

pub inline fn across_hole(
  branch: Branch,
  is_open: Bool,
  k: F32,
  inverse_k: F32,
  pressure: F32,
  flow: F32,
) -> (F32, F32) {
  exit_pressure = (branch.series_mass * k).mul_add(flow, pressure)
  admittance = if is_open { branch.open_admittance * inverse_k } else { -branch.closed_volume * k }
  (exit_pressure, admittance.mul_add(exit_pressure, flow))
}

// Replaces each wave with `next(row, lane, pressure, flow)`.
pub inline fn Waves.update<rows>(edit self, next: fn(Int, Int, F32, F32) -> (F32, F32)) {
  claim every row in 0..rows {
    every lane in 0..width {
      identical(
        (@pressure[row][lane], @flow[row][lane]),
        next(row, lane, (old @pressure)[row][lane], (old @flow)[row][lane]),
      )
    }
  }

  for row in 0..rows {
    for lane in 0..width {
      invariant every r in 0..rows {
        every l in 0..width {
          was = ((old @pressure)[r][l], (old @flow)[r][l])
          is_done = r < row or (r == row and l < lane)
          identical(
            (@pressure[r][l], @flow[r][l]),
            if is_done { next(r, l, was.0, was.1) } else { was },
          )
        }
      }

      (@pressure[row][lane], @flow[row][lane]) =
        next(row, lane, @pressure[row][lane], @flow[row][lane])
    }
  }
}

pub inline fn Waves.cross<rows>(edit self, cone: Cone, turns: Turns<rows>, inverse_k: [Row; rows]) {
  claim every row in 0..rows {
    every lane in 0..width {
      (sine, cosine) = (turns.sine[row][lane], turns.cosine[row][lane])
      (pressure, flow) = ((old @pressure)[row][lane], (old @flow)[row][lane])
      identical(
        (@pressure[row][lane], @flow[row][lane]),
        across_cone(cone, sine, cosine, inverse_k[row][lane], pressure, flow),
      )
    }
  }

  @update((row, lane, pressure, flow) => {
    (sine, cosine) = (turns.sine[row][lane], turns.cosine[row][lane])
    across_cone(cone, sine, cosine, inverse_k[row][lane], pressure, flow)
  })
}

pub inline fn Waves.scale_back<rows>(edit self) {
  claim every row in 0..rows {
    every lane in 0..width {
      identical(@at(row, lane, 0), (old self).at(row, lane, 0).scaled_back())
    }
  }

  @update((_, _, pressure, flow) => {
    scale = 1.0 / (pressure.abs() + flow.abs())
    (pressure * scale, flow * scale)
  })
}

// Counts one more element of a chain, and returns whether it's the last of a run.
pub inline fn ends_run(edit elements: u32) -> Bool {
  elements +%= 1
  elements % run_size == 0
}

pub inline fn Waves.count_element<rows>(edit self, edit elements: u32) {
  claim every row in 0..rows {
    every lane in 0..width {
      identical(@at(row, lane, elements), (old self).at(row, lane, old elements).counted())
    }
  }

  if ends_run(edit elements) { @scale_back() }
}

// `turns` is kept from one span to the next, for as long as they have the same length.
pub inline fn Waves.cross_spans<rows>(
  edit self,
  spans: [Span],
  short_cone: F32,
  k: [Row; rows],
  inverse_k: [Row; rows],
  edit turns: Turns<rows>,
  edit turned_length: u32,
  edit elements: u32,
) {
  proved require are_inverses(k, inverse_k), turns.are_kept(turned_length, k, short_cone)
  claim turns.are_kept(turned_length, k, short_cone)
  claim every row in 0..rows {
    every lane in 0..width {
      if is_safe(k[row][lane], short_cone) {
        identical(
          @at(row, lane, elements),
          (old self).at(row, lane, old elements).along_spans(spans, k[row][lane]),
        )
      }
    }
  }

  for done, span in spans {
    invariant turns.are_kept(turned_length, k, short_cone)
    invariant every row in 0..rows {
      every lane in 0..width {
        if is_safe(k[row][lane], short_cone) {
          identical(
            @at(row, lane, elements),
            (old self).at(row, lane, old elements).along_spans(spans[..done], k[row][lane]),
          )
        }
      }
    }

    if span.length != turned_length {
      (turns, turned_length) = (Turns.of(span.cone, k, short_cone), span.length)
    }

    @cross(span.cone, turns, inverse_k)
    @count_element(edit elements)
  }
}

// The waves from the cork, where they reach the mouth hole.
pub inline fn Waves.from_cork<rows>(
  bore: Bore,
  short_cone: F32,
  k: [Row; rows],
  inverse_k: [Row; rows],
) -> Waves<rows> {
  proved require are_inverses(k, inverse_k)
  claim every row in 0..rows {
    every lane in 0..width {
      if is_safe(k[row][lane], short_cone) {
        head = Wave.at_cork().along_spans(bore.head, k[row][lane]).finished()
        flow = (bore.ends.mouth_admittance / k[row][lane]).mul_add(head.pressure, head.flow)
        identical((result.pressure[row][lane], result.flow[row][lane]), (head.pressure, flow))
      }
    }
  }

  var waves = Waves { pressure: filled<rows>(1.0), flow: filled<rows>(0.0) }
  var turns = Turns.unset<rows>(), turned_length: u32 = 0, elements: u32 = 0
  waves.cross_spans(
    bore.head,
    short_cone,
    k,
    inverse_k,
    edit turns,
    edit turned_length,
    edit elements,
  )
  if elements % run_size != 0 { waves.scale_back() }
  waves.update((row, lane, pressure, flow) => {
    (pressure, (bore.ends.mouth_admittance / k[row][lane]).mul_add(pressure, flow))
  })

  waves
}

pub inline fn Waves.at_foot<rows>(ends: Ends, k: [Row; rows]) -> Waves<rows> {
  claim every row in 0..rows {
    every lane in 0..width {
      identical(result.at(row, lane, 0), Wave.at_foot(ends, k[row][lane]))
    }
  }

  var pressure = filled<rows>(0.0)
  for row in 0..rows {
    for lane in 0..width { pressure[row][lane] = ends.foot_mass * k[row][lane] }
  }

  Waves { pressure, flow: filled<rows>(1.0) }
}

// How far the waves from the cork and from the foot are out of phase, where they meet.
pub inline fn mismatch(
  ends: Ends,
  head_pressure: F32,
  head_flow: F32,
  body_pressure: F32,
  body_flow: F32,
) -> F32 {
  area = ends.area_at_mouth
  sine = area * (body_pressure * head_flow + head_pressure * body_flow)
  cosine = body_flow * head_flow - area * area * (body_pressure * head_pressure)
  size = (sine * sine + cosine * cosine).sqrt()
  3.0 * (if cosine < 0.0 { -sine } else { sine }) / (2.0 * size + cosine.abs())
}

pub inline fn mismatches<rows>(ends: Ends, head: Waves<rows>, body: Waves<rows>) -> [Row; rows] {
  claim every row in 0..rows {
    every lane in 0..width {
      (above, below) = (head.at(row, lane, 0), body.at(row, lane, 0))
      identical(
        result[row][lane],
        mismatch(ends, above.pressure, above.flow, below.pressure, below.flow),
      )
    }
  }

  var miss = filled<rows>(0.0)
  for row in 0..rows {
    for lane in 0..width {
      (head_pressure, head_flow) = (head.pressure[row][lane], head.flow[row][lane])
      (body_pressure, body_flow) = (body.pressure[row][lane], body.flow[row][lane])
      miss[row][lane] = mismatch(ends, head_pressure, head_flow, body_pressure, body_flow)
    }
  }

  miss
}
