// The arithmetic of plain.stet's waves, in pieces that the vector code puts in its own loops. Any
// change to it has to be made there too, in the same order.
import ./acoustics { Branch, Cone, Ends }
import ./plain { run_size }
import ./route { Bore, Span }
import ./trig

// A row is one vector with AVX-512, and two with AVX2.
pub const width = 16
pub type Row = [F32; width]

// One wave in each lane of `rows` rows.
pub data Waves<rows> { pressure: [Row; rows], flow: [Row; rows] }

// The sines and cosines for one length of bore.
pub data Turns<rows> { sine: [Row; rows], cosine: [Row; rows] }

pub inline fn filled<rows>(value: F32) -> [Row; rows] { [[value; width]; rows] }

pub inline fn row_at<T: Plain>(items: [T], at: Size) -> [T; width] {
  require at + width <= items.size

  var row = [items[at]; width]
  for lane in 0..width { row[lane] = items[at + lane] }
  row
}

pub inline fn store_row<T: Plain>(edit items: [T], at: Size, row: [T; width]) {
  require at + width <= items.size

  for lane in 0..width { items[at + lane] = row[lane] }
}

pub inline fn sin_cos(half_turns: F32, is_short: Bool) -> (F32, F32) {
  if is_short {
    trig.sin_cos_within_quarter(half_turns)
  } else {
    trig.sin_cos_up_to_sign(half_turns)
  }
}

// `short_cone` is the batch's. Choosing outside the loops is what saves the time.
pub inline fn Turns.of<rows>(cone: Cone, k: [Row; rows], short_cone: F32) -> Turns<rows> {
  if cone.half_turns <= short_cone { turns_of(cone, k, true) } else { turns_of(cone, k, false) }
}

inline fn turns_of<rows>(cone: Cone, k: [Row; rows], is_short: Bool) -> Turns<rows> {
  var sine = filled<rows>(0.0), cosine = filled<rows>(0.0)
  for row in 0..rows {
    for lane in 0..width {
      (sine[row][lane], cosine[row][lane]) = sin_cos(cone.half_turns * k[row][lane], is_short)
    }
  }

  Turns { sine, cosine }
}

pub inline fn across_cone(
  cone: Cone,
  sine: F32,
  cosine: F32,
  inverse_k: F32,
  pressure: F32,
  flow: F32,
) -> (F32, F32) {
  entering = (cone.entry_taper * inverse_k).mul_add(pressure, cone.entry_scale * flow)
  leaving = cosine.mul_add(entering, -(sine * pressure))
  exit_pressure = sine.mul_add(entering, cosine * pressure)
  (exit_pressure, (cone.exit_taper * inverse_k).mul_add(exit_pressure, cone.exit_scale * leaving))
}

pub inline fn across_hole(
  branch: Branch,
  is_open: Bool,
  k: F32,
  inverse_k: F32,
  pressure: F32,
  flow: F32,
) -> (F32, F32) {
  exit_pressure = (branch.series_mass * k).mul_add(flow, pressure)
  admittance = if is_open { branch.open_admittance * inverse_k } else { -branch.closed_volume * k }
  (exit_pressure, admittance.mul_add(exit_pressure, flow))
}

// Replaces each wave with `next(row, lane, pressure, flow)`.
pub inline fn Waves.update<rows>(edit self, next: fn(Int, Int, F32, F32) -> (F32, F32)) {
  for row in 0..rows {
    for lane in 0..width {
      (@pressure[row][lane], @flow[row][lane]) =
        next(row, lane, @pressure[row][lane], @flow[row][lane])
    }
  }
}

pub inline fn Waves.cross<rows>(edit self, cone: Cone, turns: Turns<rows>, inverse_k: [Row; rows]) {
  @update((row, lane, pressure, flow) => {
    (sine, cosine) = (turns.sine[row][lane], turns.cosine[row][lane])
    across_cone(cone, sine, cosine, inverse_k[row][lane], pressure, flow)
  })
}

pub inline fn Waves.scale_back<rows>(edit self) {
  @update((_, _, pressure, flow) => {
    scale = 1.0 / (pressure.abs() + flow.abs())
    (pressure * scale, flow * scale)
  })
}

// Counts one more element of a chain, and returns whether it's the last of a run.
pub inline fn ends_run(edit elements: u32) -> Bool {
  elements +%= 1
  elements % run_size == 0
}

// `turns` is kept from one span to the next, for as long as they have the same length.
pub inline fn Waves.cross_spans<rows>(
  edit self,
  spans: [Span],
  short_cone: F32,
  k: [Row; rows],
  inverse_k: [Row; rows],
  edit turns: Turns<rows>,
  edit turned_length: u32,
  edit elements: u32,
) {
  for span in spans {
    if span.length != turned_length {
      (turns, turned_length) = (Turns.of(span.cone, k, short_cone), span.length)
    }

    @cross(span.cone, turns, inverse_k)
    if ends_run(edit elements) { @scale_back() }
  }
}

// The waves from the cork, where they reach the mouth hole.
pub inline fn Waves.from_cork<rows>(
  bore: Bore,
  short_cone: F32,
  k: [Row; rows],
  inverse_k: [Row; rows],
) -> Waves<rows> {
  var waves = Waves { pressure: filled<rows>(1.0), flow: filled<rows>(0.0) }
  var turns = Turns { sine: k, cosine: k }, turned_length: u32 = 0, elements: u32 = 0
  waves.cross_spans(
    bore.head,
    short_cone,
    k,
    inverse_k,
    edit turns,
    edit turned_length,
    edit elements,
  )
  if elements % run_size != 0 { waves.scale_back() }
  waves.update((row, lane, pressure, flow) => {
    (pressure, (bore.ends.mouth_admittance / k[row][lane]).mul_add(pressure, flow))
  })

  waves
}

pub inline fn Waves.at_foot<rows>(ends: Ends, k: [Row; rows]) -> Waves<rows> {
  var pressure = filled<rows>(0.0)
  for row in 0..rows {
    for lane in 0..width { pressure[row][lane] = ends.foot_mass * k[row][lane] }
  }

  Waves { pressure, flow: filled<rows>(1.0) }
}

// How far the waves from the cork and from the foot are out of phase, where they meet.
pub inline fn mismatch(
  ends: Ends,
  head_pressure: F32,
  head_flow: F32,
  body_pressure: F32,
  body_flow: F32,
) -> F32 {
  area = ends.area_at_mouth
  sine = area * (body_pressure * head_flow + head_pressure * body_flow)
  cosine = body_flow * head_flow - area * area * (body_pressure * head_pressure)
  size = (sine * sine + cosine * cosine).sqrt()
  3.0 * (if cosine < 0.0 { -sine } else { sine }) / (2.0 * size + cosine.abs())
}

pub inline fn mismatches<rows>(ends: Ends, head: Waves<rows>, body: Waves<rows>) -> [Row; rows] {
  var miss = filled<rows>(0.0)
  for row in 0..rows {
    for lane in 0..width {
      (head_pressure, head_flow) = (head.pressure[row][lane], head.flow[row][lane])
      (body_pressure, body_flow) = (body.pressure[row][lane], body.flow[row][lane])
      miss[row][lane] = mismatch(ends, head_pressure, head_flow, body_pressure, body_flow)
    }
  }

  miss
}
