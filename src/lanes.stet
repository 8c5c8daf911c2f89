// Finds resonances with vector instructions, one fingering in each lane. plain.stet explains the
// method. Any change to the arithmetic has to be made in both, in the same order.
import ./acoustics { Element, Fingering, Tube }
import ./plain { first_point, max_steepness, max_steps, max_turn, reach, run_size, tolerance }
import ./trig

// Each element waits for the one before it, so a row of several vectors keeps the processor busier
// than a row of one. With AVX-512, 32 lanes took a quarter less time than 16.
const width = 32

type Row = [F32; width]

// 1 in the lanes where something is true, and 0 in the others.
type Mask = [u32; width]

// Returns the wavenumber of each fingering's resonance, or none where it wasn't found.
pub fn resonances(tube: Tube, fingerings: [Fingering]) -> List<F32?> {
  require fingerings.all(fingering => fingering.is_open.size == tube.hole_count)
  claim result.size == fingerings.size
  tested claim same as plain.resonances

  var found = List<F32?>()
  found.reserve(fingerings.size)
  for batch in fingerings.chunks(width) {
    // Spare lanes repeat the last fingering, so they never hold up the others.
    var targets: Row = [0.0; width]
    var is_open = List.filled(tube.hole_count, [u32(0); width])
    for lane in 0..width {
      fingering = batch[min(lane, batch.size - 1)]
      targets[lane] = fingering.wavenumber
      for hole, edit mask in is_open { mask[lane] = u32(fingering.is_open[hole]) }
    }

    roots = secant(tube, is_open, targets)
    for root in roots[..batch.size] {
      found.push(if root.is_nan() { none } else { root })
    }
  }

  found
}

// Steps every lane until the last has finished. A lane that finds no resonance is left as NaN.
simd fn secant(tube: Tube, is_open: [Mask], target: Row) -> Row {
  stride = max_turn / tube.phase_length
  steepest = max_steepness * tube.phase_length
  var low = target, high = target, previous = target, k = target
  for lane in 0..width {
    low[lane] = 0.5 * target[lane]
    high[lane] = 2.0 * target[lane]
    previous[lane] = first_point * target[lane]
  }

  var previous_miss = mismatch(tube, is_open, previous)
  var roots: Row = [F32.nan(); width], is_active: Mask = [1; width]
  for _ in 0..max_steps {
    miss = mismatch(tube, is_open, k)
    var any_active: u32 = 0
    for lane in 0..width {
      (here, is_below) = (k[lane], miss[lane] < 0.0)
      (least, most) = (target[lane] / reach, target[lane] * reach)
      slope = (miss[lane] - previous_miss[lane]) / (here - previous[lane])
      step = -miss[lane] / slope
      root = here + step
      has_settled = (slope > 0.0) & (step.abs() <= tolerance * here)
      is_note = has_settled & (slope <= steepest) & (least <= root) & (root <= most)
      roots[lane] = if is_note & (is_active[lane] != 0) { root } else { roots[lane] }

      low[lane] = if is_below { here } else { low[lane] }
      high[lane] = if is_below { high[lane] } else { here }
      is_out_of_reach = (low[lane] > most) | (high[lane] < least)
      is_active[lane] = if has_settled | is_out_of_reach { 0 } else { is_active[lane] }
      any_active |= is_active[lane]

      (previous[lane], previous_miss[lane]) = (here, miss[lane])
      strode = here + if is_below { stride } else { -stride }
      next = if (slope > 0.0) & (step.abs() <= stride) { root } else { strode }
      is_bracketed = (low[lane] < next) & (next < high[lane])
      k[lane] = if is_bracketed { next } else { 0.5 * (low[lane] + high[lane]) }
    }

    if any_active == 0 { break }
  }

  roots
}

inline fn mismatch(tube: Tube, is_open: [Mask], k: Row) -> Row {
  var head_pressure: Row = [1.0; width], cavity_flow: Row = [0.0; width]
  walk(tube.head, is_open, k, edit head_pressure, edit cavity_flow)

  var body_pressure = k, body_flow: Row = [1.0; width]
  for lane in 0..width { body_pressure[lane] = tube.foot_mass * k[lane] }
  walk(tube.body, is_open, k, edit body_pressure, edit body_flow)

  area = tube.area_at_mouth
  var miss: Row = [0.0; width]
  for lane in 0..width {
    head_flow = (tube.mouth_admittance / k[lane]).mul_add(head_pressure[lane], cavity_flow[lane])
    sine = area * (body_pressure[lane] * head_flow + head_pressure[lane] * body_flow[lane])
    cosine = body_flow[lane] * head_flow - area * area * (body_pressure[lane] * head_pressure[lane])
    size = (sine * sine + cosine * cosine).sqrt()
    miss[lane] = 3.0 * (if cosine < 0.0 { -sine } else { sine }) / (2.0 * size + cosine.abs())
  }

  miss
}

// Every lane has the same chain, so the only branches are on the kind of element.
inline fn walk(chain: [Element], is_open: [Mask], k: Row, edit pressure: Row, edit flow: Row) {
  var inverse_k = k
  for lane in 0..width { inverse_k[lane] = 1.0 / k[lane] }
  for run in chain.chunks(run_size) {
    for element in run {
      match element {
        :cone(cone) => for lane in 0..width {
          (sine, cosine) = trig.sin_cos_up_to_sign(cone.half_turns * k[lane])
          entering = (cone.entry_taper * inverse_k[lane]).mul_add(
            pressure[lane],
            cone.entry_scale * flow[lane],
          )
          leaving = cosine.mul_add(entering, -sine * pressure[lane])
          pressure[lane] = sine.mul_add(entering, cosine * pressure[lane])
          flow[lane] =
            (cone.exit_taper * inverse_k[lane]).mul_add(pressure[lane], cone.exit_scale * leaving)
        }
        :branch(branch) => {
          mask = is_open[branch.hole]
          for lane in 0..width {
            pressure[lane] = (branch.series_mass * k[lane]).mul_add(flow[lane], pressure[lane])
            open = branch.open_admittance * inverse_k[lane]
            closed = -branch.closed_volume * k[lane]
            flow[lane] =
              (if mask[lane] != 0 { open } else { closed }).mul_add(pressure[lane], flow[lane])
          }
        }
      }
    }

    for lane in 0..width {
      scale = 1.0 / (pressure[lane].abs() + flow[lane].abs())
      pressure[lane] *= scale
      flow[lane] *= scale
    }
  }
}
