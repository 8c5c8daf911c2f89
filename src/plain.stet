// Finds resonances one fingering at a time. This is the version to read: lanes.stet does the same
// arithmetic for many at once, and has to give the same answers to the last bit.
import ./acoustics { Element, Fingering, Tube }
import ./reference { Problem, Secant, Wave, root_of, unless_nan }
import ./trig

// A resonance is looked for within this ratio of the intended wavenumber, or half an octave.
pub const reach: F32 = 1.4142135

// The secant's first two points are the intended wavenumber and this multiple of it.
pub const first_point: F32 = 1.004

// A step that's under this fraction of the wavenumber, or 0.02 cents, is the last.
pub const tolerance: F32 = 1e-5

// But not unless the mismatch is this small too. Beside a narrow resonance, a secant can be so much
// steeper than the curve that its step is tiny while the root is still some way off.
pub const max_miss: F32 = 1e-3

pub const max_steps = 24

// A step turns the phase by about this many radians at most, so that it doesn't skip a resonance.
pub const max_turn: F32 = 1.5

// The air below an open hole has resonances of its own, which the mouth hole barely feels and a
// player can't sound. The phase races through those, by more than this many `phase_length`s.
pub const max_steepness: F32 = 10.0

// The wave is scaled back after this many elements, long before it could overflow.
pub const run_size = 8

// Returns the wavenumber of each fingering's resonance, or none where it wasn't found.
pub fn resonances(tube: Tube, fingerings: [Fingering]) -> List<F32?> {
  require fingerings.all(fingering => fingering.is_open.size == tube.hole_count)
  claim result.size == fingerings.size
  claim every i, fingering in fingerings {
    identical(result[i], unless_nan(root_of(tube, fingering)))
  }

  fingerings.map(fingering => resonance(tube, fingering))
}

// The mismatch only ever rises with k, or jumps down. So there's a resonance between any point
// where it's negative and a later one where it isn't, which `low` and `high` keep track of.
fn resonance(tube: Tube, fingering: Fingering) -> F32? {
  claim identical(result, unless_nan(root_of(tube, fingering)))

  spec problem = Problem.of(tube, fingering.is_open)
  target = fingering.wavenumber
  stride = max_turn / tube.ends.phase_length
  var low = 0.5 * target, high = 2.0 * target
  var previous = first_point * target, k = target
  var previous_miss = mismatch(tube, fingering.is_open, previous)
  for taken in 0..max_steps {
    spec secant = Secant {
      least: target / reach,
      most: target * reach,
      low,
      high,
      previous,
      previous_miss,
      k,
    }

    invariant identical(problem.root_from(secant, max_steps - taken), problem.root(target))

    miss = mismatch(tube, fingering.is_open, k)
    slope = (miss - previous_miss) / (k - previous)
    step = -miss / slope
    if slope > 0.0 and step.abs() <= tolerance * k and miss.abs() <= max_miss {
      root = k + step
      if slope > max_steepness * tube.ends.phase_length { return none }
      return if target / reach <= root <= target * reach { root } else { none }
    }

    if miss < 0.0 { low = k } else { high = k }
    if low > target * reach or high < target / reach { return none }

    (previous, previous_miss) = (k, miss)
    if slope > 0.0 and step.abs() <= stride {
      k += step
    } else {
      k += if miss < 0.0 { stride } else { -stride }
    }

    if not (low < k < high) { k = 0.5 * (low + high) }
  }

  none
}

// How far the waves from the cork and from the foot are out of phase where they meet, at the mouth
// hole. It's close to radians, from -1.5 to 1.5. Unlike an impedance, it has no poles and is nearly
// straight in k, so a few secant steps find where it's 0.
fn mismatch(tube: Tube, is_open: [Bool], k: F32) -> F32 {
  claim identical(result, Problem.of(tube, is_open).mismatch(k))

  (head_pressure, cavity_flow) = walk(tube.head, is_open, k, 1.0, 0.0)
  (body_pressure, body_flow) = walk(tube.body, is_open, k, tube.ends.foot_mass * k, 1.0)
  head_flow = (tube.ends.mouth_admittance / k).mul_add(head_pressure, cavity_flow)

  area = tube.ends.area_at_mouth
  sine = area * (body_pressure * head_flow + head_pressure * body_flow)
  cosine = body_flow * head_flow - area * area * (body_pressure * head_pressure)
  size = (sine * sine + cosine * cosine).sqrt()
  3.0 * (if cosine < 0.0 { -sine } else { sine }) / (2.0 * size + cosine.abs())
}

// Carries a wave along a chain, and returns its pressure and flow at the far end.
fn walk(
  chain: [Element],
  is_open: [Bool],
  k: F32,
  first_pressure: F32,
  first_flow: F32,
) -> (F32, F32) {
  spec start = Wave { pressure: first_pressure, flow: first_flow, elements: 0 }
  spec end = start.along(chain, is_open, k).finished()
  claim identical(result, (end.pressure, end.flow))

  inverse_k = 1.0 / k
  var pressure = first_pressure, flow = first_flow
  for done, element in chain {
    spec wave = start.along(chain[..done], is_open, k)

    invariant identical((pressure, flow), (wave.pressure, wave.flow))

    match element {
      :cone(cone) => {
        (sine, cosine) = trig.sin_cos_up_to_sign(cone.half_turns * k)
        entering = (cone.entry_taper * inverse_k).mul_add(pressure, cone.entry_scale * flow)
        leaving = cosine.mul_add(entering, -sine * pressure)
        pressure = sine.mul_add(entering, cosine * pressure)
        flow = (cone.exit_taper * inverse_k).mul_add(pressure, cone.exit_scale * leaving)
      }
      :branch(branch) => {
        pressure = (branch.series_mass * k).mul_add(flow, pressure)
        if is_open[branch.hole] {
          flow = (branch.open_admittance * inverse_k).mul_add(pressure, flow)
        } else {
          flow = (-branch.closed_volume * k).mul_add(pressure, flow)
        }
      }
    }

    if (done + 1) % run_size == 0 { (pressure, flow) = scaled_back(pressure, flow) }
  }

  if chain.size % run_size == 0 { (pressure, flow) } else { scaled_back(pressure, flow) }
}

fn scaled_back(pressure: F32, flow: F32) -> (F32, F32) {
  scale = 1.0 / (pressure.abs() + flow.abs())
  (pressure * scale, flow * scale)
}
