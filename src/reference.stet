// What a resonance is, for proofs. None of this runs. plain.stet and the vector code are each
// proved to give `Problem.root`, which is how they're known to agree. A root that wasn't found is
// NaN.
part proofs/reference

import ./acoustics { Element, Ends, Fingering, Tube, body_of, head_below }
import ./chart { Batch, batch_size }
import ./flute { Flute }
import ./plain {
  first_point, max_miss, max_steepness, max_steps, max_turn, reach, run_size, tolerance,
}
import ./route { Bore, Leg, Route, Span, cones_of, with_nudge }
import ./trig
import ./wave

// A wave on its way along a chain, and how many elements it has crossed.
pub spec data Wave { pressure: F32, flow: F32, elements: u32 }

pub spec fn Wave.at_cork() -> Wave { Wave { pressure: 1.0, flow: 0.0, elements: 0 } }

pub spec fn Wave.at_foot(ends: Ends, k: F32) -> Wave {
  Wave { pressure: ends.foot_mass * k, flow: 1.0, elements: 0 }
}

pub spec fn Wave.across(self, element: Element, is_open: [Bool], k: F32) -> Wave {
  (pressure, flow) = match element {
    :cone(cone) => {
      (sine, cosine) = trig.sin_cos_up_to_sign(cone.half_turns * k)
      wave.across_cone(cone, sine, cosine, 1.0 / k, @pressure, @flow)
    }
    :branch(branch) => {
      wave.across_hole(branch, is_open.get(branch.hole) == true, k, 1.0 / k, @pressure, @flow)
    }
  }

  Wave { pressure, flow, elements: @elements }
}

pub spec fn Wave.scaled_back(self) -> Wave {
  scale = 1.0 / (@pressure.abs() + @flow.abs())
  Wave { pressure: @pressure * scale, flow: @flow * scale, elements: @elements }
}

// Counts an element, and scales the wave back if that ends a run.
pub spec fn Wave.counted(self) -> Wave {
  next = Wave { ..self, elements: @elements +% 1 }
  if next.elements % run_size == 0 { next.scaled_back() } else { next }
}

pub spec fn Wave.along(self, chain: [Element], is_open: [Bool], k: F32) -> Wave {
  claim result.elements % run_size == (@elements + chain.size) % run_size

  last = chain.last() else return self
  @along(chain[..chain.size - 1], is_open, k).across(last, is_open, k).counted()
}

// The last run is scaled back too, however short it is.
pub spec fn Wave.finished(self) -> Wave {
  if @elements % run_size == 0 { self } else { @scaled_back() }
}

// One fingering of one tube.
pub spec data Problem { head: List<Element>, body: List<Element>, ends: Ends, is_open: List<Bool> }

pub spec fn Problem.of(tube: Tube, is_open: [Bool]) -> Problem {
  Problem { head: tube.head, body: tube.body, ends: tube.ends, is_open }
}

// The problem that the lane with this slot is solving.
pub spec fn Problem.in_slot(bore: Bore, route: Route, batch: Batch, slot: Int) -> Problem {
  opaque

  Problem {
    head: cones_of(bore.head),
    body: bore.chain(route.legs, slot / batch_size),
    ends: bore.ends,
    is_open: batch.is_open(slot % batch_size),
  }
}

pub spec fn Problem.mismatch(self, k: F32) -> F32 {
  opaque

  head = Wave.at_cork().along(@head, @is_open, k).finished()
  body = Wave.at_foot(@ends, k).along(@body, @is_open, k).finished()
  mismatch_between(@ends, k, head, body)
}

pub spec fn mismatch_between(ends: Ends, k: F32, head: Wave, body: Wave) -> F32 {
  head_flow = (ends.mouth_admittance / k).mul_add(head.pressure, head.flow)
  wave.mismatch(ends, head.pressure, head_flow, body.pressure, body.flow)
}

// Where the secant steps have got to. Each method takes the mismatch at `k`.
pub spec data Secant {
  least: F32,
  most: F32,
  low: F32,
  high: F32,
  previous: F32,
  previous_miss: F32,
  k: F32,
}

pub spec fn Secant.start(target: F32, first_miss: F32) -> Secant {
  Secant {
    least: target / reach,
    most: target * reach,
    low: 0.5 * target,
    high: 2.0 * target,
    previous: first_point * target,
    previous_miss: first_miss,
    k: target,
  }
}

pub spec fn Secant.slope(self, miss: F32) -> F32 { (miss - @previous_miss) / (@k - @previous) }

pub spec fn Secant.step(self, miss: F32) -> F32 { -miss / @slope(miss) }

pub spec fn Secant.has_settled(self, miss: F32) -> Bool {
  @slope(miss) > 0.0 and @step(miss).abs() <= tolerance * @k and miss.abs() <= max_miss
}

pub spec fn Secant.found(self, ends: Ends, miss: F32) -> F32 {
  root = @k + @step(miss)
  is_trapped = @slope(miss) > max_steepness * ends.phase_length
  if @has_settled(miss) and not is_trapped and @least <= root <= @most { root } else { F32.nan() }
}

pub spec fn Secant.next(self, ends: Ends, miss: F32) -> Secant {
  (low, high) = if miss < 0.0 { (@k, @high) } else { (@low, @k) }
  stride = max_turn / ends.phase_length
  is_near = @slope(miss) > 0.0 and @step(miss).abs() <= stride
  wanted = if is_near {
    @k + @step(miss)
  } else {
    @k + if miss < 0.0 { stride } else { -stride }
  }

  k = if low < wanted < high { wanted } else { 0.5 * (low + high) }
  Secant { ..self, low, high, previous: @k, previous_miss: miss, k }
}

pub spec fn Secant.is_over(self, miss: F32) -> Bool {
  (low, high) = if miss < 0.0 { (@k, @high) } else { (@low, @k) }
  @has_settled(miss) or low > @most or high < @least
}

pub spec fn Problem.root_from(self, secant: Secant, steps_left: Int) -> F32 {
  decreases steps_left

  if steps_left <= 0 { return F32.nan() }
  miss = @mismatch(secant.k)
  if secant.is_over(miss) { return secant.found(@ends, miss) }
  @root_from(secant.next(@ends, miss), steps_left - 1)
}

pub spec fn Problem.root(self, target: F32) -> F32 {
  @root_from(Secant.start(target, @mismatch(first_point * target)), max_steps)
}

pub spec fn root_of(tube: Tube, fingering: Fingering) -> F32 {
  Problem.of(tube, fingering.is_open).root(fingering.wavenumber)
}

pub spec fn Problem.at(design: Flute, centers: [Int], is_open: [Bool]) -> Problem {
  Problem {
    head: head_below(design, 0),
    body: body_of(design, centers),
    ends: Ends(design),
    is_open,
  }
}

pub spec fn root_at(design: Flute, centers: [Int], fingering: Fingering) -> F32 {
  Problem.at(design, centers, fingering.is_open).root(fingering.wavenumber)
}

// A table has a line with a root for each fingering. The first is for `centers`, and then there's
// one for each hole, where that one is nudged.
pub spec fn root_in_table(design: Flute, centers: [Int], fingerings: [Fingering], i: Int) -> F32 {
  opaque

  if i < 0 or fingerings.size == 0 { return F32.nan() }
  root_at(design, with_nudge(centers, i / fingerings.size - 1), fingerings[i % fingerings.size])
}

pub proof fn place_in_table(
  design: Flute,
  centers: [Int],
  fingerings: [Fingering],
  line: Int,
  note: Int,
) {
  require 0 <= line, 0 <= note < fingerings.size

  spec i = line * fingerings.size + note
  claim identical(
    root_in_table(design, centers, fingerings, i),
    root_at(design, with_nudge(centers, line - 1), fingerings[note]),
  )
}

pub spec fn is_table(
  roots: [F32],
  design: Flute,
  centers: [Int],
  fingerings: [Fingering],
  with_nudges: Bool,
) -> Bool {
  roots.size == (if with_nudges { 1 + centers.size } else { 1 }) * fingerings.size
    and every i, root in roots {
      identical(root, root_in_table(design, centers, fingerings, i))
    }
}

pub spec fn unless_nan(root: F32) -> F32? {
  if root.is_nan() { none } else { root }
}

// Whether the line through the mismatches at two wavenumbers rises through 0 at `root`, and isn't
// so steep that the resonance is trapped. One of them is within 0.02 cents of it, and has next to
// no mismatch. The numbers are written out here, so that loosening plain.stet's breaks the proof.
spec fn Problem.crosses_at(self, previous: F32, k: F32, root: F32) -> Bool {
  slope = (@mismatch(k) - @mismatch(previous)) / (k - previous)
  step = -@mismatch(k) / slope
  slope > 0.0
    and not (slope > 10.0 * @ends.phase_length)
    and step.abs() <= 1e-5 * k
    and @mismatch(k).abs() <= 1e-3
    and root == k + step
}

pub spec fn Problem.settles_at(self, root: F32) -> Bool {
  any previous: F32 {
    any k: F32 { @crosses_at(previous, k, root) }
  }
}

// A root is never just where the steps ran out, and is within half an octave of its target.
pub proof fn roots_have_settled(problem: Problem, target: F32) {
  spec root = problem.root(target)
  claim root.is_nan()
    or (problem.settles_at(root) and target / 1.4142135 <= root <= target * 1.4142135)

  settles_from(problem, Secant.start(target, problem.mismatch(first_point * target)), max_steps)
}

proof fn settles_from(problem: Problem, secant: Secant, steps_left: Int) {
  require identical(secant.previous_miss, problem.mismatch(secant.previous))
  decreases steps_left

  spec root = problem.root_from(secant, steps_left)
  claim root.is_nan() or (problem.settles_at(root) and secant.least <= root <= secant.most)

  if steps_left <= 0 { return }
  miss = problem.mismatch(secant.k)
  if secant.is_over(miss) {
    prove root.is_nan() or problem.crosses_at(secant.previous, secant.k, root)
  } else {
    settles_from(problem, secant.next(problem.ends, miss), steps_left - 1)
  }
}
