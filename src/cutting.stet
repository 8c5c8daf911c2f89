// Chooses the tube's length, along with its layout. Each length that's tried is a tube of its own,
// whose holes are tuned by an ordinary descent. A design with no `cut` has just one length to try.
part proofs/cutting

import parallel
import random
import ./acoustics { Air }
import ./descent
import ./flute { Cut, Flute, Length, Step }
import ./guess
import ./layout
import ./lengths
import ./mark
import ./ruler
import ./search { starts_per_round }
import ./tuner { Solver, Tuner }

// The lengths of the starts have their own random streams, apart from those of their layouts.
const seed = 2

// A length, a layout that's allowed on it, and the sum of their squared errors.
pub data Choice { length: Length, centers: List<Int>, cost: F64 }

pub spec fn Choice.is_right(self, design: Flute) -> Bool {
  mark.allows(design, @length, @centers)
    and lengths.try_tube(design, @length) is some(tube)
    and identical(@cost, descent.cost_at(tube, @centers))
}

spec fn Choice.is_as_good_as(self, other: Choice) -> Bool {
  identical(self, other) or @cost <= other.cost
}

spec fn are_usable(design: Flute, range: Cut) -> Bool {
  every length in range.shortest..=range.longest { lengths.is_usable(design, length) }
}

fn Choice.beats(self, other: Choice) -> Bool {
  @cost < other.cost or (@cost == other.cost and @length > other.length)
}

fn better_of(earlier: Choice, later: Choice) -> Choice {
  if later.beats(earlier) { later } else { earlier }
}

// A cut can't be undone, so a shorter tube has to beat the plan that the longest would get alone,
// both before and after their holes are rounded.
pub fn choose(design: Flute, solver: Solver, rounds: Size) -> Choice {
  claim if succeeds { result.is_right(design) } else { not layout.has_room(design) }
  claim if succeeds { identical(reference_choice(design, rounds), some(result)) }
  claim if succeeds and design.ruler == flute.finest_step {
    identical(reference_search(design, rounds), some(result))
  }

  usable = lengths.usable(design)
  longest = choose_at(design, usable.longest, solver, rounds)
  if usable.shortest == usable.longest { return longest }
  best = better_of(longest, best_choice(design, usable, solver, rounds))
  if best.length == longest.length { return best }
  is_gain = rounded_cost(design, best, solver) < rounded_cost(design, longest, solver)
  if is_gain { best } else { longest }
}

fn rounded_cost(design: Flute, choice: Choice, solver: Solver) -> F64 {
  proved require choice.is_right(design)
  claim succeeds and identical(reference_rounded_cost(design, choice), some(result))
  claim if succeeds and design.ruler == flute.finest_step { identical(result, choice.cost) }

  tube = lengths.tube(design, choice.length)
  descent.cost_of_layout(Tuner(tube, solver), ruler.round(tube, design.ruler, choice.centers))
}

fn choose_at(design: Flute, length: Length, solver: Solver, rounds: Size) -> Choice {
  proved require lengths.is_usable(design, length)
  claim succeeds and result.is_right(design) and result.length == length
  claim if succeeds {
    lengths.try_tube(design, length) is some(cut)
      and identical(reference_choice_at(cut, rounds), some(result))
  }

  tube = lengths.tube(design, length)
  tuner = Tuner(tube, solver)
  centers = layout.fit(tube, search.best_centers(tuner, first_layout(tube), rounds))
  Choice { length, centers, cost: descent.cost_of_layout(tuner, centers) }
}

fn first_layout(tube: Flute) -> List<Int> {
  layout.fit(tube, guess.centers(tube, Air.inside(tube)))
}

// Its layout needn't fit.
data Start { length: Length, centers: List<Int> }

// A much longer tube can play a chart in a higher register, well enough to draw the starts away
// from the right length. So a wide range is split into bands of a musical fifth, searched apart.
fn best_choice(design: Flute, usable: Cut, solver: Solver, rounds: Size) -> Choice {
  proved require are_usable(design, usable)
  claim result.is_right(design) and identical(result, reference_best_choice(design, usable, rounds))

  band = longest_band(usable)
  best = best_in_band(design, band, solver, rounds)
  if band.shortest == usable.shortest { return best }
  rest = Cut { ..usable, longest: band.shortest - 1 }
  better_of(best, best_choice(design, rest, solver, rounds))
}

fn longest_band(range: Cut) -> Cut {
  Cut { ..range, shortest: max(range.shortest, range.longest - range.longest / 3) }
}

// Round 0 is a survey of the band, which is made even if no more rounds are asked for.
fn best_in_band(design: Flute, band: Cut, solver: Solver, rounds: Size) -> Choice {
  proved require are_usable(design, band)
  claim result.is_right(design) and identical(result, best_after(design, band, rounds + 1))

  var best = tuned(design, solver, guess_at(design, band.longest))
  for round in 0..rounds + 1 {
    invariant best.is_right(design) and band.has(best.length)
    invariant identical(best, best_after(design, band, round))

    spec base = best
    ends = parallel.filled_by(starts_per_round, i => {
      slide(design, band, solver, start_from(design, band, best, round, i), best.cost)
    })

    prove every i, end in ends {
      end.is_right(design)
        and band.has(end.length)
        and identical(end, end_of_start(design, band, base, round, i))
    }

    for i, end in ends {
      invariant identical(best, best_of_round(design, band, base, round, i))

      best = better_of(best, end)
    }
  }

  best
}

fn start_from(design: Flute, band: Cut, best: Choice, round: Int, i: Int) -> Start {
  require 0 <= i < starts_per_round
  claim if band.has(best.length) { band.has(result.length) }
  claim if best.centers.size == design.holes.size { result.centers.size == design.holes.size }

  if round == 0 {
    width = band.longest - band.shortest
    return guess_at(design, band.shortest + width * i / (starts_per_round - 1))
  }

  number = round * starts_per_round + i
  var rng = random.stream(seed, number)
  length = if rng.chance(0.5) { best.length } else { rng.between(band.shortest, band.longest) }
  if best.centers.is_empty() { return Start { length, centers: [] } }
  Start { length, centers: search.start_from(design.cut_to(length), best.centers, number) }
}

fn guess_at(design: Flute, length: Length) -> Start {
  claim result.length == length and result.centers.size == design.holes.size

  tube = design.cut_to(length)
  Start { length, centers: guess.centers(tube, Air.inside(tube)) }
}

// Closes in on the best length near a start, by trying a step to each side and then halving it.
// Slopes would mislead, since a cut cone's diameter is rounded and the foot and mark push holes.
fn slide(design: Flute, band: Cut, solver: Solver, start: Start, bar: F64) -> Choice {
  proved require are_usable(design, band), band.has(start.length)
  proved require start.centers.size == design.holes.size
  claim result.is_right(design) and band.has(result.length)
  claim identical(result, end_of(design, band, start, bar))

  var best = tuned(design, solver, start), step = first_step(band)
  while step > 0 {
    invariant identical(end_from(design, band, best, step, bar), end_of(design, band, start, bar))

    shorter = tuned(design, solver, best.moved(band, -step))
    longer = tuned(design, solver, best.moved(band, step))
    best = better_of(better_of(best, shorter), longer)
    if is_too_shallow(best.cost, max(shorter.cost, longer.cost), bar) { break }
    step /= 2
  }

  best
}

// About half a semitone at most. It's a power of two, so that halving it skips no length.
fn first_step(band: Cut) -> Length {
  var step: Length = 1
  while 2 * step <= min(band.longest / 32, band.longest - band.shortest) { step *= 2 }
  step
}

// A smooth valley falls less below its lowest sample than it rises to those beside that one.
fn is_too_shallow(lowest: F64, beside: F64, bar: F64) -> Bool { lowest - bar > beside - lowest }

// A step stops at the end of the band.
fn Choice.moved(self, band: Cut, step: Int) -> Start {
  Start { length: (@length + step).clamp(band.shortest, band.longest), centers: @centers }
}

fn tuned(design: Flute, solver: Solver, start: Start) -> Choice {
  proved require lengths.is_usable(design, start.length), start.centers.size == design.holes.size
  claim result.is_right(design) and result.length == start.length
  claim identical(result, reference_tuned(design, start))

  tube = lengths.tube(design, start.length)
  end = descent.descend(Tuner(tube, solver), start.centers)
  Choice { length: start.length, centers: end.centers, cost: end.cost }
}
