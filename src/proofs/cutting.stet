// The reference search for a length, which the real one is proved to match. None of this runs. It
// has no solver and no cores, and makes its starts and its steps as the real one does.
part of cutting

// The choice that the search should make.
pub spec fn reference_best_choice(design: Flute, usable: Cut, rounds: Int) -> Choice {
  decreases usable.longest

  band = longest_band(usable)
  best = best_after(design, band, rounds + 1)
  if band.shortest == usable.shortest { return best }
  better_of(
    best,
    reference_best_choice(design, Cut { ..usable, longest: band.shortest - 1 }, rounds),
  )
}

pub proof fn more_rounds_never_hurt(design: Flute, usable: Cut, fewer: Size, more: Size) {
  require fewer <= more
  decreases usable.longest
  claim reference_best_choice(design, usable, more)
    .is_as_good_as(reference_best_choice(design, usable, fewer))

  spec band = longest_band(usable)
  band_never_gets_worse(design, band, fewer + 1, more + 1)
  if band.shortest > usable.shortest {
    more_rounds_never_hurt(design, Cut { ..usable, longest: band.shortest - 1 }, fewer, more)
  }
}

proof fn band_never_gets_worse(design: Flute, band: Cut, fewer: Int, more: Int) {
  require 0 <= fewer <= more
  decreases more
  claim best_after(design, band, more).is_as_good_as(best_after(design, band, fewer))

  if fewer < more { band_never_gets_worse(design, band, fewer, more - 1) }
}

// This stands for the answer of a call that doesn't return.
const no_choice = Choice { length: 0, centers: [], cost: F64.infinity() }

spec fn best_after(design: Flute, band: Cut, rounds: Int) -> Choice {
  decreases rounds

  if rounds <= 0 {
    start = try_guess(design, band.longest) else return no_choice
    return reference_tuned(design, start)
  }

  best_of_round(design, band, best_after(design, band, rounds - 1), rounds - 1, starts_per_round)
}

// The best of `base` and the first `count` slides of a round.
spec fn best_of_round(design: Flute, band: Cut, base: Choice, round: Int, count: Int) -> Choice {
  decreases count
  claim result.is_as_good_as(base)

  if not (0 < count <= starts_per_round and 0 <= round <= Int.max_value()) { return base }
  best = best_of_round(design, band, base, round, count - 1)
  better_of(best, end_of_start(design, band, base, round, count - 1))
}

spec fn end_of_start(design: Flute, band: Cut, base: Choice, round: Int, i: Size) -> Choice {
  if not (0 <= round <= Int.max_value()) { return no_choice }
  start = try_start(design, band, base, round, i) else return no_choice
  end_of(design, band, start, base.cost)
}

// Where a slide from `start` ends.
spec fn end_of(design: Flute, band: Cut, start: Start, bar: F64) -> Choice {
  step = try_first_step(band) else return no_choice
  end_from(design, band, reference_tuned(design, start), step, bar)
}

spec fn end_from(design: Flute, band: Cut, from: Choice, step: Length, bar: F64) -> Choice {
  decreases step

  if step == 0 { return from }
  shorter = reference_tuned(design, from.moved(band, -step))
  longer = reference_tuned(design, from.moved(band, step))
  best = better_of(better_of(from, shorter), longer)
  if is_too_shallow(best.cost, max(shorter.cost, longer.cost), bar) { return best }
  end_from(design, band, best, step / 2, bar)
}

spec fn reference_tuned(design: Flute, start: Start) -> Choice {
  opaque

  tube = lengths.try_tube(design, start.length) else return no_choice
  end = descent.end_of(tube, start.centers)
  Choice { length: start.length, centers: end.centers, cost: end.cost }
}

// To a proof, each of these is none if the call doesn't return.
fn try_guess(design: Flute, length: Length) -> Start? { guess_at(design, length) }

fn try_start(design: Flute, band: Cut, best: Choice, round: Int, i: Int) -> Start? {
  start_from(design, band, best, round, i)
}

fn try_first_step(band: Cut) -> Length? { first_step(band) }
