// The reference search for a length and layout, which the real one is proved to match. None of
// this runs. It makes its starts and its steps as the real one does.
part of cutting

// What `choose` should give. No solver, memo, batch or core comes into it.
pub spec fn reference_choice(design: Flute, rounds: Size) -> Choice? {
  (best, longest) = (try reference_search(design, rounds), try reference_longest(design, rounds))
  if best.length == longest.length { return best }
  is_gain = try reference_rounded_cost(design, best) < try reference_rounded_cost(design, longest)
  if is_gain { best } else { longest }
}

// The best that the search finds, before any rounding.
pub spec fn reference_search(design: Flute, rounds: Size) -> Choice? {
  (usable, longest) = (try try_usable(design), try reference_longest(design, rounds))
  if usable.shortest == usable.longest { return longest }
  better_of(longest, reference_best_choice(design, usable, rounds))
}

spec fn reference_longest(design: Flute, rounds: Size) -> Choice? {
  usable = try try_usable(design)
  reference_choice_at(try lengths.try_tube(design, usable.longest), rounds)
}

spec fn reference_rounded_cost(design: Flute, choice: Choice) -> F64? {
  descent.cost_at(
    try lengths.try_tube(design, choice.length),
    try reference_rounding(design, choice),
  )
}

pub spec fn reference_rounding(design: Flute, choice: Choice) -> List<Int>? {
  tube = try lengths.try_tube(design, choice.length)
  if not layout.is_drillable(tube, choice.centers) { return none }
  try_round(tube, design.ruler, choice.centers)
}

spec fn reference_choice_at(tube: Flute, rounds: Size) -> Choice? {
  centers = search.reference_centers(tube, try try_first_layout(tube), rounds)
  Choice { length: tube.length(), centers, cost: descent.cost_at(tube, centers) }
}

// What `best_choice` should give.
spec fn reference_best_choice(design: Flute, usable: Cut, rounds: Int) -> Choice {
  decreases usable.longest

  band = longest_band(usable)
  best = best_after(design, band, rounds + 1)
  if band.shortest == usable.shortest { return best }
  better_of(
    best,
    reference_best_choice(design, Cut { ..usable, longest: band.shortest - 1 }, rounds),
  )
}

// This stands for the answer of a call that doesn't return.
const no_choice = Choice { length: 0, centers: [], cost: F64.infinity() }

spec fn best_after(design: Flute, band: Cut, rounds: Int) -> Choice {
  decreases rounds

  if rounds <= 0 {
    start = try_guess(design, band.longest) else return no_choice
    return reference_tuned(design, start)
  }

  best_of_round(design, band, best_after(design, band, rounds - 1), rounds - 1, starts_per_round)
}

// The best of `base` and the first `count` slides of a round.
spec fn best_of_round(design: Flute, band: Cut, base: Choice, round: Int, count: Int) -> Choice {
  decreases count
  claim result.is_as_good_as(base)

  if not (0 < count <= starts_per_round and 0 <= round <= Int.max_value()) { return base }
  best = best_of_round(design, band, base, round, count - 1)
  better_of(best, end_of_start(design, band, base, round, count - 1))
}

spec fn end_of_start(design: Flute, band: Cut, base: Choice, round: Int, i: Size) -> Choice {
  if not (0 <= round <= Int.max_value()) { return no_choice }
  start = try_start(design, band, base, round, i) else return no_choice
  end_of(design, band, start, base.cost)
}

// Where a slide from `start` ends.
spec fn end_of(design: Flute, band: Cut, start: Start, bar: F64) -> Choice {
  step = try_first_step(band) else return no_choice
  end_from(design, band, reference_tuned(design, start), step, bar)
}

spec fn end_from(design: Flute, band: Cut, from: Choice, step: Length, bar: F64) -> Choice {
  decreases step

  if step == 0 { return from }
  shorter = reference_tuned(design, from.moved(band, -step))
  longer = reference_tuned(design, from.moved(band, step))
  best = better_of(better_of(from, shorter), longer)
  if is_too_shallow(best.cost, max(shorter.cost, longer.cost), bar) { return best }
  end_from(design, band, best, step / 2, bar)
}

spec fn reference_tuned(design: Flute, start: Start) -> Choice {
  opaque

  tube = lengths.try_tube(design, start.length) else return no_choice
  end = descent.end_of(tube, start.centers)
  Choice { length: start.length, centers: end.centers, cost: end.cost }
}

// To a proof, each of these is none if the call doesn't return.
fn try_guess(design: Flute, length: Length) -> Start? { guess_at(design, length) }

fn try_start(design: Flute, band: Cut, best: Choice, round: Int, i: Int) -> Start? {
  start_from(design, band, best, round, i)
}

fn try_first_step(band: Cut) -> Length? { first_step(band) }

fn try_usable(design: Flute) -> Cut? {
  lengths.usable(design) catch _ { return none }
}

fn try_first_layout(tube: Flute) -> List<Int>? {
  first_layout(tube) catch _ { return none }
}

fn try_round(tube: Flute, step: Step, centers: [Int]) -> List<Int>? {
  proved require layout.is_drillable(tube, centers)

  ruler.round(tube, step, centers) catch _ { return none }
}

proof fn more_rounds_never_hurt(design: Flute, usable: Cut, fewer: Size, more: Size) {
  require fewer <= more
  decreases usable.longest
  claim reference_best_choice(design, usable, more)
    .is_as_good_as(reference_best_choice(design, usable, fewer))

  spec band = longest_band(usable)
  band_never_gets_worse(design, band, fewer + 1, more + 1)
  if band.shortest > usable.shortest {
    more_rounds_never_hurt(design, Cut { ..usable, longest: band.shortest - 1 }, fewer, more)
  }
}

proof fn band_never_gets_worse(design: Flute, band: Cut, fewer: Int, more: Int) {
  require 0 <= fewer <= more
  decreases more
  claim best_after(design, band, more).is_as_good_as(best_after(design, band, fewer))

  if fewer < more { band_never_gets_worse(design, band, fewer, more - 1) }
}

proof fn choice_at_never_gets_worse(tube: Flute, fewer: Size, more: Size) {
  require fewer <= more
  claim if reference_choice_at(tube, fewer) is some(early)
      and reference_choice_at(tube, more) is some(late) {
    identical(late, early) or late.cost < early.cost
  }

  if try_first_layout(tube) is some(first) {
    search.more_rounds_never_hurt(tube, first, fewer, more)
  }
}

// This holds whatever the ruler.
pub proof fn search_never_gets_worse(design: Flute, fewer: Size, more: Size) {
  require fewer <= more

  spec has_range = design.lengths().shortest < design.lengths().longest
  claim if reference_search(design, fewer) is some(early)
      and reference_search(design, more) is some(late) {
    identical(late, early) or late.cost < early.cost or (has_range and late.cost == early.cost)
  }

  if try_usable(design) is some(usable) and lengths.try_tube(design, usable.longest) is some(tube) {
    prove lengths.is_usable(design, usable.shortest) and lengths.is_usable(design, usable.longest)
    choice_at_never_gets_worse(tube, fewer, more)
    more_rounds_never_hurt(design, usable, fewer, more)
  }
}

pub proof fn choice_is_the_best_or_the_longest(design: Flute, rounds: Size) {
  spec has_range = design.lengths().shortest < design.lengths().longest
  claim if reference_choice(design, rounds) is some(choice) {
    reference_search(design, rounds) is some(best)
      and (identical(choice, best)
        or (has_range
          and lengths.is_longest_usable(design, choice.length)
          and best.cost <= choice.cost))
  }

  if try_usable(design) is some(usable) {
    prove lengths.is_usable(design, usable.shortest)
      and lengths.is_longest_usable(design, usable.longest)
  }
}

pub proof fn choice_is_only_shorter_for_a_gain(
  design: Flute,
  fixed: Flute,
  longest: Length,
  rounds: Size,
) {
  require lengths.is_longest_usable(design, longest)
  require identical(fixed, Flute { ..design, cut: Cut { shortest: longest, longest } })

  claim if reference_choice(design, rounds) is some(choice)
      and reference_choice(fixed, rounds) is some(long) {
    choice.length == longest
      or (reference_rounded_cost(design, choice) is some(cost)
        and reference_rounded_cost(fixed, long) is some(long_cost)
        and cost < long_cost)
  }

  prove if try_usable(design) is some(usable) {
    lengths.is_usable(design, usable.longest) and usable.longest == longest
  }

  prove if try_usable(fixed) is some(usable) {
    lengths.is_usable(fixed, usable.shortest)
      and lengths.is_usable(fixed, usable.longest)
      and usable == fixed.lengths()
  }
}
