part of plan

// What `choose` should give. No solver, memo, batch or core comes into it.
spec fn reference_choice(design: Flute, rounds: Size) -> Choice? {
  (best, longest) = (try reference_search(design, rounds), try reference_longest(design, rounds))
  if best.length == longest.length { return best }
  is_gain = try reference_rounded_cost(design, best) < try reference_rounded_cost(design, longest)
  if is_gain { best } else { longest }
}

// The best that the search finds, before any rounding.
spec fn reference_search(design: Flute, rounds: Size) -> Choice? {
  (usable, longest) = (try try_usable(design), try reference_longest(design, rounds))
  if usable.shortest == usable.longest { return longest }
  cutting.better_of(longest, cutting.reference_best_choice(design, usable, rounds))
}

spec fn reference_longest(design: Flute, rounds: Size) -> Choice? {
  usable = try try_usable(design)
  reference_choice_at(try lengths.try_tube(design, usable.longest), rounds)
}

spec fn reference_rounded_cost(design: Flute, choice: Choice) -> F64? {
  cost_at(try lengths.try_tube(design, choice.length), try reference_rounding(design, choice))
}

spec fn reference_rounding(design: Flute, choice: Choice) -> List<Int>? {
  tube = try lengths.try_tube(design, choice.length)
  if not layout.is_drillable(tube, choice.centers) { return none }
  try_round(tube, design.ruler, choice.centers)
}

spec fn reference_choice_at(tube: Flute, rounds: Size) -> Choice? {
  centers = search.reference_centers(tube, try try_first_layout(tube), rounds)
  Choice { length: tube.length(), centers, cost: cost_at(tube, centers) }
}

// To a proof, each of these is none if the call doesn't return.
fn try_usable(design: Flute) -> Cut? {
  lengths.usable(design) catch _ { return none }
}

fn try_first_layout(tube: Flute) -> List<Int>? {
  first_layout(tube) catch _ { return none }
}

fn try_round(tube: Flute, step: Step, centers: [Int]) -> List<Int>? {
  proved require layout.is_drillable(tube, centers)

  ruler.round(tube, step, centers) catch _ { return none }
}

proof fn choice_at_never_gets_worse(tube: Flute, fewer: Size, more: Size) {
  require fewer <= more
  claim if reference_choice_at(tube, fewer) is some(early)
      and reference_choice_at(tube, more) is some(late) {
    identical(late, early) or late.cost < early.cost
  }

  if try_first_layout(tube) is some(first) {
    search.more_rounds_never_hurt(tube, first, fewer, more)
  }
}

// This holds whatever the ruler.
pub proof fn search_never_gets_worse(design: Flute, fewer: Size, more: Size) {
  require fewer <= more

  spec has_range = design.lengths().shortest < design.lengths().longest
  claim if reference_search(design, fewer) is some(early)
      and reference_search(design, more) is some(late) {
    identical(late, early) or late.cost < early.cost or (has_range and late.cost == early.cost)
  }

  if try_usable(design) is some(usable) and lengths.try_tube(design, usable.longest) is some(tube) {
    prove lengths.is_usable(design, usable.shortest) and lengths.is_usable(design, usable.longest)
    choice_at_never_gets_worse(tube, fewer, more)
    cutting.more_rounds_never_hurt(design, usable, fewer, more)
  }
}

proof fn choice_is_the_best_or_the_longest(design: Flute, rounds: Size) {
  spec has_range = design.lengths().shortest < design.lengths().longest
  claim if reference_choice(design, rounds) is some(choice) {
    reference_search(design, rounds) is some(best)
      and (identical(choice, best)
        or (has_range
          and lengths.is_longest_usable(design, choice.length)
          and best.cost <= choice.cost))
  }

  if try_usable(design) is some(usable) {
    prove lengths.is_usable(design, usable.shortest)
      and lengths.is_longest_usable(design, usable.longest)
  }
}

proof fn choice_is_only_shorter_for_a_gain(
  design: Flute,
  fixed: Flute,
  longest: Length,
  rounds: Size,
) {
  require lengths.is_longest_usable(design, longest)
  require identical(fixed, Flute { ..design, cut: Cut { shortest: longest, longest } })

  claim if reference_choice(design, rounds) is some(choice)
      and reference_choice(fixed, rounds) is some(long) {
    choice.length == longest
      or (reference_rounded_cost(design, choice) is some(cost)
        and reference_rounded_cost(fixed, long) is some(long_cost)
        and cost < long_cost)
  }

  prove if try_usable(design) is some(usable) {
    lengths.is_usable(design, usable.longest) and usable.longest == longest
  }

  prove if try_usable(fixed) is some(usable) {
    lengths.is_usable(fixed, usable.shortest)
      and lengths.is_usable(fixed, usable.longest)
      and usable == fixed.lengths()
  }
}
