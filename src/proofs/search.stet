// The reference search, which the real one is proved to match. None of this runs. It takes one
// round after another and one start after another, and makes its starts as the real one does.
part of search

// The layout that the search should choose. No solver, memo, batch or core comes into it.
pub spec fn reference_centers(design: Flute, first: [Int], rounds: Int) -> [Int] {
  if first.is_empty() { [] } else { best_after(design, first, rounds).centers }
}

// A longer search only ever changes the layout for one that's better in tune.
pub proof fn more_rounds_never_hurt(design: Flute, first: [Int], fewer: Int, more: Int) {
  require is_drillable(design, first), 0 <= fewer <= more
  decreases more

  spec early = reference_centers(design, first, fewer)
  spec late = reference_centers(design, first, more)
  claim late == early or cost_at(design, late) < cost_at(design, early)

  if fewer < more { more_rounds_never_hurt(design, first, fewer, more - 1) }
}

spec fn best_after(design: Flute, first: [Int], rounds: Int) -> End {
  decreases rounds
  claim identical(result.cost, cost_at(design, result.centers))

  if rounds <= 0 { return end_of(design, first) }
  best_of_round(design, best_after(design, first, rounds - 1), rounds - 1, shakes.size)
}

// The best of `base` and the first `count` descents of a round. The earliest wins a tie.
spec fn best_of_round(design: Flute, base: End, round: Int, count: Int) -> End {
  decreases count
  claim identical(result, base)
    or (result.cost < base.cost and identical(result.cost, cost_at(design, result.centers)))

  if count <= 0 { return base }
  best = best_of_round(design, base, round, count - 1)
  end = end_of_start(design, base, round * shakes.size + count - 1) else return best
  if end.cost < best.cost { end } else { best }
}

spec fn end_of_start(design: Flute, base: End, number: Int) -> End? {
  if not (Int.min_value() <= number <= Int.max_value()) { return none }
  end_of(design, try try_start(design, base.centers, number))
}

spec fn gain_on(design: Flute, base: End, number: Int) -> End? {
  end = try end_of_start(design, base, number)
  if end.cost < base.cost { end } else { none }
}

// To a proof, this is none if the call doesn't return.
fn try_start(design: Flute, best: [Int], number: Int) -> List<Int>? {
  start_from(design, best, number)
}
