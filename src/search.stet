// Looks for the best layout by descending from many starts, since one descent often ends in a poor
// valley, with a note on the wrong resonance or a hole doing its neighbor's job.
part proofs/search

import parallel
import random { Rng }
import ./descent { End, cost_at, end_of }
import ./flute { Flute }
import ./layout { is_drillable }
import ./memo { Memo }
import ./tuner { Tuner }

// How a start is made from the best layout so far.
type Shake = scatter_all | jiggle_all | move_one

// A round has one start for each of these.
const shakes: List<Shake> = [
  :scatter_all,
  :scatter_all,
  :jiggle_all,
  :jiggle_all,
  :move_one,
  :move_one,
  :move_one,
  :move_one,
]

pub const starts_per_round = shakes.size

// The search is repeatable: each start has its own random stream, whichever core runs it.
const seed = 1

// Cores wait for each other at the end of a batch of rounds, which hardly matters at this length.
const most_rounds_at_once = 64

// A round's starts are made from the best layout of the rounds before it. That soon stops changing,
// so rounds are run in batches, and one that finds a better layout discards the rest of its batch.
pub fn best_centers(tuner: Tuner, first: [Int], rounds: Size) -> List<Int> {
  spec design = tuner.design
  proved require is_drillable(design, first)
  claim result == reference_centers(design, first, rounds) and is_drillable(design, result)

  if first.is_empty() { return [] }

  var best = descent.descend(tuner, first), round = 0, rounds_without_gain = 0
  var memo = Memo(first.size, rounds)
  while round < rounds {
    invariant descent.is_sound(memo, design) and is_drillable(design, best.centers)
    invariant 0 <= round <= rounds and rounds_without_gain >= 0
    invariant identical(best, best_after(design, first, round))

    spec base = best
    spec first_round = round
    batch_size = min(1 + rounds_without_gain / 4, min(most_rounds_at_once, rounds - round))
    descents = parallel.filled_by(batch_size * shakes.size, i => {
      start = start_from(tuner.design, best.centers, round * shakes.size + i)
      descent.descend_below(tuner, memo, start, best.cost)
    })

    prove every i, (end, findings) in descents {
      descent.are_sound(findings, design)
        and (if end is some(found) { is_drillable(design, found.centers) })
        and identical(end, gain_on(design, base, first_round * shakes.size + i))
    }

    for (_, findings) in descents {
      invariant descent.is_sound(memo, design)

      memo.learn(findings)
    }

    for number in 0..batch_size {
      invariant round == first_round + number and rounds_without_gain >= 0
      invariant identical(best, base) and identical(best, best_after(design, first, round))

      rounds_without_gain += 1
      for i, (end, _) in descents.chunk(number, shakes.size) {
        invariant identical(best, best_of_round(design, base, round, i))
        invariant identical(best, base) or (best.cost < base.cost and rounds_without_gain == 0)
        invariant rounds_without_gain >= 0 and is_drillable(design, best.centers)

        if end is some(better) and better.cost < best.cost {
          (best, rounds_without_gain) = (better, 0)
        }
      }

      round += 1
      if rounds_without_gain == 0 { break }
    }
  }

  best.centers
}

// The starts are numbered from the beginning of the search.
pub fn start_from(design: Flute, best: [Int], number: Int) -> List<Int> {
  var rng = random.stream(seed, number)
  shaken(design, best, shakes[number % shakes.size], edit rng)
}

fn shaken(design: Flute, best: [Int], shake: Shake, edit rng: Rng) -> List<Int> {
  (mouth, foot) = (design.mouth.center, design.length())
  var centers = copy best
  match shake {
    :scatter_all => {
      top = rng.between(mouth, (mouth + foot) / 2)
      for edit center in centers { center = rng.between(top, foot) }
    }
    :jiggle_all => {
      spread = rng.between(0, (foot - mouth) / 6)
      for edit center in centers { center += rng.between(-spread, spread) }
    }
    :move_one => centers[rng.below(centers.size)] = rng.between(mouth, foot)
  }

  centers.sorted()
}
