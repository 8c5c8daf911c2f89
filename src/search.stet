// Looks for the best layout by descending from many starts, since one descent often ends in a poor
// valley, with a note on the wrong resonance or a hole doing its neighbor's job.
import parallel
import random { Rng }
import ./descent
import ./flute { Flute }
import ./memo { Memo }
import ./tuner { Tuner }

// How a start is made from the best layout so far.
type Shake = scatter_all | jiggle_all | move_one

// A round has one start for each of these.
const shakes: List<Shake> = [
  :scatter_all,
  :scatter_all,
  :jiggle_all,
  :jiggle_all,
  :move_one,
  :move_one,
  :move_one,
  :move_one,
]

// The search is repeatable: each start has its own random stream, whichever core runs it.
const seed = 1

// Cores wait for each other at the end of a batch of rounds, which hardly matters at this length.
const most_rounds_at_once = 64

// A round's starts are made from the best layout of the rounds before it. That soon stops changing,
// so rounds are run in batches, and one that finds a better layout discards the rest of its batch.
pub fn best_centers(tuner: Tuner, first: [Int], rounds: Size) -> List<Int> {
  proved require first.size == tuner.design.holes.size

  if first.is_empty() { return [] }

  var best = descent.descend(tuner, first), round = 0, rounds_without_gain = 0
  var memo = Memo(first.size, rounds)
  while round < rounds {
    invariant descent.is_sound(memo, tuner.design)

    batch_size = min(1 + rounds_without_gain / 4, min(most_rounds_at_once, rounds - round))
    descents = parallel.filled_by(batch_size * shakes.size, i => {
      var rng = random.stream(seed, round * shakes.size + i)
      start = shaken(tuner.design, best.centers, shakes[i % shakes.size], edit rng)
      descent.descend_below(tuner, memo, start, best.cost)
    })

    for (_, findings) in descents {
      invariant descent.is_sound(memo, tuner.design)

      memo.learn(findings)
    }

    for descents_of_round in descents.chunks(shakes.size) {
      round += 1
      rounds_without_gain += 1
      for (end, _) in descents_of_round {
        if end is some(better) and better.cost < best.cost {
          (best, rounds_without_gain) = (better, 0)
        }
      }

      if rounds_without_gain == 0 { break }
    }
  }

  best.centers
}

fn shaken(design: Flute, best: [Int], shake: Shake, edit rng: Rng) -> List<Int> {
  (mouth, foot) = (design.mouth.center, design.length())
  var centers = copy best
  match shake {
    :scatter_all => {
      top = rng.between(mouth, (mouth + foot) / 2)
      for edit center in centers { center = rng.between(top, foot) }
    }
    :jiggle_all => {
      spread = rng.between(0, (foot - mouth) / 6)
      for edit center in centers { center += rng.between(-spread, spread) }
    }
    :move_one => centers[rng.below(centers.size)] = rng.between(mouth, foot)
  }

  centers.sorted()
}
