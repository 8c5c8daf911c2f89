// Looks for the best layout by descending from many starts, since one descent often ends in a poor
// valley, with a note on the wrong resonance or a hole doing its neighbor's job.
import parallel
import random { Rng }
import ./descent
import ./flute { Flute }
import ./tuner { Tuner }

// How a start is made from the best layout so far.
type Shake = scatter_all | jiggle_all | move_one

// A round has one start for each of these.
const shakes: List<Shake> = [
  :scatter_all,
  :scatter_all,
  :jiggle_all,
  :jiggle_all,
  :move_one,
  :move_one,
  :move_one,
  :move_one,
]

// The search is repeatable: each start has its own random stream, whichever core runs it.
const seed = 1

pub fn best_centers(tuner: Tuner, first: [Int], rounds: Size) -> List<Int> {
  if first.is_empty() { return [] }

  var best = descent.descend(tuner, first)
  for round in 0..rounds {
    trials = parallel.filled_by(shakes.size, i => {
      var rng = random.stream(seed, round * shakes.size + i)
      descent.descend(tuner, shaken(tuner.design, best.centers, shakes[i], edit rng))
    })

    for trial in take trials {
      if trial.cost < best.cost { best = trial }
    }
  }

  best.centers
}

fn shaken(design: Flute, best: [Int], shake: Shake, edit rng: Rng) -> List<Int> {
  (mouth, foot) = (design.mouth.center, design.length())
  var centers = copy best
  match shake {
    :scatter_all => {
      top = rng.between(mouth, (mouth + foot) / 2)
      for edit center in centers { center = rng.between(top, foot) }
    }
    :jiggle_all => {
      spread = rng.between(0, (foot - mouth) / 6)
      for edit center in centers { center += rng.between(-spread, spread) }
    }
    :move_one => centers[rng.below(centers.size)] = rng.between(mouth, foot)
  }

  centers.sorted()
}
