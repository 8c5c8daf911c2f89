// A slow model of the search, for tests: one start after another, and each layout solved from
// nothing. The real one has to choose exactly the same positions.
import random { Rng }
import ../acoustics { Air, Tube }
import ../flute { Flute, mm }
import ../layout
import ../pitch
import ../plain
import ./slow_squares { Equations, Limit }

pub data Trial { centers: List<Int>, errors: List<F64?>, cost: F64 }

pub fn best_centers(design: Flute, first: [Int], rounds: Int) -> List<Int> {
  if first.is_empty() { return [] }

  var best = descend(design, first)
  for round in 0..rounds {
    starts = List.filled_by(8, i => {
      var rng = random.stream(1, round * 8 + i)
      shaken(design, best.centers, i, edit rng)
    })

    for start in starts {
      trial = descend(design, start)
      if trial.cost < best.cost { best = trial }
    }
  }

  best.centers
}

fn shaken(design: Flute, best: [Int], place_in_round: Int, edit rng: Rng) -> List<Int> {
  (mouth, foot) = (design.mouth.center, design.length())
  var centers = copy best
  if place_in_round < 2 {
    top = rng.between(mouth, (mouth + foot) / 2)
    for edit center in centers { center = rng.between(top, foot) }
  } else if place_in_round < 4 {
    spread = rng.between(0, (foot - mouth) / 6)
    for edit center in centers { center += rng.between(-spread, spread) }
  } else {
    centers[rng.below(centers.size)] = rng.between(mouth, foot)
  }

  centers.sorted()
}

pub fn descend(design: Flute, start: [Int]) -> Trial {
  var best = trial_near(design, start), damping = 1.0
  for _ in 0..40 {
    better = improve(design, best, edit damping) else break
    has_leveled_off = best.cost - better.cost < 1e-4 * best.cost
    best = better
    if has_leveled_off { break }
  }

  best
}

pub fn improve(design: Flute, from: Trial, edit damping: F64) -> Trial? {
  equations = Equations(slopes(design, from), from.errors.map(error => error else 0.0))
  room = limits(design, from.centers)
  for _ in 0..100 {
    if damping > 1e5 { break }
    step = equations.step(damping, room)
    wanted = List.filled_by(step.size, i => from.centers[i] + flute.from_mm(step[i]))
    if wanted == from.centers { break }
    trial = trial_near(design, wanted)
    if trial.cost < from.cost {
      damping = max(damping / 5.0, 1e-4)
      return trial
    }

    damping *= 8.0
  }

  none
}

pub fn trial_near(design: Flute, wanted: [Int]) -> Trial {
  centers = layout.fit(design, wanted)
  errors = errors_at(design, centers)
  Trial { centers, errors, cost: errors.sum(error => (error else 700.0).powi(2)) }
}

pub fn errors_at(design: Flute, centers: [Int]) -> List<F64?> {
  air = Air.inside(design)
  found = plain.resonances(Tube(design, centers), acoustics.fingerings(design, air))
  List.filled_by(found.size, i => {
    found[i].map(k => pitch.cents(air.frequency(k), design.notes[i].pitch))
  })
}

fn slopes(design: Flute, from: Trial) -> List<List<F64>> {
  List.filled_by(from.centers.size, hole => {
    var centers = copy from.centers
    centers[hole] += 10
    nudged = errors_at(design, centers)
    List.filled_by(nudged.size, note => match (from.errors[note], nudged[note]) {
      (some(before), some(after)) if (after - before).abs() < 20.0 => (after - before) / mm(10)
      else => 0.0
    })
  })
}

fn limits(design: Flute, centers: [Int]) -> List<Limit> {
  var room = List<Limit>()
  for i, hole in design.holes {
    last = min(hole.latest, design.length() - layout.spacing(design, hole.diameter, 0))
    room.push(Limit { plus: i, slack: mm(centers[i] - layout.first_center(design, hole)) })
    room.push(Limit { minus: i, slack: mm(last - centers[i]) })
    if i > 0 {
      nearest = centers[i - 1] + layout.spacing(design, design.holes[i - 1].diameter, hole.diameter)
      room.push(Limit { plus: i, minus: i - 1, slack: mm(centers[i] - nearest) })
    }
  }

  room
}
