// The terms in which opening.stet's helpers say what they do to every lane of a layout's waves.
part of opening

spec fn note_in(row: Int, lane: Int) -> Int { row / 2 * width + lane }

// A layout has no waves of its own until its nudged hole is reached.
spec fn stand_in(layout: Int, count: Int) -> Int {
  if layout < count { layout } else { 0 }
}

spec fn are_safe<rows>(k: [Row; rows], short_cone: F32) -> Bool {
  every row in 0..rows {
    every lane in 0..width { is_safe(k[row][lane], short_cone) }
  }
}

spec fn are_turns_of<rows>(turns: Turns<rows>, cone: Cone, k: [Row; rows]) -> Bool {
  every row in 0..rows {
    every lane in 0..width {
      identical(
        (turns.sine[row][lane], turns.cosine[row][lane]),
        trig.sin_cos_up_to_sign(cone.half_turns * k[row][lane]),
      )
    }
  }
}

spec fn is_across<rows>(
  now: Waves<rows>,
  was: Waves<rows>,
  cone: Cone,
  k: [Row; rows],
  ends_run: Bool,
) -> Bool {
  every row in 0..rows {
    every lane in 0..width {
      across = was.at(row, lane, 0).across(:cone(cone), [], k[row][lane])
      identical(now.at(row, lane, 0), if ends_run { across.scaled_back() } else { across })
    }
  }
}

spec fn is_across_hole<rows>(
  now: Waves<rows>,
  was: Waves<rows>,
  branch: Branch,
  batch: Batch,
  k: [Row; rows],
) -> Bool {
  every row in 0..rows {
    every lane in 0..width {
      is_open = batch.is_open(note_in(row, lane))
      identical(
        now.at(row, lane, 0),
        was.at(row, lane, 0).across(:branch(branch), is_open, k[row][lane]),
      )
    }
  }
}

spec fn is_past<rows>(
  now: Waves<rows>,
  elements: u32,
  was: Waves<rows>,
  old_elements: u32,
  spans: [Span],
  k: [Row; rows],
) -> Bool {
  every row in 0..rows {
    every lane in 0..width {
      identical(
        now.at(row, lane, elements),
        was.at(row, lane, old_elements).along_spans(spans, k[row][lane]),
      )
    }
  }
}

spec fn is_scaled_back<rows>(now: Waves<rows>, was: Waves<rows>) -> Bool {
  every row in 0..rows {
    every lane in 0..width {
      identical(now.at(row, lane, 0), was.at(row, lane, 0).scaled_back())
    }
  }
}
