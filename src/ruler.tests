import ./design as design_file
import ./mark

// The quarter mark is at 100.08 mm, and the foot is at 340.30.
fn rounded(holes: [Str], step: Step, centers: [Int]) -> List<Int> {
  lines = "{holes.join("\n")}\nnote A4 {"x".repeat(holes.size)}"
  tube = mark.apply(design_file.parse("bore 340.3 19\nwall 3\nmouth 20 10\n{lines}"))
  round(tube, step, layout.fit(tube, centers))
}

test "a hole goes to the nearest tick from the foot, and toward the foot from halfway" {
  expect rounded(["hole 8"], 1_00, [each(199_80, 200_29, 200_30, 200_79)]) == [200_30]
  expect rounded(["hole 8"], 1_00, [199_79]) == [199_30]
  expect rounded(["hole 8"], 3, [each(340_30 - 30_01, 340_30 - 29_99)]) == [340_30 - 30_00]
  expect rounded(["hole 8"], 1, [199_79]) == [199_79]
}

test "a hole that's already drilled stays" {
  expect rounded(["hole 8 at 200.29", "hole 8"], 1_00, [200_29, 250_00]) == [200_29, 250_30]
}

test "a hole takes the nearest tick in its range, or stays if there's none" {
  expect rounded(["hole 8 at 199.3 200.29"], 1_00, [200_29]) == [199_30]
  expect rounded(["hole 8 at 199.31 200.3"], 1_00, [199_31]) == [200_30]
  expect rounded(["hole 8 at 199.31 200.29"], 1_00, [200_00]) == [200_00]
}

test "only a hole with an `at` is rounded to above the quarter mark" {
  expect rounded(["hole 8"], 50, [100_08]) == [100_30]
  expect rounded(["hole 8"], 5_00, [100_08]) == [100_30]
  expect rounded(["hole 8"], 1_10, [100_08]) == [100_50]
  expect rounded(["hole 8"], 2_70, [100_08]) == [102_70]
  expect rounded(["hole 8 at 50 150"], 2_70, [100_08]) == [100_00]
}

test "holes that are packed together may move together" {
  expect rounded(["hole 8", "hole 8"], 1_00, [200_00, 211_00]) == [200_30, 211_30]
  expect rounded(["hole 8", "hole 8"], 1_00, [200_50, 211_50]) == [200_30, 211_30]
}
