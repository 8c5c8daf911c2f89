import ./helpers/samples

fn with_bore(lines: Str) -> Flute { samples.from_text("wall 3\nmouth 17 10\nnote D4\n{lines}") }

test "everything beyond a cut is gone" {
  blank = with_bore("bore 150 19\nbore 320 18.5 15.5\nbore 75 15")
  (length, left) = each(
    (545_00, "bore 150 19\nbore 320 18.5 15.5\nbore 75 15"),
    (470_01, "bore 150 19\nbore 320 18.5 15.5\nbore 0.01 15"),
    (470_00, "bore 150 19\nbore 320 18.5 15.5"),
    (450_00, "bore 150 19\nbore 300 18.5 15.69"),
    (149_99, "bore 149.99 19"),
  )
  expect blank.cut_to(length) == with_bore(left)
}

test "half a hundredth of a cut cone's diameter goes up, whichever way it tapers" {
  (widening, narrowing) = (with_bore("bore 200 19 19.01"), with_bore("bore 200 19.01 19"))
  expect widening.cut_to(99_99) == with_bore("bore 99.99 19")
  expect widening.cut_to(100_00) == with_bore("bore 100 19 19.01")
  expect narrowing.cut_to(100_00) == with_bore("bore 100 19.01")
  expect narrowing.cut_to(100_01) == with_bore("bore 100.01 19.01 19")
}

test "the largest cone can be cut" {
  expect with_bore("bore 100000 100000 10").cut_to(50_000_00)
    == with_bore("bore 50000 100000 50005")
}
