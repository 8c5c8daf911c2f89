fn error_at(half_turns: F32) -> F64 {
  (sine, cosine) = sin_cos_up_to_sign(half_turns)
  angle = pi * F64(half_turns)
  same = (F64(sine) - angle.sin()).hypot(F64(cosine) - angle.cos())
  negated = (F64(sine) + angle.sin()).hypot(F64(cosine) + angle.cos())
  min(same, negated)
}

test "the sines and cosines match the library's, to an F32's precision" {
  for i in -20_000..=20_000 { expect error_at(F32(i) / 4000.0) < 3e-7 }
}

test "the sines and cosines match the library's at large angles" (thousandths: i32) {
  expect error_at(F32(thousandths) / 1000.0) < 3e-7
}

test "a tiny angle's sine keeps its digits" {
  half_turns: F32 = each(1e-3, 1e-6, 1e-12)
  (sine, _) = sin_cos_up_to_sign(half_turns)
  expect (F64(sine) / (pi * F64(half_turns)).sin() - 1.0).abs() < 2e-7
}
