// Sines and cosines in plain arithmetic, with no branch, table or call, so that they vectorize.
import math { pi }

// Returns the sine and cosine of `half_turns` times pi, either both as they are or both negated.
// That's enough for a wave whose scale doesn't matter, and saves choosing a quadrant.
pub inline fn sin_cos_up_to_sign(half_turns: F32) -> (F32, F32) {
  sin_cos_within_quarter(half_turns - half_turns.round_half_even())
}

// The same for `-0.5 <= x <= 0.5`, where there are no half turns to take off.
pub inline fn sin_cos_within_quarter(x: F32) -> (F32, F32) {
  square = x * x

  // Minimax polynomials for -0.5 <= x <= 0.5. Their lowest terms are held at the Taylor series',
  // which keeps the relative error small for the tiny angles of short sections.
  sine = square
    .mul_add(0.07750511, -0.59821777)
    .mul_add(square, 2.5500673)
    .mul_add(square, -5.1677098)
    .mul_add(square, F32(pi))
  cosine = square
    .mul_add(0.22007993, -1.3320936)
    .mul_add(square, 4.0584513)
    .mul_add(square, -4.9347955)
    .mul_add(square, 1.0)
  (sine * x, cosine)
}
