// Pitches as musicians write them, and the distance between two of them.

// The range of hearing. It also keeps out NaN and infinity.
pub type Hertz = F64 where 20.0 <= it <= 20_000.0

// How far `actual` is above `intended`. There are 100 cents in a semitone.
pub fn cents(actual: F64, intended: F64) -> F64 { 1200.0 * (actual / intended).log2() }

// Reads a frequency such as `293.66`, or an equal-tempered note such as `D4`, `F#4` or `Bb4`. A
// note may end with an offset in cents, as in `F#4-13.7`.
pub fn read(word: Str, a4: Hertz) -> Hertz? {
  frequency = word.to_float() else a4 * (try cents_above_a4(word) / 1200.0).exp2()
  Hertz.of(frequency)
}

table semitones_above_a(letter: u8) -> Int? {
  'C'  => -9
  'D'  => -7
  'E'  => -5
  'F'  => -4
  'G'  => -2
  'A'  => 0
  'B'  => 2
  else => none
}

fn cents_above_a4(name: [u8]) -> F64? {
  natural = try semitones_above_a(try name.first())
  (accidental, rest) = match name.get(1) {
    some('#') => (1, name[2..])
    some('b') => (-1, name[2..])
    else => (0, name[1..])
  }

  octave = Int(try (try rest.first()).to_digit(10))
  offset = match rest.get(1) {
    none => 0.0
    some('+' | '-') => try rest[1..].to_float()
    else => return none
  }

  100.0 * F64(12 * (octave - 4) + natural + accidental) + offset
}
