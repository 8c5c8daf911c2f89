fn reads_as(word: Str, expected: F64, a4: Hertz = 440.0) -> Bool {
  read(word, a4) is some(frequency) and (frequency - expected).abs() < 0.005
}

test "note names have their usual frequencies" {
  expect reads_as("A4", 440.0)
  expect reads_as("B3", 246.94)
  expect reads_as("C4", 261.63)
  expect reads_as("D4", 293.66)
  expect reads_as("E5", 659.26)
  expect reads_as("F#4", 369.99)
  expect reads_as("G6", 1567.98)
  expect reads_as("Bb4", 466.16)
  expect reads_as("Cb5", 493.88)
}

test "a name follows the reference pitch, and a frequency doesn't" {
  expect reads_as("A5", 830.0, a4: 415.0)
  expect reads_as("300.5", 300.5, a4: 415.0)
}

test "an offset is in cents" {
  expect reads_as("A4+100", 466.16)
  expect reads_as("F#4-13.7", 367.08)
}

test "a word that isn't a note's name or an audible frequency is refused" {
  word = each("", "A", "H4", "A#", "A44", "A4+", "A4+nan", "A4+1e9", "0", "-440", "nan", "inf", "é")
  expect read(word, 440.0) is none
}

expect cents(880.0, 440.0) == 1200.0
expect cents(220.0, 440.0) == -1200.0
