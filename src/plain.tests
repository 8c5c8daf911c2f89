import ./acoustics { Air }
import ./flute { Flute }
import ./helpers/designs { pipe }
import ./helpers/samples
import ./pitch
import ./slow_models/textbook

fn frequencies(design: Flute, centers: [Int]) -> List<F64?> {
  air = Air.inside(design)
  found = resonances(Tube(design, centers), acoustics.fingerings(design, air))
  found.map(wavenumber => wavenumber.map(k => air.frequency(k)))
}

fn frequency(text: Str, centers: [Int] = []) -> F64? {
  frequencies(samples.from_text(text), centers)[0]
}

fn is_within(cents: F64, actual: F64?, expected: F64) -> Bool {
  actual is some(hertz) and pitch.cents(hertz, expected).abs() <= cents
}

fn finds_only_resonances_of_odd_flute(seed: Int) -> Bool {
  (design, centers) = samples.odd(seed, 1 + seed % 6, seed % 9, 8)
  for i, found in frequencies(design, centers) {
    hertz = found else continue
    if not textbook.resonates(design, centers, design.notes[i].is_open, hertz, 0.05) {
      return false
    }
  }

  true
}

// By a maker's rule of thumb, half a wave is the 530 mm below the mouth hole, plus about 44 mm for
// that hole and 6 mm for the foot.
test "a plain pipe sounds the harmonics that its length suggests" {
  harmonic = F64(each(1, 2, 3, 4))
  expected = harmonic * 0.99 * 344_500.0 / (2.0 * 580.0)
  for guess in [0.9, 1.0, 1.1] {
    expect is_within(20.0, frequency("{pipe}note {guess * expected}"), expected)
  }
}

test "the pitch that's found doesn't depend on the intended pitch, within half an octave" {
  exact = frequency("{pipe}note D4") else panic("the pipe is in D")
  expect is_within(0.005, frequency("{pipe}note {each("A3", "C4", "E4", "G4")}"), exact)
}

test "a pitch that's far below the lowest resonance isn't found" {
  expect frequency("{pipe}note {each("20", "D2", "D3", "G3")}") is none
}

test "cutting a cone into sections changes nothing" {
  rest = "wall 3\nmouth 17 10\nnote D5"
  whole = frequency("bore 500 22 12\n{rest}") else panic("the cone is near D")
  pieces = List.filled_by(1000, i => "bore 0.5 {2200 - i}e-2 {2199 - i}e-2\n").join("")
  expect is_within(0.02, frequency(pieces + rest), whole)
}

test "a nearly vertical cone acts as a step" {
  rest = "bore 250 14\nwall 3\nmouth 17 10\nnote D4"
  step = frequency("bore 250.01 22\n{rest}") else panic("the tube is near D")
  expect is_within(0.1, frequency("bore 250 22\nbore 0.01 22 14\n{rest}"), step)
}

test "the pitch rises as a hole opens, grows or moves toward the mouth, and in warm air" {
  closed = frequency("{pipe}hole 7\nnote E4 x", [450_00]) else 0.0
  open = frequency("{pipe}hole 7\nnote E4 o", [450_00]) else 0.0
  expect 0.0 < closed < open
  expect (frequency("{pipe}hole 9\nnote E4 o", [450_00]) else 0.0) > open
  expect (frequency("{pipe}hole 7\nnote E4 o", [440_00]) else 0.0) > open
  expect (frequency("{pipe}hole 7\nnote E4 o\ntemperature 30", [450_00]) else 0.0) > open
}

test "two hundred open holes don't overflow the wave" {
  design = samples.from_text(
    "bore 4500 19\nwall 1\nmouth 17 10\n{"hole 18\n".repeat(200)}note C5 {"o".repeat(200)}"
  )
  centers = List.filled_by(200, i => 280_00 + 21_00 * i)
  hertz = frequencies(design, centers)[0] else panic("it's near C5")
  expect textbook.resonates(design, centers, design.notes[0].is_open, hertz, 0.05)
}

test "a resonance that's trapped below the open holes isn't taken for the note" {
  text = "{pipe}{"hole 12\n".repeat(4)}note"
  centers = [200_00, 220_00, 240_00, 260_00]
  design = samples.from_text("{text} D5 oooo")
  playable = frequencies(design, centers)[0] else panic("the upper tube is near E5")
  trapped = List.filled_by(1000, i => 500.0 + 0.1 * F64(i)).first_where(hertz => {
    textbook.resonates(design, centers, design.notes[0].is_open, hertz, 0.2)
  }) else panic("the lower tube is near D5")

  expect pitch.cents(playable, trapped) > 100.0

  for tenths in -50..=50 {
    found = frequency("{text} {trapped + 0.1 * F64(tenths)} oooo", centers)
    expect found is none or is_within(0.01, found, playable)
  }
}

test "every pitch that's found is a resonance of the textbook model" (
  seed: u32,
  sections: u8,
  holes: u8,
) {
  (design, centers) = samples.made_up(seed, 1 + sections % 50, holes % 13, 6)
  for i, found in frequencies(design, centers) {
    if found is some(hertz) {
      expect textbook.resonates(design, centers, design.notes[i].is_open, hertz, 0.05)
      expect pitch.cents(hertz, design.notes[i].pitch).abs() < 610.0
    }
  }
}

test "every pitch that's found on an odd flute is a resonance" (seed: u32) {
  set_time_limit(120s)
  expect finds_only_resonances_of_odd_flute(seed)
}

test "each pitch is a resonance when a hole cuts a cone of exactly 45 degrees" {
  expect finds_only_resonances_of_odd_flute(each(399, 3653, 5074))
}

test "each pitch is a resonance when two of them are 0.02 cents apart" {
  expect finds_only_resonances_of_odd_flute(41_297)
}

test "each pitch is a resonance on a 41 m tube, where a steep secant steps short of the root" {
  expect finds_only_resonances_of_odd_flute(55_306)
}

// The few that are missed are narrow ones, where the steps reach a neighboring resonance instead.
test "nearly every resonance is found again from 30 cents away" {
  var tried = 0, missed = 0
  for seed in 0..40 {
    (design, centers) = samples.made_up(seed, 20, 8, 30)
    tube = Tube(design, centers)
    for fingering in acoustics.fingerings(design, Air.inside(design)) {
      root = resonance(tube, fingering) else continue
      for ratio in [F32(0.983), 1.017] {
        again = resonance(tube, Fingering { ..fingering, wavenumber: root * ratio })
        tried += 1
        missed += Int(not (again is some(k) and (k / root - 1.0).abs() < 2e-5))
      }
    }
  }

  expect tried > 2000 and missed * 100 < tried
}
