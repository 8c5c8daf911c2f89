// The tests of what a maker is told when the holes don't fit.
import random
import server/scenarios { run_command }
import ./helpers/command { refusal, refusal_of_at, with_tool }
import ./helpers/designs { one_octave, pipe, wall_and_mouth }
import ./helpers/samples

// Whether the holes fit with only the first few `at`s, by packing them toward the mouth hole.
fn fit_with_ats(design: Flute, count: Int) -> Bool {
  var edge: Int = design.mouth.center + design.mouth.diameter / 2
  for i, hole in design.holes {
    var center = edge + design.gap + hole.diameter / 2
    if i < count {
      center = max(center, hole.earliest)
      if center > hole.latest { return false }
    }

    edge = center + hole.diameter / 2
  }

  edge + design.gap <= design.lengths().longest
}

test "a mistyped `at` is blamed for the lack of room, and of two that clash, the later"
    with scenarios {
  mistyped = one_octave.replace("hole 6", "hole 6 at 44.67")
  clashing = one_octave
    .replace("hole 8.5", "hole 8.5 at 389.49")
    .replace("hole 8\n", "hole 8 at 380 390\n")
    .replace("hole 6", "hole 6 at 446.7")
  with_tool(() => {
    expect run_command("-", input: mistyped) == refusal_of_at(line: 11, hole: 6)
    expect run_command("-", input: clashing) == refusal_of_at(line: 9, hole: 4)
    expect run_command("-", input: "\u{feff}# hole 1\r\n\r\n{mistyped}")
      == refusal_of_at(line: 13, hole: 6)
  })
}

// On the shortest tube, it would be hole 3 that had no room.
test "no `at` is blamed if the holes wouldn't fit without any" with scenarios {
  holes = "hole 8\nhole 8\nhole 8 at 30 99\nnote A4 xxx\n"
  with_tool(() => {
    expect run_command("-", input: "{pipe}{holes}cut 30 57.99")
      == refusal("the holes don't fit on the tube: there's no room for hole 1")
    expect run_command("-", input: "{pipe}{holes.replace(" 99", " 40")}cut 30 57.99")
      == refusal("the holes don't fit on the tube: there's no room for hole 1")
    expect run_command("-", input: "{pipe}{holes.replace(" 99", " 40")}cut 30 58")
      == refusal_of_at(line: 6, hole: 3)
  })
}

test "if no hole has an `at`, the one where packing from the foot stops is named" with scenarios {
  design = "{wall_and_mouth}\nbore 57.99 19\nhole 8\nhole 8\nhole 8\nnote C7 xxx\n"
  with_tool(() => {
    expect run_command("-", input: design)
      == refusal("the holes don't fit on the tube: there's no room for hole 1")
  })
}

test "whatever the holes, the first `at` that leaves no room is blamed, on its own line" (seed: u32)
    with scenarios {
  var rng = random.new(seed)
  var text = "{pipe}cut 30 {rng.between(60, 160)}\n", line_numbers = List<Int>()
  for i in 0..rng.between(1, 7) {
    text.add(["", "\n", "# hole 8\n"][rng.below(3)])
    at = 30 + 14 * i + rng.between(-8, 20)
    range = ["", "", " at {at}", " at {at} {at + rng.below(20)}"][rng.below(4)]
    text.add("hole {rng.between(4, 10)}{range}\n")
    line_numbers.push(text.lines().size)
  }

  count = line_numbers.size
  text.add("note C7 {"x".repeat(count)}")
  design = samples.from_text(text)
  fitting = List.filled_by(count + 1, ats => fit_with_ats(design, ats))
  with_tool(() => {
    answer = run_command("--rounds 0 -", input: text)
    match fitting.find(false) {
      none => expect answer.stderr == ""
      some(0) => expect answer.stderr.starts_with("flute: the holes don't fit on the tube: ")
      some(hole) => expect answer == refusal_of_at(line_numbers[hole - 1], hole)
    }
  })
}
