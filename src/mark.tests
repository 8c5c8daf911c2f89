import random
import ./design as design_file
import ./plan
import ./report

// What the maker is told: a plan, or why there's none.
fn answer(text: Str) -> Text {
  design = design_file.parse(text) catch e { return "{e.line_number else 0}: {e.message}" }
  drilling = plan.make(design, :lanes, 1) catch e { return "no room for hole {e.hole + 1}" }
  report.text(design, drilling)
}

fn with_range(holes: [Text], range: Str) -> Text {
  holes.map(line => if line.contains("at") { line } else { "{line} at {range}" }).join("\n")
}

// The tubes are short and have narrow parts, so that the mark often decides whether holes fit.
test "the answer is the one for `at MARK FOOT`, or for no mark if that has no room" (seed: u32) {
  var rng = random.new(seed)
  (mouth, head) = (rng.between(4_00, 15_00), rng.between(10_00, 35_00))
  foot = head + rng.between(10_00, 80_00)
  holes = List.filled_by(rng.between(1, 5), _ => {
    first = rng.below(foot)
    range = " at {first}e-2 {rng.between(first, foot)}e-2"
    "hole {rng.between(2_00, 10_00)}e-2{if rng.chance(0.2) { range } else { "" }}"
  })

  tube = """
    wall 3
    mouth {mouth}e-2 6
    bore {head}e-2 {rng.between(7, 12)}
    bore {foot - head}e-2 12 {rng.between(8, 12)}
    note {rng.between(1500, 4000)} {"o".repeat(holes.size)}

    """

  var mark = mouth
  while 3 * (mark - mouth) < foot - mark { mark += 1 }
  marked = answer(tube + with_range(holes, "{mark}e-2 {foot}e-2"))
  actual = answer(tube + holes.join("\n"))
  if marked.starts_with("no room") {
    expect actual == answer(tube + with_range(holes, "0 100000"))
  } else {
    expect actual == marked
  }
}

// The mark is at 100 mm.
const pipe = "bore 340 19\nwall 3\nmouth 20 10\n"

test "even the widest `at` overrides the mark, and only for its own hole" {
  design = design_file.parse("{pipe}hole 8 at 0 100000\nhole 8\nnote A4 xx")
  expect layout.fit(apply(design), [0, 0]) == [32_00, 100_00]
}

test "a narrow head counts against a hole if it reaches the mark, or if the mark is dropped" {
  rest = "wall 3\nmouth 20 8\nnote A4 xx\nhole 12\nhole 4"
  expect answer("bore 99.99 10\nbore 240.01 19\n{rest}").starts_with("Drilling plan")
  expect answer("bore 100 10\nbore 240 19\n{rest}").starts_with("6: the hole is wider")
  expect answer("bore 60 10\nbore 280 19\n{rest} at 111").starts_with("Drilling plan")
  expect answer("bore 60 10\nbore 280 19\n{rest} at 110.99").starts_with("6: the hole is wider")
}

test "a mouth hole that's past the foot is still refused" {
  text = pipe.replace("mouth 20", each("mouth 340.01", "mouth 100000"))
  expect answer("{text}hole 8\nnote A4 x") == "3: the mouth hole runs off the tube"
}
