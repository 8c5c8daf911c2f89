import ./helpers/samples
import ./slow_models/slow_search

// Whether the table has just what the slow search works out for each layout by itself.
fn has_slow_errors(design: Flute, centers: [Int], solver: Solver = :lanes) -> Bool {
  var scratch = Scratch.new()
  has_slow_errors_in(edit scratch, design, centers, solver)
}

fn has_slow_errors_in(
  edit scratch: Scratch,
  design: Flute,
  centers: [Int],
  solver: Solver,
) -> Bool {
  var expected = slow_search.errors_at(design, centers)
  for hole in 0..centers.size {
    var moved = copy centers
    moved[hole] += 10
    expected.append(slow_search.errors_at(design, moved))
  }

  errors = Tuner(design, solver).errors(edit scratch, centers, with_nudges: true)
  errors.map(error => if error.is_nan() { none } else { some(error) }) == expected
}

test "each nudged layout has exactly its own errors" (
  seed: u32,
  sections: u8,
  holes: u8,
  notes: u8,
) {
  (design, centers) = samples.made_up(seed, 1 + sections % 30, holes % 8, 1 + notes % 20)
  expect has_slow_errors(design, centers)
}

test "nudged layouts have their own errors when the holes and notes fill or overflow the lanes" {
  set_time_limit(120s)
  (holes, notes) = each((15, 32), (16, 33), (31, 3), (12, 30), (6, 14))
  (design, centers) = samples.made_up(3, 9, holes, notes)
  expect has_slow_errors(design, centers)
}

test "a nudged layout has its own errors when the nudge starts on, ends on or crosses a joint" {
  sections = "bore 50 19 18\nbore 50 18 19\nbore 0.05 19 17\nbore 19.95 17 19\n".repeat(4)
  design = samples.from_text(
    "bore 17 19\n{sections}wall 3\nmouth 17 10\nhole 8\nhole 7\nnote E4 xx\nnote G4 xo\nnote C7 ox"
  )
  offset = each(-11, -10, -9, -1, 0, 1, 5)
  centers = [each(307_00, 340_00) + offset, 357_00 + offset]
  expect has_slow_errors(design, centers, each(Solver.all))
}

// The descents of a real search only reuse theirs for one flute, so this asks for more than they
// do.
test "what an earlier flute left in the scratch space changes nothing, however odd they are" (
  seed: u32,
  sections: u8,
  holes: u8,
  notes: u8,
) {
  var scratch = Scratch.new()
  for i in 0..3 {
    (design, centers) = samples.odd(
      Int(seed) + i,
      1 + sections % 6,
      (Int(holes) + 7 * i) % 18,
      1 + (Int(notes) + 13 * i) % 36,
    )
    expect has_slow_errors_in(edit scratch, design, centers, :lanes)
  }
}
