import ./helpers/samples

// A hole with no range of its own may go anywhere on this tube, even above the quarter mark.
fn tube(lines: Str) -> Flute {
  holes = lines.lines().map(line => line + if line.contains("at") { "" } else { " at 0 100" })
  fingering = "x".repeat(holes.size)
  samples.from_text(
    "bore 100 19\nwall 3\nmouth 15 10\ngap 2\n{holes.join("\n")}\nnote D4 {fingering}"
  )
}

test "holes are pushed clear of the mouth, the foot and each other" {
  design = tube("hole 8\nhole 6\nhole 10")
  expect fit(design, [0, 0, 0]) == [26_00, 35_00, 45_00]
  expect fit(design, [900_00, 900_00, 900_00]) == [74_00, 83_00, 93_00]
  expect fit(design, [50_00, 40_00, 80_00]) == [50_00, 59_00, 80_00]
}

test "half of an odd diameter is rounded away from the neighbor" {
  expect fit(tube("hole 8.01"), [0]) == [26_01]
  expect fit(tube("hole 8.01"), [Int.max_value()]) == [93_99]
}

test "a hole's last center is a gap short of the foot, or the end of its range" {
  design = tube("hole 8 at 30 60\nhole 8.01")
  expect design.holes.map(hole => last_center(design, hole)) == [60_00, 93_99]
}

test "a hole that's already drilled stays put, and the others make way" {
  design = tube("hole 8\nhole 8 at 50\nhole 8 at 55 70")
  expect fit(design, [90_00, 90_00, 90_00]) == [40_00, 50_00, 70_00]
  expect fit(design, [0, 0, 0]) == [26_00, 50_00, 60_00]
}

test "holes that just fit are accepted, and a hundredth more is refused" {
  expect fit(tube("hole 18\nhole 18\nhole 18\nhole 16"), [0; 4]) == [31_00, 51_00, 71_00, 90_00]
  expect fit(tube("hole 18\nhole 18\nhole 18\nhole 16.01"), [0; 4]) fails NoRoom { .. }
}

test "pinned holes that collide are refused" {
  expect fit(tube("hole 8 at 50\nhole 8 at 59"), [0, 0]) fails NoRoom { hole: 0 }
}
