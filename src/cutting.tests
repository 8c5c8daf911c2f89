import ./design as design_file

fn chosen(design: Flute, rounds: Size) -> Choice {
  best_choice(design, lengths.usable(design), :lanes, rounds)
}

// The cone's rounded end makes the cost jump as the length changes.
test "with the holes pinned, the search does as well as trying every length" {
  set_time_limit(120s)
  var rng = random.new(each(0..6))
  design = design_file.parse("""
    wall 3
    mouth 17 10
    bore 300 19
    bore 300 19 {rng.between(17, 21)}
    cut 520 580
    hole 7 at {rng.between(440, 470)}
    note {rng.between(290, 298)} x
    note E4 o
    note D5 x
    """)
  every_length = List.filled_by(60_01, i => {
    tuned(design, :lanes, Start { length: 520_00 + i, centers: [0] })
  })

  found = chosen(design, 32)
  expect not every_length.any(choice => choice.beats(found))
}

test "of equal costs it takes the longest tube, even across bands" {
  design = design_file.parse("wall 3\nmouth 17 10\nbore 600 19\ncut 100 555.55\nnote 20")
  expect chosen(design, each(0, 3)).length == 555_55
}

test "it reaches each length in a tiny range, and on either side of a band's end" {
  range = each("486.6 486.61", "486.61 486.62", "486.55 486.7", "400 729.91", "400 729.93")
  design = design_file.parse("wall 3\nmouth 17 10\nbore 800 19\ncut {range}\nnote E4")
  expect chosen(design, 0).length == 486_61
}
