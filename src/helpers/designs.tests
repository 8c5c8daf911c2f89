// Parts of design files that many cases share, so that each need only spell out its own lines.

// A tube in D that still needs its holes and notes. Unlike the others, it ends with a line break.
pub const pipe = "bore 547 19\nwall 3\nmouth 17 10\n"

// The README's three-hole flute, apart from its `bore` line.
pub const wall_and_mouth = "wall 3\nmouth 17 10"
pub const three_holes = "hole 8\nhole 9\nhole 7"
pub const three_hole_chart = """
  note D4 xxx
  note E4 xxo
  note F#4 xoo
  note G4 ooo
  note G5 ooo
  """

// The six-hole flute in D, whole and in parts.
pub const d_flute: [u8] = embed "../../examples/d-flute.txt"
pub const d_wall_and_mouth = "wall 4\nmouth 19 10.5"
pub const d_bore = "bore 150 19\nbore 320 18.5 15.5\nbore 75 15.5"
pub const d_holes = "hole 7.5\nhole 8.5\nhole 7\nhole 8\nhole 9.5\nhole 6"
pub const d_chart = """
  note D4  xxx xxx
  note E4  xxx xxo
  note F#4 xxx xoo
  note G4  xxx ooo
  note A4  xxo ooo
  note B4  xoo ooo
  note C5  oxx ooo
  note C#5 ooo ooo
  note D5  oxx xxx
  note E5  xxx xxo
  note F#5 xxx xoo
  note G5  xxx ooo
  note A5  xxo ooo
  note B5  xoo ooo
  """

// The same flute with a chart of one octave. Its holes are on lines 6 to 11.
pub const one_octave = """
  {d_wall_and_mouth}
  {d_bore}
  {d_holes}
  note D4  xxx xxx
  note E4  xxx xxo
  note F#4 xxx xoo
  note G4  xxx ooo
  note A4  xxo ooo
  note B4  xoo ooo
  note C#5 ooo ooo
  """
