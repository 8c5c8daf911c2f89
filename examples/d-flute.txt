# A six-hole flute in D, with a cylindrical head and a tapered body. Lengths are in millimeters.
wall 4
mouth 19 10.5

# From the cork to the foot: a length, and a diameter or the diameters at each end.
bore 150 19
bore 320 18.5 15.5
bore 75 15.5

# From the mouth to the foot.
hole 7.5
hole 8.5
hole 7
hole 8
hole 9.5
hole 6

# x is a closed hole, and o is an open one.
note D4  xxx xxx
note E4  xxx xxo
note F#4 xxx xoo
note G4  xxx ooo
note A4  xxo ooo
note B4  xoo ooo
note C5  oxx ooo
note C#5 ooo ooo
note D5  oxx xxx
note E5  xxx xxo
note F#5 xxx xoo
note G5  xxx ooo
note A5  xxo ooo
note B5  xoo ooo
