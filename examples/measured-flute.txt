# A six-hole flute in D whose bore was measured every 5 mm. The measurements are made up.
wall 4
mouth 19 10.5

bore 5 18.97 19.00
bore 5 19.00 18.99
bore 5 18.99 19.01
bore 5 19.01 19.01
bore 5 19.01 18.96
bore 5 18.96 18.95
bore 5 18.95 19.03
bore 5 19.03 18.98
bore 5 18.98 18.97
bore 5 18.97 19.05
bore 5 19.05 19.00
bore 5 19.00 19.03
bore 5 19.03 19.00
bore 5 19.00 19.01
bore 5 19.01 18.97
bore 5 18.97 19.01
bore 5 19.01 19.04
bore 5 19.04 19.00
bore 5 19.00 19.02
bore 5 19.02 19.02
bore 5 19.02 18.96
bore 5 18.96 19.03
bore 5 19.03 19.01
bore 5 19.01 18.98
bore 5 18.98 18.95
bore 5 18.95 19.04
bore 5 19.04 19.00
bore 5 19.00 19.02
bore 5 19.02 19.04
bore 5 19.04 19.02
bore 5 19.02 18.99
bore 5 18.99 18.88
bore 5 18.88 18.87
bore 5 18.87 18.78
bore 5 18.78 18.77
bore 5 18.77 18.71
bore 5 18.71 18.58
bore 5 18.58 18.53
bore 5 18.53 18.48
bore 5 18.48 18.50
bore 5 18.50 18.39
bore 5 18.39 18.36
bore 5 18.36 18.27
bore 5 18.27 18.24
bore 5 18.24 18.17
bore 5 18.17 18.11
bore 5 18.11 18.08
bore 5 18.08 18.02
bore 5 18.02 18.00
bore 5 18.00 17.92
bore 5 17.92 17.89
bore 5 17.89 17.83
bore 5 17.83 17.79
bore 5 17.79 17.70
bore 5 17.70 17.60
bore 5 17.60 17.61
bore 5 17.61 17.57
bore 5 17.57 17.51
bore 5 17.51 17.42
bore 5 17.42 17.38
bore 5 17.38 17.28
bore 5 17.28 17.28
bore 5 17.28 17.20
bore 5 17.20 17.12
bore 5 17.12 17.04
bore 5 17.04 17.07
bore 5 17.07 17.03
bore 5 17.03 16.88
bore 5 16.88 16.90
bore 5 16.90 16.80
bore 5 16.80 16.72
bore 5 16.72 16.68
bore 5 16.68 16.68
bore 5 16.68 16.63
bore 5 16.63 16.49
bore 5 16.49 16.50
bore 5 16.50 16.38
bore 5 16.38 16.40
bore 5 16.40 16.30
bore 5 16.30 16.30
bore 5 16.30 16.26
bore 5 16.26 16.16
bore 5 16.16 16.15
bore 5 16.15 16.03
bore 5 16.03 15.95
bore 5 15.95 15.95
bore 5 15.95 15.84
bore 5 15.84 15.80
bore 5 15.80 15.76
bore 5 15.76 15.73
bore 5 15.73 15.63
bore 5 15.63 15.56
bore 5 15.56 15.59
bore 5 15.59 15.48
bore 5 15.48 15.55
bore 5 15.55 15.54
bore 5 15.54 15.49
bore 5 15.49 15.50
bore 5 15.50 15.50
bore 5 15.50 15.51
bore 5 15.51 15.51
bore 5 15.51 15.51
bore 5 15.51 15.51
bore 5 15.51 15.54
bore 5 15.54 15.50
bore 5 15.50 15.49
bore 5 15.49 15.52
bore 5 15.52 15.47
bore 5 15.47 15.48

hole 7.5
hole 8.5
hole 7
hole 8
hole 9.5
hole 6

note D4  xxx xxx
note E4  xxx xxo
note F#4 xxx xoo
note G4  xxx ooo
note A4  xxo ooo
note B4  xoo ooo
note C5  oxx ooo
note C#5 ooo ooo
note D5  oxx xxx
note E5  xxx xxo
note F#5 xxx xoo
note G5  xxx ooo
note A5  xxo ooo
note B5  xoo ooo
