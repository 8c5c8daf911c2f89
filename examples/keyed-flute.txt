# A made-up keyed flute with fifty bore sections, twelve holes and thirty fingerings.
wall 3
mouth 17 11 4.5

bore 12.1 18.20 18.30
bore 12.1 18.30 18.41
bore 12.1 18.41 18.51
bore 12.1 18.51 18.60
bore 12.1 18.60 18.69
bore 12.1 18.69 18.77
bore 12.1 18.77 18.83
bore 12.1 18.83 18.89
bore 12.1 18.89 18.94
bore 12.1 18.94 18.97
bore 12.1 18.97 18.99
bore 12.1 18.99 19.00
bore 12.1 19.00 19.00
bore 12.1 19.00 19.00
bore 12.1 19.00 18.99
bore 12.1 18.99 18.99
bore 12.1 18.99 18.98
bore 12.1 18.98 18.98
bore 12.1 18.98 18.97
bore 12.1 18.97 18.96
bore 12.1 18.96 18.94
bore 12.1 18.94 18.93
bore 12.1 18.93 18.92
bore 12.1 18.92 18.90
bore 12.1 18.90 18.88
bore 12.1 18.88 18.86
bore 12.1 18.86 18.84
bore 12.1 18.84 18.82
bore 12.1 18.82 18.80
bore 12.1 18.80 18.78
bore 12.1 18.78 18.75
bore 12.1 18.75 18.72
bore 12.1 18.72 18.69
bore 12.1 18.69 18.66
bore 12.1 18.66 18.63
bore 12.1 18.63 18.60
bore 12.1 18.60 18.57
bore 12.1 18.57 18.53
bore 12.1 18.53 18.50
bore 12.1 18.50 18.46
bore 12.1 18.46 18.42
bore 12.1 18.42 18.38
bore 12.1 18.38 18.33
bore 12.1 18.33 18.29
bore 12.1 18.29 18.25
bore 12.1 18.25 18.20
bore 12.1 18.20 18.15
bore 12.1 18.15 18.10
bore 12.1 18.10 18.05
bore 12.1 18.05 18.00

hole 11
hole 11
hole 12
hole 12
hole 12
hole 13
hole 13
hole 13
hole 13
hole 14
hole 14
hole 14

note C4  xxxx xxxx xxxx
note C#4 xxxx xxxx xxxo
note D4  xxxx xxxx xxoo
note Eb4 xxxx xxxx xooo
note E4  xxxx xxxx oooo
note F4  xxxx xxxo oooo
note F#4 xxxx xxoo oooo
note G4  xxxx xooo oooo
note G#4 xxxx oooo oooo
note A4  xxxo oooo oooo
note Bb4 xxoo oooo oooo
note B4  xooo oooo oooo
note C5  oooo oooo oooo
note C#5 xxxx xxxx xxxo
note D5  xxxx xxxx xxoo
note Eb5 xxxx xxxx xooo
note E5  xxxx xxxx oooo
note F5  xxxx xxxo oooo
note F#5 xxxx xxoo oooo
note G5  xxxx xooo oooo
note G#5 xxxx oooo oooo
note A5  xxxo oooo oooo
note Bb5 xxoo oooo oooo
note B5  xooo oooo oooo
note C6  oooo oooo oooo
note C#6 xxxx xxoo oooo
note D6  xxxx xoxx xxoo
note Eb6 xxxx oxxx xooo
note E6  xxxo xxxx oooo
note F6  xxox xxxo oooo
