# The sky, and a crescent made by painting the sky over part of the moon.
color 101c50
circle 0 0 240
color fff2c0
circle 0 150 58
color 101c50
circle 26 164 50

color ffd040
polygon -125 165  -110 118  -150 147  -100 147  -140 118
polygon 130 140  141 106  112 127  148 127  119 106
circle -190 80 5
circle 190 60 5
circle 85 195 4
circle -70 200 4

color 5060a0
polygon -240 -170  -110 -85  -40 -140  50 -75  240 -190  0 -330
color e8f0ff
polygon 50 -75  85 -96  60 -94  47 -107  36 -95  18 -98
color 207850
circle -110 -400 245
color 30a060
circle 130 -420 260

color ffffff
text 10  0 40  64 "SPIN"
color 50e0ff
text 5  0 -36  32 "round & round"
