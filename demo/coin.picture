# Capitals take seven of the twelve rings, which leaves the outer ones for the tail of the g.
color ffd040
over 6 0 160 70 112 "ROUND"
color 50e0ff
under 6 180 170 70 112 "we go"

color ff4060
circle -91 0 9
circle 91 0 9
color 2040c0
circle 0 0 52
