#!/usr/bin/env python3
# Checks the demos' tables and previews.
from pathlib import Path
from outputs import read_preview, read_table
from program import run

demo = Path(__file__).resolve().parent.parent / "demo"
rig, picture, timings = (
    (demo / name).read_text() for name in ["fan.rig", "night.picture", "wander.timings"]
)

assert "lit in 90 of 120 turns" in run(rig, picture, timings, "--frames", "6", "--size", "500")
pixel = read_preview()

# The first frame is too slow, and the fifth is steady. A pixel is very nearly a millimeter.
assert all(pixel(x, y) == "000000" for x in range(90, 410) for y in range(90, 410))
for (x, y), color in {(-45, 150): "fff2c0", (100, -200): "30a060", (-110, -120): "5060a0"}.items():
    shown = bytes.fromhex(pixel(750 + x, 750 - y))
    assert all(abs(a - b) <= 1 for a, b in zip(shown, bytes.fromhex(color))), (x, y, shown.hex())

# At every depth, a tight limit is kept to and nearly all used. The currents are in microamps.
for bits in range(1, 9):
    tight = rig.replace("bits 8", f"bits {bits}").replace("current-limit 2000", "current-limit 500")
    run(tight, picture, timings, "--size", "16")
    top, slots = read_table()
    heaviest = 96 * 700 * top + 20_000 * max(map(sum, slots))
    assert 450_000 * top < heaviest <= 500_000 * top, (bits, heaviest / top)
