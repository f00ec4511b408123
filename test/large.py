#!/usr/bin/env python3
# Runs the most slots and the most lamps that a table can hold, a long picture and timings file,
# and the longest bent words.
import random
from outputs import read_preview, read_table
from program import run

random.seed(1)


def check(lamps, slots, shapes, turns):
    rig = f"""
        strip 0 0 {round(500 / lamps, 3)} {lamps}
        lamp-width 20
        slots {slots}
        speed 100 450
        channel-current 20
        current-limit {5 * lamps}
    """
    picture = "circle 0 0 600\n"
    for index in range(shapes):
        x, y = random.uniform(-500, 500), random.uniform(-500, 500)
        kinds = [f"circle {x} {y} 9", f"polygon {x} {y} {x + 9} {y} {x} {y + 9}", f"text 1 {x} {y} 9 Hi"]
        picture += f"color {random.randrange(1 << 24):06x}\n{kinds[index % 3]}\n"
    timings = " ".join(str(random.randrange(199_000, 201_000)) for _ in range(turns))

    assert f"lit in {turns - 1:,} of {turns:,} turns" in run(rig, picture, timings, "--size", "64")
    top, rows = read_table()
    assert len(rows) == slots and len(rows[0]) == 3 * lamps
    assert 4.9 * lamps * top < 20 * max(map(sum, rows)) <= 5 * lamps * top
    assert read_preview()(40, 40) != "000000"


check(lamps=64, slots=65_535, shapes=30, turns=10)
check(lamps=65_535, slots=16, shapes=30, turns=10)
check(lamps=512, slots=2048, shapes=50_000, turns=20_000)


def check_words(lamps, slots, pen, words, lines):
    rig = f"strip 0 1000 {round(1500 / lamps, 3)} {lamps}\nlamp-width 0.01\nslots {slots}\nspeed 100 450\n"
    rig += "channel-current 1\ncurrent-limit 1000000"
    picture = f'under {pen} -360 360 0 100000 "{words}"\n' * lines
    summary = run(rig, picture, "200000", "--size", "64").splitlines()
    assert len(summary) == 3 + lines and summary[-1].startswith(f"words:   line {lines} is on")
    assert all(map(any, list(zip(*read_table()[1]))[::3]))


# An 8 has more strokes than any other glyph, and takes six columns.
check_words(lamps=64, slots=65_535, pen=0.02, words="8" * 10_000, lines=1)
check_words(lamps=65_535, slots=64, pen=20, words="8" * 10, lines=1)
check_words(lamps=16, slots=65_535, pen=20, words="8", lines=20_000)


def check_dead(lamps, slots):
    """All but the innermost lamp are dead, and each is named twice."""
    rig = f"dead {' '.join(map(str, range(2, lamps + 1)))}\n" * 2
    rig += f"strip 0 1 1 {lamps}\nlamp-width 1\nslots {slots}\nspeed 100 450\nchannel-current 1\ncurrent-limit 3"
    summary = run(rig, "circle 0 0 99999", "200000", "--size", "64")
    assert f"of {lamps:,} lamps ({lamps - 1:,} dead), in" in summary
    assert read_table()[1] == [b"\xff" * 3 + bytes(3 * (lamps - 1))] * slots


check_dead(lamps=65_535, slots=16)
check_dead(lamps=64, slots=65_535)
