#!/usr/bin/env python3
# Checks the written tables of drawn rigs against the rules, using only the numbers in the rig file.
# Lengths, angles and currents are in thousandths of the file's units.
import random
from fractions import Fraction
from dead_lamps import dead_lines, draw_dead
from outputs import read_table, read_turn_limits
from program import run

random.seed(1)
minute = 60_000_000


def show(thousandths):
    return f"{thousandths / 1000:.3f}"


def run_rig(lamps, slots, bits, picture, width=2000, speeds=(100, 450), supply=(1, 0, 10**9), dead=()):
    rig = [f"arm {show(angle)} {show(radius)}" for angle, radius in lamps] + dead_lines(dead)
    rig += [f"slots {slots}", f"bits {bits}", f"lamp-width {show(width)}", "speed %d %d" % speeds]
    rig += [f"turns {random.choice(['clockwise', 'counterclockwise'])}"]
    names = ["channel-current", "idle-current", "current-limit"]
    rig += [f"{name} {show(current)}" for name, current in zip(names, supply)]
    summary = run("\n".join(rig), picture, "200000", "--size", "1")
    top, rows = read_table()
    assert len(rows[0]) == 3 * len(lamps)
    assert not any(any(row[3 * at : 3 * at + 3]) for row in rows for at in dead), rig
    return top, rows, summary


def draw_picture():
    picture = ""
    for _ in range(8):
        x, y, z = (round(random.uniform(-30, 30), 3) for _ in range(3))
        kinds = [f"circle {x} {y} 19", f"polygon {x} {y} {y} {z} {z} {x}", f"text 3 {x} {y} 25 R4"]
        picture += f"color {random.randrange(1 << 24):06x}\n{random.choice(kinds)}\n"
    return picture


def check_opposite_arms(slots, with_dead=False):
    arm = [(random.randint(-180_000, 180_000), random.randint(0, 40_000)) for _ in range(3)]
    lamps = arm + [(angle + 180_000, radius) for angle, radius in arm]
    dead = draw_dead(6) if with_dead else []
    _, rows, _ = run_rig(lamps, slots, random.randint(1, 8), "circle 0 0 99\n" + draw_picture(), dead=dead)
    columns = list(zip(*rows))
    assert any(map(any, columns))
    for at, (one, other) in enumerate(zip(columns[:9], columns[9:])):
        if at // 3 not in dead and at // 3 + 3 not in dead:
            assert one == other[slots // 2 :] + other[: slots // 2], (lamps, slots)


def check_current(with_dead=False):
    lamps = [(random.randint(0, 360_000), random.randint(0, 40_000)) for _ in range(7)]
    channel, idle = random.randint(1000, 60_000), random.randint(0, 2000)
    limit = 7 * idle + random.randint(0, 2 * channel)
    picture = "circle 0 0 99" if random.random() < 0.5 else draw_picture()
    bits, supply = random.randint(1, 8), (channel, idle, limit)
    dead = draw_dead(7) if with_dead else []
    top, rows, summary = run_rig(lamps, random.randint(1, 300), bits, picture, supply=supply, dead=dead)
    heaviest = 7 * idle + Fraction(channel * max(map(sum, rows)), top)
    reported = 1000 * Fraction(summary.split("at most ")[1].split()[0])
    assert heaviest <= reported <= limit and reported < heaviest + 1, (supply, summary)


def check_header(slowest, fastest):
    run_rig([(0, 1000)], 1, 8, "", speeds=(slowest, fastest))
    shortest, longest = read_turn_limits()
    for turn in [shortest - 1, shortest, longest, longest + 1]:
        assert (shortest <= turn <= longest) == (slowest <= Fraction(minute, turn) <= fastest)


def check_even_brightness(with_dead=False):
    """The lamps touch or are apart, so each ring lights just what its width sweeps."""
    width, slots, bits = 2 * random.randint(1, 2000), random.randint(500, 999), random.randint(1, 8)
    radii = [random.choice([0, width // 3, 5 * width])]
    for _ in range(random.randint(1, 9)):
        radii.append(radii[-1] + random.choice([0, width, width, 3 * width + 1]))
    random.shuffle(radii)
    lamps = [(random.randint(0, 360_000), radius) for radius in radii]
    dead = draw_dead(len(lamps)) if with_dead else []
    working = [radius for at, radius in enumerate(radii) if at not in dead]
    top, rows, _ = run_rig(lamps, slots, bits, "color ffbc00\ncircle 0 0 999", width, dead=dead)

    def area(radius):
        return ((radius + width / 2) ** 2 - max(radius - width / 2, 0) ** 2) / working.count(radius)

    for at, column in enumerate(zip(*rows)):
        share = 0 if at // 3 in dead else area(radii[at // 3]) / max(map(area, working))
        light = [1, 0.502886, 0][at % 3] * share

        # Dithering leaves a turn within one level, and light is kept in 32,768ths.
        assert abs(sum(column) - light * top * slots) <= 1 + 2 * top * slots / 32_768, (width, radii)


for slots in [2, 65_534] + [2 * random.randint(1, 1000) for _ in range(30)]:
    check_opposite_arms(slots)
for speeds in [(1, 1), (1, 1_000_000), (999_999, 1_000_000), (600, 1800)]:
    check_header(*speeds)
for _ in range(40):
    check_header(random.randint(1, 999), random.randint(1001, 99_999))
    check_current()
    check_even_brightness()
for _ in range(40):
    check_opposite_arms(2 * random.randint(1, 1000), with_dead=True)
    check_current(with_dead=True)
    check_even_brightness(with_dead=True)
