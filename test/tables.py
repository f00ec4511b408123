#!/usr/bin/env python3
# Checks the written tables of drawn rigs against the rules, using only the numbers in the rig file.
# Lengths, angles and currents are in thousandths of the file's units.
import random
from fractions import Fraction
from outputs import read_table, read_turn_limits, run

random.seed(1)
minute = 60_000_000


def show(thousandths):
    return f"{thousandths / 1000:.3f}"


def run_rig(lamps, slots, bits, picture, width=2000, speeds=(100, 450), supply=(1, 0, 10**9)):
    rig = [f"arm {show(angle)} {show(radius)}" for angle, radius in lamps]
    rig += [f"slots {slots}", f"bits {bits}", f"lamp-width {show(width)}", "speed %d %d" % speeds]
    rig += [f"turns {random.choice(['clockwise', 'counterclockwise'])}"]
    names = ["channel-current", "idle-current", "current-limit"]
    rig += [f"{name} {show(current)}" for name, current in zip(names, supply)]
    summary = run("\n".join(rig), picture, "200000", "--size", "1")
    return (*read_table(), summary)


def draw_picture():
    picture = ""
    for _ in range(8):
        x, y, z = (round(random.uniform(-30, 30), 3) for _ in range(3))
        kinds = [f"circle {x} {y} 19", f"polygon {x} {y} {y} {z} {z} {x}", f"text 3 {x} {y} 25 R4"]
        picture += f"color {random.randrange(1 << 24):06x}\n{random.choice(kinds)}\n"
    return picture


def check_opposite_arms(slots):
    arm = [(random.randint(-180_000, 180_000), random.randint(0, 40_000)) for _ in range(3)]
    lamps = arm + [(angle + 180_000, radius) for angle, radius in arm]
    _, rows, _ = run_rig(lamps, slots, random.randint(1, 8), "circle 0 0 99\n" + draw_picture())
    columns = list(zip(*rows))
    assert any(map(any, columns))
    for one, other in zip(columns[:9], columns[9:]):
        assert one == other[slots // 2 :] + other[: slots // 2], (lamps, slots)


def check_current():
    lamps = [(random.randint(0, 360_000), random.randint(0, 40_000)) for _ in range(7)]
    channel, idle = random.randint(1000, 60_000), random.randint(0, 2000)
    limit = 7 * idle + random.randint(0, 2 * channel)
    picture = "circle 0 0 99" if random.random() < 0.5 else draw_picture()
    bits, supply = random.randint(1, 8), (channel, idle, limit)
    top, rows, summary = run_rig(lamps, random.randint(1, 300), bits, picture, supply=supply)
    heaviest = 7 * idle + Fraction(channel * max(map(sum, rows)), top)
    reported = 1000 * Fraction(summary.split("at most ")[1].split()[0])
    assert heaviest <= reported <= limit and reported < heaviest + 1, (supply, summary)


def check_header(slowest, fastest):
    run_rig([(0, 1000)], 1, 8, "", speeds=(slowest, fastest))
    shortest, longest = read_turn_limits()
    for turn in [shortest - 1, shortest, longest, longest + 1]:
        assert (shortest <= turn <= longest) == (slowest <= Fraction(minute, turn) <= fastest)


def check_even_brightness():
    """The lamps touch or are apart, so each ring lights just what its width sweeps."""
    width, slots, bits = 2 * random.randint(1, 2000), random.randint(500, 999), random.randint(1, 8)
    radii = [random.choice([0, width // 3, 5 * width])]
    for _ in range(random.randint(1, 9)):
        radii.append(radii[-1] + random.choice([0, width, width, 3 * width + 1]))
    random.shuffle(radii)
    lamps = [(random.randint(0, 360_000), radius) for radius in radii]
    top, rows, _ = run_rig(lamps, slots, bits, "color ffbc00\ncircle 0 0 999", width)

    def area(radius):
        return ((radius + width / 2) ** 2 - max(radius - width / 2, 0) ** 2) / radii.count(radius)

    for at, column in enumerate(zip(*rows)):
        light = [1, 0.502886, 0][at % 3] * area(radii[at // 3]) / max(map(area, radii))

        # Dithering leaves a turn within one level, and light is kept in 32,768ths.
        assert abs(sum(column) - light * top * slots) <= 1 + 2 * top * slots / 32_768, (width, radii)


for slots in [2, 65_534] + [2 * random.randint(1, 1000) for _ in range(30)]:
    check_opposite_arms(slots)
for speeds in [(1, 1), (1, 1_000_000), (999_999, 1_000_000), (600, 1800)]:
    check_header(*speeds)
for _ in range(40):
    check_header(random.randint(1, 999), random.randint(1001, 99_999))
    check_current()
    check_even_brightness()
