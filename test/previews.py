#!/usr/bin/env python3
# Checks the previews of drawn rigs against what their lamps would show, playing the written table
# at a steady speed. Each lamp spreads its light evenly over all that its width sweeps.
import math, random
from dead_lamps import dead_lines, draw_dead
from outputs import read_preview, read_table
from program import run

random.seed(1)
size = 301


def to_srgb(light):
    return 255 * min(12.92 * light if light <= 0.0031308 else 1.055 * light ** (1 / 2.4) - 0.055, 1)


def draw_lamps(width):
    """The last lamp is apart from the rest, so it has the most to light and says what white is."""
    radii = [random.choice([0, width / 4, 2 * width])]
    for _ in range(random.randint(1, 7)):
        radii.append(radii[-1] + width * random.choice([0, 0.01, 0.3, 0.5, 0.7, 1, 1.5]))
    return [(random.randrange(360), round(radius, 3)) for radius in radii + [radii[-1] + 2 * width]]


def draw_picture(reach):
    picture = ""
    for radius in [9 * reach] + [reach / 2] * 4:
        x, y = (random.uniform(-reach, reach) for _ in range(2))
        picture += f"color {random.randrange(1 << 24):06x}\ncircle {x} {y} {radius}\n"
    return picture


def check(with_dead=False):
    width, slots, way = random.randint(1, 9), random.randint(1, 12), random.choice([1, -1])
    lamps, dead = draw_lamps(width), []
    brightest = len(lamps) - 1
    if with_dead:
        # The lamp that says what white is still works, and there's a dead one beyond it.
        dead = draw_dead(brightest) + [len(lamps)]
        lamps.append((0, round(lamps[-1][1] + 1.5 * width, 3)))
    swept = [(max(radius - width / 2, 0), radius + width / 2) for _, radius in lamps]
    areas, rim = [outer**2 - inner**2 for inner, outer in swept], swept[-1][1]
    rig = [f"arm {angle} {radius}" for angle, radius in lamps] + dead_lines(dead)
    rig += [f"slots {slots}", f"bits {random.randint(4, 8)}", f"lamp-width {width}", "speed 100 450"]
    rig += ["channel-current 1", "current-limit 99", f"turns {'counter' * (way < 0)}clockwise"]
    run("\n".join(rig), draw_picture(rim), "200000 200000", "--frames", "2", "--size", str(size))
    (top, rows), pixel, pixel_width = read_table(), read_preview(), 2 * 1.04 * rim / size

    def light_at(radius, bearing):
        """Returns none for a place that's within a pixel of the edge of a lamp or of a slot."""
        light = [0, 0, 0]
        for at, (inner, outer) in enumerate(swept):
            if min(abs(radius - inner), abs(radius - outer)) < pixel_width:
                return None
            if inner < radius < outer:
                slot = way * (bearing - lamps[at][0]) % 360 / 360 * slots
                if abs(slot - round(slot)) / slots * math.tau * radius < pixel_width:
                    return None
                for channel, level in enumerate(rows[int(slot)][3 * at : 3 * at + 3]):
                    light[channel] += level / top * areas[brightest] / areas[at]
        return light

    compared = 0
    for _ in range(500):
        x, y = (random.randint(-(size // 2), size // 2) for _ in range(2))
        radius = math.hypot(x, y) * pixel_width
        if radius < rim and (light := light_at(radius, math.degrees(math.atan2(x, y)))):
            shown = bytes.fromhex(pixel(size + size // 2 + x, size // 2 - y))
            assert all(abs(a - to_srgb(b)) < 0.51 for a, b in zip(shown, light)), (rig, x, y)
            compared += 1
    assert compared > 200


for _ in range(60):
    check()
for _ in range(20):
    check(with_dead=True)
