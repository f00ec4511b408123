#!/usr/bin/env python3
# Checks bent words on drawn rigs against a plain model, which finds each stroke's edges by search.
import math, random, subprocess
from collections import Counter
from fractions import Fraction
from itertools import combinations
from dead_lamps import dead_lines
from outputs import read_table
from program import run

random.seed(1)

# A few of the font's glyphs, as paths of columns and rows.
font = {
    " ": [],
    "!": [[(0, 6), (0, 3)], [(0, 0)]],
    ",": [[(1, 1), (1, 0), (0, -1)]],
    "A": [[(0, 0), (0, 4), (2, 6), (4, 4), (4, 0)], [(0, 2), (4, 2)]],
    "Z": [[(0, 6), (4, 6), (0, 0), (4, 0)]],
    "j": [[(2, 4), (2, -1), (1, -2), (0, -2)], [(2, 6)]],
    "~": [[(0, 3), (1, 4), (3, 2), (4, 3)]],
}


def lay_out(rings, lamp_width, slots, side, pen, room, inner, outer, words):
    """Returns why the words are refused, or else their rings, their length and their flat strokes."""
    first, last = (rings.index(min(rings, key=lambda r: (abs(r - x), -r))) for x in (inner, outer))
    if inner > outer:
        return "swap them"
    if last - first + 1 < 7:
        return "capitals need 7 rings"
    way, baseline = (1, first) if side == "over" else (-1, last)

    def ring_of(row):
        return baseline + way * math.floor(Fraction(row * (last - first), 6) + Fraction(1, 2))

    for low, high in combinations([rings[ring_of(row)] for row in range(7)], 2):
        if abs(high - low) < Fraction(lamp_width, 4):
            return "too close for two rows"

    inner, outer = float(rings[first]), float(rings[last])
    middle, column = (inner + outer) / 2, (outer - inner) / 6
    widths = [max((x for path in font[c] for x, _ in path), default=2) for c in words]
    columns = sum(widths) + 2 * len(words)
    column = min(column, (math.radians(room) * middle - len(words) * pen) / columns)
    if column / middle < math.tau / slots:
        return "less than a slot apart"

    length, gap = columns * column + len(words) * pen, 2 * column + pen
    left, strokes = -(length - gap) / 2, []
    for character, width in zip(words, widths):
        for path in font[character]:
            points = []
            for x, row in path:
                ring = ring_of(row)
                if not 0 <= ring < len(rings):
                    return f"no ring for the tail of '{character}'"
                points.append((way * (left + x * column), float(rings[ring])))
            strokes += zip(points, points[1:] or points)
        left += width * column + gap
    return inner, outer, length, strokes


def cut(stroke, pen, y):
    """Returns the two ends of what the pen covers on a level line, if anything."""
    (x0, y0), (x1, y1) = stroke

    def is_inside(x):
        dx, dy = x1 - x0, y1 - y0
        t = min(max(((x - x0) * dx + (y - y0) * dy) / (dx * dx + dy * dy or 1), 0), 1)
        return math.hypot(x0 + t * dx - x, y0 + t * dy - y) < pen / 2

    def edge(inside, outside):
        for _ in range(50):
            x = (inside + outside) / 2
            inside, outside = (x, outside) if is_inside(x) else (inside, x)
        return inside

    nearest = x0 + (x1 - x0) * min(max((y - y0) / (y1 - y0 or 1), 0), 1)
    if is_inside(nearest):
        return edge(nearest, min(x0, x1) - pen), edge(nearest, max(x0, x1) + pen)


def check(dead_count=0, lamp_width=2):
    rings = [Fraction(random.choice([0, 3, 40]))]
    for _ in range(random.randint(5, 40)):
        rings.append(rings[-1] + Fraction(random.choice(["2", "2.5", "7", "16.7"])))
    lamps = [(random.randint(0, 360_000) / 1000, ring) for ring in rings + random.sample(rings, 3)]
    random.shuffle(lamps)
    slots, way = random.randint(60, 700), random.choice([1, -1])
    dead = random.sample(range(len(lamps)), dead_count)
    working = [radius for at, (_, radius) in enumerate(lamps) if at not in dead]
    rings = sorted(set(working))
    rig = [f"arm {angle} {float(radius)}" for angle, radius in lamps] + dead_lines(dead)
    rig += [f"slots {slots}", f"lamp-width {lamp_width}", "speed 100 450", "channel-current 1"]
    rig += ["current-limit 99", f"turns {'counter' * (way < 0)}clockwise"]

    side, pen = random.choice(["over", "under"]), random.choice([0.3, 3.1, 9.7, 23.3])
    center = random.choice([0, -360, random.randint(-360_000, 360_000) / 1000])
    room = random.choice([360, random.randint(1, 3600) / 10])
    inner, outer = (Fraction(round(rings[-1] * random.uniform(*x) * 2), 2) for x in [(0, 0.5), (0.4, 1.1)])
    words = "".join(random.choices(list(font), k=random.randint(1, 9)))
    picture = f'{side} {pen} {center} {room} {float(inner)} {float(outer)} "{words}"'

    laid_out = lay_out(rings, lamp_width, slots, side, pen, room, inner, outer, words)
    try:
        summary = run("\n".join(rig), picture, "200000", "--size", "1")
    except subprocess.CalledProcessError as refusal:
        assert isinstance(laid_out, str) and refusal.returncode == 1, (rig, picture, refusal.stderr)
        assert "picture:1: " in refusal.stderr and laid_out in refusal.stderr, (rig, picture)
        return laid_out.split(" '")[0]

    assert not isinstance(laid_out, str), (rig, picture, laid_out)
    inner, outer, length, strokes = laid_out
    per_millimeter = math.degrees(2 / (inner + outer))
    line = f"from {inner:g} to {outer:g} mm, and takes {length * per_millimeter:.1f} degrees\n"
    assert summary.endswith(f"words:   line 1 is on the rings {line}"), (rig, picture, summary)

    # The levels below are those of lamps that don't overlap.
    if lamp_width > 2:
        return "set on wide lamps"

    def area(radius):
        return ((radius + 1) ** 2 - max(radius - 1, 0) ** 2) / working.count(radius)

    top, rows = read_table()
    largest = max(map(area, rings))
    for at, (angle, radius) in enumerate(lamps):
        if at in dead:
            assert not any(any(row[3 * at : 3 * at + 3]) for row in rows), (rig, picture)
            continue

        covered, done = [0] * slots, -math.inf
        for start, end in sorted(filter(None, (cut(stroke, pen, float(radius)) for stroke in strokes))):
            start, done = max(start, done), max(end, done)
            assert -room / 2 < start * per_millimeter <= done * per_millimeter < room / 2
            travel = (way * (center + x * per_millimeter - angle) / 360 * slots for x in (start, done))
            low, high = sorted(travel)
            for slot in range(math.floor(low), math.ceil(high)):
                covered[slot % slots] += min(high, slot + 1) - max(low, slot)

        # Dithering leaves each slot within a level, and light is kept in 32,768ths.
        full = top * float(area(radius) / largest)
        for row, part in zip(rows, covered):
            assert abs(row[3 * at] - part * full) < 1.02 and (part or not row[3 * at]), (rig, picture)
    return "narrowed" if math.isclose(length * per_millimeter, room) else "set"


outcomes = Counter(check() for _ in range(800))
assert len(outcomes) == 6 and min(outcomes["set"], outcomes["narrowed"]) > 50, outcomes
outcomes = Counter(check(dead_count=random.randint(1, 4)) for _ in range(200))
assert min(outcomes["set"], outcomes["narrowed"]) > 10, outcomes
outcomes = Counter(check(random.randint(0, 2), random.choice([8, 9, 10, 18, 28, 29])) for _ in range(300))
assert min(outcomes["set on wide lamps"], outcomes["too close for two rows"]) > 30, outcomes
