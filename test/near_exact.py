#!/usr/bin/env python3
"""Compares --within with a slow model in long fixed-point numbers, at sizes too great for floats."""
import functools
import itertools
import math
import random
import re

from helpers import run

rng = random.Random(1)
FIXED_TURNS = {"no": [(1, 0)], "half": [(1, 0), (-1, 0)]}
FIXED_TURNS["quarter"] = FIXED_TURNS["half"] + [(0, 1), (0, -1)]


def readings(ring):
    return [way[start:] + way[:start] for way in (ring, ring[::-1]) for start in range(len(ring))]


def centered(polygon, side):
    """Measures from the average of the outer corners, times their number to keep it whole."""
    count = len(polygon[0])
    sum_x, sum_y = map(sum, zip(*polygon[0]))
    return [[(side * (x * count - sum_x), y * count - sum_y) for x, y in ring] for ring in polygon]


def direction(x, y, bits):
    """The cosine and the sine, each with `bits` binary places, and that number of places."""
    length = math.isqrt(x * x + y * y << 2 * bits)
    return (x << 2 * bits) // length, (y << 2 * bits) // length, bits


def farthest(ring, partner, cosine, sine, bits):
    """The greatest squared distance between paired corners, with twice as many places."""
    return max(
        (cosine * x - sine * y - (u << bits)) ** 2 + (sine * x + cosine * y - (v << bits)) ** 2
        for (x, y), (u, v) in zip(ring, partner)
    )


def fit_gaps(polygon, target, side, turns, within, bits):
    """The gap in hundredths of each fit that's no more than `within`. All holes are triangles."""
    (outline, *holes), (goal, *partners) = centered(polygon, side), centered(target, 1)
    gaps = []
    for reading in readings(outline):
        dot = sum(x * u + y * v for (x, y), (u, v) in zip(reading, goal))
        cross = sum(x * v - y * u for (x, y), (u, v) in zip(reading, goal))
        for x, y in FIXED_TURNS.get(turns, [(dot, cross)] if dot or cross else []):
            turn = direction(x, y, bits)
            outer = farthest(reading, goal, *turn)
            if outer > ((within + 1) * len(goal) << bits) ** 2:
                continue
            costs = [
                [min(farthest(way, partner, *turn) for way in readings(hole)) for hole in holes]
                for partner in partners
            ]
            worst = min(
                max([outer] + [row[at] for row, at in zip(costs, order)])
                for order in itertools.permutations(range(len(holes)))
            )
            noise = 1 << bits // 4
            gaps.append(-((noise - 100 * math.isqrt(worst)) // (len(goal) << bits)))
    return [gap for gap in gaps if gap <= 100 * within]


def expected_rows(polygons, turns, sides, within, bits):
    """Maps each line to its representative's line, and to its row if it's a near copy."""
    @functools.cache
    def gaps(line, target):
        pair = polygons[line - 1], polygons[target - 1]
        found = [(fit_gaps(*pair, side, turns, within, bits), side) for side in sides]
        return [(min(fits), side) for fits, side in found if fits]

    def symmetries(line):
        polygon = polygons[line - 1]
        return sum(fit_gaps(polygon, polygon, side, "any", 0, bits).count(0) for side in (1, -1))

    def is_exact(line, target):
        return any(gap == 0 for gap, _ in gaps(line, target))

    groups = {}
    for line in range(1, len(polygons) + 1):
        twins = (first for first in groups for other in groups[first] if is_exact(line, other))
        near = [(gap, first) for first in groups for gap, _ in gaps(line, first)]
        first = next(twins, min(near)[1] if near else line)
        groups.setdefault(first, []).append(line)

    ranked = [sorted(lines, key=lambda line: -symmetries(line)) for lines in groups.values()]

    rows = {}
    for lines, target in zip(groups.values(), kept_apart(ranked, gaps)):
        for line in lines:
            gap, side = gaps(line, target)[0]
            kind = "near copy" if side == 1 else "flipped near copy"
            row = None if is_exact(line, target) else (kind, f"{gap // 100}.{gap % 100:02}")
            rows[line] = (target, row)
    return rows


def kept_apart(ranked, is_near):
    """Settles clashes as README.md says. Each piece's lines are in order, best first."""
    def choices(at):
        return (to for to in ranked[at] if all(is_near(line, to) for line in ranked[at]))

    chosen = [next(choices(at)) for at in range(len(ranked))]

    def clashes(at, line):
        return [other for other, shown in enumerate(chosen) if other != at and is_near(line, shown)]

    def go_back(at):
        chosen[at] = min(ranked[at])
        while others := clashes(at, chosen[at]):
            go_back(others[0])

    for later in range(len(chosen)):
        if any(other < later for other in clashes(later, chosen[later])):
            go_back(later)

    def once_shown(at, line):
        in_the_way = clashes(at, line)
        if any(other < at for other in in_the_way):
            return None
        kept = {other: shown for other, shown in enumerate(chosen) if other not in in_the_way}
        kept[at] = line
        for other in in_the_way:
            clear = [to for to in choices(other) if not any(is_near(to, shown) for shown in kept.values())]
            if not clear:
                return None
            kept[other] = clear[0]
        return [kept[other] for other in sorted(kept)]

    before = None
    while chosen != before:
        before = chosen[:]
        for at in range(len(ranked)):
            chosen = next(filter(None, (once_shown(at, line) for line in choices(at))))
    return chosen


def printed_rows(polygons, options):
    result = run(polygons, options)
    rows = {line: (line, None) for line in result.representatives}
    for row in result.report.splitlines():
        if found := re.match(r"Piece \d+: line (\d+)", row):
            target = int(found[1])
        elif found := re.match(r"  line (\d+) +(?:(.*near copy) +off by up to (.*))?", row):
            assert int(found[1]) not in rows, row
            rows[int(found[1])] = (target, (found[2], found[3]) if found[2] else None)
    return rows


def plate(size, spread):
    """An outline of about `size`, with small holes in a cluster that's about `spread` away."""
    outline = rng.choice([
        [(0, 0), (1, 0), (1, 1), (0, 1)],
        [(0, 0), (2, 0), (2, 1), (0, 1)],
        [(0, 0), (2, 0), (1, 3)],
        [(0, 0), (3, 0), (3, 1), (1, 1), (1, 2), (0, 2)],
    ])
    places = [(spread + rng.randrange(5), rng.randrange(5)) for _ in range(rng.randrange(4))]
    holes = [[(x, y), (x + 30, y), (x, y + 30)] for x, y in places]
    return [[(x * size, y * size) for x, y in outline]] + holes


def rough_copy(polygon, bits):
    x, y = rng.choice([(1, 0), (0, 1), (-1, 0), (rng.randrange(1, 99), rng.randrange(99))])
    cosine, sine, _ = direction(x, y, bits)
    side, half = rng.choice([1, 1, -1]), 1 << bits - 1
    nudges = rng.choice([[0], [0, 0, 0, 0, 1, -2]])
    moved = [[(side * x + rng.choice(nudges), y) for x, y in ring] for ring in polygon]
    return [
        [(cosine * x - sine * y + half >> bits, sine * x + cosine * y + half >> bits) for x, y in ring]
        for ring in moved
    ]


def check(size, spread, has_holes):
    """Returns the model's rows for a few drawings of one plate and its rough copies."""
    bits = 8 * (size + spread).bit_length() + 128
    for turns, sides in itertools.product(["any", rng.choice(list(FIXED_TURNS))], [[1], [1, -1]]):
        polygons = [plate(size, spread)[: None if has_holes else 1]]
        while len(polygons) < 8:
            polygons.append(rough_copy(rng.choice(polygons), bits))
        if not has_holes:
            polygons.reverse()  # The plate comes after the copies that have lost its symmetries.
        within = rng.choice([1, 2, 3, 10 * (size + spread)])
        options = ["--within", str(within), "--turns", turns] + ["--flip"] * (len(sides) - 1)
        expected = expected_rows(polygons, turns, sides, within, bits)
        assert printed_rows(polygons, options) == expected, (options, polygons, expected)
        yield expected


# The program's floats change their unit at 2^256, and a float's range ends near 10^308.
SIZES = [100, 10**8, 10**13, 10**16, 10**20, 2**255, 2**256 - 1, 10**170, 10**320]
near_copies = 0
for size, spread in [(size, size // 3) for size in SIZES] + [(100, far) for far in SIZES[1:]]:
    for rows in check(size, spread, has_holes=True):
        near_copies += sum(row is not None for _, row in rows.values())

replaced = 0
for size in SIZES:
    for rows in check(size, 0, has_holes=False):
        replaced += len({target for line, (target, _) in rows.items() if line < target})

print(f"{near_copies} near copies and {replaced} later representatives agree with the model")
assert near_copies > 100 and replaced > 10
