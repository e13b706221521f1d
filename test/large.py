#!/usr/bin/env python3
"""Runs the built program on large drawings, and applies each formula that it prints."""
import math
import random
import re
from fractions import Fraction

from helpers import run

rng = random.Random(1)

# Turns that keep a length of 65, and one that also scales it by an irrational amount.
TURNS = [(65, 0), (0, 65), (-65, 0), (39, 52), (-25, 60), (16, -63)]
SCALINGS = TURNS + [(1, 1), (7, 0), (2, -1)]


def plate(number, teeth, holes, unit=1):
    """A plate with a jagged top and no symmetry. Each number gives a different piece."""
    outline = [(4 * x, 50 + 20 * (x % 2) + rng.randrange(9)) for x in range(teeth)]
    outline += [(4 * teeth + 7, -10 - number), (-5, -3)]
    rings = [outline] + [[(4 * x, 5), (4 * x + 2, 5), (4 * x, 6 + x % 7)] for x in range(holes)]
    return [[(x * unit + (x == -5), y * unit) for x, y in ring] for ring in rings]


def placed(polygon, factors, may_flip):
    """A moved copy, drawn from other corners, in either direction."""
    cosine, sine = rng.choice(factors)
    side = rng.choice([1, -1]) if may_flip else 1
    dx, dy = rng.randrange(-10**6, 10**6), rng.randrange(-10**6, 10**6)
    rings = []
    for ring in polygon:
        start = rng.randrange(len(ring))
        ring = (ring[start:] + ring[:start])[::rng.choice([1, -1])]
        rings.append([
            (cosine * side * x - sine * y + dx, sine * side * x + cosine * y + dy) for x, y in ring
        ])
    return rings[:1] + rng.sample(rings[1:], len(rings) - 1)


def coordinate(text):
    """Turns one side of a formula, such as (3x - y + 1)/5, into a function."""
    top, _, divisor = text.partition("/")
    terms = {"x": 0, "y": 0, "": 0}
    for sign, digits, variable in re.findall(r"(-?)(?=\w)(\d*)([xy]?)", top.replace(" ", "")):
        terms[variable] = int(sign + (digits or "1"))
    return lambda x, y: Fraction(terms["x"] * x + terms["y"] * y + terms[""], int(divisor or 1))


def edges(ring):
    return frozenset(frozenset(pair) for pair in zip(ring, ring[1:] + ring[:1]))


def drawn_lines(polygon):
    return edges(polygon[0]), {edges(hole) for hole in polygon[1:]}


def check(title, polygons, options, quantities, warned=()):
    """Writes each ring with its first point again at the end. Returns the seconds that it took."""
    result = run(([ring + ring[:1] for ring in polygon] for polygon in polygons), options)
    print(f"{title}: {result.seconds:.2f} s")

    assert result.warnings == [
        f"match-shapes: warning: line {line}: a hole reaches outside its outline" for line in warned
    ], title
    assert result.quantities == quantities, title
    listed = list(result.representatives)
    for row in result.report.splitlines():
        if found := re.match(r"Piece \d+: line (\d+)", row):
            target = drawn_lines(polygons[int(found[1]) - 1])
        elif found := re.match(r"  line (\d+) .* -> \((.*), (.*)\)$", row):
            listed.append(int(found[1]))
            new_x, new_y = coordinate(found[2]), coordinate(found[3])
            moved = [[(new_x(*p), new_y(*p)) for p in ring] for ring in polygons[listed[-1] - 1]]
            assert drawn_lines(moved) == target, row
    assert sorted(listed) == list(range(1, len(polygons) + 1)), title
    return result.seconds


def drawing(pieces, copies, factors, may_flip):
    polygons = [placed(piece, factors, may_flip) for piece in pieces for _ in range(copies)]
    rng.shuffle(polygons)
    return polygons


forty = [plate(number, 10 + number, number % 5) for number in range(40)]
check("600 outlines", drawing(forty, 15, TURNS, False), [], [15] * 40)
check("600 scaled outlines", drawing(forty, 15, SCALINGS, True), ["--flip", "--scale"], [15] * 40)

huge = [plate(number, 10, 2, unit=10**60) for number in range(10)]
check("60-digit coordinates", drawing(huge, 10, SCALINGS, True), ["--flip", "--scale"], [10] * 10)

# These two would take far too long if corners, holes or pieces were compared in pairs.
check("one long outline", drawing([plate(0, 30_000, 10_000)], 2, TURNS, True), ["--flip"], [2])
triangles = [[[(0, 0), (4 * size, 0), (0, 3 * size)]] for size in range(1, 50_001)]
check("50,000 sizes of one shape", triangles, [], [1] * 50_000)


def square(x, y):
    return [(x, y), (x + 10, y), (x + 10, y + 10), (x, y + 10)]


def on_circle(radius, count):
    angles = (2 * math.pi * step / count for step in range(count))
    return [(round(radius * math.cos(angle)), round(radius * math.sin(angle))) for angle in angles]


def check_holes(title, polygon, stray_hole):
    """Runs a plate without its stray hole and with it. Each run has about two seconds."""
    seconds = check(title, [polygon], [], [1])
    seconds += check(f"{title} and a stray one", [polygon + [stray_hole]], [], [1], warned=[1])
    assert seconds < 5, title


# These would take far too long if each corner of a hole were tried against most of the edges.
disc = [on_circle(10**7, 5000)]
disc += [square(*at) for ring in range(10) for at in on_circle(10**6 * (ring + 1) - 20, 2000)]
check_holes("a round plate with 20,000 holes", disc, square(10**7 - 10, 0))

teeth = range(0, 50_000, 40)
comb = [[at for x in teeth for at in [(x, 0), (x, 50_000), (x + 20, 50_000), (x + 20, 0)]]]
comb[0] += [(50_000, -50), (-9, -50)]
comb += [square(x + 5, y) for x in teeth for y in range(0, 48_000, 3000)] + [square(411, 999)]
*comb, between_teeth = [[(x - y, x + y) for x, y in ring] for ring in comb]
check_holes("a slanting comb with 20,000 holes", comb, between_teeth)
