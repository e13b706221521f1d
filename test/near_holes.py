#!/usr/bin/env python3
"""Runs --within on sheets with very many holes."""
import math
import random

from helpers import cut, run, run_in_time

rng = random.Random(1)


def box(x, y, width, height):
    corners = [(x, y), (x + width, y), (x + width, y + height), (x, y + height)]
    return [complex(*corner) for corner in corners]


def check_sheet(copies, seconds):
    sheet = [box(0, 0, 100_200, 200_200)]
    sheet += [box(200 + 500 * i, 200 + 500 * j, 300, 300) for i in range(200) for j in range(400)]
    drawing = (cut(sheet, angle=copy / 2) for copy in range(copies))
    result = run_in_time(f"80,000 holes in each of {copies}", drawing, ["--within", "2"], seconds)
    assert result.quantities == [copies]


COUNT = 50_000

# Each gives the place of a hole, in steps.
LAYOUTS = {
    "a row": lambda at: (at, 0),
    "a column": lambda at: (0, at),
    "a cross": lambda at: (at, COUNT // 2) if at % 2 else (COUNT // 2, at),
    "a circle": lambda at: [COUNT / 2 * (1 + wave(math.tau * at / COUNT)) for wave in (math.cos, math.sin)],
    "a cluster with one far away": lambda at: divmod(at, 200) if at else (COUNT, COUNT),
    "a scatter": lambda at: (rng.uniform(0, COUNT), rng.uniform(0, COUNT)),
}


def check_layout(name, place):
    """Wherever the holes are, --within should only take a few times as long as the exact list."""
    sheet = [box(-50, -50, 20 * COUNT + 100, 20 * COUNT + 200)]
    sheet += [box(20 * x, 20 * y, 10, 10) for x, y in map(place, range(COUNT))]
    drawing = [cut(sheet), cut(sheet, angle=rng.uniform(0, math.tau))]
    exact, near = run(drawing, []), run(drawing, ["--within", "3", "--flip"])
    print(f"{COUNT} holes in {name}: {near.seconds:.2f} s, or {exact.seconds:.2f} s without --within")
    assert near.quantities == [2] and near.seconds < 8 * exact.seconds, name


for layout in LAYOUTS.items():
    check_layout(*layout)

# One sheet should take no more than about three seconds, and six about twenty. These limits leave
# room for a busy machine.
check_sheet(1, seconds=4)
check_sheet(6, seconds=30)
