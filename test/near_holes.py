#!/usr/bin/env python3
"""Runs --within on sheets with very many holes."""
import cmath
import math
import os
import random
import re
import subprocess

rng = random.Random(1)


def cut(boxes, angle):
    """A turned and rounded copy. A box is a corner, a width and a height, and the first is the sheet."""
    turn = cmath.rect(1, angle)
    rings = []
    for x, y, width, height in boxes:
        corners = [(x, y), (x + width, y), (x + width, y + height), (x, y + height)]
        points = (complex(*corner) * turn for corner in corners)
        rings.append(", ".join(f"{round(point.real)} {round(point.imag)}" for point in points))
    return "POLYGON ((" + "), (".join(rings) + "))\n"


def timed_quantities(text, options):
    started = os.times().children_user
    report = subprocess.run(
        [os.environ["PROGRAM"], *options], input=text, capture_output=True, text=True, check=True
    ).stdout
    quantities = re.findall(r"^ *\d+ +(\d+)(?: +\d+)?  line", report, re.MULTILINE)
    return os.times().children_user - started, list(map(int, quantities))


def check_sheet(copies, seconds):
    boxes = [(0, 0, 100_200, 200_200)]
    boxes += [(200 + 500 * i, 200 + 500 * j, 300, 300) for i in range(200) for j in range(400)]
    text = "".join(cut(boxes, copy / 2) for copy in range(copies))
    took, quantities = timed_quantities(text, ["--within", "2"])
    print(f"80,000 holes in each of {copies}: {took:.2f} s")
    assert quantities == [copies] and took < seconds


COUNT = 50_000

# Each gives the place of a hole, in steps.
LAYOUTS = {
    "a row": lambda at: (at, 0),
    "a column": lambda at: (0, at),
    "a cross": lambda at: (at, COUNT // 2) if at % 2 else (COUNT // 2, at),
    "a circle": lambda at: [COUNT / 2 * (1 + wave(math.tau * at / COUNT)) for wave in (math.cos, math.sin)],
    "a cluster with one far away": lambda at: divmod(at, 200) if at else (COUNT, COUNT),
    "a scatter": lambda at: (rng.uniform(0, COUNT), rng.uniform(0, COUNT)),
}


def check_layout(name, place):
    """Wherever the holes are, --within should only take a few times as long as the exact list."""
    boxes = [(-50, -50, 20 * COUNT + 100, 20 * COUNT + 200)]
    boxes += [(20 * x, 20 * y, 10, 10) for x, y in map(place, range(COUNT))]
    text = cut(boxes, 0) + cut(boxes, rng.uniform(0, math.tau))
    exact, _ = timed_quantities(text, [])
    took, quantities = timed_quantities(text, ["--within", "3", "--flip"])
    print(f"{COUNT} holes in {name}: {took:.2f} s, or {exact:.2f} s without --within")
    assert quantities == [2] and took < 8 * exact, name


for layout in LAYOUTS.items():
    check_layout(*layout)

# The ticket asks for about three seconds, and about twenty. These limits leave room for a busy machine.
check_sheet(1, seconds=4)
check_sheet(6, seconds=30)
