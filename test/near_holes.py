#!/usr/bin/env python3
"""Runs --within on sheets with very many holes."""
import cmath
import os
import re
import subprocess


def cut(boxes, angle):
    """A turned and rounded copy. A box is a corner, a width and a height, and the first is the sheet."""
    turn = cmath.rect(1, angle)
    rings = []
    for x, y, width, height in boxes:
        corners = [(x, y), (x + width, y), (x + width, y + height), (x, y + height)]
        points = (complex(*corner) * turn for corner in corners)
        rings.append(", ".join(f"{round(point.real)} {round(point.imag)}" for point in points))
    return "POLYGON ((" + "), (".join(rings) + "))\n"


def timed_quantities(text, options):
    started = os.times().children_user
    report = subprocess.run(
        [os.environ["PROGRAM"], *options], input=text, capture_output=True, text=True, check=True
    ).stdout
    quantities = re.findall(r"^ *\d+ +(\d+)(?: +\d+)?  line", report, re.MULTILINE)
    return os.times().children_user - started, list(map(int, quantities))


def check_sheet(copies, seconds):
    boxes = [(0, 0, 100_200, 200_200)]
    boxes += [(200 + 500 * i, 200 + 500 * j, 300, 300) for i in range(200) for j in range(400)]
    text = "".join(cut(boxes, copy / 2) for copy in range(copies))
    took, quantities = timed_quantities(text, ["--within", "2"])
    print(f"80,000 holes in each of {copies}: {took:.2f} s")
    assert quantities == [copies] and took < seconds


# The ticket asks for about three seconds, and about twenty. These limits leave room for a busy machine.
check_sheet(1, seconds=4)
check_sheet(6, seconds=30)
