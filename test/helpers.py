"""What the scripts share: writing polygons as text, and running the built program on them.

A polygon is a list of rings, which are its outline and then its holes.
"""
import cmath
import os
import re
import subprocess
from typing import NamedTuple


def wkt(polygon):
    """One line of a drawing. Each corner is a pair of whole numbers."""
    rings = (", ".join(f"{x} {y}" for x, y in ring) for ring in polygon)
    return "POLYGON ((" + "), (".join(rings) + "))\n"


def cut(plate, angle=0, shift=0, flips=False):
    """A copy that's flipped, turned, moved and rounded to the grid. The plate's corners are complex."""
    turn = cmath.rect(1, angle)

    def placed(corner):
        point = (corner.conjugate() if flips else corner) * turn + shift
        return round(point.real), round(point.imag)

    return [list(map(placed, ring)) for ring in plate]


class Run(NamedTuple):
    report: str
    warnings: list
    quantities: list       # of each piece, in the list's order
    representatives: list  # the line of each piece's
    seconds: float         # of processor time, which a busy machine changes least


def run(polygons, options):
    """Runs the program on a drawing of these polygons. It has to succeed."""
    text = "".join(map(wkt, polygons))
    started = os.times().children_user
    done = subprocess.run(
        [os.environ["PROGRAM"], *options], input=text, capture_output=True, encoding="utf-8"
    )
    seconds = os.times().children_user - started
    assert done.returncode == 0, done.stderr

    near_column = r" +\d+" if "--within" in options else ""
    rows = re.findall(rf"^ *\d+ +(\d+){near_column}  line (\d+)", done.stdout, re.MULTILINE)
    return Run(
        report=done.stdout,
        warnings=done.stderr.splitlines(),
        quantities=[int(quantity) for quantity, _ in rows],
        representatives=[int(line) for _, line in rows],
        seconds=seconds,
    )


def run_in_time(title, polygons, options, seconds):
    """Prints how long the run took, which has to be less than `seconds`."""
    result = run(polygons, options)
    print(f"{title}: {result.seconds:.2f} s")
    assert result.seconds < seconds, title
    return result
