#!/usr/bin/env python3
"""Runs --within on drawings of up to 12,000 outlines, with plates that are hard to tell apart."""
import cmath
import math
import random
import re

from helpers import cut, run_in_time

rng = random.Random(1)


def circle(radius, count, center=0):
    return [center + cmath.rect(radius, 2 * math.pi * step / count) for step in range(count)]


def jagged(number):
    lengths = (0.6 + step % 2 * 0.3 + rng.random() / 10 for step in range(110))
    outline = [point * length for point, length in zip(circle(5000, 110), lengths)]
    return [outline] + [circle(40, 4, center) for center in circle(1000 + number, 10)]


def disc(number):
    """Fits itself in 300 ways."""
    return [circle(20_000 + 10 * number, 150)]


def flange(number):
    """Only the angle between its two holes tells it from the others."""
    angle = math.pi * (number + 20) / 420
    return [circle(20_000, 142)] + [circle(90, 4, cmath.rect(9000, at)) for at in (0, angle)]


def gear(_):
    """Only the order of its long and short teeth tells it from the others."""
    teeth = rng.sample([1.1] * 37 + [1.2] * 38, 75)
    lengths = [length for tooth in teeth for length in (1, tooth)]
    return [[point * length for point, length in zip(circle(5000, 150), lengths)]]


def panel(number):
    """Only the place of one of its 36 holes tells it from the others."""
    centers = [complex(x, y) * 200 for x in range(-3, 4) for y in range(-2, 3)]
    centers.append(complex(number % 20 * 10, 600 + number // 20 * 10))
    return [circle(2000, 4)] + [circle(30, 4, center) for center in centers]


def rotor(number):
    """A half turn takes it to itself."""
    lengths = [0.6 + step % 2 * 0.3 + rng.random() / 10 for step in range(55)] * 2
    outline = [point * length for point, length in zip(circle(5000, 110), lengths)]
    return [outline] + [circle(40, 4, center) for center in circle(1000 + number, 10)]


def random_cut(plate, may_flip, is_upright):
    """A rounded copy, at any angle and place. An upright one is neither turned nor moved."""
    angle = rng.uniform(0, 2 * math.pi)
    shift = complex(rng.uniform(0, 10**6), rng.uniform(0, 10**6))
    flips = may_flip and rng.random() < 0.5
    return cut(plate, flips=flips) if is_upright else cut(plate, angle, shift, flips)


def check(kind, plate_count, copies, options, seconds, ends_upright=False):
    """With `ends_upright`, each plate's last copy is symmetric, so all the rest are fitted twice."""
    plates = [kind(number) for number in range(plate_count)]
    numbers = rng.sample(list(range(plate_count)) * copies, plate_count * copies)
    upright = {number: at for at, number in enumerate(numbers) if ends_upright}
    drawing = (
        random_cut(plates[number], "--flip" in options, upright.get(number) == at)
        for at, number in enumerate(numbers)
    )
    title = f"{len(numbers)} {kind.__name__} outlines, {' '.join(options)}"
    result = run_in_time(title, drawing, options, seconds)

    assert result.quantities == [copies] * plate_count, title
    assert not (ends_upright and " none\n" in result.report), title
    for section in result.report.split("\n\n")[2:]:
        lines = re.findall(r"line (\d+)", section)
        assert len(lines) == copies and len({numbers[int(line) - 1] for line in lines}) == 1, title


def check_outlier(copies, seconds):
    """Every copy but the first and the last is symmetric, and only the last rules each of them out."""
    outline, *holes = rotor(0)
    bent = [[[outline[0] + offset] + outline[1:]] + holes for offset in (5, 10)]
    turned = [cut([outline] + holes, angle=rng.uniform(0, 2 * math.pi)) for _ in range(copies)]
    drawing = [cut(bent[0]), *turned, cut(bent[1])]
    result = run_in_time(f"{copies} symmetric copies and an outlier", drawing, ["--within", "7"], seconds)
    row = rf"^ +1 +{copies + 2} +{copies + 1}  line 1 .* none$"
    assert re.search(row, result.report, re.MULTILINE)


# 600 outlines should take no more than about a second, and 12,000 about twenty. These limits leave
# room for a busy machine.
for kind in [jagged, disc, flange, gear, panel]:
    check(kind, 40, 15, ["--within", "3"], seconds=2)
    check(kind, 40, 15, ["--within", "3", "--flip"], seconds=2)

check(jagged, 400, 30, ["--within", "2", "--flip"], seconds=30)
check(flange, 400, 30, ["--within", "2"], seconds=30)
check(disc, 40, 15, ["--within", "3", "--flip"], seconds=2, ends_upright=True)
check(rotor, 400, 30, ["--within", "2"], seconds=30, ends_upright=True)
check_outlier(3000, seconds=10)
