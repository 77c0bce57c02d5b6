#!/usr/bin/env python3
"""Compares the built program with a slow model, on random footings.

The model shares no method with the program. It slices the ground into vertical trapezoids,
integrates them by Simpson's rule, takes pressures from the textbook formula for biaxial bending,
and finds the kern by clipping a box with each corner's condition.
"""
import os
import random
import re
import subprocess
from fractions import Fraction
from itertools import combinations


def edges(polygon):
    return list(zip(polygon, polygon[1:] + polygon[:1]))


def turn(a, b, c):
    return (b[0] - a[0]) * (c[1] - a[1]) - (b[1] - a[1]) * (c[0] - a[0])


def zero_between(a, b, at_a, at_b):
    return tuple(p + (q - p) * at_a / (at_a - at_b) for p, q in zip(a, b))


def crossings(segments):
    for (a, b), (c, d) in combinations(segments, 2):
        if turn(a, b, c) * turn(a, b, d) < 0 and turn(c, d, a) * turn(c, d, b) < 0:
            yield zero_between(a, b, turn(c, d, a), turn(c, d, b))


def is_simple(polygon):
    touches = any(turn(a, b, p) == 0 and min(a, b) < p < max(a, b)
                  for a, b in edges(polygon) for p in polygon)
    return len(set(polygon)) == len(polygon) and not touches and not any(crossings(edges(polygon)))


def height(edge, x):
    a, b = edge
    return zero_between(a, b, a[0] - x, b[0] - x)[1]


def spanning(segments, x):
    return [(a, b) for a, b in segments if (a[0] < x) != (b[0] < x)]


def contains(polygon, x, y):
    return sum(height(edge, x) < y for edge in spanning(edges(polygon), x)) % 2 == 1


def trapezoids(outline, cuts):
    segments = [edge for polygon in [outline] + cuts for edge in edges(polygon)]
    xs = sorted({a[0] for a, _ in segments} | {p[0] for p in crossings(segments)})
    for left, right in zip(xs, xs[1:]):
        x = (left + right) / 2
        stack = sorted((height(edge, x), edge) for edge in spanning(segments, x))
        for (low, bottom), (high, top) in zip(stack, stack[1:]):
            y = (low + high) / 2
            if low < high and contains(outline, x, y) and not any(contains(c, x, y) for c in cuts):
                yield left, right, bottom, top


def integral(pieces, i, j):
    """Integrates x^i y^j. Simpson's rule is exact here, since nothing is above a cubic."""
    total = 0
    for left, right, bottom, top in pieces:
        for weight, x in (1, left), (4, (left + right) / 2), (1, right):
            column = (height(top, x) ** (j + 1) - height(bottom, x) ** (j + 1)) / (j + 1)
            total += weight * x ** i * column * (right - left) / 6
    return total


def clip(polygon, f):
    kept = []
    for a, b in edges(polygon):
        at_a, at_b = f(a), f(b)
        if at_a >= 0:
            kept.append(a)
        if at_a * at_b < 0:
            kept.append(zero_between(a, b, at_a, at_b))
    return kept


def check_case(printed, pieces, load):
    """Checks one block of the report, and returns whether its load should fail."""
    if not pieces:
        assert "no ground is left" in printed and "FAILS" in printed
        return True

    area = integral(pieces, 0, 0)
    cx, cy = integral(pieces, 1, 0) / area, integral(pieces, 0, 1) / area
    ixx = integral(pieces, 0, 2) - area * cy * cy
    iyy = integral(pieces, 2, 0) - area * cx * cx
    ixy = integral(pieces, 1, 1) - area * cx * cy

    def pressure(position, point):
        ex, ey, x, y = position[0] - cx, position[1] - cy, point[0] - cx, point[1] - cy
        bending = (ex * ixx - ey * ixy) * x + (ey * iyy - ex * ixy) * y
        return 1 + area * bending / (ixx * iyy - ixy * ixy)

    corners = {(x, height(edge, x)) for piece in pieces for x in piece[:2] for edge in piece[2:]}
    kern = [(-99, -99), (99, -99), (99, 99), (-99, 99)]
    for corner in corners:
        kern = clip(kern, lambda position: pressure(position, corner))
    first = kern.index(min(kern))
    least = min(pressure(load, corner) for corner in corners)
    expected = [(area,), (cx, cy), (ixx,), (iyy,), (ixy,), *kern[first:], *kern[:first], (least,)]

    rows = [tuple(map(Fraction, row.split(", ")))
            for row in re.findall(r"  \(?(-?[\d/]+(?:, -?[\d/]+)?)", printed)]
    assert rows[:len(expected)] == expected
    assert ("FAILS" in printed) == (least < 0)

    # Slicing adds points along a side, so only the two ends of a tie are sure to be corners.
    named = set(rows[len(expected):])
    tied = {corner for corner in corners if pressure(load, corner) == least}
    assert {min(tied), max(tied)} <= named <= tied if least < 0 else not named
    return least < 0


def random_polygon(reach, scale):
    while True:
        polygon = [tuple(Fraction(random.randint(-reach, reach), scale) for _ in "xy")
                   for _ in range(random.randint(3, 7))]
        if is_simple(polygon):
            return polygon


def describe(statements):
    """Lists each shape from a random corner, in a random direction."""
    lines = []
    for start, points in statements:
        first = random.randrange(len(points))
        relisted = (points[first:] + points[:first])[::random.choice([1, -1])]
        lines.append(start + "".join(f" {x},{y}" for x, y in relisted))
    return "\n".join(lines)


def run(text):
    return subprocess.run([os.environ["PROGRAM"], "-"], input=text, capture_output=True, text=True)


def check_footing():
    # On the coarse grid, corners and edges often coincide.
    reach, scale = random.choice([(2, 1), (4, 1), (30, 7)])
    outline = random_polygon(reach, scale)
    holes = [random_polygon(reach, 2 * scale) for _ in range(5)]
    strays = [hole for hole in holes if any(trapezoids(hole, [outline]))]
    for hole in strays:
        holes.remove(hole)
        assert "reaches outside" in run(describe([("outline", outline), ("hole", hole)])).stderr

    washed = [random_polygon(reach, scale) for _ in range(random.randint(1, 3))]
    middle = [sum(axis) / len(outline) for axis in zip(*outline)]
    load = tuple(value + Fraction(random.randint(-1, 1), 4) for value in middle)
    statements = [("outline", outline), ("load it", [load])]
    statements += [("hole", hole) for hole in holes] + [("washout flood", part) for part in washed]

    result = run(describe(statements))
    intact, flooded, summary = result.stdout.split("\n\n")
    failures = check_case(intact, list(trapezoids(outline, holes)), load)
    failures += check_case(flooded, list(trapezoids(outline, holes + washed)), load)
    assert summary == f"2 load checks, {failures} failed\n"
    assert result.returncode == min(failures, 1)
    assert run(describe(statements)).stdout == result.stdout


for seed in range(300):
    random.seed(seed)
    try:
        check_footing()
    except Exception:
        print(f"failed with seed {seed}")
        raise
