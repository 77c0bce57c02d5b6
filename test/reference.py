#!/usr/bin/env python3
"""Compares the built program's whole report with a slow model's, on random footings.

The model shares no method with the program. It slices the ground into vertical trapezoids,
integrates them by Simpson's rule, takes pressures from the textbook formula for biaxial bending,
and finds the kern by clipping a box with each corner's condition.
"""
import math
import os
import random
import subprocess
from collections import namedtuple
from concurrent.futures import ProcessPoolExecutor
from dataclasses import dataclass
from decimal import Decimal
from fractions import Fraction
from functools import cache
from itertools import combinations


def edges(polygon):
    return list(zip(polygon, polygon[1:] + polygon[:1]))


def turn(a, b, c):
    return (b[0] - a[0]) * (c[1] - a[1]) - (b[1] - a[1]) * (c[0] - a[0])


def zero_between(a, b, at_a, at_b):
    return tuple(p + (q - p) * at_a / (at_a - at_b) for p, q in zip(a, b))


def crossings(segments):
    for (a, b), (c, d) in combinations(segments, 2):
        if turn(a, b, c) * turn(a, b, d) < 0 and turn(c, d, a) * turn(c, d, b) < 0:
            yield zero_between(a, b, turn(c, d, a), turn(c, d, b))


def is_simple(polygon):
    touches = any(turn(a, b, p) == 0 and min(a, b) < p < max(a, b)
                  for a, b in edges(polygon) for p in polygon)
    return len(set(polygon)) == len(polygon) and not touches and not any(crossings(edges(polygon)))


def height(edge, x):
    a, b = edge
    return a[1] + (b[1] - a[1]) * (x - a[0]) / (b[0] - a[0])


def spanning(segments, x):
    return [(a, b) for a, b in segments if (a[0] < x) != (b[0] < x)]


def contains(polygon, x, y):
    return sum(height(edge, x) < y for edge in spanning(edges(polygon), x)) % 2 == 1


def trapezoids(outline, cuts):
    segments = [edge for polygon in [outline] + cuts for edge in edges(polygon)]
    xs = sorted({a[0] for a, _ in segments} | {p[0] for p in crossings(segments)})
    for left, right in zip(xs, xs[1:]):
        x = (left + right) / 2
        stack = sorted((height(edge, x), edge) for edge in spanning(segments, x))
        for (low, bottom), (high, top) in zip(stack, stack[1:]):
            y = (low + high) / 2
            if low < high and contains(outline, x, y) and not any(contains(c, x, y) for c in cuts):
                yield left, right, bottom, top


def integral(pieces, i, j):
    """Integrates x^i y^j. Simpson's rule is exact here, since nothing is above a cubic."""
    total = 0
    for left, right, bottom, top in pieces:
        for weight, x in (1, left), (4, (left + right) / 2), (1, right):
            column = (height(top, x) ** (j + 1) - height(bottom, x) ** (j + 1)) / (j + 1)
            total += weight * x ** i * column * (right - left) / 6
    return total


def clip(polygon, f):
    kept = []
    for a, b in edges(polygon):
        at_a, at_b = f(a), f(b)
        if at_a >= 0:
            kept.append(a)
        if at_a * at_b < 0:
            kept.append(zero_between(a, b, at_a, at_b))
    return kept


def twice_area(polygon):
    return sum(turn((0, 0), a, b) for a, b in edges(polygon))


def is_mid_side(shapes, point):
    """Tests whether the ground in a tiny square is just what's on one side of a line."""
    reach = Fraction(1, 10 ** 12)
    near = []
    for shape in (shape for shape in shapes if shape[0][0] <= point[0] <= shape[1][0]):
        for axis, sign in (0, 1), (0, -1), (1, 1), (1, -1):
            shape = clip(shape, lambda p: reach - sign * (p[axis] - point[axis]))
        near.append(shape)

    half = (2 * reach) ** 2
    return sum(map(twice_area, near)) == half and any(
        half == sum(twice_area(clip(part, lambda p: turn(point, end, p))) for part in near)
        for shape in near for end in shape if end != point)


class Ground:
    """The properties of some trapezoids, taken together."""

    def __init__(self, pieces):
        self.area = area = integral(pieces, 0, 0)
        self.center = cx, cy = integral(pieces, 1, 0) / area, integral(pieces, 0, 1) / area
        self.ixx = integral(pieces, 0, 2) - area * cy * cy
        self.iyy = integral(pieces, 2, 0) - area * cx * cx
        self.ixy = integral(pieces, 1, 1) - area * cx * cy
        self.shapes = [[(x, height(edge, x))
                        for x, edge in ((left, bottom), (right, bottom), (right, top), (left, top))]
                       for left, right, bottom, top in pieces]

        # Slicing adds points along the sides, so these aren't all corners.
        self.points = sorted({point for shape in self.shapes for point in shape})
        kern = [(-99, -99), (99, -99), (99, 99), (-99, 99)]
        for point in self.points:
            # The formula is the same with the load and the point exchanged.
            kern = clip(kern, self.pressure_under(point))
        first = kern.index(min(kern))
        self.kern = kern[first:] + kern[:first]

    def pressure(self, force, mx, my):
        """The moments are about the center."""
        cx, cy = self.center
        even = force / self.area
        stiffness = self.ixx * self.iyy - self.ixy * self.ixy
        along_x = (mx * self.ixx - my * self.ixy) / stiffness
        along_y = (my * self.iyy - mx * self.ixy) / stiffness
        return lambda point: even + along_x * (point[0] - cx) + along_y * (point[1] - cy)

    def pressure_under(self, load):
        return self.pressure(self.area, *(self.area * (p - c) for p, c in zip(load, self.center)))

    @cache
    def kilopascals(self, total):
        """Returns each point's pressure, given a force in kN and its moments about the origin."""
        force, *moments = total
        pressure = self.pressure(force, *(m - force * c for m, c in zip(moments, self.center)))
        return {point: pressure(point) * 10 ** 6 for point in self.points}

    def corners_at(self, total, level):
        return [point for point, pressure in self.kilopascals(total).items()
                if pressure == level and not is_mid_side(self.shapes, point)]

    @cache
    def check(self, load):
        """Returns the least pressure, and the corners that lift most."""
        pressures = list(map(self.pressure_under(load), self.points))
        least = min(pressures)
        return least, [point for point, pressure in zip(self.points, pressures)
                       if pressure == least < 0 and not is_mid_side(self.shapes, point)]


def rounded(number):
    if number.denominator == 1:
        return str(number)
    whole, thousandths = divmod(round(abs(number) * 1000), 1000)
    return f"{'-' if number < 0 else ''}{whole}.{thousandths:03}"


def shown(value, show):
    return f"({show(value[0])}, {show(value[1])})" if isinstance(value, tuple) else show(value)


def check_combination(ground, total, limit):
    """Returns the verdict and its rows."""
    if not ground:
        return "FAILS", {}

    force, *moments = total
    pressures = ground.kilopascals(total).values()
    least, greatest = min(pressures), max(pressures)
    rows = {"force (kN)": [force],
            "resultant (mm)": [tuple(m / force for m in moments)] if force > 0 else [],
            "least (kPa)": [least]}
    if least < 0:
        return "FAILS", rows | {"lifts most at": ground.corners_at(total, least)}

    rows |= {"greatest (kPa)": [greatest], "allowed (kPa)": [limit] if limit else []}
    if limit and greatest > limit:
        return "OVERLOADS", rows | {"greatest at": ground.corners_at(total, greatest)}
    return "passes", rows


def report(blocks, loads, rounded_only, combined=(), has_bearing=False):
    """Returns all that the program should print, and its exit code."""
    lines, failures, overloads = [], 0, 0

    def add_rows(label, values):
        for value in values:
            exact, near = shown(value, str), shown(value, rounded)
            both = near if rounded_only or exact == near else f"{exact} ~ {near}"
            lines.append(f"  {label:16}  {both}")
            label = ""

    for title, ground in blocks.items():
        lines.append(title)
        if ground:
            add_rows("area (mm^2)", [ground.area])
            add_rows("center (mm)", [ground.center])
            add_rows("Ixx (mm^4)", [ground.ixx])
            add_rows("Iyy (mm^4)", [ground.iyy])
            add_rows("Ixy (mm^4)", [ground.ixy])
            add_rows("kern (mm)", ground.kern)
        else:
            lines.append("  no ground is left under the footing")

        for name, load in loads.items():
            least, lifting = ground.check(load) if ground else (None, [])
            fails = not ground or least < 0
            failures += fails
            place = shown(load, rounded if rounded_only else str)
            lines.append(f"  load {name} at {place} {'FAILS' if fails else 'passes'}")
            add_rows("  least pressure", [least] if ground else [])
            add_rows("  lifts most at", lifting)

        for name, total, limit in combined:
            verdict, rows = check_combination(ground, total, limit)
            failures += verdict == "FAILS"
            overloads += verdict == "OVERLOADS"
            lines.append(f"  combination {name} {verdict}")
            for label, values in rows.items():
                add_rows(f"  {label}", values)
        lines.append("")

    checks = len(blocks) * (len(loads) + len(combined))
    lines.append(f"{checks} load check{'' if checks == 1 else 's'}, {failures} failed")
    if has_bearing:
        lines[-1] += f", {overloads} overloaded"
    return "".join(line + "\n" for line in lines), min(failures + overloads, 1)


def random_polygon(reach, scale):
    while True:
        polygon = [tuple(Fraction(random.randint(-reach, reach), scale) for _ in "xy")
                   for _ in range(random.randint(3, 7))]
        if is_simple(polygon):
            return polygon


def random_loads(outline, grounds):
    """Returns one load near the middle, and others at the kerns' edges, where it's closest."""
    middle = [sum(axis) / len(outline) for axis in zip(*outline)]
    positions = [tuple(value + Fraction(random.randint(-1, 1), 4) for value in middle)]
    for ground in filter(None, grounds):
        # Beyond a corner of the kern, a whole side of the hull lifts equally, so there's a tie.
        corner, following = random.choice(edges(ground.kern))
        on_side = tuple((a + b) / 2 for a, b in zip(corner, following))
        hair = Fraction(1, 10 ** 30)
        for target in corner, on_side:
            stretch = random.choice([0, 1 - hair, 1, 1 + hair, 3])
            positions.append(tuple(c + stretch * (t - c) for c, t in zip(ground.center, target)))

    random.shuffle(positions)
    names = random.sample(range(100), len(positions))
    return {f"case-{name}": position for name, position in zip(names, positions)}


def spell(number):
    """Writes a number in any of the ways that the input allows."""
    spare = random.randint(2, 9)
    ways = [str(number), f"{number.numerator * spare}/{number.denominator * spare}"]
    if 1000 % number.denominator == 0:
        decimal = Decimal(number.numerator) / number.denominator
        ways += [f"{decimal}", f"{decimal:+.{spare + 1}f}"]
    return random.choice(ways)


def random_number():
    return Fraction(random.randint(-9, 9), random.choice([1, 2, 7, 10]))


def add_up(terms):
    return tuple(sum(factor * total[i] for factor, total in terms) for i in range(3))


def force_at(name, size, position):
    """Returns a statement, with the force and the moments about the origin that it adds."""
    x, y = position
    return (f"force {name} {spell(size)}", [position]), (size, size * x, size * y)


def weight_on(name, pressure, footing):
    _, total = force_at(name, pressure * footing.area / 10 ** 6, footing.center)
    return (f"weight {name} {spell(pressure)}", []), total


def random_part(name, footing):
    """Returns a force, a moment or a weight, all of about the same effect on these footings."""
    size, pair = random_number(), (random_number(), random_number())
    kind = random.choice(["force", "moment", "weight"])
    if kind == "force":
        return force_at(name, size / 10 ** 6, pair)
    if kind == "moment":
        a, b = (moment / 10 ** 9 for moment in pair)
        return (f"moment {name}", [(a, b)]), (0, 1000 * a, 1000 * b)
    return weight_on(name, size, footing)


def random_combinations(footing, grounds, loads):
    """Returns shuffled statements, and each combination's name, total and limit in their order."""
    parts = {name: [random_part(name, footing) for _ in range(random.randint(1, 3))]
             for name in ("wind", "Wind", "2*ice")}
    recipes = [{name: random_number() for name in parts}, {"wind": Fraction(0)}]

    # These press evenly on full support, and `dead` is large enough for some mixtures to pass.
    parts["dead"] = [weight_on("dead", Fraction(100), footing)]
    recipes += [{"dead": random_number()}, {"dead": Fraction(9), "Wind": random_number()}]

    # These stand where the loads do, and so on or beside the kerns' edges.
    for name in random.sample(sorted(loads), 3):
        parts[name] = [force_at(name, Fraction(random.randint(1, 99), 8), loads[name])]
        recipes.append({name: Fraction(3, 2)})

    actions = {name: add_up([(1, total) for _, total in found]) for name, found in parts.items()}
    statements = [(statement, None) for found in parts.values() for statement, _ in found]
    general = random.choice([None, Fraction(random.randint(1, 4000), 4)])
    if general:
        statements.append(((f"bearing {spell(general)}", []), None))

    own_share = random.choice([0, 0.6])
    for at, recipe in enumerate(recipes):
        total = add_up([(factor, actions[name]) for name, factor in recipe.items()])
        greatest = max(random.choice(grounds).kilopascals(total).values())
        limit = general
        if greatest > 0 and random.random() < own_share:
            limit = greatest * (1 + random.randint(-1, 1) * Fraction(1, 10 ** 30))
            statements.append(((f"bearing mix-{at} {spell(limit)}", []), None))
        terms = "".join(random.choice([" ", "\n"]) + f"{spell(factor)}*{name}"
                        for name, factor in recipe.items())
        statements.append(((f"combination mix-{at}{terms}", []), (f"mix-{at}", total, limit)))

    random.shuffle(statements)
    return [statement for statement, _ in statements], [found for _, found in statements if found]


def describe(statements):
    """Lists each shape from a random corner, in a random direction, and sometimes closes it."""
    lines = []
    for start, points in statements:
        first = random.randrange(len(points) or 1)
        relisted = (points[first:] + points[:first])[::random.choice([1, -1])]
        if len(points) > 1 and random.random() < 0.3:
            relisted.append(relisted[0])
        gaps = random.choices([" ", "\t", "\n", "  # 9,9\n"], [9, 1, 1, 1], k=len(relisted))
        lines.append(start + "".join(f"{gap}{spell(x)},{spell(y)}"
                                     for gap, (x, y) in zip(gaps, relisted)))
    return "\n".join(lines)


def run(statements, *options):
    return subprocess.run([os.environ["PROGRAM"], *options, "-"], input=describe(statements),
                          capture_output=True, text=True)


def expect_refusal(statements, reason):
    result = run(statements)
    assert (result.returncode, result.stdout) == (2, "") and reason in result.stderr, result


def ground_left(outline, cuts):
    pieces = list(trapezoids(outline, cuts))
    return Ground(pieces) if pieces else None


def sticks_out(hole, outline):
    return any(trapezoids(hole, [outline]))


# A washout or an undercut, with the shape that it takes away.
Portion = namedtuple("Portion", "name shape statement")


@dataclass(frozen=True)
class Site:
    """A footing and its washouts: their statements, and the ground in each block, by its title."""
    statements: list
    blocks: dict

    def misses(self):
        """Returns the names of the washouts that take no ground."""
        (_, whole), *washouts = self.blocks.items()
        return [title.removeprefix("Washout ") for title, ground in washouts
                if ground and ground.area == whole.area]

    def without(self, names):
        titles = [f"Washout {name}" for name in names]
        return Site([(start, points) for start, points in self.statements
                     if not any(start.split()[1:2] == [name] for name in names)],
                    {title: ground for title, ground in self.blocks.items() if title not in titles})

    def safe_loads(self, loads):
        return {name: load for name, load in loads.items()
                if all(ground and ground.check(load)[0] >= 0 for ground in self.blocks.values())}


def footing_statements(outline, holes):
    return [("outline", outline)] + [("hole", hole) for hole in holes]


def lay_out(outline, holes, portions):
    """Returns the site, with the outline and the holes stated anywhere among the portions."""
    blocks = {"Full support": ground_left(outline, holes)}
    for name in dict.fromkeys(portion.name for portion in portions):
        cuts = [portion.shape for portion in portions if portion.name == name]
        blocks[f"Washout {name}"] = ground_left(outline, holes + cuts)

    statements = [portion.statement for portion in portions]
    for statement in footing_statements(outline, holes):
        statements.insert(random.randint(0, len(statements)), statement)
    return Site(statements, blocks)


def expect_report(site, loads, options=(), added=(), combined=()):
    """`added` and `combined` are as random_combinations returns them."""
    placed = [(f"load {name}", [position]) for name, position in loads.items()]
    result = run([*added, *site.statements, *placed], *options)
    has_bearing = any(start.startswith("bearing") for start, _ in added)
    text, exit_code = report(site.blocks, loads, bool(options), combined, has_bearing)
    assert result.stdout == text, f"expected:\n{text}\nprinted:\n{result.stdout}{result.stderr}"
    assert (result.returncode, result.stderr) == (exit_code, "")


def check_stray_holes(outline, holes):
    for hole in holes:
        if sticks_out(hole, outline):
            expect_refusal(footing_statements(outline, [hole]), "reaches outside")


def check_misses(site):
    """Each washout that takes no ground is refused, once those before it have been left out."""
    misses = site.misses()
    for at, name in enumerate(misses):
        expect_refusal(site.without(misses[:at]).statements, f"the washout {name} takes no ground")


def check_loads(site, loads):
    # Each run lists the shapes anew, and the third has to exit with 0.
    expect_report(site, loads)
    expect_report(site, loads, ["--rounded"])
    expect_report(site, site.safe_loads(loads))


def with_limits(names, added, combined):
    """Returns the statements and the combinations, with one more limit for each of the names."""
    spare = Fraction(random.randint(1, 4000), 4)
    return (added + [(f"bearing {name} {spell(spare)}", []) for name in names],
            [(name, total, spare if name in names else limit) for name, total, limit in combined])


def check_combinations(site, loads):
    grounds = list(filter(None, site.blocks.values()))
    added, combined = random_combinations(site.blocks["Full support"], grounds, loads)
    unlimited = [name for name, _, limit in combined if not limit]
    if 0 < len(unlimited) < len(combined):
        expect_refusal(added + site.statements, f"the combination {unlimited[0]} needs a limit")
        added, combined = with_limits(unlimited, added, combined)
    expect_report(site, site.safe_loads(loads), random.choice([[], ["--rounded"]]), added, combined)


def random_washout(name, reach, scale):
    shape = random_polygon(reach, scale)
    return Portion(name, shape, (f"washout {name}", shape))


def random_washouts(reach, scale):
    names = ["flood"] * random.randint(1, 3) + random.sample(["scour", "ice"], random.randint(0, 2))
    random.shuffle(names)
    return [random_washout(name, reach, scale) for name in names]


def check_footing():
    # On the coarse grid, corners and edges often coincide.
    reach, scale = random.choice([(2, 1), (4, 1), (30, 7), (30, 8)])
    outline = random_polygon(reach, scale)
    drawn = [random_polygon(reach, 2 * scale) for _ in range(5)]
    check_stray_holes(outline, drawn)

    holes = [hole for hole in drawn if not sticks_out(hole, outline)]
    site = lay_out(outline, holes, random_washouts(reach, scale))
    check_misses(site)

    accepted = site.without(site.misses())
    loads = random_loads(outline, accepted.blocks.values())
    check_loads(accepted, loads)
    check_combinations(accepted, loads)


def between(a, b, share):
    return tuple(p + (q - p) * share for p, q in zip(a, b))


def undercut_rectangle(outline, a, b, depth):
    """Returns the rectangle's corners, or else some words of the reason for refusing it."""
    if a == b:
        return "the same"

    # A simple outline can't cover a straight stretch with anything but one side.
    low, high = sorted([a, b])
    in_line = [sorted(edge) for edge in edges(outline) if all(turn(a, b, p) == 0 for p in edge)]
    for start, end in sorted(in_line):
        if start <= low < end:
            low = end
    if low < high:
        return "on one side"

    run, rise = b[0] - a[0], b[1] - a[1]
    square = run * run + rise * rise
    length = Fraction(math.isqrt(square.numerator), math.isqrt(square.denominator))
    if length * length != square:
        return "can't be exact"

    def beside(point, distance):
        return point[0] - rise * distance / length, point[1] + run * distance / length

    if not contains(outline, *beside(between(a, b, Fraction(1, 2)), Fraction(1, 10 ** 12))):
        depth = -depth
    return [a, b, beside(b, depth), beside(a, depth)]


def random_turned_outline():
    """Lists extra points along the sides, and turns it by an angle that keeps their lengths."""
    cos, sin, size = random.choice([(1, 0, 1), (3, 4, 5), (-5, 12, 13), (15, -8, 17)])
    corners = random_polygon(2, 1)
    listed = [between(a, b, Fraction(step, 3)) for a, b in edges(corners)
              for step in range(3) if step == 0 or random.random() < 0.3]
    return [[((x * cos - y * sin) / size, (x * sin + y * cos) / size) for x, y in shape]
            for shape in (corners, listed)]


def random_undercut(corners):
    """Returns its name, its two ends and its depth."""
    # Most stretches are on a side, but some go past its ends or across to another.
    side = random.choice(edges(corners))
    a, b = (between(*random.choices([side, random.choice(edges(corners))], [5, 1])[0],
                    Fraction(random.choice([-1, 0, 0, 1, 2, 3, 5, 6, 6, 7]), 6)) for _ in "ab")
    name = random.choice(["flood", "scour", "ice"])
    return name, a, b, Fraction(random.randint(1, 9), random.choice([1, 4, 7, 10]))


def check_undercuts():
    corners, outline = random_turned_outline()
    holes = [hole for hole in [random_polygon(2, 2)] if not sticks_out(hole, outline)]
    portions = [random_washout("flood", 2, 1)]
    for _ in range(12):
        name, a, b, depth = random_undercut(corners)
        ends = " ".join(f"{spell(x)},{spell(y)}" for x, y in (a, b))
        statement = f"undercut {name} {ends} {spell(depth)}", []
        rectangle = undercut_rectangle(outline, a, b, depth)
        if isinstance(rectangle, str):
            expect_refusal([statement, *footing_statements(outline, holes)], rectangle)
        else:
            portions.append(Portion(name, rectangle, statement))

    random.shuffle(portions)
    site = lay_out(outline, holes, portions)
    check_misses(site)

    accepted = site.without(site.misses())
    expect_report(accepted, random_loads(outline, accepted.blocks.values()))


def check_seed(seed):
    random.seed(seed)
    try:
        check_footing()
        check_undercuts()
    except Exception as error:
        raise AssertionError(f"failed with seed {seed}") from error


if __name__ == "__main__":
    with ProcessPoolExecutor(3) as pool:
        list(pool.map(check_seed, range(300)))
