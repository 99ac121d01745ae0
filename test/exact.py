#!/usr/bin/env python3
"""Compares the built program's report with a full comparison in exact fractions."""
import math
import random
from decimal import Decimal
from fractions import Fraction

from helpers import HEADER, figure, metres, report_rows, run, save_csv, station_line

rng = random.Random(7)


def crooked(station_count):
    """Returns a radius and stations of (depth, point), in millimetres."""
    point = [500_000_000 + rng.randrange(400_000), 6_200_000_000 + rng.randrange(400_000), 90_000]
    depth, step, stations = 0, [0, 0, -30_000], []
    for _ in range(station_count):
        stations.append((depth, tuple(point)))
        step = [part + rng.randint(-4000, 4000) for part in step]
        point = [a + b for a, b in zip(point, step)]
        depth += max(30_000, math.ceil(math.hypot(*step)))
    return rng.randrange(15_000), stations


def pack(wells, plan, spelled=metres):
    """Saves the wells and the plan, and packs the wells."""
    for path, paths in [("wells.csv", wells), ("plan.csv", {"Plan": plan})]:
        lines = (
            station_line(name, radius, [depth, *point], spelled)
            for name, (radius, stations) in paths.items()
            for depth, point in stations
        )
        save_csv(path, HEADER, lines)
    run("pack", "wells.csv", "-o", "field")


def dot(a, b):
    return sum(x * y for x, y in zip(a, b))


def minus(a, b):
    return [x - y for x, y in zip(a, b)]


def approaches(plan_top, plan_bottom, top, bottom):
    """Yields (squared distance, plan depth, well depth) wherever that quadratic may be least."""
    u, v = minus(plan_bottom[1], plan_top[1]), minus(bottom[1], top[1])
    w = minus(plan_top[1], top[1])
    a, b, c, d, e = dot(u, u), dot(u, v), dot(v, v), dot(u, w), dot(v, w)
    places = [(0, 0), (0, 1), (1, 0), (1, 1)]
    places += [(s, Fraction(e + b * s, c)) for s in (0, 1) if c]
    places += [(Fraction(b * t - d, a), t) for t in (0, 1) if a]
    if determinant := a * c - b * b:
        places.append((Fraction(b * e - c * d, determinant), Fraction(a * e - b * d, determinant)))
    for s, t in places:
        if 0 <= s <= 1 and 0 <= t <= 1:
            squared = dot(w, w) + a * s * s + c * t * t + 2 * (d * s - e * t - b * s * t)
            yield (
                squared,
                plan_top[0] + s * (plan_bottom[0] - plan_top[0]),
                top[0] + t * (bottom[0] - top[0]),
            )


def closest(well, plan):
    return min(
        approach
        for plan_segment in zip(plan[1], plan[1][1:])
        for segment in zip(well[1], well[1][1:])
        for approach in approaches(*plan_segment, *segment)
    )


def expected_row(name, well, plan):
    squared, plan_depth, well_depth = closest(well, plan)
    distance = math.isqrt(math.floor(squared))
    return distance - plan[0] - well[0], name, distance, round(plan_depth), round(well_depth)


def check_crooked_wells():
    """Each report on an ordinary field is exactly the full comparison's."""
    wells = {f"W{number}": crooked(rng.randint(2, 50)) for number in range(150)}
    plan = crooked(20)
    pack(wells, plan)

    rows = sorted(expected_row(name, well, plan) for name, well in wells.items())
    for within in [0, rows[30][0] - 1, rows[30][0], rows[-1][0]]:
        found = [row[:5] for row in report_rows(metres(within))]
        expected = [
            [name, *map(metres, [clearance, *rest])]
            for clearance, name, *rest in rows
            if clearance <= within
        ]
        assert expected, "this limit tests nothing"
        assert found == expected, (within, [(a, b) for a, b in zip(found, expected) if a != b])


def awkward(origin, step, size):
    """Returns a path along a line, or all but, which may run backward, stand still or lie apart."""
    apart, wobble = rng.choice([0, 5, size]), rng.choice([0, 1, 3, size])
    start = [part + rng.randint(-apart, apart) for part in origin]
    stations = []
    for index in range(rng.randint(2, 5)):
        along = rng.randint(-2, 2)
        point = [a + along * b + rng.randint(-wobble, wobble) for a, b in zip(start, step)]
        stations.append((index * 11 * (size + 3), point))  # No segment is longer than its depths.
    return 0, stations


def place_at(path, depth):
    for (top, start), (bottom, end) in zip(path[1], path[1][1:]):
        if top <= depth <= bottom:
            return [a + Fraction(depth - top, bottom - top) * (b - a) for a, b in zip(start, end)]


def check_awkward_approach(well, plan, distance, plan_depth, well_depth):
    # Rounding to the micrometre may add half of one, and the floats a little more.
    margin = Fraction(6, 10_000)
    squared = closest(well, plan)[0]
    assert max(0, distance - margin) ** 2 <= squared < (distance + 1) ** 2, (well, plan)

    # Each depth is rounded by up to half a millimetre.
    gap = minus(place_at(plan, plan_depth), place_at(well, well_depth))
    assert dot(gap, gap) < (distance + 2) ** 2, (well, plan)


def check_awkward_paths():
    """A distance is never too far, and its depths are right. The proofs take that on trust."""
    for size in [3, 100, 30_000, 10**6, 10**8, 10**10] * 10:
        origin = [rng.choice([0, rng.randint(-9 * 10**11, 9 * 10**11)]) for _ in range(3)]
        step = [rng.choice([0, rng.randint(-size, size), size]) for _ in range(3)]
        wells = {f"W{number}": awkward(origin, step, size) for number in range(30)}
        plan = awkward(origin, step, size)
        pack(wells, plan)
        found = [row[:5] for row in report_rows("1e9")]
        assert sorted(row[0] for row in found) == sorted(wells)
        for name, _, *numbers in found:
            check_awkward_approach(wells[name], plan, *map(figure, numbers))


# The last check has numbers that are finer than a millimetre, which has this many units.
FINE = 10_000


def refined(path, lean):
    """Returns a path that rounds to this one, given how far off each coordinate should be."""
    radius, stations = path
    return radius * FINE + FINE // 2 - 1, [
        (depth * FINE + abs(lean()), [part * FINE + lean() for part in point])
        for depth, point in stations
    ]


def greatest_excess(wells, plan):
    """Returns the most millimetres by which a clearance is over what the CSV's numbers give."""
    pack(wells, plan, lambda number: f"{Decimal(number) / (1000 * FINE):f}")
    found = [row[:2] for row in report_rows("1e9")]
    assert sorted(name for name, _ in found) == sorted(wells)
    in_feet = dict(row[:2] for row in report_rows("3e9", "--feet"))
    excesses = []
    for name, clearance in found:
        assert Fraction(in_feet[name]) * Fraction("0.3048") <= Fraction(clearance), name
        distance = math.isqrt(math.floor(closest(wells[name], plan)[0]))
        true_clearance = Fraction(distance - wells[name][0] - plan[0], FINE)
        excesses.append(figure(clearance) - true_clearance)
    return max(excesses)


def anywhere():
    return rng.randrange(1 - FINE // 2, FINE // 2)


def diagonal(corner, way):
    return 1000, [(n * 2000, [part + way * n * 1000 for part in corner]) for n in range(5)]


def check_finer_numbers():
    """A clearance is never over 3 mm more than the CSV's own numbers give, in metres or in feet."""
    wells = {f"W{n}": refined(crooked(rng.randint(2, 10)), anywhere) for n in range(100)}
    assert greatest_excess(wells, refined(crooked(10), anywhere)) <= 3

    # At worst, the paths are apart along a diagonal. Rounding moves each of them 0.866 mm away from
    # the other, and takes 0.5 mm off each radius.
    for origin in [0, -6_200_000_000, 999_000_000_000]:
        plan = refined(diagonal([origin] * 3, -1), lambda: FINE // 2 - 1)
        wells = {
            f"W{gap}": refined(diagonal([origin + gap] * 3, 1), lambda: 1 - FINE // 2)
            for gap in range(1, 100)
        }
        assert 2.7 < greatest_excess(wells, plan) <= 3, origin


check_crooked_wells()
check_awkward_paths()
check_finer_numbers()
