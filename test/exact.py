#!/usr/bin/env python3
"""Compares the built program's report with a full comparison in exact fractions."""
import math
import os
import random
import subprocess
from fractions import Fraction

HEADER = "well,radius,depth,east,north,elevation\n"
rng = random.Random(7)


def metres(millimetres):
    return f"{millimetres / 1000:.3f}"


def crooked(station_count):
    """Returns a radius and stations of (depth, point), in millimetres."""
    point = [500_000_000 + rng.randrange(400_000), 6_200_000_000 + rng.randrange(400_000), 90_000]
    step, stations = [0, 0, -30_000], []
    for index in range(station_count):
        stations.append((index * 30_000, tuple(point)))
        step = [part + rng.randint(-4000, 4000) for part in step]
        point = [a + b for a, b in zip(point, step)]
    return rng.randrange(15_000), stations


def save(path, wells):
    with open(path, "w") as file:
        file.write(HEADER)
        for name, (radius, stations) in wells.items():
            for depth, point in stations:
                file.write(",".join([name, *map(metres, [radius, depth, *point])]) + "\n")


def dot(a, b):
    return sum(x * y for x, y in zip(a, b))


def minus(a, b):
    return [x - y for x, y in zip(a, b)]


def approaches(plan_top, plan_bottom, top, bottom):
    """Yields (squared distance, plan depth, well depth) wherever that quadratic may be least."""
    u, v = minus(plan_bottom[1], plan_top[1]), minus(bottom[1], top[1])
    w = minus(plan_top[1], top[1])
    a, b, c, d, e = dot(u, u), dot(u, v), dot(v, v), dot(u, w), dot(v, w)
    places = [(0, 0), (0, 1), (1, 0), (1, 1)]
    places += [(s, Fraction(e + b * s, c)) for s in (0, 1)]
    places += [(Fraction(b * t - d, a), t) for t in (0, 1)]
    if determinant := a * c - b * b:
        places.append((Fraction(b * e - c * d, determinant), Fraction(a * e - b * d, determinant)))
    for s, t in places:
        if 0 <= s <= 1 and 0 <= t <= 1:
            squared = dot(w, w) + a * s * s + c * t * t + 2 * (d * s - e * t - b * s * t)
            yield (
                squared,
                plan_top[0] + s * (plan_bottom[0] - plan_top[0]),
                top[0] + t * (bottom[0] - top[0]),
            )


def expected_row(name, well, plan):
    squared, plan_depth, well_depth = min(
        approach
        for plan_segment in zip(plan[1], plan[1][1:])
        for segment in zip(well[1], well[1][1:])
        for approach in approaches(*plan_segment, *segment)
    )
    distance = math.isqrt(math.floor(squared))
    return distance - plan[0] - well[0], name, distance, round(plan_depth), round(well_depth)


def run(*arguments):
    return subprocess.check_output([os.environ["PROGRAM"], *arguments], text=True)


wells = {f"W{number}": crooked(rng.randint(2, 50)) for number in range(150)}
plan = crooked(20)
save("wells.csv", wells)
save("plan.csv", {"Plan": plan})
run("pack", "wells.csv", "-o", "field")

rows = sorted(expected_row(name, well, plan) for name, well in wells.items())
for within in [0, rows[30][0] - 1, rows[30][0], rows[-1][0]]:
    report = run("near", "field", "plan.csv", "--within", metres(within))
    found = [line.split()[:5] for line in report.splitlines() if line.startswith("W")]
    expected = [
        [name, *map(metres, [clearance, *rest])]
        for clearance, name, *rest in rows
        if clearance <= within
    ]
    assert expected, "this limit tests nothing"
    assert found == expected, (within, [pair for pair in zip(found, expected) if pair[0] != pair[1]])
