#!/usr/bin/env python3
"""Compares the built program's reports with the true arcs, by the textbook's formulas."""
import heapq
import math
import random

from helpers import ANGLES_HEADER, HEADER, figure, metres, report_rows, run, save_csv, station_line

rng = random.Random(17)


def direction(inclination, azimuth):
    tilt, bearing = math.radians(inclination), math.radians(azimuth)
    return math.sin(tilt) * math.sin(bearing), math.sin(tilt) * math.cos(bearing), -math.cos(tilt)


def dogleg(a, b):
    return 2 * math.asin(min(1, math.dist(a, b) / 2))


def mix(a, x, b, y):
    return [p * x + q * y for p, q in zip(a, b)]


def dot(a, b):
    return sum(p * q for p, q in zip(a, b))


class Arc:
    """Lengths are in millimetres."""

    def __init__(self, start, top, bottom):
        self.start, self.top, self.bottom = start, top[0], bottom[0]
        self.first, self.last = direction(*top[1:]), direction(*bottom[1:])
        self.rate = dogleg(self.first, self.last) / (self.bottom - self.top)

    def at(self, depth):
        along, left = depth - self.top, self.bottom - depth
        turn = self.rate * along
        if turn == 0:
            return mix(self.start, 1, self.first, along)
        whole = math.sin(self.rate * (along + left))
        way = mix(self.first, math.sin(self.rate * left) / whole, self.last, math.sin(turn) / whole)
        ratio_factor = math.tan(turn / 2) / (turn / 2)
        return mix(self.start, 1, mix(self.first, 1, way, 1), along / 2 * ratio_factor)


class Path:
    def __init__(self, radius, start, rows):
        self.radius, self.start, self.rows, self.arcs = radius, start, rows, []
        for top, bottom in zip(rows, rows[1:]):
            self.arcs.append(Arc(start, top, bottom))
            start = self.arcs[-1].at(bottom[0])

    def at(self, depth, slack=0):
        arc = next(arc for arc in self.arcs if arc.top - slack <= depth <= arc.bottom + slack)
        return arc.at(min(max(depth, arc.top), arc.bottom))

    def any_place(self):
        return self.at(rng.uniform(self.rows[0][0], self.rows[-1][0]))


def nearest_on_chords(a, b, c, d):
    """Returns the distance between two chords, and the fractions of them where it's least."""
    u, v, w = mix(b, 1, a, -1), mix(d, 1, c, -1), mix(c, 1, a, -1)

    def nearest(line, target):
        return min(1, max(0, dot(line, target) / (dot(line, line) or 1)))

    size = dot(u, u) * dot(v, v) - dot(u, v) ** 2
    passing = (dot(u, w) * dot(v, v) - dot(u, v) * dot(v, w)) / size if size > 0 else 0
    t = nearest(v, mix(u, min(1, max(0, passing)), w, -1))
    s = nearest(u, mix(v, t, w, 1))
    return math.dist(mix(u, s, w, -1), [part * t for part in v]), s, t


def least_distance(arcs, others, seen=lambda place: place):
    """Halves the arcs until none of their pieces could be 0.1 mm nearer than the best so far."""
    best, queue, pairs = math.inf, [], []

    def offer(*pair):
        nonlocal best
        ends = [seen(arc.at(depth)) for arc, *depths in pair for depth in depths]
        gap, *parts = nearest_on_chords(*ends)
        places = [arc.at(top + part * (end - top)) for (arc, top, end), part in zip(pair, parts)]
        best = min(best, math.dist(*map(seen, places)))
        sags = [arc.rate * (end - top) ** 2 / 8 for arc, top, end in pair]
        pairs.append(pair if sags[0] >= sags[1] else pair[::-1])
        heapq.heappush(queue, (max(0, gap - sum(sags)), len(pairs) - 1))

    for arc in arcs:
        for other in others:
            offer((arc, arc.top, arc.bottom), (other, other.top, other.bottom))
    while queue[0][0] < best - 0.1:
        (arc, top, end), other = pairs[heapq.heappop(queue)[1]]
        offer((arc, top, (top + end) / 2), other)
        offer((arc, (top + end) / 2, end), other)
    return best


def any_path(size, place, bends):
    """Returns a path of about this size that passes through the place, or near it."""
    rows = [(rng.choice([0, rng.randrange(size)]), rng.uniform(0, 180), rng.uniform(0, 360))]
    while len(rows) < 4:
        depth, inclination, azimuth = rows[-1]
        share = rng.choice([0, 1e-6, 0.01, 1, 1]) * bends
        inclination += share * (rng.uniform(0, 180) - inclination)
        azimuth += share * (rng.uniform(0, 360) - azimuth)
        if dogleg(direction(*rows[-1][1:]), direction(inclination, azimuth)) < math.radians(119.99):
            rows.append((depth + rng.randint(1, size), inclination, azimuth))
    apart = rng.choice([0, 30, 3000, size])
    start = mix(place, 1, Path(0, [0, 0, 0], rows).any_place(), -1)
    start = [round(part + rng.uniform(-apart, apart)) for part in start]
    return Path(rng.choice([0, rng.randrange(3000)]), start, rows)


def start_lines(paths, locations):
    for well, path in paths.items():
        yield station_line(well, path.radius, [path.rows[0][0], *path.start])
    for well, (east, north) in locations.items():
        yield f"{well},,,{metres(east)},{metres(north)},\n"


def angle_lines(paths):
    for row in range(4):
        for well, path in paths.items():
            depth, inclination, azimuth = path.rows[row]
            unit, size = rng.choice([("m", 1000), ("ft", 304.8)])
            yield f"{well},{depth / size:.4f},{inclination!r},{azimuth!r},{unit}\n"


def save_paths(name, paths, locations={}):
    save_csv(f"{name}.csv", HEADER, start_lines(paths, locations))
    save_csv(f"{name}-angles.csv", ANGLES_HEADER.replace("\n", ",unit\n"), angle_lines(paths))


def report(within, *options):
    """Returns each row's numbers in millimetres, by its well's name."""
    rows = report_rows(within, "--angles", "plan-angles.csv", *options)
    step = 3.048 if "--feet" in options else 1
    return {name: [figure(cell) * step for cell in cells[:4]] for name, *cells in rows}


def from_above(place):
    return [place[0], place[1], 0]


for size in [3, 100, 30_000, 10**6, 10**8, 10**11] * 6:
    origin = [rng.choice([0, rng.randint(-3 * 10**11, 3 * 10**11)]) for _ in range(3)]
    plan = any_path(size, origin, rng.random() < 0.8)
    wells = {f"W-{n}": any_path(size, plan.any_place(), rng.random() < 0.8) for n in range(20)}
    locations = {
        f"U-{n}": [round(part + rng.uniform(-size, size) * n / 9) for part in plan.any_place()[:2]]
        for n in range(5)
    }
    save_paths("wells", wells, locations)
    save_paths("plan", {"Plan": plan})
    run("pack", "wells.csv", "-o", "field", "--angles", "wells-angles.csv")
    reports, colliding = [report("1e9"), report("3280839895.01", "--feet")], report("0")
    assert all(sorted(found) == sorted([*wells, *locations]) for found in reports)

    for name, well in wells.items():
        true_distance = least_distance(plan.arcs, well.arcs)
        true_clearance = true_distance - plan.radius - well.radius
        # In feet, the depth of a path's end may be rounded to just beyond it.
        for found, slack in zip(reports, [0, 1.524]):
            clearance, distance, plan_depth, well_depth = found[name]
            case = size, name, found[name], true_distance, true_clearance
            assert true_clearance - 100 <= clearance <= true_clearance + 2.9, case
            assert name in colliding or true_clearance > -2.9, case
            assert abs(distance - true_distance) <= 99.9, case
            places = plan.at(plan_depth, slack), well.at(well_depth, slack)
            assert abs(distance - math.dist(*places)) <= 100, case

    for name, location in locations.items():
        upright = Arc([*location, 0], (0, 0, 0), (1, 0, 0))
        true_distance = least_distance(plan.arcs, [upright], from_above)
        for found in reports:
            case = size, name, found[name], true_distance
            assert abs(found[name][0] - true_distance) <= 99.9, case
