#!/usr/bin/env python3
"""Times builds of oldbores on a made-up basin, and checks that they print the same reports.

    bench/basin.py FOLDER PROGRAM...

The first run makes 100,000 wells and 200 plans in FOLDER, which takes 430 MB.
"""
import hashlib
import math
import os
import random
import sys
import time

HEADER = "well,radius,depth,east,north,elevation\n"
SIDE = 60_000
PLANS = 200


def place(rng):
    return 400_000 + rng.uniform(0, SIDE), 5_200_000 + rng.uniform(0, SIDE), rng.uniform(600, 900)


def rows(rng, name, start, kind, length, spacing, wander):
    """Yields a path that goes down, builds to its angle and holds it, give or take `wander`."""
    east, north, elevation = start
    kickoff, build, angle = {
        "vertical": (length, 0, 0),
        "slanted": (rng.uniform(200, 600), 0.0015, rng.uniform(0.25, 0.9)),
        "horizontal": (length * rng.uniform(0.4, 0.6), 0.004, math.pi / 2),
    }[kind]
    radius, azimuth, depth = rng.uniform(2, 25), rng.uniform(0, math.tau), 0
    while depth <= length:
        yield f"{name},{radius:.1f},{depth:.2f},{east:.3f},{north:.3f},{elevation:.3f}\n"
        step = spacing * (1 + 5 * wander * rng.uniform(-1, 1))
        tilt = min(angle, max(0, depth - kickoff) * build) + wander * rng.uniform(-1, 1)
        azimuth += 1.5 * wander * rng.uniform(-1, 1)
        east += step * math.sin(tilt) * math.sin(azimuth)
        north += step * math.sin(tilt) * math.cos(azimuth)
        elevation -= step * math.cos(tilt)
        depth += step


def make_wells(rng, file):
    number = 0
    while number < 100_000:
        east, north, elevation = place(rng)
        for _ in range(1 if rng.random() < 0.6 else rng.randint(2, 8)):
            name, number, east = f"W-{number * 7919 % 999_983:06}", number + 1, east + 8
            chance = rng.random()
            if chance < 0.02:
                file.write(f"{name},,,,,\n")
            elif chance < 0.2:
                file.write(f"{name},,,{east:.3f},{north:.3f},\n")
            else:
                kind = rng.choice(["vertical", "slanted", "horizontal"])
                length = rng.uniform(1500, 4500)
                file.writelines(rows(rng, name, (east, north, elevation), kind, length, 30, 0.01))


def make_basin():
    rng = random.Random(1)
    for number in range(PLANS):
        spacing, wander = rng.choice([1, 3, 5, 10, 15, 30]), rng.choice([0, 0.002])
        with open(f"plan{number}.csv", "w") as file:
            file.write(HEADER)
            file.writelines(rows(rng, "Plan", place(rng), "slanted", 3000, spacing, wander))
    with open("wells.csv", "w") as file:
        file.write(HEADER)
        make_wells(rng, file)


def run(*command):
    """Returns the seconds that a command took, and what it printed."""
    with open("printed", "w+b") as printed:
        start = time.perf_counter()
        to_file = [(os.POSIX_SPAWN_DUP2, printed.fileno(), 1)]
        _, status = os.waitpid(os.posix_spawn(command[0], command, {}, file_actions=to_file), 0)
        seconds = time.perf_counter() - start
        assert status == 0, command
        printed.seek(0)
        text = printed.read()
    os.remove("printed")
    return seconds, text


def measure(program):
    packing, _ = run(program, "pack", "wells.csv", "-o", "field")
    searching, reports = 0, hashlib.sha256()
    for number in range(PLANS):
        within = 3000 if number % 25 == 7 else 50 + number * 37 % 451
        seconds, report = run(program, "near", "field", f"plan{number}.csv", "--within", f"{within}")
        searching += seconds
        reports.update(report)
    size, digest = os.path.getsize("field") / 1e6, reports.hexdigest()[:12]
    print(f"pack {packing:.3f} s, searches {searching:.3f} s, {size:.1f} MB, reports {digest}")
    os.remove("field")
    return digest


programs = [os.path.abspath(program) for program in sys.argv[2:]]
os.makedirs(sys.argv[1], exist_ok=True)
os.chdir(sys.argv[1])
if not os.path.exists("wells.csv"):
    make_basin()
assert len({measure(program) for program in programs}) == 1, "the reports differ"
