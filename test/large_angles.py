#!/usr/bin/env python3
"""Packs and searches 100,000 wells with 8 million rows of angles, and some very long arcs."""
import math

from helpers import ANGLES_HEADER, HEADER, report_rows, run, save_csv

COUNT = 100_000


def clearances(*options):
    return {name: float(clearance) for name, clearance, *_ in report_rows("1e9", *options)}


# Each well is a quarter circle, 2,400 m long, that ends level and heading east. They're 10 m apart.
survey = "".join(f"@,{30 * row},{1.125 * row},90\n" for row in range(1, 81))
save_csv("wells.csv", HEADER, (f"W{n},2,0,0,{10 * n},0\n" for n in range(COUNT)))
save_csv("angles.csv", ANGLES_HEADER, (survey.replace("@", f"W{n}") for n in range(COUNT)))
packed = run("pack", "wells.csv", "-o", "field", "--angles", "angles.csv").decode()
assert packed.startswith(f"Packed {COUNT} surveyed and 0 unsurveyed wells"), packed

# A level plan runs north past them all, 20 m outside the bend and between two rows.
bend, turn = 2400 / (math.pi / 2), math.radians(45.3)
east, elevation = bend - (bend + 20) * math.cos(turn), -(bend + 20) * math.sin(turn)
save_csv("plan.csv", HEADER, (f"Plan,3,{z},{east},{z},{elevation}\n" for z in [0, 10 * COUNT]))
found = clearances()
assert found.keys() == {f"W{n}" for n in range(COUNT)}
assert 14.9 <= min(found.values()) and max(found.values()) <= 15.003

# A well and a plan that are 900,000 km long and turn by 120 degrees, on level circles with one
# center. Each has a turn on the inside. A radius at the limit has no room to grow.
for apart, radius in [(-20, 2), (20, 2), (-20, 1e9), (20, 1e9)]:
    save_csv("wells.csv", HEADER, [f"W,{radius},0,{apart},0,0\n"])
    length = 9e8 - apart * math.tau / 3
    save_csv("angles.csv", ANGLES_HEADER, ["W,0,90,0\n", f"W,{length},90,120\n"])
    save_csv("plan.csv", HEADER, [f"Plan,{radius},0,0,0,0\n"])
    save_csv("plan-angles.csv", ANGLES_HEADER, ["Plan,0,90,0\n", "Plan,9e8,90,120\n"])
    run("pack", "wells.csv", "-o", "field", "--angles", "angles.csv")
    excess = clearances("--angles", "plan-angles.csv")["W"] - (20 - 2 * radius)
    assert -0.1 <= excess <= 0.003, (apart, radius, excess)
