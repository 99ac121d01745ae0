#!/usr/bin/env python3
"""Packs and searches a grid of 90,000 wells with 3.6 million stations, whose answer is known."""
import math
import os
from fractions import Fraction

from helpers import HEADER, attempt, read, report_rows, run, save, save_csv

SIDE = 300


def grid_lines():
    """Vertical wells, 100 m apart."""
    for x in range(SIDE):
        for y in range(SIDE):
            place = f"{500_000 + 100 * x},{6_200_000 + 100 * y}"
            yield from (f"W{x}-{y},2,{z},{place},{-z}\n" for z in range(0, 1200, 30))


save_csv("wells.csv", HEADER, grid_lines())

# A level plan, 500 m down, that runs east across the whole grid 10 m north of row 150.
plan = [f"Plan,3,{z},{500_000 + z},6215010,-500\n" for z in range(0, 30_000, 70)]
save_csv("plan.csv", HEADER, plan)

run("pack", "wells.csv", "-o", "field")
assert os.path.getsize("field") < os.path.getsize("wells.csv") / 4

assert report_rows("4.999") == []
assert report_rows("84.999") == sorted(
    [f"W{x}-150", "5.000", "10.000", f"{100 * x}.000", "500.000"] for x in range(SIDE)
)

everything = {name: clearance for name, clearance, *_ in report_rows("1e9")}
assert everything == {
    f"W{x}-{y}": f"{abs(100 * y - 15_010) - 5}.000" for x in range(SIDE) for y in range(SIDE)
}


def feet(metres, rounded):
    return f"{rounded(Fraction(metres) / Fraction('0.003048')) / 100:.2f}"


# In feet it's the same rows in the same order. 278.87 ft is 85.000 m, which just reaches a row.
for in_feet, in_metres in [("278.86", "84.997"), ("278.87", "85"), ("3280839895.01", "1e9")]:
    assert report_rows(in_feet, "--feet") == [
        [name, feet(clearance, math.floor), *(feet(length, round) for length in lengths)]
        for name, clearance, *lengths in report_rows(in_metres)
    ]

# Damage stops the run wherever it is, though the search itself reads little of the file.
whole = read("field")
for at in range(8, len(whole), len(whole) // 40):
    save("damaged", whole[:at] + bytes([whole[at] ^ 1]) + whole[at + 1 :])
    refused = attempt("near", "damaged", "plan.csv", "--within", "0")
    assert (refused.returncode, refused.stdout) == (1, b"") and b"damaged, so" in refused.stderr, at
