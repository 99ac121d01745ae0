#!/usr/bin/env python3
"""Packs and searches a grid of 90,000 wells with 3.6 million stations, whose answer is known."""
import math
import os
import subprocess
from fractions import Fraction

HEADER = "well,radius,depth,east,north,elevation\n"
SIDE = 300


def run(*arguments):
    return subprocess.check_output([os.environ["PROGRAM"], *arguments], text=True)


def nearby(within, *options):
    report = run("near", "field", "plan.csv", "--within", within, *options)
    return [line.split() for line in report.splitlines() if line.startswith("W")]


# Vertical wells, 100 m apart.
with open("wells.csv", "w") as file:
    file.write(HEADER)
    for x in range(SIDE):
        for y in range(SIDE):
            place = f"{500_000 + 100 * x},{6_200_000 + 100 * y}"
            file.writelines(f"W{x}-{y},2,{z},{place},{-z}\n" for z in range(0, 1200, 30))

# A level plan, 500 m down, that runs east across the whole grid 10 m north of row 150.
with open("plan.csv", "w") as file:
    file.write(HEADER)
    file.writelines(f"Plan,3,{z},{500_000 + z},6215010,-500\n" for z in range(0, 30_000, 70))

run("pack", "wells.csv", "-o", "field")
assert os.path.getsize("field") < os.path.getsize("wells.csv") / 4

assert nearby("4.999") == []
assert nearby("84.999") == sorted(
    [f"W{x}-150", "5.000", "10.000", f"{100 * x}.000", "500.000"] for x in range(SIDE)
)

everything = {name: clearance for name, clearance, *_ in nearby("1e9")}
assert everything == {
    f"W{x}-{y}": f"{abs(100 * y - 15_010) - 5}.000" for x in range(SIDE) for y in range(SIDE)
}


def feet(metres, rounded):
    return f"{rounded(Fraction(metres) / Fraction('0.003048')) / 100:.2f}"


# In feet it's the same rows in the same order. 278.87 ft is 85.000 m, which just reaches a row.
for in_feet, in_metres in [("278.86", "84.997"), ("278.87", "85"), ("3280839895.01", "1e9")]:
    assert nearby(in_feet, "--feet") == [
        [name, feet(clearance, math.floor), *(feet(length, round) for length in lengths)]
        for name, clearance, *lengths in nearby(in_metres)
    ]

# Damage stops the run wherever it is, though the search itself reads little of the file.
with open("field", "rb") as file:
    whole = file.read()
for at in range(8, len(whole), len(whole) // 40):
    with open("damaged", "wb") as file:
        file.write(whole[:at] + bytes([whole[at] ^ 1]) + whole[at + 1 :])
    command = [os.environ["PROGRAM"], "near", "damaged", "plan.csv", "--within", "0"]
    refused = subprocess.run(command, capture_output=True, text=True)
    assert (refused.returncode, refused.stdout) == (1, "") and "damaged, so" in refused.stderr, at
