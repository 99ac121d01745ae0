#!/usr/bin/env python3
"""Reads what the built program packs with a reader of its own, which shares no code with it.

The program's writer and reader share their forecasts, so they'd agree on a changed format. This is
version 2 as users have saved it. If it fails, give the new format a new version number.
"""
import itertools
import math
import random

from helpers import HEADER, read, run, save_csv, station_line


class Fields:
    def __init__(self, data, at=0):
        self.data, self.at = data, at

    def bytes(self, size):
        self.at += size
        assert self.at <= len(self.data)
        return self.data[self.at - size : self.at]

    def count(self):
        byte = self.bytes(1)[0]
        return byte if byte < 128 else byte - 128 + 128 * self.count()

    def signed(self):
        return from_zigzag(self.count())

    def column(self):
        count, least, width = self.count(), self.signed(), self.count()
        return [least + int.from_bytes(self.bytes(width), "little") for _ in range(count)]


class Bits:
    def __init__(self, data):
        self.rest = int.from_bytes(data, "little")

    def get(self, width):
        self.rest, number = divmod(self.rest, 1 << width)
        return number

    def coding(self):
        has_changes, width = self.get(1), self.get(4)
        return has_changes, self.get(6) if width == 15 else width


def from_zigzag(number):
    return -(number + 1) // 2 if number % 2 else number // 2


def next_step(before, main, depth, scale, misses):
    """Python's floats are the format's, and its `round` also takes a half to the even side."""
    step, sides = [depth, 0, 0, 0], [main % 3 + 1, (main + 1) % 3 + 1]
    length = abs(depth * scale)
    square = length * length
    for axis, miss in zip(sides, misses[1:]):
        far = round(min(abs(before[axis] * (depth / max(before[0], 1))), length))
        step[axis] = (-far if before[axis] < 0 else far) + miss
        square -= float(step[axis]) * step[axis]
    far = round(math.sqrt(max(square, 0)))
    step[main] = (far if before[main] > 0 else -far) + misses[3]
    return step


def read_run(data):
    fields = Fields(data)
    radius, name, count = fields.count(), fields.bytes(fields.count()).decode(), fields.count()
    stations = [tuple(fields.signed() for _ in range(4))]
    depth_unit, unit = fields.count(), fields.count()
    steps, usual = [[fields.signed() for _ in range(4)]], fields.signed()
    bits, misses = Bits(data[fields.at :]), [0] * 4
    for n in range(count - 1):
        if n % 16 == 0:
            main, codings = bits.get(2), [bits.coding() for _ in range(4)]
        for k, (has_changes, width) in enumerate(codings):
            misses[k] = has_changes * misses[k] + from_zigzag(bits.get(width))
        steps.append(next_step(steps[-1], main, usual + misses[0], depth_unit / unit, misses))
    for step in steps:
        units = [depth_unit, unit, unit, unit]
        stations.append(tuple(at + by * size for at, by, size in zip(stations[-1], step, units)))
    return name, radius, stations


def read_boxes(fields, count):
    """Returns a level's boxes, after reading the levels above it."""
    if count == 1:
        return [[(fields.signed(), fields.signed()) for _ in range(3)]]
    parents = read_boxes(fields, (count + 7) // 8)
    return [[unpack(fields, *span) for span in parents[n // 8]] for n in range(count)]


def unpack(fields, low, high):
    (up, down), step = fields.bytes(2), (high - low) // 256 + 1
    return low + up * step, high - down * step


def crc32c(data):
    crc = 0xFFFFFFFF
    for byte in data:
        crc ^= byte
        for _ in range(8):
            crc = (crc >> 1) ^ (0x82F63B78 * (crc & 1))
    return crc ^ 0xFFFFFFFF


def read_file(data):
    """Returns each segment with its well's name and radius, and each unsurveyed well."""
    assert data[:8] == b"OLDBORE\2" and int.from_bytes(data[-4:], "little") == crc32c(data[:-4])
    fields = Fields(data[:-12], int.from_bytes(data[-12:-4], "little"))
    boxes, segments = read_boxes(fields, fields.count()), []
    for box, start in zip(boxes, fields.column(), strict=True):
        sized = Fields(data, start)
        name, radius, stations = read_run(sized.bytes(sized.count()))
        for _, *point in stations:
            assert all(low + radius <= at <= high - radius for at, (low, high) in zip(point, box))
        segments += [(name, radius, *ends) for ends in itertools.pairwise(stations)]
    assert fields.count() == len({name for name, *_ in segments})

    places, ends = zip(fields.column(), fields.column(), strict=True), fields.column()
    text = fields.bytes(fields.count())
    assert fields.at == len(fields.data)
    names = [text[start:end].decode() for start, end in itertools.pairwise([0, *ends])]
    return sorted(segments), list(itertools.zip_longest(names, places))


def made_up_path(rng):
    """Tiny steps often make a forecast fall on a half. Huge ones make the floats round, which shows
    most when a step goes nowhere along its main axis."""
    size = rng.choice([3, 30, 30_000, 10**9, 5 * 10**10])
    units = [rng.choice([1, 10, 1000]) if size == 30_000 else 1] + [rng.choice([1, 1, 10, 100])] * 3
    bend, at, way = rng.choice([0, 0.03, 2]), [0] * 4, [rng.uniform(-1, 1) for _ in range(3)]
    for _ in range(min(rng.choice([2, 3, 17, 18, 40, 257, 300]), 10**12 // size)):
        yield tuple(number // unit * unit for number, unit in zip(at, units))
        way = [part + rng.uniform(-bend, bend) for part in way]
        if bend > 1 and rng.random() < 0.5:
            way[rng.randrange(3)] = 0
        length, norm = rng.randint(size // 2, size), math.hypot(*way)
        way = [part / norm for part in way]
        at = [at[0] + length, *(place + round(part * length) for place, part in zip(at[1:], way))]


rng = random.Random(1)
wells = [(f"W{n}", rng.randrange(9000), list(made_up_path(rng))) for n in range(600)]
unsurveyed = [("Añil", (-5, 10**12)), ("Marked", (70_000, -(10**12))), ("Lost", None)]
lines = [
    f"{name},,,{place[0]}e-3,{place[1]}e-3,\n" if place else f"{name},,,,,\n"
    for name, place in reversed(unsurveyed)
]
lines += [station_line(name, radius, at) for name, radius, stations in wells for at in stations]
save_csv("wells.csv", HEADER, lines)

run("pack", "wells.csv", "-o", "field")
found_segments, found_unsurveyed = read_file(read("field"))
assert found_unsurveyed == unsurveyed
assert found_segments == sorted(
    (name, radius, *ends) for name, radius, stations in wells for ends in itertools.pairwise(stations)
)
