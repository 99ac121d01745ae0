# oldbores

Packs the crooked paths of old wells into a small file, and lists those that come near a planned
drilling path. The file has a tree of boxes, each stored in one byte per side relative to its
parent, and the stations themselves to the millimetre.

    stet build -o oldbores
    ./oldbores pack example/wells.csv -o field.bores
    ./oldbores near field.bores example/plan.csv --within 30

```text
Surveyed wells with a clearance of 30.000 m or less: 2 of 3

well      clearance  distance  plan depth  well depth
Harper 1     -2.425     3.575     750.000     753.175  MAY COLLIDE
Ames 7       26.887    35.387     750.000     749.849

Unsurveyed wells, which could not be checked: 2

well          map distance
Old Mill           104.043
Dutch Hollow       unknown
```

The *distance* is between the two center lines where they come closest, and the depths say where
that is along each hole. The *clearance* is that distance less both radii of uncertainty, and at
zero or below the well is marked. Every unsurveyed well is listed. Its *map distance* is from its
location to the plan as seen from above, and isn't a clearance, since the well may go anywhere.

The exit code is 0 for any report, 1 for a file that's bad or can't be read or written, and 2 for a
wrong command line.

## The surveys
Both files are CSV with a header, and a row for each station. A plan has just one well. Lengths are
in metres, and both files have to use the same map grid and the same datum.

| Column | What it holds |
|-|-|
| `well` | The well's name. A sidetrack needs a name of its own |
| `radius` | How far the real hole may be from its path. Later rows repeat it or leave it empty |
| `depth` | The depth along the hole, which has to increase down a well's rows |
| `east`, `north` | The station's place on the map |
| `elevation` | Its height above the datum, so it falls as the well goes down |

A path runs straight from each station to the next. For an unsurveyed well, write one row with no
depth, and give `east` and `north` if they're known.

## Size and speed
On a four-core machine, 100,000 wells with 8 million stations (430 MB of CSV) pack into 39 MB in
0.15 s, using 29 MB of memory. Searching them within 500 m of a plan takes 4 ms and 4 MB, within
3,000 m about twice as long, and listing every well 0.4 s. `bench/basin.py` makes that basin and
times it.

Most of a search goes to checking the whole file for damage. Packing is fastest when each well's
rows are together, and `well` and `radius` come before the other numbers. The format is described at
the top of src/packed.stet. A file from the first release still opens, though it's slower to search.

## What's proved
- A packed box unpacks to one that holds the original and stays inside its parent, and no side moves
  by more than a 256th of the parent's width.
- The box made for a stretch of a well holds each of its stations with the radius around it, and the
  box made for a group of boxes holds them all.
- A box is never farther from a piece of the plan than a box inside it. If a point is within
  the limit plus its radius, its box is within the limit. Measuring between boxes is only tested.
- The search lists no name twice. Each clearance is the distance that was found less both radii,
  rounded down to the millimetre. Finding that distance and the well's radius is only tested.
- No bytes can cause a panic while a file is opened or a stretch of a path is decoded. That the rest
  of a search stays up on a forged file is only tested.

## What's only tested or checked
- **That the whole search misses no well** is tested. The facts about the tree's boxes are proved,
  but the stretches of a well that are then skipped are chosen in floats, with a margin for their
  error. It's compared with a comparison of every pair of segments, with wells just in and just out
  of range, and with a separate version in exact fractions (test/exact.py).
- Closest approaches and their depths are worked out in floats. They're tested against those
  fractions, a numeric search, and parallel and nearly parallel cases.
- **That every unsurveyed well is listed** is tested, as are the list's order and its map distances,
  against a plain sort and a measurement to every segment.
- Reading CSV and the report's layout are tested against plain versions. So is packing, with its
  input cut into blocks of several sizes.
- Getting every well and station back out of either version of the file is tested, as are a crash
  while packing, pipes (test/streams.py) and a field of 90,000 wells (test/large.py).
- That each box lies inside its parent is checked whenever a file is packed, and a checksum of the
  whole file is checked before any report is printed. That catches damage, but not forgery.
