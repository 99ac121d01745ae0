# oldbores

oldbores lists the old wells that come near a planned drilling path. It's for a contractor who is
drilling to plug an abandoned well, and needs to know what other bores lie underground nearby.

It has two commands. `pack` turns a field's surveys into one small file, and `near` searches that
file for the wells that come close to a plan. The report allows for how uncertain both paths are.
Before you rely on one, read [What can hide a well](#what-can-hide-a-well).

## A first search
The old wells go in a CSV file, with a row for each surveyed place, or *station*. Lengths are in
metres. This is example/wells.csv, whose last two wells were never surveyed:

```csv
well,radius,depth,east,north,elevation
Harper 1,4,0,512040,6204010,212
Harper 1,,300,512036,6204012,-88
Harper 1,,600,512012,6204018,-387
Harper 1,,900,511970,6204021,-684
Ames 7,6.5,0,511950,6203960,209
Ames 7,,400,511962,6203975,-190.5
Ames 7,,800,511960,6204000,-589.7
County 12,9,0,512600,6204400,220
County 12,,1100,512640,6204380,-879
Old Mill,,,512085,6203940,
Dutch Hollow,,,,,
```

The plan is one well in the same form. This is example/plan.csv:

```csv
well,radius,depth,east,north,elevation
Relief 1,2,0,512000,6204000,211
Relief 1,,350,512000,6204000,-139
Relief 1,,750,511990,6204016,-538.6
```

From the top of the project, build the program, pack the wells, and list those within 30 m:

    stet build -o oldbores
    ./oldbores pack example/wells.csv -o field.bores
    ./oldbores near field.bores example/plan.csv --within 30

`pack` says how many wells it packed, and `near` prints this:

```text
Surveyed wells with a clearance of 30.000 m or less: 2 of 3

well      clearance  distance  plan depth  well depth
Harper 1     -2.425     3.575     750.000     753.175  MAY COLLIDE
Ames 7       26.887    35.387     750.000     749.849

Unsurveyed wells, which could not be checked: 2

well          map distance
Old Mill           104.043
Dutch Hollow       unknown
```

The *distance* is between the two center lines where they come closest, and the depths say where
that is along each hole. The *clearance* is that distance less both radii of uncertainty. A well is
listed if its clearance is within the limit, which you have to give, and is marked at zero or below.
Every unsurveyed well is listed too. Its *map distance* is from its location to the plan as seen
from above, and isn't a clearance, since the well may go anywhere.

The exit code is 0 for any report, 1 for a file that's bad or can't be read or written, and 2 for a
wrong command line.

`pack` replaces a regular file, directly or through a link, only if it's empty or begins with
`OLDBORE`, as a packed file does. Otherwise it exits with 1, and leaves the file untouched.

## The surveys
The wells and the plan have to use the same map grid and the same datum. Each file begins with a
header that names these columns.

| Column | What it holds |
|-|-|
| `well` | The well's name. A sidetrack needs a name of its own |
| `radius` | How far the real hole may be from its path. Later rows repeat it or leave it empty |
| `depth` | The depth along the hole, which has to increase down a well's rows |
| `east`, `north` | The station's place on the map |
| `elevation` | Its height above the datum, so it falls as the well goes down |

A path runs straight from each station to the next, and a well's rows needn't be together. For an
unsurveyed well, write one row with no depth, and give `east` and `north` if they're known.

Every length, in either unit, is rounded to the millimetre that's nearest to its digits as typed. An
exact half goes away from zero, so 32.1945 is 32.195, and -32.1945 is -32.195.

These slips are refused like any bad row, with the line that's at fault:

- **A zero byte** is refused anywhere, since a crash can leave a block of them over some rows.
- **A column that would be ignored** is refused if its heading has the word `unit`, `units` or
  `uom`, since feet would be read as metres. Give the lengths in metres, and remove or rename the
  column. A heading's words are its runs of the letters A to Z, in either case, so `depth_unit` is
  refused and `Community` isn't. Other extra columns are ignored.
- **A line break (CR or LF) inside a quoted cell** is refused in any column and in the header, since
  two ditto marks (`"`) would turn the rows between them into one note. A quoted cell that's on one
  line may have commas and doubled quotes.
- **Two different names that are alike,** such as `Ames 7` and `AMES 7`, are refused, surveyed or
  not. Names are *alike* if they're equal once U+00AD, U+200B to U+200D, U+2060 and U+FEFF are
  dropped, then Unicode white space is removed at the ends and each run of it inside is made one
  space, and A to Z are made a to z. Names that differ only by white space at the ends are one well.
- **Two successive stations** of a well or a plan are refused if they're farther apart than 1.01
  times their gain in depth, plus 3 m, once the numbers are rounded to the millimetre. So a gain of
  100 m allows 104.000 m and not 104.001 m.

## What can hide a well
The program can only compare the paths that it's given. Each of these gets through without a
refusal, and can leave a nearby well out of the report.

- **Nothing is checked above a well's first station or below its last.** `pack` warns of a missing
  top, as the next section shows, but nothing warns of a survey that stops short of the bottom.
- **A real bore curves between stations that are given by position.** Its radius has to cover that,
  so stations that are far apart on a bend need a large one.
- **Vertical depths that are typed as elevations make a well rise** instead of going down. An
  elevation has to fall as the well gets deeper.
- **A plan with east and north swapped is searched where it says,** however far that is from the
  field. So is one on another map grid or datum.
- **A survey with no rows is packed as an empty field,** and its report says `0 of 0`.
- **A second `--angles` or `--within` replaces the first.** The first file of angles isn't read, so
  put all the angles in one file.
- **Names that look the same but aren't alike are two wells,** and the path between their rows goes
  unchecked. That happens if `Ås 7` has its ring as a separate character on some rows, or if a name
  ends in U+200E. Other spellings, such as `Ames 1 1` and `Ames 11`, are two wells too.
- **Feet are read as metres** if only an ignored column such as `feet` or `DepthUnit` says so.
- **A mistyped number or angle is believed** if it breaks no rule, and a wrong angle moves all of
  the path from there down. Azimuths from true or magnetic north need correcting to the map's north.
- **Damage to a CSV file isn't seen if it leaves valid rows,** as a changed digit, a lost line or a
  file that's cut short can. Check the counts that `pack` prints against your records, though damage
  needn't change them.

## Partly surveyed wells
Once `pack` has succeeded, it warns on standard error of each surveyed well whose first station is
deeper than 0, in order of name and in metres. The report doesn't repeat the warning, and a plan
gets none.

```text
oldbores: Harper 1 has no survey above depth 400.000
```

Add the wellhead as that well's first row, at depth 0, with a radius that covers where the hole may
have gone between, and pack again. For a well that has angles, make the wellhead its start, and give
the angles from there. A sidetrack gets the warning too, and needs nothing more if the well that it
leaves is in the file, surveyed down to that depth.

## Surveys as angles
`--angles FILE` gives paths as depth, inclination and azimuth: the old wells' for `pack`, and the
plan's for `near`. The *usual file*, which has the columns above, then says where each path starts.

    ./oldbores pack example/starts.csv -o bent.bores --angles example/angles.csv
    ./oldbores near bent.bores example/plan-start.csv --angles example/plan-angles.csv --within 30

```text
Surveyed wells with a clearance of 30.000 m or less: 2 of 2

well        clearance  distance  plan depth  well depth
Baker 2        -5.049     0.999     750.000     757.890  MAY COLLIDE
Baker 2 ST     19.163    26.211     664.951     675.895

Unsurveyed wells, which could not be checked: 1

well      map distance
Old Mill       104.043
```

Here `pack` warns that the sidetrack, Baker 2 ST, has no survey above depth 457.200.

The file is CSV, under the rules above for zero bytes, headings, cells and names, and a well's rows
needn't be together. Units go in the column that's called just `unit`. **A heading with the word
`radius` is refused here too,** since a well has one radius, which goes in the usual file.

| Column | What it holds |
|-|-|
| `well` | The well's name, as the usual file spells it |
| `depth` | The depth along the hole, which has to increase down a well's rows |
| `inclination` | Degrees from straight down, 0 to 180 |
| `azimuth` | Degrees clockwise from the map's north, 0 to 360. It may be empty where the inclination is 0 |
| `unit` | Optional: `m` or `ft` (0.3048 m), in either case, for this row's depth. If the column is there, every row fills it. Otherwise depths are metres |

The usual file stays in metres, and so does the report without `--feet`. A well that has angles has
exactly one row in the usual file, with a depth. That *start* gives its radius, and its wellhead or
the point where a sidetrack leaves. Its first row of angles is at that depth. It may be deeper only
if the start's depth is 0 and the row's inclination is at most 5, and the hole then leaves the start
straight down. A field may mix wells given by angles and by positions. A start with no angles below
it is an unsurveyed well.

From each row to the next, the path is the circular arc that has both rows' directions and is as
long as their gain in depth (minimum curvature). A row that breaks these rules is refused with its
file's name and line. So is a turn of more than 120 degrees, and a path that leaves the range of
coordinates.

A path that never bends is packed and reported as its rows' positions would be. One that bends
anywhere is kept as straight pieces within 24 mm of its arcs, and **its radius grows by 24 mm** so
that cutting a corner can't hide a well. That's why the clearances above are 48 mm less than the
distances less both radii. Where the well or the plan bends:

- A clearance is never over 3 mm more than the arcs give, and at most 100 mm less.
- A distance or a map distance is off by at most 100 mm.
- The two depths name places on the paths whose distance is within 100 mm of the one shown, except
  on a step that's over 10 times as long as its gain in depth. On paths that are nearly parallel,
  those may be a long way from the very closest places.

## A report in feet
`near --feet` gives every length in the report in feet (0.3048 m), to two decimal places, and takes
`--within` in feet too.

    ./oldbores pack example/wells.csv -o field.bores
    ./oldbores near field.bores example/plan.csv --within 100 --feet

```text
Surveyed wells with a clearance of 100.00 ft or less: 2 of 3

well      clearance  distance  plan depth  well depth
Harper 1      -7.96     11.73     2460.63     2471.05  MAY COLLIDE
Ames 7        88.21    116.10     2460.63     2460.13

Unsurveyed wells, which could not be checked: 2

well          map distance
Old Mill            341.35
Dutch Hollow       unknown
```

**`--feet` covers the report and `--within`, and not the files.** Positions and radii are still
metres, and a depth in a file of angles still follows its `unit`. One packed file serves both kinds
of report, so `pack` doesn't take the option.

The limit can be up to 3,280,839,895.01 ft, and is rounded to the millimetre. The wells, their order
and their marks are those of the report in metres for that limit, which here is 30.48 m. A clearance
is rounded down, so that it's never shown as more than it is, and the other lengths are rounded to
the nearest hundredth. So a clearance of 1 to 3 mm shows as `0.00`, and isn't marked.

## Size and speed
The packed file has the stations to the millimetre, and a tree of boxes around them. Each box is
stored in one byte per side, relative to its parent. The top of src/packed.stet describes the
format. A file from the first release still opens, though it's slower to search.

On a four-core machine, 100,000 wells with 8 million stations (430 MB of CSV) pack into 39 MB in
0.15 s, using 33 MB of memory. Searching them within 500 m of a plan takes 4 ms and 4 MB, within
3,000 m about twice as long, and listing every well 0.4 s. `bench/basin.py` makes that basin and
times it. As many wells with 8 million rows of angles, turning a degree or two in each 30 m, pack
into 80 MB in 2.4 s, using 500 MB of memory. Sharper bends make a larger file.

Packing is fastest when each well's rows are together, and `well` and `radius` come before the other
numbers. Most of an ordinary search goes to checking the whole file for damage. But a plan of tens
of thousands of stations can make a search of a large field slow, and some have taken over a minute.

## What's proved and what's only tested
`stet prove --thorough` checks the proofs, and `stet test --thorough --scripts` runs the tests. A
*segment* is the straight piece between two stations, and a *full comparison* measures each segment
of each well against each segment of the plan.

The proofs cover the middle of the job, from a well's segments to the list of nearby wells. They
hold for runs that succeed, on a file in today's format that doesn't change while it's read.

- **The file holds what was put into it** (src/builder.stet). Each path that's handed over is stored
  to the millimetre with its well's name and radius, and no other segment is. The code that writes a
  path and the code that reads it both follow one separate description (src/run_format.stet).
- **Boxes round outward** (src/quantize.stet). A packed box holds the original, stays inside its
  parent, and has no side moved by more than a 256th of the parent's width. The tree's boxes hold
  every segment with its radius around it.
- **The search finds just the wells that a full comparison puts within the limit** (src/query.stet).
  Each is found once, with the same closest approach and depths. Its clearance is that distance less
  both radii, rounded down to the millimetre.
- **No unsurveyed well that's handed over is lost** before its name reaches the code that prints it.
- **Turning a clearance into feet never adds to it,** and takes off less than 0.01 ft. The
  conversion for other lengths gives the nearest hundredth (src/report.stet, src/units.stet).
- **The check for stations that are too far apart passes any real hole,** where each station is
  deeper than the last and no farther from it than the gain in depth. It refuses a step whose east,
  north or elevation alone changes by more than the limit (src/bores.stet).
- **A well's angles are accepted only if their depths increase from its start,** with a first row as
  described above. Its radius never shrinks, and grows by at most 24 mm (src/courses.stet).

It's also proved that no damaged or forged file, in either format, can crash the code that opens it,
works out its checksum, or reads its paths and its unsurveyed wells. Nor can it crash the walk
through the tree, except that running out of stack isn't ruled out.

The other steps are only tested, so **a slip in one of them could still hide a well:**

- **Reading the CSV,** rounding its lengths, joining each well's rows and handing every well over
  are compared with plain versions. The refusals are tested too, including the limit on a slanting
  step and that every step is checked.
- **Turning angles into segments,** with a radius that covers the arcs, is compared with a separate
  version of them (test/arcs.py). That tests the limits of 3 mm and 100 mm in both units.
- **Measuring two segments,** which the proofs take as their standard, is compared with exact
  fractions (test/exact.py). It's only proved not to fall short by more than the floats' error, and
  to give depths that lie on the segments. The same script tests that a clearance is never over 3 mm
  more than the CSV's own numbers give.
- **Saving the file** is tested with crashes, links and pipes. Only tests hold the format of the
  parts other than paths, what a first-release file means, that a good file is never refused, and
  that the rest of a search stays up on a forged one.
- **The report and the warnings** are compared with plain versions and with cases that were worked
  by hand. That covers the marks, the order, the map distances, that `near` uses the plan and the
  limit that it was given, and that feet and metres list the same wells.

Three things are checked on every run instead. `pack` checks that each box lies inside its parent.
`near` checks the whole file's checksum before it prints, which catches damage but not forgery. Both
check that each input's size and time stayed the same while it was read.
