# oldbores

Packs the crooked paths of old wells into a small file, and lists those that come near a planned
drilling path. The file has a tree of boxes, each stored in one byte per side relative to its
parent, and the stations themselves to the millimetre.

    stet build -o oldbores
    ./oldbores pack example/wells.csv -o field.bores
    ./oldbores near field.bores example/plan.csv --within 30

```text
Surveyed wells with a clearance of 30.000 m or less: 2 of 3

well      clearance  distance  plan depth  well depth
Harper 1     -2.425     3.575     750.000     753.175  MAY COLLIDE
Ames 7       26.887    35.387     750.000     749.849

Unsurveyed wells, which could not be checked: 2

well          map distance
Old Mill           104.043
Dutch Hollow       unknown
```

The *distance* is between the two center lines where they come closest, and the depths say where
that is along each hole. The *clearance* is that distance less both radii of uncertainty, and at
zero or below the well is marked. Every unsurveyed well is listed. Its *map distance* is from its
location to the plan as seen from above, and isn't a clearance, since the well may go anywhere.

The exit code is 0 for any report, 1 for a file that's bad or can't be read or written, and 2 for a
wrong command line.

`pack` replaces a regular file, directly or through a link, only if it's empty or begins with
`OLDBORE`, as a packed file does. Otherwise it exits with 1, and leaves the file untouched.

## A report in feet
`near --feet` gives every length in the report in feet (0.3048 m), to two decimal places, and takes
`--within` in feet too.

    ./oldbores pack example/wells.csv -o field.bores
    ./oldbores near field.bores example/plan.csv --within 100 --feet

```text
Surveyed wells with a clearance of 100.00 ft or less: 2 of 3

well      clearance  distance  plan depth  well depth
Harper 1      -7.96     11.73     2460.63     2471.05  MAY COLLIDE
Ames 7        88.21    116.10     2460.63     2460.13

Unsurveyed wells, which could not be checked: 2

well          map distance
Old Mill            341.35
Dutch Hollow       unknown
```

**`--feet` covers the report and `--within`, and not the files.** Positions and radii are still
metres, and a depth in a file of angles still follows its `unit`. One packed file serves both kinds
of report, so `pack` doesn't take the option.

The limit can be up to 3,280,839,895.01 ft, and is rounded to the millimetre. The wells, their order
and their marks are those of the report in metres for that limit, which here is 30.48 m. A clearance
is rounded down, so that it's never shown as more than it is, and the other lengths are rounded to
the nearest hundredth. So a clearance of 1 to 3 mm shows as `0.00`, and isn't marked.

## The surveys
Both files are CSV with a header, and a row for each station. A plan has just one well. Lengths are
in metres, and both files have to use the same map grid and the same datum.

| Column | What it holds |
|-|-|
| `well` | The well's name. A sidetrack needs a name of its own |
| `radius` | How far the real hole may be from its path. Later rows repeat it or leave it empty |
| `depth` | The depth along the hole, which has to increase down a well's rows |
| `east`, `north` | The station's place on the map |
| `elevation` | Its height above the datum, so it falls as the well goes down |

Every length, in either unit, is rounded to the millimetre that's nearest to its digits as typed. An
exact half goes away from zero, so 32.1945 is 32.195, and -32.1945 is -32.195.

A path runs straight from each station to the next. For an unsurveyed well, write one row with no
depth, and give `east` and `north` if they're known.

These slips could hide a well, so they're refused like any bad row, with the line that's at fault:

- **A zero byte,** in any column or in the header. A crash can leave a block of them over some rows.
- **A column that would be ignored, but whose heading has the word `unit`, `units` or `uom`,**
  whatever its cells hold. Feet would otherwise be read as metres. Give the lengths in metres, and
  remove or rename the column. A heading's words are its runs of the letters A to Z, in either case,
  so `depth_unit` is refused and `Community` isn't. **Other headings get through,** such as `feet`
  or `DepthUnit`, and their columns are ignored.
- **A line break (CR or LF) inside a quoted cell,** in any column or in the header. Two ditto marks
  (`"`) would otherwise turn the rows between them into one note. A quoted cell that's on one line
  may have commas and doubled quotes.
- **Two different names that are alike,** such as `Ames 7` and `AMES 7`, surveyed or not. The path
  between their rows would go unchecked. Names are alike if they're equal once U+00AD, U+200B to
  U+200D, U+2060 and U+FEFF are dropped, then Unicode white space is removed at the ends and each
  run of it inside is made one space, and A to Z are made a to z. Names that differ only by white
  space at the ends are one well.
- **Two successive stations of a well or a plan that are too far apart:** more than 1.01 times their
  gain in depth, plus 3 m, once the numbers are rounded to the millimetre. So a gain of 100 m allows
  104.000 m and not 104.001 m.

Smaller slips still get through, and so do other spellings: `Ames 1 1` and `Ames 11` are two wells.
**Other damage gets through if it leaves valid rows,** such as a changed digit, a lost line or a
file that's cut short. Check the counts that `pack` prints against your records, though damage
needn't change them.

## Partly surveyed wells
**Nothing is checked above a well's first station or below its last,** so a plan can run down the
unsurveyed part of a hole and not list it. Once `pack` has succeeded, it warns on standard error of
each surveyed well whose first station or start is deeper than 0, in order of name and in metres:

```text
oldbores: Harper 1 has no survey above depth 400.000
```

Add the wellhead as that well's first row, at depth 0, with a radius that covers where the hole may
have gone between, and pack again. For a well that has angles, make the wellhead its start, and give
the angles from there. A sidetrack gets the warning too, and needs nothing more if the well that it
leaves is in the file, surveyed down to that depth.

The report doesn't repeat the warning, and nothing warns of a survey that stops short of the bottom.

## Surveys as angles
`--angles FILE` gives paths as depth, inclination and azimuth: the old wells' for `pack`, and the
plan's for `near`.

    ./oldbores pack example/starts.csv -o bent.bores --angles example/angles.csv
    ./oldbores near bent.bores example/plan-start.csv --angles example/plan-angles.csv --within 30

```text
Surveyed wells with a clearance of 30.000 m or less: 2 of 2

well        clearance  distance  plan depth  well depth
Baker 2        -5.049     0.999     750.000     757.890  MAY COLLIDE
Baker 2 ST     19.163    26.211     664.951     675.895

Unsurveyed wells, which could not be checked: 1

well      map distance
Old Mill       104.043
```

Here `pack` warns that the sidetrack, Baker 2 ST, has no survey above depth 457.200.

**Azimuths from true or magnetic north need correcting to the map's north first. A mistyped angle
gets through,** if it breaks no rule below, and it moves all of the path from there down.

The file is CSV, under the rules above for zero bytes, headings, cells and names, and a well's rows
needn't be together. Units go in the column that's called just `unit`. **A heading with the word
`radius` is refused here too,** since a well has one radius, which goes in the usual file.

| Column | What it holds |
|-|-|
| `well` | The well's name, as the usual file spells it |
| `depth` | The depth along the hole, which has to increase down a well's rows |
| `inclination` | Degrees from straight down, 0 to 180 |
| `azimuth` | Degrees clockwise from the map's north, 0 to 360. It may be empty where the inclination is 0 |
| `unit` | Optional: `m` or `ft` (0.3048 m), in either case, for this row's depth. If the column is there, every row fills it. Otherwise depths are metres |

The usual file stays in metres, and so does the report without `--feet`. A well that has angles has
exactly one row in the usual file, with a depth. That *start* gives its radius, and its wellhead or
the point where a sidetrack leaves. Its first row of angles is at that depth. It may be deeper only
if the start's depth is 0 and the row's inclination is at most 5, and the hole then leaves the start
straight down. A field may mix wells given by angles and by positions. A start with no angles below
it is an unsurveyed well.

From each row to the next, the path is the circular arc that has both rows' directions and is as
long as their gain in depth (minimum curvature). A row that breaks these rules is refused with its
file's name and line. So is a turn of more than 120 degrees, and a path that leaves the range of
coordinates.

A path that never bends is packed and reported as its rows' positions would be. One that bends
anywhere is kept as straight pieces within 24 mm of its arcs, and **its radius grows by 24 mm** so
that cutting a corner can't hide a well. That's why the clearances above are 48 mm less than the
distances less both radii. Where the well or the plan bends:

- A clearance is never over 3 mm more than the arcs give, and at most 100 mm less.
- A distance or a map distance is off by at most 100 mm.
- The two depths name places on the paths whose distance is within 100 mm of the one shown, except
  on a step that's over 10 times as long as its gain in depth. On paths that are nearly parallel,
  those may be a long way from the very closest places.

## Size and speed
On a four-core machine, 100,000 wells with 8 million stations (430 MB of CSV) pack into 39 MB in
0.15 s, using 33 MB of memory. Searching them within 500 m of a plan takes 4 ms and 4 MB, within
3,000 m about twice as long, and listing every well 0.4 s. `bench/basin.py` makes that basin and
times it. As many wells with 8 million rows of angles, turning a degree or two in each 30 m, pack
into 80 MB in 2.4 s, using 500 MB of memory. Sharper bends make a larger file.

Most of a search goes to checking the whole file for damage. Packing is fastest when each well's
rows are together, and `well` and `radius` come before the other numbers. The format is described at
the top of src/packed.stet. A file from the first release still opens, though it's slower to search.

## What's proved
A *segment* is the straight piece between two stations. A *full comparison* measures each segment of
each well against each segment of the plan.

The proofs cover the middle of the job, from a well's segments to the list of nearby wells. **A slip
in these other steps could still hide a well, and they're only tested:**

- reading the CSV, joining up each well's rows, and handing every well over to be packed
- turning angles into segments, with a radius that has grown enough to cover the arcs
- measuring two segments (`approach.between`), which the search and a full comparison both rely on
- saving the file, and printing the report with its numbers and its `MAY COLLIDE` marks

The rules below are proved of runs that succeed, on a file in today's format that doesn't change
while it's read.

- **The file holds what was put into it** (src/builder.stet). Each path that's handed over is stored
  to the millimetre, with its well's name and radius, and no other segment is stored. The tree's
  boxes hold every segment with its radius around it.
- **The search misses no well** (src/query.stet). In such a file, it finds every well that a full
  comparison puts within the limit, and no other.
- **Each well is found once, at its closest approach,** with the depths that a full comparison
  gives. Its clearance is that distance less both radii, rounded down to the millimetre.
- **No unsurveyed well is lost between packing and the report.** Each one that's handed over is
  stored, and its name reaches the code that prints a row.
- **Turning a clearance into feet never adds to it,** and takes off less than 0.01 ft
  (src/report.stet). The conversion for other lengths turns whole millimetres into the nearest
  hundredth of a foot (src/units.stet).
- **A path's bytes keep their meaning.** The code that writes them and the code that reads them both
  follow a separate description of the format (src/run_format.stet).
- **A packed box holds the original,** and stays inside its parent. No side moves by more than a
  256th of the parent's width (src/quantize.stet).
- **The check for stations that are too far apart passes any real hole,** where each station is
  deeper than the last and no farther from it than the gain in depth. It refuses a step whose east,
  north or elevation alone changes by more than the limit (src/bores.stet). The limit on a slanting
  step, and that every step is checked, are only tested.
- **A well's angles are accepted only if their depths increase from its start.** The first row is at
  the start's depth, unless that's 0 and the row's inclination is at most 5. The well's radius never
  shrinks, and grows by at most 24 mm (src/courses.stet).

It's also proved that no damaged or forged file, in either format, can crash the code that opens it,
works out its checksum, or reads its paths and its unsurveyed wells. Nor can it crash the walk
through the tree, except that running out of stack isn't ruled out.

## What's only tested or checked
- **That `approach.between` gives the true closest approach of two segments,** which the proofs of
  the search take as their standard. It's proved not to fall short by more than the floats' error,
  and to give depths that lie on the segments. That it's never too far, and that the depths are the
  right ones, is tested against a numeric search and against exact fractions (test/exact.py),
  including parallel and nearly parallel paths with steps from millimetres to thousands of
  kilometres.
- **That a clearance is never over 3 mm more than the CSV's own numbers give** is tested against
  exact fractions (test/exact.py). That includes the worst case, in which every coordinate and both
  radii round the wrong way, and add 2.73 mm.
- **That cutting a corner never hides a well,** and the limits of 3 mm and 100 mm, are tested
  against a separate version of the arcs (test/arcs.py), with lengths from millimetres to 100,000
  km. Other tests hold each segment within 24 mm of its arc, and run a basin of 8 million rows and
  arcs of 900,000 km (test/large_angles.py). Reading angles, their other refusals, that a straight
  path packs as its positions do, and that every well of both files is packed are only tested too.
- **Reading CSV, joining up a well's rows and saving the file** are tested against plain versions,
  with the input cut into blocks of several sizes. So are a crash while packing, pipes
  (test/streams.py) and a field of 90,000 wells (test/large.py). The slips above are also
  tested on generated zeros, headings, notes, names and steps.
- **That a length means the same millimetre in feet as in metres** is tested against exact
  fractions, on halves and on numbers of many digits just beside them.
- `pack`'s warnings are tested on generated fields, given by positions and by angles.
- **That `pack` replaces only an empty or a packed file** is tested on generated contents, and
  through links and descriptors (test/outputs.py).
- The report's text, with its `MAY COLLIDE` marks, is tested against a plain version. So are the
  unsurveyed wells' locations, order and map distances, including distances that are within the
  floats' error of being rounded up. That `near` searches with the plan and the limit that it was
  given, and prints both sections, is tested on reports that were worked by hand.
- **That a report in feet has the same wells, order and marks** as one in metres is tested, on
  generated rows and on the field of 90,000 wells. So is reading `--within` in feet. The limits of
  3 mm and 100 mm are tested in both units.
- **That saved files still read the same** is tested on a file of each version in test/saved, and by
  a separate reader of today's format (test/format.py). Only these tests hold the format of the
  tree and of the other parts, and what a file from the first release means.
- That a good file is never refused is tested, and so is that the rest of a search stays up on a
  forged one.
- A checksum of the whole file is checked before any report is printed. That catches damage, but not
  forgery. Each input's size and time are checked once it has been read, and tests change each kind
  of input while it's read. That each box lies inside its parent is checked as a file is packed.
