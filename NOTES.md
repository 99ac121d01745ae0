# Notes

## Open questions
- Should `pack` look further than `OLDBORE` before it replaces a file? That's the test that the
  ticket gives, so a text file that begins with those letters is replaced, unless it's a named
  input.
- Is it right that `pack` gives no warnings when standard error leads to the packed file, as with
  `-o /dev/stdout 2>&1`? They'd become part of the file, which would then be refused as damaged.

## Rules that must always hold
1. Packing never hides a well. The search lists every well that comparing each piece of each path
   with each piece of the plan would flag, and no other.
2. A packed box always holds the box that it stands for.
3. Both paths' uncertainty comes off the clearance, and a clearance is never over 3 mm more than the
   CSV's own numbers give. Once those are rounded to the millimetre and the distance to the
   micrometre, it's never shown as more than it is, in metres or in feet. A path that's given by
   angles is held to rule 9.
4. Each well appears once, at its closest approach, with the depth along both paths.
5. A well with no survey is never passed as clear. It's always listed, apart from the others.
6. A damaged packed file, a CSV file with a zero byte anywhere, or a row that can't be understood
   stops the run. It never makes a shorter report. Other damage to a CSV file gets through if it
   leaves valid rows.
7. A saved file keeps its meaning, even if its survey would now be refused. A change to the format
   gets a new version number.
8. Every row of an accepted survey or plan is read as a row. None is swallowed by another's cell.
9. Cutting a corner never hides a well. A clearance is never over 3 mm more than the arcs give,
   however long or sharp they are. The arcs use lengths as rounded to the millimetre, and angles
   unrounded.
10. Where the well or the plan bends, a distance, a clearance or a map distance is off by at most
    100 mm, and the two depths name places whose distance is within 100 mm of the one shown, except
    on a step that's over 10 times as long as its gain in depth. A path that never bends is packed
    and reported as its rows' positions would be, to the millimetre.
11. Every well in the usual file or the file of angles is searched or listed as unsurveyed, or the
    run stops.
12. A report in feet has the same wells, in the same order and with the same `MAY COLLIDE` marks, as
    the report in metres for the same limit.
13. `pack` never destroys a file that isn't a packed one. It takes a file for a packed one if it
    begins with `OLDBORE`.
14. A length means the same millimetre in feet as in metres.

## Other rules
- Once it's rounded to the millimetre, a length in either unit can be at most 1,000,000,000 m either
  side of zero, and a depth or a radius can't be negative.
- A path leaves the range of coordinates if any point of it, even between rows, is over 0.49 mm
  outside.
- A path that bends anywhere is kept as straight pieces that stay within 24 mm of its arcs, and its
  radius grows by 24 mm to cover that. So its clearance is 24 mm less than the distance less both
  radii, or 48 mm if both paths bend. A radius with no room to grow gets shorter pieces instead.
- The order of the runs in a packed file follows how its inputs are laid out. So a field of long,
  straight wells has the same runs by angles as by positions, but maybe in another order.
- Two rows of angles that name the same direction make no bend. So 0 and 360 are one azimuth, and
  the azimuth doesn't matter at an inclination of 0 or 180. A turn may be over 120 degrees by the
  floats' error, which is about 1e-12 of a degree.
- The usual file is checked before the file of angles, and the first bad row is the one reported.
- A distance is worked out to the nearest micrometre, and then rounded down to the millimetre. So a
  well that's up to 0.999 mm beyond the limit is listed too.
- A report in feet converts the millimetres that the report in metres shows, which still decide the
  wells and their order. So a well that's left out may have the same clearance in feet as one that's
  listed. The first line gives the limit to the nearest hundredth of a foot.
- If two places are equally close, as on parallel paths, the report gives the one that's shallowest
  on the plan, and then on the well.
- Wells are listed by clearance and then by name. Unsurveyed ones are listed by map distance and
  then by name, with unknown locations last.
- `--within` has no default. Damage anywhere in a packed file stops a search, even one that wouldn't
  have read that part.
- A real bore curves between stations that are given by position, and its radius has to cover that.
- A well with just one station and no angles below it counts as unsurveyed, and is located at that
  station.
- A name loses any Unicode white space at its ends, and is otherwise shown as it's spelled. A well's
  rows needn't be together.
- Columns may be in any order and either case. Empty rows are ignored, and so are other columns,
  unless README.md refuses their headings. A missing or repeated column is reported before those.
- A row with no depth has to be its well's only row, and has both `east` and `north` or neither.
- `pack` replaces its output whole or not at all, and refuses to write over either input. If
  it's killed, a hidden file may stay beside the output until the next `pack` to that name.
- `pack` looks at its output before it reads the surveys, and again before it saves. A file that
  another program saves there during that last step is still replaced. An output that can't be read
  is refused, unless it's empty. Standard output or error is written to whatever it holds.
- `pack` prints no summary if the packed file itself goes to standard output, and no warnings if it
  goes to standard error, as with `-o /dev/stdout 2>&1`.
- The warnings follow the summary, and go by their depths as rounded to the millimetre. Names are in
  the order of their bytes, with control characters escaped. A plan gets no warning.
- A packed file, a survey, a plan or a file of angles that changes in place while it's read stops
  the run. A change is seen by the file's size and its time, so one that keeps both isn't.
