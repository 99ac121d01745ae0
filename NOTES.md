# Notes

## Rules that must always hold
1. Packing never hides a well. A packed box always holds the box that it stands for, and the search
   lists every well that comparing each piece of each path with each piece of the plan would flag,
   and no other.
2. Both paths' uncertainty comes off the clearance, and neither rounding nor cutting a corner hides
   a well. A clearance is never over 3 mm more than the CSV's own numbers give, or than the arcs
   give for a path in angles, however long or sharp they are. The arcs use lengths as rounded to the
   millimetre, and angles unrounded. Once positions are rounded to the millimetre and the distance
   to the micrometre, their clearance is never shown as more than it is, in metres or in feet.
3. Each well appears once, at its closest approach, with the depth along both paths.
4. Every well in the usual file or the file of angles is searched or listed as unsurveyed, or the
   run stops. A well with no survey is never passed as clear, but always listed apart.
5. Every row of an accepted CSV file is read as a row, and none is swallowed by another's cell. A
   row that can't be understood, a zero byte anywhere in a CSV file, or damage anywhere in a packed
   file stops the run, and never makes a shorter report.
6. A saved file keeps its meaning, even if its survey would now be refused. A change to the format
   gets a new version number.
7. Where the well or the plan bends, a distance, a clearance or a map distance is off by at most
   100 mm, and the two depths name places whose distance is within 100 mm of the one shown, except
   on a step that's over 10 times as long as its gain in depth. A path that never bends is packed
   and reported as its rows' positions would be, to the millimetre.
8. A length means the same millimetre in feet as in metres. A report in feet has the same wells, in
   the same order and with the same `MAY COLLIDE` marks, as the one in metres for the same limit.
9. `pack` never destroys a named input, or a file that isn't a packed one. Beginning with `OLDBORE`
   is the whole test for a packed file. `pack` replaces its output whole or not at all. Its summary
   and its warnings never go into a packed file, so each is left out if its stream leads there.

## Other rules
### Reading the CSV files
- Once it's rounded to the millimetre, a length in either unit can be at most 1,000,000,000 m either
  side of zero, and a depth or a radius can't be negative.
- Columns may be in any order and either case, and empty rows are ignored. A missing or repeated
  column is reported before a heading that's refused.
- A name loses any Unicode white space at its ends, and is otherwise shown as it's spelled.
- A row with no depth has to be its well's only row, and has both `east` and `north` or neither. A
  well with just one station and no angles below it is unsurveyed, and is located at that station.
- The usual file is checked before the file of angles, and the first bad row is the one reported.
- Any input that changes in place while it's read stops the run, and so does a packed file. A change
  is seen by the file's size and its time, so one that keeps both isn't.

### Angles
- A path leaves the range of coordinates if any point of it, even between rows, is over 0.49 mm
  outside. A radius with no room to grow by 24 mm gets shorter pieces instead.
- Two rows of angles that name the same direction make no bend. So 0 and 360 are one azimuth, and
  the azimuth doesn't matter at an inclination of 0 or 180. A turn may be over 120 degrees by the
  floats' error, which is about 1e-12 of a degree.
- The order of the runs in a packed file follows how its inputs are laid out. So a field of long,
  straight wells has the same runs by angles as by positions, but maybe in another order.

### The report
- A distance is worked out to the nearest micrometre, and then rounded down to the millimetre. So a
  well that's up to 0.999 mm beyond the limit is listed too.
- A report in feet converts the millimetres that the report in metres shows. So a well that's left
  out may have the same clearance in feet as one that's listed. The first line gives the limit to
  the nearest hundredth of a foot.
- If two places are equally close, as on parallel paths, the report gives the one that's shallowest
  on the plan, and then on the well.
- Wells are listed by clearance and then by name. Unsurveyed ones are listed by map distance and
  then by name, with unknown locations last.

### What `pack` writes
- `pack` looks at its output just before it saves. Unless that's a device or a descriptor, it also
  looks before it reads the surveys. A file that another program saves there during the last step is
  still replaced. An output that can't be read is refused, unless it's empty, and standard output or
  error is added to whatever it holds. If `pack` is killed, a hidden file may stay beside the output
  until the next `pack` to that name.
- The warnings follow the summary, and go by their depths as rounded to the millimetre. Names are in
  the order of their bytes, with control characters escaped.
