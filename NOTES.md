# Notes

## Open questions
- **Should a survey that may be cut short be refused?** A CSV file has no checksum, and we accept a
  last line with no ending. So one that stops early, as when a pipe's writer dies, is usually packed
  as far as it goes. Requiring the ending would catch most cuts, and refuse some hand-made files.
- **Can an input be changed in place while a run reads it?** We notice by its size and its time. A
  write that keeps both, as one through a memory mapping can, leaves `pack` with a mix of old and
  new rows. Reading each input twice would catch more of those, and would be slower.
- **What does a survey look like?** SPEC.md names no format. We read CSV with a position for each
  station. Surveys that have only inclination and azimuth have to be worked into positions first.
- **What lies between two stations?** We take a straight line. A real bore curves, so the radius has
  to cover that too. Nothing is assumed above the first station or below the last.
- **How near is near?** SPEC.md gives no distance, and a default would pass for safety advice, so
  the user has to give one.
- **Does uncertainty grow with depth?** SPEC.md gives each path one radius, and so do we.
- **Must damage stop a search that doesn't read the damaged part?** We say yes (rule 6), so every
  search sums the whole file, which is over half of its time. A checksum for each part would spare
  that, but would leave damage unnoticed until some search reached it.

## Rules that must always hold
1. Packing never hides a well. The search lists every well that comparing each piece of each path
   with each piece of the plan would flag, and no other.
2. A packed box always holds the box that it stands for.
3. Both paths' uncertainty comes off the clearance, and a clearance is never over 3 mm more than the
   CSV's own numbers give. Once those are rounded to the millimetre and the distance to the
   micrometre, it's never shown as more than it is.
4. Each well appears once, at its closest approach, with the depth along both paths.
5. A well with no survey is never passed as clear. It's always listed, apart from the others.
6. A damaged file or a row that can't be understood stops the run. It never makes a shorter report.
7. A saved file keeps its meaning. A change to the format gets a new version number.
8. Every row of an accepted survey or plan is read as a row. None is swallowed by another's cell.

## Other rules
- A number is rounded to the nearest millimetre as it's read, and can be at most 1,000,000,000 m
  either side of zero. A depth or a radius can't be negative.
- A distance is worked out to the nearest micrometre, and then rounded down to the millimetre. So a
  well that's up to 0.999 mm beyond the limit is listed too.
- If two places are equally close, as on parallel paths, the report gives the one that's shallowest
  on the plan, and then on the well.
- Wells are listed by clearance and then by name. Unsurveyed ones are listed by map distance and
  then by name, with unknown locations last.
- A well with just one station counts as unsurveyed, and is located at that station.
- A name loses any Unicode white space at its ends, and is otherwise shown as it's spelled. A well's
  rows needn't be together.
- Columns may be in any order and either case. Other columns and empty rows are ignored.
- A row with no depth has to be its well's only row, and has both `east` and `north` or neither.
- `pack` replaces its output whole or not at all, and refuses to write over its input. If it's
  killed, a hidden file may stay beside the output until the next `pack` to that name.
- `pack` prints no summary if the packed file itself goes to standard output.
- A packed file, a survey or a plan that changes in place while it's read stops the run. A change is
  seen by the file's size and its time, so one that keeps both isn't.
