# Notes

## Open questions
- **What does a survey look like?** SPEC.md names no format. We read CSV with a position for each
  station. Surveys that have only inclination and azimuth have to be worked into positions first.
- **What lies between two stations?** We take a straight line. A real bore curves, so the radius has
  to cover that too. Nothing is assumed above the first station or below the last.
- **How near is near?** SPEC.md gives no distance, and a default would pass for safety advice, so
  the user has to give one.
- **Does uncertainty grow with depth?** SPEC.md gives each path one radius, and so do we.

## Rules that must always hold
1. Packing never hides a well. The search lists every well that comparing each piece of each path
   with each piece of the plan would flag, and no other.
2. A packed box always holds the box that it stands for.
3. Both paths' uncertainty comes off the clearance, and a clearance is never shown as more than it is.
4. Each well appears once, at its closest approach, with the depth along both paths.
5. A well with no survey is never passed as clear. It's always listed, apart from the others.
6. A damaged file or a row that can't be understood stops the run. It never makes a shorter report.
