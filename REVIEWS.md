# Reviews

## 2027-01-09, of 7cb41e1
Two small bugs, both at the edge of a rule. I found no lost data and no panic.

Below, every survey and plan has the header `well,radius,depth,east,north,elevation` unless another
is given, and ` / ` is a new line. The plan is `P,1,0,0,0,0 / P,,1000,0,0,-1000`.

### Bugs
**1. One length, typed in feet and in metres, can be read as two that are 1 mm apart.** It takes a
length that ends in just half a millimetre, as some eighths of a foot do, and most of those agree.

- Pack `A,2,0,35.195,0,0 / A,,500,35.195,0,-500`, and run `near` with `--within 105.625 --feet` and
  with `--within 32.1945`, which is exactly the same limit. The two should list the same wells, by
  rule 12 in NOTES.md. **In feet A is listed (`1 of 1`), and in metres it isn't (`0 of 1`,** with a
  limit of `32.194 m`).
- Pack the sidetrack `ST,2,513.0165,5,0,-513` with the angles
  `well,depth,inclination,azimuth,unit / ST,1683.125,0,,ft / ST,2000,0,,ft`. It should be accepted,
  since 1683.125 ft is exactly 513.0165 m. **It's refused:** "a well's first angles have to be at its
  start's depth". A start at 514.1595 m with 1686.875 ft is accepted.

**2. The two depths can name places 1.5 m from the distance shown.** It takes a step that's far
longer than its gain in depth. No real hole has one, but the allowance of 3 m lets it in.

- Pack `A,0,100,-1.5,0,-100 / A,,100.001,1.5,0,-100`. Run `near --within 30` with the start
  `P,0,0,0,0,0` and the angles `well,depth,inclination,azimuth / P,0,0, / P,500,0, / P,600,5,0`. The
  plan bends, so README.md and rule 10 promise places whose distance is within 100 mm of the one
  shown. **The report gives a distance of 0.000 at depths 100.000 and 100.001, which are 1.5 m
  apart.** The clearance and the mark are right.

### For the owner to decide
Each of these is as README.md or NOTES.md describes. In each, `pack` succeeds, and `near --within 30`
leaves out a well that it should warn of, with exit code 0.

1. **Should a column that's nearly `unit` be refused?** With the start `A,2,0,-200,0,0`, the angles
   `well,depth,inclination,azimuth,unit / A,0,0,,ft / A,1500,0,,ft / A,2500,90,90,ft / A,3000,90,90,ft`
   give `MAY COLLIDE`. Call the column `units`, or leave a no-break space after `unit`, and it's
   ignored, so the feet are read as metres and A isn't listed. `pack`'s counts are the same.
2. **Should a `unit` column in the usual file be refused?** It's ignored even if it says `ft`. So
   `A,6,0,100,0,0,ft / A,,500,100,0,-500,ft`, whose clearance is 27.7 m, isn't listed.
3. **Should a well that only rises be questioned?** Many records give vertical depth, which grows
   downward. `A,2,0,200,0,0 / A,,500,0,0,-450` meets the plan, but with `450` it isn't listed.
4. **Gaps that you've already accepted,** which do hide a well:
   - A file that's cut short. With the start `A,2,0,200,0,-500`, the angles
     `A,0,90,270 / A,400,90,270` meet the plan. If the file stops at `27`, A isn't listed, and the
     counts that README.md says to check are the same.
   - Names that look the same but aren't "alike": `Ås 7` with its ring as a separate character on
     some rows, or a name that ends in U+200E. The path between the two spellings goes unchecked.
   - Positions that are far apart on a bend. Given by its two ends, a quarter circle of 300 m isn't
     listed for a plan that runs through its middle.

### What I tried
- 7,700 generated fields against exact fractions, with ties, parallel and crossing paths, limits at
  a well's clearance, mixed rows, shuffled columns and many spellings of numbers. Wells, order,
  distances and marks all agreed. Nine depths differed, by up to 6 cm, at places that tie to the
  micrometre.
- 1,092 bent wells of up to 300 rows in feet, against the arcs of test/arcs.py, in both units. No
  clearance was too great, and none was over 72 mm too small.
- Odd names, encodings, line endings and limits, a survey given twice, and the line that's blamed in
  200 large files with two bad rows each.
- 24,886 cut or altered packed files of both versions, and one joined to itself. All were refused.
- Outputs that are links, inputs or a full disk, `pack` piped into `near`, a survey that's cut,
  extended or replaced during `pack`, a killed `pack`, and four at once to one name.
- Large inputs: 500,000 wells in one place, 4.3 million unsurveyed wells, a path of 3 million
  stations and a line of 100 MB each took under 3 s. The slowest was listing all of 90,000 wells for
  an upright plan of 30,000 stations with 1 cm of noise, which took 44 s, or 1.4 s within 3,000 m.
