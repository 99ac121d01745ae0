# Reviews

## 2027-01-09, of 7cb41e1
Two small bugs, both at the edge of a rule. I found no lost data and no panic.

Below, every survey and plan has the header `well,radius,depth,east,north,elevation` unless another
is given, and ` / ` is a new line. The plan is `P,1,0,0,0,0 / P,,1000,0,0,-1000`.

### Bugs
**1. One length, typed in feet and in metres, can be read as two that are 1 mm apart.** It takes a
length that ends in just half a millimetre, as some eighths of a foot do, and most of those agree.

- Pack `A,2,0,35.195,0,0 / A,,500,35.195,0,-500`, and run `near` with `--within 105.625 --feet` and
  with `--within 32.1945`, which is exactly the same limit. The two should list the same wells, by
  rule 12 in NOTES.md. **In feet A is listed (`1 of 1`), and in metres it isn't (`0 of 1`,** with a
  limit of `32.194 m`).
- Pack the sidetrack `ST,2,513.0165,5,0,-513` with the angles
  `well,depth,inclination,azimuth,unit / ST,1683.125,0,,ft / ST,2000,0,,ft`. It should be accepted,
  since 1683.125 ft is exactly 513.0165 m. **It's refused:** "a well's first angles have to be at its
  start's depth". A start at 514.1595 m with 1686.875 ft is accepted.

**2. The two depths can name places 1.5 m from the distance shown.** It takes a step that's far
longer than its gain in depth. No real hole has one, but the allowance of 3 m lets it in.

- Pack `A,0,100,-1.5,0,-100 / A,,100.001,1.5,0,-100`. Run `near --within 30` with the start
  `P,0,0,0,0,0` and the angles `well,depth,inclination,azimuth / P,0,0, / P,500,0, / P,600,5,0`. The
  plan bends, so README.md and rule 10 promise places whose distance is within 100 mm of the one
  shown. **The report gives a distance of 0.000 at depths 100.000 and 100.001, which are 1.5 m
  apart.** The clearance and the mark are right.

### For the owner to decide
Each of these is as README.md or NOTES.md describes. In each, `pack` succeeds, and `near --within 30`
leaves out a well that it should warn of, with exit code 0.

1. **Should a column that's nearly `unit` be refused?** With the start `A,2,0,-200,0,0`, the angles
   `well,depth,inclination,azimuth,unit / A,0,0,,ft / A,1500,0,,ft / A,2500,90,90,ft / A,3000,90,90,ft`
   give `MAY COLLIDE`. Call the column `units`, or leave a no-break space after `unit`, and it's
   ignored, so the feet are read as metres and A isn't listed. `pack`'s counts are the same.
2. **Should a `unit` column in the usual file be refused?** It's ignored even if it says `ft`. So
   `A,6,0,100,0,0,ft / A,,500,100,0,-500,ft`, whose clearance is 27.7 m, isn't listed.
3. **Should a well that only rises be questioned?** Many records give vertical depth, which grows
   downward. `A,2,0,200,0,0 / A,,500,0,0,-450` meets the plan, but with `450` it isn't listed.
4. **Gaps that you've already accepted,** which do hide a well:
   - A file that's cut short. With the start `A,2,0,200,0,-500`, the angles
     `A,0,90,270 / A,400,90,270` meet the plan. If the file stops at `27`, A isn't listed, and the
     counts that README.md says to check are the same.
   - Names that look the same but aren't "alike": `Ås 7` with its ring as a separate character on
     some rows, or a name that ends in U+200E. The path between the two spellings goes unchecked.
   - Positions that are far apart on a bend. Given by its two ends, a quarter circle of 300 m isn't
     listed for a plan that runs through its middle.

### What I tried
- 7,700 generated fields against exact fractions, with ties, parallel and crossing paths, limits at
  a well's clearance, mixed rows, shuffled columns and many spellings of numbers. Wells, order,
  distances and marks all agreed. Nine depths differed, by up to 6 cm, at places that tie to the
  micrometre.
- 1,092 bent wells of up to 300 rows in feet, against the arcs of test/arcs.py, in both units. No
  clearance was too great, and none was over 72 mm too small.
- Odd names, encodings, line endings and limits, a survey given twice, and the line that's blamed in
  200 large files with two bad rows each.
- 24,886 cut or altered packed files of both versions, and one joined to itself. All were refused.
- Outputs that are links, inputs or a full disk, `pack` piped into `near`, a survey that's cut,
  extended or replaced during `pack`, a killed `pack`, and four at once to one name.
- Large inputs: 500,000 wells in one place, 4.3 million unsurveyed wells, a path of 3 million
  stations and a line of 100 MB each took under 3 s. The slowest was listing all of 90,000 wells for
  an upright plan of 30,000 stations with 1 cm of noise, which took 44 s, or 1.4 s within 3,000 m.

## 2027-01-09, a second review, of d266364
One bug: a CSV file with a block of zeros in it can be accepted, which hides wells. I saw no panic,
and no wrong answer from a sound file. The code hasn't changed, so the two bugs above still stand.
The header and the plan are as above, and each search is `near --within 30`, unless another is given.

### Bug
**A CSV file that's damaged in the middle can make a shorter report, with exit code 0.** The damage
is a block of zero bytes, as a crash, a rescued disk or an unfinished download can leave.

    { echo well,radius,depth,east,north,elevation,note
      for k in $(seq 0 199); do for d in 0 500; do
        echo "W$k,2,$d,$((50 * (k - 80))),0,$((-d)),gyro survey of 1974"
      done; done; } > wells.csv
    dd if=/dev/zero of=wells.csv bs=4096 seek=1 count=1 conv=notrunc

Without the `dd`, the report has `W80  -3.000 … MAY COLLIDE`. With it, `pack` should stop, since by
rule 6 in NOTES.md a damaged file never makes a shorter report, and README.md excuses only one that's
cut short. **`pack` succeeds, 51 wells are gone, and the report says `0 of 147`,** without W80.

- The counts needn't change. Take `A,2,0,100,0,0,cased / A,2,500,0,0,-480,open /
  A,2,1000,100,0,-960,open` under the same header, and zero the 22 bytes after `ca`. It's still one
  surveyed well, but its `MAY COLLIDE` row is gone. A plan and a file of angles do the same.
- I zeroed each inner 4 KB block of a 400-well survey in turn. With a column of notes, 23 of 253
  files were accepted. With just the six columns, and the radius on each row, 3 of 165 were.

### For the owner to decide
An owner could have wanted each of these, but each can hurt a user, and exits with 0.

1. **Should a well that's only partly surveyed be pointed out?** NOTES.md assumes nothing above the
   first station or below the last, and the report doesn't say when that matters.
   - `A,2,400,0,0,-400 / A,,900,0,0,-900` has no survey of its top 400 m. The plan
     `P,1,0,0,0,0 / P,,300,0,0,-300` runs straight down that part, and A is in neither list.
   - `A,2,0,40,0,0` alone is listed as unsurveyed, 40 m away. Add `A,,1,40,0,-1`, a survey of its
     first metre, and it's in neither list.
2. **Should a `radius` column in a file of angles be refused?** It's ignored. With the start
   `A,2,0,40,0,0` and `well,depth,inclination,azimuth,radius / A,0,0,,2 / A,900,0,,45`, A isn't
   listed, though 45 m reaches the plan. The usual file refuses a radius that grows like that.
3. **Should a second `--angles` be refused?** The first is dropped unread, even if there's no such
   file. Take the starts `A,2,0,150,0,0 / B,2,0,900,0,0`, with `A,0,0, / A,500,45,270` in one file
   and B's angles in another. The first alone gives `MAY COLLIDE`. With both, A is only listed as
   unsurveyed, 150 m away. A second `--within` wins too.
4. **Should `pack` refuse to replace a file that isn't a packed one?** `pack starts.csv -o angles.csv`,
   with `-o` typed for `--angles`, destroys the angles. `cat wells.csv | oldbores pack /dev/stdin -o
   wells.csv` destroys the survey.
5. **Should a search that's plainly of the wrong thing be questioned?** Swap `east` and `north` in
   example/plan.csv, and the report is `0 of 3`, for a plan that's 8,000 km from the field. A survey
   with only a header packs, and gives `0 of 0`. So does a whole survey with a last column of notes,
   if its lines end in U+0085 or U+2028.

### What I tried
- The basin of bench/basin.py, with 40 plans. The first release's program, today's on the first
  release's 80 MB file, and today's on rows by well and on rows by depth printed the same reports.
- 84,000 map distances against exact integers, for plans that circle, spiral, scribble and double
  back on a line. All agreed, as did their order.
- 12,000 forged files of both versions with a correct checksum, and 6,000 files of angles at the
  edges of each range. None caused a panic, and each path that was accepted met itself as a plan.
- 1,486 overwritten bytes and blocks in a packed file of 39 MB. All were refused.
- Control characters and other scripts in names, stray quotes, signals during a read, a pipe that
  doesn't block, closed and full outputs, and other spellings of an input's path as the output.
- Plans of 20,000 stations, against the basin, 200 parallel wells as dense, and 500,000 unsurveyed
  wells. Most searches took about a second or less. Two extreme ones were slow, and I haven't counted
  them as bugs:
  - 500,000 unsurveyed wells at the placeholder `0,0` took **76 s** for a plan from
    `512032,6204000,0` in steps of 0.3 m (0.18 east, 0.24 down), and 0.07 s with the plan 1 m farther
    east. About one start in 100 is like that. With 100,000 wells and steps of 1 m, it took 4 s.
  - Listing all of 100,000 upright wells, spread over 600 km, for an upright plan took 28 s.
