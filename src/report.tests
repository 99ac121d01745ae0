import unicode
import ./approach
import ./bores { Location, Station, Unsurveyed }
import ./decimals
import ./footprint { Footprint }
import ./geometry { Coordinate, Point }

// The plain version of a section, which leaves the layout to the library.
fn plain_section(title: Str, take headings: List<Text>, take rows: List<List<Text>>) -> Text {
  if rows.is_empty() { return "{title}\n" }
  alignments = List.filled_by(headings.size, n => if n == 0 { unicode.Align.left } else { :right })
  rows.insert(0, headings)
  "{title}\n\n{unicode.format_table(rows, alignments)}"
}

// The plain version of a length. 381 mm is exactly 125 hundredths of a foot.
fn plain_length(millimetres: Int, unit: Unit, rounds_down: Bool = false) -> Text {
  if unit is :metres { return decimals.format(millimetres, places: 3) }
  var hundredths = (125 * millimetres).floor_div(381)
  if not rounds_down and (125 * millimetres).floor_mod(381) > 190 { hundredths += 1 }
  (F64(hundredths) / 100.0).to_fixed(2)
}

fn check_nearby(wells: [Nearby], unit: Unit) {
  rows = wells.map(
    well => [
      copy well.name,
      plain_length(well.clearance, unit, rounds_down: true),
      plain_length(well.approach.millimetres(), unit),
      plain_length(well.approach.plan_depth, unit),
      plain_length(well.approach.well_depth, unit),
      if well.clearance <= 0 { "MAY COLLIDE" } else { "" },
    ].list()
  )

  limit = if unit is :feet { "4.92 ft" } else { "1.500 m" }
  title = "Surveyed wells with a clearance of {limit} or less: {wells.size} of 9"
  headings: List<Text> = ["well", "clearance", "distance", "plan depth", "well depth"]
  expect nearby_section(wells, 9, 1500, unit) == "{plain_section(title, headings, rows)}\n".bytes
}

fn check_unsurveyed(wells: [Unsurveyed], unit: Unit) -> Text {
  origin = Station { depth: 0, point: Point { east: 0, north: 0, elevation: 0 } }
  all = roster.of(wells.list())
  listing = Listing(all, Footprint([origin, origin]))
  rows = List.filled_by(listing.count, place => {
    listed = listing.get(place)
    distance: Text = listed.map_distance.map(length => plain_length(length, unit)) else "unknown"
    ["{all.name(listed.well)}", distance].list()
  })

  title = "Unsurveyed wells, which could not be checked: {wells.size}"
  text = plain_section(title, ["well", "map distance"], rows)
  expect unsurveyed_section(all, listing, unit) == text.bytes
  text
}

test "nearby wells are laid out as the library would" (
  wells: List<(Text, Coordinate, approach.Approach)>,
  unit: Unit,
) {
  check_nearby(
    wells.map(((name, clearance, at)) => { Nearby { name, radius: 0, clearance, approach: at } }),
    unit,
  )
}

test "unsurveyed wells are laid out as the library would" (wells: List<Unsurveyed>, unit: Unit) {
  _ = check_unsurveyed(wells, unit)
}

test "plain names of any size are laid out as the library would" {
  names = List.filled_by(each(1, 3, 20), n => "Long name of a well!"[..n + 1])
  _ = check_unsurveyed(
    names.map(name => {
      Unsurveyed { name, location: Location { east: Int(7).pow(name.size % 15), north: 0 } }
    }),
    each(Unit.all),
  )
}

test "names that are wide, joined or unsafe are laid out as the library would" {
  name: Text = each(
    "A long plain name",
    "Añil",
    "油井七号",
    "e\u{301}\u{200e}\u{202e}\u{7f}\t.",
    "👩\u{200d}👩\u{200d}👧 ❤\u{fe0f}",
    "❤\u{200e}\u{fe0f} wider",
    "\u{200f}",
  )

  unit = each(Unit.all)
  _ = check_unsurveyed([Unsurveyed { name }, Unsurveyed { name: "B" }], unit)
  at = approach.Approach { micrometres: 5, plan_depth: 0, well_depth: 0 }
  check_nearby(
    [name, "B"].map(each_name => {
      Nearby { name: each_name, radius: 0, clearance: -1, approach: at }
    }),
    unit,
  )
}

test "a name can't move the cursor or start a line of its own" {
  expect check_unsurveyed(
    [Unsurveyed { name: "A\u{1b}[2J\nB", location: Location { east: 0, north: 0 } }],
    :metres,
  ).ends_with("\nA\u{fffd}[2J\u{fffd}B         0.000\n")
}

test "paths whose uncertainties just touch may collide" {
  clearance = each(-1, 0, 1)
  at = approach.Approach { micrometres: 5_000_000, plan_depth: 0, well_depth: 0 }
  well = Nearby { name: "A", radius: 0, clearance, approach: at }
  text = nearby_section([well], 1, 10, each(Unit.all))
  expect text.contains("MAY COLLIDE") == (clearance != 1)
}

// 26.889 m is 88.2185 ft.
test "a clearance in feet is rounded down, and the other lengths to the nearest" {
  at = approach.Approach { micrometres: 26_889_000, plan_depth: 26_889, well_depth: 26_889 }
  well = Nearby { name: "A", radius: 0, clearance: 26_889, approach: at }
  expect nearby_section([well], 1, 26_889, :feet)
    == """
      Surveyed wells with a clearance of 88.22 ft or less: 1 of 1

      well  clearance  distance  plan depth  well depth
      A         88.21     88.22       88.22       88.22


      """.bytes
}

// That's 183,458,744,761.354987 ft, which floats would round up.
test "a huge distance that's nearly halfway between two hundredths" {
  at = approach.Approach { micrometres: 55_918_225_403_261_000, plan_depth: 0, well_depth: 0 }
  check_nearby([Nearby { name: "A", radius: 0, clearance: 0, approach: at }], :feet)
}
