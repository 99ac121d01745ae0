import unicode
import ./approach
import ./bores { Location, Station, Unsurveyed }
import ./footprint { Footprint }
import ./geometry { Coordinate, Point }

// The plain version of a section, which leaves the layout to the library.
fn plain_section(title: Str, take headings: List<Text>, take rows: List<List<Text>>) -> Text {
  if rows.is_empty() { return "{title}\n" }
  alignments = List.filled_by(headings.size, n => if n == 0 { unicode.Align.left } else { :right })
  rows.insert(0, headings)
  "{title}\n\n{unicode.format_table(rows, alignments)}"
}

fn check_nearby(wells: [Nearby]) {
  rows = wells.map(
    well => [
      copy well.name,
      metres.format(well.clearance),
      metres.format(well.approach.millimetres()),
      metres.format(well.approach.plan_depth),
      metres.format(well.approach.well_depth),
      if well.clearance <= 0 { "MAY COLLIDE" } else { "" },
    ].list()
  )

  title = "Surveyed wells with a clearance of 1.500 m or less: {wells.size} of 9"
  headings: List<Text> = ["well", "clearance", "distance", "plan depth", "well depth"]
  expect nearby_section(wells, 9, 1500) == "{plain_section(title, headings, rows)}\n".bytes
}

fn check_unsurveyed(wells: [Unsurveyed]) -> Text {
  origin = Station { depth: 0, point: Point { east: 0, north: 0, elevation: 0 } }
  all = roster.of(wells.list())
  listing = Listing(all, Footprint([origin, origin]))
  rows = List.filled_by(listing.count, place => {
    listed = listing.get(place)
    ["{all.name(listed.well)}", listed.map_distance.map(metres.format) else "unknown"].list()
  })

  title = "Unsurveyed wells, which could not be checked: {wells.size}"
  text = plain_section(title, ["well", "map distance"], rows)
  expect unsurveyed_section(all, listing) == text.bytes
  text
}

test "nearby wells are laid out as the library would" (
  wells: List<(Text, Coordinate, approach.Approach)>,
) {
  check_nearby(wells.map(((name, clearance, at)) => {
    Nearby { name, radius: 0, clearance, approach: at }
  }))
}

test "so are unsurveyed wells" (wells: List<Unsurveyed>) { _ = check_unsurveyed(wells) }

test "so are plain names of any size" {
  names = List.filled_by(each(1, 3, 20), n => "Long name of a well!"[..n + 1])
  _ = check_unsurveyed(names.map(name => {
    Unsurveyed { name, location: Location { east: Int(7).pow(name.size % 15), north: 0 } }
  }))
}

test "so are names that are wide, joined or unsafe" {
  name: Text = each(
    "A long plain name",
    "Añil",
    "油井七号",
    "e\u{301}\u{200e}\u{202e}\u{7f}\t.",
    "👩\u{200d}👩\u{200d}👧 ❤\u{fe0f}",
    "❤\u{200e}\u{fe0f} wider",
    "\u{200f}",
  )

  _ = check_unsurveyed([Unsurveyed { name }, Unsurveyed { name: "B" }])
  at = approach.Approach { micrometres: 5, plan_depth: 0, well_depth: 0 }
  check_nearby([name, "B"].map(each_name => {
    Nearby { name: each_name, radius: 0, clearance: -1, approach: at }
  }))
}

test "a name can't move the cursor or start a line of its own" {
  expect check_unsurveyed([
    Unsurveyed { name: "A\u{1b}[2J\nB", location: Location { east: 0, north: 0 } },
  ]).ends_with("\nA\u{fffd}[2J\u{fffd}B         0.000\n")
}

test "paths whose uncertainties just touch may collide" {
  clearance = each(-1, 0, 1)
  at = approach.Approach { micrometres: 5_000_000, plan_depth: 0, well_depth: 0 }
  text = nearby_section([Nearby { name: "A", radius: 0, clearance, approach: at }], 1, 10)
  expect text.contains("MAY COLLIDE") == (clearance != 1)
}
