// Lays out what a search finds, for a person to read.

import unicode
import ./geometry { Length }
import ./metres
import ./search { Nearby, Unchecked }

pub fn nearby_section(wells: [Nearby], surveyed_count: Size, within: Length) -> Text {
  title = "Surveyed wells with a clearance of {metres.format(within)} m or less: "
    + "{wells.size} of {surveyed_count}"

  rows = wells.map(
    well => [
      copy well.name,
      metres.format(well.clearance),
      metres.format(well.approach.millimetres()),
      metres.format(well.approach.plan_depth),
      metres.format(well.approach.well_depth),
      if well.clearance <= 0 { "MAY COLLIDE" } else { "" },
    ].list()
  )

  section(title, ["well", "clearance", "distance", "plan depth", "well depth"], rows)
}

pub fn unsurveyed_section(wells: [Unchecked]) -> Text {
  title = "Unsurveyed wells, which could not be checked: {wells.size}"
  rows = wells.map(well => {
    [well.name, well.map_distance.map(metres.format) else "unknown"].list()
  })

  section(title, ["well", "map distance"], rows)
}

// The first column has names, and the others under a heading have numbers.
fn section(title: Str, take headings: List<Text>, take rows: List<List<Text>>) -> Text {
  if rows.is_empty() { return "{title}\n" }
  alignments = List.filled_by(headings.size, n => if n == 0 { unicode.Align.left } else { :right })
  rows.insert(0, headings)
  "{title}\n\n{unicode.format_table(rows, alignments)}"
}
