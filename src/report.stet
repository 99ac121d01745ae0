// Lays out what a search finds, for a person to read.

import ./geometry { Length }
import ./layout { Page }
import ./roster { Roster }
import ./search { Nearby }
import ./units { Unit }
import ./unsurveyed_listing { Listing }

const name_heading = "well"
const nearby_headings = ["clearance", "distance", "plan depth", "well depth"]
const map_heading = "map distance"
const collision_mark = "MAY COLLIDE"

fn figures_of(well: Nearby, unit: Unit) -> [Int; 4] {
  // A clearance is never shown as more than it is, which its nearest figure could be.
  claim unit.length_of(result[0]) <= 1000 * well.clearance < unit.length_of(result[0] + 1)

  [
    unit.floor_figure(well.clearance),
    unit.nearest_figure(well.approach.millimetres()),
    unit.nearest_figure(well.approach.plan_depth),
    unit.nearest_figure(well.approach.well_depth),
  ]
}

// Ends with the blank line between the sections.
pub fn nearby_section(
  wells: [Nearby],
  surveyed_count: Size,
  within: Length,
  unit: Unit,
) -> List<u8> {
  claim every well in wells { has_row(well.name.bytes) }

  var name_width = name_heading.size, widths = nearby_headings.map(heading => heading.size)
  for well in wells {
    name_width = max(name_width, layout.width_of(well.name))
    for k, figure in figures_of(well, unit) { widths[k] = max(widths[k], unit.format(figure).size) }
  }

  var page = Page(unit, 0)
  limit = unit.format(unit.nearest_figure(within))
  page.add("Surveyed wells with a clearance of {limit} {unit.symbol} or less: ")
  page.add("{wells.size} of {surveyed_count}\n\n")
  if wells.is_empty() { return page.finish() }

  page.add_name(name_heading, name_width)
  for k, heading in nearby_headings { page.add_word(heading, widths[k]) }
  page.end_line()
  for done, well in wells {
    invariant every earlier in wells[..done] { has_row(earlier.name.bytes) }

    page.add_name(well.name, name_width)
    for k, figure in figures_of(well, unit) { page.add_figure(figure, widths[k]) }
    if well.clearance <= 0 { page.add_word(collision_mark, collision_mark.size) }
    page.end_line()
  }

  page.end_line()
  page.finish()
}

// Whether a row has been started with this name.
pub spec fn has_row(name: [u8]) -> Bool {
  (any Page.add_name(_, added, _) returned _ { added.bytes == name })
    or any Page.add_plain_row(_, names, start, end, _, _, _) returned _ {
      0 <= start <= end <= names.size and names[start..end] == name
    }
}

pub simd fn unsurveyed_section(wells: Roster, listing: Listing, unit: Unit) -> List<u8> {
  proved require listing.count == wells.count()

  // Every unsurveyed well is listed by its name.
  claim if succeeds {
    every name in wells.all_names() { has_row(name) }
  }

  title = "Unsurveyed wells, which could not be checked: {listing.count}\n"
  if listing.count == 0 { return title.into_bytes() }

  are_plain = layout.is_plain(wells.names)
  var name_width = name_heading.size, width = map_heading.size
  for well in 0..wells.count() {
    (start, end) = wells.name_range(well)
    name_width =
      max(name_width, if are_plain { end - start } else { layout.width_of(wells.name(well)) })
  }

  if listing.get(max(0, wells.located_count() - 1)).map_distance is some(farthest) {
    width = max(width, unit.format(unit.nearest_figure(farthest)).size)
  }

  // There's room for the title, a blank line, the headings and each well's row.
  row_size = layout.plain_row_size(name_width, width)
  var page = Page(unit, title.size + 1 + (listing.count + 1) * row_size)
  page.add(title)
  page.end_line()
  page.add_name(name_heading, name_width)
  page.add_word(map_heading, width)
  page.end_line()
  for place in 0..listing.count {
    invariant every done in 0..place { has_row(wells.all_names()[listing.well_at(done)]) }

    listed = listing.get(place)
    if are_plain and listed.map_distance is some(distance) {
      (start, end) = wells.name_range(listed.well)
      page.add_plain_row(wells.names, start, end, name_width, unit.nearest_figure(distance), width)
      continue
    }

    page.add_name(wells.name(listed.well), name_width)
    match listed.map_distance {
      some(distance) => page.add_figure(unit.nearest_figure(distance), width)
      none => page.add_word("unknown", width)
    }

    page.end_line()
  }

  page.finish()
}
