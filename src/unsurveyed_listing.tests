import ./bores { Bore, Location, Station, Unsurveyed }
import ./geometry { Point, max_length }
import ./samples

// Tries both ways of sorting.
fn listed(wells: [Unsurveyed], planned: [Station]) -> List<(Text, Size?)> {
  all = roster.of(wells.list())
  listing = Listing(all, Footprint(planned), each(0, key_bits))
  List.filled_by(listing.count, place => {
    found = listing.get(place)
    ("{all.name(found.well)}", found.map_distance)
  })
}

test "agrees with a plain sort" (wells: List<Unsurveyed>, planned: Bore) {
  plain = wells.map(
    well => (
      copy well.name,
      well.location.map(at => samples.plain_map_distance(planned.stations, at)),
    )
  )
  expect listed(wells, planned.stations)
    == plain.sorted_by(((name, distance)) => (distance else Int.max_value(), copy name))
}

test "unsurveyed wells are all listed, by their distance on a map" {
  slanted = [(0, 0), (100, -500)].map(((east, elevation)) => Station {
    depth: -elevation,
    point: Point { east, north: 0, elevation },
  })

  wells = [
    Unsurveyed { name: "Lost" },
    Unsurveyed { name: "Past the end", location: Location { east: 130, north: 40 } },
    Unsurveyed { name: "Also lost" },
    Unsurveyed { name: "Beside", location: Location { east: 60, north: -7 } },
  ]

  expect listed(wells, slanted)
    == [("Beside", 7), ("Past the end", 50), ("Also lost", none), ("Lost", none)]
}

test "an unsurveyed well at the opposite corner of the map" {
  corner = Station { depth: 0, point: Point { east: max_length, north: max_length, elevation: 0 } }
  wells = [Unsurveyed { name: "A", location: Location { east: -max_length, north: -max_length } }]
  expect listed(wells, [corner, corner]) == [("A", 2_828_427_124_746)]
}
