import random
import ./bores { Bore, Well, Wells, segment_at }
import ./geometry { Point, max_length }
import ./samples
import ./source { Source }

fn search_file(stored: Source, planned: Bore, within: Length) -> List<Nearby> {
  file = packed.open(stored)
  plan = Plan(planned)
  found = closest_approaches(file, leaves_near(file, plan, within), plan, within)
  nearby_wells(found, planned.radius)
}

fn pack(surveyed: [Well]) -> Source { :loaded(samples.encode(Wells { surveyed, unsurveyed: [] })) }

fn search(surveyed: [Well], planned: Bore, within: Length) -> List<Nearby> {
  search_file(pack(surveyed), planned, within)
}

// Compares every segment of every well with every segment of the plan, with no file and no boxes.
fn full_comparison(wells: [Well], planned: Bore, within: Length) -> List<Nearby> {
  var flagged = List<Nearby>()
  for well in wells {
    var approaches = List<Approach>()
    for i in 0..planned.stations.size - 1 {
      for j in 0..well.bore.stations.size - 1 {
        approaches.push(
          approach.between(segment_at(planned.stations, i), segment_at(well.bore.stations, j))
        )
      }
    }

    best = approaches.min() else panic("a bore has a segment")
    clearance = best.micrometres / 1000 - planned.radius - well.bore.radius
    if clearance <= within {
      flagged.push(Nearby { name: well.name, radius: well.bore.radius, clearance, approach: best })
    }
  }

  flagged.sorted_by(well => (well.clearance, copy well.name))
}

test "agrees with a full comparison, with each well in turn just in and just out" {
  // In the narrowest field, a millimetre matters and many distances tie.
  width = each(100, 100_000, 1_000_000_000)
  var rng = random.new(width + each(0..3))
  wells = samples.crooked_wells(edit rng, width, 50).surveyed
  planned = samples.crooked_bore(edit rng, width, 12)
  all = full_comparison(wells, planned, max_length)
  expect all.size == wells.size

  file = pack(wells)
  for edge in all {
    for within in [edge.clearance - 1, edge.clearance] {
      if within < 0 { continue }
      expect search_file(file, planned, within) == all.filter(well => well.clearance <= within)
    }
  }
}

test "agrees with a full comparison on any paths at all" (
  bores: List<Bore>,
  planned: Bore,
  within: Length,
) {
  wells = List.filled_by(bores.size, number => Well { name: "{number}", bore: bores[number] })
  expect search(wells, planned, within) == full_comparison(wells, planned, within)
}

// A station every 10 m.
fn vertical(east: Int, north: Int, radius: Length) -> Bore {
  stations = List.filled_by(60, n => Station {
    depth: n * 10_000,
    point: Point { east, north, elevation: -n * 10_000 },
  })

  Bore { radius, stations }
}

// A vertical well's boxes are as tight as boxes get, so they leave no room for a slip.
test "a well that's exactly at the limit is listed, on any side" {
  (east, north) = each((50_000, 0), (-50_000, 0), (0, 50_000), (0, -50_000), (30_000, -40_000))
  wells = [Well { name: "A", bore: vertical(east, north, 7000) }]
  approach_at_top = Approach { micrometres: 50_000_000, plan_depth: 0, well_depth: 0 }
  expect search(wells, vertical(0, 0, 3000), 40_000)
    == [Nearby { name: "A", radius: 7000, clearance: 40_000, approach: approach_at_top }]
  expect search(wells, vertical(0, 0, 3000), 39_999) == []
}

test "a distant well is listed if either radius reaches" {
  (well_radius, plan_radius) = each((900_001, 0), (0, 900_001))
  wells = [Well { name: "A", bore: vertical(900_000, 0, well_radius) }]
  expect search(wells, vertical(0, 0, plan_radius), 0).map(well => well.clearance) == [-1]
}
