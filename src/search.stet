// Searches a packed file for the wells that come near a plan.

import ./approach { Approach }
import ./bores { Bore, Station, Unsurveyed }
import ./footprint { Footprint }
import ./geometry { Length }
import ./packed { Packed }
import ./plan { Closest, Plan }

// A well at its closest approach. A negative clearance means that the two paths may meet.
pub data Nearby { name: Text, radius: Length, clearance: Int, approach: Approach }

// Returns the wells whose clearance is at most `within`, closest first, and then by name.
pub fn nearby_wells(file: Packed, plan: Plan, within: Length) -> List<Nearby> {
  // Each well appears once.
  claim if succeeds {
    every i in 0..result.size {
      every j in 0..i { result[i].name != result[j].name }
    }
  }

  // A clearance is the distance less both radii, and is rounded down by less than a millimetre.
  claim if succeeds {
    every well in result {
      0
        <= well.approach.micrometres - 1000 * (well.clearance + well.radius + plan.bore.radius)
        < 1000
    }
  }

  var wells = List<Nearby>()
  for name, (radius, approach) in closest_approaches(file, plan, within) {
    clearance = approach.millimetres() - radius - plan.bore.radius
    wells.push(Nearby { name, radius, clearance, approach })
  }

  wells.sort_by(well => (well.clearance, well.name[..]))
  wells
}

// Returns the radius and the closest approach of each well that's near enough, by its name.
fn closest_approaches(file: Packed, plan: Plan, within: Length) -> Map<Text, (Length, Approach)> {
  var found = Map<Text, (Length, Approach)>(), stations = List<Station>()

  // The tree's boxes already include each well's own radius.
  for leaf in file.tree.find(box => plan.may_reach(box, within + plan.bore.radius)) {
    (name, radius) = file.surveyed_well(file.read_run(leaf, edit stations))
    var closest = Closest { reach: within + plan.bore.radius + radius }
    if found.get(name) is some((_, earlier)) { closest.offer(earlier) }
    plan.compare(stations, edit closest)
    if closest.approach is some(best) { found[name] = (radius, best) }
  }

  found
}

// An unsurveyed well, and how far its location is from the plan on a map. That isn't a clearance,
// since the well may go anywhere from there.
pub data Unchecked { name: Text, map_distance: Size? }

// Returns the wells nearest first, with those that have no location last.
pub fn unchecked_wells(wells: [Unsurveyed], planned: Bore) -> List<Unchecked> {
  // No unsurveyed well is left out, however far away it starts.
  claim result.size == wells.size
  claim every well in wells {
    any listed in result { listed.name == well.name }
  }

  var footprint = Footprint(planned.stations)
  var listed = wells.map(well => Unchecked {
    name: well.name,
    map_distance: well.location.map(location => footprint.distance_to(location)),
  })

  listed.sort_by(well => (well.map_distance else Int.max_value(), well.name[..]))
  listed
}
