// Searches a packed file for the wells that come near a plan.

import ./approach { Approach }
import ./bores { Station }
import ./geometry { Length }
import ./packed { Packed }
import ./plan { Closest, Plan }

// A well at its closest approach. A negative clearance means that the two paths may meet.
pub data Nearby { name: Text, radius: Length, clearance: Int, approach: Approach }

// Returns the leaves of the file's tree that may hold a well with a clearance of at most `within`.
pub fn leaves_near(file: Packed, plan: Plan, within: Length) -> List<Int> {
  // The tree's boxes already include each well's own radius.
  file.tree.find(box => plan.may_reach(box, within + plan.bore.radius))
}

// The closest approach of one run of a well.
pub data Found { name: Text, radius: Length, approach: Approach }

// Returns the runs of these leaves that are near enough.
pub fn closest_approaches(file: Packed, leaves: [Int], plan: Plan, within: Length) -> List<Found> {
  var found = List<Found>(), stations = List<Station>()
  for leaf in leaves {
    (name, radius) = file.read_run(leaf, edit stations)
    var closest = Closest { reach: within + plan.bore.radius + radius }
    plan.compare(stations, edit closest)
    if closest.approach is some(approach) { found.push(Found { name, radius, approach }) }
  }

  found
}

// Returns the wells that the runs belong to, closest first, and then by name.
pub fn nearby_wells(runs: [Found], plan_radius: Length) -> List<Nearby> {
  // Each well appears once.
  claim if succeeds {
    every i in 0..result.size {
      every j in 0..i { result[i].name != result[j].name }
    }
  }

  // Every run's well is listed, and no farther away than that run.
  claim every run in runs {
    any well in result { well.name == run.name and well.approach <= run.approach }
  }

  // No other well is listed, and each has the approach and the radius of its own runs.
  claim every well in result {
    (any run in runs { run.name == well.name and run.approach == well.approach })
      and any run in runs { run.name == well.name and run.radius == well.radius }
  }

  // The nearest come first.
  claim every i in 1..result.size { result[i - 1].clearance <= result[i].clearance }

  // A clearance is the distance less both radii, and is rounded down by less than a millimetre.
  claim if succeeds {
    every well in result {
      0 <= well.approach.micrometres - 1000 * (well.clearance + well.radius + plan_radius) < 1000
    }
  }

  var wells = List<Nearby>()
  for name, (radius, approach) in closest_of_each_well(runs) {
    clearance = approach.millimetres() - radius - plan_radius
    wells.push(Nearby { name, radius, clearance, approach })
  }

  wells.sort_by(well => (well.clearance, well.name[..]))
  wells
}

// Returns the radius and the closest approach of each well, by its name.
fn closest_of_each_well(runs: [Found]) -> Map<Text, (Length, Approach)> {
  claim are_closest(result, runs)

  var wells = Map<Text, (Length, Approach)>()
  for done, run in runs {
    invariant are_closest(wells, runs[..done])

    edit closest = wells.get_or_insert(run.name, (run.radius, run.approach))
    closest.1 = min(closest.1, run.approach)
  }

  wells
}

spec fn are_closest(wells: Map<Text, (Length, Approach)>, runs: [Found]) -> Bool {
  (every run in runs { wells.get(run.name) is some(well) and well.1 <= run.approach })
    and every name, well in wells {
      (any run in runs { run.name == name and run.approach == well.1 })
        and any run in runs { run.name == name and run.radius == well.0 }
    }
}
