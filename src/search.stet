// Searches a packed file for the wells that come near a plan.

import ./approach { Approach }
import ./bores { Segment, Station, WellSegment }
import ./geometry { Length }
import ./packed { Packed }
import ./plan { Closest, Plan }
import ./run_format

// A well at its closest approach. A negative clearance means that the two paths may meet.
pub data Nearby { name: Text, radius: Length, clearance: Int, approach: Approach }

// Whether comparing a piece of a well with some piece of the plan gives this approach, and its
// clearance is at most `within`.
pub spec fn is_flagged(plan: Plan, within: Length, part: WellSegment, found: Approach) -> Bool {
  plan.gives(part.segment, found)
    and found.micrometres / 1000 - plan.bore.radius - part.radius <= within
}

// Returns the leaves of the file's tree that may hold a well with a clearance of at most `within`.
pub fn leaves_near(file: Packed, plan: Plan, within: Length) -> List<Int> {
  claim if succeeds {
    every leaf in result { 0 <= leaf < file.tree.leaf_count }
  }

  claim every bytes: List<u8> {
    if succeeds and file.holds(bytes) { has_near_leaves(result, bytes, plan, within) }
  }

  // The tree's boxes already include each well's own radius.
  leaves = file.tree.find(box => plan.may_reach(box, within + plan.bore.radius))
  prove every part: WellSegment {
    every found: Approach {
      if is_flagged(plan, within, part, found) {
        plan.reaches(part.segment, within + plan.bore.radius + part.radius)
      }
    }
  }

  leaves
}

// Whether these include each leaf whose box holds a piece of a well that would be flagged.
pub spec fn has_near_leaves(leaves: [Int], file: [u8], plan: Plan, within: Length) -> Bool {
  every leaf in 0..packed.leaf_count(file) {
    every part: WellSegment {
      every found: Approach {
        if packed.leaf_box(file, leaf) is some(box)
            and box.holds(part.bounds())
            and is_flagged(plan, within, part, found) {
          leaves.has(leaf)
        }
      }
    }
  }
}

// The closest approach of one run of a well.
pub data Found { name: Text, radius: Length, approach: Approach }

// Whether each piece of a leaf's run that would be flagged has been found, at least as close.
pub spec fn has_found_run(
  runs: [Found],
  file: [u8],
  leaf: Int,
  plan: Plan,
  within: Length,
) -> Bool {
  every part: WellSegment {
    every found: Approach {
      if run_format.has_segment(packed.run_of(file, leaf), part)
          and is_flagged(plan, within, part, found) {
        any run in runs { run.name.bytes == part.name and run.approach <= found }
      }
    }
  }
}

// Whether the file has a piece of this well that would be flagged with just this approach.
pub spec fn Found.is_real(self, file: [u8], plan: Plan, within: Length) -> Bool {
  any segment: Segment {
    part = WellSegment { name: @name.bytes, radius: @radius, segment }
    packed.has_segment(file, part) and is_flagged(plan, within, part, @approach)
  }
}

// Returns the runs of these leaves that are near enough.
pub fn closest_approaches(file: Packed, leaves: [Int], plan: Plan, within: Length) -> List<Found> {
  claim every bytes: List<u8> {
    if succeeds and file.holds(bytes) and packed.is_current(bytes) {
      are_found(result, bytes, leaves, plan, within)
    }
  }

  var found = List<Found>(), stations = List<Station>()
  for done, leaf in leaves {
    invariant every bytes: List<u8> {
      if file.holds(bytes) and packed.is_current(bytes) {
        are_found(found, bytes, leaves[..done], plan, within)
      }
    }

    (name, radius) = file.read_run(leaf, edit stations)
    var closest = Closest { reach: within + plan.bore.radius + radius }
    plan.compare(stations, edit closest)
    spec before = found
    spec named = name.bytes
    if closest.approach is some(approach) { found.push(Found { name, radius, approach }) }
    prove every bytes: List<u8> {
      if file.holds(bytes) and packed.is_current(bytes) {
        are_found(found, bytes, leaves[..done + 1], plan, within)
      }
    } by {
      run_format.run_has_its_segments(packed.run_of(bytes, leaf), named, radius, stations)
      prove are_found(found[before.size..], bytes, [leaf], plan, within)
      finds_join(before, leaves[..done], found[before.size..], [leaf], bytes, plan, within)
      prove found == before + found[before.size..], leaves[..done + 1] == leaves[..done] + [leaf]
    }
  }

  found
}

// Whether these have all that would be flagged in the leaves' runs, and nothing that wouldn't be.
pub spec fn are_found(
  runs: [Found],
  file: [u8],
  leaves: [Int],
  plan: Plan,
  within: Length,
) -> Bool {
  (every leaf in leaves { has_found_run(runs, file, leaf, plan, within) })
    and every run in runs { run.is_real(file, plan, within) }
}

pub proof fn finds_join(
  runs: [Found],
  leaves: [Int],
  more: [Found],
  others: [Int],
  file: [u8],
  plan: Plan,
  within: Length,
) {
  require are_found(runs, file, leaves, plan, within), are_found(more, file, others, plan, within)

  claim are_found(runs + more, file, leaves + others, plan, within)
}

// Returns the wells that the runs belong to, closest first, and then by name.
pub fn nearby_wells(runs: [Found], plan_radius: Length) -> List<Nearby> {
  // Each well appears once.
  claim if succeeds {
    every i in 0..result.size {
      every j in 0..i { result[i].name != result[j].name }
    }
  }

  // Every run's well is listed, and no farther away than that run.
  claim every run in runs {
    any well in result { well.name == run.name and well.approach <= run.approach }
  }

  // No other well is listed, and each has the approach and the radius of its own runs.
  claim every well in result {
    (any run in runs { run.name == well.name and run.approach == well.approach })
      and any run in runs { run.name == well.name and run.radius == well.radius }
  }

  // The nearest come first.
  claim every i in 1..result.size { result[i - 1].clearance <= result[i].clearance }

  // A clearance is the distance less both radii, and is rounded down by less than a millimetre.
  claim if succeeds {
    every well in result {
      0 <= well.approach.micrometres - 1000 * (well.clearance + well.radius + plan_radius) < 1000
    }
  }

  var wells = List<Nearby>()
  for name, (radius, approach) in closest_of_each_well(runs) {
    clearance = approach.millimetres() - radius - plan_radius
    wells.push(Nearby { name, radius, clearance, approach })
  }

  wells.sort_by(well => (well.clearance, well.name[..]))
  wells
}

// Returns the radius and the closest approach of each well, by its name.
fn closest_of_each_well(runs: [Found]) -> Map<Text, (Length, Approach)> {
  claim are_closest(result, runs)

  var wells = Map<Text, (Length, Approach)>()
  for done, run in runs {
    invariant are_closest(wells, runs[..done])

    edit closest = wells.get_or_insert(run.name, (run.radius, run.approach))
    closest.1 = min(closest.1, run.approach)
  }

  wells
}

spec fn are_closest(wells: Map<Text, (Length, Approach)>, runs: [Found]) -> Bool {
  (every run in runs { wells.get(run.name) is some(well) and well.1 <= run.approach })
    and every name, well in wells {
      (any run in runs { run.name == name and run.approach == well.1 })
        and any run in runs { run.name == name and run.radius == well.0 }
    }
}
