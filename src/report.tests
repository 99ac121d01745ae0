import ./approach

test "a name can't move the cursor or start a line of its own" {
  expect unsurveyed_section([Unchecked { name: "A\u{1b}[2J\nB", map_distance: 0 }])
    .ends_with("\nA\u{fffd}[2J\u{fffd}B         0.000\n")
}

test "paths whose uncertainties just touch may collide" {
  clearance = each(-1, 0, 1)
  at = approach.Approach { micrometres: 5_000_000, plan_depth: 0, well_depth: 0 }
  text = nearby_section([Nearby { name: "A", radius: 0, clearance, approach: at }], 1, 10)
  expect text.contains("MAY COLLIDE") == (clearance != 1)
}
