import ./bores { Station }
import ./geometry { max_length }

type Place = (Int, Int, Int)

// Depths run from 0 to 1,000,000, so a depth is also a fraction of the segment, in millionths.
fn segment(from: Place, to: Place) -> Segment {
  Segment {
    top: Station { depth: 0, point: Point { east: from.0, north: from.1, elevation: from.2 } },
    bottom: Station { depth: 1_000_000, point: Point { east: to.0, north: to.1, elevation: to.2 } },
  }
}

const vertical = segment((0, 0, 0), (0, 0, -1000))

test "segments that pass each other between their stations" {
  expect between(vertical, segment((-100, 7, -250), (900, 7, -250)))
    == Approach { micrometres: 7000, plan_depth: 250_000, well_depth: 100_000 }
}

test "segments that cross" {
  expect between(vertical, segment((-30, -30, 0), (30, 30, -1000)))
    == Approach { micrometres: 0, plan_depth: 500_000, well_depth: 500_000 }
}

test "a well that ends beside the plan, or starts below it" {
  expect between(vertical, segment((300, 400, 0), (3, 4, 0)))
    == Approach { micrometres: 5000, plan_depth: 0, well_depth: 1_000_000 }
  expect between(vertical, segment((2, 3, -1006), (2, 3, -2000)))
    == Approach { micrometres: 7000, plan_depth: 1_000_000, well_depth: 0 }
}

test "parallel segments meet at the plan's shallowest place" {
  expect between(vertical, segment((3, 4, -300), (3, 4, -2000)))
    == Approach { micrometres: 5000, plan_depth: 300_000, well_depth: 0 }
  expect between(vertical, segment((3, 4, -1500), (3, 4, 500)))
    == Approach { micrometres: 5000, plan_depth: 0, well_depth: 750_000 }
}

test "a segment whose stations are at one place" {
  dot = segment((3, 4, -600), (3, 4, -600))
  expect between(vertical, dot)
    == Approach { micrometres: 5000, plan_depth: 600_000, well_depth: 0 }
  expect between(dot, dot) == Approach { micrometres: 0, plan_depth: 0, well_depth: 0 }
}

test "long segments that are all but parallel still cross" {
  far = each(1_000_000, 1_000_000_007, max_length - 100)
  plan = segment((-far, -far + 5, far), (far, far - 5, -far))
  well = segment((-far + 3, -far + 3, far), (far - 3, far - 3, -far))
  expect between(plan, well)
    == Approach { micrometres: 0, plan_depth: 500_000, well_depth: 500_000 }
}

type Small = Int where -6 <= it <= 6
type SmallPlace = (Small, Small, Small)

fn distance_at(plan: Segment, on_plan: F64, well: Segment, on_well: F64) -> F64 {
  var total = 0.0
  for (a, b, c, d) in [
    (plan.top.point.east, plan.bottom.point.east, well.top.point.east, well.bottom.point.east),
    (plan.top.point.north, plan.bottom.point.north, well.top.point.north, well.bottom.point.north),
    (
      plan.top.point.elevation,
      plan.bottom.point.elevation,
      well.top.point.elevation,
      well.bottom.point.elevation,
    ),
  ] {
    total += (F64(a) + on_plan * F64(b - a) - F64(c) - on_well * F64(d - c)).powi(2)
  }

  1000.0 * total.sqrt()
}

// Returns the least value of a convex function between 0 and 1, by narrowing in on it.
fn least(f: fn(F64) -> F64) -> F64 {
  var low = 0.0, high = 1.0
  for _ in 0..40 {
    third = (high - low) / 3.0
    if f(low + third) < f(high - third) { high -= third } else { low += third }
  }

  f(low)
}

test "agrees with a numeric search" (a: SmallPlace, b: SmallPlace, c: SmallPlace, d: SmallPlace) {
  (plan, well) = (segment(a, b), segment(c, d))
  found = between(plan, well)
  searched = least(on_plan => least(on_well => distance_at(plan, on_plan, well, on_well)))
  at_depths = distance_at(plan, F64(found.plan_depth) / 1e6, well, F64(found.well_depth) / 1e6)

  // The distance is rounded to a micrometre, and the depths and the search add a little to that.
  expect (F64(found.micrometres) - searched).abs() <= 0.51
  expect (F64(found.micrometres) - at_depths).abs() <= 0.53
}
