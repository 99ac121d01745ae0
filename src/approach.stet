// Finds where two segments come closest. Every distance and depth in a report is this one's.

part proofs/approach

import ./bores { Segment }
import ./geometry { Length, Point }
import ./vectors { Vector, View, difference, is_fraction, larger, smaller }

// Approaches are ordered by distance, and those that tie by depth, so the closest is the same in
// whatever order the segments are compared. A micrometre is coarse enough that parallel paths tie
// despite the floats' errors, and fine enough that a true minimum doesn't tie with its
// surroundings.
pub data Approach { micrometres: Size, plan_depth: Length, well_depth: Length }

pub Approach is Ordered

// Rounds down, so that a well never seems farther away than it is.
pub fn Approach.millimetres(self) -> Size { @micrometres / 1000 }

// No two points on the map are farther apart.
const max_micrometres = 4000 * geometry.max_length

pub spec fn is_beyond_boxes(found: Approach, plan: Segment, well: Segment) -> Bool {
  reach = found.millimetres() + 2
  plan.bounds(0).squared_gap(well.bounds(0)) <= reach * reach
}

// How far the well's segment is above the plan's, along a direction.
pub spec fn separation(view: View, plan: Segment, well: Segment) -> F64 {
  smaller(view.height(well.top.point), view.height(well.bottom.point))
    - larger(view.height(plan.top.point), view.height(plan.bottom.point))
}

pub spec fn is_view_of(view: View, plan: Segment, well: Segment) -> Bool {
  view.is_sound()
    and view.sees(plan.top.point)
    and view.sees(plan.bottom.point)
    and view.sees(well.top.point)
    and view.sees(well.bottom.point)
}

// Whether the distance is as great as the segments are apart along any direction, or all but.
pub spec fn is_beyond_heights(found: Approach, plan: Segment, well: Segment) -> Bool {
  every view: View {
    if is_view_of(view, plan, well) {
      1000.0 * (separation(view, plan, well) - 4e-13 * view.extent) <= F64(found.micrometres) + 0.5
    }
  }
}

// Whether the depth is one of the segment's.
pub spec fn is_along(depth: Int, segment: Segment) -> Bool {
  min(segment.top.depth, segment.bottom.depth)
    <= depth
    <= max(segment.top.depth, segment.bottom.depth)
}

pub fn between(plan: Segment, well: Segment) -> Approach {
  claim never panics
  claim terminates
  claim result.micrometres <= max_micrometres

  // Whatever the floats lose, two segments never seem nearer than their boxes by 2 mm or more.
  claim is_beyond_boxes(result, plan, well)
  claim is_beyond_heights(result, plan, well)
  claim is_along(result.plan_depth, plan) and is_along(result.well_depth, well)

  // Working from the plan's station keeps a map grid's large numbers out of the floats.
  along_plan = Vector.between(plan.top.point, plan.bottom.point)
  along_well = Vector.between(well.top.point, well.bottom.point)
  offset = Vector.between(plan.top.point, well.top.point)

  // The closest pair of points has an end of one segment in it, or else is where the two lines
  // pass. Each is given as a fraction of the way along the plan, and one along the well.
  passing = passing_fraction(plan, well)
  candidates = [
    (0.0, along_well.fraction_nearest(offset.scaled(-1.0))),
    (1.0, along_well.fraction_nearest(along_plan.minus(offset))),
    (along_plan.fraction_nearest(offset), 0.0),
    (along_plan.fraction_nearest(offset.plus(along_well)), 1.0),
    (passing, along_well.fraction_nearest(along_plan.scaled(passing).minus(offset))),
  ]

  prove along_plan.is_under(2e12), along_well.is_under(2e12), offset.is_under(2e12)
  prove offset.scaled(-1.0).is_under(1e13), along_plan.minus(offset).is_under(1e13)
  prove offset.plus(along_well).is_under(1e13)
  prove along_plan.scaled(passing).minus(offset).is_under(1e13)
  prove every (on_plan, on_well) in candidates { is_fraction(on_plan) and is_fraction(on_well) }

  var closest: Approach? = none
  for done, (on_plan, on_well) in candidates {
    invariant (closest is none) == (done == 0)
    invariant if closest is some(best) {
      best.micrometres <= max_micrometres
        and is_beyond_boxes(best, plan, well)
        and is_beyond_heights(best, plan, well)
        and is_along(best.plan_depth, plan)
        and is_along(best.well_depth, well)
    }

    candidate = approach_at(plan, on_plan, well, on_well)
    closest = min(closest else candidate, candidate)
  }

  closest else panic("there are five candidates")
}

// Measures between two places, each given as a fraction of the way along its segment.
inline fn approach_at(plan: Segment, on_plan: F64, well: Segment, on_well: F64) -> Approach {
  proved require is_fraction(on_plan), is_fraction(on_well)
  claim never panics
  claim result.micrometres <= max_micrometres
  claim is_beyond_boxes(result, plan, well)
  claim is_beyond_heights(result, plan, well)
  claim is_along(result.plan_depth, plan) and is_along(result.well_depth, well)

  apart = Vector.between(plan.top.point, well.top.point)
    .plus(Vector.between(well.top.point, well.bottom.point).scaled(on_well))
    .minus(Vector.between(plan.top.point, plan.bottom.point).scaled(on_plan))

  spec (a, b, c, d) = (plan.top.point, plan.bottom.point, well.top.point, well.bottom.point)
  proof {
    axis_is_beyond_boxes(a.east, b.east, on_plan, c.east, d.east, on_well)
    axis_is_beyond_boxes(a.north, b.north, on_plan, c.north, d.north, on_well)
    axis_is_beyond_boxes(a.elevation, b.elevation, on_plan, c.elevation, d.elevation, on_well)
    length_is_beyond_gaps(
      apart,
      gap_on_axis(a.east, b.east, c.east, d.east),
      gap_on_axis(a.north, b.north, c.north, d.north),
      gap_on_axis(a.elevation, b.elevation, c.elevation, d.elevation),
    )
  }

  micrometres = nearest_whole(1000.0 * apart.length())
  prove every view: View {
    if is_view_of(view, plan, well) {
      1000.0 * (separation(view, plan, well) - 4e-13 * view.extent) <= F64(micrometres) + 0.5
    }
  } by {
    height_is_separation(view, plan, on_plan, well, on_well)
    length_is_beyond_height(view, apart, separation(view, plan, well), micrometres)
  }

  Approach { micrometres, plan_depth: depth_at(plan, on_plan), well_depth: depth_at(well, on_well) }
}

// Returns how far along the plan's segment it comes closest to the endless line of the well's. Any
// place will do if they're parallel.
fn passing_fraction(plan: Segment, well: Segment) -> F64 {
  claim is_fraction(result)

  normal = cross(plan.top.point, plan.bottom.point, well)
  squared_size = normal.dot(normal)
  if squared_size == 0.0 { return 0.0 }
  fraction = cross(plan.top.point, well.top.point, well).dot(normal) / squared_size
  if fraction > 0.0 { min(fraction, 1.0) } else { 0.0 }
}

// Returns the cross product of the step between two points with a segment. It's worked out in
// integers, since wells are often nearly parallel, and then floats would cancel to noise.
fn cross(from: Point, to: Point, segment: Segment) -> Vector {
  (x, y, z) = difference(from, to)
  (u, v, w) = difference(segment.top.point, segment.bottom.point)
  Vector {
    east: F64(i128(y) * w - i128(z) * v),
    north: F64(i128(z) * u - i128(x) * w),
    up: F64(i128(x) * v - i128(y) * u),
  }
}

fn depth_at(segment: Segment, fraction: F64) -> Length {
  proved require is_fraction(fraction)
  claim never panics
  claim is_along(result, segment)

  proof part_of_step(segment.bottom.depth - segment.top.depth, fraction)
  segment.top.depth + nearest_whole(fraction * F64(segment.bottom.depth - segment.top.depth))
}

fn nearest_whole(number: F64) -> Int {
  number.round().to_int() else panic("coordinates are small enough for any distance to fit")
}
