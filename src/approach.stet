// Finds where two segments come closest. Every distance and depth in a report is this one's.

import ./bores { Segment }
import ./geometry { Length, Point }
import ./vectors { Vector, difference }

// Approaches are ordered by distance, and those that tie by depth, so the closest is the same in
// whatever order the segments are compared. A micrometre is coarse enough that parallel paths tie
// despite the floats' errors, and fine enough that a true minimum doesn't tie with its
// surroundings.
pub data Approach { micrometres: Size, plan_depth: Length, well_depth: Length }

pub Approach is Ordered

// Rounds down, so that a well never seems farther away than it is.
pub fn Approach.millimetres(self) -> Size { @micrometres / 1000 }

pub fn between(plan: Segment, well: Segment) -> Approach {
  // Working from the plan's station keeps a map grid's large numbers out of the floats.
  along_plan = Vector.between(plan.top.point, plan.bottom.point)
  along_well = Vector.between(well.top.point, well.bottom.point)
  offset = Vector.between(plan.top.point, well.top.point)

  // The closest pair of points has an end of one segment in it, or else is where the two lines
  // pass. Each is given as a fraction of the way along the plan, and one along the well.
  passing = passing_fraction(plan, well)
  candidates = [
    (0.0, along_well.fraction_nearest(offset.scaled(-1.0))),
    (1.0, along_well.fraction_nearest(along_plan.minus(offset))),
    (along_plan.fraction_nearest(offset), 0.0),
    (along_plan.fraction_nearest(offset.plus(along_well)), 1.0),
    (passing, along_well.fraction_nearest(along_plan.scaled(passing).minus(offset))),
  ]

  var closest: Approach? = none
  for (on_plan, on_well) in candidates {
    apart = offset.plus(along_well.scaled(on_well)).minus(along_plan.scaled(on_plan))
    candidate = Approach {
      micrometres: nearest_whole(1000.0 * apart.dot(apart).sqrt()),
      plan_depth: depth_at(plan, on_plan),
      well_depth: depth_at(well, on_well),
    }

    closest = min(closest else candidate, candidate)
  }

  closest else panic("there are five candidates")
}

// Returns how far along the plan's segment it comes closest to the endless line of the well's. Any
// place will do if they're parallel.
fn passing_fraction(plan: Segment, well: Segment) -> F64 {
  normal = cross(plan.top.point, plan.bottom.point, well)
  squared_size = normal.dot(normal)
  if squared_size == 0.0 { return 0.0 }
  (cross(plan.top.point, well.top.point, well).dot(normal) / squared_size).clamp(0.0, 1.0)
}

// Returns the cross product of the step between two points with a segment. It's worked out in
// integers, since wells are often nearly parallel, and then floats would cancel to noise.
fn cross(from: Point, to: Point, segment: Segment) -> Vector {
  (x, y, z) = difference(from, to)
  (u, v, w) = difference(segment.top.point, segment.bottom.point)
  Vector {
    east: F64(i128(y) * w - i128(z) * v),
    north: F64(i128(z) * u - i128(x) * w),
    up: F64(i128(x) * v - i128(y) * u),
  }
}

fn depth_at(segment: Segment, fraction: F64) -> Length {
  segment.top.depth + nearest_whole(fraction * F64(segment.bottom.depth - segment.top.depth))
}

fn nearest_whole(number: F64) -> Int {
  number.round().to_int() else panic("coordinates are small enough for any distance to fit")
}
