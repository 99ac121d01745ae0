// Why the floats can't bring two segments much nearer than their boxes.

part of approach

// A difference between two coordinates.
type Step = Int where -2 * geometry.max_length <= it <= 2 * geometry.max_length

// The gap between a segment from a to b and one from c to d.
spec fn gap_on_axis(a: Int, b: Int, c: Int, d: Int) -> Int {
  max(0, max(min(c, d) - max(a, b), min(a, b) - max(c, d)))
}

proof fn part_of_step(step: Step, fraction: F64) {
  require is_fraction(fraction)

  claim F64(min(step, 0)) - 0.001 <= F64(step) * fraction <= F64(max(step, 0)) + 0.001 by {
    cases step >= 0
  }
}

proof fn axis_is_beyond_boxes(
  a: geometry.Coordinate,
  b: geometry.Coordinate,
  on_plan: F64,
  c: geometry.Coordinate,
  d: geometry.Coordinate,
  on_well: F64,
) {
  require is_fraction(on_plan), is_fraction(on_well)

  spec apart = F64(c - a) + F64(d - c) * on_well + F64(b - a) * on_plan * -1.0
  claim F64(gap_on_axis(a, b, c, d)) - 0.01 <= apart.abs() <= 2.1e12

  part_of_step(b - a, on_plan)
  part_of_step(d - c, on_well)
  prove F64(min(c, d) - max(a, b)) - 0.01 <= apart
  prove apart <= F64(max(c, d) - min(a, b)) + 0.01
}

proof fn length_is_beyond_gaps(apart: Vector, east: Step, north: Step, up: Step) {
  require apart.is_under(2.1e12), east >= 0, north >= 0, up >= 0
  require F64(east) - 0.01 <= apart.east.abs(), F64(north) - 0.01 <= apart.north.abs()
  require F64(up) - 0.01 <= apart.up.abs()

  claim (1000.0 * apart.dot(apart).sqrt()).round().to_int() is some(found)
    and 0 <= found <= max_micrometres
    and east * east + north * north + up * up <= (found / 1000 + 2) * (found / 1000 + 2)

  if (1000.0 * apart.dot(apart).sqrt()).round().to_int() is some(found) {
    prove 0 <= found <= max_micrometres
    whole = F64(found / 1000)
    prove apart.dot(apart).sqrt() <= whole + 1.1
    prove apart.is_under(whole + 1.2)
    prove apart.dot(apart) <= (whole + 1.2) * (whole + 1.2)
    square_is_near(apart.east, east, whole)
    square_is_near(apart.north, north, whole)
    square_is_near(apart.up, up, whole)
  }
}

proof fn square_is_near(part: F64, gap: Step, whole: F64) {
  require gap >= 0, 0.0 <= whole <= 1e13, F64(gap) - 0.01 <= part.abs() <= whole + 1.2

  claim F64(gap) * F64(gap) <= part * part + 0.1 * whole + 0.1 by { cases part >= 0.0 }
}
