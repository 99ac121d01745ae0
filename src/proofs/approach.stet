// Why the floats can't bring two segments much nearer than their boxes are, or than they are along
// some direction.

part of approach

// A difference between two coordinates.
type Step = Int where -2 * geometry.max_length <= it <= 2 * geometry.max_length

// The gap between a segment from a to b and one from c to d.
spec fn gap_on_axis(a: Int, b: Int, c: Int, d: Int) -> Int {
  max(0, max(min(c, d) - max(a, b), min(a, b) - max(c, d)))
}

proof fn part_of_step(step: Step, fraction: F64) {
  require is_fraction(fraction)

  claim F64(min(step, 0)) - 0.001 <= F64(step) * fraction <= F64(max(step, 0)) + 0.001
}

proof fn axis_is_beyond_boxes(
  a: geometry.Coordinate,
  b: geometry.Coordinate,
  on_plan: F64,
  c: geometry.Coordinate,
  d: geometry.Coordinate,
  on_well: F64,
) {
  require is_fraction(on_plan), is_fraction(on_well)

  spec apart = F64(c - a) + F64(d - c) * on_well + F64(b - a) * on_plan * -1.0
  claim F64(gap_on_axis(a, b, c, d)) - 0.01 <= apart.abs() <= 2.1e12

  part_of_step(b - a, on_plan)
  part_of_step(d - c, on_well)
  prove F64(min(c, d) - max(a, b)) - 0.01 <= apart
  prove apart <= F64(max(c, d) - min(a, b)) + 0.01
}

proof fn length_is_beyond_gaps(apart: Vector, east: Step, north: Step, up: Step) {
  require apart.is_under(2.1e12), east >= 0, north >= 0, up >= 0
  require F64(east) - 0.01 <= apart.east.abs(), F64(north) - 0.01 <= apart.north.abs()
  require F64(up) - 0.01 <= apart.up.abs()

  claim (1000.0 * apart.dot(apart).sqrt()).round().to_int() is some(found)
    and 0 <= found <= max_micrometres
    and east * east + north * north + up * up <= (found / 1000 + 2) * (found / 1000 + 2)

  if (1000.0 * apart.dot(apart).sqrt()).round().to_int() is some(found) {
    prove 0 <= found <= max_micrometres
    whole = F64(found / 1000)
    prove apart.dot(apart).sqrt() <= whole + 1.1
    prove apart.is_under(whole + 1.2)
    prove apart.dot(apart) <= (whole + 1.2) * (whole + 1.2)
    square_is_near(apart.east, east, whole)
    square_is_near(apart.north, north, whole)
    square_is_near(apart.up, up, whole)
  }
}

proof fn square_is_near(part: F64, gap: Step, whole: F64) {
  require gap >= 0, 0.0 <= whole <= 1e13, F64(gap) - 0.01 <= part.abs() <= whole + 1.2

  claim F64(gap) * F64(gap) <= part * part + 0.1 * whole + 0.1
}

proof fn height_is_separation(
  view: View,
  plan: Segment,
  on_plan: F64,
  well: Segment,
  on_well: F64,
) {
  require is_view_of(view, plan, well), is_fraction(on_plan), is_fraction(on_well)

  spec apart = Vector.between(plan.top.point, well.top.point)
    .plus(Vector.between(well.top.point, well.bottom.point).scaled(on_well))
    .minus(Vector.between(plan.top.point, plan.bottom.point).scaled(on_plan))

  claim separation(view, plan, well) - 2e-13 * view.extent <= view.direction.dot(apart)
  claim separation(view, plan, well).abs() <= 6.3 * view.extent

  (u, extent) = (view.direction, view.extent)
  offset = Vector.between(plan.top.point, well.top.point)
  along_plan = Vector.between(plan.top.point, plan.bottom.point)
  along_well = Vector.between(well.top.point, well.bottom.point)
  steps_are_separation(view, plan, well)
  height_of_sum(u, offset, along_well, on_well, along_plan, on_plan, extent)
  errors_add(
    separation(view, plan, well),
    least_height(u.dot(offset), u.dot(along_well), u.dot(along_plan)),
    u.dot(apart),
    extent,
  )
}

proof fn errors_add(separation: F64, least: F64, height: F64, extent: F64) {
  require 1.0 <= extent <= 5e12, separation.abs() <= 6.3 * extent, least.abs() <= 20.0 * extent
  require (least - separation).abs() <= 5e-14 * extent, least - 1.2e-13 * extent <= height

  claim separation - 2e-13 * extent <= height
}

// The least height of a step from one segment to another, from the heights of the step between
// their tops and of the steps along each.
pub spec fn least_height(offset: F64, along_well: F64, along_plan: F64) -> F64 {
  offset + smaller(0.0, along_well) - larger(0.0, along_plan)
}

pub proof fn steps_are_separation(view: View, plan: Segment, well: Segment) {
  require is_view_of(view, plan, well)

  spec offset = Vector.between(plan.top.point, well.top.point)
  spec along_plan = Vector.between(plan.top.point, plan.bottom.point)
  spec along_well = Vector.between(well.top.point, well.bottom.point)
  spec least = least_height(
    view.direction.dot(offset),
    view.direction.dot(along_well),
    view.direction.dot(along_plan),
  )
  claim offset.is_under(2.001 * view.extent),
    along_plan.is_under(2.001 * view.extent),
    along_well.is_under(2.001 * view.extent)
  claim (least - separation(view, plan, well)).abs() <= 5e-14 * view.extent
  claim separation(view, plan, well).abs() <= 6.3 * view.extent
    and least.abs() <= 20.0 * view.extent

  vectors.step_is_difference(view, plan.top.point, well.top.point)
  vectors.step_is_difference(view, plan.top.point, plan.bottom.point)
  vectors.step_is_difference(view, well.top.point, well.bottom.point)
  ends_are_apart(
    view.height(plan.top.point),
    view.height(plan.bottom.point),
    view.height(well.top.point),
    view.height(well.bottom.point),
    view.direction.dot(Vector.between(plan.top.point, well.top.point)),
    view.direction.dot(Vector.between(well.top.point, well.bottom.point)),
    view.direction.dot(Vector.between(plan.top.point, plan.bottom.point)),
    view.extent,
  )
}

// The ends of the plan's segment are at the heights a and b, and those of the well's at c and d.
pub proof fn ends_are_apart(
  a: F64,
  b: F64,
  c: F64,
  d: F64,
  offset: F64,
  along_well: F64,
  along_plan: F64,
  extent: F64,
) {
  require 1.0 <= extent <= 5e12
  require a.abs() <= 3.1 * extent,
    b.abs() <= 3.1 * extent,
    c.abs() <= 3.1 * extent,
    d.abs() <= 3.1 * extent
  require offset.abs() <= 6.3 * extent,
    along_well.abs() <= 6.3 * extent,
    along_plan.abs() <= 6.3 * extent
  require (offset - (c - a)).abs() <= 1e-14 * extent, (along_well - (d - c)).abs() <= 1e-14 * extent
  require (along_plan - (b - a)).abs() <= 1e-14 * extent

  spec least = least_height(offset, along_well, along_plan)
  spec apart = smaller(c, d) - larger(a, b)
  claim (least - apart).abs() <= 5e-14 * extent
    and apart.abs() <= 6.3 * extent
    and least.abs() <= 20.0 * extent

  vectors.step_reaches_ends(c, d, along_well, extent)
  vectors.step_reaches_ends(a, b, along_plan, extent)
  ends_subtract(
    a,
    larger(a, b),
    c,
    smaller(c, d),
    offset,
    smaller(0.0, along_well),
    larger(0.0, along_plan),
    extent,
  )
}

proof fn ends_subtract(
  a: F64,
  highest: F64,
  c: F64,
  lowest: F64,
  offset: F64,
  fall: F64,
  rise: F64,
  extent: F64,
) {
  require 1.0 <= extent <= 5e12
  require a.abs() <= 3.1 * extent,
    highest.abs() <= 3.1 * extent,
    c.abs() <= 3.1 * extent,
    lowest.abs() <= 3.1 * extent
  require offset.abs() <= 6.3 * extent, fall.abs() <= 6.3 * extent, rise.abs() <= 6.3 * extent
  require (offset - (c - a)).abs() <= 1e-14 * extent
  require (c + fall - lowest).abs() <= 1.6e-14 * extent,
    (a + rise - highest).abs() <= 1.6e-14 * extent

  claim (offset + fall - rise - (lowest - highest)).abs() <= 5e-14 * extent
  claim (lowest - highest).abs() <= 6.3 * extent and (offset + fall - rise).abs() <= 20.0 * extent
}

proof fn height_of_sum(
  u: Vector,
  offset: Vector,
  plus: Vector,
  t: F64,
  minus: Vector,
  s: F64,
  extent: F64,
) {
  spec wide = 2.001 * extent

  require u.is_under(1.001), 1.0 <= extent <= 5e12, is_fraction(s), is_fraction(t)
  require offset.is_under(wide), plus.is_under(wide), minus.is_under(wide)

  spec sum = offset.plus(plus.scaled(t)).minus(minus.scaled(s))
  claim least_height(u.dot(offset), u.dot(plus), u.dot(minus)) - 1.2e-13 * extent <= u.dot(sum)

  (added, taken) = (plus.scaled(t), minus.scaled(s))
  vectors.height_is_under(u, offset, wide)
  vectors.height_is_under(u, plus, wide)
  vectors.height_is_under(u, minus, wide)
  vectors.part_is_between_ends(u, plus, t, wide)
  vectors.part_is_between_ends(u, minus, s, wide)
  prove offset.is_under(2.1 * extent), added.is_under(2.1 * extent), taken.is_under(2.1 * extent)
  vectors.height_is_under(u, added, 2.1 * extent)
  vectors.height_is_under(u, taken, 2.1 * extent)
  vectors.heights_add(u, offset, added, 2.1 * extent)
  prove offset.plus(added).is_under(4.3 * extent), taken.is_under(4.3 * extent)
  vectors.height_is_under(u, offset.plus(added), 4.3 * extent)
  vectors.heights_subtract(u, offset.plus(added), taken, 4.3 * extent)
  vectors.height_is_under(u, offset.plus(added).minus(taken), 2.001 * (4.3 * extent))
  heights_sum(
    u.dot(offset),
    u.dot(plus),
    u.dot(added),
    u.dot(minus),
    u.dot(taken),
    u.dot(offset.plus(added)),
    u.dot(offset.plus(added).minus(taken)),
    extent,
  )
}

proof fn heights_sum(
  offset: F64,
  plus: F64,
  added: F64,
  minus: F64,
  taken: F64,
  partial: F64,
  sum: F64,
  extent: F64,
) {
  spec wide = 2.001 * extent

  require 1.0 <= extent <= 5e12
  require offset.abs() <= 3.1 * wide, plus.abs() <= 3.1 * wide, minus.abs() <= 3.1 * wide
  require added.abs() <= 3.1 * (2.1 * extent), taken.abs() <= 3.1 * (2.1 * extent)
  require partial.abs() <= 3.1 * (4.3 * extent), sum.abs() <= 3.1 * (2.001 * (4.3 * extent))
  require smaller(0.0, plus) - 6e-15 * wide <= added, taken <= larger(0.0, minus) + 6e-15 * wide
  require (partial - (offset + added)).abs() <= 6e-15 * (2.1 * extent)
  require (sum - (partial - taken)).abs() <= 6e-15 * (4.3 * extent)

  claim least_height(offset, plus, minus) - 1.2e-13 * extent <= sum
}

proof fn length_is_beyond_height(view: View, apart: Vector, height: F64, micrometres: Int) {
  require view.is_sound(), apart.is_under(2.1e12), height.abs() <= 6.3 * view.extent
  require height - 2e-13 * view.extent <= view.direction.dot(apart)
  require (1000.0 * apart.length()).round().to_int() == micrometres

  claim 1000.0 * (height - 4e-13 * view.extent) <= F64(micrometres) + 0.5

  vectors.height_is_under_length(view.direction, apart)
  rounding_loses_a_half(height, view.direction.dot(apart), apart.length(), micrometres, view.extent)
}

proof fn rounding_loses_a_half(
  height: F64,
  found: F64,
  length: F64,
  micrometres: Int,
  extent: F64,
) {
  require 1.0 <= extent <= 5e12, height.abs() <= 6.3 * extent, 0.0 <= length <= 4e12
  require height - 2e-13 * extent <= found, found.abs() <= length * 1.00000000000002 + 1e-19
  require (1000.0 * length).round().to_int() == micrometres

  claim 1000.0 * (height - 4e-13 * extent) <= F64(micrometres) + 0.5

  prove 1000.0 * length <= F64(micrometres) + 0.5 + 1e-15 * F64(micrometres) + 1e-14
}
