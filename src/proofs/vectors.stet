// How much the floats can lose when places are measured along a direction.
//
// Two things are at least as far apart as they are along any one direction. So the proofs about
// distances pick a direction, and then only have to compare heights along it. Each error is a
// fraction of an extent, which no coordinate is beyond.

part of vectors

pub spec fn Vector.is_unit(self) -> Bool { @is_under(1.001) and @dot(self) <= 1.000000000000002 }

pub spec fn Vector.over(self, divisor: F64) -> Vector {
  Vector { east: @east / divisor, north: @north / divisor, up: @up / divisor }
}

pub spec fn is_extent(extent: F64) -> Bool { 1.0 <= extent <= 1e14 }

pub proof fn parts_are_under_length(v: Vector) {
  require v.is_under(1e14)

  claim 0.0 <= v.length() <= 2e14 and v.is_under(v.length() * 1.0001 + 1e-30)
}

pub proof fn direction_is_unit(v: Vector) {
  require v.is_under(1e14), v.length() >= 1e-20

  claim v.over(v.length()).is_unit()
  claim v.is_under(1.001 * v.length())

  parts_are_under_length(v)
}

pub proof fn dot_is_divided(v: Vector, length: F64, other: Vector, extent: F64) {
  require 1e-20 <= length <= 2e14,
    v.is_under(1.001 * length),
    is_extent(extent),
    other.is_under(extent)

  claim (v.over(length).dot(other) - v.dot(other) / length).abs() <= 1e-14 * extent
}

proof fn units_agree_at_most(u: Vector, w: Vector) {
  require u.is_unit(), w.is_unit()

  claim u.dot(w).abs() <= 1.000000000000004
}

// This is Cauchy and Schwarz's inequality.
pub proof fn height_is_under_length(u: Vector, v: Vector) {
  require u.is_unit(), v.is_under(1e14)

  claim u.dot(v).abs() <= v.length() * 1.00000000000002 + 1e-19

  parts_are_under_length(v)
  if v.length() >= 1e-20 {
    direction_is_unit(v)
    units_agree_at_most(v.over(v.length()), u)
    dot_is_divided(v, v.length(), u, 1.001)
    prove v.dot(u) == u.dot(v)
    quotient_is_near_one(u.dot(v), v.length())
  } else {
    prove v.is_under(1.1e-20)
  }
}

proof fn quotient_is_near_one(height: F64, length: F64) {
  require 1e-20 <= length <= 2e14,
    height.abs() <= 1e15,
    (height / length).abs() <= 1.000000000000016

  claim height.abs() <= length * 1.00000000000002
}

pub proof fn height_is_under(u: Vector, v: Vector, extent: F64) {
  require u.is_under(1.001), 1.0 <= extent <= 1e15, v.is_under(extent)

  claim u.dot(v).abs() <= 3.1 * extent
}

pub proof fn heights_subtract(u: Vector, a: Vector, b: Vector, extent: F64) {
  require u.is_under(1.001), is_extent(extent), a.is_under(extent), b.is_under(extent)

  claim (u.dot(a.minus(b)) - (u.dot(a) - u.dot(b))).abs() <= 6e-15 * extent
  claim a.minus(b).is_under(2.001 * extent)
}

pub proof fn heights_add(u: Vector, a: Vector, b: Vector, extent: F64) {
  require u.is_under(1.001), is_extent(extent), a.is_under(extent), b.is_under(extent)

  claim (u.dot(a.plus(b)) - (u.dot(a) + u.dot(b))).abs() <= 6e-15 * extent
  claim a.plus(b).is_under(2.001 * extent)
}

pub proof fn part_is_between_ends(u: Vector, v: Vector, fraction: F64, extent: F64) {
  require u.is_under(1.001), is_extent(extent), v.is_under(extent), is_fraction(fraction)

  spec height = u.dot(v.scaled(fraction))
  claim smaller(0.0, u.dot(v)) - 6e-15 * extent <= height <= larger(0.0, u.dot(v)) + 6e-15 * extent
  claim v.scaled(fraction).is_under(1.0001 * extent)

  height_is_under(u, v, extent)
  prove v.scaled(fraction).is_under(1.0001 * extent)
  height_is_under(u, v.scaled(fraction), 1.0001 * extent)
  prove (u.dot(v.scaled(fraction)) - u.dot(v) * fraction).abs() <= 4e-15 * extent
  part_of_number(u.dot(v), fraction, u.dot(v.scaled(fraction)), extent)
}

proof fn part_of_number(number: F64, fraction: F64, part: F64, extent: F64) {
  require is_extent(extent),
    number.abs() <= 3.1 * extent,
    is_fraction(fraction),
    part.abs() <= 4.0 * extent
  require (part - number * fraction).abs() <= 4e-15 * extent

  claim smaller(0.0, number) - 6e-15 * extent <= part <= larger(0.0, number) + 6e-15 * extent
}

// A way to measure points: from an origin, and along a direction.
pub spec data View { origin: Point, direction: Vector, extent: F64 }

pub spec fn View.is_sound(self) -> Bool { @direction.is_unit() and 1.0 <= @extent <= 5e12 }

pub spec fn View.sees(self, point: Point) -> Bool {
  Vector.between(@origin, point).is_under(@extent)
}

pub spec fn View.height(self, point: Point) -> F64 {
  @direction.dot(Vector.between(@origin, point))
}

pub proof fn step_is_difference(view: View, from: Point, to: Point) {
  require view.is_sound(), view.sees(from), view.sees(to)

  spec step = Vector.between(from, to)
  claim (view.direction.dot(step) - (view.height(to) - view.height(from))).abs()
    <= 1e-14 * view.extent
  claim step.is_under(2.001 * view.extent) and view.direction.dot(step).abs() <= 6.3 * view.extent
  claim view.height(from).abs() <= 3.1 * view.extent and view.height(to).abs() <= 3.1 * view.extent

  (a, b) = (Vector.between(view.origin, from), Vector.between(view.origin, to))
  height_is_under(view.direction, a, view.extent)
  height_is_under(view.direction, b, view.extent)
  (u, origin) = (view.direction, view.origin)
  axis_is_difference(u.east, origin.east, from.east, to.east, view.extent)
  axis_is_difference(u.north, origin.north, from.north, to.north, view.extent)
  axis_is_difference(u.up, origin.elevation, from.elevation, to.elevation, view.extent)
  axes_add(u, a, b, step, view.extent)
  height_is_under(view.direction, step, 2.001 * view.extent)
}

spec fn is_difference(u: F64, a: F64, b: F64, step: F64, extent: F64) -> Bool {
  opaque
  step.abs() <= 2.001 * extent and (u * step - (u * b - u * a)).abs() <= 1.5e-15 * extent
}

proof fn axis_is_difference(
  u: F64,
  origin: geometry.Coordinate,
  from: geometry.Coordinate,
  to: geometry.Coordinate,
  extent: F64,
) {
  spec (a, b, step) = (F64(from - origin), F64(to - origin), F64(to - from))

  require u.abs() <= 1.001, is_extent(extent), a.abs() <= extent, b.abs() <= extent

  claim is_difference(u, a, b, step, extent)

  product_is_difference(u, a, b, extent)
}

proof fn product_is_difference(u: F64, a: F64, b: F64, extent: F64) {
  require u.abs() <= 1.001, is_extent(extent), a.abs() <= extent, b.abs() <= extent

  claim is_difference(u, a, b, b - a, extent)
}

proof fn axes_add(u: Vector, a: Vector, b: Vector, step: Vector, extent: F64) {
  require u.is_under(1.001), is_extent(extent), a.is_under(extent), b.is_under(extent)
  require is_difference(u.east, a.east, b.east, step.east, extent)
  require is_difference(u.north, a.north, b.north, step.north, extent)
  require is_difference(u.up, a.up, b.up, step.up, extent)

  claim (u.dot(step) - (u.dot(b) - u.dot(a))).abs() <= 1e-14 * extent
  claim step.is_under(2.001 * extent)

  prove step.is_under(2.001 * extent)

  sums_subtract(u.times(a), u.times(b), u.times(step), extent)
}

spec fn Vector.times(self, other: Vector) -> Vector {
  Vector { east: @east * other.east, north: @north * other.north, up: @up * other.up }
}

spec fn Vector.sum(self) -> F64 { @east + @north + @up }

proof fn sums_subtract(a: Vector, b: Vector, step: Vector, extent: F64) {
  require is_extent(extent),
    a.is_under(1.01 * extent),
    b.is_under(1.01 * extent),
    step.is_under(2.01 * extent)
  require (step.east - (b.east - a.east)).abs() <= 1.5e-15 * extent
  require (step.north - (b.north - a.north)).abs() <= 1.5e-15 * extent
  require (step.up - (b.up - a.up)).abs() <= 1.5e-15 * extent

  claim (step.sum() - (b.sum() - a.sum())).abs() <= 1e-14 * extent
}

// A step between two heights, taken if it falls or if it rises, ends at the lower or the higher.
pub proof fn step_reaches_ends(from: F64, to: F64, step: F64, extent: F64) {
  require 1.0 <= extent <= 5e12, from.abs() <= 3.1 * extent, to.abs() <= 3.1 * extent
  require step.abs() <= 6.3 * extent, (step - (to - from)).abs() <= 1e-14 * extent

  claim (from + smaller(0.0, step) - smaller(from, to)).abs() <= 1.6e-14 * extent
  claim (from + larger(0.0, step) - larger(from, to)).abs() <= 1.6e-14 * extent

  near_step(from, smaller(from, to), smaller(0.0, to - from), smaller(0.0, step), extent)
  near_step(from, larger(from, to), larger(0.0, to - from), larger(0.0, step), extent)
}

proof fn near_step(from: F64, to: F64, exact: F64, step: F64, extent: F64) {
  require 1.0 <= extent <= 5e12, from.abs() <= 3.1 * extent, to.abs() <= 3.1 * extent
  require exact.abs() <= 6.3 * extent, step.abs() <= 6.3 * extent
  require (from + exact - to).abs() <= 2e-15 * extent, (step - exact).abs() <= 1.1e-14 * extent

  claim (from + step - to).abs() <= 1.6e-14 * extent
}
