// Points and boxes. Every number is a whole count of millimetres, so boxes are compared exactly.

must not panic

// A million kilometres, which is beyond any map grid, and leaves sums far from overflowing.
pub const max_length = 1_000_000_000_000

pub type Length = Int where 0 <= it <= max_length
pub type Coordinate = Int where -max_length <= it <= max_length

// The side of a box, which may be a radius beyond the last coordinate.
pub type Edge = Int where -2 * max_length <= it <= 2 * max_length

pub data Point { east: Coordinate, north: Coordinate, elevation: Coordinate }

// The part of one axis that a box covers, including both ends.
pub data Span { low: Edge, high: Edge } where low <= high

pub data Bounds { east: Span, north: Span, elevation: Span }

pub fn Span.holds(self, inner: Span) -> Bool { @low <= inner.low and inner.high <= @high }

pub fn Bounds.holds(self, inner: Bounds) -> Bool {
  @east.holds(inner.east) and @north.holds(inner.north) and @elevation.holds(inner.elevation)
}

fn Span.around(center: Coordinate, radius: Length) -> Span {
  Span { low: center - radius, high: center + radius }
}

// Returns the smallest box that holds everything within `radius` of a point.
pub fn Bounds.around(point: Point, radius: Length) -> Bounds {
  Bounds {
    east: Span.around(point.east, radius),
    north: Span.around(point.north, radius),
    elevation: Span.around(point.elevation, radius),
  }
}

// The box has to be one around points, with no radius yet.
pub fn Bounds.grown_by(self, radius: Length) -> Bounds {
  require Bounds.around(Point { east: 0, north: 0, elevation: 0 }, max_length).holds(self)

  Bounds {
    east: Span { low: @east.low - radius, high: @east.high + radius },
    north: Span { low: @north.low - radius, high: @north.high + radius },
    elevation: Span { low: @elevation.low - radius, high: @elevation.high + radius },
  }
}

fn Span.union(self, other: Span) -> Span {
  Span { low: min(@low, other.low), high: max(@high, other.high) }
}

pub fn Bounds.union(self, other: Bounds) -> Bounds {
  claim result.holds(self) and result.holds(other)

  Bounds {
    east: @east.union(other.east),
    north: @north.union(other.north),
    elevation: @elevation.union(other.elevation),
  }
}

fn Span.gap(self, other: Span) -> Int { max(0, max(other.low - @high, @low - other.high)) }

// Returns the square of the distance between two boxes, which is 0 if they touch.
pub fn Bounds.squared_gap(self, other: Bounds) -> i128 {
  squared(@east.gap(other.east))
    + squared(@north.gap(other.north))
    + squared(@elevation.gap(other.elevation))
}

pub fn squared(n: Int) -> i128 { i128(n) * n }

// A box is never farther from anything than what's inside it, so it's safe to skip a distant one.
pub proof fn outer_box_is_no_farther(outer: Bounds, inner: Bounds, other: Bounds) {
  require outer.holds(inner)

  claim outer.squared_gap(other) <= inner.squared_gap(other)
}

pub type Axis = east | north | elevation

pub fn Bounds.along(self, axis: Axis) -> Span {
  match axis {
    :east => @east
    :north => @north
    :elevation => @elevation
  }
}

pub fn Bounds.longest_axis(self) -> Axis {
  if @elevation.width() > max(@east.width(), @north.width()) { return :elevation }
  if @north.width() > @east.width() { :north } else { :east }
}

pub fn Span.width(self) -> Int { @high - @low }

pub fn Span.middle(self) -> Int { (@low + @high) / 2 }

spec fn Span.is_grown_from(self, bare: Span, radius: Int) -> Bool {
  @low == bare.low - radius and @high == bare.high + radius
}

// A box that includes a well's radius is nearer by at least that radius, so a search that looks for
// such boxes within `reach` misses nothing that's within `reach + radius`.
pub proof fn radius_brings_a_box_nearer(
  bare: Bounds,
  grown: Bounds,
  radius: Length,
  other: Bounds,
  reach: Int,
) {
  require grown.east.is_grown_from(bare.east, radius), grown.north.is_grown_from(bare.north, radius)
  require grown.elevation.is_grown_from(bare.elevation, radius)
  require reach >= 0, bare.squared_gap(other) <= (reach + radius) * (reach + radius)

  claim grown.squared_gap(other) <= reach * reach

  shorter_on_each_axis(
    grown.east.gap(other.east),
    grown.north.gap(other.north),
    grown.elevation.gap(other.elevation),
    radius,
    reach,
  )

  square_grows(grown.east.gap(other.east), bare.east.gap(other.east), radius)
  square_grows(grown.north.gap(other.north), bare.north.gap(other.north), radius)
  square_grows(grown.elevation.gap(other.elevation), bare.elevation.gap(other.elevation), radius)
}

// The least that a gap's square can have been, before a radius was taken off it.
spec fn square_before(gap: Int, radius: Int) -> Int {
  if gap > 0 { (gap + radius) * (gap + radius) } else { 0 }
}

proof fn square_grows(gap: Int, before: Int, radius: Int) {
  require radius >= 0, gap == max(0, before - radius)

  claim square_before(gap, radius) <= before * before
}

proof fn shorter_on_each_axis(x: Int, y: Int, z: Int, radius: Int, reach: Int) {
  require x >= 0, y >= 0, z >= 0, radius >= 0, reach >= 0

  claim if x * x + y * y + z * z > reach * reach {
    square_before(x, radius) + square_before(y, radius) + square_before(z, radius)
      > (reach + radius) * (reach + radius)
  }

  prove if x + y + z <= reach { (x + y + z) * (x + y + z) <= reach * reach }
}
