// Points and boxes. Every number is a whole count of millimetres, so boxes are compared exactly.

must not panic

// A million kilometres, which is beyond any map grid, and leaves sums far from overflowing.
pub const max_length = 1_000_000_000_000

pub type Length = Int where 0 <= it <= max_length
pub type Coordinate = Int where -max_length <= it <= max_length

// The side of a box, which may be a radius beyond the last coordinate.
pub type Edge = Int where -2 * max_length <= it <= 2 * max_length

pub data Point { east: Coordinate, north: Coordinate, elevation: Coordinate }

// The part of one axis that a box covers, including both ends.
pub data Span { low: Edge, high: Edge } where low <= high

pub data Bounds { east: Span, north: Span, elevation: Span }

pub fn Span.holds(self, inner: Span) -> Bool { @low <= inner.low and inner.high <= @high }

pub fn Bounds.holds(self, inner: Bounds) -> Bool {
  @east.holds(inner.east) and @north.holds(inner.north) and @elevation.holds(inner.elevation)
}

fn Span.around(center: Coordinate, radius: Length) -> Span {
  Span { low: center - radius, high: center + radius }
}

// Returns the smallest box that holds everything within `radius` of a point.
pub fn Bounds.around(point: Point, radius: Length) -> Bounds {
  Bounds {
    east: Span.around(point.east, radius),
    north: Span.around(point.north, radius),
    elevation: Span.around(point.elevation, radius),
  }
}

fn Span.union(self, other: Span) -> Span {
  Span { low: min(@low, other.low), high: max(@high, other.high) }
}

pub fn Bounds.union(self, other: Bounds) -> Bounds {
  claim result.holds(self) and result.holds(other)

  Bounds {
    east: @east.union(other.east),
    north: @north.union(other.north),
    elevation: @elevation.union(other.elevation),
  }
}

fn Span.gap(self, other: Span) -> Int { max(0, max(other.low - @high, @low - other.high)) }

// Returns the square of the distance between two boxes, which is 0 if they touch.
pub fn Bounds.squared_gap(self, other: Bounds) -> i128 {
  squared(@east.gap(other.east))
    + squared(@north.gap(other.north))
    + squared(@elevation.gap(other.elevation))
}

pub fn squared(n: Int) -> i128 { i128(n) * n }

// A box is never farther from anything than what's inside it, so it's safe to skip a distant one.
pub proof fn outer_box_is_no_farther(outer: Bounds, inner: Bounds, other: Bounds) {
  require outer.holds(inner)

  claim outer.squared_gap(other) <= inner.squared_gap(other)
}

pub type Axis = east | north | elevation

pub fn Bounds.along(self, axis: Axis) -> Span {
  match axis {
    :east => @east
    :north => @north
    :elevation => @elevation
  }
}

pub fn Bounds.longest_axis(self) -> Axis {
  if @elevation.width() > max(@east.width(), @north.width()) { return :elevation }
  if @north.width() > @east.width() { :north } else { :east }
}

pub fn Span.width(self) -> Int { @high - @low }

pub fn Span.middle(self) -> Int { (@low + @high) / 2 }
