// Steps between points, in floats. A step between two Points is exact.

part proofs/vectors

import ./geometry { Point }

pub fn difference(from: Point, to: Point) -> (Int, Int, Int) {
  (to.east - from.east, to.north - from.north, to.elevation - from.elevation)
}

pub data Vector { east: F64, north: F64, up: F64 }

pub fn Vector.between(from: Point, to: Point) -> Vector {
  (east, north, up) = difference(from, to)
  Vector { east: F64(east), north: F64(north), up: F64(up) }
}

pub fn Vector.plus(self, other: Vector) -> Vector {
  Vector { east: @east + other.east, north: @north + other.north, up: @up + other.up }
}

pub fn Vector.minus(self, other: Vector) -> Vector { @plus(other.scaled(-1.0)) }

pub fn Vector.scaled(self, factor: F64) -> Vector {
  Vector { east: @east * factor, north: @north * factor, up: @up * factor }
}

pub fn Vector.dot(self, other: Vector) -> F64 {
  @east * other.east + @north * other.north + @up * other.up
}

// That also rules out a NaN.
pub spec fn is_fraction(number: F64) -> Bool { 0.0 <= number <= 1.0 }

pub spec fn Vector.is_under(self, limit: F64) -> Bool {
  @east.abs() <= limit and @north.abs() <= limit and @up.abs() <= limit
}

// Returns the fraction of this vector, from 0 to 1, that ends nearest to the target.
pub fn Vector.fraction_nearest(self, target: Vector) -> F64 {
  claim if @is_under(1e13) and target.is_under(1e13) { is_fraction(result) }

  squared_size = @dot(self)
  if squared_size == 0.0 { 0.0 } else { (@dot(target) / squared_size).clamp(0.0, 1.0) }
}

pub fn Vector.length(self) -> F64 { @dot(self).sqrt() }

// Returns the largest of the three parts, without its sign.
pub fn Vector.extent(self) -> F64 { larger(@east.abs(), larger(@north.abs(), @up.abs())) }

// Unlike `max` and `min`, these are one instruction, since no number here is a NaN.
pub inline fn larger(a: F64, b: F64) -> F64 {
  if a > b { a } else { b }
}

pub inline fn smaller(a: F64, b: F64) -> F64 {
  if a < b { a } else { b }
}
