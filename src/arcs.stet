// The circular arc from one row of angles to the next, which is the method of minimum curvature.
// Lengths are in millimetres, and a direction is a Vector of length 1.

import ./geometry { Length }
import ./vectors { Vector }

// Both are in degrees, from straight down and clockwise from north.
pub type Inclination = F64 where 0.0 <= it <= 180.0
pub type Azimuth = F64 where 0.0 <= it <= 360.0

// Angles that name the same direction give equal vectors, so they can't make a path seem to bend.
pub fn direction(inclination: Inclination, azimuth: Azimuth) -> Vector {
  level = sine(inclination)
  Vector { east: level * sine(azimuth), north: level * cosine(azimuth), up: -cosine(inclination) }
}

// No float is exactly pi, so these two sines would only be nearly 0.
fn sine(degrees: F64) -> F64 {
  if degrees == 180.0 or degrees == 360.0 { 0.0 } else { degrees.to_radians().sin() }
}

fn cosine(degrees: F64) -> F64 { degrees.to_radians().cos() }

// The cosine of 120 degrees, less enough that the floats' error can't refuse just that turn.
const least_cosine = -0.5 - 1e-14

pub fn can_turn(from: Vector, to: Vector) -> Bool { from.dot(to) >= least_cosine }

// The arc leaves along `ahead`, and turns by `turn` radians toward `inward`, which is square to it.
pub type Arc { pub readonly length: Length, ahead: Vector, inward: Vector, turn: F64 }

pub fn Arc.new(from: Vector, to: Vector, length: Length) -> Arc {
  along = from.dot(to)
  across = to.minus(from.scaled(along))
  size = across.length()
  if from == to or size == 0.0 { return Arc { length, ahead: from, inward: from, turn: 0.0 } }
  Arc { length, ahead: from, inward: across.scaled(1.0 / size), turn: size.atan2(along) }
}

pub fn Arc.bends(self) -> Bool { @turn > 0.0 }

// Returns the step from the arc's start to the place that's this far along it.
pub fn Arc.step_to(self, along: F64) -> Vector {
  if not @bends() { return @ahead.scaled(along) }

  // Half the turn gives the chord without subtracting, so a slight bend loses no digits.
  radius = F64(@length) / @turn
  half_turn = along / radius / 2.0
  (forward, aside) = (half_turn.cos(), half_turn.sin())
  @ahead.scaled(forward).plus(@inward.scaled(aside)).scaled(2.0 * radius * aside)
}

// Returns how far along the arc it doubles back on each axis, or its length if it doesn't. The arc
// goes no farther in any of the six ways than at these places and its ends.
pub fn Arc.turning_points(self) -> [F64; 3] {
  [
    @turning_point(@ahead.east, @inward.east),
    @turning_point(@ahead.north, @inward.north),
    @turning_point(@ahead.up, @inward.up),
  ]
}

fn Arc.turning_point(self, ahead: F64, inward: F64) -> F64 {
  turned = ahead.abs().atan2(-ahead.sign() * inward)
  if turned < @turn { F64(@length) * (turned / @turn) } else { F64(@length) }
}

// Returns the longest piece of the arc whose chord stays within `sag` of it, depth for depth. A
// piece of length h on a circle of radius r is never more than h² / 8r from its chord.
pub fn Arc.longest_piece(self, sag: F64) -> Length {
  length = F64(@length)
  if length * @turn <= 8.0 * sag { return @length }
  (8.0 * sag * length / @turn).sqrt().floor().to_int(0, @length)
    else panic("a piece is shorter than an arc that sags too far")
}
