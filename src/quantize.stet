// Stores a box in one byte per side, relative to a parent box that holds it.
//
// Each byte counts how many steps its side lies inside the parent's, and a step is just over a
// 256th of the parent's width on that axis. The counts are rounded down, so both sides move
// outward.

must not panic

import ./geometry { Bounds, Span }

// The low and the high side for east, for north and for elevation.
pub type Sides = [u8; 6]

pub fn pack(child: Bounds, parent: Bounds) -> Sides {
  require parent.holds(child)

  // Boxes always round outward, and never past the parent.
  claim unpack(result, parent) is some(rounded) and rounded.holds(child) and parent.holds(rounded)

  // No side moves by more than a 256th of the parent's width.
  claim if unpack(result, parent) is some(rounded) {
    is_snug(rounded.east, child.east, parent.east)
      and is_snug(rounded.north, child.north, parent.north)
      and is_snug(rounded.elevation, child.elevation, parent.elevation)
  }

  (west, east) = pack_span(child.east, parent.east)
  (south, north) = pack_span(child.north, parent.north)
  (bottom, top) = pack_span(child.elevation, parent.elevation)
  [west, east, south, north, bottom, top]
}

spec fn is_snug(rounded: Span, child: Span, parent: Span) -> Bool {
  256 * max(child.low - rounded.low, rounded.high - child.high) <= parent.high - parent.low
}

// Returns none if two opposite sides cross, which `pack` never makes them do.
pub fn unpack(sides: Sides, parent: Bounds) -> Bounds? {
  claim if result is some(box) { parent.holds(box) }

  Bounds {
    east: try unpack_span(sides[0], sides[1], parent.east),
    north: try unpack_span(sides[2], sides[3], parent.north),
    elevation: try unpack_span(sides[4], sides[5], parent.elevation),
  }
}

fn step(parent: Span) -> Int { parent.width() / 256 + 1 }

fn pack_span(child: Span, parent: Span) -> (u8, u8) {
  require parent.holds(child)

  claim unpack_span(result.0, result.1, parent) is some(rounded) and rounded.holds(child)

  (u8((child.low - parent.low) / step(parent)), u8((parent.high - child.high) / step(parent)))
}

fn unpack_span(low_steps: u8, high_steps: u8, parent: Span) -> Span? {
  low = parent.low + Int(low_steps) * step(parent)
  high = parent.high - Int(high_steps) * step(parent)
  if low <= high { Span { low, high } } else { none }
}
