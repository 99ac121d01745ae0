// A run is a stretch of one well's path, usually all of it, and is what a leaf of the tree stands
// for. Every search reads the whole file to check it, so a smaller run makes a faster search.
//
//   count     the well's radius
//   count     the size of the well's name, and then the name
//   count     how many segments there are
//   4 signed  the first station's depth, east, north and elevation
//   2 counts  the units of the steps in depth and in position, in millimetres
//   4 signed  the first step
//   signed    the usual step in depth
//   bits      the later steps, in blocks of 16 (bits.stet)
//
// A step is stored as four *misses*, which say how far it is from a forecast:
// - Its depth is forecast to be the usual one.
// - Along two axes, it's forecast to keep the direction of the step before.
// - Along the third, its *main axis*, it's forecast to go as far as makes its length its depth.
//
// A block has 2 bits for its main axis. For each of the four misses, it then has a bit that says
// whether the misses or their changes are stored, and their width in 4 bits, or as 15 and then 6
// bits. Each step's four numbers follow, zigzagged.
//
// Nothing is rounded: a bad forecast only costs bits. Forecasts are part of the format, and use
// only float operations that give the same answer on every machine.

must not panic

import leb128
import ./bits { BitReader, Width }
import ./bores { Station }
import ./fields { Damaged, Fields }
import ./geometry { Length }

// Longer runs make a smaller file, and shorter ones have tighter boxes.
pub const max_segments = 256

pub const block_size = 16
pub const wide = 15

// Surveys are often to the centimetre or coarser, and then so are their steps.
pub type Unit = Int where 1 <= it <= 1000

// An axis, by its place among a step's depth, east, north and elevation.
pub type Axis = Int where 1 <= it <= 3

pub inline fn other_axes(main: Axis) -> (Axis, Axis) { (main % 3 + 1, (main + 1) % 3 + 1) }

pub inline fn growth(depth: F64, depth_before: F64) -> F64 {
  depth / if depth_before < 1.0 { 1.0 } else { depth_before }
}

pub inline fn forecast_side(before: F64, growth: F64, length: F64) -> F64 {
  far = (before * growth).abs()
  (if far < length { far } else { length }).round_half_even().copysign(before)
}

pub inline fn forecast_main(before: F64, first: F64, second: F64, length: F64) -> F64 {
  square = length * length - first * first - second * second
  far = (if square > 0.0 { square } else { 0.0 }).sqrt().round_half_even()
  if before > 0.0 { far } else { -far }
}

// Returns the well's name and radius, and puts the run in `stations`, so that a search can reuse
// one list.
pub fn read(bytes: [u8], edit stations: List<Station>) -> (Text, Length) {
  claim never panics
  claim if succeeds { stations.size >= 2 }

  var input = Fields { rest: bytes }
  radius = Length.of(input.count()) else fail Damaged {}
  name = input.bytes(input.count()).utf8() else fail Damaged {}
  segment_count = input.count()
  if not (1 <= segment_count <= max_segments) { fail Damaged {} }

  stations.clear()
  stations.push(station_at(input.signed(), input.signed(), input.signed(), input.signed()))
  read_steps(edit input, segment_count, edit stations)
  if stations.size < 2 { fail Damaged {} }
  (name, radius)
}

inline fn station_at(depth: Int, east: Int, north: Int, elevation: Int) -> Station {
  bores.station_at(depth, east, north, elevation) else fail Damaged {}
}

simd fn read_steps(edit input: Fields, count: Size, edit stations: List<Station>) {
  depth_unit = Unit.of(input.count()) else fail Damaged {}
  unit = Unit.of(input.count()) else fail Damaged {}
  var step = [F64(input.signed()), F64(input.signed()), F64(input.signed()), F64(input.signed())]
  usual = F64(input.signed())
  scale = F64(depth_unit) / F64(unit)
  var last = stations.last() else fail Damaged {}
  last = moved(last, step, depth_unit, unit)
  stations.push(last)

  var bits = BitReader(input.rest), misses = [0.0; 4]
  for first in 1..count by block_size {
    main = Axis.of(Int(bits.get(2))) else fail Damaged {}
    (a, b) = other_axes(main)
    codings = [coding(edit bits), coding(edit bits), coding(edit bits), coding(edit bits)]
    for _ in first..min(first + block_size, count) {
      for k in 0..4 {
        misses[k] =
          codings[k].carry * misses[k] + F64(leb128.from_zigzag(bits.get(codings[k].width)))
      }

      depth = usual + misses[0]
      (grown, length) = (growth(depth, step[0]), (depth * scale).abs())
      along_a = forecast_side(step[a], grown, length) + misses[1]
      along_b = forecast_side(step[b], grown, length) + misses[2]
      step[main] = forecast_main(step[main], along_a, along_b, length) + misses[3]
      (step[0], step[a], step[b]) = (depth, along_a, along_b)
      last = moved(last, step, depth_unit, unit)
      stations.push(last)
    }
  }

  if not bits.is_at_end() { fail Damaged {} }
}

// `carry` is 1 if a block has the changes in a miss, and 0 if it has the miss itself.
data Coding { carry: F64, width: Width }

inline fn coding(edit bits: BitReader) -> Coding {
  carry = F64(bits.get(1))
  width = bits.get(4)
  Coding {
    carry,
    width: Width.of(if width == wide { bits.get(6) } else { width }) else fail Damaged {},
  }
}

inline fn moved(from: Station, step: [F64; 4], depth_unit: Unit, unit: Unit) -> Station {
  station_at(
    from.depth + depth_unit * whole(step[0]),
    from.point.east + unit * whole(step[1]),
    from.point.north + unit * whole(step[2]),
    from.point.elevation + unit * whole(step[3]),
  )
}

inline fn whole(step: F64) -> Int {
  step.to_int(-2 * geometry.max_length, 2 * geometry.max_length) else fail Damaged {}
}
