// Writes the runs that runs.stet describes and reads, a block of steps at a time in vectors.

import math
import ./bits { BitWriter, Width, max_width }
import ./bores { Station }
import ./fields { put_count, put_signed }
import ./geometry { Length }
import ./runs { Axis, Unit, block_size, max_segments, whole }

// One of the four numbers of each step of a run. The last step is repeated to fill its block.
type Column = [F64; max_segments + block_size]
type Row = [F64; block_size]

// No miss takes 6 bytes, which leaves room for the blocks' headings.
const max_bytes = max_segments * 4 * 6 + 8

// Holds only scratch space.
pub type RunWriter { steps: [Column; 4], heading: List<u8> = [], buffer: [u8; max_bytes] }

pub fn RunWriter.new() -> RunWriter {
  RunWriter { steps: [[0.0; max_segments + block_size]; 4], buffer: [0; max_bytes] }
}

// Adds the run's size as a count, and then the run.
pub simd fn RunWriter.put(
  edit self,
  edit output: List<u8>,
  name: Str,
  radius: Length,
  stations: [Station],
) {
  require 2 <= stations.size <= max_segments + 1

  count = stations.size - 1
  for n in 0..count {
    (top, bottom) = (stations[n], stations[n + 1])
    @steps[0][n] = F64(bottom.depth - top.depth)
    @steps[1][n] = F64(bottom.point.east - top.point.east)
    @steps[2][n] = F64(bottom.point.north - top.point.north)
    @steps[3][n] = F64(bottom.point.elevation - top.point.elevation)
  }

  for k in 0..4 {
    last = @steps[k][count - 1]
    @steps[k][count..count + block_size].fill(last)
  }

  depth_unit = take_out_unit(edit @steps[..1], count)
  unit = take_out_unit(edit @steps[1..], count)
  usual = usual_step(@steps[0][..count])

  @heading.clear()
  put_count(edit @heading, radius)
  put_count(edit @heading, name.size)
  @heading.extend(name)
  put_count(edit @heading, count)
  Station { depth, point } = stations[0]
  for number in [depth, point.east, point.north, point.elevation] {
    put_signed(edit @heading, number)
  }

  put_count(edit @heading, depth_unit)
  put_count(edit @heading, unit)
  for k in 0..4 { put_signed(edit @heading, whole(@steps[k][0])) }
  put_signed(edit @heading, whole(usual))

  size = put_blocks(@steps, count, usual, F64(depth_unit) / F64(unit), edit @buffer)
  put_count(edit output, @heading.size + size)
  output.extend(@heading)
  output.extend(@buffer[..size])
}

// Divides the steps by the largest power of ten that they share, up to a metre, and returns it.
inline fn take_out_unit(edit columns: [Column], count: Size) -> Unit {
  var unit = 1
  while unit < 1000 and are_whole_tens(columns, count) {
    for edit column in columns {
      for edit step in column[..count + block_size] { step = tenth(step) }
    }

    unit *= 10
  }

  unit
}

inline fn are_whole_tens(columns: [Column], count: Size) -> Bool {
  for first in 0..count by block_size {
    var odd: u64 = 0
    for column in columns {
      row = row_at(column, first)
      for k in 0..block_size {
        odd |= if tenth(row[k]) * 10.0 == row[k] { 0 } else { 1 }
      }
    }

    if odd != 0 { return false }
  }

  true
}

inline fn tenth(step: F64) -> F64 { (step * 0.1).round_half_even() }

// The last step is left out, since a hole seldom ends on a whole one.
inline fn usual_step(depths: [F64]) -> F64 {
  regular = depths[..max(1, depths.size - 1)]
  (math.sum(regular) / F64(regular.size)).round_half_even()
}

inline fn row_at(column: Column, first: Int) -> Row {
  require 0 <= first <= max_segments

  var row = [0.0; block_size]
  for k in 0..block_size { row[k] = column[first + k] }
  row
}

// Returns how many bytes the blocks take.
simd fn put_blocks(
  steps: [Column; 4],
  count: Size,
  usual: F64,
  scale: F64,
  edit buffer: [u8],
) -> Int {
  require count <= max_segments

  // Each list of misses starts with the last one of the block before.
  var bits = BitWriter(), misses = [[0; block_size + 1]; 4], numbers = [[u64(0); block_size]; 4]
  for first in 1..count by block_size {
    size = min(block_size, count - first)
    main = main_axis(steps, first + size / 2)
    find_misses(steps, first, main, usual, scale, edit misses)

    bits.put(edit buffer, u64(main), 2)
    var widths: [Width; 4] = [0; 4]
    for k in 0..4 {
      (has_changes, width) = narrowest(misses[k], size, edit numbers[k])
      misses[k][0] = misses[k][block_size]
      widths[k] = width
      bits.put(edit buffer, u64(Int(has_changes) + 2 * min(width, runs.wide)), 5)
      if width >= runs.wide { bits.put(edit buffer, u64(width), 6) }
    }

    put_numbers(numbers, widths, size, edit bits, edit buffer)
  }

  bits.size()
}

inline fn main_axis(steps: [Column; 4], at: Int) -> Axis {
  (east, north, up) = (steps[1][at].abs(), steps[2][at].abs(), steps[3][at].abs())
  if up >= east and up >= north { 3 } else if north >= east { 2 } else { 1 }
}

type Misses = [Int; block_size + 1]

inline fn find_misses(
  steps: [Column; 4],
  first: Int,
  main: Axis,
  usual: F64,
  scale: F64,
  edit misses: [Misses; 4],
) {
  (a, b) = runs.other_axes(main)
  for k in 0..block_size {
    (at, before) = (first + k, first + k - 1)
    depth = steps[0][at]
    (grown, length) = (runs.growth(depth, steps[0][before]), (depth * scale).abs())
    (along_a, along_b) = (steps[a][at], steps[b][at])
    forecast = runs.forecast_main(steps[main][before], along_a, along_b, length)
    misses[0][k + 1] = whole(depth - usual)
    misses[1][k + 1] = whole(along_a) - runs.forecast_side(steps[a][before], grown, length)
    misses[2][k + 1] = whole(along_b) - runs.forecast_side(steps[b][before], grown, length)
    misses[3][k + 1] = whole(steps[main][at]) - forecast
  }
}

// Chooses between the misses and their changes, and returns whether it's the changes, and the
// width.
inline fn narrowest(misses: Misses, size: Int, edit numbers: [u64; block_size]) -> (Bool, Width) {
  var plain = [u64(0); block_size], changes = [u64(0); block_size]
  var any_plain: u64 = 0, any_change: u64 = 0
  for k in 0..block_size {
    plain[k] = if k < size { zigzag(misses[k + 1]) } else { 0 }
    changes[k] = if k < size { zigzag(misses[k + 1] -% misses[k]) } else { 0 }
    any_plain |= plain[k]
    any_change |= changes[k]
  }

  has_changes = any_change < any_plain
  for k in 0..block_size {
    numbers[k] = if has_changes { changes[k] } else { plain[k] }
  }

  (has_changes, min(any_plain, any_change).bit_width())
}

inline fn put_numbers(
  numbers: [[u64; block_size]; 4],
  widths: [Width; 4],
  size: Int,
  edit bits: BitWriter,
  edit buffer: [u8],
) {
  total = widths[0] + widths[1] + widths[2] + widths[3]
  if total > max_width {
    for n in 0..size {
      for k in 0..4 { bits.put(edit buffer, numbers[k][n], widths[k]) }
    }

    return
  }

  var joined = [u64(0); block_size]
  for n in 0..block_size {
    for k in reverse 0..4 { joined[n] = (joined[n] <<% widths[k]) | numbers[k][n] }
  }

  for n in 0..size { bits.put(edit buffer, joined[n], total) }
}

inline fn zigzag(number: Int) -> u64 { u64.wrap((number <<% 1) ^ (number >> 63)) }
