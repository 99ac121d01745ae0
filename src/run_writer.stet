// Writes the runs that runs.stet describes and reads, a block of steps at a time in vectors.

part proofs/run_writer

import leb128
import math
import ./bits { BitWriter, Width, field_at, mask, max_width }
import ./bores { Station }
import ./fields { after_sized, has_number, put_count, put_signed, sized_at }
import ./geometry { Length }
import ./run_format {
  Four, StepMisses, block_at, block_of, block_start, four_of, misses_at, step_after,
}
import ./runs { Axis, Coding, Forecast, Step, StepUnit, block_size, max_segments }

// One of the four numbers of each step of a run. What follows the last step fills its block, and
// is never written.
type Series = [Step; max_segments + block_size]
type Floats = [F64; max_segments + block_size]

// No miss takes 6 bytes, which leaves room for the blocks' headings.
const max_bytes = max_segments * 4 * 6 + 8

// Holds only scratch space. `floats` has the steps again, for the forecasts.
pub type RunWriter {
  steps: [Series; 4],
  floats: [Floats; 4],
  heading: List<u8> = [],
  buffer: [u8; max_bytes],
}

pub fn RunWriter.new() -> RunWriter {
  RunWriter {
    steps: [[0; max_segments + block_size]; 4],
    floats: [[0.0; max_segments + block_size]; 4],
    buffer: [0; max_bytes],
  }
}

// Adds the run's size as a count, and then the run.
pub simd fn RunWriter.put(
  edit self,
  edit output: List<u8>,
  name: Str,
  radius: Length,
  stations: [Station],
) {
  require 2 <= stations.size <= max_segments + 1

  spec at = old output.size
  claim output.starts_with(old output)
  claim has_number(output, at) and after_sized(output, at) == output.size

  // The bytes mean just this name, this radius and these stations, to the millimetre.
  claim run_format.is_run(sized_at(output, at), name.bytes, radius, stations)

  count = stations.size - 1
  find_steps(stations, edit @steps)
  depth_unit = take_out_unit(edit @steps[..1], count)
  unit = take_out_unit(edit @steps[1..], count)
  prove are_steps_of(@steps, depth_unit, unit, stations)

  to_floats(@steps, count, edit @floats)
  usual = usual_step(@floats[0][..count])
  size = put_blocks(@steps, @floats, count, usual, F64(depth_unit) / F64(unit), edit @buffer)

  first: [Int; 4] = [@steps[0][0], @steps[1][0], @steps[2][0], @steps[3][0]]
  put_heading(edit @heading, name, radius, stations, depth_unit, unit, first, usual)
  put_count(edit output, @heading.size + size)
  output.extend(@heading)
  output.extend(@buffer[..size])

  spec bytes = @heading + @buffer[..size]
  prove sized_at(output, at) == bytes, bytes.starts_with(@heading)
  prove run_format.heading_of(bytes).steps.bits == @buffer[..size]
  proof stations_are_placed(run_format.heading_of(bytes), @steps, stations, count)
}

inline fn find_steps(stations: [Station], edit steps: [Series; 4]) {
  require 2 <= stations.size <= max_segments + 1

  claim are_steps_of(steps, 1, 1, stations)

  for n in 0..stations.size - 1 {
    (top, bottom) = (stations[n], stations[n + 1])
    steps[0][n] = bottom.depth - top.depth
    steps[1][n] = bottom.point.east - top.point.east
    steps[2][n] = bottom.point.north - top.point.north
    steps[3][n] = bottom.point.elevation - top.point.elevation
  }
}

// Divides the steps by the largest power of ten that they share, up to a metre, and returns it.
inline fn take_out_unit(edit group: [Series], count: Size) -> StepUnit {
  require count <= max_segments

  claim are_scaled(group, result, old group, count)

  if divide_evenly(edit group, count, 1000) { return 1000 }
  if divide_evenly(edit group, count, 100) { return 100 }
  if divide_evenly(edit group, count, 10) { 10 } else { 1 }
}

// Returns false, having changed nothing, if any step would leave a remainder.
inline fn divide_evenly(edit group: [Series], count: Size, unit: StepUnit) -> Bool {
  require count <= max_segments

  claim if result { are_scaled(group, unit, old group, count) } else { group == old group }

  if not group.all(series => is_even(series, count, unit)) { return false }
  for k in 0..group.size { divide(edit group[k], count, unit) }

  true
}

inline fn is_even(series: Series, count: Size, unit: StepUnit) -> Bool {
  require count <= max_segments

  claim if result { are_multiples(series, count, unit) }

  for first in 0..count by block_size {
    invariant are_multiples(series, first, unit)

    var odd = 0
    for k in 0..block_size {
      invariant if odd == 0 { are_multiples(series, min(first + k, count), unit) }

      step = if first + k < count { series[first + k] } else { 0 }
      odd |= (quotient(step, unit) * unit) ^ step
    }

    if odd != 0 { return false }
  }

  true
}

inline fn divide(edit series: Series, count: Size, unit: StepUnit) {
  require count <= max_segments

  proved require are_multiples(series, count, unit)
  claim every n in 0..count { unit * series[n] == (old series)[n] }

  for edit step in series[..count] { step = quotient(step, unit) }
}

// Vectors can't divide integers. This is only used once multiplying it back has given the step.
inline fn quotient(step: Step, unit: StepUnit) -> Forecast {
  runs.whole(F64(step) * (1.0 / F64(unit)))
}

spec fn are_multiples(series: Series, count: Int, unit: StepUnit) -> Bool {
  count <= max_segments and every n in 0..count { quotient(series[n], unit) * unit == series[n] }
}

inline fn to_floats(steps: [Series; 4], count: Size, edit floats: [Floats; 4]) {
  require count <= max_segments

  claim are_floats_of(floats, steps, count)

  for n in 0..count {
    for k in 0..4 { floats[k][n] = F64(steps[k][n]) }
  }
}

// The last step is left out, since a hole seldom ends on a whole one.
inline fn usual_step(depths: [F64]) -> Forecast {
  regular = depths[..max(1, depths.size - 1)]
  runs.whole((math.sum(regular) / F64(regular.size)).round_half_even())
}

inline fn put_heading(
  edit heading: List<u8>,
  name: Str,
  radius: Length,
  stations: [Station],
  depth_unit: StepUnit,
  unit: StepUnit,
  first: [Int; 4],
  usual: Forecast,
) {
  require stations.size >= 2

  claim every bytes: List<u8> {
    found = run_format.heading_of(bytes)
    if bytes.starts_with(heading) {
      found.radius == radius
        and found.name == name.bytes
        and found.segment_count == stations.size - 1
        and run_format.is_at(stations[0], found.start)
        and found.steps == run_format.Steps {
          depth_unit,
          unit,
          first: four_of(first),
          usual,
          bits: bytes[heading.size..],
        }
    }
  }

  heading.clear()
  put_count(edit heading, radius)
  put_count(edit heading, name.size)
  heading.extend(name)
  put_count(edit heading, stations.size - 1)
  Station { depth, point } = stations[0]
  put_four(edit heading, [depth, point.east, point.north, point.elevation])
  put_count(edit heading, depth_unit)
  put_count(edit heading, unit)
  put_four(edit heading, first)
  put_signed(edit heading, usual)
}

inline fn put_four(edit output: List<u8>, numbers: [Int; 4]) {
  spec at = old output.size
  claim output.starts_with(old output)
  claim every bytes: List<u8> {
    if bytes.starts_with(output) {
      run_format.four_at(bytes, at) == four_of(numbers)
        and run_format.after_four(bytes, at) == output.size
    }
  }

  put_signed(edit output, numbers[0])
  put_signed(edit output, numbers[1])
  put_signed(edit output, numbers[2])
  put_signed(edit output, numbers[3])
}

type Miss = Int where -(1 << 52) < it < 1 << 52

// One of the four misses of a block's steps, after the last one of the block before.
type Misses = [Miss; block_size + 1]

// Returns how many bytes the blocks take.
simd fn put_blocks(
  steps: [Series; 4],
  floats: [Floats; 4],
  count: Size,
  usual: Forecast,
  scale: F64,
  edit buffer: [u8],
) -> Int {
  require 1 <= count <= max_segments

  proved require are_floats_of(floats, steps, count)
  claim 0 <= result <= buffer.size and are_stored(buffer[..result], steps, count, usual, scale)

  var bits = BitWriter(), misses: [Misses; 4] = [[0; block_size + 1]; 4]
  var numbers = [[u64(0); block_size]; 4]
  for number in 0..(count - 1).ceil_div(block_size) {
    spec done = min(1 + number * block_size, count)

    invariant every bytes: List<u8> {
      if bits.leads_to(buffer, bytes) {
        are_stored(bytes, steps, done, usual, scale)
          and (done == count or is_ready(bytes, number, bits.position(), row_of(misses, 0)))
      }
    }

    first = 1 + number * block_size
    size = min(block_size, count - first)
    main = main_axis(steps, first + size / 2)
    find_misses(steps, floats, first, main, usual, scale, edit misses, proof_only(size))
    put_block(main, misses, size, edit numbers, edit bits, edit buffer)
    prove every bytes: List<u8> {
      if bits.leads_to(buffer, bytes) {
        are_stored(bytes, steps, first + size, usual, scale)
          and (size < block_size
            or is_ready(bytes, number + 1, bits.position(), row_of(misses, size)))
      }
    } by {
      block_is_stored(bytes, number, main, misses, size, steps, usual, scale)
    }

    for k in 0..4 { misses[k][0] = misses[k][block_size] }
  }

  bits.size()
}

inline fn main_axis(steps: [Series; 4], at: Int) -> Axis {
  (east, north, up) = (steps[1][at].abs(), steps[2][at].abs(), steps[3][at].abs())
  if up >= east and up >= north { 3 } else if north >= east { 2 } else { 1 }
}

inline fn find_misses(
  steps: [Series; 4],
  floats: [Floats; 4],
  first: Int,
  main: Axis,
  usual: Forecast,
  scale: F64,
  edit misses: [Misses; 4],
  size: ProofOnly<Int>,
) {
  require 1 <= first <= max_segments

  proved require 0 <= size <= block_size, are_floats_of(floats, steps, first + size)
  claim row_of(misses, 0) == row_of(old misses, 0)
  claim are_misses_of(misses, size, steps, first, main, usual, scale)

  (a, b) = runs.other_axes(main)
  for k in 0..block_size {
    invariant row_of(misses, 0) == row_of(old misses, 0)
    invariant are_misses_of(misses, min(k, size), steps, first, main, usual, scale)

    (at, before) = (first + k, first + k - 1)
    depth = floats[0][at]
    (grown, length) = (runs.growth(depth, floats[0][before]), (depth * scale).abs())
    forecast = runs.forecast_main(floats[main][before], floats[a][at], floats[b][at], length)
    spec earlier = misses
    misses[0][k + 1] = steps[0][at] - usual
    misses[1][k + 1] = steps[a][at] - runs.forecast_side(floats[a][before], grown, length)
    misses[2][k + 1] = steps[b][at] - runs.forecast_side(floats[b][before], grown, length)
    misses[3][k + 1] = steps[main][at] - forecast
    prove every row in 0..k + 1 { row_of(misses, row) == row_of(earlier, row) }
    prove if k < size {
      step_after(step_of(steps, before), main, row_of(misses, k + 1), usual, scale)
        == step_of(steps, at)
    } by {
      cases main
    }
  }
}

type Numbers = [u64; block_size]

inline fn put_block(
  main: Axis,
  misses: [Misses; 4],
  size: Int,
  edit numbers: [Numbers; 4],
  edit bits: BitWriter,
  edit buffer: [u8],
) {
  require 1 <= size <= block_size

  spec start = (old bits).position()
  proved require bits.is_in(buffer)
  claim bits.is_in(buffer)
  claim every bytes: List<u8> {
    if bits.leads_to(buffer, bytes) {
      (old bits).leads_to(old buffer, bytes)
        and has_block(bytes, start, main, misses, size)
        and bits.position() == block_at(bytes, start).row_start(size)
    }
  }

  var codings = [Coding { has_changes: false, width: 0 }; 4]
  for k in 0..4 { codings[k] = narrowest(misses[k], size, edit numbers[k]) }

  put_codings(main, codings, edit bits, edit buffer)
  widths = [codings[0].width, codings[1].width, codings[2].width, codings[3].width]
  put_numbers(numbers, widths, size, edit bits, edit buffer)
  prove every bytes: List<u8> {
    if bits.leads_to(buffer, bytes) { has_block(bytes, start, main, misses, size) }
  } by {
    rows_are_misses(bytes, block_at(bytes, start), codings, numbers, misses, size)
  }
}

// Chooses between the misses and their changes.
inline fn narrowest(misses: Misses, size: Int, edit numbers: Numbers) -> Coding {
  proved require size <= block_size
  claim fit(numbers, result.width, size) and stand_for(numbers, result.has_changes, misses, size)

  var plain = [u64(0); block_size], changes = [u64(0); block_size]
  var any_plain: u64 = 0, any_change: u64 = 0
  for k in 0..block_size {
    invariant every j in 0..k { plain[j] <= any_plain and changes[j] <= any_change }
    invariant stand_for(plain, false, misses, min(k, size))
      and stand_for(changes, true, misses, min(k, size))

    plain[k] = if k < size { zigzag(misses[k + 1]) } else { 0 }
    changes[k] = if k < size { zigzag(misses[k + 1] - misses[k]) } else { 0 }
    any_plain |= plain[k]
    any_change |= changes[k]
  }

  has_changes = any_change < any_plain
  for k in 0..block_size {
    invariant every j in 0..k {
      numbers[j] == if has_changes { changes[j] } else { plain[j] }
    }

    numbers[k] = if has_changes { changes[k] } else { plain[k] }
  }

  width: Width = min(any_plain, any_change).bit_width()
  Coding { has_changes, width }
}

inline fn put_codings(main: Axis, codings: [Coding; 4], edit bits: BitWriter, edit buffer: [u8]) {
  proved require bits.is_in(buffer)
  claim bits.is_in(buffer)
  claim every bytes: List<u8> {
    block = block_at(bytes, (old bits).position())
    if bits.leads_to(buffer, bytes) {
      (old bits).leads_to(old buffer, bytes)
        and block.main == main
        and runs.are_codings_of(codings, block)
        and bits.position() == block.row_start(0)
    }
  }

  bits.put(edit buffer, u64(main), 2)
  put_coding(codings[0], edit bits, edit buffer)
  put_coding(codings[1], edit bits, edit buffer)
  put_coding(codings[2], edit bits, edit buffer)
  put_coding(codings[3], edit bits, edit buffer)
}

inline fn put_coding(coding: Coding, edit bits: BitWriter, edit buffer: [u8]) {
  proved require bits.is_in(buffer)
  claim bits.is_in(buffer)
  claim every bytes: List<u8> {
    stored = run_format.coding_at(bytes, (old bits).position())
    if bits.leads_to(buffer, bytes) {
      (old bits).leads_to(old buffer, bytes)
        and coding.matches(stored)
        and bits.position() == stored.end
    }
  }

  bits.put(edit buffer, u64(Int(coding.has_changes)), 1)
  bits.put(edit buffer, u64(min(coding.width, runs.width_escape)), 4)
  if coding.width >= runs.width_escape { bits.put(edit buffer, u64(coding.width), 6) }
}

inline fn put_numbers(
  numbers: [Numbers; 4],
  widths: [Width; 4],
  size: Int,
  edit bits: BitWriter,
  edit buffer: [u8],
) {
  require 0 <= size <= block_size

  spec start = (old bits).position()
  proved require bits.is_in(buffer), every k in 0..4 { fit(numbers[k], widths[k], size) }
  claim bits.is_in(buffer) and bits.position() == row_start(start, widths, size)
  claim every bytes: List<u8> {
    if bits.leads_to(buffer, bytes) {
      (old bits).leads_to(old buffer, bytes) and has_rows(bytes, start, widths, numbers, size)
    }
  }

  total = widths[0] + widths[1] + widths[2] + widths[3]
  if total > max_width {
    for n in 0..size {
      invariant bits.is_in(buffer) and bits.position() == row_start(start, widths, n)
      invariant every bytes: List<u8> {
        if bits.leads_to(buffer, bytes) {
          (old bits).leads_to(old buffer, bytes) and has_rows(bytes, start, widths, numbers, n)
        }
      }

      bits.put(edit buffer, numbers[0][n], widths[0])
      bits.put(edit buffer, numbers[1][n], widths[1])
      bits.put(edit buffer, numbers[2][n], widths[2])
      bits.put(edit buffer, numbers[3][n], widths[3])
    }

    return
  }

  var rows = [u64(0); block_size]
  for n in 0..block_size {
    invariant every j in 0..n { rows[j] == joined(numbers, widths, j) }

    rows[n] = joined(numbers, widths, n)
  }

  for n in 0..size {
    invariant bits.is_in(buffer) and bits.position() == row_start(start, widths, n)

    proof row_fits(numbers, widths, n)
    bits.put(edit buffer, rows[n], total)
    prove every bytes: List<u8> {
      if bits.leads_to(buffer, bytes) {
        has_row(bytes, row_start(start, widths, n), widths, numbers, n)
      }
    } by {
      row_is_split(bytes, row_start(start, widths, n), numbers, widths, n)
    }
  }
}

// A step's four numbers as one.
inline fn joined(numbers: [Numbers; 4], widths: [Width; 4], n: Int) -> u64 {
  require 0 <= n < block_size

  last_two = (numbers[3][n] <<% widths[2]) | numbers[2][n]
  (((last_two <<% widths[1]) | numbers[1][n]) <<% widths[0]) | numbers[0][n]
}

inline fn zigzag(number: Int) -> u64 {
  claim leb128.from_zigzag(result) == number

  u64.wrap((number <<% 1) ^ (number >> 63))
}
