// A run is a stretch of one well's path, usually all of it, and is what a leaf of the tree stands
// for. Every search reads the whole file to check it, so a smaller run makes a faster search.
//
//   count     the well's radius
//   count     the size of the well's name, and then the name
//   count     how many segments there are
//   4 signed  the first station's depth, east, north and elevation
//   2 counts  the units of the steps in depth and in position, in millimetres
//   4 signed  the first step
//   signed    the usual step in depth
//   bits      the later steps, in blocks of 16 (bits.stet)
//
// A step is stored as four *misses*, which say how far it is from a forecast:
// - Its depth is forecast to be the usual one.
// - Along two axes, it's forecast to keep the direction of the step before.
// - Along the third, its *main axis*, it's forecast to go as far as makes its length its depth.
//
// A block has 2 bits for its main axis. For each of the four misses, it then has a bit that says
// whether the misses or their changes are stored, and their width in 4 bits, or as 15 and then 6
// bits. Each step's four numbers follow, zigzagged.
//
// Nothing is rounded: a miss is a difference of whole numbers, so a bad forecast only costs bits.
// Forecasts are part of the format, and use only float operations that give the same answer on
// every machine. run_format.stet has the exact rules.

must not panic

import leb128
import ./bits { BitReader, Width }
import ./bores { Station }
import ./fields { Damaged, Fields }
import ./geometry { Length, max_length }
import ./run_format {
  Block, Heading, block_at, block_start, four_of, is_at, misses_at, misses_of, place_at, step_at,
}

// Longer runs make a smaller file, and shorter ones have tighter boxes.
pub const max_segments = 256

pub const block_size = 16

// A width is stored in 4 bits, whose greatest value says that the real one follows in 6 more. Few
// misses are that wide.
pub const width_escape = 15

// Surveys are often to the centimetre or coarser, and then so are their steps.
pub type StepUnit = Int where 1 <= it <= 1000

// An axis, by its place among a step's depth, east, north and elevation.
pub type Axis = Int where 1 <= it <= 3

// One of a step's four numbers, in its unit.
pub type Step = Int where -2 * max_length <= it <= 2 * max_length
pub type Forecast = Int where -(1 << 51) <= it < 1 << 51

pub inline fn other_axes(main: Axis) -> (Axis, Axis) { (main % 3 + 1, (main + 1) % 3 + 1) }

pub inline fn growth(depth: F64, depth_before: F64) -> F64 {
  depth / if depth_before < 1.0 { 1.0 } else { depth_before }
}

pub inline fn forecast_side(before: F64, growth: F64, length: F64) -> Forecast {
  claim result == run_format.side_forecast(before, growth, length)

  far = (before * growth).abs()
  whole((if far < length { far } else { length }).round_half_even().copysign(before))
}

pub inline fn forecast_main(before: F64, first: F64, second: F64, length: F64) -> Forecast {
  claim result == run_format.main_forecast(before, first, second, length)

  square = length * length - first * first - second * second
  far = (if square > 0.0 { square } else { 0.0 }).sqrt().round_half_even()
  whole(if before > 0.0 { far } else { -far })
}

// Converts a whole number under 2^51, in a way that AVX2 has instructions for. Adding 1.5 × 2^52
// leaves the number in a float's low bits.
pub inline fn whole(number: F64) -> Forecast {
  Int((number + 6755399441055744.0).bits() & ((1 << 52) - 1)) - (1 << 51)
}

// Returns the well's name and radius, and puts the run in `stations`, so that a search can reuse
// one list.
pub fn read(bytes: [u8], edit stations: List<Station>) -> (Text, Length) {
  claim never panics
  claim if succeeds { stations.size >= 2 }
  claim if succeeds { run_format.is_run(bytes, result.0.bytes, result.1, stations) }

  var input = Fields { rest: bytes }
  radius = Length.of(input.count()) else fail Damaged {}
  name = input.bytes(input.count()).utf8() else fail Damaged {}
  segment_count = input.count()
  if not (1 <= segment_count <= max_segments) { fail Damaged {} }

  spec heading = run_format.heading_of(bytes)
  prove heading.radius == radius, heading.name == name.bytes, heading.segment_count == segment_count
  start = read_four(edit input, proof_only(bytes))
  prove heading.start == four_of(start)
  steps = read_steps(edit input, proof_only(bytes))
  prove steps.meaning() == heading.steps

  stations.clear()
  stations.push(station_at(start[0], start[1], start[2], start[3]))
  steps.add_stations(segment_count, edit stations, proof_only(heading))
  (name, radius)
}

fn read_four(edit input: Fields, bytes: ProofOnly<List<u8>>) -> [Int; 4] {
  spec at = (old input).place_in(bytes)
  proved require input.is_at(bytes, at)
  claim if succeeds { four_of(result) == run_format.four_at(bytes, at) }
  claim if succeeds { input.is_at(bytes, run_format.after_four(bytes, at)) }

  [input.signed(), input.signed(), input.signed(), input.signed()]
}

inline fn station_at(depth: Int, east: Int, north: Int, elevation: Int) -> Station {
  bores.station_at(depth, east, north, elevation) else fail Damaged {}
}

// All that follows the first station.
data Steps { depth_unit: StepUnit, unit: StepUnit, first: [Step; 4], usual: Forecast, bits: [u8] }

spec fn Steps.meaning(self) -> run_format.Steps {
  run_format.Steps {
    depth_unit: @depth_unit,
    unit: @unit,
    first: four_of(@first),
    usual: @usual,
    bits: @bits,
  }
}

fn read_steps(edit input: Fields, bytes: ProofOnly<List<u8>>) -> Steps {
  spec at = (old input).place_in(bytes)
  proved require input.is_at(bytes, at)
  claim if succeeds { result.meaning() == run_format.steps_at(bytes, at) }

  depth_unit = StepUnit.of(input.count()) else fail Damaged {}
  unit = StepUnit.of(input.count()) else fail Damaged {}
  numbers = read_four(edit input, bytes)
  first = [step_of(numbers[0]), step_of(numbers[1]), step_of(numbers[2]), step_of(numbers[3])]
  usual = Forecast.of(input.signed()) else fail Damaged {}
  Steps { depth_unit, unit, first, usual, bits: input.rest }
}

inline fn step_of(number: Int) -> Step { Step.of(number) else fail Damaged {} }

simd fn Steps.add_stations(
  self,
  count: Size,
  edit stations: List<Station>,
  heading: ProofOnly<Heading>,
) {
  require stations.size == 1, 1 <= count <= max_segments

  proved require @meaning() == heading.steps, is_at(stations[0], heading.start)
  claim if succeeds { stations.size == count + 1 and are_placed(stations, heading) }

  scale = F64(@depth_unit) / F64(@unit)
  var step = @first, last = @moved(stations[0], step)
  stations.push(last)

  var bits = BitReader(@bits), misses = [0; 4]
  for number in 0..(count - 1).ceil_div(block_size) {
    spec done = min(1 + number * block_size, count)

    invariant stations.size == done + 1 and are_placed(stations, heading) and last == stations[done]
    invariant misses_of(misses) == misses_at(@bits, done - 1) and are_under(misses, 1 << 52)
    invariant bits.bytes == @bits and bits.position <= 4000 * number
    invariant done == count or bits.position == block_start(@bits, number)

    spec block = block_at(@bits, Int(bits.position))
    first = 1 + number * block_size
    (main, codings) = read_codings(edit bits)
    for n in first..min(first + block_size, count) {
      invariant stations.size == n + 1 and are_placed(stations, heading) and last == stations[n]
      invariant four_of(step) == step_at(heading.steps, n - 1)
      invariant misses_of(misses) == misses_at(@bits, n - 1) and are_under(misses, 1 << 52)
      invariant bits.bytes == @bits and bits.position == block.row_start(n - first)

      prove run_format.block_of(@bits, n) == block, (n - 1) % block_size == n - first
      misses = read_misses(edit bits, codings, misses, proof_only(block))
      take_step(edit step, main, misses, @usual, scale)
      last = @moved(last, step)
      stations.push(last)
    }
  }

  if not bits.is_at_end() { fail Damaged {} }
}

spec fn are_placed(stations: [Station], heading: Heading) -> Bool {
  every n, station in stations { is_at(station, place_at(heading, n)) }
}

// How a block stores one of the four misses: as it is, or as its change from the step before.
pub data Coding { has_changes: Bool, width: Width }

pub spec fn Coding.matches(self, stored: run_format.Coding) -> Bool {
  @has_changes == stored.has_changes and @width == stored.width
}

pub spec fn are_codings_of(codings: [Coding; 4], block: Block) -> Bool {
  codings[0].matches(block.depth)
    and codings[1].matches(block.first)
    and codings[2].matches(block.second)
    and codings[3].matches(block.along)
}

inline fn read_codings(edit bits: BitReader) -> (Axis, [Coding; 4]) {
  spec block = block_at(old bits.bytes, Int(old bits.position))
  proved require bits.position < 1 << 32
  claim bits.bytes == old bits.bytes and bits.position <= old bits.position + 50
  claim if succeeds { result.0 == block.main and are_codings_of(result.1, block) }
  claim if succeeds { bits.position == block.row_start(0) }

  main = Axis.of(Int(bits.get(2))) else fail Damaged {}
  (main, [coding(edit bits), coding(edit bits), coding(edit bits), coding(edit bits)])
}

inline fn coding(edit bits: BitReader) -> Coding {
  spec stored = run_format.coding_at(old bits.bytes, Int(old bits.position))
  proved require bits.position < 1 << 33
  claim bits.bytes == old bits.bytes and bits.position <= old bits.position + 11
  claim if succeeds { result.matches(stored) and bits.position == stored.end }

  has_changes = bits.get(1) == 1
  width = bits.get(4)
  Coding {
    has_changes,
    width: Width.of(if width == width_escape { bits.get(6) } else { width }) else fail Damaged {},
  }
}

inline fn read_misses(
  edit bits: BitReader,
  codings: [Coding; 4],
  before: [Int; 4],
  block: ProofOnly<Block>,
) -> [Int; 4] {
  proved require are_under(before, 1 << 52)
  proved require are_codings_of(codings, block), bits.position < 1 << 32
  claim bits.bytes == old bits.bytes and are_under(result, 1 << 57)
  claim bits.position == old bits.position + block.row_start(1) - block.row_start(0)

  claim misses_of(result) == block.misses(bits.bytes, Int(old bits.position), misses_of(before))

  [
    read_miss(edit bits, codings[0], before[0]),
    read_miss(edit bits, codings[1], before[1]),
    read_miss(edit bits, codings[2], before[2]),
    read_miss(edit bits, codings[3], before[3]),
  ]
}

inline fn read_miss(edit bits: BitReader, coding: Coding, before: Int) -> Int {
  leb128.from_zigzag(bits.get(coding.width)) + if coding.has_changes { before } else { 0 }
}

spec fn are_under(misses: [Int; 4], limit: Int) -> Bool {
  every miss in misses { -limit < miss < limit }
}

inline fn take_step(
  edit step: [Step; 4],
  main: Axis,
  misses: [Int; 4],
  usual: Forecast,
  scale: F64,
) {
  proved require are_under(misses, 1 << 57)
  claim if succeeds { are_under(misses, 1 << 52) }
  claim if succeeds {
    four_of(step) == run_format.step_after(four_of(old step), main, misses_of(misses), usual, scale)
  } by {
    cases main
  }

  (a, b) = other_axes(main)
  depth = step_of(usual + misses[0])
  (grown, length) = (growth(F64(depth), F64(step[0])), (F64(depth) * scale).abs())
  along_a = step_of(forecast_side(F64(step[a]), grown, length) + misses[1])
  along_b = step_of(forecast_side(F64(step[b]), grown, length) + misses[2])
  forecast = forecast_main(F64(step[main]), F64(along_a), F64(along_b), length)
  step[main] = step_of(forecast + misses[3])
  (step[0], step[a], step[b]) = (depth, along_a, along_b)
}

inline fn Steps.moved(self, from: Station, step: [Step; 4]) -> Station {
  station_at(
    from.depth + @depth_unit * step[0],
    from.point.east + @unit * step[1],
    from.point.north + @unit * step[2],
    from.point.elevation + @unit * step[3],
  )
}
