// What a run's bytes mean in version 2 of the file, for claims. runs.stet describes it in words.
//
// The reader and the writer are both proved against this, and it shares none of their code. Users
// have saved files in this format, so a change here needs a new version number.

import leb128
import ./bits { Width, field_at }
import ./bores { Station, WellSegment }
import ./fields { after_number, count_at, signed_at }

// Whether the bytes hold this stretch of this well.
pub spec fn is_run(bytes: [u8], name: [u8], radius: Int, stations: [Station]) -> Bool {
  opaque
  heading = heading_of(bytes)
  heading.name == name
    and heading.radius == radius
    and heading.segment_count + 1 == stations.size
    and every n, station in stations { is_at(station, place_at(heading, n)) }
}

pub spec fn has_segment(bytes: [u8], part: WellSegment) -> Bool {
  opaque
  heading = heading_of(bytes)
  heading.name == part.name
    and heading.radius == part.radius
    and any n in 0..heading.segment_count {
      is_at(part.segment.top, place_at(heading, n))
        and is_at(part.segment.bottom, place_at(heading, n + 1))
    }
}

pub proof fn run_has_its_segments(bytes: [u8], name: [u8], radius: Int, stations: [Station]) {
  require is_run(bytes, name, radius, stations)

  claim every part: WellSegment {
    has_segment(bytes, part) == part.is_part_of(name, radius, stations)
  }
}

// A depth, an east, a north and an elevation, or a step in each of them.
pub spec data Four { depth: Int, east: Int, north: Int, up: Int }

pub spec fn Four.get(self, k: Int) -> Int {
  if k == 0 { @depth } else if k == 1 { @east } else if k == 2 { @north } else { @up }
}

pub spec fn four_of(numbers: [Int]) -> Four {
  require numbers.size == 4

  Four { depth: numbers[0], east: numbers[1], north: numbers[2], up: numbers[3] }
}

pub spec fn is_at(station: Station, place: Four) -> Bool {
  point = station.point
  place == Four { depth: station.depth, east: point.east, north: point.north, up: point.elevation }
}

// ## The heading

pub spec data Heading { radius: Int, name: List<u8>, segment_count: Int, start: Four, steps: Steps }

// All that follows the first station.
pub spec data Steps { depth_unit: Int, unit: Int, first: Four, usual: Int, bits: List<u8> }

pub spec fn heading_of(bytes: [u8]) -> Heading {
  name_size = after_number(bytes, 0)
  name = after_number(bytes, name_size)
  count = name + count_at(bytes, name_size)
  start = after_number(bytes, count)
  Heading {
    radius: count_at(bytes, 0),
    name: if count <= bytes.size { bytes[name..count] } else { [] },
    segment_count: count_at(bytes, count),
    start: four_at(bytes, start),
    steps: steps_at(bytes, after_four(bytes, start)),
  }
}

pub spec fn steps_at(bytes: [u8], at: Int) -> Steps {
  first = after_number(bytes, after_number(bytes, at))
  usual = after_four(bytes, first)
  end = after_number(bytes, usual)
  Steps {
    depth_unit: count_at(bytes, at),
    unit: count_at(bytes, after_number(bytes, at)),
    first: four_at(bytes, first),
    usual: signed_at(bytes, usual),
    bits: if 0 <= end <= bytes.size { bytes[end..] } else { [] },
  }
}

pub spec fn four_at(bytes: [u8], at: Int) -> Four {
  north = after_number(bytes, after_number(bytes, at))
  Four {
    depth: signed_at(bytes, at),
    east: signed_at(bytes, after_number(bytes, at)),
    north: signed_at(bytes, north),
    up: signed_at(bytes, after_number(bytes, north)),
  }
}

pub spec fn after_four(bytes: [u8], at: Int) -> Int {
  after_number(bytes, after_number(bytes, after_number(bytes, after_number(bytes, at))))
}

// ## The blocks

// `end` is the position of the bit that follows it.
pub spec data Coding { has_changes: Bool, width: Width, end: Int }

pub spec fn coding_at(bits: [u8], position: Int) -> Coding {
  (has_changes, width) = (field_at(bits, position, 1) == 1, field_at(bits, position + 1, 4))
  if width < 15 {
    return Coding { has_changes, width: Int(width), end: position + 5 }
  }

  Coding { has_changes, width: min(Int(field_at(bits, position + 5, 6)), 56), end: position + 11 }
}

pub spec data Block { main: Int, depth: Coding, first: Coding, second: Coding, along: Coding }

pub spec fn block_at(bits: [u8], position: Int) -> Block {
  opaque
  depth = coding_at(bits, position + 2)
  first = coding_at(bits, depth.end)
  second = coding_at(bits, first.end)
  Block {
    main: Int(field_at(bits, position, 2)),
    depth,
    first,
    second,
    along: coding_at(bits, second.end),
  }
}

pub spec fn Block.coding(self, k: Int) -> Coding {
  if k == 0 { @depth } else if k == 1 { @first } else if k == 2 { @second } else { @along }
}

// Where a step's numbers start, by its place in the block.
pub spec fn Block.row_start(self, row: Int) -> Int {
  @along.end + row * (@depth.width + @first.width + @second.width + @along.width)
}

// How far a step is from its forecast: in depth, along the two axes that follow the main one, and
// along the main one.
pub spec data StepMisses { depth: Int, first: Int, second: Int, along: Int }

pub spec fn misses_of(numbers: [Int]) -> StepMisses {
  require numbers.size == 4

  StepMisses { depth: numbers[0], first: numbers[1], second: numbers[2], along: numbers[3] }
}

// The misses of the step whose numbers start at a position.
pub spec fn Block.misses(self, bits: [u8], position: Int, before: StepMisses) -> StepMisses {
  opaque
  second = position + @depth.width + @first.width
  StepMisses {
    depth: @depth.miss(bits, position, before.depth),
    first: @first.miss(bits, position + @depth.width, before.first),
    second: @second.miss(bits, second, before.second),
    along: @along.miss(bits, second + @second.width, before.along),
  }
}

pub spec fn Coding.miss(self, bits: [u8], position: Int, before: Int) -> Int {
  leb128.from_zigzag(field_at(bits, position, @width)) + if @has_changes { before } else { 0 }
}

// Where a block starts, by its number. All but the last have 16 steps.
pub spec fn block_start(bits: [u8], number: Int) -> Int {
  if number <= 0 { 0 } else { block_at(bits, block_start(bits, number - 1)).row_start(16) }
}

// The block that has step n. Step 0 is in the heading.
pub spec fn block_of(bits: [u8], n: Int) -> Block {
  block_at(bits, block_start(bits, (n - 1) / 16))
}

pub spec fn misses_at(bits: [u8], n: Int) -> StepMisses {
  if n <= 0 {
    return StepMisses { depth: 0, first: 0, second: 0, along: 0 }
  }

  block = block_of(bits, n)
  block.misses(bits, block.row_start((n - 1) % 16), misses_at(bits, n - 1))
}

// ## The steps

pub spec fn place_at(heading: Heading, n: Int) -> Four {
  if n <= 0 { return heading.start }
  heading.steps.moved(place_at(heading, n - 1), step_at(heading.steps, n - 1))
}

pub spec fn Steps.moved(self, from: Four, step: Four) -> Four {
  Four {
    depth: from.depth + @depth_unit * step.depth,
    east: from.east + @unit * step.east,
    north: from.north + @unit * step.north,
    up: from.up + @unit * step.up,
  }
}

pub spec fn Steps.scale(self) -> F64 { float(@depth_unit) / float(@unit) }

pub spec fn step_at(steps: Steps, n: Int) -> Four {
  if n <= 0 { return steps.first }
  (main, misses) = (block_of(steps.bits, n).main, misses_at(steps.bits, n))
  step_after(step_at(steps, n - 1), main, misses, steps.usual, steps.scale())
}

pub spec fn step_after(
  before: Four,
  main: Int,
  misses: StepMisses,
  usual: Int,
  scale: F64,
) -> Four {
  opaque
  (a, b) = (main % 3 + 1, (main + 1) % 3 + 1)
  depth = usual + misses.depth
  growth = float(depth) / if float(before.depth) < 1.0 { 1.0 } else { float(before.depth) }
  length = (float(depth) * scale).abs()
  first = side_forecast(float(before.get(a)), growth, length) + misses.first
  second = side_forecast(float(before.get(b)), growth, length) + misses.second
  along = main_forecast(float(before.get(main)), float(first), float(second), length) + misses.along
  match main {
    1 => Four { depth, east: along, north: first, up: second }
    2 => Four { depth, east: second, north: along, up: first }
    else => Four { depth, east: first, north: second, up: along }
  }
}

pub spec fn side_forecast(before: F64, growth: F64, length: F64) -> Int {
  opaque
  far = (before * growth).abs()
  whole((if far < length { far } else { length }).round_half_even().copysign(before))
}

pub spec fn main_forecast(before: F64, first: F64, second: F64, length: F64) -> Int {
  opaque
  square = length * length - first * first - second * second
  far = (if square > 0.0 { square } else { 0.0 }).sqrt().round_half_even()
  whole(if before > 0.0 { far } else { -far })
}

// No number in a valid run comes near the limit.
pub spec fn float(number: Int) -> F64 {
  if number.abs() < 1 << 62 { F64(number) } else { 0.0 }
}

// The value of a whole float under 2^51. Adding 1.5 × 2^52 leaves that in the float's low bits.
spec fn whole(number: F64) -> Int {
  Int((number + 6755399441055744.0).bits() & ((1 << 52) - 1)) - (1 << 51)
}
