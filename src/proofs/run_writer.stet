// What each stage of the writer has done, and why the stages add up to run_format.stet's rules.

part of run_writer

spec fn step_of(steps: [Series; 4], n: Int) -> Four {
  if not (0 <= n < max_segments + block_size) { return four_of([0, 0, 0, 0]) }
  Four { depth: steps[0][n], east: steps[1][n], north: steps[2][n], up: steps[3][n] }
}

spec fn row_of(misses: [Misses; 4], row: Int) -> StepMisses {
  if not (0 <= row <= block_size) { return run_format.misses_of([0, 0, 0, 0]) }
  StepMisses {
    depth: misses[0][row],
    first: misses[1][row],
    second: misses[2][row],
    along: misses[3][row],
  }
}

spec fn are_steps_of(steps: [Series; 4], depth_unit: Int, unit: Int, stations: [Station]) -> Bool {
  stations.size <= max_segments + 1 and every n in 0..stations.size - 1 {
    (top, bottom) = (stations[n], stations[n + 1])
    bottom.depth == top.depth + depth_unit * steps[0][n]
      and bottom.point.east == top.point.east + unit * steps[1][n]
      and bottom.point.north == top.point.north + unit * steps[2][n]
      and bottom.point.elevation == top.point.elevation + unit * steps[3][n]
  }
}

spec fn are_scaled(group: [Series], unit: Int, before: [Series], count: Int) -> Bool {
  group.size == before.size and count <= max_segments and every k in 0..group.size {
    every n in 0..count { unit * group[k][n] == before[k][n] }
  }
}

spec fn are_floats_of(floats: [Floats; 4], steps: [Series; 4], count: Int) -> Bool {
  count <= max_segments and every k in 0..4 {
    every n in 0..count { identical(floats[k][n], F64(steps[k][n])) }
  }
}

// Whether each step of a block is its forecast plus its misses.
spec fn are_misses_of(
  misses: [Misses; 4],
  size: Int,
  steps: [Series; 4],
  first: Int,
  main: Int,
  usual: Int,
  scale: F64,
) -> Bool {
  every n in first..first + size {
    step_after(step_of(steps, n - 1), main, row_of(misses, n - first + 1), usual, scale)
      == step_of(steps, n)
  }
}

spec fn fit(numbers: Numbers, width: Int, size: Int) -> Bool {
  size <= block_size and every n in 0..size { numbers[n] <= mask(width) }
}

spec fn stand_for(numbers: Numbers, has_changes: Bool, misses: Misses, size: Int) -> Bool {
  size <= block_size and every n in 0..size {
    misses[n + 1] == leb128.from_zigzag(numbers[n]) + if has_changes { misses[n] } else { 0 }
  }
}

spec fn row_start(start: Int, widths: [Width; 4], row: Int) -> Int {
  start + row * (widths[0] + widths[1] + widths[2] + widths[3])
}

spec fn has_row(bytes: [u8], at: Int, widths: [Width; 4], numbers: [Numbers; 4], n: Int) -> Bool {
  0 <= n < block_size
    and field_at(bytes, at, widths[0]) == numbers[0][n]
    and field_at(bytes, at + widths[0], widths[1]) == numbers[1][n]
    and field_at(bytes, at + widths[0] + widths[1], widths[2]) == numbers[2][n]
    and field_at(bytes, at + widths[0] + widths[1] + widths[2], widths[3]) == numbers[3][n]
}

spec fn has_rows(
  bytes: [u8],
  start: Int,
  widths: [Width; 4],
  numbers: [Numbers; 4],
  size: Int,
) -> Bool {
  every n in 0..size {
    has_row(bytes, row_start(start, widths, n), widths, numbers, n)
  }
}

spec fn has_misses(bytes: [u8], block: run_format.Block, misses: [Misses; 4], size: Int) -> Bool {
  every row in 0..size {
    block.misses(bytes, block.row_start(row), row_of(misses, row)) == row_of(misses, row + 1)
  }
}

spec fn has_block(bytes: [u8], start: Int, main: Int, misses: [Misses; 4], size: Int) -> Bool {
  block_at(bytes, start).main == main and has_misses(bytes, block_at(bytes, start), misses, size)
}

// Whether a reader would start this block at this position, with these misses before it.
spec fn is_ready(bytes: [u8], number: Int, position: Int, misses: StepMisses) -> Bool {
  block_start(bytes, number) == position and misses_at(bytes, number * block_size) == misses
}

// Whether the bits lead from each of the first `count` steps to the next.
spec fn are_stored(bytes: [u8], steps: [Series; 4], count: Int, usual: Int, scale: F64) -> Bool {
  every n in 1..count {
    step_after(step_of(steps, n - 1), block_of(bytes, n).main, misses_at(bytes, n), usual, scale)
      == step_of(steps, n)
  }
}

spec fn can_join(numbers: [Numbers; 4], widths: [Width; 4], n: Int) -> Bool {
  0 <= n < block_size
    and widths[0] + widths[1] + widths[2] + widths[3] <= max_width
    and every k in 0..4 { numbers[k][n] <= mask(widths[k]) }
}

proof fn row_fits(numbers: [Numbers; 4], widths: [Width; 4], n: Int) {
  require can_join(numbers, widths, n)

  claim joined(numbers, widths, n) <= mask(widths[0] + widths[1] + widths[2] + widths[3])

  two = (numbers[3][n] <<% widths[2]) | numbers[2][n]
  three = (two <<% widths[1]) | numbers[1][n]
  bits.joined_fits(numbers[2][n], widths[2], numbers[3][n], widths[3])
  bits.joined_fits(numbers[1][n], widths[1], two, widths[2] + widths[3])
  bits.joined_fits(numbers[0][n], widths[0], three, widths[1] + widths[2] + widths[3])
}

proof fn row_is_split(bytes: [u8], at: Int, numbers: [Numbers; 4], widths: [Width; 4], n: Int) {
  require at >= 0, can_join(numbers, widths, n)
  require field_at(bytes, at, widths[0] + widths[1] + widths[2] + widths[3])
    == joined(numbers, widths, n)

  claim has_row(bytes, at, widths, numbers, n)

  two = (numbers[3][n] <<% widths[2]) | numbers[2][n]
  three = (two <<% widths[1]) | numbers[1][n]
  bits.joined_fits(numbers[2][n], widths[2], numbers[3][n], widths[3])
  bits.joined_fits(numbers[1][n], widths[1], two, widths[2] + widths[3])
  bits.field_is_split(bytes, at, numbers[0][n], widths[0], three, widths[1] + widths[2] + widths[3])
  bits.field_is_split(bytes, at + widths[0], numbers[1][n], widths[1], two, widths[2] + widths[3])
  bits.field_is_split(
    bytes,
    at + widths[0] + widths[1],
    numbers[2][n],
    widths[2],
    numbers[3][n],
    widths[3],
  )
}

proof fn rows_are_misses(
  bytes: [u8],
  block: run_format.Block,
  codings: [Coding; 4],
  numbers: [Numbers; 4],
  misses: [Misses; 4],
  size: Int,
) {
  spec widths = [codings[0].width, codings[1].width, codings[2].width, codings[3].width]

  require runs.are_codings_of(codings, block),
    has_rows(bytes, block.row_start(0), widths, numbers, size)
  require every k in 0..4 {
    stand_for(numbers[k], codings[k].has_changes, misses[k], size)
  }

  claim has_misses(bytes, block, misses, size)

  prove every row in 0..size {
    block.misses(bytes, block.row_start(row), row_of(misses, row)) == row_of(misses, row + 1)
  } by {
    prove block.row_start(row) == row_start(block.row_start(0), widths, row)
    unfold block.misses(bytes, block.row_start(row), row_of(misses, row))
  }
}

proof fn block_is_stored(
  bytes: [u8],
  number: Int,
  main: Int,
  misses: [Misses; 4],
  size: Int,
  steps: [Series; 4],
  usual: Int,
  scale: F64,
) {
  spec first = 1 + number * block_size

  require number >= 0, 0 <= size <= block_size, misses_at(bytes, first - 1) == row_of(misses, 0)
  require are_stored(bytes, steps, first, usual, scale)
  require has_block(bytes, block_start(bytes, number), main, misses, size)
  require are_misses_of(misses, size, steps, first, main, usual, scale)
  decreases size

  claim are_stored(bytes, steps, first + size, usual, scale)
  claim misses_at(bytes, first + size - 1) == row_of(misses, size)

  if size > 0 {
    block_is_stored(bytes, number, main, misses, size - 1, steps, usual, scale)
  }
}

proof fn stations_are_placed(
  heading: run_format.Heading,
  steps: [Series; 4],
  stations: [Station],
  count: Int,
) {
  spec stored = heading.steps

  require 0 <= count < stations.size, are_steps_of(steps, stored.depth_unit, stored.unit, stations)
  require run_format.is_at(stations[0], heading.start), stored.first == step_of(steps, 0)
  require are_stored(stored.bits, steps, stations.size - 1, stored.usual, stored.scale())
  decreases count

  claim every n in 0..count + 1 {
    run_format.is_at(stations[n], run_format.place_at(heading, n))
  }

  claim count == 0 or run_format.step_at(stored, count - 1) == step_of(steps, count - 1)

  if count > 0 { stations_are_placed(heading, steps, stations, count - 1) }
}
