// Cuts a CSV file into blocks of whole lines.

import io

const byte_order_mark = "\u{feff}"

// Enough to find where most blocks' last lines end, without reading again.
const overlap = 1024

// Passes on the blocks in order. It's the only way to read a pipe.
pub fn read_each<E>(file: io.File, size: Size, add: fn([u8]) fails E | io.Error) {
  var input = file.reader()
  _ = input.fill(byte_order_mark.size)
  if input.buffered().starts_with(byte_order_mark) { input.skip(byte_order_mark.size) }

  var wanted = size
  while input.fill(wanted) >= wanted {
    end = (input.buffered().find_last('\n') else -1) + 1
    add(input.buffered()[..end])
    input.skip(end)
    wanted = max(size, 2 * input.buffered().size)
  }

  add(input.buffered())
}

pub type Block { bytes: List<u8>, start: Size }

pub fn Block.text(self) -> [u8] { @bytes[@start..] }

// Returns the lines that start in the `size` bytes from `offset`.
pub fn read_at(file: io.File, offset: Size, size: Size) -> Block {
  require size > 0

  // The byte before says whether a line starts at the offset.
  before = min(offset, 1)
  var bytes = List<u8>(), last = before + size - 1
  var has_more = read_more(file, offset - before, size + overlap, edit bytes)
  start = if offset > 0 {
    (bytes.first_items(size).find('\n') else return Block { bytes: [], start: 0 }) + 1
  } else if bytes.starts_with(byte_order_mark) {
    byte_order_mark.size
  } else {
    0
  }

  while last < bytes.size {
    last += bytes[last..].find_or_end('\n')
    if last < bytes.size or not has_more { break }
    has_more = read_more(file, offset - before, bytes.size, edit bytes)
  }

  bytes.truncate(last + 1)
  Block { bytes, start }
}

// Adds to the bytes, which came from `offset`, and returns false if the file ended first.
fn read_more(file: io.File, offset: Int, count: Int, edit bytes: List<u8>) -> Bool {
  size = bytes.size
  bytes.grow_by(count, 0)
  got = file.read_at(offset + size, edit bytes[size..])
  bytes.truncate(size + got)
  got == count
}
