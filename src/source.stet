// A packed file's bytes, which are read only as they're needed.

must not panic

import io
import ./fields { Damaged, Fields, max_number_size }

// A pipe can't be read out of order, so its bytes are loaded first.
pub type Source = on_disk(file: io.File, size: Size) | loaded(List<u8>)

pub fn Source.whole(self) -> Region {
  size = match self {
    :on_disk(_, size) => size
    :loaded(bytes) => bytes.size
  }

  Region { source: self, start: 0, size }
}

// Call this after the last read, with a Stat from before the first. A pipe has no past to change.
pub fn fail_if_changed(file: io.File, before: io.Stat) {
  if before.kind is :file and file.stat() != before { fail file.error(:changed) }
}

// A part of a file. Reaching outside it fails with Damaged.
pub type Region { source: read Source, start: Size, pub readonly size: Size }

pub fn Region.part(self, start: Int, end: Int) -> Region {
  claim if succeeds { result.size == end - start }

  if not (0 <= start <= end <= @size) { fail Damaged {} }
  Region { source: @source, start: Size.of(@start + start) else fail Damaged {}, size: end - start }
}

// Fills the buffer from the start of the region.
pub fn Region.read_into(self, edit buffer: [u8]) {
  if buffer.size > @size { fail Damaged {} }
  match @source {
    :on_disk(file, _) => if file.read_at(@start, edit buffer) < buffer.size { fail Damaged {} }
    :loaded(bytes) =>
      buffer.copy_from(bytes.slice(@start, @start + buffer.size) else fail Damaged {})
  }
}

pub fn Region.bytes(self) -> List<u8> {
  claim if succeeds { result.size == @size }

  var bytes = List.filled(@size, u8(0))
  @read_into(edit bytes)
  bytes
}

// The next three take a field off the front of the region, as Fields does for bytes in memory.
pub fn Region.cut(edit self, size: Int) -> Region {
  field = @part(0, size)
  self = @part(size, @size)
  field
}

pub fn Region.count(edit self) -> Size { Size.of(@number(true)) else fail Damaged {} }

pub fn Region.signed(edit self) -> Int { @number(false) }

fn Region.number(edit self, is_count: Bool) -> Int {
  bytes = @part(0, min(@size, max_number_size)).bytes()
  var input = Fields { rest: bytes }
  number = if is_count { input.count() } else { input.signed() }
  _ = @cut(bytes.size - input.rest.size)
  number
}

test "a region can't reach outside itself" {
  source = Source.loaded([1, 2, 3, 4, 5])
  var middle = source.whole().part(1, 4)
  expect middle.bytes() == [2, 3, 4] and middle.count() == 2 and middle.signed() == -2
  expect middle.part(each(-1, 0), 2) fails Damaged {}
  expect middle.cut(1).bytes() == [4]
  expect middle.count() fails Damaged {}
}
