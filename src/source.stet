// A packed file's bytes, which are read only as they're needed.

must not panic

import io
import ./fields { Damaged, Fields, after_number, count_at, max_number_size, signed_at }

// A pipe can't be read out of order, so its bytes are loaded first.
pub type Source = on_disk(file: io.File, size: Size) | loaded(List<u8>)

fn Source.size(self) -> Size {
  match self {
    :on_disk(_, size) => size
    :loaded(bytes) => bytes.size
  }
}

// Whether all that has been read from the source so far agrees with these bytes.
pub spec fn Source.holds(self, contents: [u8]) -> Bool {
  match self {
    :on_disk(file, size) => size == contents.size and io.holds(file.name, contents)
    :loaded(bytes) => bytes == contents
  }
}

pub fn Source.whole(self) -> Region {
  claim identical(result.source, self) and result.start == 0
  claim every file: List<u8> {
    if @holds(file) { result.size == file.size }
  }

  Region { source: self, start: 0, size: @size() }
}

// Call this after the last read, with a Stat from before the first. A pipe has no past to change.
pub fn fail_if_changed(file: io.File, before: io.Stat) {
  if before.kind is :file and file.stat() != before { fail file.error(:changed) }
}

// A part of a file. Reaching outside it fails with Damaged.
pub type Region {
  pub readonly source: read Source,
  pub readonly start: Size,
  pub readonly size: Size,
}
  claim @start + @size <= @source.size()

pub spec fn Region.is_in(self, file: [u8]) -> Bool { @source.holds(file) }

pub spec fn Region.bytes_in(self, file: [u8]) -> [u8] {
  if @start + @size <= file.size { file[@start..@start + @size] } else { [] }
}

// Whether this is what's left of another region, from `start` on.
pub spec fn Region.is_rest_of(self, whole: Region, start: Int) -> Bool {
  identical(@source, whole.source)
    and @start == start
    and @start + @size == whole.start + whole.size
}

pub fn Region.part(self, start: Int, end: Int) -> Region {
  claim succeeds == (0 <= start <= end <= @size)
  claim if succeeds {
    result.size == end - start and result.start == @start + start
  }

  claim if succeeds { identical(result.source, @source) }

  if not (0 <= start <= end <= @size) { fail Damaged {} }
  Region { source: @source, start: Size.of(@start + start) else fail Damaged {}, size: end - start }
}

// Fills the buffer from the start of the region.
pub fn Region.read_into(self, edit buffer: [u8]) {
  claim if succeeds { buffer.size <= @size }
  claim every file: List<u8> {
    if succeeds and @is_in(file) { buffer == file[@start..@start + buffer.size] }
  }

  if buffer.size > @size { fail Damaged {} }
  match @source {
    :on_disk(file, _) => if file.read_at(@start, edit buffer) < buffer.size { fail Damaged {} }
    :loaded(bytes) =>
      buffer.copy_from(bytes.slice(@start, @start + buffer.size) else fail Damaged {})
  }
}

pub fn Region.bytes(self) -> List<u8> {
  claim if succeeds { result.size == @size }
  claim every file: List<u8> {
    if succeeds and @is_in(file) { result == @bytes_in(file) }
  }

  var bytes = List.filled(@size, u8(0))
  @read_into(edit bytes)
  bytes
}

// The next three take a field off the front of the region, as Fields does for bytes in memory.
pub fn Region.cut(edit self, size: Int) -> Region {
  claim if succeeds {
    identical(result.source, old @source) and result.start == old @start
  }

  claim if succeeds {
    result.size == size and @is_rest_of(old self, old @start + size)
  }

  field = @part(0, size)
  self = @part(size, @size)
  field
}

pub fn Region.count(edit self) -> Size {
  claim if succeeds { @is_rest_of(old self, @start) }
  claim every file: List<u8> {
    if succeeds and (old self).is_in(file) {
      result == count_at(file, old @start) and @start == after_number(file, old @start)
    }
  }

  Size.of(@number(true)) else fail Damaged {}
}

pub fn Region.signed(edit self) -> Int {
  claim if succeeds { @is_rest_of(old self, @start) }
  claim every file: List<u8> {
    if succeeds and (old self).is_in(file) {
      result == signed_at(file, old @start) and @start == after_number(file, old @start)
    }
  }

  @number(false)
}

fn Region.number(edit self, is_count: Bool) -> Int {
  claim if succeeds { @is_rest_of(old self, @start) }
  claim every file: List<u8> {
    if succeeds and (old self).is_in(file) {
      result == (if is_count { count_at(file, old @start) } else { signed_at(file, old @start) })
        and @start == after_number(file, old @start)
    }
  }

  bytes = @part(0, min(@size, max_number_size)).bytes()
  var input = Fields { rest: bytes }
  number = if is_count { input.count() } else { input.signed() }
  prove every file: List<u8> {
    if @is_in(file) { fields.is_same_number(bytes, 0, file, @start) }
  } by {
    fields.number_is_copied(bytes, 0, file, @start)
  }

  _ = @cut(bytes.size - input.rest.size)
  number
}

test "a region can't reach outside itself" {
  source = Source.loaded([1, 2, 3, 4, 5])
  var middle = source.whole().part(1, 4)
  expect middle.bytes() == [2, 3, 4] and middle.count() == 2 and middle.signed() == -2
  expect middle.part(each(-1, 0), 2) fails Damaged {}
  expect middle.cut(1).bytes() == [4]
  expect middle.count() fails Damaged {}
}
