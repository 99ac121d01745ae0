// Reads the fields of a packed file. Anything that's cut short or out of range fails with Damaged.

must not panic

part proofs/fields

import leb128

pub data Damaged {}

pub const max_number_size = leb128.max_size

// The bytes that haven't been read yet.
pub data Fields { rest: [u8] }

pub fn Fields.bytes(edit self, size: Int) -> [u8] {
  claim succeeds == (0 <= size <= old @rest.size)
  claim if succeeds {
    result == (old @rest)[..size] and @rest == (old @rest)[size..]
  }

  field = @rest.slice(0, size) else fail Damaged {}
  @rest = @rest[size..]
  field
}

// What a file means, for claims. These read the number that starts at `at`, and say where it ends.
pub spec fn count_at(file: [u8], at: Int) -> Int { Int(varint_at(file, at)) }

pub spec fn signed_at(file: [u8], at: Int) -> Int { leb128.from_zigzag(varint_at(file, at)) }

pub spec fn after_number(file: [u8], at: Int) -> Int {
  opaque

  claim at <= result <= max(at, file.size)

  if 0 <= at <= file.size { at + leb128.end(file[at..], 0) } else { at }
}

pub spec fn has_number(file: [u8], at: Int) -> Bool { 0 <= at < after_number(file, at) }

// A count, and then that many bytes.
pub spec fn sized_at(file: [u8], at: Int) -> [u8] {
  if at >= 0 and after_sized(file, at) <= file.size {
    file[after_number(file, at)..after_sized(file, at)]
  } else {
    []
  }
}

pub spec fn after_sized(file: [u8], at: Int) -> Int { after_number(file, at) + count_at(file, at) }

pub spec fn has_sized(file: [u8], at: Int) -> Bool {
  has_number(file, at) and after_sized(file, at) <= file.size
}

spec fn varint_at(file: [u8], at: Int) -> u64 {
  opaque
  if 0 <= at <= file.size { leb128.first(file[at..]) } else { 0 }
}

// Whether what's left is all of these bytes from `at` on.
pub spec fn Fields.is_at(self, bytes: [u8], at: Int) -> Bool {
  0 <= at <= bytes.size and @rest == bytes[at..]
}

pub spec fn Fields.place_in(self, bytes: [u8]) -> Int { bytes.size - @rest.size }

pub fn Fields.count(edit self) -> Size {
  claim if succeeds {
    result == count_at(old @rest, 0) and @has_passed_number(old @rest)
  }

  claim every bytes: List<u8> {
    at = (old self).place_in(bytes)
    if succeeds and (old self).is_at(bytes, at) {
      result == count_at(bytes, at) and @is_at(bytes, after_number(bytes, at))
    }
  }

  Size.of(@varint()) else fail Damaged {}
}

pub fn Fields.signed(edit self) -> Int {
  claim if succeeds {
    result == signed_at(old @rest, 0) and @has_passed_number(old @rest)
  }

  claim every bytes: List<u8> {
    at = (old self).place_in(bytes)
    if succeeds and (old self).is_at(bytes, at) {
      result == signed_at(bytes, at) and @is_at(bytes, after_number(bytes, at))
    }
  }

  leb128.from_zigzag(@varint())
}

pub spec fn Fields.has_passed_number(self, before: [u8]) -> Bool {
  has_number(before, 0) and @rest == before[after_number(before, 0)..]
}

fn Fields.varint(edit self) -> u64 {
  claim if succeeds {
    result == varint_at(old @rest, 0) and @has_passed_number(old @rest)
  }

  claim every bytes: List<u8> {
    at = (old self).place_in(bytes)
    if succeeds and (old self).is_at(bytes, at) { is_same_number(old @rest, 0, bytes, at) }
  }

  var size = 0
  number = leb128.read(@rest, edit size) else fail Damaged {}
  @rest = @rest[size..]
  number
}

pub fn put_count(edit output: List<u8>, count: Size) {
  claim adds_number(output, old output) and count_at(output, old output.size) == count
  claim every file: List<u8> {
    if file.starts_with(output) { is_same_number(output, old output.size, file, 0) }
  }

  put_varint(edit output, u64(count))
}

pub fn put_signed(edit output: List<u8>, number: Int) {
  claim adds_number(output, old output) and signed_at(output, old output.size) == number
  claim every file: List<u8> {
    if file.starts_with(output) { is_same_number(output, old output.size, file, 0) }
  } by {
    number_is_copied(output, old output.size, file, 0)
  }

  put_varint(edit output, leb128.zigzag(number))
}

inline fn put_varint(edit output: List<u8>, number: u64) {
  claim adds_number(output, old output) and varint_at(output, old output.size) == number

  leb128.put(edit output, number)
}

pub spec fn adds_number(output: [u8], before: [u8]) -> Bool {
  output.starts_with(before)
    and has_number(output, before.size)
    and after_number(output, before.size) == output.size
}

// Whether the bytes of `from` between `start` and `end` are also in `to`, `shift` bytes later.
pub spec fn is_copied(from: [u8], start: Int, end: Int, to: [u8], shift: Int) -> Bool {
  0 <= start <= end <= from.size
    and 0 <= start + shift
    and end + shift <= to.size
    and every at in start..end { to[at + shift] == from[at] }
}

test "fields read back as they were written" (count: Size, number: Int) {
  var output = List<u8>()
  put_count(edit output, count)
  put_signed(edit output, number)
  var input = Fields { rest: output }
  expect input.count() == count and input.signed() == number
  expect input.bytes(1) fails Damaged {}
}
