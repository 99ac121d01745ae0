// Reads the fields of a packed file. Anything that's cut short or out of range fails with Damaged.

must not panic

import leb128

pub data Damaged {}

pub const max_number_size = leb128.max_size

// The bytes that haven't been read yet.
pub data Fields { rest: [u8] }

pub fn Fields.bytes(edit self, size: Int) -> [u8] {
  field = @rest.slice(0, size) else fail Damaged {}
  @rest = @rest[size..]
  field
}

pub fn Fields.count(edit self) -> Size { Size.of(@varint()) else fail Damaged {} }

pub fn Fields.signed(edit self) -> Int { leb128.from_zigzag(@varint()) }

fn Fields.varint(edit self) -> u64 {
  var size = 0
  number = leb128.read(@rest, edit size) else fail Damaged {}
  @rest = @rest[size..]
  number
}

pub fn put_count(edit output: List<u8>, count: Size) { leb128.put(edit output, u64(count)) }

pub fn put_signed(edit output: List<u8>, number: Int) { leb128.put_zigzag(edit output, number) }

test "fields read back as they were written" (count: Size, number: Int) {
  var output = List<u8>()
  put_count(edit output, count)
  put_signed(edit output, number)
  var input = Fields { rest: output }
  expect input.count() == count and input.signed() == number
  expect input.bytes(1) fails Damaged {}
}
