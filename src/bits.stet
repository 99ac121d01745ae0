// Numbers of any width up to 56 bits, packed end to end, lowest bit first.

pub const max_width = 56
pub type Width = Int where 0 <= it <= max_width

// `partial` has the `used` bits of the byte at `at`.
pub type BitWriter { at: Size = 0, partial: u64 = 0, used: Int where 0 <= it < 8 = 0 }

pub fn BitWriter.new() -> BitWriter { BitWriter {} }

pub inline fn BitWriter.put(edit self, edit buffer: [u8], number: u64, width: Width) {
  require @at + 8 <= buffer.size

  word = @partial | (number <<% @used)
  buffer.store_le64(@at, word)
  total = @used + width
  @at += total >> 3
  @partial = word >> (total & 56)
  @used = total & 7
}

pub fn BitWriter.size(self) -> Int { @at + Int(@used > 0) }

// Anything past the end reads as zeros, so check `is_at_end` afterward.
pub type BitReader { bytes: [u8], position: u64 = 0 }

pub fn BitReader.new(bytes: [u8]) -> BitReader { BitReader { bytes } }

pub inline fn BitReader.get(edit self, width: Width) -> u64 {
  at = Int(@position >> 3)
  word = @bytes.le64(at) else @bytes[min(at, @bytes.size)..].load_le64_padded()
  number = (word >> Int(@position & 7)) & ((u64(1) << width) - 1)
  @position += u64(width)
  number
}

pub fn BitReader.is_at_end(self) -> Bool { @position.ceil_div(8) == u64(@bytes.size) }

test "numbers read back as they were written" (numbers: List<(u64, Width)>) {
  var buffer = List.filled(7 * numbers.size + 8, u8(0xff)), writer = BitWriter {}
  for (number, width) in numbers { writer.put(edit buffer, number % (u64(1) << width), width) }
  var reader = BitReader(buffer[..writer.size()])
  for (number, width) in numbers { expect reader.get(width) == number % (u64(1) << width) }
  expect reader.is_at_end()
  _ = reader.get(8)
  expect not reader.is_at_end()
}
