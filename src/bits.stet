// Numbers of any width up to 56 bits, packed end to end, lowest bit first.

part proofs/bits

pub const max_width = 56
pub type Width = Int where 0 <= it <= max_width

// The number in `width` bits from a position on. Bits past the end are zeros.
pub spec fn field_at(bytes: [u8], position: Int, width: Width) -> u64 {
  opaque

  claim result <= mask(width)

  (word_at(bytes, position.floor_div(8)) >> position.floor_mod(8)) & mask(width)
}

pub spec fn mask(width: Int) -> u64 {
  if 0 <= width < 64 { (u64(1) << width) - 1 } else { 0 }
}

// `partial` has the `used` bits of the byte at `at`.
pub type BitWriter { at: Size = 0, partial: u64 = 0, used: Int where 0 <= it < 8 = 0 }

pub spec fn BitWriter.position(self) -> Int { 8 * @at + @used }

// Whether `bytes` starts with the bits that have been put in the buffer so far.
pub spec fn BitWriter.leads_to(self, buffer: [u8], bytes: [u8]) -> Bool {
  opaque
  @at <= min(buffer.size, bytes.size)
    and (every k in 0..@at { bytes[k] == buffer[k] })
    and byte_at(bytes, @at) & mask(@used) == @partial
}

// Whether the buffer has all the bits so far.
pub spec fn BitWriter.is_in(self, buffer: [u8]) -> Bool {
  @size() <= buffer.size and @partial <= mask(@used) and @leads_to(buffer, buffer[..@size()])
}

pub fn BitWriter.new() -> BitWriter {
  claim result.position() == 0 and every buffer: List<u8> { result.is_in(buffer) }

  BitWriter {}
}

pub inline fn BitWriter.put(edit self, edit buffer: [u8], number: u64, width: Width) {
  require @at + 8 <= buffer.size

  spec is_sound = (old self).is_in(old buffer) and number <= mask(width)
  claim @position() == (old self).position() + width
  claim if is_sound { @is_in(buffer) }

  // Whatever is put later, the number and all before it will read back.
  claim every bytes: List<u8> {
    if is_sound and @leads_to(buffer, bytes) {
      (old self).leads_to(old buffer, bytes)
        and field_at(bytes, (old self).position(), width) == number
    }
  }

  word = @partial | (number <<% @used)
  buffer.store_le64(@at, word)
  total = @used + width
  proof if is_sound { word_is_joined(@partial, @used, number, width) }
  @at += total >> 3
  @partial = word >> (total & 56)
  @used = total & 7
  proof if is_sound { last_byte_is_partial(word, total) }
  prove every bytes: List<u8> {
    if is_sound and @leads_to(buffer, bytes) {
      (old self).leads_to(old buffer, bytes)
        and field_at(bytes, (old self).position(), width) == number
    }
  } by {
    word_is_stored(bytes, old @at, word, total)
    word_is_split(word_at(bytes, old @at), old @partial, old @used, number, width)
    prove word_at(bytes, old @at) & 255 == byte_at(bytes, old @at)
  }
}

pub fn BitWriter.size(self) -> Int { @at + Int(@used > 0) }

// Anything past the end reads as zeros, so check `is_at_end` afterward.
pub type BitReader { pub readonly bytes: [u8], pub readonly position: u64 = 0 }

pub fn BitReader.new(bytes: [u8]) -> BitReader { BitReader { bytes } }

pub inline fn BitReader.get(edit self, width: Width) -> u64 {
  claim @bytes == old @bytes and @position == old @position + width
  claim result == field_at(@bytes, Int(old @position), width)

  at = Int(@position >> 3)
  word = @bytes.le64(at) else @bytes[min(at, @bytes.size)..].load_le64_padded()
  prove word == word_at(@bytes, at)
  number = (word >> Int(@position & 7)) & ((u64(1) << width) - 1)
  @position += u64(width)
  number
}

pub fn BitReader.is_at_end(self) -> Bool { @position.ceil_div(8) == u64(@bytes.size) }

test "numbers read back as they were written" (numbers: List<(u64, Width)>) {
  var buffer = List.filled(7 * numbers.size + 8, u8(0xff)), writer = BitWriter {}
  for (number, width) in numbers { writer.put(edit buffer, number % (u64(1) << width), width) }
  var reader = BitReader(buffer[..writer.size()])
  for (number, width) in numbers { expect reader.get(width) == number % (u64(1) << width) }
  expect reader.is_at_end()
  _ = reader.get(8)
  expect not reader.is_at_end()
}
