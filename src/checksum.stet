// A file's CRC-32C, worked out in shares that can be read in any order, on any core.

import crc
import ./source { Region }

// This much stays in a core's cache between being read and being summed.
const buffer_size = 64 * 1024

// CRC-32C's polynomial, and the polynomial 1. The highest bit stands for x to the power 0.
const polynomial: u32 = 0x82f6_3b78
const one: u32 = 0x8000_0000

// Returns what these bytes of the body add to its checksum. If the shares cover each byte once,
// their exclusive or is the checksum.
pub fn share(body: Region, start: Size, end: Size) -> u32 {
  claim never panics

  var rest = body.part(start, end), sum: u32 = 0
  var buffer = List.filled(min(rest.size, buffer_size), u8(0))
  while rest.size > 0 {
    size = min(rest.size, buffer.size)
    rest.cut(size).read_into(edit buffer[..size])
    sum = crc.crc32c(sum, buffer[..size])
  }

  moved_back(sum, body.size - end)
}

// Each byte that follows multiplies a checksum by x to the power 8.
fn moved_back(sum: u32, byte_count: Size) -> u32 {
  var moved = sum
  for bit in 0..byte_count.bit_width() {
    if (byte_count >> bit) & 1 == 1 { moved = times(moved, factors[bit]) }
  }

  moved
}

// Item n is the factor for 2 to the power n bytes.
const factors = squares_of(one >> 8)

fn squares_of(first: u32) -> [u32; 64] {
  var squares = [first; 64]
  for n in 1..64 { squares[n] = times(squares[n - 1], squares[n - 1]) }
  squares
}

fn times(a: u32, b: u32) -> u32 {
  var product: u32 = 0, shifted = b
  for power in 0..32 {
    product ^= shifted * ((a >> (31 - power)) & 1)
    shifted = (shifted >> 1) ^ (polynomial * (shifted & 1))
  }

  product
}
