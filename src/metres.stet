// People read and write metres, and the program counts millimetres.

import hint
import ./geometry { Coordinate, max_length }

// Rounds to the nearest millimetre. Returns none if the text isn't a number, or is out of range.
pub fn parse(text: Str) -> Coordinate? {
  metres = try text.to_float()
  try (metres * 1000.0).round().to_int(-max_length, max_length)
}

// Does what `parse` does for part of a text, and is quick for the usual kind of number, which has
// up to 8 digits and then up to 3 decimals. That's a whole number of millimetres, so it needs no
// floats.
pub inline fn parse_in(text: [u8], start: Size, end: Size) -> Coordinate? {
  require start <= end, end + 8 <= text.size

  if end < 4 { return parse_slowly(text[start..end]) }
  is_negative = text[start] == '-'
  first = start + Int(is_negative)

  // The decimals are lined up as the last three of four digits. A point that's before the number
  // leaves it with no digits.
  tail = text.load_le32(end - 4) ^ 0x3030_3030
  (point, decimals) = if tail & 0xff == dot {
    (end - 4, tail ^ dot)
  } else if (tail >> 8) & 0xff == dot {
    (end - 3, (tail >> 8) ^ dot)
  } else if (tail >> 16) & 0xff == dot {
    (end - 2, (tail >> 16) ^ dot)
  } else {
    (end, u32(0))
  }

  digit_count = point - first
  if not (1 <= digit_count <= 8) { return parse_slowly(text[start..end]) }
  digits = (text.load_le64(first) ^ 0x3030_3030_3030_3030) <<% (64 - 8 * digit_count)
  if not are_digits(digits, decimals) { return parse_slowly(text[start..end]) }
  size = 1000 * Int(value_of_8(digits)) + Int(value_of_4(decimals))
  if is_negative { -size } else { size }
}

const dot = u32('.' ^ '0')

// Whether every byte is from 0 to 9.
inline fn are_digits(digits: u64, more: u32) -> Bool {
  high_bits = digits | (digits +% 0x7676_7676_7676_7676) | u64(more | (more +% 0x7676_7676))
  high_bits & 0x8080_8080_8080_8080 == 0
}

// Each byte is a digit, and the lowest is the first. Each multiplication joins neighbors in pairs.
inline fn value_of_8(digits: u64) -> u32 {
  pairs = ((digits *% 0x0a01) >> 8) & 0x00ff_00ff_00ff_00ff
  fours = ((pairs *% 0x0064_0001) >> 16) & 0x0000_ffff_0000_ffff
  u32((fours *% 0x2710_0000_0001) >> 32)
}

inline fn value_of_4(digits: u32) -> u32 {
  pairs = ((digits *% 0x0a01) >> 8) & 0x00ff_00ff
  (pairs *% 0x0064_0001) >> 16
}

fn parse_slowly(cell: [u8]) -> Coordinate? {
  hint.no_inline()
  parse((try cell.utf8()).trim())
}

pub fn format(millimetres: Int) -> Text {
  sign = if millimetres < 0 { "-" } else { "" }
  "{sign}{millimetres.abs() / 1000}.{(millimetres.abs() % 1000).zero_pad(3)}"
}

// Item n has a point and then n in three digits, first byte lowest.
const thousandths: List<u32> = List.filled_by(1000, n => ".{n.zero_pad(3)}".bytes.load_le32(0))

// Writes what `format` returns at the end of the cell, which has to have room for it.
pub inline fn write(edit cell: [u8], millimetres: Int) {
  var at = cell.size - 4, whole = u64(millimetres.abs()) / 1000
  cell.store_le32(at, thousandths[Int(u64(millimetres.abs()) % 1000)])
  loop {
    at -= 1
    cell[at] = '0' + u8(whole % 10)
    whole /= 10
    if whole == 0 { break }
  }

  if millimetres < 0 { cell[at - 1] = '-' }
}
