// People read and write metres, and the program counts millimetres.

import ./geometry { Coordinate, max_length }

// Rounds to the nearest millimetre. Returns none if the text isn't a number, or is out of range.
pub fn parse(text: Str) -> Coordinate? {
  metres = try text.to_float()
  try (metres * 1000.0).round().to_int(-max_length, max_length)
}

// The same for a number of feet. 304.8 isn't an exact float, and might tip a half the wrong way.
pub fn parse_feet(text: Str) -> Coordinate? {
  feet = try text.to_float()
  try (feet * 3048.0 / 10.0).round().to_int(-max_length, max_length)
}

pub fn format(millimetres: Int) -> Text {
  sign = if millimetres < 0 { "-" } else { "" }
  "{sign}{millimetres.abs() / 1000}.{(millimetres.abs() % 1000).zero_pad(3)}"
}

// Item n has a point and then n in three digits, first byte lowest.
const thousandths: List<u32> = List.filled_by(1000, n => ".{n.zero_pad(3)}".bytes.load_le32(0))

// Writes what `format` returns at the end of the cell, which has to have room for it.
pub inline fn write(edit cell: [u8], millimetres: Int) {
  size = u64(millimetres.abs())
  var at = cell.size - 4, whole = size / 1000
  cell.store_le32(at, thousandths[Int(size % 1000)])

  // The point that's written before three digits is covered by the next one.
  while whole >= 1000 {
    at -= 3
    cell.store_le32(at - 1, thousandths[Int(whole % 1000)])
    whole /= 1000
  }

  loop {
    at -= 1
    cell[at] = '0' + u8(whole % 10)
    whole /= 10
    if whole == 0 { break }
  }

  if millimetres < 0 { cell[at - 1] = '-' }
}

expect parse("12") == 12_000 and parse("-0.0016") == -2 and parse("1e9") == max_length
expect parse(each("", "12 m", "1,5", "nan", "inf", "1000000000.001", "-1e400")) is none
expect parse_feet("1000") == 304_800 and parse_feet("0.625") == 191 and parse_feet("0.0017") == 1
expect parse_feet("3e9") == 914_400_000_000 and parse_feet(each("3.3e9", "1e308", "1 ft")) is none
expect format(-5) == "-0.005" and format(0) == "0.000" and format(12_340) == "12.340"

test "what's printed reads back the same" (millimetres: Coordinate) {
  expect parse(format(millimetres)) == millimetres
}

test "writing a number gives its format" (millimetres: Coordinate) {
  var cell = List.filled(15, u8(' '))
  write(edit cell, millimetres)
  expect cell == format(millimetres).pad_start(15).bytes
}
