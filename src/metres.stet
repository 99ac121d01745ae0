// People read and write metres, and the program counts millimetres.

import ./geometry { Coordinate, max_length }

// Rounds to the millimetre that's nearest to the digits as typed, and a half away from zero.
// Returns none if the text isn't a number, or is out of range.
pub fn parse(text: Str) -> Coordinate? { parse_in(text, tenths_per_unit: 10_000) }

// The same for a number of feet.
pub fn parse_feet(text: Str) -> Coordinate? { parse_in(text, tenths_per_unit: 3048) }

// Both units are a whole count of tenths of a millimetre, and so is every half.
inline fn parse_in(text: Str, tenths_per_unit: Int) -> Coordinate? {
  // For a length in range this is off by less than 0.001 mm, which only matters beside a half.
  estimate = (try text.to_float()) * (F64(tenths_per_unit) / 10.0)
  nearest = try estimate.round().to_int(-max_length - 1, max_length + 1)
  if (estimate - F64(nearest)).abs() < 0.499 { return Coordinate.of(nearest) }

  size = (whole_tenths(text, tenths_per_unit) + 5) / 10
  Coordinate.of(if estimate < 0.0 { -size } else { size })
}

const signs = ascii_set("+-")
const exponent_marks = ascii_set("eE")

// Works out a length's size exactly, by long multiplication, and drops any part of a tenth. The
// text has to be a number that's about in range, and isn't tiny.
fn whole_tenths(text: [u8], tenths_per_unit: Int) -> Int {
  end = text.find_in(exponent_marks) else text.size
  exponent = if end == text.size {
    0
  } else {
    text[end + 1..].to_int() else panic("only a huge or tiny number has a huge exponent")
  }

  (whole, after) = text[text.skip(0, signs)..end].cut('.')
  decimals = after else []
  point = whole.size + exponent
  var units = 0, carry = 0
  for place in 0..point { units = 10 * units + digit_at(place, whole, decimals) }
  for place in reverse point..whole.size + decimals.size {
    carry = (digit_at(place, whole, decimals) * tenths_per_unit + carry) / 10
  }

  units * tenths_per_unit + carry
}

// Places count from the first digit that was typed, and there are zeros on either side.
inline fn digit_at(place: Int, whole: [u8], decimals: [u8]) -> Int {
  Int((whole.get(place) else decimals.get(place - whole.size) else '0') - '0')
}

pub fn format(millimetres: Int) -> Text {
  sign = if millimetres < 0 { "-" } else { "" }
  "{sign}{millimetres.abs() / 1000}.{(millimetres.abs() % 1000).zero_pad(3)}"
}

// Item n has a point and then n in three digits, first byte lowest.
const thousandths: List<u32> = List.filled_by(1000, n => ".{n.zero_pad(3)}".bytes.load_le32(0))

// Writes what `format` returns at the end of the cell, which has to have room for it.
pub inline fn write(edit cell: [u8], millimetres: Int) {
  size = u64(millimetres.abs())
  var at = cell.size - 4, whole = size / 1000
  cell.store_le32(at, thousandths[Int(size % 1000)])

  // The point that's written before three digits is covered by the next one.
  while whole >= 1000 {
    at -= 3
    cell.store_le32(at - 1, thousandths[Int(whole % 1000)])
    whole /= 1000
  }

  loop {
    at -= 1
    cell[at] = '0' + u8(whole % 10)
    whole /= 10
    if whole == 0 { break }
  }

  if millimetres < 0 { cell[at - 1] = '-' }
}

expect parse("12") == 12_000 and parse("-0.0016") == -2 and parse("1e9") == max_length
expect parse(each("", "12 m", "1,5", "nan", "inf", "1000000000.001", "-1e400")) is none
expect parse_feet("1000") == 304_800 and parse_feet("0.625") == 191 and parse_feet("0.0017") == 1
expect parse_feet("3e9") == 914_400_000_000 and parse_feet(each("3.3e9", "1e308", "1 ft")) is none
expect format(-5) == "-0.005" and format(0) == "0.000" and format(12_340) == "12.340"

test "what's printed reads back the same" (millimetres: Coordinate) {
  expect parse(format(millimetres)) == millimetres
}

test "writing a number gives its format" (millimetres: Coordinate) {
  var cell = List.filled(15, u8(' '))
  write(edit cell, millimetres)
  expect cell == format(millimetres).pad_start(15).bytes
}
