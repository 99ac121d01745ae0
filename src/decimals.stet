// Reads and writes lengths as decimal numbers. units.stet says how long each unit is.

import ./geometry { Coordinate, max_length }

// Rounds to the millimetre that's nearest to the digits as typed, and a half away from zero.
// Returns none if the text isn't a number, or is out of range.
//
// The unit is given in tenths of a millimetre, since every half is a whole count of those.
pub inline fn parse(text: Str, tenths_per_unit: Int) -> Coordinate? {
  // For a length in range this is off by less than 0.001 mm, which only matters beside a half.
  estimate = (try text.to_float()) * (F64(tenths_per_unit) / 10.0)
  nearest = try estimate.round().to_int(-max_length - 1, max_length + 1)
  if (estimate - F64(nearest)).abs() < 0.499 { return Coordinate.of(nearest) }

  size = (whole_tenths(text, tenths_per_unit) + 5) / 10
  Coordinate.of(if estimate < 0.0 { -size } else { size })
}

const signs = ascii_set("+-")
const exponent_marks = ascii_set("eE")

// Works out a length's size exactly, by long multiplication, and drops any part of a tenth. The
// text has to be a number that's about in range, and isn't tiny.
fn whole_tenths(text: [u8], tenths_per_unit: Int) -> Int {
  end = text.find_in(exponent_marks) else text.size
  exponent = if end == text.size {
    0
  } else {
    text[end + 1..].to_int() else panic("only a huge or tiny number has a huge exponent")
  }

  (whole, after) = text[text.skip(0, signs)..end].cut('.')
  decimals = after else []
  point = whole.size + exponent
  var units = 0, carry = 0
  for place in 0..point { units = 10 * units + digit_at(place, whole, decimals) }
  for place in reverse point..whole.size + decimals.size {
    carry = (digit_at(place, whole, decimals) * tenths_per_unit + carry) / 10
  }

  units * tenths_per_unit + carry
}

// Places count from the first digit that was typed, and there are zeros on either side.
inline fn digit_at(place: Int, whole: [u8], decimals: [u8]) -> Int {
  Int((whole.get(place) else decimals.get(place - whole.size) else '0') - '0')
}

// The figure counts the number's last decimal place.
pub inline fn format(figure: Int, places: Int) -> Text {
  (sign, scale) = (if figure < 0 { "-" } else { "" }, Int(10).pow(places))
  "{sign}{figure.abs() / scale}.{(figure.abs() % scale).zero_pad(places)}"
}

// Item n has a point and then n in three digits, first byte lowest.
const thousandths: List<u32> = List.filled_by(1000, n => ".{n.zero_pad(3)}".bytes.load_le32(0))

// Writes what `format` returns for three places at the end of the cell, which has to have room.
pub inline fn write_thousandths(edit cell: [u8], figure: Int) {
  size = u64(figure.abs())
  var at = cell.size - 4, whole = size / 1000
  cell.store_le32(at, thousandths[Int(size % 1000)])

  // The point that's written before three digits is covered by the next one.
  while whole >= 1000 {
    at -= 3
    cell.store_le32(at - 1, thousandths[Int(whole % 1000)])
    whole /= 1000
  }

  loop {
    at -= 1
    cell[at] = '0' + u8(whole % 10)
    whole /= 10
    if whole == 0 { break }
  }

  if figure < 0 { cell[at - 1] = '-' }
}
