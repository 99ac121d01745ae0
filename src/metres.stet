// People read and write metres, and the program counts millimetres.

import ./geometry { Coordinate, max_length }

// Rounds to the nearest millimetre. Returns none if the text isn't a number, or is out of range.
pub fn parse(text: Str) -> Coordinate? {
  metres = try text.to_float()
  try (metres * 1000.0).round().to_int(-max_length, max_length)
}

pub fn format(millimetres: Int) -> Text {
  sign = if millimetres < 0 { "-" } else { "" }
  "{sign}{millimetres.abs() / 1000}.{(millimetres.abs() % 1000).zero_pad(3)}"
}

expect parse("12") == 12_000 and parse("-0.0016") == -2 and parse("1e9") == max_length
expect parse(each("", "12 m", "1,5", "nan", "inf", "1000000000.001", "-1e400")) is none
expect format(-5) == "-0.005" and format(0) == "0.000" and format(12_340) == "12.340"

test "what's printed reads back the same" (millimetres: Coordinate) {
  expect parse(format(millimetres)) == millimetres
}
