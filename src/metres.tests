expect parse("12") == 12_000 and parse("-0.0016") == -2 and parse("1e9") == max_length
expect parse(each("", "12 m", "1,5", "nan", "inf", "1000000000.001", "-1e400")) is none
expect format(-5) == "-0.005" and format(0) == "0.000" and format(12_340) == "12.340"

test "what's printed reads back the same" (millimetres: Coordinate) {
  expect parse(format(millimetres)) == millimetres
}

test "writing a number gives its format" (millimetres: Coordinate) {
  var cell = List.filled(15, u8(' '))
  write(edit cell, millimetres)
  expect cell == format(millimetres).pad_start(15).bytes
}

fn check_quick(before: Str, cell: Str) {
  expect parse_in("{before}{cell},1.345678", before.size, before.size + cell.size)
    == parse(cell.trim())
}

test "the quick way agrees, on any number" (millimetres: Coordinate, shorter: u8, before: Text) {
  for text in [format(millimetres), format(millimetres / Int(10).pow(shorter % 12))] {
    for dropped in 0..5 { check_quick(before, text[..text.size - dropped]) }
  }
}

test "and on every short string of digits, signs and near misses" {
  before = each("", "1.2,", "12.,")
  alphabet = ["", "0", "9", ".", "-", ":", " "]
  for number in 0..7 * 7 * 7 * 7 * 7 {
    check_quick(
      before,
      [1, 7, 49, 343, 2401].map(place => "{alphabet[number / place % 7]}").join(""),
    )
  }
}
