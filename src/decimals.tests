import ./plain_surveys
import ./units { Unit }

const metres = Unit.metres
const feet = Unit.feet

expect metres.parse("12") == 12_000
  and metres.parse("-0.0016") == -2
  and metres.parse("1e9") == max_length

expect metres.parse(each("", "12 m", "1,5", "nan", "inf", "1000000000.001", "-1e400")) is none
expect feet.parse("1000") == 304_800 and feet.parse("0.625") == 191 and feet.parse("0.0017") == 1
expect feet.parse("3e9") == 914_400_000_000 and feet.parse(each("3.3e9", "1e308", "1 ft")) is none

expect metres.format(-5) == "-0.005"
  and metres.format(0) == "0.000"
  and metres.format(12_340) == "12.340"

test "what's printed reads back the same" (millimetres: Coordinate) {
  expect metres.parse(metres.format(millimetres)) == millimetres
}

test "writing a number gives its format" (millimetres: Coordinate) {
  var cell = List.filled(15, u8(' '))
  write_thousandths(edit cell, millimetres)
  expect cell == metres.format(millimetres).pad_start(15).bytes
}

fn check(text: Str) {
  expect metres.parse(text) == plain_surveys.nearest_millimetres(text, 1_000_000)
  expect feet.parse(text) == plain_surveys.nearest_millimetres(text, 304_800)
}

// An odd count of 0.625 ft, or 190.5 mm, ends in half a millimetre. The last few are out of range.
type Steps = Int where 0 <= it <= 5_249_343_840

test "a length means the same millimetre in feet as in metres" (steps: Steps, is_negative: Bool) {
  (sign, way) = if is_negative { ("-", -1) } else { ("", 1) }
  for count in steps..steps + 20 {
    in_feet = "{sign}{625 * count / 1000}.{(625 * count % 1000).zero_pad(3)}"
    in_metres = "{sign}{1905 * count / 10_000}.{(1905 * count % 10_000).zero_pad(4)}"
    expect feet.parse(in_feet) == metres.parse(in_metres)
    expect metres.parse(in_metres) == Coordinate.of(way * ((381 * count + 1) / 2))
  }
}

type Millimetres = Int where 0 <= it <= max_length
type Places = Int where 1 <= it <= 60
type Shift = Int where -80 <= it <= 80

// Returns the first digits of the length that's half a millimetre more, with no point.
fn digits_of_half(millimetres: Int, tenths_in_unit: Int, places: Int) -> Text {
  var rest = 10 * millimetres + 5, digits = "{rest / tenths_in_unit}"
  for _ in 0..places {
    rest = rest % tenths_in_unit * 10
    digits.add("{rest / tenths_in_unit}")
  }

  digits
}

// The digits stop at the half or just short of it, and the last may be changed to go either way.
test "every digit counts, however near a half it is and wherever the point is" (
  millimetres: Millimetres,
  is_feet: Bool,
  places: Places,
  shift: Shift,
  is_negative: Bool,
) {
  half = digits_of_half(millimetres, if is_feet { 3048 } else { 10_000 }, places)
  below = "{millimetres}4{"9".repeat(places)}"
  sign = if is_negative { "-" } else { "" }
  for (digits, decimals) in [
    (copy half, places),
    ("{half[..half.size - 1]}9", places),
    ("{half}1", places + 1),
    (below, places + 4),
  ] {
    padded = "0".repeat(100) + digits + "0".repeat(100)
    point = 100 + digits.size - decimals - shift
    number = "{sign}{padded[..point].trim_start_chars("0")}.{padded[point..].trim_end_chars("0")}"
    check("{number}e{shift}")
    check("{sign}{digits}E-{decimals}")
    if shift == 0 { check(number) }
  }
}

test "a short string is a length just if it's a number in range" {
  alphabet = ["", "0", "5", ".", "-", "+", "e", ":"]
  for number in 0..8 * 8 * 8 * 8 * 8 {
    check([1, 8, 64, 512, 4096].map(place => "{alphabet[number / place % 8]}").join(""))
  }
}

test "a half is held to the range once it's rounded" {
  expect metres.parse("1000000000.00049999999999999") == max_length
  expect metres.parse(each("1000000000.0005", "-1000000000.0005")) is none
  expect metres.parse("-0.00049999999999999999999") == 0 and metres.parse("-0.0005") == -1
}

test "an exponent or a run of zeros may be of any length" {
  (huge, zeros) = ("9".repeat(30), "0".repeat(100_000))
  expect metres.parse(each("0e{huge}", "-0.0e{huge}", "1e-{huge}", "{huge}e-{huge}")) == 0
  expect metres.parse(each("1e{huge}", ".{zeros}1e{huge}", "1{zeros}")) is none
  expect metres.parse(each("{zeros}1", "1{zeros}e-100000", ".{zeros}1e100001", "1e{zeros}")) == 1000
  expect metres.parse(each("{zeros}.0005", "5{zeros}e-100004", ".{zeros}5E+99997", "5e-{zeros}4"))
    == 1
}
