const feet = Unit.feet

expect feet.format(-5) == "-0.05" and feet.format(0) == "0.00" and feet.format(12_340) == "123.40"

test "a length that isn't a whole count of hundredths goes down, or to the nearest" {
  (millimetres, floor, nearest) = each(
    (-4, -2, -1),
    (-1, -1, 0),
    (0, 0, 0),
    (1, 0, 0),
    (2, 0, 1),
    (381, 125, 125),
    (305_714, 100_299, 100_300),
    (geometry.max_length, 328_083_989_501, 328_083_989_501),
  )

  expect feet.floor_figure(millimetres) == floor and feet.nearest_figure(millimetres) == nearest
}

test "metres are shown as they're counted" (millimetres: Coordinate) {
  expect Unit.metres.floor_figure(millimetres) == millimetres
  expect Unit.metres.nearest_figure(millimetres) == millimetres
}

type Hundredths = Int where 0 <= it <= 328_083_989_501

test "feet with two decimals come back as they were typed" (hundredths: Hundredths) {
  typed = "{hundredths / 100}.{(hundredths % 100).zero_pad(2)}"
  expect feet.parse(typed).map(read => feet.format(feet.nearest_figure(read))) == typed
}

test "writing a figure gives its format" (unit: Unit, figure: Coordinate) {
  var cell = List.filled(15, u8(' '))
  unit.write(edit cell, figure)
  expect cell == unit.format(figure).pad_start(15).bytes
}
