fn dot_at(east: Coordinate, north: Coordinate, elevation: Coordinate) -> Bounds {
  Bounds.around(Point { east, north, elevation }, 0)
}

test "the gap between two boxes" {
  origin = dot_at(0, 0, 0)
  expect origin.squared_gap(dot_at(2, -3, 6)) == 49
  expect origin.squared_gap(Bounds.around(Point { east: 4, north: -5, elevation: 1 }, 1)) == 25
  expect origin.squared_gap(dot_at(-1, -1, -1).union(dot_at(1, 1, 1))) == 0
}

test "the gap is the same from either side" (a: Bounds, b: Bounds) {
  expect a.squared_gap(b) == b.squared_gap(a)
}
