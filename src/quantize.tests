import ./geometry { max_length }

test "sides round outward, worked by hand" {
  // This parent's step is 10.
  parent = Span { low: -1000, high: 1500 }
  expect pack_span(Span { low: -981, high: 1471 }, parent) == (1, 2)
  expect unpack_span(1, 2, parent) == Span { low: -990, high: 1480 }
  expect pack_span(parent, parent) == (0, 0)
}

test "a parent under 256 wide keeps its children exactly" {
  parent = Span { low: 0, high: 255 }
  edge = each(0..=255)
  (low, high) = pack_span(Span { low: edge, high: edge }, parent)
  expect unpack_span(low, high, parent) == Span { low: edge, high: edge }
}

test "the far end of the widest parent fits in a byte" {
  parent = Span { low: -2 * max_length, high: 2 * max_length }
  expect pack_span(Span { low: parent.high, high: parent.high }, parent) == (255, 0)
}

test "sides that cross are refused" {
  expect unpack_span(200, 200, Span { low: 0, high: 255 }) is none
}
