import random
import ./geometry { Point }
import ./source { Source }

fn packed(leaves: List<Bounds>) -> List<u8> {
  var output = List<u8>()
  put(edit output, leaves, leaf => leaf)
  output
}

fn find_touching(bytes: [u8], target: Bounds) -> List<Int> {
  file = Source.loaded(bytes.list())
  var input = file.whole()
  tree = read(edit input)
  expect input.size == 0
  tree.find(box => box.squared_gap(target) == 0)
}

// Small boxes, strewn over a cube that's a kilometre wide.
fn strewn(count: Size) -> List<Bounds> {
  var rng = random.new(count)
  List.filled_by(count, _ => {
    (east, north, elevation) = (rng.below(1_000_000), rng.below(1_000_000), -rng.below(1_000_000))
    Bounds.around(Point { east, north, elevation }, rng.below(500))
  })
}

test "no leaf that touches the target is missed" (leaves: List<Bounds>, target: Bounds) {
  found = find_touching(packed(leaves), target)
  for number, leaf in leaves {
    if leaf.squared_gap(target) == 0 { expect found.has(number) }
  }
}

test "each leaf is found by its corners, as levels fill and overflow" {
  var leaves = strewn(each(0, 1, 2, 7, 8, 9, 63, 64, 65, 511, 512, 513))
  arrange(edit leaves, leaf => leaf)
  bytes = packed(leaves)
  for number, leaf in leaves {
    lowest = Point { east: leaf.east.low, north: leaf.north.low, elevation: leaf.elevation.low }
    highest = Point { east: leaf.east.high, north: leaf.north.high, elevation: leaf.elevation.high }
    expect find_touching(bytes, Bounds.around(lowest, 0)).has(number)
    expect find_touching(bytes, Bounds.around(highest, 0)).has(number)
  }
}

test "a box takes six bytes" {
  dot = Bounds.around(Point { east: 0, north: 0, elevation: 0 }, 0)
  expect packed(List.filled(65, dot)).size == 1 + 6 + 6 * (2 + 9 + 65)
}

test "a search of arranged leaves looks at few of them" {
  var leaves = strewn(4000), tested = 0
  arrange(edit leaves, leaf => leaf)
  bytes = packed(leaves)
  file = Source.loaded(bytes.list())
  var input = file.whole()
  found = read(edit input).find(box => {
    tested += 1
    box.squared_gap(leaves[1234]) == 0
  })

  expect found == [1234] and tested < 100
}

test "a tree that's cut short is refused" {
  bytes = packed(strewn(20))
  file = Source.loaded(bytes[..each(0..bytes.size)].list())
  var input = file.whole()
  expect read(edit input) fails Damaged {}
}
