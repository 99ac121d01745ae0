import ./geometry { Coordinate, Point }
import ./plain_surveys
import ./units { Unit }

const collar = Station { depth: 0, point: Point { east: 0, north: 0, elevation: 0 } }

// Returns the east of a row, if the fast path takes it. The row is deep enough to reach any east,
// and its depth needs no rounding.
fn quick_east(cell: Str) -> Coordinate? {
  header = Header.read(["well", "radius", "depth", "east", "north", "elevation"])
  var rows = for_header(header) else panic("the well comes first")
  var stations: List<Station> = [collar]
  text = "A,1,0,0,0,0\nA,1,999999999,{cell},0,0\n"
  _ = rows.add_stations(text.pad_end(99), 0, 4, 12, edit stations)
  (try stations.get(1)).point.east
}

type Decimals = Int where 0 <= it <= 14
type Digits = Int where 0 <= it < 1_000_000_000_000_000

test "a number of up to 15 digits is rounded as it is by the slow path" (
  number: Digits,
  decimals: Decimals,
  is_negative: Bool,
) {
  for digits in ["{number}", "{number / 10}5"].map(text => text.pad_start(decimals, '0')) {
    point = digits.size - decimals
    cell = "{if is_negative { "-" } else { "" }}{digits[..point]}.{digits[point..]}"
    expect quick_east(cell) == Unit.metres.parse(cell)
  }
}

type Power = Int where 0 <= it <= 29

// A float is at its coarsest just above a power of two.
test "a half of a millimetre goes away from zero, and what's just short of one doesn't" (
  power: Power,
  beyond: u16,
  is_negative: Bool,
) {
  first = 1000 * (1 << power) + Int(beyond) % (20 << power)
  for millimetres in first..first + 20 {
    for rest in ["5", "499", "501"] {
      cell = "{if is_negative { "-" } else { "" }}{Unit.metres.format(millimetres)}{rest}"
      expect quick_east(cell) == plain_surveys.nearest_millimetres(cell, 1_000_000)
    }
  }
}

test "every short string of digits, signs and near misses is read in the same way" {
  alphabet = ["", "0", "9", ".", "-", ":", " "]
  for number in 0..7 * 7 * 7 * 7 {
    cell = [1, 7, 49, 343].map(place => "{alphabet[number / place % 7]}").join("")
    expect quick_east(cell) == Unit.metres.parse(cell.trim())
  }
}

expect quick_east(each("1e3", "+1", "1.000000000000000", "1000000000.001", "\"1\"", "1,2")) is none

test "more shapes than are kept" {
  header = Header.read(["well", "radius", "depth", "east", "north", "elevation"])
  var rows = for_header(header) else panic("the well comes first")
  points = List.filled_by(2 * max_shapes, n => {
    Point {
      east: Int(10).pow(n % 8),
      north: -Int(10).pow(n / 8 % 8),
      elevation: Int(10).pow(n / 64),
    }
  })

  // One well isn't deep enough for all these steps, so the points are shared among several.
  for part in points.chunks(64) {
    var text = "A,1,0,0,0,0\n", stations: List<Station> = [collar], expected = copy stations
    for n, at in part {
      depth = 15_000_000 * (n + 1)
      text.add("A,1,{depth},{at.east},{at.north},{at.elevation}\n")
      point = Point { east: 1000 * at.east, north: 1000 * at.north, elevation: 1000 * at.elevation }
      expected.push(Station { depth: 1000 * depth, point })
    }

    expect rows.add_stations(text + " ".repeat(window), 0, 4, 12, edit stations) == text.size
    expect stations == expected
  }
}
