import random
import ./bores { Stations }
import ./geometry { Point, max_length }
import ./run_writer { RunWriter }
import ./samples

fn without_size(bytes: [u8]) -> List<u8> {
  var input = Fields { rest: bytes }
  expect input.count() == input.rest.size
  input.rest.list()
}

fn written(stations: [Station]) -> List<u8> {
  var bytes = List<u8>(), writer = RunWriter()
  writer.put(edit bytes, "A", 7, stations)
  without_size(bytes)
}

fn check(stations: [Station]) {
  var found = List<Station>()
  expect read(written(stations), edit found) == ("A", 7)
  expect found == stations
}

test "a run reads back exactly" (
  name: Text,
  radius: Length,
  before: Stations,
  stations: Stations,
  stale: List<Station>,
) {
  var bytes = List<u8>(), found = stale, writer = RunWriter()
  writer.put(edit bytes, "", 0, before.first_items(max_segments + 1))
  bytes.clear()
  run = stations.first_items(max_segments + 1)
  writer.put(edit bytes, name, radius, run)
  expect read(without_size(bytes), edit found) == (name, radius)
  expect found == run
}

test "crooked runs read back, in any units, as blocks fill and overflow" {
  (depth_unit, unit) = (each(1, 10, 10_000), each(1, 100, 1000))
  var rng = random.new(depth_unit + unit)
  for count in [2, 3, 17, 18, 19, 100, max_segments + 1] {
    check(samples.crooked_bore(edit rng, 300_000, count).stations.map(at => Station {
      depth: at.depth / depth_unit * depth_unit,
      point: Point {
        east: at.point.east / unit * unit,
        north: at.point.north / unit * unit,
        elevation: at.point.elevation / unit * unit,
      },
    }))
  }
}

test "the longest run of the widest steps reads back" (seed: u32) {
  var rng = random.new(seed)
  check(List.filled_by(max_segments + 1, _ => {
    far = [-1, 1, 1].map(_ => (2 * rng.below(2) - 1) * (max_length - rng.below(2)))
    station_at(rng.choice([0, 1, max_length]) else 0, far[0], far[1], far[2])
  }))
}

// The steps are (50, 0, 30, -40), (100, 0, 60, -80) and (50, 1, 30, -40), and the usual depth is 80
// in whole units. So the misses are (2, 0, 0, 0) and (-3, 1, 0, 0), along elevation.
test "the format, worked by hand" {
  stations = [(0, 5, 0, 0), (50, 5, 30, -40), (150, 5, 90, -120), (200, 6, 120, -160)].map(
    ((depth, east, north, elevation)) => station_at(depth, east, north, elevation)
  )

  bytes = written(stations)
  expect bytes[..15] == [7, 1, 'A', 3, 0, 10, 0, 0, 10, 1, 10, 0, 60, 79, 16]

  var bits = BitReader(bytes[15..])
  expect [2, 1, 4, 1, 4, 1, 4, 1, 4].map(width => bits.get(width)) == [3, 0, 3, 0, 2, 0, 0, 0, 0]
  expect [3, 2, 3, 2].map(width => bits.get(width)) == [4, 0, 5, 2]
  expect bits.is_at_end()
}

test "a run that's cut short or too long is refused" {
  var rng = random.new(1), stations = List<Station>()
  bytes = written(samples.crooked_bore(edit rng, 300_000, 20).stations)
  for size in 0..bytes.size { expect read(bytes[..size], edit stations) fails Damaged {} }
  expect read(bytes + [0], edit stations) fails Damaged {}
}

test "a run with no segment, a negative depth or a huge number is refused" {
  var stations = List<Station>()
  expect read([7, 1, 'A', 1, 0, 0, 0, 0, 1, 1, 2, 0, 0, 0, 2], edit stations) == ("A", 7)
  expect read([7, 1, 'A', 0, 0, 0, 0, 0, 1, 1, 2, 0, 0, 0, 2], edit stations) fails Damaged {}
  expect read([7, 1, 'A', 1, 0, 0, 0, 0, 1, 1, 1, 0, 0, 0, 2], edit stations) fails Damaged {}

  var bytes: List<u8> = [7, 1, 'A', 1, 0, 0, 0, 0, 1, 1]
  for number in [2, Int.max_value(), 0, 0, 2] { fields.put_signed(edit bytes, number) }
  expect read(bytes, edit stations) fails Damaged {}
}
