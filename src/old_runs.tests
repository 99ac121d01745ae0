import ./bores { Stations }
import ./fields { put_signed }
import ./old_writer { put_run }

test "a run reads back exactly" (well: Size, stations: Stations, stale: List<Station>) {
  var bytes = List<u8>(), found = stale
  put_run(edit bytes, well, stations)
  expect read(bytes, edit found) == well
  expect found == stations
}

test "the format, worked by hand" {
  stations = [0, 1, 2, 3].map(n => Station {
    depth: 10 * n,
    point: Point { east: 5, north: n * n, elevation: -10 * n },
  })

  var bytes = List<u8>()
  put_run(edit bytes, 7, stations)
  expect bytes[..9] == [7, 0, 10, 0, 0, 20, 0, 2, 19]
  expect bytes[9..] == [0, 0, 4, 0, 0, 0, 4, 0]
}

test "a run that's too short, or has a negative depth or a huge number, is refused" {
  var stations = List<Station>()
  expect read([7, 0, 0, 0, 0], edit stations) fails Damaged {}
  expect read([7, 0, 0, 0, 0, 2, 0, 0], edit stations) fails Damaged {}
  expect read([7, 1, 0, 0, 0, 2, 0, 0, 0], edit stations) fails Damaged {}

  var bytes: List<u8> = [7, 0, 2, 0, 0]
  for number in [2, Int.max_value(), 0, 0] { put_signed(edit bytes, number) }
  expect read(bytes, edit stations) fails Damaged {}
}
