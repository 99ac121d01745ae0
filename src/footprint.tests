import random
import ./bores { Bore }
import ./samples

fn check(planned: [Station], locations: [Location]) {
  var footprint = Footprint(planned)
  var found = List<(Int, Size)>()
  footprint.measure_each(
    locations.size,
    n => locations[n],
    (n, distance) => found.push((n, distance)),
  )
  expect found
    == List.filled_by(locations.size, n => (n, samples.plain_map_distance(planned, locations[n])))
}

fn strewn(edit rng: random.Rng, center: Point, reach: Int) -> List<Location> {
  List.filled_by(200, _ => Location {
    east: center.east + rng.between(-reach, reach),
    north: center.north + rng.between(-reach, reach),
  })
}

test "agrees with measuring to every segment, on any path" (bore: Bore, places: List<Location>) {
  check(bore.stations, places)
}

test "agrees near a crooked plan and far from it" {
  width = each(100, 100_000, 100_000_000)
  var rng = random.new(width + each(0..3))
  planned = samples.crooked_bore(edit rng, width, each(2, 60)).stations
  check(planned, strewn(edit rng, planned[0].point, each(2, 100) * width))
}

test "agrees on a vertical plan, a straight one and one that circles" {
  (size, turn) = each((0.0, 0.0), (7.0, 0.0), (900.0, 0.0), (900.0, 0.05))
  planned = List.filled_by(150, n => on_map(Location {
    east: (size * F64(n) * (turn * F64(n) + 0.7).cos()).to_int() else 0,
    north: (size * F64(n) * (turn * F64(n) + 0.7).sin()).to_int() else 0,
  }))

  var rng = random.new(1)
  check(planned, strewn(edit rng, planned[0].point, each(3, 200_000, 50_000_000)))
}

// The distance from (0, 0) to (2 k², 2 k) is just under 2 k² + 1, by about 1 / (4 k²).
test "a distance that's a hair from a whole millimetre" {
  planned = [on_map(Location { east: 0, north: 0 }), on_map(Location { east: -5, north: 0 })]
  check(planned, List.filled_by(40, k => Location { east: 2 * k * k, north: 2 * k }))
  check(planned, List.filled_by(99, n => Location { east: 900_000_000_000, north: n * 100_000 }))
}

// These distances pass 999.5 micrometres over a whole millimetre, where the answer changes, in
// steps as small as the floats' error. Without its margin, an estimate can round the wrong way.
test "a distance that's within the floats' error of being rounded up" {
  planned = [on_map(Location { east: 0, north: 0 }), on_map(Location { east: -5, north: 0 })]
  east = 1 << each(24..40)
  north = (2.0 * 0.9995 * F64(east)).sqrt().to_int() else 0
  check(planned, List.filled_by(100, n => Location { east, north: north - 50 + n }))
}
