import random
import ./geometry { Point, max_length }
import ./samples

type StationCount = Int where 2 <= it <= 150

fn check_against_every_pair(planned: Bore, well: [Station]) {
  var every_pair = List<Approach>()
  for i in 0..planned.stations.size - 1 {
    for j in 0..well.size - 1 {
      every_pair.push(approach.between(segment_at(planned.stations, i), segment_at(well, j)))
    }
  }

  plan = Plan(planned)
  best = every_pair.min() else panic("a path has a segment")
  for reach in [best.millimetres() - 1, best.millimetres(), 4 * max_length] {
    var closest = Closest { reach }
    plan.compare(well, edit closest)
    expect closest.approach == if reach < best.millimetres() { none } else { some(best) }
  }

  expect plan.may_reach(bounds_of(well, 0), best.millimetres())
}

test "the plan's boxes and chords skip nothing that matters" (
  seed: u32,
  station_count: StationCount,
) {
  var rng = random.new(seed)
  width = rng.choice([100, 100_000, 100_000_000]) else 0
  planned = samples.crooked_bore(edit rng, width, station_count)
  check_against_every_pair(planned, samples.crooked_bore(edit rng, width, 20).stations)
}

test "the plan's boxes and chords skip nothing on any paths at all" (planned: Bore, well: Bore) {
  check_against_every_pair(planned, well.stations)
}

// Leans north by `lean` millimetres in each metre.
fn straight(east: Int, top: Int, lean: Int, step: Int) -> List<Station> {
  List.filled_by(40, n => Station {
    depth: n * step,
    point: Point { east, north: (n * step - top) * lean / 1000, elevation: top - n * step },
  })
}

// Every place ties, or does so but for the rounding of the stations.
test "parallel paths meet at the shallowest of the closest places" {
  lean = each(0, 1, 333, 1000)
  planned = Bore { radius: 0, stations: straight(0, 0, lean, each(1000, 7001)) }
  check_against_every_pair(planned, straight(each(0, 5000), each(-20_000, 20_000), lean, 3000))
}

test "a box in the crook of a bent plan is out of reach" {
  stations = [(0, 0), (0, -1000), (1000, -1000)].map(((east, elevation)) => Station {
    depth: east - elevation,
    point: Point { east, north: 0, elevation },
  })

  plan = Plan(Bore { radius: 0, stations })
  box = Bounds.around(Point { east: 500, north: 0, elevation: -500 }, 100)
  expect plan.may_reach(box, 400) and not plan.may_reach(box, 390)
}

// At this distance the floats are out by about a tenth of a micrometre. Without their margin, the
// chords put a few of these wells out of reach when they're just inside it.
test "a well at the very limit is found from across the map" {
  planned = straight(0, 0, 333, 1000)[..2]
  plan = Plan(Bore { radius: 0, stations: planned.list() })
  var rng = random.new(1)
  for _ in 0..100_000 {
    (east, north) = (rng.between(-max_length, max_length), rng.between(-max_length, max_length))
    well =
      [0, 1000].map(depth => Station { depth, point: Point { east, north, elevation: -depth } })
    full = approach.between(segment_at(planned, 0), segment_at(well, 0))
    var closest = Closest { reach: full.millimetres() }
    plan.compare(well, edit closest)
    expect closest.approach == full
  }
}
