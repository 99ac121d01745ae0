import random
import ./bores { Station }
import ./geometry { Point }
import ./samples

type StationCount = Int where 2 <= it <= 40

test "the plan's boxes skip nothing that matters" (seed: u32, station_count: StationCount) {
  var rng = random.new(seed)
  plan = Plan(samples.crooked_bore(edit rng, 100_000, station_count))
  segment = segment_at(samples.crooked_bore(edit rng, 100_000, 20).stations, rng.below(19))
  every_pair = List.filled_by(station_count - 1, n => {
    approach.between(segment_at(plan.bore.stations, n), segment)
  })

  best = every_pair.min() else panic("a plan has a segment")
  for reach in [best.millimetres() - 1, best.millimetres(), 10_000_000] {
    var closest = Closest { reach }
    plan.compare(segment, edit closest)
    expect closest.approach == if reach < best.millimetres() { none } else { some(best) }
  }

  expect plan.may_reach(segment.bounds(), best.millimetres())
}

test "a box in the crook of a bent plan is out of reach" {
  stations = [(0, 0), (0, -1000), (1000, -1000)].map(((east, elevation)) => Station {
    depth: east - elevation,
    point: Point { east, north: 0, elevation },
  })

  plan = Plan(Bore { radius: 0, stations })
  box = Bounds.around(Point { east: 500, north: 0, elevation: -500 }, 100)
  expect plan.may_reach(box, 400) and not plan.may_reach(box, 390)
}
