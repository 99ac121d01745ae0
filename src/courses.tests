import random
import ./samples { station }

const wellhead = station(0, 0, 0, 0)

fn course_of(start: Station, readings: [(Length, F64, F64)], radius: Length = 2000) -> Course {
  var course = Course(radius, start)
  for (depth, inclination, azimuth) in readings {
    course.add(Reading { depth, inclination, azimuth })
  }

  course
}

test "a path that never bends has a station for each row, and keeps its radius" {
  start = station(500_000, 4000, 50_000, -450_000)
  course = course_of(start, [(500_000, 30.0, 0.0), (600_000, 30.0, 360.0), (700_002, 30.0, 0.0)])
  expect course.radius() == 2000
  expect course.stations()
    == [start, station(600_000, 4000, 100_000, -536_603), station(700_002, 4000, 150_001, -623_207)]
}

test "a start with no angles below it is just one station" {
  expect course_of(wellhead, [(0, 45.0, 90.0)]).stations() == [wellhead]
}

test "a first row below the wellhead is reached by an arc from straight down" {
  course = course_of(wellhead, [(100_000, 5.0, 90.0)])
  expect course.stations() == course_of(wellhead, [(0, 0.0, 0.0), (100_000, 5.0, 90.0)]).stations()
  expect course.stations().last() == station(100_000, 4361, 0, -99_873)
}

test "any other first row has to be at the start's depth" {
  sidetrack = station(1, 0, 0, 0)
  expect course_of(wellhead, [(100, 5.000001, 0.0)]) fails :no_direction_at_start
  expect course_of(sidetrack, [(2, 0.0, 0.0)]) fails :no_direction_at_start
  expect course_of(sidetrack, [(0, 0.0, 0.0)]) fails :above_start
}

test "a later row has to be deeper, and can't turn too far" {
  expect course_of(wellhead, [(0, 0.0, 0.0), (0, 0.0, 0.0)]) fails :not_deeper
  expect course_of(wellhead, [(9, 0.0, 0.0), (each(8, 9), 0.0, 0.0)]) fails :not_deeper
  expect course_of(wellhead, [(9, 0.0, 0.0), (99, each(120.001, 180.0), 0.0)]) fails :too_sharp
}

test "a path may reach the end of the range, and no farther" {
  start = station(0, 0, 0, 1000 - max_length)
  expect course_of(start, [(1000, 0.0, 0.0)]).stations()[1].point.elevation == -max_length
  expect course_of(start, [(1001, 0.0, 0.0)]) fails :leaves_range
}

// From 60 degrees on one side of an axis to 60 on the other, an arc of 300 m bulges by 71,619.7 mm.
test "a path may not leave the range between two rows" {
  far = max_length - each(71_619, 71_620)
  (start, from, to) = each(
    (station(0, far, 0, 0), (90.0, 60.0), (90.0, 300.0)),
    (station(0, -far, 0, 0), (90.0, 300.0), (90.0, 60.0)),
    (station(0, 0, far, 0), (90.0, 30.0), (90.0, 150.0)),
    (station(0, 0, -far, 0), (90.0, 150.0), (90.0, 30.0)),
    (station(0, 0, 0, far), (150.0, 7.0), (30.0, 7.0)),
    (station(0, 0, 0, -far), (30.0, 7.0), (150.0, 7.0)),
  )

  readings: List<(Length, F64, F64)> = [(0, from.0, from.1), (300_000, to.0, to.1)]
  if far == max_length - 71_620 {
    expect course_of(start, readings).stations().size > 2
  } else {
    expect course_of(start, readings) fails :leaves_range
  }
}

test "the floats' errors don't add up over many rows" {
  count = 200_000
  rows = List.filled_by(count + 1, n => (Length(n * 5_000_000), 71.3, 33.7))
  ends = course_of(wellhead, [rows[0], rows[count]])
  expect course_of(wellhead, rows).stations().last() == ends.stations()[1]
}

// The harm: some part of the real hole is farther from the segments than the radius allows for.
test "each place on the arcs is within the radius's growth of its segment" (seed: u32) {
  var rng = random.new(seed)
  radius = if rng.below(4) == 0 { max_length - rng.below(30) } else { rng.below(3) }
  var course = Course(radius, wellhead), depth = 0
  while course.aims.size < 4 {
    inclination = 180.0 * rng.float() / F64(Int(10).pow(rng.below(3)))
    course.add(Reading { depth, inclination, azimuth: 360.0 * rng.float() }) catch :too_sharp {}
    depth += 1 + rng.below(Int(10).pow(rng.below(8)))
  }

  growth = course.radius() - radius
  expect growth == min(24, max_length - radius)
  stations = course.stations()
  var row = 0, corner = Vector.between(origin, origin)
  for n in 1..stations.size {
    (top, bottom) = (stations[n - 1], stations[n])
    expect bottom.can_follow(top)
    arc = arc_between(course.aims[row], course.aims[row + 1])
    for part in [0.0, 0.25, 0.5, 1.0] {
      along = F64(top.depth - course.aims[row].depth) + part * F64(bottom.depth - top.depth)
      on_segment =
        Vector.between(origin, top.point).plus(Vector.between(top.point, bottom.point).scaled(part))
      expect corner.plus(arc.step_to(along)).minus(on_segment).length() <= max(F64(growth), 1.4)
    }

    if bottom.depth == course.aims[row + 1].depth {
      (row, corner) = (row + 1, corner.plus(arc.step_to(F64(arc.length))))
    }
  }

  expect row == 3
}
