import random

const down = Vector { east: 0.0, north: 0.0, up: -1.0 }

fn is_near(a: Vector, b: Vector, tolerance: F64) -> Bool { a.minus(b).length() <= tolerance }

test "a well that leaves straight down, and is level and heading east at 300 m" {
  arc = Arc(direction(0.0, 0.0), direction(90.0, 90.0), 300_000)
  expect is_near(arc.step_to(300e3), Vector { east: 190_986.0, north: 0.0, up: -190_986.0 }, 0.5)
  expect is_near(arc.step_to(150e3), Vector { east: 55_938.0, north: 0.0, up: -135_047.0 }, 0.7)
}

test "azimuths run clockwise from north" {
  (azimuth, east, north) =
    each((0.0, 0.0, 1.0), (90.0, 1.0, 0.0), (180.0, 0.0, -1.0), (270.0, -1.0, 0.0))
  expect is_near(direction(90.0, azimuth), Vector { east, north, up: 0.0 }, 1e-15)
}

test "angles that name the same direction make no bend" {
  (from, to) = each(
    (direction(0.0, 0.0), direction(0.0, 215.0)),
    (direction(180.0, 10.0), direction(180.0, 250.0)),
    (direction(33.3, 0.0), direction(33.3, 360.0)),
    (direction(71.7, 123.4), direction(71.7, 123.4)),
  )

  expect not Arc(from, to, 1000).bends()
}

test "a turn of just 120 degrees is allowed, and no more" {
  tenths = each(0..=600)
  (start, end) = (F64(tenths) / 10.0, F64(tenths + 1200) / 10.0)
  expect can_turn(direction(start, 77.7), direction(end, 77.7))
  expect can_turn(direction(90.0, start), direction(90.0, end))
  expect not can_turn(direction(90.0, start), direction(90.0, end + 1e-9))
}

test "a bend that's too slight for the floats is still a path of the right length" {
  arc = Arc(down, direction(each(1e-9, 1e-20, 1e-155, 1e-160, 1e-170, 1e-320), 45.0), 1_000_000)
  along = each(0.0, 1.0, 1e6)
  expect is_near(arc.step_to(along), down.scaled(along), 1e-4)
}

// An arc of any length, and its last direction.
fn any_arc(seed: u32) -> (Arc, Vector) {
  var rng = random.new(seed)
  (inclination, azimuth) = (180.0 * rng.float(), 360.0 * rng.float())
  loop {
    share = F64(10.0).powi(-rng.below(6))
    from = direction(inclination, azimuth)
    to = direction(
      inclination + share * (180.0 * rng.float() - inclination),
      azimuth + share * (360.0 * rng.float() - azimuth),
    )

    if can_turn(from, to) {
      return (Arc(from, to, 1 + rng.below(Int(10).pow(rng.below(13)))), to)
    }
  }
}

// Adds up small steps, whose direction turns evenly from the first to the last.
test "an arc is where a hole goes that turns at a steady rate" (seed: u32) {
  (arc, to) = any_arc(seed)
  (length, turn) = (F64(arc.length), 2.0 * (to.minus(arc.ahead).length() / 2.0).asin())
  var walked = down.scaled(0.0)
  for n in 0..1000 {
    part = (F64(n) + 0.5) / 1000.0
    way = arc.ahead.scaled((turn - turn * part).sin()).plus(to.scaled((turn * part).sin()))
    walked = walked.plus(way.scaled(length / 1000.0 / way.length()))
    expect is_near(arc.step_to(length * F64(n + 1) / 1000.0), walked, 1e-6 * length)
  }
}

test "no place on an arc is outside the box of its ends and turning points" (seed: u32) {
  (arc, _) = any_arc(seed)
  length = F64(arc.length)
  corners = ([0.0, length].list() + arc.turning_points().list()).map(along => arc.step_to(along))
  expect arc.turning_points().all(along => 0.0 <= along <= length)
  for n in 0..=200 {
    place = arc.step_to(length * F64(n) / 200.0)
    for axis in [down, direction(90.0, 0.0), direction(90.0, 90.0)] {
      beyond = corners.map(corner => place.minus(corner).dot(axis) / length)
      expect beyond.any(gap => gap <= 1e-14) and beyond.any(gap => gap >= -1e-14)
    }
  }
}

test "the longest piece stays within its sag, and isn't needlessly short" (seed: u32) {
  (arc, _) = any_arc(seed)
  sag = each(0.5, 22.5)
  piece = F64(arc.longest_piece(sag))
  expect 1.0 <= piece <= F64(arc.length)
  chord = arc.step_to(piece)
  for n in 0..=20 {
    expect is_near(arc.step_to(piece * F64(n) / 20.0), chord.scaled(F64(n) / 20.0), sag + 1e-3)
  }

  if piece < F64(arc.length) {
    expect not is_near(arc.step_to(piece), arc.step_to(2.0 * piece).scaled(0.5), sag / 2.0)
  }
}
