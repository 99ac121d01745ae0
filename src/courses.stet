// A path that's given by its start and rows of angles. It's cut into straight segments, so it's
// stored and searched like any other. They cut the arcs' corners, so its radius grows to cover
// that.

import ./arcs { Arc, Azimuth, Inclination }
import ./bores { Station }
import ./geometry { Length, Point, max_length }
import ./problems { Problem }
import ./vectors { Vector }

// How many millimetres the radius of a path that bends grows by, and the most that its segments are
// from its arcs. Each of two paths can take twice this off a clearance, which may be 100 mm off.
const margin = 24

// More than a station is moved by rounding it to the millimetre, which is up to 0.866.
const rounding = 1.0

// A radius at the limit can't grow. Two paths with this sag are still within 3 mm of their arcs.
const least_sag = 0.5

// A first row that's no steeper than this may be below the wellhead.
const max_first_inclination = 5.0

// A row of angles.
pub data Reading { depth: Length, inclination: Inclination, azimuth: Azimuth }

// Which way the hole points at some depth.
data Aim { depth: Length, direction: Vector }

// `end` is where the last aim is.
pub type Course {
  given_radius: Length,
  start: Station,
  aims: List<Aim> = [],
  end: Place,
  bends: Bool = false,
}
  claim if @aims.size > 0 { @aims[0].depth == @start.depth }
  claim every n in 1..@aims.size { @aims[n - 1].depth < @aims[n].depth }

pub fn Course.new(radius: Length, start: Station) -> Course {
  Course { given_radius: radius, start, end: Place(start.point) }
}

pub fn Course.add(edit self, reading: Reading) {
  // No direction is made up, except straight down from a wellhead to a row that's nearly so.
  claim if succeeds and old @aims.is_empty() and reading.depth != @start.depth {
    @start.depth == 0 and reading.inclination <= 5.0
  }

  // A row that's accepted is the path's new end, and those above it keep their depths.
  claim if succeeds {
    @aims.size > old @aims.size and @aims[@aims.size - 1].depth == reading.depth
  }

  claim every n in 0..old @aims.size { @aims[n].depth == (old @aims)[n].depth }
  claim @start == old @start and @given_radius == old @given_radius

  aim = Aim {
    depth: reading.depth,
    direction: arcs.direction(reading.inclination, reading.azimuth),
  }

  if @aims.is_empty() and reading.depth == @start.depth { return @aims.push(aim) }

  above = @aims.last() else @aim_above(reading)
  if aim.depth <= above.depth { fail Problem.not_deeper }
  if not arcs.can_turn(above.direction, aim.direction) { fail Problem.too_sharp }
  arc = arc_between(above, aim)
  if not @end.has_room_for(arc) { fail Problem.leaves_range }

  if @aims.is_empty() { @aims.push(above) }
  @aims.push(aim)
  @end = @end.moved(arc.step_to(F64(arc.length)))
  if arc.bends() { @bends = true }
}

// Returns the aim at the start, for a first row that's at some other depth.
fn Course.aim_above(self, first: Reading) -> Aim {
  if first.depth < @start.depth { fail Problem.above_start }
  if @start.depth > 0 or first.inclination > max_first_inclination {
    fail Problem.no_direction_at_start
  }

  Aim { depth: 0, direction: arcs.direction(0.0, 0.0) }
}

fn arc_between(top: Aim, bottom: Aim) -> Arc {
  Arc(top.direction, bottom.direction, bottom.depth - top.depth)
}

// How far the real hole may be from the segments.
pub fn Course.radius(self) -> Length {
  // None of the uncertainty that was given is lost, and little is added.
  claim @given_radius <= result <= @given_radius + 24
  claim if not @bends { result == @given_radius }

  if @bends { min(@given_radius + margin, max_length) } else { @given_radius }
}

// Passes on the stations in order: the start, each row's, and as many between as the arcs need.
pub fn Course.each_station(self, add: fn(Station)) {
  sag = max(F64(@radius() - @given_radius) - rounding, least_sag)
  var place = Place(@start.point)
  add(@start)
  for n in 1..@aims.size {
    (top, bottom) = (@aims[n - 1], @aims[n])
    arc = arc_between(top, bottom)
    count = arc.length.ceil_div(arc.longest_piece(sag))
    for piece in 1..count {
      along = cut_at(arc.length, piece, count)
      add(Station { depth: top.depth + along, point: place.moved(arc.step_to(F64(along))).point })
    }

    place = place.moved(arc.step_to(F64(arc.length)))
    add(Station { depth: bottom.depth, point: place.point })
  }
}

pub fn Course.stations(self) -> List<Station> {
  var all = List<Station>()
  @each_station(next => all.push(next))
  all
}

// Returns where a piece ends, if a length is cut into `count` that are as even as can be.
fn cut_at(length: Length, piece: Int, count: Int) -> Length { Length(i128(length) * piece / count) }

// Every piece gains some depth, and none is longer than its sag allows.
pub proof fn pieces_are_short(length: Length, longest: Length, piece: Int) {
  spec count = length.ceil_div(longest)

  require longest >= 1, 0 <= piece < length.ceil_div(longest)

  claim 1 <= cut_at(length, piece + 1, count) - cut_at(length, piece, count) <= longest
  claim cut_at(length, 0, count) == 0 and cut_at(length, count, count) == length
}

// An unrounded place, as the nearest point and the step from there. So the floats' error goes with
// the length of the path, and not with the map grid's large numbers or the count of rows.
type Place { point: Point, rest: Vector }

const origin = Point { east: 0, north: 0, elevation: 0 }

fn Place.new(point: Point) -> Place { Place { point, rest: Vector.between(point, point) } }

// Whether each place on an arc from here would be rounded into range, whatever the floats lose.
fn Place.has_room_for(self, arc: Arc) -> Bool {
  here = Vector.between(origin, @point).plus(@rest)
  (length, limit) = (F64(arc.length), F64(max_length) + 0.49)
  if here.extent() + length <= limit { return true }
  here.plus(arc.step_to(length)).extent() <= limit
    and arc.turning_points().all(along => here.plus(arc.step_to(along)).extent() <= limit)
}

fn Place.moved(self, step: Vector) -> Place {
  exact = @rest.plus(step)
  point = Point {
    east: @point.east + nearest_whole(exact.east),
    north: @point.north + nearest_whole(exact.north),
    elevation: @point.elevation + nearest_whole(exact.up),
  }

  Place { point, rest: exact.minus(Vector.between(@point, point)) }
}

fn nearest_whole(number: F64) -> Int {
  number.round().to_int() else panic("a step is no longer than its arc")
}
