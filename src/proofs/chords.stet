// Why a stretch stays within its sag of its chord, along any direction, despite the floats.

part of chords

spec fn are_places(vertices: [Vertex], stations: [Station], origin: Point, extent: F64) -> Bool {
  vertices.size == stations.size and 0.0 <= extent <= 2e12 and every n, vertex in vertices {
    identical(vertex.place, Vector.between(origin, stations[n].point))
      and vertex.place.is_under(extent)
  }
}

spec fn sag_of(vertices: [Vertex], first: Int, last: Int) -> F64 {
  if 0 <= first and first + 1 < last < vertices.size {
    vertices[(first + last) / 2].sag
  } else {
    0.0
  }
}

pub spec fn chord_between(start: Vector, end: Vector) -> Chord {
  Chord { start, along: end.minus(start) }
}

// Whether this stretch and all those inside it have had their sags worked out.
spec fn is_measured(vertices: [Vertex], extent: F64, first: Int, last: Int) -> Bool {
  decreases last - first

  if not (0 <= first < last < vertices.size) { return false }
  if first + 1 == last { return true }
  middle = (first + last) / 2
  bend =
    chord_between(vertices[first].place, vertices[last].place).distance_to(vertices[middle].place)
  of_halves = larger(sag_of(vertices, first, middle), sag_of(vertices, middle, last))
  identical(vertices[middle].sag, sag_from(bend, of_halves, extent))
    and is_measured(vertices, extent, first, middle)
    and is_measured(vertices, extent, middle, last)
}

spec fn has_only_sags_changed(vertices: [Vertex], before: [Vertex], first: Int, last: Int) -> Bool {
  vertices.size == before.size and every n, vertex in vertices {
    identical(vertex.place, before[n].place)
      and (first < n < last or identical(vertex.sag, before[n].sag))
  }
}

proof fn sags_are_kept(before: [Vertex], after: [Vertex], extent: F64, first: Int, last: Int) {
  require is_measured(before, extent, first, last), after.size == before.size
  require every n in 0..after.size { identical(after[n].place, before[n].place) }
  require every n in first + 1..last { identical(after[n].sag, before[n].sag) }
  decreases last - first

  claim is_measured(after, extent, first, last)

  if first + 1 < last {
    sags_are_kept(before, after, extent, first, (first + last) / 2)
    sags_are_kept(before, after, extent, (first + last) / 2, last)
  }
}

// ## Sags

// Whether a height is within a sag of the heights of a chord's ends.
pub spec fn is_within(height: F64, sag: F64, start: F64, end: F64) -> Bool {
  smaller(start, end) - sag <= height <= larger(start, end) + sag
}

proof fn bend_is_bounded(start: Vector, end: Vector, middle: Vector, extent: F64) {
  require 1.0 <= extent <= 5e12,
    start.is_under(extent),
    end.is_under(extent),
    middle.is_under(extent)

  spec (along, offset) = (end.minus(start), middle.minus(start))
  spec part = along.fraction_nearest(offset)
  claim along.is_under(2.001 * extent), offset.is_under(2.001 * extent), is_fraction(part)
  claim along.scaled(part).is_under(2.01 * extent), offset.is_under(2.01 * extent)
  claim offset.minus(along.scaled(part)).is_under(4.1 * extent)
  claim 0.0 <= chord_between(start, end).distance_to(middle) <= 8.0 * extent

  prove along.is_under(2.001 * extent), offset.is_under(2.001 * extent), is_fraction(part)
  prove along.scaled(part).is_under(2.01 * extent)
  prove offset.minus(along.scaled(part)).is_under(4.1 * extent)
  rest_is_short(offset.minus(along.scaled(part)), extent)
}

proof fn rest_is_short(rest: Vector, extent: F64) {
  require 1.0 <= extent <= 5e12, rest.is_under(4.1 * extent)

  claim 0.0 <= rest.length() <= 8.0 * extent
}

proof fn middle_is_within_bend(u: Vector, start: Vector, end: Vector, middle: Vector, extent: F64) {
  require u.is_unit(), 1.0 <= extent <= 5e12
  require start.is_under(extent), end.is_under(extent), middle.is_under(extent)

  spec bend = chord_between(start, end).distance_to(middle)
  claim is_within(u.dot(middle), bend * (1.0 + 3e-14) + 6e-14 * extent, u.dot(start), u.dot(end))

  (along, offset) = (end.minus(start), middle.minus(start))
  bend_is_bounded(start, end, middle, extent)
  nearest = along.scaled(along.fraction_nearest(offset))
  vectors.height_is_under(u, start, extent)
  vectors.height_is_under(u, end, extent)
  vectors.height_is_under(u, middle, extent)
  chord_has_height(u, start, end, extent)
  vectors.heights_subtract(u, middle, start, extent)
  vectors.height_is_under(u, along, 2.001 * extent)
  vectors.height_is_under(u, offset, 2.001 * extent)
  vectors.part_is_between_ends(u, along, along.fraction_nearest(offset), 2.001 * extent)
  vectors.height_is_under(u, nearest, 2.01 * extent)
  vectors.heights_subtract(u, offset, nearest, 2.01 * extent)
  vectors.height_is_under_length(u, offset.minus(nearest))
  vectors.step_reaches_ends(u.dot(start), u.dot(end), u.dot(along), extent)
  rest_is_bent(
    u.dot(start),
    u.dot(middle),
    u.dot(offset),
    u.dot(nearest),
    u.dot(offset.minus(nearest)),
    bend,
    extent,
  )
  bend_is_enough(
    u.dot(start),
    u.dot(middle),
    u.dot(nearest),
    smaller(0.0, u.dot(along)),
    larger(0.0, u.dot(along)),
    smaller(u.dot(start), u.dot(end)),
    larger(u.dot(start), u.dot(end)),
    bend,
    extent,
  )
}

proof fn chord_has_height(u: Vector, start: Vector, end: Vector, extent: F64) {
  require u.is_under(1.001), 1.0 <= extent <= 5e12, start.is_under(extent), end.is_under(extent)

  claim (u.dot(end.minus(start)) - (u.dot(end) - u.dot(start))).abs() <= 1e-14 * extent
  claim u.dot(end.minus(start)).abs() <= 6.3 * extent
}

proof fn rest_is_bent(
  start: F64,
  middle: F64,
  offset: F64,
  nearest: F64,
  rest: F64,
  bend: F64,
  extent: F64,
) {
  require 1.0 <= extent <= 5e12, start.abs() <= 3.1 * extent, middle.abs() <= 3.1 * extent
  require offset.abs() <= 6.3 * extent, nearest.abs() <= 6.3 * extent, 0.0 <= bend <= 8.0 * extent
  require (offset - (middle - start)).abs() <= 6e-15 * extent
  require (rest - (offset - nearest)).abs() <= 6e-15 * (2.01 * extent)
  require rest.abs() <= bend * 1.00000000000002 + 1e-19

  claim (middle - start - nearest).abs() <= bend * 1.000000000000025 + 2.4e-14 * extent
}

proof fn bend_is_enough(
  start: F64,
  middle: F64,
  nearest: F64,
  fall: F64,
  rise: F64,
  low: F64,
  high: F64,
  bend: F64,
  extent: F64,
) {
  require 1.0 <= extent <= 5e12, start.abs() <= 3.1 * extent, middle.abs() <= 3.1 * extent
  require low.abs() <= 3.1 * extent, high.abs() <= 3.1 * extent, 0.0 <= bend <= 8.0 * extent
  require nearest.abs() <= 6.3 * extent, fall.abs() <= 6.3 * extent, rise.abs() <= 6.3 * extent
  require (middle - start - nearest).abs() <= bend * 1.000000000000025 + 2.4e-14 * extent
  require fall - 6e-15 * (2.001 * extent) <= nearest <= rise + 6e-15 * (2.001 * extent)
  require (start + fall - low).abs() <= 1.6e-14 * extent,
    (start + rise - high).abs() <= 1.6e-14 * extent

  spec sag = bend * (1.0 + 3e-14) + 6e-14 * extent
  claim low - sag <= middle <= high + sag
}

proof fn sag_is_bounded(vertices: [Vertex], extent: F64, first: Int, last: Int) {
  require is_measured(vertices, extent, first, last), 0.0 <= extent <= 2e12, last <= 1 << 48
  require every vertex in vertices { vertex.place.is_under(extent + 1.0) }
  decreases last - first

  claim 0.0 <= sag_of(vertices, first, last) <= 1e15 * F64(last - first)

  if first + 1 < last {
    middle = (first + last) / 2
    sag_is_bounded(vertices, extent, first, middle)
    sag_is_bounded(vertices, extent, middle, last)
    (start, end) = (vertices[first].place, vertices[last].place)
    bend_is_bounded(start, end, vertices[middle].place, extent + 1.0)
    sag_grows_slowly(
      chord_between(start, end).distance_to(vertices[middle].place),
      sag_of(vertices, first, middle),
      middle - first,
      sag_of(vertices, middle, last),
      last - middle,
      extent,
    )
  }
}

proof fn sag_grows_slowly(bend: F64, above: F64, upper: Int, below: F64, lower: Int, extent: F64) {
  require 0.0 <= extent <= 2e12,
    0.0 <= bend <= 8.0 * (extent + 1.0),
    1 <= upper <= 1 << 48,
    1 <= lower <= 1 << 48
  require 0.0 <= above <= 1e15 * F64(upper), 0.0 <= below <= 1e15 * F64(lower)

  claim 0.0 <= sag_from(bend, larger(above, below), extent) <= 1e15 * F64(upper + lower)
}

proof fn vertex_is_within_sag(
  u: Vector,
  vertices: [Vertex],
  extent: F64,
  first: Int,
  last: Int,
  n: Int,
) {
  require is_measured(vertices, extent, first, last), 0.0 <= extent <= 2e12, last <= 1 << 48
  require every vertex in vertices { vertex.place.is_under(extent + 1.0) }
  require u.is_unit(), first <= n <= last
  decreases last - first

  claim is_within(
    u.dot(vertices[n].place),
    sag_of(vertices, first, last),
    u.dot(vertices[first].place),
    u.dot(vertices[last].place),
  )

  (start, end, place) = (vertices[first].place, vertices[last].place, vertices[n].place)
  vectors.height_is_under(u, start, extent + 1.0)
  vectors.height_is_under(u, end, extent + 1.0)
  vectors.height_is_under(u, place, extent + 1.0)
  if first + 1 == last {
    ends_are_within(u.dot(start), u.dot(end))
    return
  }

  middle = (first + last) / 2
  bent = vertices[middle].place
  bend = chord_between(start, end).distance_to(bent)
  (above, below) = (sag_of(vertices, first, middle), sag_of(vertices, middle, last))
  sag_is_bounded(vertices, extent, first, middle)
  sag_is_bounded(vertices, extent, middle, last)
  prove 0.0 <= above <= 1e30, 0.0 <= below <= 1e30
  vectors.height_is_under(u, bent, extent + 1.0)
  bend_is_bounded(start, end, bent, extent + 1.0)
  middle_is_within_bend(u, start, end, bent, extent + 1.0)
  (low, high) = (smaller(u.dot(start), u.dot(end)), larger(u.dot(start), u.dot(end)))
  if n <= middle {
    vertex_is_within_sag(u, vertices, extent, first, middle, n)
    sags_add(
      u.dot(place),
      u.dot(start),
      u.dot(bent),
      u.dot(start),
      u.dot(bent),
      low,
      high,
      bend,
      above,
      larger(above, below),
      extent,
    )
  } else {
    vertex_is_within_sag(u, vertices, extent, middle, last, n)
    sags_add(
      u.dot(place),
      u.dot(end),
      u.dot(bent),
      u.dot(bent),
      u.dot(end),
      low,
      high,
      bend,
      below,
      larger(above, below),
      extent,
    )
  }
}

proof fn ends_are_within(start: F64, end: F64) {
  require start.abs() <= 1e15, end.abs() <= 1e15

  claim is_within(start, 0.0, start, end) and is_within(end, 0.0, start, end)
}

// A half runs from `from` to `to`, one of which is the middle and the other an end of the whole.
proof fn sags_add(
  height: F64,
  end: F64,
  middle: F64,
  from: F64,
  to: F64,
  low: F64,
  high: F64,
  bend: F64,
  of_half: F64,
  of_halves: F64,
  extent: F64,
) {
  spec limit = 3.1 * (extent + 1.0)
  spec bent = bend * (1.0 + 3e-14) + 6e-14 * (extent + 1.0)

  require 0.0 <= extent <= 2e12,
    height.abs() <= limit,
    middle.abs() <= limit,
    low.abs() <= limit,
    high.abs() <= limit
  require 0.0 <= bend <= 8.0 * (extent + 1.0), 0.0 <= of_half <= of_halves <= 1e30
  require low <= end <= high, low - bent <= middle <= high + bent
  require (identical(from, end) and identical(to, middle))
    or (identical(from, middle) and identical(to, end))
  require is_within(height, of_half, from, to)

  spec sag = sag_from(bend, of_halves, extent)
  claim low - sag <= height <= high + sag

  prove low - bent <= low, high <= high + bent
  prove low - bent <= smaller(from, to) <= limit, -limit <= larger(from, to) <= high + bent
  sags_add_below(height, smaller(from, to), low, bend, of_half, of_halves, extent)
  sags_add_above(height, larger(from, to), high, bend, of_half, of_halves, extent)
}

proof fn sags_add_below(
  height: F64,
  half: F64,
  low: F64,
  bend: F64,
  of_half: F64,
  of_halves: F64,
  extent: F64,
) {
  spec limit = 3.1 * (extent + 1.0)

  require 0.0 <= extent <= 2e12, height.abs() <= limit, half.abs() <= limit, low.abs() <= limit
  require 0.0 <= bend <= 8.0 * (extent + 1.0), 0.0 <= of_half <= of_halves <= 1e30
  require low - (bend * (1.0 + 3e-14) + 6e-14 * (extent + 1.0)) <= half, half - of_half <= height

  claim low - sag_from(bend, of_halves, extent) <= height
}

proof fn sags_add_above(
  height: F64,
  half: F64,
  high: F64,
  bend: F64,
  of_half: F64,
  of_halves: F64,
  extent: F64,
) {
  spec limit = 3.1 * (extent + 1.0)

  require 0.0 <= extent <= 2e12, height.abs() <= limit, half.abs() <= limit, high.abs() <= limit
  require 0.0 <= bend <= 8.0 * (extent + 1.0), 0.0 <= of_half <= of_halves <= 1e30
  require half <= high + (bend * (1.0 + 3e-14) + 6e-14 * (extent + 1.0)), height <= half + of_half

  claim height <= high + sag_from(bend, of_halves, extent)
}

// All that a search needs to know of a stretch.
pub proof fn stretch_is_sound(
  chords: Chords,
  stations: [Station],
  origin: Point,
  stretch: Stretch,
) {
  require chords.describe(stations, origin, stretch), stations.size <= 1 << 48

  claim stretch.first < stretch.last < stations.size and 0.0 <= chords.extent <= 2e12
  claim 0.0 <= chords.sag(stretch) <= 1e30
  claim if not stretch.is_segment() {
    chords.describe(stations, origin, stretch.halves().0)
      and chords.describe(stations, origin, stretch.halves().1)
  }

  places_are_under(chords.vertices, stations, origin, chords.extent)
  sag_is_bounded(chords.vertices, chords.extent, stretch.first, stretch.last)
}

proof fn places_are_under(vertices: [Vertex], stations: [Station], origin: Point, extent: F64) {
  require are_places(vertices, stations, origin, extent)

  claim every vertex in vertices { vertex.place.is_under(extent + 1.0) }
}

pub proof fn station_is_within_sag(
  chords: Chords,
  stations: [Station],
  view: View,
  stretch: Stretch,
  n: Int,
) {
  require chords.describe(stations, view.origin, stretch), stations.size <= 1 << 48
  require view.is_sound(), chords.extent <= view.extent, stretch.first <= n <= stretch.last

  claim view.sees(stations[n].point)
  claim is_within(
    view.height(stations[n].point),
    chords.sag(stretch),
    view.height(stations[stretch.first].point),
    view.height(stations[stretch.last].point),
  )

  places_are_under(chords.vertices, stations, view.origin, chords.extent)
  vertex_is_within_sag(
    view.direction, chords.vertices, chords.extent, stretch.first, stretch.last, n,
  )
}

// ## Gaps

// The direction that the gap between two chords is measured along.
pub spec fn Chord.direction_to(self, other: Chord) -> Vector {
  opaque
  @across_to(other).over(@across_to(other).length())
}

// The chords run from a to b, and from c to d.
pub proof fn gap_is_separation(a: Vector, b: Vector, c: Vector, d: Vector, extent: F64) {
  require 1.0 <= extent <= 5e12,
    a.is_under(extent),
    b.is_under(extent),
    c.is_under(extent),
    d.is_under(extent)

  spec ours = chord_between(a, b)
  spec theirs = chord_between(c, d)
  spec u = ours.direction_to(theirs)
  spec gap = ours.gap(theirs)
  claim 0.0 <= gap <= 30.0 * extent
  claim if gap > 0.0 {
    u.is_unit() and gap - 2e-13 * extent <= smaller(u.dot(c), u.dot(d)) - larger(u.dot(a), u.dot(b))
  }

  (offset, across) = (c.minus(a), ours.across_to(theirs))
  prove offset.is_under(2.001 * extent),
    ours.along.is_under(2.001 * extent),
    theirs.along.is_under(2.001 * extent)
  across_is_bounded(ours, theirs)
  vectors.parts_are_under_length(across)
  length = across.length()
  if length > 1e-9 {
    unfold ours.direction_to(theirs)
    vectors.direction_is_unit(across)
    vectors.height_is_under(u, a, extent)
    vectors.height_is_under(u, b, extent)
    vectors.height_is_under(u, c, extent)
    vectors.height_is_under(u, d, extent)
    step_is_divided(across, length, a, c, extent)
    step_is_divided(across, length, a, b, extent)
    step_is_divided(across, length, c, d, extent)
    approach.ends_are_apart(
      u.dot(a),
      u.dot(b),
      u.dot(c),
      u.dot(d),
      u.dot(offset),
      u.dot(theirs.along),
      u.dot(ours.along),
      extent,
    )
    least_is_divided(
      across.dot(offset),
      across.dot(theirs.along),
      across.dot(ours.along),
      length,
      u.dot(offset),
      u.dot(theirs.along),
      u.dot(ours.along),
      smaller(u.dot(c), u.dot(d)) - larger(u.dot(a), u.dot(b)),
      extent,
    )
  }
}

proof fn across_is_bounded(ours: Chord, theirs: Chord) {
  require theirs.start.minus(ours.start).is_under(2e13),
    ours.along.is_under(2e13),
    theirs.along.is_under(2e13)

  claim ours.across_to(theirs).is_under(1e14)

  prove every on_self: F64 {
    every on_other: F64 {
      if is_fraction(on_self) and is_fraction(on_other) {
        theirs.start.minus(ours.start)
          .plus(theirs.along.scaled(on_other))
          .minus(ours.along.scaled(on_self))
          .is_under(1e14)
      }
    }
  }
}

// Whether a height is that along a line that's `length` long, divided by the length.
spec fn is_divided(height: F64, undivided: F64, length: F64, extent: F64) -> Bool {
  height.abs() <= 6.3 * extent
    and undivided.abs() <= 1e30
    and (height - undivided / length).abs() <= 2.1e-14 * extent
}

proof fn step_is_divided(across: Vector, length: F64, from: Vector, to: Vector, extent: F64) {
  spec u = across.over(length)

  require 1e-9 < length <= 2e14, across.is_under(1.001 * length), u.is_under(1.001)
  require 1.0 <= extent <= 5e12, from.is_under(extent), to.is_under(extent)

  claim is_divided(u.dot(to.minus(from)), across.dot(to.minus(from)), length, extent)
  claim (u.dot(to.minus(from)) - (u.dot(to) - u.dot(from))).abs() <= 1e-14 * extent

  vectors.heights_subtract(u, to, from, extent)
  vectors.height_is_under(u, to.minus(from), 2.001 * extent)
  vectors.dot_is_divided(across, length, to.minus(from), 2.001 * extent)
  prove across.dot(to.minus(from)).abs() <= 1e30
}

proof fn least_is_divided(
  x: F64,
  y: F64,
  z: F64,
  length: F64,
  offset: F64,
  along_well: F64,
  along_plan: F64,
  separation: F64,
  extent: F64,
) {
  require 1e-9 < length <= 2e14, 1.0 <= extent <= 5e12, separation.abs() <= 6.3 * extent
  require is_divided(offset, x, length, extent),
    is_divided(along_well, y, length, extent),
    is_divided(along_plan, z, length, extent)
  require (approach.least_height(offset, along_well, along_plan) - separation).abs()
    <= 5e-14 * extent

  spec apart = approach.least_height(x, y, z)
  claim if apart > 0.0 {
    0.0 <= apart / length <= 30.0 * extent and apart / length - 2e-13 * extent <= separation
  }

  sides_are_divided(along_well, y, length, extent)
  sides_are_divided(along_plan, z, length, extent)
  sum_is_divided(
    x,
    smaller(0.0, y),
    larger(0.0, z),
    length,
    offset,
    smaller(0.0, along_well),
    larger(0.0, along_plan),
    separation,
    extent,
  )
}

proof fn sides_are_divided(height: F64, undivided: F64, length: F64, extent: F64) {
  require 1e-9 < length <= 2e14,
    1.0 <= extent <= 5e12,
    is_divided(height, undivided, length, extent)

  claim is_divided(smaller(0.0, height), smaller(0.0, undivided), length, extent)
  claim is_divided(larger(0.0, height), larger(0.0, undivided), length, extent)

  prove 0.0 / length == 0.0
  prove if undivided >= 0.0 { undivided / length >= 0.0 } else { undivided / length <= 0.0 }
}

proof fn sum_is_divided(
  x: F64,
  y: F64,
  z: F64,
  length: F64,
  offset: F64,
  fall: F64,
  rise: F64,
  separation: F64,
  extent: F64,
) {
  require 1e-9 < length <= 2e14, 1.0 <= extent <= 5e12, separation.abs() <= 6.3 * extent
  require is_divided(offset, x, length, extent),
    is_divided(fall, y, length, extent),
    is_divided(rise, z, length, extent)
  require (offset + fall - rise - separation).abs() <= 5e-14 * extent

  spec gap = (x + y - z) / length
  claim if x + y - z > 0.0 {
    0.0 <= gap <= 30.0 * extent and gap - 2e-13 * extent <= separation
  }

  prove (x / length).abs() <= 6.4 * extent,
    (y / length).abs() <= 6.4 * extent,
    (z / length).abs() <= 6.4 * extent
  quotients_add(x, y, length, extent)
  quotients_subtract(x + y, z, length, extent)
  errors_add(
    x / length,
    y / length,
    z / length,
    (x + y) / length,
    gap,
    offset,
    fall,
    rise,
    separation,
    extent,
  )
}

proof fn quotients_add(x: F64, y: F64, length: F64, extent: F64) {
  require 1e-9 < length <= 2e14, 1.0 <= extent <= 2e13, x.abs() <= 1e31, y.abs() <= 1e31
  require (x / length).abs() <= 6.4 * extent, (y / length).abs() <= 6.4 * extent

  claim ((x + y) / length - (x / length + y / length)).abs() <= 1e-14 * extent by {
    cases x >= 0.0, y >= 0.0, x + y >= 0.0
  }

  claim ((x + y) / length).abs() <= 13.0 * extent
}

proof fn quotients_subtract(x: F64, y: F64, length: F64, extent: F64) {
  require 1e-9 < length <= 2e14, 1.0 <= extent <= 2e13, x.abs() <= 1e31, y.abs() <= 1e31
  require (x / length).abs() <= 13.0 * extent, (y / length).abs() <= 6.4 * extent

  claim ((x - y) / length - (x / length - y / length)).abs() <= 2e-14 * extent by {
    cases x >= 0.0, y >= 0.0, x - y >= 0.0
  }

  claim ((x - y) / length).abs() <= 20.0 * extent
}

proof fn errors_add(
  x: F64,
  y: F64,
  z: F64,
  partial: F64,
  gap: F64,
  offset: F64,
  fall: F64,
  rise: F64,
  separation: F64,
  extent: F64,
) {
  require 1.0 <= extent <= 5e12, separation.abs() <= 6.3 * extent
  require x.abs() <= 6.4 * extent, y.abs() <= 6.4 * extent, z.abs() <= 6.4 * extent
  require offset.abs() <= 6.3 * extent, fall.abs() <= 6.3 * extent, rise.abs() <= 6.3 * extent
  require partial.abs() <= 13.0 * extent, gap.abs() <= 20.0 * extent
  require (offset - x).abs() <= 2.1e-14 * extent,
    (fall - y).abs() <= 2.1e-14 * extent,
    (rise - z).abs() <= 2.1e-14 * extent
  require (partial - (x + y)).abs() <= 1e-14 * extent, (gap - (partial - z)).abs() <= 2e-14 * extent
  require (offset + fall - rise - separation).abs() <= 5e-14 * extent

  claim gap <= 30.0 * extent and gap - 2e-13 * extent <= separation

  prove (gap - (x + y - z)).abs() <= 4e-14 * extent
  prove (x + y - z - (offset + fall - rise)).abs() <= 8e-14 * extent
}

pub proof fn chord_joins_ends(
  chords: Chords,
  stations: [Station],
  origin: Point,
  stretch: Stretch,
  extent: F64,
) {
  require chords.describe(stations, origin, stretch), chords.extent <= extent

  spec start = Vector.between(origin, stations[stretch.first].point)
  spec end = Vector.between(origin, stations[stretch.last].point)
  claim identical(chords.chord(stretch), chord_between(start, end))
    and start.is_under(extent)
    and end.is_under(extent)
}
