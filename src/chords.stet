// A path, seen at any level of detail. A stretch of it stays within its *sag* of its chord, which
// is the straight line between its ends. Wells are nearly straight, so unlike a box, a chord says
// almost exactly how near a stretch comes, even when it's slanted.
//
// The stretches are the whole path, its halves, their halves, and so on down to single segments.

part proofs/chords

import ./approach
import ./bores { Station }
import ./geometry { Point }
import ./vectors { Vector, View, is_fraction, larger, smaller }

// The floats' errors are at most this fraction of the size of the coordinates, as plan.stet proves
// for its use of it. That's a micrometre in a thousand kilometres.
pub const tolerance = 1e-12

// The part of a path between two of its stations.
pub data Stretch { first: Size, last: Size }

pub fn Stretch.is_segment(self) -> Bool { @last - @first == 1 }

fn Stretch.middle(self) -> Size { (@first + @last) / 2 }

pub fn Stretch.halves(self) -> (Stretch, Stretch) {
  (Stretch { first: @first, last: @middle() }, Stretch { first: @middle(), last: @last })
}

// Each station but the two ends is the middle of one stretch, and keeps that stretch's sag.
data Vertex { place: Vector, sag: F64 }

// Places are measured from an origin, which keeps a map grid's large numbers out of the floats.
// `extent` is the largest coordinate of any of them.
pub type Chords { vertices: List<Vertex>, pub readonly extent: F64 }

// Whether these are the chords of this path, and this stretch is one that has its sag.
pub spec fn Chords.describe(self, stations: [Station], origin: Point, stretch: Stretch) -> Bool {
  are_places(@vertices, stations, origin, @extent)
    and is_measured(@vertices, @extent, stretch.first, stretch.last)
}

pub simd fn Chords.new(stations: [Station], origin: Point) -> Chords {
  require stations.size >= 2

  claim result.whole() == Stretch { first: 0, last: stations.size - 1 }
  claim result.describe(stations, origin, result.whole())

  vertices = stations.map(station => {
    Vertex { place: Vector.between(origin, station.point), sag: 0.0 }
  })

  var extent = 0.0
  for done, vertex in vertices {
    invariant 0.0 <= extent <= 2e12 and every n in 0..done { vertices[n].place.is_under(extent) }

    extent = larger(extent, vertex.place.extent())
  }

  var chords = Chords { vertices, extent }
  if stations.size > 2 { _ = chords.measure_sags(chords.whole()) }
  chords
}

simd fn Chords.measure_sags(edit self, stretch: Stretch) -> F64 {
  spec first = stretch.first
  spec last = stretch.last
  proved require first + 1 < last < @vertices.size
  claim identical(@extent, old @extent)
    and has_only_sags_changed(@vertices, old @vertices, first, last)
  claim is_measured(@vertices, @extent, first, last)
    and identical(result, sag_of(@vertices, first, last))

  (upper, lower) = stretch.halves()
  bend = @chord(stretch).distance_to(@vertices[stretch.middle()].place)
  above = if upper.is_segment() { 0.0 } else { @measure_sags(upper) }
  spec with_upper = @vertices
  below = if lower.is_segment() { 0.0 } else { @measure_sags(lower) }
  spec with_both = @vertices
  sag = sag_from(bend, larger(above, below), @extent)
  @vertices[stretch.middle()].sag = sag
  proof sags_are_kept(with_upper, @vertices, @extent, first, upper.last)
  proof sags_are_kept(with_both, @vertices, @extent, lower.first, last)
  sag
}

// A half's chord is no farther from the whole's than the middle station is, which is the bend. A
// little is added for what the floats may lose in working that out.
inline fn sag_from(bend: F64, of_halves: F64, extent: F64) -> F64 {
  bend * (1.0 + 3e-14) + 8e-14 * (extent + 1.0) + of_halves
}

pub fn Chords.whole(self) -> Stretch { Stretch { first: 0, last: @vertices.size - 1 } }

pub inline fn Chords.sag(self, stretch: Stretch) -> F64 {
  if stretch.is_segment() { 0.0 } else { @vertices[stretch.middle()].sag }
}

pub data Chord { start: Vector, along: Vector }

pub inline fn Chords.chord(self, stretch: Stretch) -> Chord {
  start = @vertices[stretch.first].place
  Chord { start, along: @vertices[stretch.last].place.minus(start) }
}

pub inline fn Chord.distance_to(self, place: Vector) -> F64 {
  offset = place.minus(@start)
  offset.minus(@along.scaled(@along.fraction_nearest(offset))).length()
}

// Returns the distance between two chords, or less. It's measured along the line between a guess at
// their closest points, and along any line the gap is no more than the distance. So a poor guess,
// as for chords that are all but parallel, can cost time but can't hide a well.
pub inline fn Chord.gap(self, other: Chord) -> F64 { @gap_along(other, @across_to(other)) }

inline fn Chord.across_to(self, other: Chord) -> Vector {
  offset = other.start.minus(@start)
  (ours, theirs, both) = (@along.dot(@along), other.along.dot(other.along), @along.dot(other.along))
  (ahead, behind) = (@along.dot(offset), other.along.dot(offset))
  passing = fraction(ahead * theirs - both * behind, ours * theirs - both * both)
  on_other = fraction(passing * both - behind, theirs)
  on_self = fraction(on_other * both + ahead, ours)
  offset.plus(other.along.scaled(on_other)).minus(@along.scaled(on_self))
}

inline fn Chord.gap_along(self, other: Chord, across: Vector) -> F64 {
  offset = other.start.minus(@start)
  apart =
    across.dot(offset) + smaller(0.0, across.dot(other.along)) - larger(0.0, across.dot(@along))
  length = across.length()

  // A line of no length has no direction.
  if apart > 0.0 and length > 1e-9 { apart / length } else { 0.0 }
}

inline fn fraction(part: F64, whole: F64) -> F64 {
  claim is_fraction(result)

  if whole > 0.0 { smaller(larger(part / whole, 0.0), 1.0) } else { 0.0 }
}
