// The path of a well, whether it was drilled long ago or is only planned.

must not panic

import ./geometry { Bounds, Coordinate, Length, Point, squared }
import ./vectors { difference }

// A surveyed place. Its depth is measured along the hole.
pub data Station { depth: Length, point: Point }

// Returns none if a number is out of range.
pub inline fn station_at(depth: Int, east: Int, north: Int, elevation: Int) -> Station? {
  Station {
    depth: try Length.of(depth),
    point: Point {
      east: try Coordinate.of(east),
      north: try Coordinate.of(north),
      elevation: try Coordinate.of(elevation),
    },
  }
}

// Whether a well's next station could be this one. It has to be deeper, and no farther away than
// 1.01 times the gain in depth, plus 3 m.
pub inline fn Station.can_follow(self, above: Station) -> Bool {
  spec step = difference(above.point, @point)
  spec moves = [step.0, step.1, step.2]
  spec hole = @depth - above.depth

  // A real hole is no shorter than a straight line, so it's never refused.
  claim if hole > 0 and moves.sum(n => n * n) <= hole * hole { result }

  // No coordinate can jump.
  claim if result {
    every n in moves { 100 * n.abs() <= 101 * hole + 300_000 }
  }

  // Hundredths of a millimetre keep the comparison exact.
  (east, north, up) = difference(above.point, @point)
  gain = @depth - above.depth
  gain > 0
    and squared(100 * east) + squared(100 * north) + squared(100 * up)
      <= squared(101 * gain + 300_000)
}

// The straight piece of a path between two neighboring stations.
pub data Segment { top: Station, bottom: Station }

// The smallest box that holds a segment and everything within `radius` of it.
pub spec fn Segment.bounds(self, radius: Length) -> Bounds {
  Bounds.around(@top.point, radius).union(Bounds.around(@bottom.point, radius))
}

// A piece of an old well, as a claim follows it from the surveys to the report.
pub spec data WellSegment { name: List<u8>, radius: Length, segment: Segment }

pub spec fn WellSegment.bounds(self) -> Bounds { @segment.bounds(@radius) }

pub spec fn WellSegment.is_part_of(self, name: [u8], radius: Int, stations: [Station]) -> Bool {
  @name == name and @radius == radius and any n in 0..stations.size - 1 {
    stations[n] == @segment.top and stations[n + 1] == @segment.bottom
  }
}

pub type Stations = List<Station> where it.size >= 2

// The real hole may lie anywhere within `radius` of the line through the stations.
pub data Bore { radius: Length, stations: Stations }

pub fn segment_at(stations: [Station], index: Int) -> Segment {
  require 0 <= index < stations.size - 1

  Segment { top: stations[index], bottom: stations[index + 1] }
}

pub fn bounds_of(stations: [Station], radius: Length) -> Bounds {
  require stations.size > 0

  claim every station in stations { result.holds(Bounds.around(station.point, radius)) }

  var all = Bounds.around(stations[0].point, 0)
  for station in stations { all = all.union(Bounds.around(station.point, 0)) }
  all.grown_by(radius)
}

pub data Well { name: Text, bore: Bore }

// A place on the map, at no particular elevation.
pub data Location { east: Coordinate, north: Coordinate }

// Nobody knows where this well goes, though they may know where it starts.
pub data Unsurveyed { name: Text, location: Location? = none }

pub data Wells { surveyed: List<Well>, unsurveyed: List<Unsurveyed> }
