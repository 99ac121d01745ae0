// The plan as seen from above, for measuring how far each unsurveyed well starts from it.

import ./approach
import ./bores { Location, Segment, Station, segment_at }
import ./chords { Chords, Stretch, tolerance }
import ./geometry { Point }
import ./hull { Hull }
import ./vectors { Vector }

pub type Footprint { stations: List<Station>, chords: Chords, hull: Hull }

pub fn Footprint.new(planned: [Station]) -> Footprint {
  require planned.size >= 2

  // A vertical stretch is one place on the map.
  var places = planned.map(at => Location { east: at.point.east, north: at.point.north })
  places.dedup()
  if places.size == 1 { places.push(places[0]) }

  stations = places.map(on_map)
  chords = Chords(stations, stations[0].point)
  Footprint { stations, chords, hull: Hull(places) }
}

inline fn on_map(location: Location) -> Station {
  Station { depth: 0, point: Point { east: location.east, north: location.north, elevation: 0 } }
}

// Returns the whole millimetres that `approach.between` gives for the nearest segment. A quick
// estimate settles that, unless it's within the floats' error of a place where the answer changes.
pub inline fn Footprint.distance_to(edit self, location: Location) -> Size {
  place = Vector.between(@stations[0].point, on_map(location).point)
  estimate = if @hull.nearest_corner(location) is some(corner) {
    Vector.between(on_map(corner).point, on_map(location).point).length()
  } else {
    @search(@chords.whole(), place, F64.infinity())
  }

  error = tolerance * (@chords.extent + estimate)
  millimetres = whole_millimetres(estimate + error)
  if millimetres == whole_millimetres(estimate - error) { return millimetres }
  @measure(location, place, estimate + 2.0 * error)
}

// Rounds to the nearest micrometre and then down, as an Approach does.
inline fn whole_millimetres(distance: F64) -> Size {
  max(0.0, distance + 0.0005).to_int() else panic("any distance on the map fits")
}

// Returns the distance to the stretch, if that's less than `best`.
fn Footprint.search(self, stretch: Stretch, place: Vector, best: F64) -> F64 {
  if stretch.is_segment() { return min(best, @least_distance(stretch, place)) }
  var (first, second) = stretch.halves()
  var to_first = @least_distance(first, place), to_second = @least_distance(second, place)
  if to_second < to_first {
    swap(edit first, edit second)
    swap(edit to_first, edit to_second)
  }

  if to_first >= best { return best }
  nearer = if first.is_segment() { to_first } else { @search(first, place, best) }
  if to_second >= nearer { return nearer }
  if second.is_segment() { to_second } else { @search(second, place, nearer) }
}

inline fn Footprint.least_distance(self, stretch: Stretch, place: Vector) -> F64 {
  @chords.chord(stretch).distance_to(place) - @chords.sag(stretch)
}

// Measures in full each segment that may be within `limit`.
fn Footprint.measure(self, location: Location, place: Vector, limit: F64) -> Size {
  dot = Segment { top: on_map(location), bottom: on_map(location) }
  var distances = List<Size>()
  for first in 0..@stations.size - 1 {
    if @least_distance(Stretch { first, last: first + 1 }, place) <= limit {
      distances.push(approach.between(segment_at(@stations, first), dot).millimetres())
    }
  }

  distances.min() else panic("the estimate was of some segment")
}
