// The plan as seen from above, for measuring how far each unsurveyed well starts from it.

import ./approach
import ./bores { Location, Segment, Station, segment_at }
import ./chords { Chords, Stretch, tolerance }
import ./fields { Damaged }
import ./geometry { Point }
import ./hull { Hull }
import ./vectors { Vector }

pub type Footprint { stations: List<Station>, chords: Chords, hull: Hull }

pub fn Footprint.new(planned: [Station]) -> Footprint {
  require planned.size >= 2

  // A vertical stretch is one place on the map.
  var places = planned.map(at => Location { east: at.point.east, north: at.point.north })
  places.dedup()
  if places.size == 1 { places.push(places[0]) }

  stations = places.map(on_map)
  chords = Chords(stations, stations[0].point)
  Footprint { stations, chords, hull: Hull(places) }
}

inline fn on_map(location: Location) -> Station {
  Station { depth: 0, point: Point { east: location.east, north: location.north, elevation: 0 } }
}

// Locations are measured this many at a time, a stage at a time, so that most stages are vectors.
const batch_size = 128

// For each number up to `count`, passes on the whole millimetres that `approach.between` gives from
// that location to the nearest segment. A quick estimate settles that, unless it's within the
// floats' error of a place where the answer changes.
pub inline fn Footprint.measure_each(
  edit self,
  count: Size,
  location_of: fn(Size) -> Location fails Damaged,
  add: fn(Size, Size),
) {
  var east = [0.0; batch_size], north = [0.0; batch_size], squares = [0.0; batch_size]
  var sectors = [i32(0); batch_size], least = [0.0; batch_size], most = [0.0; batch_size]
  for first in 0..count by batch_size {
    size = min(batch_size, count - first)
    for k in 0..size {
      location = location_of(first + k)
      (east[k], north[k]) = (F64(location.east), F64(location.north))
    }

    for k in 0..batch_size { sectors[k] = @hull.sector_of(east[k], north[k]) }
    for k in 0..size {
      squares[k] = @hull.squared_distance(east[k], north[k], sectors[k]) else {
        @search(@chords.whole(), @place_of(location_of(first + k)), F64.infinity()).powi(2)
      }
    }

    for k in 0..batch_size {
      estimate = squares[k].sqrt()
      least[k] = whole_millimetres(estimate - @error_of(estimate))
      most[k] = whole_millimetres(estimate + @error_of(estimate))
    }

    for k in 0..size {
      add(
        first + k,
        if least[k] == most[k] {
          most[k].to_int() else panic("any distance on the map fits")
        } else {
          @measure(location_of(first + k), squares[k].sqrt())
        },
      )
    }
  }
}

fn Footprint.place_of(self, location: Location) -> Vector {
  Vector.between(@stations[0].point, on_map(location).point)
}

inline fn Footprint.error_of(self, estimate: F64) -> F64 { tolerance * (@chords.extent + estimate) }

// Rounds to the nearest micrometre and then down, as an Approach does.
inline fn whole_millimetres(distance: F64) -> F64 { (distance + 0.0005).floor() }

// Returns the distance to the stretch, if that's less than `best`.
simd fn Footprint.search(self, stretch: Stretch, place: Vector, best: F64) -> F64 {
  if stretch.is_segment() { return min(best, @least_distance(stretch, place)) }
  var (first, second) = stretch.halves()
  var to_first = @least_distance(first, place), to_second = @least_distance(second, place)
  if to_second < to_first {
    swap(edit first, edit second)
    swap(edit to_first, edit to_second)
  }

  if to_first >= best { return best }
  nearer = if first.is_segment() { to_first } else { @search(first, place, best) }
  if to_second >= nearer { return nearer }
  if second.is_segment() { to_second } else { @search(second, place, nearer) }
}

inline fn Footprint.least_distance(self, stretch: Stretch, place: Vector) -> F64 {
  @chords.chord(stretch).distance_to(place) - @chords.sag(stretch)
}

// Measures in full each segment that may be as near as the estimate.
fn Footprint.measure(self, location: Location, estimate: F64) -> Size {
  (place, limit) = (@place_of(location), estimate + 2.0 * @error_of(estimate))
  dot = Segment { top: on_map(location), bottom: on_map(location) }
  var distances = List<Size>()
  for first in 0..@stations.size - 1 {
    if @least_distance(Stretch { first, last: first + 1 }, place) <= limit {
      distances.push(approach.between(segment_at(@stations, first), dot).millimetres())
    }
  }

  distances.min() else panic("the estimate was of some segment")
}
