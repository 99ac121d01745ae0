// The convex hull of some places on the map. A distant place is almost always nearest to one of its
// corners, and is then no nearer to anything inside it. Every test here is exact, in integers.

import ./bores { Location }

// More than this many steps round the hull would cost as much as a search without it.
const max_steps = 24
const sector_count = 256

// The corners run counterclockwise. `guesses` has the corner where the last search in each
// direction ended, which only affects speed.
pub type Hull { corners: List<Location>, center: Location, guesses: [Size; sector_count] }

// Uses Andrew's monotone chain.
pub fn Hull.new(take places: List<Location>) -> Hull {
  require places.size > 0

  places.sort_by(place => (place.east, place.north))
  places.dedup()
  var corners = left_turns(places)
  places.reverse()
  corners.append(left_turns(places))
  if corners.is_empty() { corners.push(places[0]) }

  (east, west) = (places[0], places[places.size - 1])
  center = Location { east: (east.east + west.east) / 2, north: (east.north + west.north) / 2 }
  Hull { corners, center, guesses: [0; sector_count] }
}

// Returns the side of the hull from the first place up to the last, but without the last.
fn left_turns(places: [Location]) -> List<Location> {
  var side = List<Location>()
  for place in places {
    while side.size >= 2 and not turns_left(side[side.size - 2], side[side.size - 1], place) {
      side.pop()
    }

    side.push(place)
  }

  side.pop()
  side
}

fn turns_left(a: Location, b: Location, c: Location) -> Bool {
  i128(b.east - a.east) * (c.north - a.north) > i128(b.north - a.north) * (c.east - a.east)
}

// Returns the point of the hull that's nearest to the target, if that's a corner and is soon found.
pub inline fn Hull.nearest_corner(edit self, target: Location) -> Location? {
  sector = sector_of(target.east - @center.east, target.north - @center.north)
  var at = @guesses[sector], came_from = -1
  for _ in 0..max_steps {
    ahead = if at + 1 == @corners.size { 0 } else { at + 1 }
    behind = if at == 0 { @corners.size - 1 } else { at - 1 }
    next = if leads_toward(@corners[at], @corners[ahead], target) {
      ahead
    } else if leads_toward(@corners[at], @corners[behind], target) {
      behind
    } else {
      return @corners[at]
    }

    // The target lies beside the edge between these two.
    if next == came_from { return none }
    (came_from, at) = (at, next)
    @guesses[sector] = at
  }

  none
}

// Whether setting out from a corner toward its neighbor brings the target nearer.
inline fn leads_toward(corner: Location, neighbor: Location, target: Location) -> Bool {
  i128(neighbor.east - corner.east) * (target.east - corner.east)
      + i128(neighbor.north - corner.north) * (target.north - corner.north)
    > 0
}

inline fn sector_of(east: Int, north: Int) -> Int {
  half = sector_count / 2
  eastward = F64(east) / F64(east.abs() + north.abs() + 1)
  ((eastward + 1.0) * F64(half / 2)).to_int_clamped(0, half - 1) + half * Int(north < 0)
}
