// The convex hull of some places on the map. A distant place is almost always nearest to one of its
// corners, and is then no nearer to anything inside it.

import ./bores { Location }

// More than this many steps round the hull would cost as much as a search without it.
const max_steps = 24
const sector_count = 256

// A step on the map, in whole millimetres, which a float holds exactly.
data Step { east: F64, north: F64 }

fn step_between(from: Location, to: Location) -> Step {
  Step { east: F64(to.east - from.east), north: F64(to.north - from.north) }
}

// A corner's place, and the edges to its two neighbors.
data Corner { place: Step, ahead: Step, behind: Step }

// The corners run counterclockwise. `guesses` has the corner where the last search in each
// direction ended, which only affects speed.
pub type Hull { corners: List<Corner>, center: Step, guesses: [Size; sector_count] }

// Uses Andrew's monotone chain.
pub fn Hull.new(take places: List<Location>) -> Hull {
  require places.size > 0

  places.sort_by(place => (place.east, place.north))
  places.dedup()
  var outline = left_turns(places)
  places.reverse()
  outline.append(left_turns(places))
  if outline.is_empty() { outline.push(places[0]) }

  corners = List.filled_by(outline.size, n => Corner {
    place: step_between(Location { east: 0, north: 0 }, outline[n]),
    ahead: step_between(outline[n], outline[(n + 1) % outline.size]),
    behind: step_between(outline[n], outline[(n + outline.size - 1) % outline.size]),
  })

  (east, west) = (places[0], places[places.size - 1])
  center = Step {
    east: F64(east.east + west.east) / 2.0,
    north: F64(east.north + west.north) / 2.0,
  }

  Hull { corners, center, guesses: [0; sector_count] }
}

// Returns the side of the hull from the first place up to the last, but without the last.
fn left_turns(places: [Location]) -> List<Location> {
  var side = List<Location>()
  for place in places {
    while side.size >= 2 and not turns_left(side[side.size - 2], side[side.size - 1], place) {
      side.pop()
    }

    side.push(place)
  }

  side.pop()
  side
}

fn turns_left(a: Location, b: Location, c: Location) -> Bool {
  i128(b.east - a.east) * (c.north - a.north) > i128(b.north - a.north) * (c.east - a.east)
}

// Says roughly which way a place lies from the hull.
pub inline fn Hull.sector_of(self, east: F64, north: F64) -> i32 {
  (across, along) = (east - @center.east, north - @center.north)
  turn = (1.0 + across / (across.abs() + along.abs() + 1.0)) * F64(sector_count / 4)
  i32(
    (if along < 0.0 { turn + F64(sector_count / 2) } else { turn }).to_int_clamped(
      0,
      sector_count - 1,
    )
  )
}

// Returns the square of the distance to the hull, if its nearest point is a corner and is soon
// found.
pub inline fn Hull.squared_distance(edit self, east: F64, north: F64, sector: Int) -> F64? {
  var at = @guesses[sector], came_from = -1
  for _ in 0..max_steps {
    corner = @corners[at]
    target = Step { east: east - corner.place.east, north: north - corner.place.north }
    next = if not leads_away(corner.ahead, target) {
      if at + 1 == @corners.size { 0 } else { at + 1 }
    } else if not leads_away(corner.behind, target) {
      if at == 0 { @corners.size - 1 } else { at - 1 }
    } else {
      return target.east * target.east + target.north * target.north
    }

    // The target lies beside the edge between these two.
    if next == came_from { return none }
    (came_from, at) = (at, next)
    @guesses[sector] = at
  }

  none
}

// Whether the dot product is surely negative. Rounding can make two products tie, but it can't
// reverse their order.
inline fn leads_away(edge: Step, target: Step) -> Bool {
  edge.east * target.east < -(edge.north * target.north)
}
