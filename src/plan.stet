// The planned path. Its boxes say which parts of the file's tree to look in, and its chords say
// which of its segments to compare with a well's.

import ./approach { Approach }
import ./bores { Bore, Station, bounds_of, segment_at }
import ./chords { Chords, Stretch, tolerance }
import ./geometry { Bounds, Length, squared }
import ./vectors { larger }

// A box is skipped only if it's this many millimetres too far. One is for the fraction that a
// distance loses when it's rounded down, and the other is far more than the floats' error.
const slack = 2

// More boxes would rule out hardly any more wells.
const max_boxes = 64

pub type Plan {
  pub readonly bore: Bore,
  chords: Chords,

  // The least depth of each station and those after it.
  shallowest: List<Length>,

  // Level 0 has a box for each few segments, and the last level has just one. Box n of any other
  // level holds boxes 2n and 2n + 1 of the level before it.
  levels: List<List<Bounds>>,
}

pub fn Plan.new(take bore: Bore) -> Plan {
  var shallowest = bore.stations.map(station => station.depth)
  for n in reverse 1..shallowest.size { shallowest[n - 1] = min(shallowest[n - 1], shallowest[n]) }

  chords = Chords(bore.stations, bore.stations[0].point)
  levels = levels_of(bore.stations)
  Plan { bore, chords, shallowest, levels }
}

fn levels_of(stations: [Station]) -> List<List<Bounds>> {
  segments = (stations.size - 1).ceil_div(max_boxes)
  var boxes = List.filled_by((stations.size - 1).ceil_div(segments), n => {
    bounds_of(stations[n * segments..].first_items(segments + 1), 0)
  })

  var levels = List<List<Bounds>>()
  while boxes.size > 1 {
    parents = boxes.chunks(2).map(pair => pair[0].union(pair[pair.size - 1]))
    levels.push(replace(edit boxes, parents))
  }

  levels.push(boxes)
  levels
}

// Returns false only if no part of the box is within `reach` of the plan's center line.
pub fn Plan.may_reach(self, box: Bounds, reach: Int) -> Bool {
  @may_reach_below(@levels.size - 1, 0, box, reach)
}

fn Plan.may_reach_below(self, level: Int, index: Int, box: Bounds, reach: Int) -> Bool {
  if @levels[level][index].squared_gap(box) > squared(reach + slack) { return false }
  if level == 0 { return true }
  for child in 2 * index..min(2 * index + 2, @levels[level - 1].size) {
    if @may_reach_below(level - 1, child, box, reach) { return true }
  }

  false
}

// The closest approach so far, among those whose whole millimetres are at most `reach`.
pub data Closest { reach: Int, approach: Approach? = none }

pub fn Closest.offer(edit self, candidate: Approach) {
  if candidate.millimetres() > @reach { return }
  if @approach is some(best) and best <= candidate { return }
  @approach = candidate
  @reach = candidate.millimetres()
}

// Returns the least distance in micrometres that's of no use at this depth on the plan or below.
// Parallel paths tie all the way down, so it pays to skip the ties that are too deep to win.
fn Closest.limit(self, plan_depth: Length) -> Int {
  best = @approach else return (@reach + 1) * 1000
  best.micrometres + Int(plan_depth <= best.plan_depth)
}

// Replaces the closest approach if this part of a well comes closer to the plan.
pub fn Plan.compare(self, stations: [Station], edit closest: Closest) {
  require stations.size >= 2

  chords = Chords(stations, @bore.stations[0].point)
  error = tolerance * (@chords.extent + chords.extent)
  comparison = Comparison { plan: self, stations, chords, error }
  comparison.search(comparison.pair(@chords.whole(), chords.whole()), edit closest)
}

type Comparison { plan: read Plan, stations: [Station], chords: read Chords, error: F64 }

// A stretch of each path. No approach between them has fewer micrometres than the whole part of
// `at_least`.
data Pair { plan: Stretch, well: Stretch, at_least: F64 }

inline fn Comparison.pair(self, plan: Stretch, well: Stretch) -> Pair {
  gap = @plan.chords.chord(plan).gap(@chords.chord(well))
  millimetres = gap - @plan.chords.sag(plan) - @chords.sag(well) - @error
  Pair { plan, well, at_least: 1000.0 * larger(0.0, millimetres) + 0.5 }
}

simd fn Comparison.search(self, pair: Pair, edit closest: Closest) {
  if pair.at_least >= F64(closest.limit(@plan.shallowest[pair.plan.first])) { return }
  if pair.plan.is_segment() and pair.well.is_segment() {
    planned = segment_at(@plan.bore.stations, pair.plan.first)
    closest.offer(approach.between(planned, segment_at(@stations, pair.well.first)))
    return
  }

  // Taking the nearer half first often shortens the reach enough to skip the other. If they tie,
  // the shallower one does.
  var (first, second) = @split(pair)
  if second.at_least < first.at_least - 0.5 { swap(edit first, edit second) }
  @search(first, edit closest)
  @search(second, edit closest)
}

// Halves the stretch whose chord is the worse likeness.
inline fn Comparison.split(self, pair: Pair) -> (Pair, Pair) {
  if pair.plan.is_segment() or @chords.sag(pair.well) > @plan.chords.sag(pair.plan) {
    (upper, lower) = pair.well.halves()
    (@pair(pair.plan, upper), @pair(pair.plan, lower))
  } else {
    (upper, lower) = pair.plan.halves()
    (@pair(upper, pair.well), @pair(lower, pair.well))
  }
}
