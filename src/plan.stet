// The planned path. Its boxes say which parts of the file's tree to look in, and its chords say
// which of its segments to compare with a well's.

part proofs/plan, proofs/comparison

import ./approach { Approach }
import ./bores { Bore, Segment, Station, bounds_of, segment_at }
import ./chords { Chords, Stretch, tolerance }
import ./geometry { Bounds, Length, squared }
import ./vectors { View, larger, smaller }

// A box is skipped only if it's this many millimetres too far. One is for the fraction that a
// distance loses when it's rounded down, and the other is far more than the floats' error.
const slack = 2

// More boxes would rule out hardly any more wells.
const max_boxes = 64

pub type Plan {
  pub readonly bore: Bore,
  chords: Chords,

  // The least depth of each station and those after it.
  shallowest: List<Length>,

  // Level 0 has a box for each few segments, and the last level has just one. Box n of any other
  // level holds boxes 2n and 2n + 1 of the level before it.
  levels: List<List<Bounds>>,
}
  claim are_nested(@levels) and @levels[@levels.size - 1].size == 1
  claim cover(@levels[0], @bore.stations)
  claim @chords.whole() == Stretch { first: 0, last: @bore.stations.size - 1 }
  claim @chords.describe(@bore.stations, @bore.stations[0].point, @chords.whole())
  claim are_shallowest(@shallowest, @bore.stations, 0)

pub fn Plan.new(take bore: Bore) -> Plan {
  claim result.bore == bore

  shallowest = shallowest_from_each(bore.stations)
  chords = Chords(bore.stations, bore.stations[0].point)
  levels = levels_of(bore.stations)
  Plan { bore, chords, shallowest, levels }
}

fn shallowest_from_each(stations: [Station]) -> List<Length> {
  claim are_shallowest(result, stations, 0)

  var depths = stations.map(station => station.depth)
  for n in reverse 1..depths.size {
    invariant are_shallowest(depths, stations, n - 1)
    invariant every above in 0..n - 1 { depths[above] == stations[above].depth }

    depths[n - 1] = min(depths[n - 1], depths[n])
  }

  depths
}

fn levels_of(stations: [Station]) -> List<List<Bounds>> {
  require stations.size >= 2

  claim are_nested(result) and result[result.size - 1].size == 1
  claim cover(result[0], stations)

  var boxes = lowest_level(stations), levels = List<List<Bounds>>()
  while boxes.size > 1 {
    parents = level_above(boxes)
    levels.push(replace(edit boxes, parents))
  }

  levels.push(boxes)
  levels
}

fn lowest_level(stations: [Station]) -> List<Bounds> {
  require stations.size >= 2

  claim result.size >= 1 and cover(result, stations)

  segments = (stations.size - 1).ceil_div(max_boxes)
  var boxes = List<Bounds>(), first = 0
  while first < stations.size - 1 {
    last = min(first + segments, stations.size - 1)
    box = bounds_of(stations[first..last + 1], 0)
    boxes.push(box)
    first = last
  }

  boxes
}

fn level_above(boxes: [Bounds]) -> List<Bounds> {
  claim are_parents(result, boxes)

  List.filled_by(
    boxes.size.ceil_div(2),
    n => boxes[2 * n].union(boxes[min(2 * n + 1, boxes.size - 1)]),
  )
}

// Whether comparing a piece of a well with each piece of the plan finds it within `reach`.
pub spec fn Plan.reaches(self, well: Segment, reach: Int) -> Bool {
  any n in 0..@bore.stations.size - 1 {
    planned = segment_at(@bore.stations, n)
    approach.between(planned, well) returns _
      and approach.between(planned, well).millimetres() <= reach
  }
}

// Returns false only if no part of the box is within `reach` of the plan's center line.
pub fn Plan.may_reach(self, box: Bounds, reach: Size) -> Bool {
  claim never panics except ["deep recursion"]

  // A box is never passed over if a full comparison would flag a piece of a well that's inside it.
  claim every well: Segment {
    every radius: Length {
      if box.holds(well.bounds(radius)) and @reaches(well, reach + radius) { result }
    }
  }

  prove every well: Segment {
    every radius: Length {
      if box.holds(well.bounds(radius)) and @reaches(well, reach + radius) {
        is_near_below(@levels, @levels.size - 1, 0, box, reach)
      }
    }
  } by {
    flagged_box_is_near(self, box, well, radius, reach)
  }

  @may_reach_below(@levels.size - 1, 0, box, reach)
}

fn Plan.may_reach_below(self, level: Int, index: Int, box: Bounds, reach: Size) -> Bool {
  proved require 0 <= level < @levels.size, 0 <= index < @levels[level].size
  claim never panics except ["deep recursion"]
  claim result == is_near_below(@levels, level, index, box, reach)

  if @levels[level][index].squared_gap(box) > squared(reach + slack) { return false }
  if level == 0 { return true }
  for child in 2 * index..min(2 * index + 2, @levels[level - 1].size) {
    invariant every earlier in 2 * index..child {
      not is_near_below(@levels, level - 1, earlier, box, reach)
    }

    if @may_reach_below(level - 1, child, box, reach) { return true }
  }

  false
}

// The closest approach so far, among those whose whole millimetres are at most `reach`.
pub data Closest { reach: Int, approach: Approach? = none }

pub spec fn Closest.is_sound(self) -> Bool {
  -1 <= @reach <= 4 * geometry.max_length
    and if @approach is some(best) { best.millimetres() == @reach } else { true }
}

// Whether an approach is out of reach, or no closer than the closest so far.
pub spec fn Closest.beats(self, other: Approach) -> Bool {
  if @approach is some(best) { best <= other } else { other.millimetres() > @reach }
}

pub fn Closest.offer(edit self, candidate: Approach) {
  proved require @is_sound()
  claim @is_sound() and @beats(candidate)
  claim self == old self or (@approach == candidate and not (old self).beats(candidate))

  if candidate.millimetres() > @reach { return }
  if @approach is some(best) and best <= candidate { return }
  @approach = candidate
  @reach = candidate.millimetres()
}

// Returns the least distance in micrometres that's of no use at this depth on the plan or below.
// Parallel paths tie all the way down, so it pays to skip the ties that are too deep to win.
fn Closest.limit(self, plan_depth: Length) -> Int {
  best = @approach else return (@reach + 1) * 1000
  best.micrometres + Int(plan_depth <= best.plan_depth)
}

// Whether comparing a piece of a well with some piece of the plan gives this approach.
pub spec fn Plan.gives(self, well: Segment, found: Approach) -> Bool {
  any n in 0..@bore.stations.size - 1 {
    planned = segment_at(@bore.stations, n)
    approach.between(planned, well) returns _ and approach.between(planned, well) == found
  }
}

// Replaces the closest approach if this part of a well comes closer to the plan.
pub fn Plan.compare(self, stations: [Station], edit closest: Closest) {
  require stations.size >= 2

  proved require closest.is_sound()

  // It ends as it would if every segment were compared with every segment of the plan.
  claim every n in 0..stations.size - 1 {
    every found: Approach {
      if @gives(segment_at(stations, n), found) { closest.beats(found) }
    }
  }

  claim has_improved(self, stations, closest, old closest)

  chords = Chords(stations, @bore.stations[0].point)
  error = tolerance * (@chords.extent + chords.extent + 1.0)
  comparison = Comparison { plan: self, stations, chords, error }
  comparison.search(comparison.pair(@chords.whole(), chords.whole()), edit closest)
}

type Comparison { plan: read Plan, stations: [Station], chords: read Chords, error: F64 }
  claim identical(@error, tolerance * (@plan.chords.extent + @chords.extent + 1.0))

// A stretch of each path. No approach between them has fewer micrometres than the whole part of
// `at_least`.
data Pair { plan: Stretch, well: Stretch, at_least: F64 }

inline fn Comparison.pair(self, plan: Stretch, well: Stretch) -> Pair {
  proved require @has_stretches(plan, well)
  claim result.plan == plan and result.well == well and @is_bounded(result)

  gap = @plan.chords.chord(plan).gap(@chords.chord(well))
  millimetres = gap - @plan.chords.sag(plan) - @chords.sag(well) - @error
  pair = Pair { plan, well, at_least: 1000.0 * larger(0.0, millimetres) + 0.5 }
  proof pair_is_bounded(self, pair)
  pair
}

simd fn Comparison.search(self, pair: Pair, edit closest: Closest) {
  proved require @is_bounded(pair), closest.is_sound()
  claim closest.is_sound() and @is_settled(pair, closest)
  claim has_improved(@plan, @stations, closest, old closest)

  limit = closest.limit(@plan.shallowest[pair.plan.first])
  if pair.at_least >= F64(limit) {
    // No approach in this pair is near enough, or shallow enough, to win.
    proof distant_pair_is_settled(self, pair, closest, limit)
    return
  }

  if pair.plan.is_segment() and pair.well.is_segment() {
    planned = segment_at(@plan.bore.stations, pair.plan.first)
    closest.offer(approach.between(planned, segment_at(@stations, pair.well.first)))
    return
  }

  // Taking the nearer half first often shortens the reach enough to skip the other. If they tie,
  // the shallower one does.
  var (first, second) = @split(pair)
  if second.at_least < first.at_least - 0.5 { swap(edit first, edit second) }
  @search(first, edit closest)
  @search(second, edit closest)
}

// Halves the stretch whose chord is the worse likeness.
inline fn Comparison.split(self, pair: Pair) -> (Pair, Pair) {
  proved require @is_bounded(pair), not (pair.plan.is_segment() and pair.well.is_segment())
  claim @is_bounded(result.0) and @is_bounded(result.1) and are_halves(result.0, result.1, pair)

  proof stretches_are_sound(self, pair.plan, pair.well)
  if pair.plan.is_segment() or @chords.sag(pair.well) > @plan.chords.sag(pair.plan) {
    (upper, lower) = pair.well.halves()
    (@pair(pair.plan, upper), @pair(pair.plan, lower))
  } else {
    (upper, lower) = pair.plan.halves()
    (@pair(upper, pair.well), @pair(lower, pair.well))
  }
}
