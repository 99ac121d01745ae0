// The planned path, with a tree of exact boxes over its segments, so that a search needn't compare
// each old well with all of them.

import ./approach { Approach }
import ./bores { Bore, Segment, segment_at }
import ./geometry { Bounds, squared }

// A box is skipped only if it's this many millimetres too far. One is for the fraction that a
// distance loses when it's rounded down, and the other is far more than the floats' error.
const slack = 2

// Level 0 has a box for each segment, and the last level has just one. Box n of any other level
// holds boxes 2n and 2n + 1 of the level before it.
pub type Plan { pub readonly bore: Bore, levels: List<List<Bounds>> }

pub fn Plan.new(take bore: Bore) -> Plan {
  var levels = List<List<Bounds>>()
  var boxes = List.filled_by(bore.stations.size - 1, n => segment_at(bore.stations, n).bounds())
  while boxes.size > 1 {
    parents = boxes.chunks(2).map(pair => pair[0].union(pair[pair.size - 1]))
    levels.push(replace(edit boxes, parents))
  }

  levels.push(boxes)
  Plan { bore, levels }
}

// Returns false only if no part of the box is within `reach` of the plan's center line.
pub fn Plan.may_reach(self, box: Bounds, reach: Int) -> Bool {
  @may_reach_below(@levels.size - 1, 0, box, reach)
}

fn Plan.may_reach_below(self, level: Int, index: Int, box: Bounds, reach: Int) -> Bool {
  if @is_beyond(level, index, box, reach) { return false }
  if level == 0 { return true }
  for child in 2 * index..min(2 * index + 2, @levels[level - 1].size) {
    if @may_reach_below(level - 1, child, box, reach) { return true }
  }

  false
}

fn Plan.is_beyond(self, level: Int, index: Int, box: Bounds, reach: Int) -> Bool {
  @levels[level][index].squared_gap(box) > squared(reach + slack)
}

// The closest approach so far, among those whose whole millimetres are at most `reach`.
pub data Closest { reach: Int, approach: Approach? = none }

// Replaces the closest approach if this segment comes closer to the plan.
pub fn Plan.compare(self, segment: Segment, edit closest: Closest) {
  @compare_below(@levels.size - 1, 0, segment, segment.bounds(), edit closest)
}

fn Plan.compare_below(
  self,
  level: Int,
  index: Int,
  segment: Segment,
  box: Bounds,
  edit closest: Closest,
) {
  if @is_beyond(level, index, box, closest.reach) { return }
  if level == 0 {
    closest.offer(approach.between(segment_at(@bore.stations, index), segment))
    return
  }

  // Taking the nearer half first often shortens the reach enough to skip the other.
  below = @levels[level - 1]
  var first = 2 * index, second = first + 1
  if second < below.size and below[second].squared_gap(box) < below[first].squared_gap(box) {
    swap(edit first, edit second)
  }

  @compare_below(level - 1, first, segment, box, edit closest)
  if second < below.size {
    @compare_below(level - 1, second, segment, box, edit closest)
  }
}

pub fn Closest.offer(edit self, candidate: Approach) {
  if candidate.millimetres() > @reach { return }
  if @approach is some(best) and best <= candidate { return }
  @approach = candidate
  @reach = candidate.millimetres()
}
