// Why the plan's boxes rule out no well that a full comparison would flag.

part of plan

spec fn cover(boxes: [Bounds], stations: [Station]) -> Bool {
  every n in 0..stations.size - 1 {
    any box in boxes {
      box.holds(Segment { top: stations[n], bottom: stations[n + 1] }.bounds(0))
    }
  }
}

spec fn are_parents(parents: [Bounds], children: [Bounds]) -> Bool {
  parents.size == (children.size + 1) / 2
    and every n in 0..children.size { parents[n / 2].holds(children[n]) }
}

spec fn are_nested(levels: [List<Bounds>]) -> Bool {
  levels.size >= 1
    and every level in 1..levels.size { are_parents(levels[level], levels[level - 1]) }
}

// Whether this box of the plan is near the other, and so is each box on some way down from it.
spec fn is_near_below(
  levels: [List<Bounds>],
  level: Int,
  index: Int,
  box: Bounds,
  reach: Int,
) -> Bool {
  decreases level

  if not (0 <= level < levels.size and 0 <= index < levels[level].size) { return false }
  if levels[level][index].squared_gap(box) > (reach + slack) * (reach + slack) { return false }
  level == 0
    or is_near_below(levels, level - 1, 2 * index, box, reach)
    or is_near_below(levels, level - 1, 2 * index + 1, box, reach)
}

proof fn top_is_near(levels: [List<Bounds>], level: Int, index: Int, box: Bounds, reach: Int) {
  require are_nested(levels), levels[levels.size - 1].size == 1
  require is_near_below(levels, level, index, box, reach)
  decreases levels.size - level

  claim is_near_below(levels, levels.size - 1, 0, box, reach)

  if level + 1 < levels.size { top_is_near(levels, level + 1, index / 2, box, reach) }
}

proof fn flagged_box_is_near(plan: Plan, box: Bounds, well: Segment, radius: Length, reach: Size) {
  claim if box.holds(well.bounds(radius)) and plan.reaches(well, reach + radius) {
    is_near_below(plan.levels, plan.levels.size - 1, 0, box, reach)
  }

  prove every n in 0..plan.bore.stations.size - 1 {
    every index in 0..plan.levels[0].size {
      planned = segment_at(plan.bore.stations, n)
      if box.holds(well.bounds(radius))
          and plan.levels[0][index].holds(planned.bounds(0))
          and approach.between(planned, well).millimetres() <= reach + radius {
        is_near_below(plan.levels, plan.levels.size - 1, 0, box, reach)
      }
    }
  } by {
    boxes_are_near(
      plan.levels[0][index],
      segment_at(plan.bore.stations, n),
      box,
      well,
      radius,
      reach,
    )
    top_is_near(plan.levels, 0, index, box, reach)
  }
}

proof fn boxes_are_near(
  plan_box: Bounds,
  planned: Segment,
  box: Bounds,
  well: Segment,
  radius: Length,
  reach: Size,
) {
  require plan_box.holds(planned.bounds(0)), box.holds(well.bounds(radius))
  require approach.between(planned, well).millimetres() <= reach + radius

  claim plan_box.squared_gap(box) <= (reach + slack) * (reach + slack)

  geometry.outer_box_is_no_farther(plan_box, planned.bounds(0), well.bounds(0))
  geometry.radius_brings_a_box_nearer(
    well.bounds(0),
    well.bounds(radius),
    radius,
    plan_box,
    reach + slack,
  )
  geometry.outer_box_is_no_farther(box, well.bounds(radius), plan_box)
}
