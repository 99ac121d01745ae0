// Why the chords rule out no pair of segments that could be the closest.

part of plan

spec fn are_shallowest(depths: [Length], stations: [Station], from: Int) -> Bool {
  depths.size == stations.size and every n in max(from, 0)..stations.size {
    every below in n..stations.size { depths[n] <= stations[below].depth }
  }
}

// Whether the closest approach is as it was, or is a better one that some pair of segments gives.
pub spec fn has_improved(
  plan: Plan,
  stations: [Station],
  closest: Closest,
  before: Closest,
) -> Bool {
  closest == before
    or (closest.approach is some(best)
      and not before.beats(best)
      and any n in 0..stations.size - 1 {
        plan.gives(Segment { top: stations[n], bottom: stations[n + 1] }, best)
      })
}

spec fn Comparison.has_stretches(self, plan: Stretch, well: Stretch) -> Bool {
  origin = @plan.bore.stations[0].point
  @stations.size <= 1 << 48
    and @plan.chords.describe(@plan.bore.stations, origin, plan)
    and @chords.describe(@stations, origin, well)
}

// Whether segment i of the plan and segment j of the well come this close.
spec fn Comparison.gives(self, i: Int, j: Int, found: Approach) -> Bool {
  if not (0 <= i < @plan.bore.stations.size - 1 and 0 <= j < @stations.size - 1) { return false }
  planned = segment_at(@plan.bore.stations, i)
  well = Segment { top: @stations[j], bottom: @stations[j + 1] }
  approach.between(planned, well) returns _ and approach.between(planned, well) == found
}

spec fn Comparison.has_approach(self, pair: Pair, found: Approach) -> Bool {
  any i in pair.plan.first..pair.plan.last {
    any j in pair.well.first..pair.well.last { @gives(i, j, found) }
  }
}

spec fn Comparison.is_bounded(self, pair: Pair) -> Bool {
  @has_stretches(pair.plan, pair.well) and every found: Approach {
    if @has_approach(pair, found) { pair.at_least < F64(found.micrometres + 1) }
  }
}

spec fn Comparison.is_settled(self, pair: Pair, closest: Closest) -> Bool {
  every found: Approach {
    if @has_approach(pair, found) { closest.beats(found) }
  }
}

spec fn are_halves(first: Pair, second: Pair, whole: Pair) -> Bool {
  (first.plan == whole.plan
      and second.plan == whole.plan
      and (first.well, second.well) == whole.well.halves())
    or (first.well == whole.well
      and second.well == whole.well
      and (first.plan, second.plan) == whole.plan.halves())
}

proof fn stretches_are_sound(comparison: Comparison, plan: Stretch, well: Stretch) {
  require comparison.has_stretches(plan, well)

  claim plan.first < plan.last < comparison.plan.bore.stations.size
    and well.first < well.last < comparison.stations.size
  claim 0.0 <= comparison.plan.chords.sag(plan) <= 1e30
    and 0.0 <= comparison.chords.sag(well) <= 1e30
  claim 0.0 <= comparison.plan.chords.extent <= 2e12 and 0.0 <= comparison.chords.extent <= 2e12
  claim if not plan.is_segment() {
    comparison.has_stretches(plan.halves().0, well)
      and comparison.has_stretches(plan.halves().1, well)
  }

  claim if not well.is_segment() {
    comparison.has_stretches(plan, well.halves().0)
      and comparison.has_stretches(plan, well.halves().1)
  }

  planned = comparison.plan.bore.stations
  chords.stretch_is_sound(comparison.plan.chords, planned, planned[0].point, plan)
  chords.stretch_is_sound(comparison.chords, comparison.stations, planned[0].point, well)
}

proof fn distant_pair_is_settled(comparison: Comparison, pair: Pair, closest: Closest, limit: Int) {
  require comparison.is_bounded(pair), closest.is_sound(), pair.at_least >= F64(limit)
  require pair.plan.first < comparison.plan.shallowest.size
  require limit == closest.limit(comparison.plan.shallowest[pair.plan.first])

  claim comparison.is_settled(pair, closest)

  prove every found: Approach {
    if comparison.has_approach(pair, found) {
      found.micrometres >= limit and found.plan_depth >= comparison.plan.shallowest[pair.plan.first]
    }
  } by {
    floats_keep_order(limit, found.micrometres + 1, pair.at_least)
  }
}

proof fn floats_keep_order(lower: Int, higher: Int, between: F64) {
  require 0 <= lower <= 1 << 52, 0 <= higher <= 1 << 52, F64(lower) <= between < F64(higher)

  claim lower < higher
}

spec fn Comparison.at_least(self, plan: Stretch, well: Stretch) -> F64 {
  least_micrometres(
    @plan.chords.chord(plan).gap(@chords.chord(well)),
    @plan.chords.sag(plan),
    @chords.sag(well),
    @error,
  )
}

spec fn least_micrometres(gap: F64, plan_sag: F64, well_sag: F64, error: F64) -> F64 {
  1000.0 * larger(0.0, gap - plan_sag - well_sag - error) + 0.5
}

proof fn pair_is_bounded(comparison: Comparison, pair: Pair) {
  require comparison.has_stretches(pair.plan, pair.well)
  require identical(pair.at_least, comparison.at_least(pair.plan, pair.well))

  claim comparison.is_bounded(pair)

  prove every i in pair.plan.first..pair.plan.last {
    every j in pair.well.first..pair.well.last {
      every found: Approach {
        if comparison.gives(i, j, found) { pair.at_least < F64(found.micrometres + 1) }
      }
    }
  } by {
    approach_is_bounded(comparison, pair.plan, pair.well, i, j, found)
  }
}

// Everything is measured along the line that the chords' gap is.
proof fn approach_is_bounded(
  comparison: Comparison,
  plan: Stretch,
  well: Stretch,
  i: Int,
  j: Int,
  found: Approach,
) {
  require comparison.has_stretches(plan, well), comparison.gives(i, j, found)
  require plan.first <= i < plan.last, well.first <= j < well.last

  claim comparison.at_least(plan, well) < F64(found.micrometres + 1)

  (planned, stations) = (comparison.plan.bore.stations, comparison.stations)
  (ours, theirs) = (comparison.plan.chords, comparison.chords)
  (origin, extent) = (planned[0].point, ours.extent + theirs.extent + 1.0)
  stretches_are_sound(comparison, plan, well)
  extents_add(ours.extent, theirs.extent)
  chords.chord_joins_ends(ours, planned, origin, plan, extent)
  chords.chord_joins_ends(theirs, stations, origin, well, extent)
  (a, b) = (
    vectors.Vector.between(origin, planned[plan.first].point),
    vectors.Vector.between(origin, planned[plan.last].point),
  )
  (c, d) = (
    vectors.Vector.between(origin, stations[well.first].point),
    vectors.Vector.between(origin, stations[well.last].point),
  )
  chords.gap_is_separation(a, b, c, d, extent)
  gap = ours.chord(plan).gap(theirs.chord(well))
  if not (gap > 0.0) {
    no_gap_is_bounded(gap, ours.sag(plan), theirs.sag(well), extent, found.micrometres)
    return
  }

  view = View { origin, direction: ours.chord(plan).direction_to(theirs.chord(well)), extent }
  chords.station_is_within_sag(ours, planned, view, plan, i)
  chords.station_is_within_sag(ours, planned, view, plan, i + 1)
  chords.station_is_within_sag(theirs, stations, view, well, j)
  chords.station_is_within_sag(theirs, stations, view, well, j + 1)
  (upper, lower) = (segment_at(planned, i), Segment { top: stations[j], bottom: stations[j + 1] })
  prove approach.is_view_of(view, upper, lower)
  approach.steps_are_separation(view, upper, lower)
  vectors.height_is_under(view.direction, a, extent)
  vectors.height_is_under(view.direction, b, extent)
  vectors.height_is_under(view.direction, c, extent)
  vectors.height_is_under(view.direction, d, extent)
  vectors.step_is_difference(view, upper.top.point, upper.bottom.point)
  vectors.step_is_difference(view, lower.top.point, lower.bottom.point)
  margin_is_enough(
    gap,
    ours.sag(plan),
    theirs.sag(well),
    larger(view.direction.dot(a), view.direction.dot(b)),
    smaller(view.direction.dot(c), view.direction.dot(d)),
    larger(view.height(upper.top.point), view.height(upper.bottom.point)),
    smaller(view.height(lower.top.point), view.height(lower.bottom.point)),
    extent,
    found.micrometres,
  )
}

proof fn extents_add(ours: F64, theirs: F64) {
  require 0.0 <= ours <= 2e12, 0.0 <= theirs <= 2e12

  spec extent = ours + theirs + 1.0
  claim 1.0 <= extent <= 5e12 and ours <= extent and theirs <= extent
}

proof fn no_gap_is_bounded(gap: F64, plan_sag: F64, well_sag: F64, extent: F64, micrometres: Size) {
  require gap == 0.0, 0.0 <= plan_sag <= 1e30, 0.0 <= well_sag <= 1e30, 1.0 <= extent <= 5e12

  claim least_micrometres(gap, plan_sag, well_sag, tolerance * extent) < F64(micrometres + 1)
}

// The floats lose at most 2e-13 of the extent in a gap and 4e-13 in an approach, so `tolerance`
// covers both. The first two heights are those of the chords, and the others those of the segments.
proof fn margin_is_enough(
  gap: F64,
  plan_sag: F64,
  well_sag: F64,
  plan_chord: F64,
  well_chord: F64,
  plan: F64,
  well: F64,
  extent: F64,
  micrometres: Size,
) {
  require 1.0 <= extent <= 5e12,
    0.0 <= gap <= 30.0 * extent,
    0.0 <= plan_sag <= 1e30,
    0.0 <= well_sag <= 1e30
  require plan_chord.abs() <= 3.1 * extent,
    well_chord.abs() <= 3.1 * extent,
    plan.abs() <= 3.1 * extent,
    well.abs() <= 3.1 * extent
  require gap - 2e-13 * extent <= well_chord - plan_chord
  require plan <= plan_chord + plan_sag, well_chord - well_sag <= well
  require micrometres <= 4_000_000_000_000_000,
    1000.0 * (well - plan - 4e-13 * extent) <= F64(micrometres) + 0.5

  claim least_micrometres(gap, plan_sag, well_sag, tolerance * extent) < F64(micrometres + 1)

  millimetres = gap - plan_sag - well_sag - tolerance * extent
  if millimetres > 0.0 {
    prove plan_sag <= 30.0 * extent, well_sag <= 31.0 * extent
    prove millimetres <= well - plan - 7e-13 * extent
    prove F64(micrometres) <= 7000.0 * extent or 1000.0 * millimetres + 0.5 < F64(micrometres)
  }
}
