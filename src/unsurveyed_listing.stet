// Puts the unsurveyed wells in order for the report.

import sorted/numbers
import ./footprint { Footprint }
import ./roster { Roster }

// An unsurveyed well, by its number in the roster, and how far its location is from the plan on a
// map. That isn't a clearance, since the well may go anywhere from there.
pub data ListedWell { well: Size, map_distance: Size? }

// No distance on the map has more than 42 bits, which leaves this many for a well's number.
pub const key_bits = 22

// The wells nearest first and then by name, with those that have no location last.
//
// A key is a located well's distance and then its number, so that a fast sort of plain numbers puts
// them in order. If the numbers are too wide for that, `located` has the wells in place of `keys`.
pub type Listing { pub readonly count: Size, keys: List<u64>, located: List<ListedWell> }
  // Each well's number is at some place in the list.
  claim every well in 0..@count {
    any place in 0..@count { well_at(@keys, @located, place) == well }
  }
  claim every place in 0..@count { well_at(@keys, @located, place) < @count }

spec fn well_at(keys: [u64], located: [ListedWell], place: Size) -> Int {
  if place < keys.size { return Int(keys[place] % (1 << key_bits)) }
  if place < located.size { located[place].well } else { place }
}

// Tests pass fewer `bits`, to reach the way that's otherwise only for millions of wells.
pub simd fn Listing.new(wells: Roster, take footprint: Footprint, bits: Int = key_bits) -> Listing {
  require 0 <= bits <= key_bits

  // No unsurveyed well is left out, however far away it starts.
  claim if succeeds { result.count == wells.count() }
  claim if succeeds {
    every well in 0..wells.count() {
      any place in 0..result.count { result.get(place).well == well }
    }
  }

  count = wells.located_count()
  if count > 1 << bits {
    var located = List.filled_by(count, well => ListedWell { well, map_distance: none })
    measure_wells(edit located, wells, edit footprint)
    spec unsorted = located
    located.sort_by(listed => listed.map_distance else 0)
    prove every well in 0..wells.count() {
      any place in 0..wells.count() { well_at([], located, place) == well }
    } by {
      prove if well < count {
        located.has(unsorted[well])
      } else {
        well_at([], located, well) == well
      }
    }

    return Listing { count: wells.count(), keys: [], located }
  }

  var keys = List.filled_by(count, well => u64(well))
  measure_keys(edit keys, wells, edit footprint)
  spec unsorted = keys
  numbers.sort_u64s(edit keys)
  prove every well in 0..wells.count() {
    any place in 0..wells.count() { well_at(keys, [], place) == well }
  } by {
    prove if well < count { keys.has(unsorted[well]) } else { well_at(keys, [], well) == well }
  }

  Listing { count: wells.count(), keys, located: [] }
}

// Each of these two fills in the distances, and leaves each well's number where it is.
inline fn measure_wells(edit located: [ListedWell], wells: Roster, edit footprint: Footprint) {
  claim every k in 0..located.size { located[k].well == (old located)[k].well }

  footprint.measure_each(
    located.size,
    well => wells.location(well),
    (well, distance) => { located[well].map_distance = distance },
  )
}

inline fn measure_keys(edit keys: [u64], wells: Roster, edit footprint: Footprint) {
  proved require keys.size <= 1 << key_bits, every k in 0..keys.size { keys[k] == k }
  claim every k in 0..keys.size { keys[k] % (1 << key_bits) == k }

  footprint.measure_each(
    keys.size,
    well => wells.location(well),
    (well, distance) => { keys[well] = (u64(distance) << key_bits) + u64(well) },
  )
}

pub spec fn Listing.well_at(self, place: Size) -> Int { well_at(@keys, @located, place) }

pub inline fn Listing.get(self, place: Size) -> ListedWell {
  require place < @count

  claim result.well == @well_at(place)

  key = @keys.get(place) else {
    return @located.get(place) else ListedWell { well: place, map_distance: none }
  }

  ListedWell { well: Int(key % (1 << key_bits)), map_distance: Int(key >> key_bits) }
}
