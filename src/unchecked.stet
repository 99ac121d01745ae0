// Puts the unsurveyed wells in order for the report.

import sorted/numbers
import ./footprint { Footprint }
import ./roster { Roster }

// An unsurveyed well, by its number in the roster, and how far its location is from the plan on a
// map. That isn't a clearance, since the well may go anywhere from there.
pub data Unchecked { well: Size, map_distance: Size? }

// No distance on the map has more than 42 bits, which leaves this many for a well's number.
pub const key_bits = 22

// The wells nearest first and then by name, with those that have no location last.
//
// A key is a located well's distance and then its number, so that a fast sort of plain numbers puts
// them in order. If the numbers are too wide for that, `located` has the wells in place of `keys`.
pub type Listing { pub readonly count: Size, keys: List<u64>, located: List<Unchecked> }

// Tests pass fewer `bits`, to reach the way that's otherwise only for millions of wells.
pub simd fn Listing.new(wells: Roster, take footprint: Footprint, bits: Int = key_bits) -> Listing {
  // No unsurveyed well is left out, however far away it starts.
  claim if succeeds { result.count == wells.count() }
  tested claim if succeeds {
    every well in 0..wells.count() {
      any place in 0..result.count { result.get(place).well == well }
    }
  }

  if wells.located_count() > 1 << bits {
    var located = List<Unchecked>()
    footprint.measure_each(
      wells.located_count(),
      well => wells.location(well),
      (well, distance) => { located.push(Unchecked { well, map_distance: distance }) },
    )

    located.sort_by(listed => listed.map_distance else 0)
    return Listing { count: wells.count(), keys: [], located }
  }

  var keys = List.filled(wells.located_count(), u64(0))
  footprint.measure_each(
    keys.size,
    well => wells.location(well),
    (well, distance) => { keys[well] = (u64(distance) << key_bits) + u64(well) },
  )

  numbers.sort_u64s(edit keys)
  Listing { count: wells.count(), keys, located: [] }
}

pub inline fn Listing.get(self, place: Size) -> Unchecked {
  require place < @count

  key = @keys.get(place) else {
    return @located.get(place) else Unchecked { well: place, map_distance: none }
  }

  Unchecked { well: Int(key % (1 << key_bits)), map_distance: Int(key >> key_bits) }
}
