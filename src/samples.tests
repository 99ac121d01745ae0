// Made-up wells, for the tests of several modules.

import random
import ./bores { Bore, Location, Station, Unsurveyed, Well, Wells }
import ./geometry { Point }
import ./roster { Roster }

// A path that wanders down from somewhere in a square that's `width` across, on a real map grid.
// It takes steps of about a tenth of that, and may turn level or climb.
pub fn crooked_bore(edit rng: random.Rng, width: Int, station_count: Int) -> Bore {
  step = width / 10
  var east = 500_000_000 + rng.below(width), north = 6_200_000_000 + rng.below(width)
  var elevation = 0, to_east = 0, to_north = 0, to_up = -step
  var stations = List<Station>()
  for index in 0..station_count {
    stations.push(Station { depth: index * step, point: Point { east, north, elevation } })
    to_east += rng.between(-step / 4, step / 4)
    to_north += rng.between(-step / 4, step / 4)
    to_up += rng.between(-step / 4, step / 4)
    (east, north, elevation) = (east + to_east, north + to_north, elevation + to_up)
  }

  Bore { radius: rng.below(step), stations }
}

// The wells have from 2 to 50 stations, so they take from one run to four.
pub fn crooked_wells(edit rng: random.Rng, width: Int, count: Size) -> Wells {
  surveyed = List.filled_by(count, number => {
    station_count = rng.between(2, 50)
    Well { name: "Well {number}", bore: crooked_bore(edit rng, width, station_count) }
  })

  located = Unsurveyed { name: "Añil", location: Location { east: -5, north: 6_200_000_000 } }
  Wells { surveyed, unsurveyed: [Unsurveyed { name: "Lost" }, located] }
}

pub fn wells_of(all: Roster) -> List<Unsurveyed> {
  List.filled_by(all.count(), well => Unsurveyed {
    name: all.name(well),
    location: if well < all.located_count() { all.location(well) } else { none },
  })
}
