// Reads version 1 of the packed file, which is no longer written. Between its signature and its
// checksum, it has:
//
//   tree        a leaf for each run, whose box includes its well's radius (tree.stet)
//   records     the runs, in the order of the leaves (old_runs.stet, old_records.stet)
//   records     the surveyed wells: the radius as a count, and then the name
//   records     the unsurveyed wells: a count of 0 for no location, or of 1 and then a signed east
//               and north, and then the name

import ./bores { Location, Station, Unsurveyed }
import ./fields { Damaged, Fields }
import ./geometry { Coordinate, Length }
import ./old_records { Records }
import ./old_runs
import ./source { Region }

// All that follows the tree.
pub type OldWells {
  pub readonly runs: Records,
  pub readonly surveyed: Records,
  pub readonly unsurveyed: Records,
}

pub fn read(edit input: Region) -> OldWells {
  OldWells {
    runs: old_records.read(edit input),
    surveyed: old_records.read(edit input),
    unsurveyed: old_records.read(edit input),
  }
}

pub fn OldWells.read_run(self, leaf: Size, edit stations: List<Station>) -> (Text, Length) {
  record = @surveyed.get(old_runs.read(@runs.get(leaf), edit stations))
  var input = Fields { rest: record }
  radius = Length.of(input.count()) else fail Damaged {}
  (input.rest.utf8() else fail Damaged {}, radius)
}

pub fn OldWells.unsurveyed_wells(self) -> List<Unsurveyed> {
  claim if succeeds { result.size == @unsurveyed.count }

  @unsurveyed.map(record => {
    var input = Fields { rest: record }
    location = read_location(edit input)
    Unsurveyed { name: input.rest.utf8() else fail Damaged {}, location }
  })
}

fn read_location(edit input: Fields) -> Location? {
  match input.count() {
    0 => none
    1 => Location {
      east: Coordinate.of(input.signed()) else fail Damaged {},
      north: Coordinate.of(input.signed()) else fail Damaged {},
    }
    else => fail Damaged {}
  }
}
