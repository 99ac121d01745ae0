// The unsurveyed wells. Those with a location come first, and each kind is in order of name, so
// that a search can sort them by number alone:
//
//   column   the east of each located well (columns.stet)
//   column   its north
//   column   where each well's name ends
//   count    the size of the names, and then the names, end to end

import ./bores { Location, Unsurveyed }
import ./columns { Numbers }
import ./fields { Damaged, put_count }
import ./geometry { Coordinate }
import ./source { Region, Source }

pub type Roster { east: Numbers, north: Numbers, ends: Numbers, pub readonly names: Text }
  claim @east.count == @north.count <= @ends.count

pub fn put(edit output: List<u8>, take wells: List<Unsurveyed>) {
  wells.sort_by(well => well.name[..])
  var locations = List<Location>(), ends = List<Size>(), names = ""
  for is_located in [true, false] {
    for well in wells {
      if (well.location is not none) != is_located { continue }
      if well.location is some(location) { locations.push(location) }
      names.add(well.name)
      ends.push(names.size)
    }
  }

  columns.put(edit output, locations, location => location.east)
  columns.put(edit output, locations, location => location.north)
  columns.put(edit output, ends, end => end)
  put_count(edit output, names.size)
  output.extend(names)
}

pub fn read(region: Region) -> Roster {
  var input = region
  east = columns.read(edit input).load()
  north = columns.read(edit input).load()
  ends = columns.read(edit input).load()
  names = input.cut(input.count()).bytes().into_text() else fail Damaged {}
  if input.size > 0 or not (east.count == north.count <= ends.count) { fail Damaged {} }
  Roster { east, north, ends, names }
}

pub fn of(take wells: List<Unsurveyed>) -> Roster {
  var bytes = List<u8>()
  put(edit bytes, wells)
  read(Source.loaded(bytes).whole())
}

// The name that the roster has for a well.
pub spec fn Roster.name_of(self, well: Int) -> [u8] { name_among(@names, @ends.all(), well) }

spec fn name_among(names: [u8], ends: [Int], well: Int) -> [u8] {
  if not (0 <= well < ends.size) { return [] }
  start = if well == 0 { 0 } else { ends[well - 1] }
  if 0 <= start <= ends[well] <= names.size { names[start..ends[well]] } else { [] }
}

pub fn Roster.count(self) -> Size { @ends.count }

pub fn Roster.located_count(self) -> Size { @east.count }

pub inline fn Roster.location(self, well: Size) -> Location {
  require well < @located_count()

  Location {
    east: Coordinate.of(@east.get(well)) else fail Damaged {},
    north: Coordinate.of(@north.get(well)) else fail Damaged {},
  }
}

// Returns where a well's name starts and ends in `names`.
pub inline fn Roster.name_range(self, well: Size) -> (Int, Int) {
  require well < @count()

  claim if succeeds { 0 <= result.0 <= result.1 <= @names.size }
  claim if succeeds { @names.bytes[result.0..result.1] == @name_of(well) }

  (start, end) = (if well == 0 { 0 } else { @ends.get(well - 1) }, @ends.get(well))
  if not (0 <= start <= end <= @names.size) { fail Damaged {} }
  (start, end)
}

pub fn Roster.name(self, well: Size) -> Str {
  require well < @count()

  claim never panics
  claim if succeeds { result.bytes == @name_of(well) }

  (start, end) = @name_range(well)
  @names.slice(start, end) else fail Damaged {}
}
