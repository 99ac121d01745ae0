// The unsurveyed wells. Those with a location come first, and each kind is in order of name, so
// that a search can sort them by number alone:
//
//   column   the east of each located well (columns.stet)
//   column   its north
//   column   where each well's name ends
//   count    the size of the names, and then the names, end to end

part proofs/roster

import ./bores { Location, Unsurveyed }
import ./columns { Numbers, after_column, has_column, numbers_at }
import ./fields { Damaged, after_sized, has_number, is_copied, put_count, sized_at }
import ./geometry { Coordinate }
import ./source { Region, Source }

pub type Roster { east: Numbers, north: Numbers, ends: Numbers, pub readonly names: Text }
  claim @east.count == @north.count <= @ends.count

// The names in the roster that starts at `at`.
pub spec fn names_at(file: [u8], at: Int) -> List<List<u8>> {
  ends = ends_start(file, at)
  names_among(sized_at(file, after_column(file, ends)), numbers_at(file, ends))
}

// The names of a roster in memory, by their wells' numbers.
pub spec fn Roster.all_names(self) -> List<List<u8>> { names_among(@names.bytes, @ends.all()) }

// Whether these are as many as the wells, and include the name of each.
pub spec fn are_names_of(names: [List<u8>], wells: [Unsurveyed]) -> Bool {
  names.size == wells.size and every well in wells { names.has(well.name.bytes) }
}

pub fn put(edit output: List<u8>, take wells: List<Unsurveyed>) {
  spec at = old output.size
  claim output.starts_with(old output)
  claim has_roster(output, at) and after_roster(output, at) == output.size
  claim are_names_of(names_at(output, at), wells)

  wells.sort_by(well => (well.location is none, well.name[..]))
  locations = wells.filter_map(well => well.location)
  columns.put(edit output, locations, location => location.east)
  spec with_east = output
  columns.put(edit output, locations, location => location.north)
  spec with_north = output
  put_names(edit output, wells)
  proof columns.column_is_copied(with_east, at, output, 0)
  proof columns.column_is_copied(with_north, with_east.size, output, 0)
}

fn put_names(edit output: List<u8>, wells: [Unsurveyed]) {
  spec at = old output.size
  claim output.starts_with(old output) and has_column(output, at)
  claim has_number(output, after_column(output, at))
    and after_sized(output, after_column(output, at)) == output.size
  claim are_names_of(
    names_among(sized_at(output, after_column(output, at)), numbers_at(output, at)),
    wells,
  )

  var ends = List<Size>(), names = ""
  for done, well in wells {
    invariant ends.size == done and names.size == if done == 0 { 0 } else { ends[done - 1] }
    invariant every k in 0..done {
      start = if k == 0 { 0 } else { ends[k - 1] }
      start <= ends[k] <= names.size and names.bytes[start..ends[k]] == wells[k].name.bytes
    }

    names.add(well.name)
    ends.push(names.size)
  }

  columns.put(edit output, ends, end => end)
  spec with_ends = output
  put_count(edit output, names.size)
  spec with_size = output
  output.extend(names)
  proof columns.column_is_copied(with_ends, at, output, 0)
  proof fields.number_is_copied(with_size, with_ends.size, output, 0)
  prove sized_at(output, with_ends.size) == names.bytes
  prove every k, well in wells {
    names_among(names.bytes, numbers_at(output, at))[k] == well.name.bytes
  }
}

pub fn read(region: Region) -> Roster {
  claim every file: List<u8> {
    if succeeds and region.is_in(file) { result.all_names() == names_at(file, region.start) }
  }

  var input = region
  east = columns.read(edit input).load()
  north = columns.read(edit input).load()
  ends = columns.read(edit input).load()
  names = input.cut(input.count()).bytes().into_text() else fail Damaged {}
  if input.size > 0 or not (east.count == north.count <= ends.count) { fail Damaged {} }
  prove every file: List<u8> {
    if region.is_in(file) {
      ends.all() == numbers_at(file, ends_start(file, region.start))
        and names.bytes == sized_at(file, after_column(file, ends_start(file, region.start)))
    }
  }

  Roster { east, north, ends, names }
}

pub fn of(take wells: List<Unsurveyed>) -> Roster {
  claim if succeeds { are_names_of(result.all_names(), wells) }

  var bytes = List<u8>()
  put(edit bytes, wells)
  source = Source.loaded(bytes)
  read(source.whole())
}

pub fn Roster.count(self) -> Size { @ends.count }

pub fn Roster.located_count(self) -> Size { @east.count }

pub inline fn Roster.location(self, well: Size) -> Location {
  require well < @located_count()

  Location {
    east: Coordinate.of(@east.get(well)) else fail Damaged {},
    north: Coordinate.of(@north.get(well)) else fail Damaged {},
  }
}

// Returns where a well's name starts and ends in `names`.
pub inline fn Roster.name_range(self, well: Size) -> (Int, Int) {
  require well < @count()

  claim if succeeds { 0 <= result.0 <= result.1 <= @names.size }
  claim if succeeds { @names.bytes[result.0..result.1] == @all_names()[well] }

  (start, end) = (if well == 0 { 0 } else { @ends.get(well - 1) }, @ends.get(well))
  if not (0 <= start <= end <= @names.size) { fail Damaged {} }
  (start, end)
}

pub fn Roster.name(self, well: Size) -> Str {
  require well < @count()

  claim never panics
  claim if succeeds { result.bytes == @all_names()[well] }

  (start, end) = @name_range(well)
  @names.slice(start, end) else fail Damaged {}
}
