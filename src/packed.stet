// The packed file:
//
//   8 bytes     "OLDBORE", and then the format's version, which is 1
//   tree        a leaf for each run, whose box includes its well's radius (tree.stet)
//   records     the runs, in the order of the leaves (runs.stet, records.stet)
//   records     the surveyed wells: the radius as a count, and then the name
//   records     the unsurveyed wells: a count of 0 for no location, or of 1 and then a signed east
//               and north, and then the name
//   4 bytes     the CRC-32C of all the above, lowest byte first
//
// A count is a LEB128 varint, and a signed number is a zigzag one. Lengths are in millimetres.

import crc
import ./bores { Location, Station, Unsurveyed, Well, Wells, bounds_of }
import ./fields { Damaged, Fields, put_count, put_signed }
import ./geometry { Bounds, Coordinate, Length }
import ./records { Records }
import ./old_runs
import ./source { Region, Source }
import ./tree { Tree }

const signature = "OLDBORE\u{1}"
const checksum_size = 4

// The file is of some other kind, or of another version of this format.
pub data Unrecognized {}

type Leaf { well: Size, run: [Station], bounds: Bounds }

pub fn encode(wells: Wells) -> List<u8> {
  var leaves = cut_into_runs(wells.surveyed)
  tree.arrange(edit leaves, leaf => leaf.bounds)

  var output = copy signature.bytes
  tree.put(edit output, leaves.map(leaf => leaf.bounds))
  records.put(
    edit output,
    leaves,
    (edit bytes, leaf) => old_runs.put(edit bytes, leaf.well, leaf.run),
  )
  records.put(edit output, wells.surveyed, (edit bytes, well) => {
    put_count(edit bytes, well.bore.radius)
    bytes.extend(well.name)
  })

  records.put(edit output, wells.unsurveyed, (edit bytes, well) => {
    put_location(edit bytes, well.location)
    bytes.extend(well.name)
  })

  output.put_le32(crc.crc32c(0, output))
  output
}

fn put_location(edit output: List<u8>, location: Location?) {
  known = location else return put_count(edit output, 0)
  put_count(edit output, 1)
  put_signed(edit output, known.east)
  put_signed(edit output, known.north)
}

// Neighboring runs share a station, so that no segment falls between them.
fn cut_into_runs(wells: [Well]) -> List<Leaf> {
  var leaves = List<Leaf>()
  for number, well in wells {
    stations = well.bore.stations
    for first in 0..stations.size - 1 by old_runs.max_segments {
      run = stations[first..].first_items(old_runs.max_segments + 1)
      leaves.push(Leaf { well: number, run, bounds: bounds_of(run, well.bore.radius) })
    }
  }

  leaves
}

// A file whose parts stay on the disk until they're asked for. Nothing that's read from it can be
// trusted until the CRC-32C of `body` has been found to be `checksum`.
pub type Packed {
  pub readonly body: Region,
  pub readonly checksum: u32,
  pub readonly tree: Tree,
  runs: Records,
  surveyed: Records,
  unsurveyed: Records,
}

pub fn open(source: Source) -> Packed {
  claim never panics

  file = source.whole()
  if file.part(0, min(file.size, signature.size)).bytes() != signature.bytes {
    fail Unrecognized {}
  }

  body = file.part(0, file.size - checksum_size)
  var input = body.part(signature.size, body.size)
  packed = Packed {
    body,
    checksum: file.part(body.size, file.size).bytes().load_le32(0),
    tree: tree.read(edit input),
    runs: records.read(edit input),
    surveyed: records.read(edit input),
    unsurveyed: records.read(edit input),
  }

  if input.size > 0 or packed.runs.count != packed.tree.leaf_count { fail Damaged {} }
  packed
}

// Puts a leaf's run in `stations`, and returns the number of its well.
pub fn Packed.read_run(self, leaf: Size, edit stations: List<Station>) -> Size {
  old_runs.read(@runs.get(leaf), edit stations)
}

pub fn Packed.surveyed_count(self) -> Size { @surveyed.count }

// Returns a surveyed well's name and radius.
pub fn Packed.surveyed_well(self, number: Size) -> (Text, Length) {
  record = @surveyed.get(number)
  var input = Fields { rest: record }
  radius = Length.of(input.count()) else fail Damaged {}
  (input.rest.utf8() else fail Damaged {}, radius)
}

pub fn Packed.unsurveyed_wells(self) -> List<Unsurveyed> {
  claim if succeeds { result.size == @unsurveyed.count }

  @unsurveyed.map(record => {
    var input = Fields { rest: record }
    location = read_location(edit input)
    Unsurveyed { name: input.rest.utf8() else fail Damaged {}, location }
  })
}

fn read_location(edit input: Fields) -> Location? {
  match input.count() {
    0 => none
    1 => Location {
      east: Coordinate.of(input.signed()) else fail Damaged {},
      north: Coordinate.of(input.signed()) else fail Damaged {},
    }
    else => fail Damaged {}
  }
}
