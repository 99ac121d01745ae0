// The packed file:
//
//   8 bytes     "OLDBORE", and then the format's version, which is 2
//   runs        each is its size as a count, and then a stretch of a surveyed well (runs.stet)
//   tree        a leaf for each run, whose box includes its well's radius (tree.stet)
//   column      where in the file each leaf's run starts (columns.stet)
//   count       how many surveyed wells there are
//   roster      the unsurveyed wells (roster.stet)
//   8 bytes     where the tree starts, lowest byte first
//   4 bytes     the CRC-32C of all the above, lowest byte first
//
// A count is a LEB128 varint, and a signed number is a zigzag one. Lengths are in millimetres.
// builder.stet writes the file, and old_format.stet describes version 1, which can still be read.

import ./bores { Station }
import ./columns { Column }
import ./fields { Damaged, Fields }
import ./geometry { Length }
import ./old_format { OldWells }
import ./roster { Roster }
import ./runs
import ./source { Region, Source }
import ./tree { Tree }

pub const signature = "OLDBORE\u{2}"
const old_signature = "OLDBORE\u{1}"
const checksum_size = 4
const offset_size = 8

// One read of this many bytes gets most runs whole.
const usual_run_size = 1000

// The file is of some other kind, or of another version of this format.
pub data Unrecognized {}

// A file whose parts stay on the disk until they're asked for. Nothing that's read from it can be
// trusted until the CRC-32C of `body` has been found to be `checksum`.
pub type Packed {
  pub readonly body: Region,
  pub readonly checksum: u32,
  pub readonly tree: Tree,
  pub readonly surveyed_count: Size,
  wells: StoredWells,
}

type StoredWells = current(starts: Column, unsurveyed: Region) | version_1(OldWells)

pub fn open(source: Source) -> Packed {
  claim never panics

  file = source.whole()
  start = file.part(0, min(file.size, signature.size)).bytes()
  if start != signature.bytes and start != old_signature.bytes { fail Unrecognized {} }
  body = file.part(0, file.size - checksum_size)
  checksum = file.part(body.size, file.size).bytes().load_le32(0)
  if start == old_signature.bytes { return open_version_1(body, checksum) }

  end = body.size - offset_size
  var input = body.part(body.part(end, body.size).bytes().le_i64(0) else fail Damaged {}, end)
  boxes = tree.read(edit input)
  starts = columns.read(edit input)
  surveyed_count = input.count()
  if starts.count != boxes.leaf_count { fail Damaged {} }
  Packed { body, checksum, tree: boxes, surveyed_count, wells: :current(starts, input) }
}

fn open_version_1(body: Region, checksum: u32) -> Packed {
  var input = body.part(old_signature.size, body.size)
  boxes = tree.read(edit input)
  wells = old_format.read(edit input)
  if input.size > 0 or wells.runs.count != boxes.leaf_count { fail Damaged {} }
  surveyed_count = wells.surveyed.count
  Packed { body, checksum, tree: boxes, surveyed_count, wells: :version_1(wells) }
}

// Puts a leaf's run in `stations`, and returns its well's name and radius.
pub fn Packed.read_run(self, leaf: Size, edit stations: List<Station>) -> (Text, Length) {
  claim never panics
  claim if succeeds { stations.size >= 2 }

  match @wells {
    :current(starts, _) => read_sized_run(@body.part(starts.get(leaf), @body.size), edit stations)
    :version_1(wells) => wells.read_run(leaf, edit stations)
  }
}

fn read_sized_run(rest: Region, edit stations: List<Station>) -> (Text, Length) {
  bytes = rest.part(0, min(rest.size, usual_run_size)).bytes()
  var input = Fields { rest: bytes }
  size = input.count()
  if size <= input.rest.size { return runs.read(input.rest[..size], edit stations) }
  start = bytes.size - input.rest.size
  runs.read(rest.part(start, start + size).bytes(), edit stations)
}

pub fn Packed.unsurveyed_wells(self) -> Roster {
  claim never panics

  match @wells {
    :current(_, unsurveyed) => roster.read(unsurveyed)
    :version_1(wells) => roster.of(wells.unsurveyed_wells())
  }
}
