// The packed file:
//
//   8 bytes     "OLDBORE", and then the format's version, which is 2
//   runs        each is its size as a count, and then a stretch of a surveyed well (runs.stet)
//   tree        a leaf for each run, whose box includes its well's radius (tree.stet)
//   column      where in the file each leaf's run starts (columns.stet)
//   count       how many surveyed wells there are
//   roster      the unsurveyed wells (roster.stet)
//   8 bytes     where the tree starts, lowest byte first
//   4 bytes     the CRC-32C of all the above, lowest byte first
//
// A count is a LEB128 varint, and a signed number is a zigzag one. Lengths are in millimetres.
// builder.stet writes the file, and old_format.stet describes version 1, which can still be read.

import ./bores { Station, WellSegment }
import ./columns { Column, after_column, numbers_at }
import ./fields { Damaged, Fields, after_number, count_at, sized_at }
import ./geometry { Bounds, Length }
import ./old_format { OldWells }
import ./roster { Roster }
import ./run_format
import ./runs
import ./source { Region, Source }
import ./tree { Tree, after_tree }

// A packed file of any version begins with this.
pub const magic = "OLDBORE"

pub const signature = "OLDBORE\u{2}"
const old_signature = "OLDBORE\u{1}"
const checksum_size = 4
const offset_size = 8

// One read of this many bytes gets most runs whole.
const usual_run_size = 1000

// The file is of some other kind, or of another version of this format.
pub data Unrecognized {}

// What a file means, for claims. builder.stet is proved to write these parts, and this module to
// read them.
pub spec fn is_current(file: [u8]) -> Bool { file.starts_with(signature.bytes) }

pub spec fn tree_start(file: [u8]) -> Int {
  if not is_current(file) { return old_signature.size }
  at = file.size - checksum_size - offset_size
  if at >= 0 { Int.wrap(file.load_le64(at)) } else { 0 }
}

pub spec fn leaf_count(file: [u8]) -> Int { count_at(file, tree_start(file)) }

pub spec fn leaf_box(file: [u8], leaf: Int) -> Bounds? {
  tree.leaf_box(file, tree_start(file), leaf)
}

pub spec fn run_starts(file: [u8]) -> List<Int> {
  numbers_at(file, after_tree(file, tree_start(file)))
}

pub spec fn run_of(file: [u8], leaf: Int) -> [u8] {
  sized_at(file, run_starts(file).get(leaf) else -1)
}

pub spec fn has_segment(file: [u8], part: WellSegment) -> Bool {
  any leaf in 0..leaf_count(file) { run_format.has_segment(run_of(file, leaf), part) }
}

// Whether each leaf's box holds each segment of its run, with the well's radius around it.
pub spec fn has_true_boxes(file: [u8]) -> Bool {
  every leaf in 0..leaf_count(file) {
    every part: WellSegment {
      if run_format.has_segment(run_of(file, leaf), part) {
        leaf_box(file, leaf) is some(box) and box.holds(part.bounds())
      }
    }
  }
}

pub spec fn roster_start(file: [u8]) -> Int {
  after_number(file, after_column(file, after_tree(file, tree_start(file))))
}

pub spec fn unsurveyed_names(file: [u8]) -> List<List<u8>> {
  roster.names_at(file, roster_start(file))
}

// A file whose parts stay on the disk until they're asked for. Nothing that's read from it can be
// trusted until the CRC-32C of `body` has been found to be `checksum`.
pub type Packed {
  pub readonly body: Region,
  pub readonly checksum: u32,
  pub readonly tree: Tree,
  pub readonly surveyed_count: Size,
  wells: StoredWells,
}
  claim @body.start == 0 and identical(@tree.boxes.source, @body.source)
  claim if @wells is :current(starts, _) { starts.count == @tree.leaf_count }
  claim if @wells is :current(starts, unsurveyed) {
    identical(starts.bytes.source, @body.source) and identical(unsurveyed.source, @body.source)
  }

type StoredWells = current(starts: Column, unsurveyed: Region) | version_1(OldWells)

// Whether this is what opening these bytes gives.
pub spec fn Packed.is_opened_from(self, file: [u8]) -> Bool {
  opaque
  @body.size == file.size - checksum_size
    and @tree.leaf_count == leaf_count(file)
    and (every leaf in 0..@tree.leaf_count { @tree.leaf_box(file, leaf) == leaf_box(file, leaf) })
    and match @wells {
      :current(starts, unsurveyed) => is_current(file)
        and starts.heading() == columns.heading_at(file, after_tree(file, tree_start(file)))
        and unsurveyed.start == roster_start(file)
      :version_1(_) => not is_current(file)
    }
}

// Whether these are the bytes that it was opened from, and all that has been read agrees with them.
pub spec fn Packed.holds(self, file: [u8]) -> Bool { @is_opened_from(file) and @body.is_in(file) }

pub fn open(source: Source) -> Packed {
  claim never panics
  claim if succeeds { identical(result.body.source, source) }
  claim every file: List<u8> {
    if succeeds and source.holds(file) { result.is_opened_from(file) }
  }

  whole = source.whole()
  start = whole.part(0, min(whole.size, signature.size)).bytes()
  if start != signature.bytes and start != old_signature.bytes { fail Unrecognized {} }
  prove every file: List<u8> {
    if source.holds(file) { is_current(file) == (start == signature.bytes) }
  }

  body = whole.part(0, whole.size - checksum_size)
  checksum = whole.part(body.size, whole.size).bytes().load_le32(0)
  if start == old_signature.bytes { return open_version_1(body, checksum) }

  end = body.size - offset_size
  var input = body.part(body.part(end, body.size).bytes().le_i64(0) else fail Damaged {}, end)
  prove every file: List<u8> {
    if source.holds(file) { input.start == tree_start(file) }
  }

  boxes = tree.read(edit input)
  starts = columns.read(edit input)
  surveyed_count = input.count()
  if starts.count != boxes.leaf_count { fail Damaged {} }
  Packed { body, checksum, tree: boxes, surveyed_count, wells: :current(starts, input) }
}

fn open_version_1(body: Region, checksum: u32) -> Packed {
  proved require body.start == 0
  claim if succeeds { identical(result.body.source, body.source) }
  claim every file: List<u8> {
    if succeeds
        and body.is_in(file)
        and not is_current(file)
        and body.size == file.size - checksum_size {
      result.is_opened_from(file)
    }
  }

  var input = body.part(old_signature.size, body.size)
  boxes = tree.read(edit input)
  wells = old_format.read(edit input)
  if input.size > 0 or wells.runs.count != boxes.leaf_count { fail Damaged {} }
  surveyed_count = wells.surveyed.count
  Packed { body, checksum, tree: boxes, surveyed_count, wells: :version_1(wells) }
}

// Puts a leaf's run in `stations`, and returns its well's name and radius.
pub fn Packed.read_run(self, leaf: Size, edit stations: List<Station>) -> (Text, Length) {
  claim never panics
  claim if succeeds { stations.size >= 2 }
  claim every file: List<u8> {
    if succeeds and @holds(file) and is_current(file) {
      leaf < leaf_count(file)
        and run_format.is_run(run_of(file, leaf), result.0.bytes, result.1, stations)
    }
  }

  match @wells {
    :current(starts, _) => read_sized_run(@body.part(starts.get(leaf), @body.size), edit stations)
    :version_1(wells) => wells.read_run(leaf, edit stations)
  }
}

fn read_sized_run(rest: Region, edit stations: List<Station>) -> (Text, Length) {
  claim if succeeds { stations.size >= 2 }
  claim every file: List<u8> {
    if succeeds and rest.is_in(file) {
      run_format.is_run(sized_at(file, rest.start), result.0.bytes, result.1, stations)
    }
  }

  bytes = rest.part(0, min(rest.size, usual_run_size)).bytes()
  var input = Fields { rest: bytes }
  size = input.count()
  start = bytes.size - input.rest.size
  prove every file: List<u8> {
    if rest.is_in(file) {
      size == count_at(file, rest.start) and rest.start + start == after_number(file, rest.start)
    }
  } by {
    fields.number_is_copied(bytes, 0, file, rest.start)
  }

  if size <= input.rest.size { return runs.read(input.rest[..size], edit stations) }

  runs.read(rest.part(start, start + size).bytes(), edit stations)
}

pub fn Packed.unsurveyed_wells(self) -> Roster {
  claim never panics

  // It returns each well that the file holds, by name. For version 1, it returns as many.
  claim every file: List<u8> {
    if succeeds and @holds(file) and is_current(file) {
      result.all_names() == unsurveyed_names(file)
    }
  }

  claim if succeeds and @wells is :version_1(wells) { result.count() == wells.unsurveyed.count }

  match @wells {
    :current(_, unsurveyed) => roster.read(unsurveyed)
    :version_1(wells) => roster.of(wells.unsurveyed_wells())
  }
}
