import random
import ./bores { Bore, Well, Wells, bounds_of }
import ./old_writer
import ./plain_surveys
import ./samples

fn check(wells: Wells) {
  expect samples.unpack_all(each(samples.encode(wells), old_writer.encode(wells)))
    == samples.in_file_order(wells)
}

test "every well comes back out of the file, with every segment" {
  wells = samples.field(each(0, 1, 2, 30, 100))
  check(wells)
}

test "a well that ends at or just past the end of a run" {
  var rng = random.new(1)
  count = each(1, 2) * each(runs.max_segments, old_writer.max_segments)
  bore = samples.crooked_bore(edit rng, 100_000, count + each(0, 1, 2))
  wells = Wells { surveyed: [Well { name: "A", bore }], unsurveyed: [] }
  check(wells)
}

// Each of these was packed by the release that brought in its version. They stand for the files
// that users have saved, so never pack them again. If a test of them fails, the format has changed,
// and needs a new version number.
const saved_wells: [u8] = embed "../test/saved/wells.csv"
const saved_version_1: [u8] = embed "../test/saved/version1.bores"
const saved_version_2: [u8] = embed "../test/saved/version2.bores"

test "a saved file still has the wells that were packed into it" {
  expect samples.unpack_all(each(saved_version_1, saved_version_2))
    == samples.in_file_order(plain_surveys.parse(saved_wells, allows_jumps: true))
}

test "a saved file's boxes still lead to each of its runs" {
  stored = Source.loaded(each(saved_version_1, saved_version_2).list())
  file = open(stored)
  var stations = List<Station>()
  for leaf in 0..file.tree.leaf_count {
    (_, radius) = file.read_run(leaf, edit stations)
    expect file.tree.find(box => box.holds(bounds_of(stations, radius))).has(leaf)
  }
}
