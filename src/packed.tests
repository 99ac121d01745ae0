import random
import ./bores { Bore }
import ./samples

// Puts each well together again from its runs, which are in order of depth if its stations are.
fn unpack_all(file: [u8]) -> Wells {
  stored = Source.loaded(file.list())
  packed = open(stored)
  var pieces = List<(Int, List<Station>)>()
  for leaf in packed.tree.find(_ => true) {
    var stations = List<Station>()
    well = packed.read_run(leaf, edit stations)
    pieces.push((well, stations))
  }

  pieces.sort_by(((_, run)) => run[0].depth)
  var surveyed = List<Well>()
  for number in 0..packed.surveyed_count() {
    var stations = List<Station>()
    for (well, run) in pieces {
      if well != number { continue }
      if stations.pop() is some(joint) { expect joint == run[0] }
      stations.extend(run)
    }

    (name, radius) = packed.surveyed_well(number)
    surveyed.push(Well { name, bore: Bore { radius, stations } })
  }

  Wells { surveyed, unsurveyed: packed.unsurveyed_wells() }
}

fn sample(count: Size) -> Wells {
  var rng = random.new(count)
  samples.crooked_wells(edit rng, 100_000, count)
}

test "every well comes back out of the file, with every segment" {
  wells = sample(each(0, 1, 2, 30, 100))
  expect unpack_all(encode(wells)) == wells
}

test "a well that ends at or just past the end of a run" {
  var rng = random.new(1)
  bore = samples.crooked_bore(edit rng, 100_000, each(1, 2) * old_runs.max_segments + each(0, 1, 2))
  wells = Wells { surveyed: [Well { name: "A", bore }], unsurveyed: [] }
  expect unpack_all(encode(wells)) == wells
}
