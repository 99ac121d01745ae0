import random
import ./bores { Bore, Well, Wells }
import ./builder
import ./old_runs
import ./old_writer
import ./samples

// Puts each well together again from its runs, which are in order of depth if its stations are.
fn unpack_all(file: [u8]) -> Wells {
  stored = Source.loaded(file.list())
  packed = open(stored)
  var pieces = List<(Text, Length, List<Station>)>()
  for leaf in packed.tree.find(_ => true) {
    var stations = List<Station>()
    (name, radius) = packed.read_run(leaf, edit stations)
    pieces.push((name, radius, stations))
  }

  pieces.sort_by(((name, _, run)) => (name[..], run[0].depth))
  var surveyed = List<Well>()
  for (name, radius, run) in pieces {
    if edit surveyed.last() is some(well) and well.name == name {
      expect well.bore.radius == radius and well.bore.stations.last() == run[0]
      well.bore.stations.extend(run[1..])
    } else {
      surveyed.push(Well { name, bore: Bore { radius, stations: run } })
    }
  }

  expect packed.surveyed_count == surveyed.size
  Wells { surveyed, unsurveyed: samples.wells_of(packed.unsurveyed_wells()) }
}

fn check(wells: Wells) {
  expect unpack_all(each(builder.encode(wells), old_writer.encode(wells))) == Wells {
    surveyed: wells.surveyed.sorted_by(well => copy well.name),
    unsurveyed: wells.unsurveyed.sorted_by(well => (well.location is none, copy well.name)),
  }
}

fn sample(count: Size) -> Wells {
  var rng = random.new(count)
  samples.crooked_wells(edit rng, 100_000, count)
}

test "every well comes back out of the file, with every segment" {
  wells = sample(each(0, 1, 2, 30, 100))
  check(wells)
}

test "a well that ends at or just past the end of a run" {
  var rng = random.new(1)
  count = each(1, 2) * each(runs.max_segments, old_runs.max_segments)
  bore = samples.crooked_bore(edit rng, 100_000, count + each(0, 1, 2))
  wells = Wells { surveyed: [Well { name: "A", bore }], unsurveyed: [] }
  check(wells)
}
