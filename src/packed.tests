import random
import ./bores { Bore, Well, Wells }
import ./old_writer
import ./samples

fn check(wells: Wells) {
  expect samples.unpack_all(each(samples.encode(wells), old_writer.encode(wells)))
    == samples.in_file_order(wells)
}

fn sample(count: Size) -> Wells {
  var rng = random.new(count)
  samples.crooked_wells(edit rng, 100_000, count)
}

test "every well comes back out of the file, with every segment" {
  wells = sample(each(0, 1, 2, 30, 100))
  check(wells)
}

test "a well that ends at or just past the end of a run" {
  var rng = random.new(1)
  count = each(1, 2) * each(runs.max_segments, old_writer.max_segments)
  bore = samples.crooked_bore(edit rng, 100_000, count + each(0, 1, 2))
  wells = Wells { surveyed: [Well { name: "A", bore }], unsurveyed: [] }
  check(wells)
}
