// Writes version 1 of the packed file, as the program used to.

import crc
import ./bores { Location, Station, Well, Wells, bounds_of }
import ./fields { put_count, put_signed }
import ./geometry { Bounds }
import ./old_runs
import ./records
import ./tree

const signature = "OLDBORE\u{1}"

type Leaf { well: Size, run: List<Station>, bounds: Bounds }

pub fn encode(wells: Wells) -> List<u8> {
  var leaves = cut_into_runs(wells.surveyed)
  tree.arrange(edit leaves, leaf => leaf.bounds)

  var output = copy signature.bytes
  tree.put(edit output, leaves, leaf => leaf.bounds)
  records.put(
    edit output,
    leaves,
    (edit bytes, leaf) => old_runs.put(edit bytes, leaf.well, leaf.run),
  )
  records.put(edit output, wells.surveyed, (edit bytes, well) => {
    put_count(edit bytes, well.bore.radius)
    bytes.extend(well.name)
  })

  records.put(edit output, wells.unsurveyed, (edit bytes, well) => {
    put_location(edit bytes, well.location)
    bytes.extend(well.name)
  })

  output.put_le32(crc.crc32c(0, output))
  output
}

fn put_location(edit output: List<u8>, location: Location?) {
  known = location else return put_count(edit output, 0)
  put_count(edit output, 1)
  put_signed(edit output, known.east)
  put_signed(edit output, known.north)
}

// Neighboring runs share a station, so that no segment falls between them.
fn cut_into_runs(wells: [Well]) -> List<Leaf> {
  var leaves = List<Leaf>()
  for number, well in wells {
    stations = well.bore.stations
    for first in 0..stations.size - 1 by old_runs.max_segments {
      run = stations[first..].first_items(old_runs.max_segments + 1)
      leaves.push(Leaf { well: number, run, bounds: bounds_of(run, well.bore.radius) })
    }
  }

  leaves
}
