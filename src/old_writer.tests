// Writes version 1 of the packed file, as the program used to.

import crc
import ./bores { Location, Station, Well, Wells, bounds_of }
import ./fields { put_count, put_signed }
import ./geometry { Bounds }
import ./tree

const signature = "OLDBORE\u{1}"

pub const max_segments = 16

type Leaf { well: Size, run: List<Station>, bounds: Bounds }

pub fn encode(wells: Wells) -> List<u8> {
  var leaves = cut_into_runs(wells.surveyed)
  tree.arrange(edit leaves, leaf => leaf.bounds)

  var output = copy signature.bytes
  tree.put(edit output, leaves, leaf => leaf.bounds)
  put_records(edit output, leaves, (edit bytes, leaf) => put_run(edit bytes, leaf.well, leaf.run))
  put_records(edit output, wells.surveyed, (edit bytes, well) => {
    put_count(edit bytes, well.bore.radius)
    bytes.extend(well.name)
  })

  put_records(edit output, wells.unsurveyed, (edit bytes, well) => {
    put_location(edit bytes, well.location)
    bytes.extend(well.name)
  })

  output.put_le32(crc.crc32c(0, output))
  output
}

fn put_location(edit output: List<u8>, location: Location?) {
  known = location else return put_count(edit output, 0)
  put_count(edit output, 1)
  put_signed(edit output, known.east)
  put_signed(edit output, known.north)
}

// Neighboring runs share a station, so that no segment falls between them.
fn cut_into_runs(wells: [Well]) -> List<Leaf> {
  var leaves = List<Leaf>()
  for number, well in wells {
    stations = well.bore.stations
    for first in 0..stations.size - 1 by max_segments {
      run = stations[first..].first_items(max_segments + 1)
      leaves.push(Leaf { well: number, run, bounds: bounds_of(run, well.bore.radius) })
    }
  }

  leaves
}

pub fn put_run(edit output: List<u8>, well: Size, stations: [Station]) {
  put_count(edit output, well)
  var last = [0; 4], before_last = last
  for index, station in stations {
    numbers = [Int(station.depth), station.point.east, station.point.north, station.point.elevation]
    for k in 0..4 {
      put_signed(edit output, numbers[k] - (2 * last[k] - before_last[k]))
    }

    before_last = if index == 0 { numbers } else { last }
    last = numbers
  }
}

pub inline fn put_records<T>(edit output: List<u8>, items: [T], put_item: fn(edit List<u8>, T)) {
  var ends = List<u8>(), bytes = List<u8>()
  for item in items {
    put_item(edit bytes, item)
    ends.put_le64(u64(bytes.size))
  }

  put_count(edit output, items.size)
  put_count(edit output, bytes.size)
  output.extend(ends)
  output.extend(bytes)
}
