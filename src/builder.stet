// Writes the file that packed.stet describes, from start to end, so that only the leaves of its
// tree have to stay in memory.

import crc
import ./bores { Station, Unsurveyed, bounds_of }
import ./columns
import ./fields { put_count }
import ./geometry { Bounds, Length }
import ./packed
import ./roster
import ./run_writer { RunWriter }
import ./runs { max_segments }
import ./tree

// A run's box, and where the run starts.
data Leaf { bounds: Bounds, start: Size }

// Some runs, end to end, each after its size.
pub type Runs { bytes: List<u8> = [], leaves: List<Leaf> = [] }

pub fn Runs.new() -> Runs { Runs {} }

// Neighboring runs share a station, so that no segment falls between them.
pub fn Runs.add(edit self, edit writer: RunWriter, name: Str, radius: Length, stations: [Station]) {
  for first in 0..stations.size - 1 by max_segments {
    run = stations[first..].first_items(max_segments + 1)
    @leaves.push(Leaf { bounds: bounds_of(run, radius), start: @bytes.size })
    writer.put(edit @bytes, name, radius, run)
  }
}

// `unsaved` is the end of the file so far, and the `saved_size` bytes before it have the checksum
// `saved_sum`.
pub type Builder {
  unsaved: List<u8>,
  saved_size: Size = 0,
  saved_sum: u32 = 0,
  leaves: List<Leaf> = [],
}

pub fn Builder.new() -> Builder { Builder { unsaved: copy packed.signature.bytes } }

pub fn Builder.size(self) -> Size { @saved_size + @unsaved.size }

pub fn Builder.add(edit self, more: Runs) {
  for leaf in more.leaves { @leaves.push(Leaf { ..leaf, start: @size() + leaf.start }) }
  @unsaved.extend(more.bytes)
}

// Passes on as many whole pieces of the file as are ready, and forgets them.
pub fn Builder.save_pieces<E>(edit self, piece_size: Size, save: fn([u8]) fails E) {
  size = @unsaved.size / piece_size * piece_size
  if size == 0 { return }
  save(@unsaved[..size])
  (@saved_size, @saved_sum) = (@saved_size + size, crc.crc32c(@saved_sum, @unsaved[..size]))
  @unsaved.remove_range(0, size)
}

pub fn Builder.into_unsaved(take self) -> List<u8> { take @unsaved }

// Leaves the rest of the file in `unsaved`.
pub fn Builder.finish(edit self, surveyed_count: Size, take unsurveyed: List<Unsurveyed>) {
  runs_end = @size()
  tree.arrange(edit @leaves, leaf => leaf.bounds)
  tree.put(edit @unsaved, @leaves, leaf => leaf.bounds)
  columns.put(edit @unsaved, @leaves, leaf => leaf.start)
  put_count(edit @unsaved, surveyed_count)
  roster.put(edit @unsaved, unsurveyed)
  @unsaved.put_le_i64(runs_end)
  @unsaved.put_le32(crc.crc32c(@saved_sum, @unsaved))
}
