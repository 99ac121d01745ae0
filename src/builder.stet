// Writes the file that packed.stet describes, from start to end, so that only the leaves of its
// tree have to stay in memory.

part proofs/builder

import crc
import ./bores { Station, Unsurveyed, bounds_of }
import ./columns
import ./fields { after_number, put_count }
import ./geometry { Bounds, Length }
import ./packed
import ./roster
import ./run_writer { RunWriter }
import ./runs { max_segments }
import ./tree

// A run's box, and where the run starts.
data Leaf { bounds: Bounds, start: Size }

// Some runs, end to end, each after its size.
pub type Runs { bytes: List<u8> = [], leaves: List<Leaf> = [] }

pub fn Runs.new() -> Runs { Runs {} }

// Neighboring runs share a station, so that no segment falls between them.
pub fn Runs.add(edit self, edit writer: RunWriter, name: Str, radius: Length, stations: [Station]) {
  for first in 0..stations.size - 1 by max_segments {
    run = stations[first..].first_items(max_segments + 1)
    @leaves.push(Leaf { bounds: bounds_of(run, radius), start: @bytes.size })
    writer.put(edit @bytes, name, radius, run)
  }
}

// `unsaved` is the end of the file so far, and the `saved_size` bytes before it have the checksum
// `saved_sum`.
pub type Builder {
  unsaved: List<u8>,
  saved_size: Size = 0,
  saved_sum: u32 = 0,
  leaves: List<Leaf> = [],
  saved: ProofOnly<List<u8>> = proof_only([]),
}
  claim @saved.size == @saved_size and packed.is_current(@saved + @unsaved)

// The whole file so far.
pub spec fn Builder.file(self) -> List<u8> { @saved + @unsaved }

pub fn Builder.new() -> Builder { Builder { unsaved: copy packed.signature.bytes } }

pub fn Builder.size(self) -> Size { @saved_size + @unsaved.size }

pub fn Builder.add(edit self, more: Runs) {
  for leaf in more.leaves { @leaves.push(Leaf { ..leaf, start: @size() + leaf.start }) }
  @unsaved.extend(more.bytes)
}

// Passes on as many whole pieces of the file as are ready, and forgets them.
pub fn Builder.save_pieces<E>(edit self, piece_size: Size, save: fn([u8]) fails E) {
  claim @file() == (old self).file() and @leaves == old @leaves

  size = @unsaved.size / piece_size * piece_size
  if size == 0 { return }
  save(@unsaved[..size])
  (@saved_size, @saved_sum) = (@saved_size + size, crc.crc32c(@saved_sum, @unsaved[..size]))
  @saved = proof_only(@saved + @unsaved[..size])
  @unsaved.remove_range(0, size)
}

pub fn Builder.into_unsaved(take self) -> List<u8> { take @unsaved }

// Leaves the rest of the file in `unsaved`.
pub fn Builder.finish(edit self, surveyed_count: Size, take unsurveyed: List<Unsurveyed>) {
  claim @file().starts_with((old self).file())
  claim roster.are_names_of(packed.unsurveyed_names(@file()), unsurveyed)

  // The file has a leaf for each run and no others, and each has a box that holds its run's.
  claim is_permutation(@leaves, old @leaves) and has_leaves(@file(), @leaves)

  runs_end = @size()
  tree.arrange(edit @leaves, leaf => leaf.bounds)
  spec at = @unsaved.size
  put_index(edit @unsaved, @leaves, surveyed_count, unsurveyed)
  spec indexed = @unsaved
  @unsaved.put_le_i64(runs_end)
  @unsaved.put_le32(crc.crc32c(@saved_sum, @unsaved))
  prove packed.tree_start(@saved + @unsaved) == runs_end
  proof index_is_copied(indexed, at, @saved + @unsaved, @saved_size)
}

spec fn has_leaves(file: [u8], leaves: [Leaf]) -> Bool {
  packed.leaf_count(file) == leaves.size
    and packed.run_starts(file).size == leaves.size
    and every n, leaf in leaves {
      packed.run_starts(file)[n] == leaf.start
        and packed.leaf_box(file, n) is some(box)
        and box.holds(leaf.bounds)
    }
}

// Writes the parts between the runs and the last two numbers.
fn put_index(
  edit output: List<u8>,
  leaves: [Leaf],
  surveyed_count: Size,
  take unsurveyed: List<Unsurveyed>,
) {
  spec at = old output.size
  claim output.starts_with(old output) and ends_with_index(output, at)
  claim fields.count_at(output, at) == leaves.size
  claim columns.numbers_at(output, tree.after_tree(output, at)).size == leaves.size
  claim every n, leaf in leaves {
    columns.numbers_at(output, tree.after_tree(output, at))[n] == leaf.start
      and tree.leaf_box(output, at, n) is some(box)
      and box.holds(leaf.bounds)
  }

  claim roster.are_names_of(roster.names_at(output, roster_start(output, at)), unsurveyed)

  tree.put(edit output, leaves, leaf => leaf.bounds)
  spec with_tree = output
  columns.put(edit output, leaves, leaf => leaf.start)
  spec with_starts = output
  put_count(edit output, surveyed_count)
  spec with_count = output
  roster.put(edit output, unsurveyed)
  proof {
    tree.tree_is_copied(with_tree, at, output, 0)
    columns.column_is_copied(with_starts, with_tree.size, output, 0)
    fields.number_is_copied(with_count, with_starts.size, output, 0)
  }
}
