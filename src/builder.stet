// Writes the file that packed.stet describes, from start to end, so that only the leaves of its
// tree have to stay in memory.

part proofs/builder

import crc
import ./bores { Station, Unsurveyed, WellSegment, bounds_of }
import ./columns
import ./fields { after_number, has_sized, put_count, sized_at }
import ./geometry { Bounds, Length }
import ./packed
import ./roster
import ./run_format
import ./run_writer { RunWriter }
import ./runs { max_segments }
import ./tree

// A run's box, and where the run starts.
data Leaf { bounds: Bounds, start: Size }

// Some runs, end to end, each after its size.
pub type Runs { bytes: List<u8> = [], leaves: List<Leaf> = [] }
  claim are_true(@leaves, @bytes)

pub spec fn Runs.has(self, part: WellSegment) -> Bool { lead_to(@leaves, @bytes, part) }

pub fn Runs.new() -> Runs {
  claim every part: WellSegment { not result.has(part) }

  Runs {}
}

// Neighboring runs share a station, so that no segment falls between them.
pub fn Runs.add(edit self, edit writer: RunWriter, name: Str, radius: Length, stations: [Station]) {
  // It adds every segment of these stations, and nothing else.
  claim every part: WellSegment {
    @has(part) == ((old self).has(part) or part.is_part_of(name.bytes, radius, stations))
  }

  var first = 0
  while first < stations.size - 1 {
    // The runs so far have the path down to `first`.
    invariant every part: WellSegment {
      lead_to(@leaves, @bytes, part)
        == ((old self).has(part)
          or part.is_part_of(name.bytes, radius, stations[..min(first + 1, stations.size)]))
    }

    last = min(first + max_segments, stations.size - 1)
    @add_run(edit writer, name, radius, stations[first..last + 1])
    first = last
  }
}

fn Runs.add_run(edit self, edit writer: RunWriter, name: Str, radius: Length, run: [Station]) {
  require 2 <= run.size <= max_segments + 1

  claim every part: WellSegment {
    @has(part) == ((old self).has(part) or part.is_part_of(name.bytes, radius, run))
  }

  leaf = Leaf { bounds: bounds_of(run, radius), start: @bytes.size }
  writer.put(edit @bytes, name, radius, run)
  proof leaves_are_kept(@leaves, old @bytes, @bytes)
  proof run_format.run_has_its_segments(sized_at(@bytes, leaf.start), name.bytes, radius, run)

  @leaves.push(leaf)
}

// `unsaved` is the end of the file so far, and the `saved_size` bytes before it have the checksum
// `saved_sum`.
pub type Builder {
  unsaved: List<u8>,
  saved_size: Size = 0,
  saved_sum: u32 = 0,
  leaves: List<Leaf> = [],
  saved: ProofOnly<List<u8>> = proof_only([]),
}
  claim @saved.size == @saved_size and packed.is_current(@saved + @unsaved)
  claim are_true(@leaves, @saved + @unsaved)

pub spec fn Builder.has(self, part: WellSegment) -> Bool {
  lead_to(@leaves, @saved + @unsaved, part)
}

// The whole file so far.
pub spec fn Builder.file(self) -> List<u8> { @saved + @unsaved }

pub fn Builder.new() -> Builder {
  claim every part: WellSegment { not result.has(part) }

  Builder { unsaved: copy packed.signature.bytes }
}

pub fn Builder.size(self) -> Size { @saved_size + @unsaved.size }

pub fn Builder.add(edit self, more: Runs) {
  claim every part: WellSegment { @has(part) == ((old self).has(part) or more.has(part)) }

  shift = @size()
  for leaf in more.leaves { @leaves.push(Leaf { ..leaf, start: shift + leaf.start }) }

  @unsaved.extend(more.bytes)
  spec moved = @leaves[old @leaves.size..]
  proof {
    leaves_are_kept(old @leaves, old @saved + old @unsaved, @saved + @unsaved)
    leaves_are_moved(more.leaves, more.bytes, moved, @saved + @unsaved, shift)
  }
}

// Passes on as many whole pieces of the file as are ready, and forgets them.
pub fn Builder.save_pieces<E>(edit self, piece_size: Size, save: fn([u8]) fails E) {
  claim @file() == (old self).file()
  claim every part: WellSegment { @has(part) == (old self).has(part) }

  size = @unsaved.size / piece_size * piece_size
  if size == 0 { return }
  save(@unsaved[..size])
  (@saved_size, @saved_sum) = (@saved_size + size, crc.crc32c(@saved_sum, @unsaved[..size]))
  @saved = proof_only(@saved + @unsaved[..size])
  @unsaved.remove_range(0, size)
}

pub fn Builder.into_unsaved(take self) -> List<u8> { take @unsaved }

// Leaves the rest of the file in `unsaved`.
pub fn Builder.finish(edit self, surveyed_count: Size, take unsurveyed: List<Unsurveyed>) {
  claim @file().starts_with((old self).file())
  claim roster.are_names_of(packed.unsurveyed_names(@file()), unsurveyed)

  // The file has each segment that was added and no other, and its tree's boxes hold them.
  claim every part: WellSegment { packed.has_segment(@file(), part) == (old self).has(part) }
  claim packed.has_true_boxes(@file())

  runs_end = @size()
  tree.arrange(edit @leaves, leaf => leaf.bounds)
  spec at = @unsaved.size
  put_index(edit @unsaved, @leaves, surveyed_count, unsurveyed)
  spec indexed = @unsaved
  @unsaved.put_le_i64(runs_end)
  @unsaved.put_le32(crc.crc32c(@saved_sum, @unsaved))
  proof {
    index_is_copied(indexed, at, @saved + @unsaved, @saved_size)
    order_is_ignored(@leaves, old @leaves, old @saved + old @unsaved)
    leaves_are_kept(@leaves, old @saved + old @unsaved, @saved + @unsaved)
    file_has_segments(@saved + @unsaved, @leaves)
  }
}

// Writes the parts between the runs and the last two numbers.
fn put_index(
  edit output: List<u8>,
  leaves: [Leaf],
  surveyed_count: Size,
  take unsurveyed: List<Unsurveyed>,
) {
  spec at = old output.size
  claim output.starts_with(old output) and ends_with_index(output, at)
  claim fields.count_at(output, at) == leaves.size
  claim columns.numbers_at(output, tree.after_tree(output, at)).size == leaves.size
  claim every n, leaf in leaves {
    columns.numbers_at(output, tree.after_tree(output, at))[n] == leaf.start
      and tree.leaf_box(output, at, n) is some(box)
      and box.holds(leaf.bounds)
  }

  claim roster.are_names_of(roster.names_at(output, roster_start(output, at)), unsurveyed)

  tree.put(edit output, leaves, leaf => leaf.bounds)
  spec with_tree = output
  columns.put(edit output, leaves, leaf => leaf.start)
  spec with_starts = output
  put_count(edit output, surveyed_count)
  spec with_count = output
  roster.put(edit output, unsurveyed)
  proof {
    tree.tree_is_copied(with_tree, at, output, 0)
    columns.column_is_copied(with_starts, with_tree.size, output, 0)
    fields.number_is_copied(with_count, with_starts.size, output, 0)
  }
}
