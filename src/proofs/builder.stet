// The parts after the runs mean the same in the whole file as they did at the end of a buffer.

part of builder

spec fn count_start(file: [u8], at: Int) -> Int {
  columns.after_column(file, tree.after_tree(file, at))
}

spec fn roster_start(file: [u8], at: Int) -> Int { after_number(file, count_start(file, at)) }

spec fn ends_with_index(file: [u8], at: Int) -> Bool {
  tree.has_tree(file, at)
    and columns.has_column(file, tree.after_tree(file, at))
    and fields.has_number(file, count_start(file, at))
    and roster.has_roster(file, roster_start(file, at))
    and roster.after_roster(file, roster_start(file, at)) == file.size
}

proof fn index_is_copied(from: [u8], at: Int, file: [u8], shift: Int) {
  require ends_with_index(from, at), fields.is_copied(from, at, from.size, file, shift)
  require packed.tree_start(file) == at + shift

  claim packed.leaf_count(file) == fields.count_at(from, at)
  claim every n in 0..packed.leaf_count(file) {
    packed.leaf_box(file, n) == tree.leaf_box(from, at, n)
  }

  claim packed.run_starts(file) == columns.numbers_at(from, tree.after_tree(from, at))
  claim packed.unsurveyed_names(file) == roster.names_at(from, roster_start(from, at))

  tree.tree_is_copied(from, at, file, shift)
  columns.column_is_copied(from, tree.after_tree(from, at), file, shift)
  fields.number_is_copied(from, count_start(from, at), file, shift)
  roster.roster_is_copied(from, roster_start(from, at), file, shift)
}

// Whether each leaf points to a whole run, and has a box that holds its segments.
spec fn are_true(leaves: [Leaf], bytes: [u8]) -> Bool {
  every leaf in leaves {
    has_sized(bytes, leaf.start) and every part: WellSegment {
      if run_format.has_segment(sized_at(bytes, leaf.start), part) {
        leaf.bounds.holds(part.bounds())
      }
    }
  }
}

spec fn lead_to(leaves: [Leaf], bytes: [u8], part: WellSegment) -> Bool {
  any leaf in leaves { run_format.has_segment(sized_at(bytes, leaf.start), part) }
}

spec fn are_moved(leaves: [Leaf], moved: [Leaf], shift: Int) -> Bool {
  moved.size == leaves.size and every n, leaf in leaves {
    moved[n].bounds == leaf.bounds and moved[n].start == leaf.start + shift
  }
}

proof fn leaves_are_moved(leaves: [Leaf], from: [u8], moved: [Leaf], to: [u8], shift: Int) {
  require are_true(leaves, from), are_moved(leaves, moved, shift)
  require fields.is_copied(from, 0, from.size, to, shift)

  claim are_true(moved, to)
  claim every part: WellSegment { lead_to(moved, to, part) == lead_to(leaves, from, part) }

  prove every n in 0..leaves.size {
    has_sized(to, moved[n].start)
      and sized_at(to, moved[n].start) == sized_at(from, leaves[n].start)
  } by {
    fields.sized_is_copied(from, leaves[n].start, to, shift)
  }
}

proof fn leaves_are_kept(leaves: [Leaf], from: [u8], to: [u8]) {
  require are_true(leaves, from), to.starts_with(from)

  claim are_true(leaves, to)
  claim every part: WellSegment { lead_to(leaves, to, part) == lead_to(leaves, from, part) }

  leaves_are_moved(leaves, from, leaves, to, 0)
}

proof fn order_is_ignored(leaves: [Leaf], before: [Leaf], bytes: [u8]) {
  require is_permutation(leaves, before), are_true(before, bytes)

  claim are_true(leaves, bytes)
  claim every part: WellSegment { lead_to(leaves, bytes, part) == lead_to(before, bytes, part) }
}

proof fn file_has_segments(file: [u8], leaves: [Leaf]) {
  require are_true(leaves, file)
  require packed.leaf_count(file) == leaves.size, packed.run_starts(file).size == leaves.size
  require every n, leaf in leaves {
    packed.run_starts(file)[n] == leaf.start
      and packed.leaf_box(file, n) is some(box)
      and box.holds(leaf.bounds)
  }

  claim packed.has_true_boxes(file)
  claim every part: WellSegment {
    packed.has_segment(file, part) == lead_to(leaves, file, part)
  }
}
