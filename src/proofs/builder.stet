// The parts after the runs mean the same in the whole file as they did at the end of a buffer.

part of builder

spec fn count_start(file: [u8], at: Int) -> Int {
  columns.after_column(file, tree.after_tree(file, at))
}

spec fn roster_start(file: [u8], at: Int) -> Int { after_number(file, count_start(file, at)) }

spec fn ends_with_index(file: [u8], at: Int) -> Bool {
  tree.has_tree(file, at)
    and columns.has_column(file, tree.after_tree(file, at))
    and fields.has_number(file, count_start(file, at))
    and roster.has_roster(file, roster_start(file, at))
    and roster.after_roster(file, roster_start(file, at)) == file.size
}

proof fn index_is_copied(from: [u8], at: Int, file: [u8], shift: Int) {
  require ends_with_index(from, at), fields.is_copied(from, at, from.size, file, shift)
  require packed.tree_start(file) == at + shift

  claim packed.leaf_count(file) == fields.count_at(from, at)
  claim every n in 0..packed.leaf_count(file) {
    packed.leaf_box(file, n) == tree.leaf_box(from, at, n)
  }

  claim packed.run_starts(file) == columns.numbers_at(from, tree.after_tree(from, at))
  claim packed.unsurveyed_names(file) == roster.names_at(from, roster_start(from, at))

  prove at <= tree.after_tree(from, at) <= count_start(from, at) <= roster_start(from, at)

  tree.tree_is_copied(from, at, file, shift)
  columns.column_is_copied(from, tree.after_tree(from, at), file, shift)
  fields.number_is_copied(from, count_start(from, at), file, shift)
  roster.roster_is_copied(from, roster_start(from, at), file, shift)
}
