// What a tree's bytes mean, and why a search of them misses no leaf. A level is named by its size.

part of tree

spec fn parent_count(size: Int) -> Int { (size + fanout - 1) / fanout }

// How many packed boxes there are in a level and those above it.
spec fn boxes_down_to(size: Int) -> Int {
  decreases size
  claim result >= 0

  if size <= 1 { 0 } else { boxes_down_to(parent_count(size)) + size }
}

// The size of the level that's `height` above the leaves.
spec fn size_above(sizes: [Size], leaf_count: Int, height: Int) -> Int {
  if 0 < height <= sizes.size { parent_count(sizes[height - 1]) } else { leaf_count }
}

spec fn are_levels(sizes: [Size], leaf_count: Int) -> Bool {
  every height, size in sizes { size > 1 and size == size_above(sizes, leaf_count, height) }
}

spec fn span_at(file: [u8], at: Int) -> Span? {
  low = try Edge.of(signed_at(file, at))
  high = try Edge.of(signed_at(file, after_number(file, at)))
  if low <= high { Span { low, high } } else { none }
}

spec fn after_span(file: [u8], at: Int) -> Int { after_number(file, after_number(file, at)) }

spec fn has_span(file: [u8], at: Int) -> Bool {
  has_number(file, at) and has_number(file, after_number(file, at))
}

spec fn root_at(file: [u8], at: Int) -> Bounds? {
  Bounds {
    east: try span_at(file, at),
    north: try span_at(file, after_span(file, at)),
    elevation: try span_at(file, after_span(file, after_span(file, at))),
  }
}

spec fn after_root(file: [u8], at: Int) -> Int {
  after_span(file, after_span(file, after_span(file, at)))
}

spec fn has_root(file: [u8], at: Int) -> Bool {
  north = after_span(file, at)
  has_span(file, at) and has_span(file, north) and has_span(file, after_span(file, north))
}

spec fn unpacked(file: [u8], at: Int, parent: Bounds) -> Bounds? {
  if not (0 <= at <= file.size - box_size) { return none }
  sides = [file[at], file[at + 1], file[at + 2], file[at + 3], file[at + 4], file[at + 5]]
  quantize.unpack(sides, parent)
}

// A box of the levels that begin at `start`, unpacked from the root down.
spec fn box_at(file: [u8], start: Int, root: Bounds?, size: Int, index: Int) -> Bounds? {
  decreases size

  if not (0 <= index < size) { return none }
  if size == 1 { return root }
  parent = try box_at(file, start, root, parent_count(size), index / fanout)
  unpacked(file, start + (boxes_down_to(parent_count(size)) + index) * box_size, parent)
}

// The same, given where the root is.
spec fn level_box(file: [u8], root: Int, size: Int, index: Int) -> Bounds? {
  box_at(file, after_root(file, root), root_at(file, root), size, index)
}

spec fn after_level(file: [u8], root: Int, size: Int) -> Int {
  after_root(file, root) + boxes_down_to(size) * box_size
}

spec fn ends_with_level(file: [u8], root: Int, boxes: [Bounds]) -> Bool {
  has_root(file, root)
    and after_level(file, root, boxes.size) == file.size
    and every index, box in boxes { level_box(file, root, boxes.size, index) == box }
}

// A tree means the same wherever its bytes are put, and whatever follows them.
pub proof fn tree_is_copied(from: [u8], at: Int, to: [u8], shift: Int) {
  require has_tree(from, at), is_copied(from, at, after_tree(from, at), to, shift)

  claim has_tree(to, at + shift) and after_tree(to, at + shift) == after_tree(from, at) + shift
  claim count_at(to, at + shift) == count_at(from, at)
  claim every leaf in 0..count_at(from, at) {
    leaf_box(to, at + shift, leaf) == leaf_box(from, at, leaf)
  }

  fields.number_is_copied(from, at, to, shift)
  if count_at(from, at) > 0 {
    level_is_copied(from, after_number(from, at), count_at(from, at), to, shift)
  }
}

proof fn level_is_copied(from: [u8], root: Int, size: Int, to: [u8], shift: Int) {
  require has_root(from, root), is_copied(from, root, after_level(from, root, size), to, shift)

  claim has_root(to, root + shift)
    and after_root(to, root + shift) == after_root(from, root) + shift
  claim every index in 0..size {
    level_box(to, root + shift, size, index) == level_box(from, root, size, index)
  }

  span_is_copied(from, root, to, shift)
  span_is_copied(from, after_span(from, root), to, shift)
  span_is_copied(from, after_span(from, after_span(from, root)), to, shift)
  prove every index in 0..size {
    level_box(to, root + shift, size, index) == level_box(from, root, size, index)
  } by {
    box_is_copied(from, after_root(from, root), root_at(from, root), size, index, to, shift)
  }
}

proof fn span_is_copied(from: [u8], at: Int, to: [u8], shift: Int) {
  require has_span(from, at), is_copied(from, at, after_span(from, at), to, shift)

  claim has_span(to, at + shift) and after_span(to, at + shift) == after_span(from, at) + shift
  claim span_at(to, at + shift) == span_at(from, at)

  fields.number_is_copied(from, at, to, shift)
  fields.number_is_copied(from, after_number(from, at), to, shift)
}

proof fn box_is_copied(
  from: [u8],
  start: Int,
  root: Bounds?,
  size: Int,
  index: Int,
  to: [u8],
  shift: Int,
) {
  require is_copied(from, start, start + boxes_down_to(size) * box_size, to, shift)
  decreases size

  claim box_at(to, start + shift, root, size, index) == box_at(from, start, root, size, index)

  if size > 1 {
    box_is_copied(from, start, root, parent_count(size), index / fanout, to, shift)
  }
}

// Whether these are boxes of a level, and include each one that's wanted.
spec fn Tree.has_found(
  self,
  nodes: [Node],
  file: [u8],
  size: Int,
  is_near: fn(Bounds) -> Bool,
) -> Bool {
  (every node in nodes {
    box_at(file, @boxes.start, @root, size, node.number) == node.box
  })
    and every number in 0..size {
      if box_at(file, @boxes.start, @root, size, number) is some(box) and is_wanted(box, is_near) {
        any node in nodes { node.number == number }
      }
    }
}

// Whether these are children of the parents, and include each one that's wanted.
spec fn are_children(
  nodes: [Node],
  parents: [Node],
  file: [u8],
  start: Int,
  size: Int,
  is_near: fn(Bounds) -> Bool,
) -> Bool {
  (every node in nodes {
    any parent in parents {
      parent.number == node.number / fanout
        and unpacked(file, start + node.number * box_size, parent.box) == node.box
    }
  })
    and every parent in parents {
      every number in parent.number * fanout..min((parent.number + 1) * fanout, size) {
        if unpacked(file, start + number * box_size, parent.box) is some(box)
            and is_wanted(box, is_near) {
          any node in nodes { node.number == number }
        }
      }
    }
}

proof fn children_are_found(
  tree: Tree,
  parents: [Node],
  nodes: [Node],
  file: [u8],
  size: Int,
  is_near: fn(Bounds) -> Bool,
) {
  spec start = tree.boxes.start + boxes_down_to(parent_count(size)) * box_size

  require size > 1, every node in nodes { node.number < size }
  require tree.has_found(parents, file, parent_count(size), is_near)
  require are_children(nodes, parents, file, start, size, is_near)

  claim tree.has_found(nodes, file, size, is_near)

  // A wanted box's parent holds it, and so is wanted too.
  prove every number in 0..size {
    if box_at(file, tree.boxes.start, tree.root, size, number) is some(box)
        and is_wanted(box, is_near) {
      box_at(file, tree.boxes.start, tree.root, parent_count(size), number / fanout) is some(parent)
        and parent.holds(box)
        and is_wanted(parent, is_near)
    }
  }
}
