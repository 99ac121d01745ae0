// A tree of boxes that's searched where it lies, in its packed bytes:
//
//   count     how many leaves there are. If it's 0, nothing follows
//   6 signed  the sides of the root box, in full
//   levels    from the top down, each a row of boxes at 6 bytes a box (quantize.stet)
//
// The last level has a box for each leaf, and each level above has one for every 8 below it. The
// children of box n are boxes 8n to 8n + 7 of the next level, so the tree needs no pointers.

part proofs/tree

import parallel
import sorted
import ./fields {
  Damaged, after_number, count_at, has_number, is_copied, put_count, put_signed, signed_at,
}
import ./geometry { Bounds, Edge, Span }
import ./quantize { Sides }
import ./source { Region }

const fanout = 8
const box_size = 6
const min_leaves_for_cores = 4000

// The box that the tree at `at` gives a leaf.
pub spec fn leaf_box(file: [u8], at: Int, leaf: Int) -> Bounds? {
  level_box(file, after_number(file, at), count_at(file, at), leaf)
}

pub spec fn after_tree(file: [u8], at: Int) -> Int {
  (count, root) = (count_at(file, at), after_number(file, at))
  if count == 0 { root } else { after_level(file, root, count) }
}

// Whether a whole tree starts at `at`.
pub spec fn has_tree(file: [u8], at: Int) -> Bool {
  has_number(file, at)
    and (count_at(file, at) == 0 or has_root(file, after_number(file, at)))
    and after_tree(file, at) <= file.size
}

// `sizes` has the number of boxes in each level below the root, from the leaves up.
pub type Tree {
  pub readonly leaf_count: Size,
  root: Bounds?,
  sizes: List<Size>,
  pub readonly boxes: Region,
}
  claim (@root is none) == (@leaf_count == 0)
  claim are_levels(@sizes, @leaf_count) and size_above(@sizes, @leaf_count, @sizes.size) <= 1
  claim @boxes.size == box_size * boxes_down_to(@leaf_count)

// The box that this tree gives a leaf, if these are its file's bytes.
pub spec fn Tree.leaf_box(self, file: [u8], leaf: Int) -> Bounds? {
  box_at(file, @boxes.start, @root, @leaf_count, leaf)
}

// Orders the leaves so that those that will share a parent lie close together. A search finds what
// it should in any order, so this only matters for speed.
pub fn arrange<T: Owned>(edit leaves: [T], bounds_of: pure fn(T) -> Bounds) {
  claim is_permutation(leaves, old leaves)

  if leaves.size <= fanout { return }

  // The cut has to fall between two subtrees.
  var subtree_size = fanout
  while subtree_size * fanout < leaves.size { subtree_size *= fanout }
  cut = leaves.size.ceil_div(subtree_size) / 2 * subtree_size

  var all = bounds_of(leaves[0])
  for leaf in leaves { all = all.union(bounds_of(leaf)) }
  axis = all.longest_axis()
  sorted.select_nth(edit leaves, cut, (a, b) => {
    bounds_of(a).along(axis).middle() < bounds_of(b).along(axis).middle()
  })

  if leaves.size >= min_leaves_for_cores {
    parallel.parts(
      edit leaves,
      [0, cut, leaves.size],
      (_, edit half) => arrange(edit half, bounds_of),
    )
    return
  }

  arrange(edit leaves[..cut], bounds_of)
  arrange(edit leaves[cut..], bounds_of)
}

pub fn put<T>(edit output: List<u8>, leaves: [T], bounds_of: fn(T) -> Bounds) {
  spec at = old output.size
  claim output.starts_with(old output)
  claim has_tree(output, at) and after_tree(output, at) == output.size
  claim count_at(output, at) == leaves.size

  // Packing only ever makes a leaf's box larger, however many levels it's rounded through.
  claim every index, leaf in leaves {
    leaf_box(output, at, index) is some(box) and box.holds(bounds_of(leaf))
  }

  put_count(edit output, leaves.size)
  spec counted = output
  if leaves.size == 1 {
    put_root(edit output, bounds_of(leaves[0]))
  } else if leaves.size > 1 {
    parents = put_levels(edit output, parents_of(leaves, bounds_of))
    put_level(edit output, leaves, bounds_of, parents, proof_only(counted.size))
  }

  proof fields.number_is_copied(counted, at, output, 0)
}

inline fn parents_of<T>(children: [T], bounds_of: fn(T) -> Bounds) -> List<Bounds> {
  claim result.size == parent_count(children.size)
  claim every index, child in children { result[index / fanout].holds(bounds_of(child)) }

  var parents = List<Bounds>()
  for index, child in children {
    invariant parents.size == parent_count(index)
    invariant every k in 0..index { parents[k / fanout].holds(bounds_of(children[k])) }

    if index % fanout == 0 { parents.push(bounds_of(child)) }
    parents[index / fanout] = parents[index / fanout].union(bounds_of(child))
  }

  parents
}

// Writes a level and all those above it, and returns its boxes as a reader will unpack them. The
// next level has to be packed against those, and not against the exact ones, or its steps would be
// counted from the wrong place.
fn put_levels(edit output: List<u8>, boxes: [Bounds]) -> List<Bounds> {
  require boxes.size > 0

  claim output.starts_with(old output) and ends_with_level(output, old output.size, result)
  claim result.size == boxes.size and every index, box in boxes { result[index].holds(box) }

  if boxes.size == 1 {
    put_root(edit output, boxes[0])
    return boxes.list()
  }

  parents = put_levels(edit output, parents_of(boxes, box => box))
  start = output.size
  put_level(edit output, boxes, box => box, parents, proof_only(old output.size))
  List.filled_by(boxes.size, index => {
    quantize.unpack(sides_at(output, start + index * box_size), parents[index / fanout]) else never
  })
}

fn put_level<T>(
  edit output: List<u8>,
  children: [T],
  bounds_of: fn(T) -> Bounds,
  parents: [Bounds],
  root: ProofOnly<Int>,
) {
  proved require children.size > 1, parents.size == parent_count(children.size)
  proved require ends_with_level(output, root, parents)
  claim output.starts_with(old output) and has_root(output, root)
  claim output.size == old output.size + children.size * box_size
  claim after_level(output, root, children.size) == output.size
  claim every index, child in children {
    level_box(output, root, children.size, index) is some(box)
      and box.holds(bounds_of(child))
      and box == unpacked(output, old output.size + index * box_size, parents[index / fanout])
  }

  for index, child in children {
    invariant every k in 0..index {
      unpacked(output, old output.size + k * box_size, parents[k / fanout]) is some(box)
        and box.holds(bounds_of(children[k]))
    }

    output.extend(quantize.pack(bounds_of(child), parents[index / fanout]))
  }

  proof level_is_copied(old output, root, parents.size, output, 0)
}

fn put_root(edit output: List<u8>, root: Bounds) {
  claim output.starts_with(old output) and has_root(output, old output.size)
  claim root_at(output, old output.size) == root
    and after_root(output, old output.size) == output.size

  put_span(edit output, root.east)
  spec with_east = output
  put_span(edit output, root.north)
  spec with_north = output
  put_span(edit output, root.elevation)
  proof span_is_copied(with_east, old output.size, output, 0)
  proof span_is_copied(with_north, with_east.size, output, 0)
}

fn put_span(edit output: List<u8>, span: Span) {
  claim output.starts_with(old output) and has_span(output, old output.size)
  claim span_at(output, old output.size) == span
    and after_span(output, old output.size) == output.size

  put_signed(edit output, span.low)
  put_signed(edit output, span.high)
}

inline fn sides_at(bytes: [u8], at: Int) -> Sides {
  require 0 <= at <= bytes.size - box_size

  [bytes[at], bytes[at + 1], bytes[at + 2], bytes[at + 3], bytes[at + 4], bytes[at + 5]]
}

pub fn read(edit input: Region) -> Tree {
  spec at = old input.start
  claim never panics
  claim if succeeds { identical(result.boxes.source, old input.source) }
  claim if succeeds { input.is_rest_of(old input, input.start) }
  claim every file: List<u8> {
    if succeeds and (old input).is_in(file) {
      result.leaf_count == count_at(file, at)
        and input.start == after_tree(file, at)
        and every leaf in 0..result.leaf_count {
          result.leaf_box(file, leaf) == leaf_box(file, at, leaf)
        }
    }
  }

  leaf_count = input.count()
  root = if leaf_count == 0 { none } else { some(read_root(edit input)) }

  var sizes = List<Size>(), size = leaf_count, box_count = 0
  while size > 1 {
    invariant are_levels(sizes, leaf_count) and size == size_above(sizes, leaf_count, sizes.size)
    invariant box_count + boxes_down_to(size) == boxes_down_to(leaf_count)
    invariant box_count >= 0 and box_count + 2 * size <= 2 * leaf_count

    sizes.push(size)
    box_count += size
    size = size.ceil_div(fanout)
  }

  Tree { leaf_count, root, sizes, boxes: input.cut(box_count * box_size) }
}

fn read_root(edit input: Region) -> Bounds {
  claim if succeeds { input.is_rest_of(old input, input.start) }
  claim every file: List<u8> {
    if succeeds and (old input).is_in(file) {
      root_at(file, old input.start) == result and input.start == after_root(file, old input.start)
    }
  }

  Bounds {
    east: read_span(edit input),
    north: read_span(edit input),
    elevation: read_span(edit input),
  }
}

fn read_span(edit input: Region) -> Span {
  claim if succeeds { input.is_rest_of(old input, input.start) }
  claim every file: List<u8> {
    if succeeds and (old input).is_in(file) {
      span_at(file, old input.start) == result and input.start == after_span(file, old input.start)
    }
  }

  low = Edge.of(input.signed()) else fail Damaged {}
  high = Edge.of(input.signed()) else fail Damaged {}
  if low > high { fail Damaged {} }
  Span { low, high }
}

// Whether the test passes this box and all that hold it.
pub spec fn is_wanted(box: Bounds, is_near: fn(Bounds) -> Bool) -> Bool {
  every outer: Bounds {
    if outer.holds(box) {
      if is_near(outer) returns passes { passes }
    }
  }
}

// Returns the numbers of the leaves whose boxes pass the test, in order. If the test passes a box,
// it must also pass any box that holds it. Boxes are rounded outward, so a few more may be found.
pub fn Tree.find(self, is_near: fn(Bounds) -> Bool) -> List<Int> {
  // The recursion is the test's, which goes down the few levels of the plan's boxes.
  claim never panics except ["deep recursion"]
  claim if succeeds {
    every leaf in result { 0 <= leaf < @leaf_count }
  }

  // No leaf is missed.
  claim every file: List<u8> {
    if succeeds and @boxes.is_in(file) {
      every leaf in 0..@leaf_count {
        if @leaf_box(file, leaf) is some(box) and is_wanted(box, is_near) { result.has(leaf) }
      }
    }
  }

  var found = List<Node>(), start = 0
  if @root is some(root) and is_near(root) { found.push(Node { number: 0, box: root }) }
  for level, size in reverse @sizes {
    spec above = size_above(@sizes, @leaf_count, level)

    invariant start == box_size * boxes_down_to(above)
      and every node in found { node.number < above }
    invariant every file: List<u8> {
      if @boxes.is_in(file) { @has_found(found, file, above, is_near) }
    }

    found = @find_children(found, start, size, is_near)
    start += size * box_size
  }

  found.map(node => node.number)
}

// A box, and its number in its level.
data Node { number: Size, box: Bounds }

// Searches the level of `size` boxes that's `start` bytes into the levels.
fn Tree.find_children(
  self,
  parents: [Node],
  start: Int,
  size: Size,
  is_near: fn(Bounds) -> Bool,
) -> List<Node> {
  proved require start <= @boxes.size
  proved require size > 1, start == box_size * boxes_down_to(parent_count(size))
  proved require every parent in parents { parent.number < parent_count(size) }
  claim never panics except ["deep recursion"]
  claim if succeeds { start + size * box_size <= @boxes.size }
  claim if succeeds {
    every node in result { node.number < size }
  }

  claim every file: List<u8> {
    if succeeds and @boxes.is_in(file) and @has_found(parents, file, parent_count(size), is_near) {
      @has_found(result, file, size, is_near)
    }
  }

  level = @boxes.part(start, start + size * box_size)
  var found = List<Node>()
  for done, parent in parents {
    invariant every node in found { node.number < size }
    invariant every file: List<u8> {
      if @boxes.is_in(file) {
        are_children(found, parents[..done], file, level.start, size, is_near)
      }
    }

    first = parent.number * fanout
    count = min(fanout, size - first)
    var row = [u8(0); fanout * box_size]
    level.part(first * box_size, level.size).read_into(edit row[..count * box_size])
    prove every file: List<u8> {
      if @boxes.is_in(file) {
        every child in first..first + count {
          unpacked(file, level.start + child * box_size, parent.box)
            == unpacked(row, (child - first) * box_size, parent.box)
        }
      }
    }

    spec before = found
    for child in first..first + count {
      invariant every node in before { found.has(node) }
      invariant every node in found {
        before.has(node)
          or (first <= node.number < child
            and unpacked(row, (node.number - first) * box_size, parent.box) == node.box)
      }

      invariant every number in first..child {
        if unpacked(row, (number - first) * box_size, parent.box) is some(box)
            and is_wanted(box, is_near) {
          found.has(Node { number, box })
        }
      }

      sides = sides_at(row, (child - first) * box_size)
      box = quantize.unpack(sides, parent.box) else fail Damaged {}
      if is_near(box) { found.push(Node { number: child, box }) }
    }
  }

  prove every file: List<u8> {
    if @boxes.is_in(file) and @has_found(parents, file, parent_count(size), is_near) {
      @has_found(found, file, size, is_near)
    }
  } by {
    children_are_found(self, parents, found, file, size, is_near)
  }

  found
}
