// A tree of boxes that's searched where it lies, in its packed bytes:
//
//   count     how many leaves there are. If it's 0, nothing follows
//   6 signed  the sides of the root box, in full
//   levels    from the top down, each a row of boxes at 6 bytes a box (quantize.stet)
//
// The last level has a box for each leaf, and each level above has one for every 8 below it. The
// children of box n are boxes 8n to 8n + 7 of the next level, so the tree needs no pointers.

import parallel
import sorted
import ./fields { Damaged, put_count, put_signed }
import ./geometry { Bounds, Edge, Span }
import ./quantize
import ./source { Region }

const fanout = 8
const box_size = 6
const min_leaves_for_cores = 4000

pub type Tree { pub readonly leaf_count: Size, root: Bounds?, levels: List<Region> }

// Orders the leaves so that those that will share a parent lie close together. A search finds what
// it should in any order, so this only matters for speed.
pub fn arrange<T: Owned>(edit leaves: [T], bounds_of: pure fn(T) -> Bounds) {
  if leaves.size <= fanout { return }

  // The cut has to fall between two subtrees.
  var subtree_size = fanout
  while subtree_size * fanout < leaves.size { subtree_size *= fanout }
  cut = leaves.size.ceil_div(subtree_size) / 2 * subtree_size

  var all = bounds_of(leaves[0])
  for leaf in leaves { all = all.union(bounds_of(leaf)) }
  axis = all.longest_axis()
  sorted.select_nth(edit leaves, cut, (a, b) => {
    bounds_of(a).along(axis).middle() < bounds_of(b).along(axis).middle()
  })

  if leaves.size >= min_leaves_for_cores {
    parallel.parts(
      edit leaves,
      [0, cut, leaves.size],
      (_, edit half) => arrange(edit half, bounds_of),
    )
    return
  }

  arrange(edit leaves[..cut], bounds_of)
  arrange(edit leaves[cut..], bounds_of)
}

pub fn put<T>(edit output: List<u8>, leaves: [T], bounds_of: fn(T) -> Bounds) {
  put_count(edit output, leaves.size)
  if leaves.is_empty() { return }

  var levels = List<List<Bounds>>()
  var parents = leaves.chunks(fanout).map(siblings => union_of(siblings.map(bounds_of)))
  while parents.size > 1 {
    children = replace(edit parents, [])
    parents = children.chunks(fanout).map(siblings => union_of(siblings))
    levels.push(children)
  }

  root = parents[0]
  for span in [root.east, root.north, root.elevation] {
    put_signed(edit output, span.low)
    put_signed(edit output, span.high)
  }

  for level in reverse levels { parents = put_level(edit output, level, parents) }
  if leaves.size == 1 { return }
  for index, leaf in leaves {
    output.extend(quantize.pack(bounds_of(leaf), parents[index / fanout]))
  }
}

fn union_of(boxes: [Bounds]) -> Bounds {
  require boxes.size > 0

  claim every box in boxes { result.holds(box) }

  var all = boxes[0]
  for box in boxes { all = all.union(box) }
  all
}

// Returns the boxes as a reader will unpack them. The next level has to be packed against those,
// and not against the exact ones, or its steps would be counted from the wrong place.
fn put_level(edit output: List<u8>, boxes: [Bounds], parents: [Bounds]) -> List<Bounds> {
  var rounded = List<Bounds>()
  for index, box in boxes {
    parent = parents[index / fanout]
    sides = quantize.pack(box, parent)
    output.extend(sides)
    rounded.push(quantize.unpack(sides, parent) else never)
  }

  rounded
}

pub fn read(edit input: Region) -> Tree {
  claim never panics

  leaf_count = input.count()
  if leaf_count == 0 { return Tree { leaf_count, root: none, levels: [] } }

  root = Bounds {
    east: read_span(edit input),
    north: read_span(edit input),
    elevation: read_span(edit input),
  }

  var sizes = List<Size>(), size = leaf_count
  while size > 1 {
    sizes.push(size)
    size = size.ceil_div(fanout)
  }

  var levels = List<Region>()
  for count in reverse sizes { levels.push(input.cut(count * box_size)) }
  Tree { leaf_count, root, levels }
}

fn read_span(edit input: Region) -> Span {
  low = Edge.of(input.signed()) else fail Damaged {}
  high = Edge.of(input.signed()) else fail Damaged {}
  if low > high { fail Damaged {} }
  Span { low, high }
}

// Returns the numbers of the leaves whose boxes pass the test, in order. If the test passes a box,
// it must also pass any box that holds it. Boxes are rounded outward, so a few more may be found.
pub fn Tree.find(self, is_near: fn(Bounds) -> Bool) -> List<Int> {
  var found = List<(Int, Bounds)>()
  if @root is some(root) and is_near(root) { found.push((0, root)) }

  for level in @levels {
    for (number, parent) in replace(edit found, []) {
      first = number * fanout
      count = min(fanout, level.size / box_size - first)
      var row = [u8(0); fanout * box_size]
      level.part(first * box_size, level.size).read_into(edit row[..count * box_size])
      for child in 0..count {
        var sides = [u8(0); box_size]
        sides.copy_from(row.chunk(child, box_size))
        box = quantize.unpack(sides, parent) else fail Damaged {}
        if is_near(box) { found.push((first + child, box)) }
      }
    }
  }

  found.map(((number, _)) => number)
}
