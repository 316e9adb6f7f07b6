// Finds which of a route's segments are near a point, without looking at them all.
//
// It's a binary tree of boxes in one list. Node n has the children 2n and 2n + 1, and the second
// half of the list is a box around each segment. Neighbors on a route are neighbors on the map, so
// the boxes are tight without any sorting.
import ./point { Meters, Point }

type Bounds { west: i32, east: i32, south: i32, north: i32 }

internal type BoxTree { nodes: List<Bounds> } where nodes.size >= 2 and nodes.size % 2 == 0
  claim every node in 2..@nodes.size { @nodes[node / 2].covers(@nodes[node]) }

// Returns the number of segments.
internal fn BoxTree.size(self) -> Size { @nodes.size / 2 }

// Whether a segment's box, widened by `reach`, holds a point.
internal spec fn BoxTree.is_near(self, index: Int, point: Point, reach: Meters) -> Bool {
  0 <= index < @size() and @nodes[@size() + index].is_near(point, reach)
}

internal fn BoxTree.new(segments: [(Point, Point)]) -> BoxTree {
  require not segments.is_empty()
  claim result.size() == segments.size
  claim every index, ends in segments {
    result.is_near(index, ends.0, 0) and result.is_near(index, ends.1, 0)
  }

  leaves = segments.map(((from, to)) => Bounds.of(from).joined(Bounds.of(to)))
  var nodes = List.filled(leaves.size, leaves[0]) + leaves
  for node in reverse 1..leaves.size { nodes[node] = nodes[2 * node].joined(nodes[2 * node + 1]) }
  BoxTree { nodes }
}

// Calls `visit` with the index of each segment whose box, widened by `reach`, holds the point.
internal fn BoxTree.each_near(self, point: Point, reach: Meters, visit: fn(Size)) {
  var search = Search.new()
  while @next_near(edit search, point, reach) is some(index) { visit(index) }
}

// How far a search has got. `node` is the next to look at, or 0 if there are no more.
internal type Search { node: Size }

internal fn Search.new() -> Search { Search { node: 1 } }

// Returns the next such segment. A caller that has to prove that it missed none loops over this.
internal fn BoxTree.next_near(self, edit search: Search, point: Point, reach: Meters) -> Size? {
  require search.fits(self)
  claim search.fits(self) and if result is some(index) { index < @size() } else { true }
  claim every index in 0..@size() {
    if @is_near(index, point, reach) and (old search).has_yet_to_reach(self, index) {
      result is some(found) and (found == index or search.has_yet_to_reach(self, index))
    }
  }

  claim never panics

  first_leaf = @size()
  while search.node != 0 {
    invariant every leaf in first_leaf..@nodes.size {
      if @nodes[leaf].is_near(point, reach) and is_pending(leaf, (old search).node) {
        is_pending(leaf, search.node)
      }
    }

    node = search.node
    is_near = @nodes[node].is_near(point, reach)
    if is_near and node < first_leaf {
      prove every leaf in first_leaf..@nodes.size {
        if is_pending(leaf, node) { is_pending(leaf, 2 * node) }
      } by {
        under_a_child(leaf, node)
      }

      search.node = 2 * node
      continue
    }

    prove every leaf in first_leaf..@nodes.size {
      if @nodes[leaf].is_near(point, reach) and is_under(leaf, node) { is_near and leaf == node }
    } by {
      near_above(self, leaf, node, point, reach)
    }

    search.node = node_after(node)
    if is_near { return node - first_leaf }
  }

  none
}

// Climbs out of each right child, and then goes to the next sibling. It's 0 if there's none.
fn node_after(start: Size) -> Size {
  require start < 1 << 50
  claim result <= start + 1 - start % 2
  claim every leaf: Size {
    if is_after(leaf, start) { is_pending(leaf, result) }
  }

  var node = start
  while node % 2 == 1 {
    invariant every leaf: Size {
      if is_after(leaf, start) { is_after(leaf, node) }
    }

    node /= 2
  }

  if node == 0 { 0 } else { node + 1 }
}

internal fn Search.fits(self, tree: BoxTree) -> Bool { @node < tree.nodes.size }

fn Bounds.of(point: Point) -> Bounds {
  Bounds { west: i32(point.x), east: i32(point.x), south: i32(point.y), north: i32(point.y) }
}

fn Bounds.joined(self, other: Bounds) -> Bounds {
  Bounds {
    west: min(@west, other.west),
    east: max(@east, other.east),
    south: min(@south, other.south),
    north: max(@north, other.north),
  }
}

fn Bounds.is_near(self, point: Point, reach: Meters) -> Bool {
  (point.x + reach >= @west)
    & (point.x - reach <= @east)
    & (point.y + reach >= @south)
    & (point.y - reach <= @north)
}

// The rest of this file is for the proof that a search misses nothing.

internal spec fn Search.has_yet_to_reach(self, tree: BoxTree, index: Int) -> Bool {
  is_pending(tree.size() + index, @node)
}

// Whether a search that has got to a node still has a leaf ahead of it.
spec fn is_pending(leaf: Int, node: Int) -> Bool { is_under(leaf, node) or is_after(leaf, node) }

spec fn is_under(leaf: Int, node: Int) -> Bool {
  claim if result { leaf == node or leaf >= 2 * node }
  claim if node == 1 and leaf >= 1 { result }

  1 <= node <= leaf and (leaf == node or is_under(leaf / 2, node))
}

// Whether a leaf comes after all those under a node, in the order of a search.
spec fn is_after(leaf: Int, node: Int) -> Bool {
  node > 1 and ((node % 2 == 0 and is_under(leaf, node + 1)) or is_after(leaf, node / 2))
}

proof fn under_a_child(leaf: Int, node: Int) {
  claim if is_under(leaf, node) and leaf != node {
    is_under(leaf, 2 * node) or is_under(leaf, 2 * node + 1)
  }

  if leaf > 1 { under_a_child(leaf / 2, node) }
}

// What's near a box is near each box above it.
proof fn near_above(tree: BoxTree, leaf: Int, node: Int, point: Point, reach: Meters) {
  require 1 <= leaf < tree.nodes.size, 1 <= node < tree.nodes.size
  claim if is_under(leaf, node) and tree.nodes[leaf].is_near(point, reach) {
    tree.nodes[node].is_near(point, reach)
  }

  if leaf > 1 { near_above(tree, leaf / 2, node, point, reach) }
}

spec fn Bounds.covers(self, other: Bounds) -> Bool {
  @west <= other.west and other.east <= @east and @south <= other.south and other.north <= @north
}
