// Finds which of a route's segments are near a point, without looking at them all.
//
// It's a binary tree of boxes in one list. Node n has the children 2n and 2n + 1, and the second
// half of the list is a box around each segment. Neighbors on a route are neighbors on the map, so
// the boxes are tight without any sorting.
import ./point { Meters, Point }

type Bounds { west: i32, east: i32, south: i32, north: i32 }

internal type BoxTree { nodes: List<Bounds> } where nodes.size >= 2 and nodes.size % 2 == 0

// Returns the number of segments.
internal fn BoxTree.size(self) -> Size { @nodes.size / 2 }

internal fn BoxTree.new(segments: [(Point, Point)]) -> BoxTree {
  require not segments.is_empty()

  leaves = segments.map(((from, to)) => Bounds.of(from).joined(Bounds.of(to)))
  var nodes = List.filled(leaves.size, leaves[0]) + leaves
  for node in reverse 1..leaves.size { nodes[node] = nodes[2 * node].joined(nodes[2 * node + 1]) }
  BoxTree { nodes }
}

// Calls `visit` with the index of each segment whose box, widened by the margin, holds the point.
internal fn BoxTree.each_near(self, point: Point, margin: Meters, visit: fn(Size)) {
  first_leaf = @size()
  var node = 1
  loop {
    if @nodes[node].is_near(point, margin) {
      if node < first_leaf {
        node *= 2
        continue
      }

      visit(node - first_leaf)
    }

    // Climb out of each right child, and then go to the next sibling.
    while node % 2 == 1 { node /= 2 }
    if node == 0 { return }
    node += 1
  }
}

fn Bounds.of(point: Point) -> Bounds {
  Bounds { west: i32(point.x), east: i32(point.x), south: i32(point.y), north: i32(point.y) }
}

fn Bounds.joined(self, other: Bounds) -> Bounds {
  Bounds {
    west: min(@west, other.west),
    east: max(@east, other.east),
    south: min(@south, other.south),
    north: max(@north, other.north),
  }
}

fn Bounds.is_near(self, point: Point, margin: Meters) -> Bool {
  (point.x + margin >= @west)
    & (point.x - margin <= @east)
    & (point.y + margin >= @south)
    & (point.y - margin <= @north)
}
