// Points on a flat map, in whole meters.

// 26 bits are what a message has room for. That's 33,554 km either way, which covers any map grid.
pub type Coordinate = Int where -(1 << 25) <= it < 1 << 25

// A distance between two points of the map.
pub type Meters = Int where 0 <= it <= 1 << 27

// The nanometers in a meter, and the nanoseconds in a second.
internal const billion = 1_000_000_000

// x is meters to the east, and y is meters to the north.
pub data Point { x: Coordinate, y: Coordinate }

// Whether the straight line between two points is no longer than the limit. Nothing is rounded.
pub fn Point.is_within(self, limit: Meters, other: Point) -> Bool {
  claim result == are_close(self, other, limit)

  @squared_distance(other) <= limit * limit
}

// What "within tolerance" means in the claims.
internal spec fn are_close(a: Point, b: Point, tolerance: Int) -> Bool {
  (a.x - b.x) * (a.x - b.x) + (a.y - b.y) * (a.y - b.y) <= tolerance * tolerance
}

// Returns the length of the straight line between two points, to the nearest meter.
pub fn Point.distance(self, other: Point) -> Meters {
  ((4 * @squared_distance(other)).isqrt() + 1) / 2
}

// Returns the same length in nanometers, rounded down.
internal fn Point.nanometers_to(self, other: Point) -> Int {
  spec exact_square = @squared_distance(other) * billion * billion

  claim result >= 0 and result * result <= exact_square < (result + 1) * (result + 1)
  claim result < (1 << 27) * billion
  claim never panics
  claim terminates

  // An i128 has no isqrt. This is Newton's method, from the whole meter above.
  square = i128(@squared_distance(other)) * billion * billion
  var root = i128(@squared_distance(other).isqrt() + 1) * billion - 1
  while root * root > square {
    invariant 0 <= root < (1 << 27) * billion and square < (root + 1) * (root + 1)
    decreases root

    root = (root + square / root) / 2
  }

  Int(root)
}

internal fn Point.squared_distance(self, other: Point) -> Int {
  east = other.x - @x
  north = other.y - @y
  east * east + north * north
}
