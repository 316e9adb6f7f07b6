// A stretch's geometry: how near a position is, where along it that is, and which way it goes.
part of route

fn Stretch.is_within(self, limit: Meters, position: Point) -> Bool {
  @squared_distance(position) <= limit * limit
}

// Whether a position is within a limit, with a meter to spare.
fn Stretch.is_well_within(self, limit: Meters, position: Point) -> Bool {
  limit >= 1 and @is_within(limit - 1, position)
}

// Returns the square of the distance to the stretch's nearest point, rounded down. It's the same
// for both ways along a street.
fn Stretch.squared_distance(self, position: Point) -> i128 {
  (east, north) = (@to.x - @from.x, @to.y - @from.y)
  (x, y) = (position.x - @from.x, position.y - @from.y)
  ahead = x * east + y * north
  whole = east * east + north * north
  if ahead <= 0 { return @from.squared_distance(position) }
  if ahead >= whole { return @to.squared_distance(position) }
  aside = i128(x * north - y * east)
  aside * aside / whole
}

// Returns the distance along the route of the stretch's nearest point to a position.
fn Stretch.project(self, position: Point) -> Int {
  east = @to.x - @from.x
  north = @to.y - @from.y
  ahead = (position.x - @from.x) * east + (position.y - @from.y) * north
  whole = east * east + north * north
  if ahead <= 0 { return @along }
  if ahead >= whole { return @along + @span }
  @along + Int((i128(ahead) * @span + whole / 2) / whole)
}

// Returns the step at which the bus gets to a distance along the route, before any wait there.
fn Stretch.step_at(self, along: Int) -> Step {
  if along == @along { return @departs }
  @departs + max(0, divide_rounded((along - @along) * @drive, @span) - 1)
}

// Whether two stretches' directions are more than 120 degrees apart.
fn Stretch.opposes(self, other: Stretch) -> Bool {
  east = (@to.x - @from.x) * (other.to.x - other.from.x)
  north = (@to.y - @from.y) * (other.to.y - other.from.y)
  2 * (east + north) < -@length * other.length
}

// Returns how many meters of a motion were in the stretch's direction.
fn Stretch.progress(self, motion: Motion) -> Int {
  if @length == 0 { return 0 }
  @dot(motion) / @length
}

fn Stretch.dot(self, motion: Motion) -> Int {
  (@to.x - @from.x) * motion.east + (@to.y - @from.y) * motion.north
}
