// Lemmas for the rule about detours. They show that a spot of the timetable is less than a meter
// from its stretch, so a position that's near a spot is near the stretch too.
part of route

// Whether a step's spot is within the tolerance of a position, with 2 m to spare for rounding.
internal spec fn Route.clearly_reaches(self, step: Int, position: Point, tolerance: Int) -> Bool {
  0 <= step < @steps and tolerance >= 2 and are_close(@spot_at(step).point, position, tolerance - 2)
}

// Whether a stretch and one of its steps get past each test that `locate` makes of them.
spec fn Route.is_sure_match(
  self,
  index: Int,
  step: Int,
  position: Point,
  tolerance: Meters,
) -> Bool {
  0 <= index < @stretches.size
    and @stretches[index].departs <= step < @stretches[index].ends
    and @boxes.is_near(index, position, tolerance)
    and @stretches[index].is_well_within(tolerance, position)
    and @stretches[index].is_within(tolerance, position)
    and @reaches(step, position, tolerance)
}

proof fn reaching_step_is_sure_match(route: Route, step: Step, position: Point, tolerance: Meters) {
  require route.clearly_reaches(step, position, tolerance)
  claim route.is_sure_match(route.index_at(step), step, position, tolerance)

  stretch = route.stretches[route.index_at(step)]
  spot = stretch.spot_at(step).point
  sides_are_shorter(position.x - spot.x, position.y - spot.y, tolerance - 2)
  spot_is_in_box(stretch, step)
  near_spot_is_near_stretch(stretch, step, position, tolerance - 2)
}

proof fn spot_is_in_box(stretch: Stretch, step: Step) {
  require stretch.departs <= step

  spec spot = stretch.spot_at(step).point
  claim min(stretch.from.x, stretch.to.x) <= spot.x <= max(stretch.from.x, stretch.to.x)
  claim min(stretch.from.y, stretch.to.y) <= spot.y <= max(stretch.from.y, stretch.to.y)
}

proof fn near_spot_is_near_stretch(stretch: Stretch, step: Step, position: Point, limit: Meters) {
  require stretch.departs <= step, stretch.drive <= max_steps
  require are_close(stretch.spot_at(step).point, position, limit)
  claim stretch.squared_distance(position) <= (limit + 1) * (limit + 1)

  (from, drive) = (stretch.from, stretch.drive)
  (east, north) = (stretch.to.x - from.x, stretch.to.y - from.y)
  spot = stretch.spot_at(step).point
  driven = min(step + 1 - stretch.departs, drive)
  rate_is_accurate(stretch.east_rate, east, driven, drive)
  rate_is_accurate(stretch.north_rate, north, driven, drive)

  // Lengths are multiplied by `drive`, so that the spot's unrounded place is a whole number.
  (x, y) = (position.x - spot.x, position.y - spot.y)
  error_x = (spot.x - from.x) * drive - east * driven
  error_y = (spot.y - from.y) * drive - north * driven
  diagonal_is_short(error_x, error_y, drive)
  triangle(x * drive, y * drive, limit * drive, error_x, error_y, drive)
  no_point_is_nearer(
    position.x - from.x,
    position.y - from.y,
    east,
    north,
    driven,
    drive,
    limit + 1,
  )
}

// The square of the distance from (x, y) to the line from (0, 0) to (east, north), rounded down.
spec fn gap_squared(x: Int, y: Int, east: Int, north: Int) -> Int {
  opaque

  (ahead, whole, aside) = (x * east + y * north, east * east + north * north, x * north - y * east)
  if ahead <= 0 { return x * x + y * y }
  if ahead >= whole { return (x - east) * (x - east) + (y - north) * (y - north) }
  aside * aside / whole
}

// Whether the vector (x, y) is no longer than a length.
spec fn is_short(x: Int, y: Int, length: Int) -> Bool {
  length >= 0 and x * x + y * y <= length * length
}

// Part of a drive covers that part of its meters, to within 9/16 of one.
proof fn rate_is_accurate(rate: Int, meters: Int, driven: Int, drive: Int) {
  require 1 <= driven <= drive <= max_steps, meters.abs() <= 1 << 27
  require never_overshoots(rate, drive, meters), nearly_reaches(rate, drive, meters)
  claim 16 * (((rate * driven + (1 << 23)) >> 24) * drive - meters * driven).abs() <= 9 * drive

  covered = (rate * driven + (1 << 23)) >> 24
  prove ((covered * (1 << 24) - rate * driven) * drive).abs() <= (1 << 23) * drive
}

proof fn sides_are_shorter(x: Int, y: Int, length: Int) {
  require is_short(x, y, length)
  claim x.abs() <= length and y.abs() <= length
}

proof fn diagonal_is_short(x: Int, y: Int, length: Int) {
  require 16 * x.abs() <= 9 * length, 16 * y.abs() <= 9 * length
  claim is_short(x, y, length)
}

// The triangle inequality.
proof fn triangle(a_x: Int, a_y: Int, a: Int, b_x: Int, b_y: Int, b: Int) {
  require is_short(a_x, a_y, a), is_short(b_x, b_y, b)
  claim is_short(a_x + b_x, a_y + b_y, a + b)

  prove (a_x * a_x + a_y * a_y) * (b_x * b_x + b_y * b_y) <= (a * a) * (b * b)

  sides_are_shorter(a_x * b_x + a_y * b_y, a_x * b_y - a_y * b_x, a * b)
}

// If (x, y) is within a limit of some point on the way to (east, north), so is its gap.
proof fn no_point_is_nearer(
  x: Int,
  y: Int,
  east: Int,
  north: Int,
  part: Int,
  parts: Int,
  limit: Int,
) {
  require 0 <= part <= parts, parts >= 1
  require is_short(x * parts - east * part, y * parts - north * part, limit * parts)

  claim gap_squared(x, y, east, north) <= limit * limit

  (ahead, whole, aside) = (x * east + y * north, east * east + north * north, x * north - y * east)
  (u, v) = (x * parts - east * part, y * parts - north * part)

  // The nearest point is the line's end, or one on the way. If it's the start, no step is needed.
  if ahead >= whole {
    prove 2 * ahead * parts - whole * (parts + part) >= 0
    unscaled((x - east) * (x - east) + (y - north) * (y - north), limit * limit, parts)
  } else if ahead > 0 {
    prove (u * east + v * north) * (u * east + v * north) >= 0
    unscaled(aside * aside, limit * limit * whole, parts)
  }
}

proof fn unscaled(low: Int, high: Int, factor: Int) {
  require factor >= 1, low * factor * factor <= high * factor * factor
  claim low <= high
}
