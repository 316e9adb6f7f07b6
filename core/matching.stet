// Turns a position into a distance along the route, and that into a step of the timetable.
//
// A route may use a street twice, or cross itself, so several steps can fit one position. Which
// pass the bus is on is decided in passes.stet, and is only guessed here if that isn't known.
part of route

// How far a bus has moved in its last few seconds.
internal data Motion { east: Offset, north: Offset, seconds: Size }

// The difference of two coordinates.
internal type Offset = Int where -(1 << 26) < it < 1 << 26

// Returns a step whose spot is within the tolerance of a position, or none if it's off the route.
// `expected` is the step that the bus was thought to be at. With a track, its pass comes first.
internal fn Route.locate(
  self,
  position: Point,
  tolerance: Meters,
  motion: Motion,
  expected: Step?,
  track: Track? = none,
) -> Step? {
  proved require if track is some(known) { known.fits(self) }
  claim if result is some(step) {
    step < @steps and @spot_at(step).point.is_within(tolerance, position)
  }

  var best: Step? = none, least_doubt = (true, Int.max_value(), 0, 0)
  @boxes.each_near(position, tolerance, index => {
    stretch = @stretches[index]
    is_other_pass =
      track is some(known) and not @is_on_pass(known, stretch, stretch.project(position), tolerance)

    // Rounding can leave the bus's own pass with no step that's near enough. Another pass is then
    // better than a false detour, unless that one is at the edge of the tolerance too.
    if is_other_pass and not stretch.is_well_within(tolerance, position) { return }

    step = @step_near(index, position, tolerance) else return
    point = @spot_at(step).point

    // Facing the right way counts for more than being near, and that for more than being on time.
    surprise = if expected is some(other) { @steps_between(step, other) } else { 0 }
    wrong_way = if stretch.progress(motion) < 0 { 2 * tolerance } else { 0 }
    off_time = min(surprise / (8 * steps_per_second), tolerance / 2)
    doubt = (is_other_pass, wrong_way + point.distance(position) + off_time, surprise, Int(step))
    if doubt < least_doubt { (best, least_doubt) = (some(step), doubt) }
  })

  best
}

// Returns a step whose spot is on the stretch at an index, and within the tolerance of a position.
fn Route.step_near(self, index: Size, position: Point, tolerance: Meters) -> Step? {
  require index < @stretches.size
  claim if result is some(step) {
    step < @steps and @spot_at(step).point.is_within(tolerance, position)
  }

  claim never panics

  stretch = @stretches[index]
  nearest = stretch.step_at(stretch.project(position))
  if @spot_at(nearest).point.is_within(tolerance, position) { return nearest }
  if not stretch.is_within(tolerance, position) { return none }

  // Only rounding is in the way, and a step to either side may be rounded the other way. The
  // stretch's very start is the spot of the step before it departs.
  for way in [-1, 1] {
    for offset in 1..=stretch.drive {
      step = nearest + way * offset
      if not (max(stretch.departs - 1, 0) <= step < stretch.departs + stretch.drive) { break }
      point = @spot_at(step).point
      if point.is_within(tolerance, position) { return step }

      // A spot is less than a meter off its stretch, so none beyond this one can be near enough.
      if point.distance(position) > tolerance + 2 { break }
    }
  }

  none
}

// On a loop, this takes the shorter way around.
fn Route.steps_between(self, a: Step, b: Step) -> Int {
  apart = (a - b).abs()
  if @is_loop { min(apart, @steps - apart) } else { apart }
}

// Returns the distance along the route of the stretch's nearest point to a position.
fn Stretch.project(self, position: Point) -> Int {
  east = @to.x - @from.x
  north = @to.y - @from.y
  ahead = (position.x - @from.x) * east + (position.y - @from.y) * north
  whole = east * east + north * north
  if ahead <= 0 { return @along }
  if ahead >= whole { return @along + @length }
  @along + Int((i128(ahead) * @length + whole / 2) / whole)
}

// Returns the step at which the bus gets to a distance along the route, before any wait there.
fn Stretch.step_at(self, along: Int) -> Step {
  if along == @along { return @departs }
  @departs + max(0, divide_rounded((along - @along) * @drive, @length) - 1)
}

// Returns how many meters of a motion were in the stretch's direction.
fn Stretch.progress(self, motion: Motion) -> Int {
  if @length == 0 { return 0 }
  ((@to.x - @from.x) * motion.east + (@to.y - @from.y) * motion.north) / @length
}

// Returns how fast a motion was, as a percentage of the usual speed at a step. It's none if the
// bus has only just been seen.
internal fn Route.percent_of_usual(self, step: Step, motion: Motion) -> Int? {
  require step < @steps

  stretch = @stretch_at(step)
  usual = stretch.along_rate * steps_per_second
  if motion.seconds == 0 or usual == 0 { return none }
  stretch.progress(motion) * 100 * (1 << fraction_bits) / usual / motion.seconds
}
