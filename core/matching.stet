// Turns a position into a distance along the route, and that into a step of the timetable.
//
// A route may use a street twice, or cross itself, so several steps can fit one position. Which
// pass the bus is on is decided in passes.stet, and is only guessed here if that isn't known.
part of route

// How far a bus has moved in its last few seconds.
internal data Motion { east: Offset, north: Offset, seconds: Size }

// The difference of two coordinates.
internal type Offset = Int where -(1 << 26) < it < 1 << 26

// Being this far from the expected time counts as much against a step as being a meter away. The
// figure is a judgment. It makes a few seconds count for nothing, and a minute for about the gap
// between two lanes.
const seconds_per_meter_of_misfit = 8

// A step that a bus could be shown at. The least is the best, going by these fields in order.
type Candidate {
  is_other_pass: Bool,
  // The meters from the position, and more if it faces the wrong way or is off the expected time.
  misfit: Int,
  steps_from_expected: Int,
  step: Step,
}

Candidate is Ordered

// Returns a step whose spot is within the tolerance of a position, or none if it's off the route.
// `expected` is the step that the bus was thought to be at. With a track, its pass comes first.
internal fn Route.locate(
  self,
  position: Point,
  tolerance: Meters,
  motion: Motion,
  expected: Step?,
  track: Track? = none,
) -> Step? {
  proved require if track is some(known) { known.fits(self) }
  claim if result is some(step) {
    step < @steps and @spot_at(step).point.is_within(tolerance, position)
  }

  claim if result is none {
    every step in 0..@steps { not @clearly_reaches(step, position, tolerance) }
  }

  claim never panics

  prove every step in 0..@steps {
    if @clearly_reaches(step, position, tolerance) {
      @is_sure_match(@index_at(step), step, position, tolerance)
    }
  } by {
    reaching_step_is_sure_match(self, step, position, tolerance)
  }

  var best: Candidate? = none, search = Search.new()
  while @boxes.next_near(edit search, position, tolerance) is some(index) {
    invariant best is not none or every near in 0..@steps {
      if @clearly_reaches(near, position, tolerance) {
        search.has_yet_to_reach(@boxes, @index_at(near))
      }
    }

    stretch = @stretches[index]
    is_other_pass =
      track is some(known) and not @is_on_pass(known, stretch, stretch.project(position), tolerance)

    // Rounding can leave the bus's own pass with no step that's near enough. Another pass is then
    // better than a false detour, unless that one is at the edge of the tolerance too.
    if is_other_pass and not stretch.is_well_within(tolerance, position) { continue }

    step = @step_near(index, position, tolerance) else continue
    steps_from_expected = if expected is some(other) {
      @shorter_way(step, other, @steps)
    } else {
      0
    }

    // Facing the right way counts for more than being near, and that for more than being on time.
    wrong_way = if stretch.progress(motion) < 0 { 2 * tolerance } else { 0 }
    off_time = steps_from_expected / (seconds_per_meter_of_misfit * steps_per_second)
    misfit = wrong_way + @spot_at(step).point.distance(position) + min(off_time, tolerance / 2)
    candidate = Candidate { is_other_pass, misfit, steps_from_expected, step }
    if best is some(other) and other < candidate { continue }
    best = candidate
  }

  best?.step
}

// Returns a step whose spot is on the stretch at an index, and within the tolerance of a position.
fn Route.step_near(self, index: Size, position: Point, tolerance: Meters) -> Step? {
  require index < @stretches.size
  claim if result is some(step) {
    step < @steps and @spot_at(step).point.is_within(tolerance, position)
  }

  claim if result is none and @stretches[index].is_within(tolerance, position) {
    every step in @stretches[index].departs..@stretches[index].ends {
      not @reaches(step, position, tolerance)
    }
  }

  claim never panics

  stretch = @stretches[index]
  nearest = stretch.step_at(stretch.project(position))
  if @reaches(nearest, position, tolerance) { return nearest }
  if not stretch.is_within(tolerance, position) { return none }

  // Only rounding is in the way, and a step to either side may be rounded the other way. The
  // stretch's very start is the spot of the step before it departs.
  (first, last) = (max(stretch.departs - 1, 0), stretch.departs + stretch.drive - 1)
  for offset in 1..stretch.drive + 1 {
    invariant every tried in first..=last {
      if (tried - nearest).abs() < offset { not @reaches(tried, position, tolerance) }
    }

    (before, after) = (nearest - offset, nearest + offset)
    if before >= first and @reaches(before, position, tolerance) { return before }
    if after <= last and @reaches(after, position, tolerance) { return after }
  }

  // The steps of a wait all have the spot of the drive's last one.
  prove every waiting in last..stretch.ends { @spot_at(waiting).point == stretch.to } by {
    stretch_has_its_steps(self, index, waiting)
  }

  none
}

fn Route.reaches(self, step: Step, position: Point, tolerance: Meters) -> Bool {
  require step < @steps

  @spot_at(step).point.is_within(tolerance, position)
}

// Returns how fast a motion was, as a percentage of the usual speed at a step. It's none if the
// bus has only just been seen, or the route goes nowhere.
internal fn Route.percent_of_usual(self, step: Step, motion: Motion) -> i128? {
  require step < @steps

  stretch = @stretches[@index_with_length(@index_at(step))]
  whole = stretch.from.squared_distance(stretch.to)
  if motion.seconds == 0 or whole == 0 { return none }
  usual_nanoseconds = i128(stretch.dot(motion)) * stretch.nanoseconds / whole
  usual_nanoseconds * 100 / billion / motion.seconds
}

// A repeated point has no direction or speed. So the stretch that leads to it stands in for it, or
// at the route's start, the one that leaves it.
fn Route.index_with_length(self, start: Size) -> Size {
  require start < @stretches.size
  claim result < @stretches.size

  var index = start
  while index > 0 and @stretches[index].length == 0 { index -= 1 }
  while index < @stretches.size - 1 and @stretches[index].length == 0 { index += 1 }
  index
}
