// Follows which pass a bus is driving, where its route goes by a place more than once.
//
// This goes by every position, and not by the shared guess. Between two corrections, a bus can
// reach its farthest point or round a turn, and the guess can round a turn that the bus hasn't.
part of route

// The farthest that a bus is thought to drive in a tick that has no position. It's 108 km/h.
const meters_per_skipped_tick = 30

internal type Track {
  latest: Mark,
  // The farthest that the bus has got since it last turned.
  farthest: Mark,
  // It has turned back where no pass goes its way, so it's driving this one in reverse.
  is_reversed: Bool,
}

fn Track.new(mark: Mark, is_reversed: Bool = false) -> Track {
  Track { latest: mark, farthest: mark, is_reversed }
}

// Whether the track is on stretches that the route has.
internal spec fn Track.fits(self, route: Route) -> Bool {
  @latest.index < route.stretches.size and @farthest.index < route.stretches.size
}

// Starts to follow a bus on the pass that has a step.
internal fn Route.track_from(self, step: Step, position: Point) -> Track {
  require step < @steps

  Track.new(@mark(@index_at(step), position))
}

// Starts to follow a bus on the pass that begins at the route's start, if its first position is
// within the tolerance of that.
internal fn Route.track_from_start(self, position: Point, tolerance: Meters) -> Track? {
  claim if result is some(track) { track.fits(self) }

  if not position.is_within(tolerance, @start) { return none }
  first = @mark(@index_with_length(0), position)

  // On a loop the end counts as the start, and a bus that hasn't set off may be waiting there.
  is_at_end = @is_loop and first.along == 0
  Track.new(
    if is_at_end { @mark(@index_with_length(@stretches.size - 1), position) } else { first }
  )
}

// Returns the track after one more position, or none if its pass isn't within the tolerance.
internal fn Route.follow(
  self,
  track: Track,
  position: Point,
  tolerance: Meters,
  skipped_ticks: Size,
) -> Track? {
  proved require track.fits(self)
  claim if result is some(next) { next.fits(self) }
  claim never panics

  farthest = track.farthest
  latest = @mark_on_pass(track, position, tolerance, skipped_ticks)
    else return @driven_on_unseen(track, position, tolerance, skipped_ticks)
  if @past_turnaround(track, latest, tolerance) is some(other) { return Track.new(other) }

  gone_back = -@meters_gained(track, latest)
  has_turned =
    gone_back > tolerance and gone_back - @corner_drift(farthest, latest, tolerance) > tolerance
  if has_turned and @driven_on_unseen(track, position, tolerance, skipped_ticks) is some(onward) {
    return onward
  }

  is_reversed = track.is_reversed != has_turned
  if is_reversed and @opposite(latest, latest.index, tolerance) is some(other) {
    return Track.new(other)
  }

  if has_turned or gone_back <= 0 {
    Track.new(latest, is_reversed)
  } else {
    Track { ..track, latest }
  }
}

// If a bus seems to have gone back after a gap in its positions, this returns its track on the
// first pass that it had time to drive on to.
fn Route.driven_on_unseen(
  self,
  track: Track,
  position: Point,
  tolerance: Meters,
  skipped_ticks: Size,
) -> Track? {
  claim if result is some(next) { next.fits(self) }

  if skipped_ticks == 0 { return none }

  // What's no more than the tolerance ahead is the pass that it seems to have gone back along.
  mark = try @least_driving(position, tolerance, stretch => {
    meters = @meters_forward(track.farthest.along, stretch.project(position))
    if meters > tolerance { meters } else { none }
  })

  if @had_time_for(track, mark, skipped_ticks) { Track.new(mark) } else { none }
}

// Whether a bus could have driven on to a mark in the ticks that it missed. One bad position can
// reverse a track, and to drive that on would lead to an earlier pass.
fn Route.had_time_for(self, track: Track, mark: Mark, skipped_ticks: Size) -> Bool {
  meters = @meters_forward(track.farthest.along, mark.along)
  not track.is_reversed and 0 < meters <= skipped_ticks * meters_per_skipped_tick
}

// Whether a bus could have driven on unseen from one track to the next, and would have gone back if
// it were going the other way.
internal fn Route.is_explained_by_gap(
  self,
  before: Track,
  after: Track,
  tolerance: Meters,
  skipped_ticks: Size,
) -> Bool {
  proved require after.fits(self)

  if not @had_time_for(before, after.latest, skipped_ticks) { return false }
  other = @opposite(after.latest, after.latest.index, tolerance) else return true
  @meters_gained(before, other) < -tolerance and not @had_time_for(before, other, skipped_ticks)
}

// If a bus seems to have gone back because it went round a turnaround, this returns its mark on the
// way back.
fn Route.past_turnaround(self, track: Track, latest: Mark, tolerance: Meters) -> Mark? {
  proved require track.fits(self), latest.index < @stretches.size
  claim if result is some(mark) { mark.index < @stretches.size }
  claim never panics

  (farthest, gone_back) = (track.farthest, -@meters_gained(track, latest))
  if gone_back <= tolerance / 2 { return none }

  // A bus is seldom seen at the very end of a street. If it got within half the tolerance of where
  // the route turns around, then half the tolerance back shows that it went round. A way back that
  // leaves at an angle is longer than what the bus has gone back along its own.
  slant = if @turns_around_within(farthest, tolerance / 2) { tolerance } else { 0 }
  reach = gone_back + tolerance + slant
  if @opposite(latest, latest.index, tolerance) is some(other)
      and 0 <= @meters_ahead(farthest.along, other.along) <= reach {
    return other
  }

  // At the mouth of a dead end, the latest mark may be on the street that led to it.
  way_out = try @opposite(latest, farthest.index, tolerance)
  if @meters_aside(way_out) >= tolerance / 2 { return none }
  if 0 <= @meters_ahead(farthest.along, way_out.along) <= reach { way_out } else { none }
}

// Whether a stretch that goes against a mark's begins within some meters after it.
fn Route.turns_around_within(self, mark: Mark, meters: Meters) -> Bool {
  require mark.index < @stretches.size
  claim never panics

  var index = mark.index
  for _ in 1..@stretches.size {
    index = @neighbor(index, is_forward: true) else break
    next = @stretches[index]
    if not (0 <= @meters_ahead(mark.along, next.along) <= meters) { break }
    if next.opposes(@stretches[mark.index]) { return true }
  }

  false
}

// Returns how much of the route between two marks could be due to sideways drift. On the inside of
// a corner, a position that's 10 m from both sides is matched 10 m before it or 10 m after it.
fn Route.corner_drift(self, a: Mark, b: Mark, tolerance: Meters) -> Int {
  if a.position.is_within(tolerance, b.position) {
    2 * (@meters_aside(a) + @meters_aside(b))
  } else {
    0
  }
}

// Whether a motion is clearly against the way that a track has the bus going.
internal fn Route.contradicts(self, track: Track, motion: Motion) -> Bool {
  proved require track.fits(self)

  progress = @stretches[track.latest.index].progress(motion)
  against = if track.is_reversed { progress } else { -progress }

  // A bus that comes in from the side is hardly going either way.
  4 * against > max(motion.east.abs(), motion.north.abs())
}

internal fn Track.position(self) -> Point { @latest.position }

// Returns how far a mark is beyond a track's farthest, in the way that the bus is going.
fn Route.meters_gained(self, track: Track, mark: Mark) -> Int {
  ahead = @meters_ahead(track.farthest.along, mark.along)
  if track.is_reversed { -ahead } else { ahead }
}

// Matches a position to the pass that a track is on.
fn Route.mark_on_pass(
  self,
  track: Track,
  position: Point,
  tolerance: Meters,
  skipped_ticks: Size,
) -> Mark? {
  from = track.farthest
  if @stretches[from.index].is_within(tolerance, position) {
    return @slide(from.index, position, tolerance)
  }

  // What's much farther by the route than the bus has moved is another pass, unless it had time to
  // drive on round a bend unseen.
  mark = try @nearest_along(from, position, tolerance, _ => true)
  reach = 2 * (from.position.distance(position) + tolerance)
  unseen = skipped_ticks * meters_per_skipped_tick
  if -reach <= @meters_gained(track, mark) <= reach + unseen { mark } else { none }
}

// Whether a correction to a distance along a stretch keeps the bus on its pass. It may go to either
// side of a corner, but not round a turn.
fn Route.is_on_pass(self, track: Track, stretch: Stretch, along: Int, tolerance: Meters) -> Bool {
  // A repeated point has no direction to show that it's round a turn, so it has to be nearer.
  reach = if stretch.length == 0 { tolerance } else { 2 * tolerance }
  @shorter_way(track.latest.along, along, @meters) <= reach
    and not stretch.opposes(@stretches[track.latest.index])
}
