// Follows which pass a bus is driving, where its route goes by a place more than once.
//
// This goes by every position, and not by the shared guess. Between two corrections, a bus can
// reach its farthest point or round a turn, and the guess can round a turn that the bus hasn't.
// What a gap in positions changes is in gaps.stet.
part of route

internal type Track {
  latest: Mark,
  // The farthest that the bus has got since it last turned.
  farthest: Mark,
  // It has turned back where no pass goes its way, so it's driving this one in reverse.
  is_reversed: Bool,
}

fn Track.new(mark: Mark, is_reversed: Bool = false) -> Track {
  Track { latest: mark, farthest: mark, is_reversed }
}

// Whether the track is on stretches that the route has.
internal spec fn Track.fits(self, route: Route) -> Bool {
  @latest.index < route.stretches.size and @farthest.index < route.stretches.size
}

// What a bus has done since its track's last position, and where that has put it.
type Move =
  | drove_on(Mark)
  // It's behind its farthest point, but by too little for a turn.
  | drifted_back(Mark)
  | turned_back(Mark)
  // The mark is on the way back.
  | rounded_turnaround(Mark)
  // The mark is much farther by the route than the bus has moved, so it's on another pass.
  | jumped(Mark)

spec fn Move.fits(self, route: Route) -> Bool {
  match self {
    :drove_on(mark)
      | :drifted_back(mark)
      | :turned_back(mark)
      | :rounded_turnaround(mark)
      | :jumped(mark) => mark.index < route.stretches.size
  }
}

// Starts to follow a bus on the pass that has a step.
internal fn Route.track_from(self, step: Step, position: Point) -> Track {
  require step < @steps

  Track.new(@mark(@index_at(step), position))
}

// Starts to follow a bus on the pass that begins at the route's start, if its first position is
// within the tolerance of that.
internal fn Route.track_from_start(self, position: Point, tolerance: Meters) -> Track? {
  claim if result is some(track) { track.fits(self) }

  if not position.is_within(tolerance, @start) { return none }
  first = @mark(@index_with_length(0), position)

  // On a loop the end counts as the start, and a bus that hasn't set off may be waiting there.
  is_at_end = @is_loop and first.along == 0
  Track.new(
    if is_at_end { @mark(@index_with_length(@stretches.size - 1), position) } else { first }
  )
}

// Returns the track after one more position, or none if its pass isn't within the tolerance.
internal fn Route.follow(
  self,
  track: Track,
  position: Point,
  tolerance: Meters,
  skipped_ticks: Size,
) -> Track? {
  proved require track.fits(self)
  claim if result is some(next) { next.fits(self) }
  claim never panics

  seen = try @move_to(track, position, tolerance)
  move = if skipped_ticks == 0 {
    seen
  } else {
    @move_across_gap(track, seen, tolerance, skipped_ticks)
  }

  next = match move {
    :drove_on(mark) => Track.new(mark, track.is_reversed)
    :drifted_back(mark) => Track { ..track, latest: mark }
    :turned_back(mark) => Track.new(mark, not track.is_reversed)
    :rounded_turnaround(mark) => Track.new(mark)
    :jumped(_) => return none
  }

  // A bus is only followed backward until there's a pass that goes its way.
  if next.is_reversed and @opposite(next.latest, next.latest.index, tolerance) is some(other) {
    return Track.new(other)
  }

  next
}

// Takes a bus's tracks before and after a detour, and returns the second unless it's going the
// wrong way. One that rejoins its route somewhere else may have turned around meanwhile.
internal fn Route.rejoin(
  self,
  before: Track,
  after: Track,
  tolerance: Meters,
  skipped_ticks: Size,
  motion: Motion,
) -> Track? {
  proved require after.fits(self)

  has_turned = not after.latest.position.is_within(tolerance, before.latest.position)
    and @contradicts(after, motion)
    and not @is_explained_by_gap(before, after, tolerance, skipped_ticks)
  if has_turned { none } else { after }
}

// Whether a motion is clearly against the way that a track has the bus going.
fn Route.contradicts(self, track: Track, motion: Motion) -> Bool {
  proved require track.fits(self)

  progress = @stretches[track.latest.index].progress(motion)
  against = if track.is_reversed { progress } else { -progress }

  // A bus that comes in from the side is hardly going either way.
  4 * against > max(motion.east.abs(), motion.north.abs())
}

// Returns what a bus has done to get straight to a position, or none if that's off the route.
fn Route.move_to(self, track: Track, position: Point, tolerance: Meters) -> Move? {
  proved require track.fits(self)
  claim if result is some(move) { move.fits(self) }
  claim never panics

  farthest = track.farthest
  if @stretches[farthest.index].is_within(tolerance, position) {
    return @move_along_pass(track, @slide(farthest.index, position, tolerance), tolerance)
  }

  mark = try @nearest_along(farthest, position, tolerance, _ => true)
  if @meters_gained(track, mark).abs() > track.reach(position, tolerance) { return :jumped(mark) }
  @move_along_pass(track, mark, tolerance)
}

// Returns the most meters by the route that a position can be from the farthest one, and still be
// on its pass.
fn Track.reach(self, position: Point, tolerance: Meters) -> Int {
  2 * (@farthest.position.distance(position) + tolerance)
}

// Returns what a bus has done to get to a mark on its own pass.
fn Route.move_along_pass(self, track: Track, mark: Mark, tolerance: Meters) -> Move {
  proved require track.fits(self), mark.index < @stretches.size
  claim result.fits(self)
  claim never panics

  gone_back = -@meters_gained(track, mark)
  if gone_back <= 0 { return :drove_on(mark) }
  if @past_turnaround(track, mark, tolerance) is some(other) { return :rounded_turnaround(other) }

  has_turned =
    gone_back > tolerance and gone_back - @corner_drift(track.farthest, mark, tolerance) > tolerance
  if has_turned { :turned_back(mark) } else { :drifted_back(mark) }
}

// If a bus seems to have gone back because it went round a turnaround, this returns its mark on the
// way back.
fn Route.past_turnaround(self, track: Track, latest: Mark, tolerance: Meters) -> Mark? {
  proved require track.fits(self), latest.index < @stretches.size
  claim if result is some(mark) { mark.index < @stretches.size }
  claim never panics

  (farthest, gone_back) = (track.farthest, -@meters_gained(track, latest))
  if gone_back <= tolerance / 2 { return none }

  // A bus is seldom seen at the very end of a street. If it got within half the tolerance of where
  // the route turns around, then half the tolerance back shows that it went round. A way back that
  // leaves at an angle is longer than what the bus has gone back along its own.
  slant = if @turns_around_within(farthest, tolerance / 2) { tolerance } else { 0 }
  reach = gone_back + tolerance + slant
  if @opposite(latest, latest.index, tolerance) is some(other)
      and 0 <= @meters_ahead(farthest.along, other.along) <= reach {
    return other
  }

  // At the mouth of a dead end, the latest mark may be on the street that led to it.
  way_out = try @opposite(latest, farthest.index, tolerance)
  if @meters_aside(way_out) >= tolerance / 2 { return none }
  if 0 <= @meters_ahead(farthest.along, way_out.along) <= reach { way_out } else { none }
}

// Whether a stretch that goes against a mark's begins within some meters after it.
fn Route.turns_around_within(self, mark: Mark, meters: Meters) -> Bool {
  require mark.index < @stretches.size
  claim never panics

  var index = mark.index
  for _ in 1..@stretches.size {
    index = @neighbor(index, is_forward: true) else break
    next = @stretches[index]
    if not (0 <= @meters_ahead(mark.along, next.along) <= meters) { break }
    if next.opposes(@stretches[mark.index]) { return true }
  }

  false
}

// Returns how much of the route between two marks could be due to sideways drift. On the inside of
// a corner, a position that's 10 m from both sides is matched 10 m before it or 10 m after it.
fn Route.corner_drift(self, a: Mark, b: Mark, tolerance: Meters) -> Int {
  if a.position.is_within(tolerance, b.position) {
    2 * (@meters_aside(a) + @meters_aside(b))
  } else {
    0
  }
}

// Returns how far a mark is beyond a track's farthest, in the way that the bus is going.
fn Route.meters_gained(self, track: Track, mark: Mark) -> Int {
  ahead = @meters_ahead(track.farthest.along, mark.along)
  if track.is_reversed { -ahead } else { ahead }
}

// Whether a correction to a distance along a stretch keeps the bus on its pass. It may go to either
// side of a corner, but not round a turn.
fn Route.is_on_pass(self, track: Track, stretch: Stretch, along: Int, tolerance: Meters) -> Bool {
  // A repeated point has no direction to show that it's round a turn, so it has to be nearer.
  reach = if stretch.length == 0 { tolerance } else { 2 * tolerance }
  @shorter_way(track.latest.along, along, @meters) <= reach
    and not stretch.opposes(@stretches[track.latest.index])
}
