// What a gap in a bus's positions changes about its pass. It may have driven on unseen, so a pass
// that it had time to get to wins over one where it would have gone back.
part of route

// The farthest that a bus is thought to drive in a tick that has no position. It's 108 km/h.
const meters_per_skipped_tick = 30

// Takes what a bus seems to have done, and returns what it did, given that it missed some ticks.
fn Route.move_across_gap(
  self,
  track: Track,
  seen: Move,
  tolerance: Meters,
  skipped_ticks: Size,
) -> Move {
  claim if seen.fits(self) { result.fits(self) }

  match seen {
    :jumped(mark) if @could_round_bend(track, mark, tolerance, skipped_ticks) => :drove_on(mark)
    :jumped(mark) | :turned_back(mark) => {
      onward = @next_pass(track, mark.position, tolerance) else return seen
      if @had_time_for(track, onward, skipped_ticks) { :drove_on(onward) } else { seen }
    }
    :drove_on(_) | :drifted_back(_) | :rounded_turnaround(_) => seen
  }
}

// Whether a mark is on the bus's own pass after all, round a bend that it had time to drive.
fn Route.could_round_bend(
  self,
  track: Track,
  mark: Mark,
  tolerance: Meters,
  skipped_ticks: Size,
) -> Bool {
  unseen = skipped_ticks * meters_per_skipped_tick
  0 < @meters_gained(track, mark) <= track.reach(mark.position, tolerance) + unseen
}

// Matches a position to the first pass that a bus would come to by driving on.
fn Route.next_pass(self, track: Track, position: Point, tolerance: Meters) -> Mark? {
  claim if result is some(mark) { mark.index < @stretches.size }

  // What's no more than the tolerance ahead is the pass that it seems to have gone back along.
  @least_driving(position, tolerance, stretch => {
    meters = @meters_forward(track.farthest.along, stretch.project(position))
    if meters > tolerance { meters } else { none }
  })
}

// Whether a bus could have driven on to a mark in the ticks that it missed. One bad position can
// reverse a track, and to drive that on would lead to an earlier pass.
fn Route.had_time_for(self, track: Track, mark: Mark, skipped_ticks: Size) -> Bool {
  meters = @meters_forward(track.farthest.along, mark.along)
  not track.is_reversed and 0 < meters <= skipped_ticks * meters_per_skipped_tick
}

// Whether a bus could have driven on unseen from one track to the next, and would have gone back if
// it were going the other way.
fn Route.is_explained_by_gap(
  self,
  before: Track,
  after: Track,
  tolerance: Meters,
  skipped_ticks: Size,
) -> Bool {
  proved require after.fits(self)

  if not @had_time_for(before, after.latest, skipped_ticks) { return false }
  other = @opposite(after.latest, after.latest.index, tolerance) else return true
  @meters_gained(before, other) < -tolerance and not @had_time_for(before, other, skipped_ticks)
}
