// What a bus's messages have said: whether it's live, when it reaches its stops, and how long it
// waits at them.
//
// Waits only depend on the messages, so the bus and the depot work them out alike, and asking
// changes nothing. A silence can last for billions of ticks, so they're searched and not replayed.
import ./predictor { Anchor, Tick }
import ./route { Route, Step, Zone }
import ./terms { Terms }

// A tick, with up to a stop time added.
internal type WaitEnd = Int where 0 <= it < (1 << 48) + (1 << 16)

// A bus's wait at the stop with this number, and when that's over, which may be in the past.
internal data Wait { stop: Size, ends: WaitEnd }

// All that either side remembers of the messages so far. It's read with their route and terms.
internal data Course {
  // What the newest message said.
  anchor: Anchor,
  // The wait at the stop that the message put the bus at, or at one that it may yet be put back at.
  // A bus that's at a stop with none may have waited already.
  wait: Wait? = none,
  // An older message reached the depot while the clock was behind this one. It may have been late,
  // or from a bus that has restarted since the clock was set back, so neither can be shown as live.
  is_in_doubt: Bool = false,
}

// Whether the course is of a step and a stop that the route has.
internal spec fn Course.fits(self, route: Route) -> Bool {
  @anchor.guess.fits(route)
    and if @wait is some(wait) { wait.stop < route.stops.size } else { true }
}

// Returns the course once the bus has sent the next message, or the depot has believed it.
internal fn Course.after(previous: Course?, route: Route, terms: Terms, next: Anchor) -> Course {
  proved require next.guess.fits(route), if previous is some(course) { course.fits(route) }
  claim result.anchor == next and result.fits(route)

  course = previous else return Course { anchor: next }
  Course {
    anchor: next,
    wait: course.wait_for(route, terms, next),
    is_in_doubt: course.is_in_doubt and next.tick == course.anchor.tick,
  }
}

// Whether the bus is live. Every sighting and forecast goes by this.
internal fn Course.is_live(self, terms: Terms, now: Tick) -> Bool {
  @is_current(terms, now) and not @is_in_doubt
}

// A message is news from the tick that it's sent, until the next is overdue. So one that arrives
// late can't revive a dead radio.
fn Course.is_current(self, terms: Terms, now: Tick) -> Bool {
  0 <= now - @anchor.tick <= terms.longest_silence()
}

// Returns the step that the bus is shown at, or none on a detour.
internal fn Course.step_at(self, route: Route, now: Tick) -> Step? {
  require @anchor.tick <= now

  if @anchor.predict(route, now) is :on_route(step, _) { step } else { none }
}

internal fn Course.stop_at(self, route: Route, terms: Terms, now: Tick) -> Size? {
  require @anchor.tick <= now
  claim if result is some(stop) { stop < route.stops.size }
  claim never panics

  route.stop_at(route.spot_at(try @step_at(route, now)).along, terms.tolerance)
}

fn Course.zone_at(self, route: Route, terms: Terms, now: Tick) -> Zone? {
  require @anchor.tick <= now
  claim never panics

  route.zone_at(route.spot_at(try @step_at(route, now)).along, terms.tolerance)
}

// Returns when the wait is over for a bus that's at a stop at this tick.
internal fn Course.wait_ends_at(
  self,
  route: Route,
  terms: Terms,
  now: Tick,
  stop: Size,
) -> WaitEnd {
  require @anchor.tick <= now, stop < route.stops.size

  reached = @there_since(route, terms, now)
  if reached > @anchor.tick { return reached + route.stops[stop].stop_seconds }
  @wait?.ends else @anchor.tick
}

// Returns the `wait` that goes with the next message.
fn Course.wait_for(self, route: Route, terms: Terms, next: Anchor) -> Wait? {
  require next.guess.fits(route)
  proved require @fits(route)
  claim if result is some(wait) { wait.stop < route.stops.size }

  // A new message that's well away from every stop leaves nothing to remember.
  claim if next != @anchor
      and next.guess.place(route).along is some(along)
      and route.stop_at(along, 2 * terms.tolerance) is none {
    result is none
  }

  claim never panics

  if next == @anchor { return @wait }

  // A bus that has been stale may have waited already. A doubt doesn't count here, since the bus
  // knows nothing of it and goes on with its wait.
  if not @is_current(terms, next.tick) { return none }

  // The next message takes over in its own tick. A bus that restarts may send two in one tick.
  before = max(next.tick - 1, @anchor.tick)
  along = next.guess.place(route).along else return @last_wait(route, terms, before)

  // Most messages are far from any stop, and need no search.
  reach = 2 * terms.tolerance
  if route.stop_at(along, reach) is none { return none }

  last = @last_wait(route, terms, before)
  if route.stop_at(along, terms.tolerance) is some(stop) {
    if last?.stop == stop { return last }
    return Wait { stop, ends: next.tick + route.stops[stop].stop_seconds }
  }

  if route.is_just_past((try last).stop, along, reach) { last } else { none }
}

// Returns the wait at the stop that the bus was last at, as of a tick, unless that's forgotten.
fn Course.last_wait(self, route: Route, terms: Terms, now: Tick) -> Wait? {
  require @anchor.tick <= now

  if @last_at_stop(route, terms, now) is some(tick) and @stop_at(route, terms, tick) is some(stop) {
    return Wait { stop, ends: @wait_ends_at(route, terms, tick, stop) }
  }

  @wait
}

// Returns the last tick, from the message's up to this one, at which the bus was at any stop.
fn Course.last_at_stop(self, route: Route, terms: Terms, now: Tick) -> Tick? {
  require @anchor.tick <= now

  if @stop_at(route, terms, now) is not none { return now }
  left = @there_since(route, terms, now)
  if left > @anchor.tick { left - 1 } else { none }
}

// Returns the first tick, from the message's on, since which `stop_at` has been what it is now.
fn Course.there_since(self, route: Route, terms: Terms, now: Tick) -> Tick {
  require @anchor.tick <= now
  claim @anchor.tick <= result <= now
  claim never panics
  claim terminates

  stop = @stop_at(route, terms, now)
  var first = @in_zone_since(route, terms, now)
  while first > @anchor.tick and @stop_at(route, terms, first - 1) == stop {
    decreases first

    // A loop's guess repeats itself after as many ticks as it has steps, which is at most 28 laps.
    if route.is_loop and now - first >= route.steps { return @anchor.tick }
    first = @in_zone_since(route, terms, first - 1)
  }

  first
}

// Returns the first tick of this trip, from the message's on, at which the bus was in its zone.
fn Course.in_zone_since(self, route: Route, terms: Terms, now: Tick) -> Tick {
  require @anchor.tick <= now
  claim @anchor.tick <= result <= now
  claim never panics
  claim terminates

  zone = @zone_at(route, terms, now)
  var outside = @anchor.trip_started(route, now), inside = now
  if @zone_at(route, terms, outside) == zone { return outside }
  while inside - outside > 1 {
    decreases inside - outside

    middle = (outside + inside) / 2
    if @zone_at(route, terms, middle) == zone { inside = middle } else { outside = middle }
  }

  inside
}
