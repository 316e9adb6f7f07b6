// When a bus reaches its stops, and how long it waits at them.
//
// This only depends on the messages, so the bus and the depot work it out alike, and asking changes
// nothing. A silence can last for billions of ticks, so they're searched and not replayed.
import ./predictor { Anchor, Tick }
import ./route { Route, Step, Zone }
import ./terms { Terms }

// A tick, with up to a stop time added.
internal type WaitEnd = Int where 0 <= it < (1 << 48) + (1 << 16)

// A bus's wait at the stop with this number, and when that's over, which may be in the past.
internal data Wait { stop: Size, ends: WaitEnd }

internal spec fn wait_fits(wait: Wait?, route: Route) -> Bool {
  if wait is some(known) { known.stop < route.stops.size } else { true }
}

// What a bus's newest message implies for the ticks from then on.
internal data Course {
  route: read Route,
  terms: Terms,
  anchor: Anchor,
  // The wait at the stop that the message put the bus at, or at one that it may yet be put back at.
  // It's all that has to be remembered of earlier messages. A bus that's at a stop with none may
  // have waited already.
  wait: Wait?,
}

// A message is news from the tick that it's sent, until the next is overdue.
internal fn Course.is_live(self, now: Tick) -> Bool {
  0 <= now - @anchor.tick <= @terms.longest_silence()
}

// Returns the step that the bus is shown at, or none on a detour.
internal fn Course.step_at(self, now: Tick) -> Step? {
  require @anchor.tick <= now

  if @anchor.predict(@route, now) is :on_route(step, _) { step } else { none }
}

internal fn Course.stop_at(self, now: Tick) -> Size? {
  require @anchor.tick <= now
  claim if result is some(stop) { stop < @route.stops.size }
  claim never panics

  @route.stop_at(@route.spot_at(try @step_at(now)).along, @terms.tolerance)
}

fn Course.zone_at(self, now: Tick) -> Zone? {
  require @anchor.tick <= now
  claim never panics

  @route.zone_at(@route.spot_at(try @step_at(now)).along, @terms.tolerance)
}

// Returns when the wait is over for a bus that's at a stop at this tick.
internal fn Course.wait_ends_at(self, now: Tick, stop: Size) -> WaitEnd {
  require @anchor.tick <= now, stop < @route.stops.size

  reached = @there_since(now)
  if reached > @anchor.tick { return reached + @route.stops[stop].stop_seconds }
  @wait?.ends else @anchor.tick
}

// Returns the `wait` that goes with the next message.
internal fn Course.wait_for(self, next: Anchor) -> Wait? {
  require next.guess.fits(@route)
  proved require wait_fits(@wait, @route)
  claim wait_fits(result, @route)

  // A new message that's well away from every stop leaves nothing to remember.
  claim if next != @anchor
      and next.guess.place(@route).along is some(along)
      and @route.stop_at(along, 2 * @terms.tolerance) is none {
    result is none
  }

  claim never panics

  if next == @anchor { return @wait }

  // A bus that has been stale may have waited already.
  if not @is_live(next.tick) { return none }

  // The next message takes over in its own tick. A bus that restarts may send two in one tick.
  before = max(next.tick - 1, @anchor.tick)
  along = next.guess.place(@route).along else return @last_wait(before)

  // Most messages are far from any stop, and need no search.
  reach = 2 * @terms.tolerance
  if @route.stop_at(along, reach) is none { return none }

  last = @last_wait(before)
  if @route.stop_at(along, @terms.tolerance) is some(stop) {
    if last?.stop == stop { return last }
    return Wait { stop, ends: next.tick + @route.stops[stop].stop_seconds }
  }

  if @route.is_just_past((try last).stop, along, reach) { last } else { none }
}

// Returns the wait at the stop that the bus was last at, as of a tick, unless that's forgotten.
fn Course.last_wait(self, now: Tick) -> Wait? {
  require @anchor.tick <= now

  if @last_at_stop(now) is some(tick) and @stop_at(tick) is some(stop) {
    return Wait { stop, ends: @wait_ends_at(tick, stop) }
  }

  @wait
}

// Returns the last tick, from the message's up to this one, at which the bus was at any stop.
fn Course.last_at_stop(self, now: Tick) -> Tick? {
  require @anchor.tick <= now

  if @stop_at(now) is not none { return now }
  left = @there_since(now)
  if left > @anchor.tick { left - 1 } else { none }
}

// Returns the first tick, from the message's on, since which `stop_at` has been what it is now.
fn Course.there_since(self, now: Tick) -> Tick {
  require @anchor.tick <= now
  claim @anchor.tick <= result <= now
  claim never panics
  claim terminates

  stop = @stop_at(now)
  var first = @in_zone_since(now)
  while first > @anchor.tick and @stop_at(first - 1) == stop {
    decreases first

    // A loop's guess repeats itself after as many ticks as it has steps, which is at most 28 laps.
    if @route.is_loop and now - first >= @route.steps { return @anchor.tick }
    first = @in_zone_since(first - 1)
  }

  first
}

// Returns the first tick of this trip, from the message's on, at which the bus was in its zone.
fn Course.in_zone_since(self, now: Tick) -> Tick {
  require @anchor.tick <= now
  claim @anchor.tick <= result <= now
  claim never panics
  claim terminates

  zone = @zone_at(now)
  var outside = @anchor.trip_started(@route, now), inside = now
  if @zone_at(outside) == zone { return outside }
  while inside - outside > 1 {
    decreases inside - outside

    middle = (outside + inside) / 2
    if @zone_at(middle) == zone { inside = middle } else { outside = middle }
  }

  inside
}
