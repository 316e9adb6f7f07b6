// When a bus reaches its stops, and how long it waits at them.
//
// This only depends on the messages, so the bus and the depot work it out alike, and asking changes
// nothing. A silence can last for billions of ticks, so they're searched and not replayed.
import ./predictor { Anchor, Tick }
import ./route { Route, Step, Zone }
import ./terms { Terms }

// A tick, with up to a stop time added.
internal type WaitEnd = Int where 0 <= it < (1 << 48) + (1 << 16)

// What a bus's newest message implies for the ticks from then on.
internal data Course {
  route: read Route,
  terms: Terms,
  anchor: Anchor,
  // If the message put the bus at a stop, this is when its wait there is over, which may be in the
  // past. It's all that has to be remembered of earlier messages.
  wait_ends: WaitEnd,
}

// A message is news from the tick that it's sent, until the next is overdue.
internal fn Course.is_live(self, now: Tick) -> Bool {
  0 <= now - @anchor.tick <= @terms.longest_silence()
}

// Returns the step that the bus is shown at, or none on a detour.
internal fn Course.step_at(self, now: Tick) -> Step? {
  require @anchor.tick <= now

  if @anchor.predict(@route, now) is :on_route(step, _) { step } else { none }
}

internal fn Course.stop_at(self, now: Tick) -> Size? {
  require @anchor.tick <= now
  claim if result is some(stop) { stop < @route.stops.size }
  claim never panics

  @route.stop_at(@route.spot_at(try @step_at(now)).along, @terms.tolerance)
}

fn Course.zone_at(self, now: Tick) -> Zone? {
  require @anchor.tick <= now
  claim never panics

  @route.zone_at(@route.spot_at(try @step_at(now)).along, @terms.tolerance)
}

// Returns when the wait is over for a bus that's at a stop at this tick.
internal fn Course.wait_ends_at(self, now: Tick, stop: Size) -> WaitEnd {
  require @anchor.tick <= now, stop < @route.stops.size

  reached = @there_since(now)
  if reached == @anchor.tick { @wait_ends } else { reached + @route.stops[stop].stop_seconds }
}

// Returns the `wait_ends` that goes with the next message.
internal fn Course.wait_ends_for(self, next: Anchor) -> WaitEnd {
  require next.guess.fits(@route)
  claim never panics

  if next == @anchor { return @wait_ends }
  along = next.guess.place(@route).along else return next.tick
  stop = @route.stop_at(along, @terms.tolerance) else return next.tick

  // A bus that has been stale may have waited already.
  if not @is_live(next.tick) { return next.tick }

  // The next message takes over in its own tick. A bus that restarts may send two in one tick.
  if @last_at_stop(max(next.tick - 1, @anchor.tick)) is some(tick) and @stop_at(tick) == stop {
    return @wait_ends_at(tick, stop)
  }

  next.tick + @route.stops[stop].stop_seconds
}

// Returns the last tick, from the message's up to this one, at which the bus was at any stop.
fn Course.last_at_stop(self, now: Tick) -> Tick? {
  require @anchor.tick <= now

  if @stop_at(now) is not none { return now }
  left = @there_since(now)
  if left > @anchor.tick { left - 1 } else { none }
}

// Returns the first tick, from the message's on, since which `stop_at` has been what it is now.
fn Course.there_since(self, now: Tick) -> Tick {
  require @anchor.tick <= now
  claim @anchor.tick <= result <= now
  claim never panics
  claim terminates

  stop = @stop_at(now)
  var first = @in_zone_since(now)
  while first > @anchor.tick and @stop_at(first - 1) == stop {
    decreases first

    // A loop's guess repeats itself after as many ticks as it has steps, which is at most 28 laps.
    if @route.is_loop and now - first >= @route.steps { return @anchor.tick }
    first = @in_zone_since(first - 1)
  }

  first
}

// Returns the first tick of this trip, from the message's on, at which the bus was in its zone.
fn Course.in_zone_since(self, now: Tick) -> Tick {
  require @anchor.tick <= now
  claim @anchor.tick <= result <= now
  claim never panics
  claim terminates

  zone = @zone_at(now)
  var outside = @anchor.trip_started(@route, now), inside = now
  if @zone_at(outside) == zone { return outside }
  while inside - outside > 1 {
    decreases inside - outside

    middle = (outside + inside) / 2
    if @zone_at(middle) == zone { inside = middle } else { outside = middle }
  }

  inside
}
