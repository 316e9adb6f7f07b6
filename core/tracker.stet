// The depot's side. It keeps a Tracker for each bus.
import ./course { Course }
import ./forecast { Forecast, NoSuchStop, checked_stop, forecast_for }
import ./predictor { Anchor, Place, Tick }
import ./route { Route }
import ./terms { Terms }
import ./wire { Refused }

pub type Tracker {
  pub readonly route: Route,
  pub readonly terms: Terms,
  // What the messages that it has believed say.
  internal readonly course: Course? = none,
}
  claim if @course is some(course) { course.fits(@route) }

// What a good message turned out to be. An outdated one was sent before one that has already
// arrived, and changes nothing, unless the clock is behind that one. Then the bus is stale until a
// message arrives that's newer than both.
pub type Receipt = correction | heartbeat | outdated

// What the depot shows. A stale bus stays where its last message put it, and has that message's
// tick, since a guess that drove on would be a bus that may not exist.
pub type Sighting = unheard | live(Place) | stale(Place, Tick)

pub fn Tracker.new(take route: Route, terms: Terms = Terms {}) -> Tracker {
  Tracker { route, terms }
}

// Takes a message that arrived at a tick. Messages may be late, repeated or out of order.
pub fn Tracker.receive(edit self, now: Tick, bytes: [u8]) -> Receipt fails Refused {
  spec horizon = now + (old @terms).heartbeat_seconds + (old @terms).grace_seconds

  claim if fails { identical(self, old self) }
  claim identical(@route, old @route) and @terms == old @terms

  // Neither an outdated message nor a repeat of the newest can move the bus or start a wait again.
  claim if succeeds and result is :outdated { @anchor() == (old self).anchor() }
  claim if @anchor() == (old self).anchor() { @course?.wait == (old @course)?.wait }

  // A doubt begins when a message is outdated by one from the future. It lasts until the depot
  // believes a message with another tick.
  claim if succeeds {
    @is_in_doubt()
      == ((result is :outdated and @anchor() is some(newest) and newest.tick > now)
        or ((old self).is_in_doubt() and @anchor()?.tick == (old self).anchor()?.tick))
  }

  // The depot only ever holds what a message said, with the tick at which that was sent.
  claim fails == not (wire.decode(old @route, bytes, now) succeeds)
  claim if succeeds and result is not :outdated {
    wire.decode(old @route, bytes, now) returns report and @anchor() == report.anchor
  }

  // The receipt says what the message was, and only one that was overtaken is outdated.
  claim if succeeds and wire.decode(old @route, bytes, now) returns report {
    if (old self).anchor() is some(newest) and report.anchor.tick < newest.tick <= horizon {
      result is :outdated
    } else {
      result == if report.kind is :heartbeat { Receipt.heartbeat } else { Receipt.correction }
    }
  }

  // Newer news is never replaced by older, unless the clock has been set back by more than a bus
  // may be silent.
  claim if (old self).anchor() is some(before) and before.tick <= horizon {
    @anchor() is some(after) and before.tick <= after.tick <= max(before.tick, now)
  }

  claim never panics
  claim never allocates
  claim terminates

  report = wire.decode(@route, bytes, now)

  // An anchor that's after `now` dates from before the depot's clock was set back. Keeping it
  // shuts out every message until the clock catches up, so it's dropped if that would take long.
  if edit @course is some(held)
      and report.anchor.tick < held.anchor.tick <= now + @terms.longest_silence() {
    if held.anchor.tick > now { held.is_in_doubt = true }
    return :outdated
  }

  @course = Course.after(@course, @route, @terms, report.anchor)
  match report.kind {
    :correction => :correction
    :heartbeat => :heartbeat
  }
}

// Returns what to show at a tick. It takes constant time, and needn't be called at every tick.
pub fn Tracker.sighting(self, now: Tick) -> Sighting {
  claim (result is :unheard) == (@anchor() is none)

  // A bus is stale exactly when its heartbeat is overdue, or its newest message is in doubt.
  claim if @anchor() is some(last) and last.tick <= now {
    (result is :stale(_, _))
      == (now > last.tick + @terms.heartbeat_seconds + @terms.grace_seconds or @is_in_doubt())
  }

  // If the clock is set back to before the newest message, that's no sign of life.
  claim if @anchor() is some(last) and now < last.tick { result is :stale(_, _) }

  // A stale bus stays where its newest message put it.
  claim if result is :stale(place, tick) {
    @anchor() is some(last) and tick == last.tick and place == last.guess.place(@route)
  }

  claim never panics
  claim never allocates
  claim terminates

  course = @course else return :unheard
  if course.is_live(@terms, now) {
    :live(course.anchor.predict(@route, now).place(@route))
  } else {
    :stale(course.anchor.guess.place(@route), course.anchor.tick)
  }
}

// Returns when the bus will be at the stop with this number. It needn't be called at every tick.
pub fn Tracker.forecast(self, now: Tick, stop: Int) -> Forecast fails NoSuchStop {
  claim fails == not (0 <= stop < @route.stops.size)

  // Only a bus that's live and on its route is given a time, and it is unless it has passed.
  claim if succeeds {
    match @sighting(now) {
      :unheard => result is :unheard
      :stale(_, _) => result is :stale
      :live(place) if place.along is none => result is :on_detour
      :live(_) => result is :at_stop(_) | :due(_) or (result is :passed and not @route.is_loop)
    }
  }

  // No time is in the past, and only a margin makes a stop due now.
  claim if succeeds and result is :at_stop(leaving) { leaving >= now }
  claim if succeeds and result is :due(tick) { tick >= now and tick + @terms.margin_seconds > now }

  claim never panics
  claim never allocates
  claim terminates

  number = checked_stop(@route, stop)
  forecast_for(@course else return :unheard, @route, @terms, now, number)
}

internal spec fn Tracker.anchor(self) -> Anchor? { @course?.anchor }

internal spec fn Tracker.is_in_doubt(self) -> Bool {
  @course is some(course) and course.is_in_doubt
}

// Whether this is what another tracker would be with no margin.
internal spec fn Tracker.is_plain_twin_of(self, other: Tracker) -> Bool {
  identical(self, Tracker { ..other, terms: other.terms.without_margin() })
}
