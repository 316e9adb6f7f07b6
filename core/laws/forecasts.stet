// When a bus is due at its stops, and when it leaves them.
part of proved

// Two that are in step, and remember the same wait, give the same forecasts for any tick.
pub proof fn forecast_alike(bus: Bus, tracker: Tracker, now: Tick, stop: Int) {
  require are_in_step(bus, tracker), wait_alike(bus, tracker)
  claim (bus.forecast(now, stop) succeeds) == (tracker.forecast(now, stop) succeeds)
  claim if tracker.forecast(now, stop) returns answer { bus.forecast(now, stop) == answer }
}

// Whether a stop comes before the one that a live bus is at, or else before where it's shown.
spec fn is_behind(tracker: Tracker, now: Tick, stop: Int) -> Bool {
  :live(place) = tracker.sighting(now) else return false
  along = place.along else return false
  if tracker.route.stop_at(along, tracker.terms.tolerance) is some(here) { return stop < here }
  tracker.route.stops.get(stop) is some(other) and other.along < along
}

// A stop is behind exactly when the timetable gets to it by the step that forecasts count from.
proof fn behind_by_timetable(tracker: Tracker, now: Tick, stop: Size) {
  require stop < tracker.route.stops.size

  spec route = tracker.route
  spec terms = tracker.terms
  spec stops = route.stops
  claim if tracker.course is some(course)
      and tracker.sighting(now) is :live(_)
      and course.step_at(route, now) is some(step) {
    from = if course.stop_at(route, terms, now) is some(here) { stops[here].leaves } else { step }
    course.stop_at(route, terms, now) == stop
      or is_behind(tracker, now, stop) == (stops[stop].arrives <= from)
  }

  if tracker.course is some(course)
      and course.is_live(terms, now)
      and course.step_at(route, now) is some(step) {
    stop_is_on_one_side(route, step, stop)
  }
}

// A stop is passed exactly when it's behind the bus on a route that isn't a loop.
pub proof fn passed_if_behind(tracker: Tracker, now: Tick, stop: Size) {
  require stop < tracker.route.stops.size
  claim (tracker.forecast(now, stop) is :passed)
    == (is_behind(tracker, now, stop) and not tracker.route.is_loop)

  behind_by_timetable(tracker, now, stop)
}

// Stops are due in the order that the bus reaches them. That's by number, apart from those behind
// it, which come after the rest.
pub proof fn due_in_order(tracker: Tracker, now: Tick, low: Size, high: Size) {
  require low < high < tracker.route.stops.size
  claim if tracker.forecast(now, low) is :due(low_tick)
      and tracker.forecast(now, high) is :due(high_tick) {
    if is_behind(tracker, now, low) and not is_behind(tracker, now, high) {
      high_tick <= low_tick
    } else {
      low_tick <= high_tick
    }
  }

  // Both times are counted from one step, so it's enough to know which side of it each stop is on.
  behind_by_timetable(tracker, now, low)
  behind_by_timetable(tracker, now, high)  // The prover can find this one by itself.
}

// With any margin, no stop is due before the bus leaves the one that it's at. With none, it's
// later.
pub proof fn due_after_leaving(tracker: Tracker, now: Tick, here: Size, other: Size) {
  require here < tracker.route.stops.size, other < tracker.route.stops.size
  claim if tracker.forecast(now, here) is :at_stop(leaving)
      and tracker.forecast(now, other) is :due(tick) {
    leaving <= tick and leaving < tick + tracker.terms.margin_seconds
  }
}

// The same goes for the bus's own display, whatever the depot has heard.
pub proof fn due_after_leaving_on_bus(bus: Bus, now: Tick, here: Size, other: Size) {
  require here < bus.route.stops.size, other < bus.route.stops.size
  claim if bus.forecast(now, here) is :at_stop(leaving) and bus.forecast(now, other) is :due(tick) {
    leaving <= tick
  }
}

// Whether a bus is at a stop and leaving at a tick, or is on a detour and remembers that.
spec fn is_leaving(tracker: Tracker, now: Tick, stop: Size, leaving: Int) -> Bool {
  tracker.forecast(now, stop) returns answer and match answer {
    :at_stop(tick) => tick == leaving
    :on_detour =>
      tracker.course?.wait is some(wait) and wait.stop == stop and max(wait.ends, now) == leaving
    else => false
  }
}

// A live bus's next message puts it on a detour, keeps it on one or puts it back at its stop. It's
// leaving when it was going to, or now if that has passed. So no detour starts a wait again,
// however many messages it takes.
pub fn come_back(edit tracker: Tracker, now: Tick, bytes: [u8], stop: Size, leaving: Int) {
  proved require now > 0 and is_leaving(tracker, now - 1, stop, leaving)
  proved require tracker.sighting(now) is :live(_)
  proved require wire.decode(tracker.route, bytes, now) returns report and report.anchor.tick == now
  claim succeeds
  claim if tracker.forecast(now, stop) is :on_detour | :at_stop(_) {
    is_leaving(tracker, now, stop, max(leaving, now))
  }

  _ = tracker.receive(now, bytes)
}

// Nor is the wait forgotten between a detour's messages.
pub proof fn stay_away(tracker: Tracker, before: Tick, now: Tick, stop: Size, leaving: Int) {
  require before <= now, is_leaving(tracker, before, stop, leaving)
  claim if tracker.forecast(now, stop) is :on_detour {
    is_leaving(tracker, now, stop, max(leaving, now))
  }
}
