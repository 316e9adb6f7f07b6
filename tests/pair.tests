// A bus and its depot, for any test in which the radio works.
import surprises { Bus, Forecast, Message, Place, Point, Route, Terms, Tracker }
import ../core/samples { at, shuttle_loop }

pub data Pair { bus: Bus, tracker: Tracker }

pub fn Pair.new(route: Route, terms: Terms = Terms {}) -> Pair {
  Pair { bus: Bus.new(route, terms), tracker: Tracker.new(route, terms) }
}

// Gives the bus a position. Its message, if there is one, arrives at once and is returned.
pub fn Pair.report(edit self, now: Int, position: Point) -> Message? {
  message = try @bus.observe(now, position)
  _ = @tracker.receive(now, message.bytes())
  message
}

pub fn Pair.observe(edit self, now: Int, x: Int, y: Int) { _ = @report(now, at(x, y)) }

pub fn Pair.restart_bus(edit self) { @bus = Bus.new(@bus.route, @bus.terms) }

// Returns where the depot shows the bus, which has to be live.
pub fn Pair.shown(self, now: Int) -> Place {
  :live(place) = @tracker.sighting(now) else panic("every message arrives")
  place
}

pub fn Pair.along(self, now: Int) -> Int { @bus.guess(now)?.along else panic("it's on the route") }

// Returns the forecast for each stop, and expects both sides to give it.
pub fn Pair.forecasts(self, now: Int) -> List<Forecast> {
  var forecasts = List<Forecast>()
  for stop in 0..@bus.route.stops.size {
    expect @bus.forecast(now, stop) == @tracker.forecast(now, stop)
    forecasts.push(@tracker.forecast(now, stop))
  }

  forecasts
}

pub fn seen_once(route: Route, now: Int, x: Int, y: Int, terms: Terms = Terms {}) -> Pair {
  var pair = Pair.new(route, terms)
  pair.observe(now, x, y)
  pair
}

// A bus that has observed at every tick from 0 to `last`.
pub fn driven(
  route: Route,
  last: Int,
  position_at: fn(Int) -> Point,
  terms: Terms = Terms {},
) -> Pair {
  var pair = Pair.new(route, terms)
  for now in 0..=last { _ = pair.report(now, position_at(now)) }
  pair
}

// A bus that has driven east at 36 km/h as far as x, and waited there up to a tick.
pub fn held_at(route: Route, x: Int, last: Int, terms: Terms = Terms {}) -> Pair {
  driven(route, last, t => at(min(10 * t, x), 0), terms)
}

// A bus that has kept to the shuttle loop's timetable up to a tick, no later than its second stop.
pub fn on_time_until(last: Int, terms: Terms = Terms {}) -> Pair {
  driven(shuttle_loop(), last, t => at(min(10 * t, 500) + (10 * t - 700).clamp(0, 500), 0), terms)
}
