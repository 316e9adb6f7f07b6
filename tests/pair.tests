// A bus and its depot, for the tests of forecasts.
import surprises { Bus, Forecast, Point, Route, Terms, Tracker }
import ../core/samples { shuttle_loop }

pub data Pair { bus: Bus, tracker: Tracker }

pub fn Pair.new(route: Route, terms: Terms = Terms {}) -> Pair {
  Pair { bus: Bus.new(route, terms), tracker: Tracker.new(route, terms) }
}

// The message, if there is one, arrives at once.
pub fn Pair.observe(edit self, now: Int, x: Int, y: Int) {
  if @bus.observe(now, Point { x, y }) is some(message) {
    _ = @tracker.receive(now, message.bytes())
  }
}

pub fn Pair.restart_bus(edit self) { @bus = Bus.new(@bus.route, @bus.terms) }

pub fn Pair.along(self, now: Int) -> Int { @bus.guess(now)?.along else panic("it's on the route") }

// Returns the forecast for each stop, and expects both sides to give it.
pub fn Pair.forecasts(self, now: Int) -> List<Forecast> {
  var forecasts = List<Forecast>()
  for stop in 0..@bus.route.stops.size {
    expect @bus.forecast(now, stop) == @tracker.forecast(now, stop)
    forecasts.push(@tracker.forecast(now, stop))
  }

  forecasts
}

pub fn seen_once(route: Route, now: Int, x: Int, y: Int, terms: Terms = Terms {}) -> Pair {
  var pair = Pair.new(route, terms)
  pair.observe(now, x, y)
  pair
}

// A bus that has kept to the shuttle loop's timetable up to a tick, which is no later than its
// second stop.
pub fn on_time_until(last: Int, terms: Terms = Terms {}) -> Pair {
  var pair = Pair.new(shuttle_loop(), terms)
  for now in 0..=last {
    pair.observe(now, min(10 * now, 500) + (10 * now - 700).clamp(0, 500), 0)
  }

  pair
}

// A bus that has observed at every tick from 0 to `last`.
pub fn driven(
  route: Route,
  last: Int,
  position_at: fn(Int) -> Point,
  terms: Terms = Terms {},
) -> Pair {
  var pair = Pair.new(route, terms)
  for now in 0..=last {
    position = position_at(now)
    pair.observe(now, position.x, position.y)
  }

  pair
}
