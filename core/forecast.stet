// When a bus will be at a stop.
import ./course { Course, WaitEnd }
import ./predictor { Tick }
import ./route { Route, Step }
import ./terms { Terms }

// `at_stop` has the tick of leaving, and `due` the tick of arriving. They're Ints, since they may
// be after the last Tick.
pub type Forecast = unheard | stale | on_detour | at_stop(Int) | due(Int) | passed

pub data NoSuchStop { number: Int }

NoSuchStop is Shown {
  fn text(self) -> Text { "the route has no stop number {@number}" }
}

internal fn checked_stop(route: Route, number: Int) -> Size fails NoSuchStop {
  if not (0 <= number < route.stops.size) { fail NoSuchStop { number } }
  number
}

internal fn forecast_for(
  course: Course,
  route: Route,
  terms: Terms,
  now: Tick,
  stop: Size,
) -> Forecast {
  require stop < route.stops.size
  claim never panics

  if not course.is_live(terms, now) { return :stale }
  step = course.step_at(route, now) else return :on_detour
  here = course.stop_at(route, terms, now) else return by_timetable(route, terms, step, now, stop)

  leaving = max(course.wait_ends_at(route, terms, now, here), now)
  if here == stop { return :at_stop(leaving) }
  by_timetable(route, terms, route.stops[here].leaves, leaving, stop)
}

// Returns the forecast for a bus that keeps to the timetable from a step, which it leaves at a
// tick. The margin never makes a stop due before then.
fn by_timetable(route: Route, terms: Terms, step: Step, tick: WaitEnd, stop: Size) -> Forecast {
  require stop < route.stops.size, step < route.steps

  seconds = route.seconds_to_stop(step, stop) else return :passed
  :due(tick + max(seconds - terms.margin_seconds, 0))
}
