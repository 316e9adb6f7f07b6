// When a bus will be at a stop.
import ./course { Course, WaitEnd }
import ./predictor { Tick }
import ./route { Route, Step }

// `at_stop` has the tick of leaving, and `due` the tick of arriving. They're Ints, since they may
// be after the last Tick.
pub type Forecast = unheard | stale | on_detour | at_stop(Int) | due(Int) | passed

pub data NoSuchStop { number: Int }

NoSuchStop is Shown {
  fn text(self) -> Text { "the route has no stop number {@number}" }
}

internal fn checked_stop(route: Route, number: Int) -> Size fails NoSuchStop {
  if not (0 <= number < route.stops.size) { fail NoSuchStop { number } }
  number
}

internal fn forecast_for(course: Course, now: Tick, stop: Size) -> Forecast {
  require stop < course.route.stops.size
  claim never panics

  forecast = without_margin(course, now, stop)
  :due(tick) = forecast else return forecast

  // No time may be in the past, so a stop that's nearer than the margin is due now.
  :due(max(tick - course.terms.margin_seconds, now))
}

fn without_margin(course: Course, now: Tick, stop: Size) -> Forecast {
  require stop < course.route.stops.size

  if not course.is_live(now) { return :stale }
  step = course.step_at(now) else return :on_detour
  here = course.stop_at(now) else return by_timetable(course.route, step, now, stop)

  leaving = max(course.wait_ends_at(now, here), now)
  if here == stop { return :at_stop(leaving) }
  by_timetable(course.route, course.route.stops[here].leaves, leaving, stop)
}

// Returns the forecast for a bus that keeps to the timetable from a step, which it leaves at a
// tick.
fn by_timetable(route: Route, step: Step, tick: WaitEnd, stop: Size) -> Forecast {
  require stop < route.stops.size, step < route.steps

  if route.seconds_to_stop(step, stop) is some(seconds) { :due(tick + seconds) } else { :passed }
}
