// When a wait at a stop goes on and when it starts again, through the package's public calls.
import surprises { Route }
import ../core/samples { at, leg, route_l }
import ./pair { Pair }

// A bus that has kept to the timetable as far as a stop at (1000, 0), and waited up to a tick.
fn waited_until(last: Int, route: Route = route_l()) -> Pair {
  var pair = Pair.new(route)
  for now in 0..=last { pair.observe(now, 10 * min(now, 100), 0) }
  pair
}

test "one bad position that's off the route doesn't start a wait again" {
  var pair = waited_until(199)
  pair.observe(200, 1000, 35)
  expect pair.forecasts(200) == [:on_detour, :on_detour]
  pair.observe(201, 1000, 0)
  expect pair.forecasts(201) == [:at_stop(217), :due(317)]
}

test "nor does one that's up to twice the tolerance past the stop, but any other does" {
  (x, leaving) = each((1060, 217), (1061, 321), (960, 321))
  var pair = waited_until(199)
  pair.observe(200, x, 0)
  pair.observe(201, 1000, 0)
  expect pair.forecasts(201) == [:at_stop(leaving), :due(leaving + 100)]
}

test "nor does a heartbeat that shows a guess that has just driven on" {
  var pair = Pair.new(Route.new(at(0, 0), [leg(1000, 0, 137), leg(2000, 0)]))
  for now in 0..=240 { pair.observe(now, min(10 * now, 1005), 0) }
  expect pair.forecasts(240)[0] == :passed
  pair.observe(241, 1005, 0)
  expect pair.forecasts(241) == [:at_stop(241), :due(341)]
}
