import ./route { Route }
import ./samples { at, leg, readme_route, shuttle_loop }

fn listed(route: Route) -> List<(Int, Int, Int, Int)> {
  route.stops.map(
    stop => (Int(stop.point.x), Int(stop.point.y), stop.along, Int(stop.stop_seconds))
  )
}

test "a route's stops are where it waits, and its end if it isn't a loop" {
  expect listed(readme_route()) == [(1000, 0, 1000, 20), (1000, 500, 1500, 0)]
  expect listed(Route.new(at(0, 0), [leg(10, 0), leg(30, 0, 5)])) == [(30, 0, 30, 5)]
  expect listed(Route.new(at(0, 0), [leg(10, 0, 65_535)])) == [(10, 0, 10, 65_535)]
}

test "a place that's served twice is two stops" {
  expect listed(shuttle_loop())
    == [(500, 0, 500, 20), (1000, 0, 1000, 120), (500, 0, 1500, 20), (0, 0, 2000, 60)]
}

test "a loop may have no stops" {
  route = Route.new(at(0, 0), [leg(10, 0), leg(0, 0)])
  expect route.stops.is_empty() and route.stop_at(20, 30) is none
}

test "a bus is at a stop up to exactly the tolerance away, even across a loop's start" {
  expect readme_route().stop_at(each(970, 1000, 1030), 30) == 0
  expect readme_route().stop_at(each(0, 969, 1031), 30) is none
  expect shuttle_loop().stop_at(each(1970, 2000, 0, 30), 30) == 3
  expect shuttle_loop().stop_at(each(1969, 31), 30) is none
}

test "the nearest stop wins, and then the lowest number" {
  route =
    Route.new(at(0, 0), [leg(0, 0, 5), leg(20, 0, 5), leg(20, 0, 5), leg(40, 0, 5), leg(0, 0, 5)])
  expect [10, 11, 30, 31, 59, 60, 80].map(along => route.stop_at(along, 30) else -1)
    == [0, 1, 1, 3, 3, 0, 0]
}
