// When a wait at a stop goes on and when it starts again, through the package's public calls.
import random
import surprises { Route, Terms, Tracker }
import ../core/samples { at, leg, shuttle_loop, layover_route }
import ./pair { Pair, held_at, seen_once }

test "one bad position that's off the route doesn't start a wait again" {
  var pair = held_at(layover_route(), 1000, 199)
  pair.observe(200, 1000, 35)
  expect pair.forecasts(200) == [:on_detour, :on_detour]
  pair.observe(201, 1000, 0)
  expect pair.forecasts(201) == [:at_stop(217), :due(317)]
}

test "a bad position on the route restarts a wait unless it's up to twice the tolerance past" {
  (x, leaving) = each((1060, 217), (1061, 321), (960, 321))
  var pair = held_at(layover_route(), 1000, 199)
  pair.observe(200, x, 0)
  pair.observe(201, 1000, 0)
  expect pair.forecasts(201) == [:at_stop(leaving), :due(leaving + 100)]
}

test "a heartbeat that shows a guess that has just driven on doesn't start a wait again" {
  var pair = Pair.new(Route.new(at(0, 0), [leg(1000, 0, 137), leg(2000, 0)]))
  for now in 0..=240 { pair.observe(now, min(10 * now, 1005), 0) }
  expect pair.forecasts(240)[0] == :passed
  pair.observe(241, 1005, 0)
  expect pair.forecasts(241) == [:at_stop(241), :due(341)]
}

// The bus keeps to the timetable as far as its first stop. It then takes detours of any length,
// from any tick, before or after its wait is over.
test "a bus that leaves a stop for a detour, and comes straight back, keeps its time of leaving" (
  seed: u32,
) {
  var rng = random.new(seed)
  route = if rng.chance(0.5) { layover_route() } else { shuttle_loop() }
  terms = Terms { tolerance: rng.between(10, 50), heartbeat_seconds: u32(rng.between(1, 90)) }
  x = route.stops[0].point.x
  var pair = Pair.new(route, terms), now = x / 10
  for tick in 0..=now { pair.observe(tick, 10 * tick, 0) }
  :at_stop(leaving) = pair.forecasts(now)[0] else panic("it's at its first stop")

  for _ in 0..10 {
    for _ in 0..rng.between(1, [1, 5, 100][rng.below(3)]) {
      now += 1
      pair.observe(now, x + rng.between(-40, 40), 2 * terms.tolerance + rng.between(1, 40))
      expect pair.forecasts(now)[0] == :on_detour
    }

    now += 1
    pair.observe(now, x, 0)
    expect pair.forecasts(now)[0] == :at_stop(max(leaving, now))
    for _ in 0..rng.below(30) {
      now += 1
      pair.observe(now, x, 0)
    }
  }
}

test "a wait lasts through any mix of detours and positions just past its stop" {
  (far, leaving) = each((1060, 217), (1061, 324))
  var pair = held_at(layover_route(), 1000, 199)
  for ticks, (x, y) in [(1000, 35), (far, 0), (1060, 100), (1040, 0), (1000, 0)] {
    pair.observe(200 + ticks, x, y)
  }

  expect pair.forecasts(204) == [:at_stop(leaving), :due(leaving + 100)]
}

test "past a stop goes forward round a loop" {
  (x, leaving) = each((60, 12), (61, 132))
  route = Route.new(at(0, 0), [leg(500, 0), leg(0, 500), leg(0, 0, 120)])
  var pair = seen_once(route, 10, 0, 0)
  pair.observe(11, x, 0)
  pair.observe(12, 0, 0)
  expect pair.forecasts(12) == [:at_stop(leaving)]
}

test "a wait is forgotten if the bus is stale before its detour" {
  (left, leaving) = each((190, 217), (191, 312))
  var pair = held_at(layover_route(), 1000, 120)
  pair.observe(left, 1000, 100)
  pair.observe(left + 1, 1000, 0)
  expect pair.forecasts(left + 1)[0] == :at_stop(leaving)
}

test "after a loss, the sides agree once a message is over twice the tolerance from every stop" {
  var pair = held_at(layover_route(), 1000, 149)
  _ = pair.bus.observe(150, at(500, 0))
  for ticks, x in [1061, 1000] { pair.observe(151 + ticks, x, 0) }
  expect pair.forecasts(152) == [:at_stop(272), :due(372)]
}

test "a bus that restarts at a stop is leaving now, and the depot keeps its wait" {
  var pair = held_at(layover_route(), 1000, 149)
  pair.restart_bus()
  pair.observe(150, 1000, 0)
  expect pair.tracker.forecast(150, 0) == :at_stop(217)
  expect pair.bus.forecast(150, 0) == :at_stop(150)
}

test "after either side restarts, they agree once a message is well away from every stop" {
  var pair = held_at(layover_route(), 1000, 149)
  if each(false, true) { pair.restart_bus() } else { pair.tracker = Tracker.new(layover_route()) }
  for now in 150..=180 { pair.observe(now, 1000, 0) }
  pair.observe(181, 1100, 0)
  expect pair.forecasts(181) == [:passed, :due(271)]
}
