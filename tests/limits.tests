// Limits that README.md admits to, through the package's public calls. These answers aren't what a
// rider would want, so if one gets better, change README.md with it.
import surprises { Bus, OutOfOrder, Route, Terms, Tracker }
import ../core/samples { at, leg, layover_route, place }
import ./pair { Pair, driven }

test "a bus that queues just short of a stop is never shown at it" {
  pair = driven(layover_route(), 240, t => at(if t <= 119 { min(10 * t, 965) } else { 990 }, 0))
  expect pair.tracker.sighting(240) == :live(place(965))
  expect pair.forecasts(240) == [:due(244), :due(464)]
}

test "a bus that skips its layover leaves before its time" {
  var pair = driven(layover_route(), 103, t => at(10 * t, 0))
  expect pair.forecasts(103) == [:at_stop(217), :due(317)]
  pair.observe(104, 1040, 0)
  expect pair.forecasts(104) == [:passed, :due(200)]
}

// Drives a lap of a loop that has a stop of 20 s at (1000, 0), and is back at tick 221.
fn after_a_lap(route: Route) -> Pair {
  driven(
    route,
    221,
    t => at(if t <= 121 { (10 * t - 10).clamp(0, 1000) } else { 2210 - 10 * t }, 0),
  )
}

test "a loop that lists its terminus twice only waits for the first of the two stop times" {
  lap = [leg(1000, 0, 20), leg(0, 0, 180)]
  expect after_a_lap(Route.new(at(0, 0), [leg(0, 0, 1)] + lap)).forecasts(221)[0] == :at_stop(221)
  expect after_a_lap(Route.new(at(0, 0), lap)).forecasts(221)[1] == :at_stop(398)
}

test "a bus that drives its route backward is still due" {
  pair = driven(layover_route(), 130, t => at(min(10 * t, 1800 - 10 * t), 0))
  expect pair.tracker.sighting(130) == :live(place(520))
  expect pair.forecasts(130) == [:due(178), :due(398)]
}

test "a detour that crosses the route gives false times" {
  route = Route.new(at(0, 0), [leg(1000, 0, 20), leg(1000, 300, 20), leg(0, 300)])
  var pair = driven(route, 50, t => at(10 * t, 0))
  for now in 51..=100 {
    pair.observe(now, 500, min(10 * now - 500, 280))
    if now == 70 {
      expect pair.forecasts(now) == [:on_detour, :on_detour, :on_detour]
    }
  }

  expect pair.along(100) == 1800 and pair.forecasts(100) == [:passed, :passed, :due(150)]
}

test "a working bus goes stale unless the grace covers the gap between its positions" {
  (grace_seconds, is_covered) = each<(u32, Bool)>((10, false), (14, true))
  var pair = Pair.new(layover_route(), Terms { grace_seconds })
  for now in 0..=100 {
    if now % 25 == 0 { pair.observe(now, 0, 0) }
    if now < 95 { continue }
    expect (pair.tracker.sighting(now) is :live(_)) == (is_covered or now is 95 | 100)
  }
}

test "one tick from the future shuts out a bus's positions until it restarts" {
  var pair = Pair.new(layover_route())
  pair.observe(0, 0, 0)
  expect pair.bus.observe(604_800, at(10, 0)) is not none
  expect pair.bus.observe(2, at(20, 0)) fails OutOfOrder { tick: 2, previous: 604_800 }
  pair.restart_bus()
  pair.observe(3, 30, 0)
  expect pair.tracker.sighting(3) == :live(place(30))
}

test "a message that's 9 to 18 hours late is refused like an early one, and believed later" {
  (refused, offered_again) = each((999, 1000), (40_000, 66_536))
  var bus = Bus.new(layover_route()), tracker = Tracker.new(layover_route())
  message = bus.observe(1000, at(400, 0)) else panic("a bus begins with a message")
  expect tracker.receive(refused, message.bytes()) fails :ahead_of_clock
  expect tracker.sighting(refused) == :unheard
  _ = tracker.receive(offered_again, message.bytes())
  expect tracker.sighting(offered_again) == :live(place(400))
}
