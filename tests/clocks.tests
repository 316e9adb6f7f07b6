// What the depot shows after the shared clock is set back, through the package's public calls.
import random
import surprises { Route, Row, Terms, board }
import ../core/samples { at, leg, layover_route, place }
import ./pair { Pair }

test "a bus that restarts on a clock that's set back is stale until it sends something newer" {
  var pair = Pair.new(Route.new(at(0, 0), [leg(5000, 0)]))
  for now in 0..=120 { pair.observe(now, 10 * now, 0) }
  last_report = try pair.bus.guess(120)
  pair.restart_bus()
  for now in 100..=163 {
    pair.observe(now, 1200, 0)
    expect pair.tracker.sighting(now) == :stale(last_report, 120)
    expect pair.tracker.forecast(now, 0) == :stale
    expect board([pair.tracker], now, at(5000, 0), 0) == [Row { bus: 0, stop: 0, forecast: :stale }]
  }

  pair.observe(164, 1200, 0)
  expect pair.tracker.sighting(164) == :live(place(1200))
  expect pair.forecasts(164) == [:due(544)]
}

test "a bus that doesn't restart stays stale if an old message arrives while the clock is behind" {
  has_copy = each(true, false)
  var pair = Pair.new(layover_route())
  first = try pair.bus.observe(0, at(0, 0))
  _ = pair.tracker.receive(0, first.bytes())
  for now in 1..=110 { pair.observe(now, 10 * min(now, 40), 0) }
  if has_copy { expect pair.tracker.receive(50, first.bytes()) == :outdated }
  for now in 50..=163 {
    if now > 110 { pair.observe(now, 400, 0) }
    is_live = now >= if has_copy { 163 } else { 103 }
    expect pair.tracker.sighting(now)
      == if is_live { :live(place(400)) } else { :stale(place(400), 103) }
  }
}

test "a bus that was only stale because of a doubt goes on with its wait" {
  var pair = Pair.new(layover_route())
  first = try pair.bus.observe(0, at(0, 0))
  _ = pair.tracker.receive(0, first.bytes())
  for now in 1..=130 { pair.observe(now, 10 * min(now, 100), 0) }
  _ = pair.tracker.receive(110, first.bytes())
  expect pair.tracker.forecast(130, 0) == :stale
  for now in 131..=180 { pair.observe(now, 1000, 0) }
  expect pair.forecasts(180) == [:at_stop(217), :due(317)]
}

// The bus restarts at random, and whenever the clock is set back. Each message arrives at once.
test "on any clock, a bus is live exactly when its last message is known to be the newest" (
  seed: u32,
) {
  var rng = random.new(seed)
  terms = Terms { heartbeat_seconds: u32(rng.between(1, 12)), grace_seconds: u32(rng.below(4)) }
  longest_silence = Int(terms.heartbeat_seconds) + terms.grace_seconds
  var pair = Pair.new(layover_route(), terms), now = 100_000, x = 0, speed = 10
  var newest = 0, is_known = true
  for _ in 0..1000 {
    now += 1
    is_set_back = rng.chance(0.05)
    if is_set_back { now -= rng.between(1, 2 * longest_silence + 2) }
    if is_set_back or rng.chance(0.02) { pair.restart_bus() }
    if rng.chance(0.1) { speed = rng.between(-10, 20) }
    x = (x + speed).floor_mod(2000)

    if pair.bus.observe(now, at(x, 0)) is some(message) {
      _ = pair.tracker.receive(now, message.bytes())
      if now > newest or now < newest - longest_silence {
        (newest, is_known) = (now, true)
      } else if now < newest {
        is_known = false
      }
    }

    if is_known {
      expect pair.tracker.sighting(now) is :live(shown) and shown.point.is_within(30, at(x, 0))
    } else {
      expect pair.tracker.sighting(now) is :stale(_, heard) and heard == newest
    }
  }
}
