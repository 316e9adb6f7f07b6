// Examples of forecasts, through the package's public calls.
import surprises { Forecast, NoSuchStop, Route, Terms }
import ../core/samples { at, leg, readme_route }
import ./pair { Pair, on_time_until, seen_once }

test "a new bus is unheard, and a number that isn't a stop's is refused" {
  var pair = Pair.new(readme_route())
  expect pair.forecasts(0) == [:unheard, :unheard]
  if each(false, true) { pair.observe(0, 0, 0) }
  number = each(2, -1, Int.min_value(), Int.max_value())
  expect pair.tracker.forecast(0, number) fails NoSuchStop { .. }
  expect pair.bus.forecast(0, number) fails NoSuchStop { .. }
}

test "a red light puts the stops off, until the bus is stale" {
  var pair = Pair.new(readme_route())
  for now in 0..=110 {
    pair.observe(now, 10 * min(now, 40), 0)
    if now == 20 { expect pair.forecasts(20) == [:due(100), :due(180)] }
  }

  expect pair.forecasts(110) == [:due(170), :due(250)]
  expect pair.forecasts(173) == [:due(233), :due(313)]
  expect pair.forecasts(174) == [:stale, :stale]
}

test "drift at a stop moves no forecast, whenever it's first asked for" {
  first_asked = each(96, 110)
  var pair = Pair.new(readme_route())
  for now in 0..=140 {
    (x, y) = if now <= 100 { (10 * now, 0) } else if now % 2 == 1 { (996, 0) } else { (1000, 4) }
    pair.observe(now, x, y)
    if now < first_asked { continue }
    if now == 96 { expect pair.forecasts(now) == [:due(100), :due(180)] }
    if 97 <= now <= 117 { expect pair.forecasts(now) == [:at_stop(117), :due(177)] }
  }

  expect pair.forecasts(140) == [:at_stop(140), :due(200)]
}

test "a wait doesn't start again when a guess that drove on is put back" {
  var pair = Pair.new(readme_route())
  for now in 0..=135 {
    if now % 15 == 0 { pair.observe(now, 10 * min(now, 100), 0) }
    if now == 100 { expect pair.forecasts(now)[0] == :at_stop(117) }
    if now == 130 { expect pair.forecasts(now) == [:passed, :due(180)] }
  }

  expect pair.forecasts(135) == [:at_stop(135), :due(195)]
}

test "a bus that's first heard at a stop is leaving now" {
  expect seen_once(readme_route(), 100, 1000, 30).forecasts(100) == [:at_stop(100), :due(160)]
  expect seen_once(readme_route(), 100, 1000, 31).forecasts(100) == [:passed, :due(157)]
  expect seen_once(readme_route(), 100, 1000, 500).forecasts(100) == [:passed, :at_stop(100)]
  expect seen_once(readme_route(), 100, 400, 300).forecasts(100) == [:on_detour, :on_detour]
}

test "a late message counts from when it was sent, and repeats change nothing" {
  var pair = Pair.new(readme_route())
  first = try pair.bus.observe(0, at(0, 0))
  _ = pair.tracker.receive(0, first.bytes())
  second = try pair.bus.observe(65, at(1000, 0))
  _ = pair.tracker.receive(69, second.bytes())
  expect pair.forecasts(69) == [:at_stop(85), :due(145)]
  for message in [first, second] { _ = pair.tracker.receive(72, message.bytes()) }
  expect pair.forecasts(75) == [:at_stop(85), :due(145)]
}

test "a bus that's heard at a stop after being stale is leaving now" {
  var pair = seen_once(readme_route(), 0, 0, 0)
  pair.observe(80, 1000, 0)
  expect pair.forecasts(80) == [:at_stop(80), :due(140)]
}

test "a bus has been stale if its next message is sent in the tick that it goes stale" {
  var in_time = seen_once(readme_route(), 0, 0, 0), overdue = copy in_time
  in_time.observe(70, 1000, 0)
  overdue.observe(71, 1000, 0)
  expect in_time.forecasts(71)[0] == :at_stop(90)
  expect overdue.forecasts(71)[0] == :at_stop(71)
}

test "a whole lap with no message doesn't start a wait again" {
  var pair = seen_once(Route.new(at(0, 0), [leg(500, 0), leg(0, 0, 20)]), 0, 0, 0)
  expect pair.forecasts(49)[0] is :due(_)
  pair.observe(50, 0, 0)
  expect pair.forecasts(50) == [:at_stop(50)]
}

test "a bus that only looked stale while its message was on its way still waits" {
  var pair = seen_once(readme_route(), 0, 0, 0)
  message = try pair.bus.observe(65, at(1000, 0))
  expect pair.tracker.forecast(75, 0) == :stale
  _ = pair.tracker.receive(75, message.bytes())
  expect pair.forecasts(75) == [:at_stop(85), :due(145)]
}

test "on a loop, a stop that's behind is due next time around" {
  expect on_time_until(0).forecasts(0) == [:due(50), :due(120), :due(290), :at_stop(0)]
  expect on_time_until(100).forecasts(100) == [:due(470), :due(120), :due(290), :due(360)]
  expect on_time_until(200).forecasts(200) == [:due(467), :at_stop(237), :due(287), :due(357)]
}

test "a bus is stale when the clock is set back, so it's leaving when it's next heard" {
  var pair = seen_once(readme_route(), 1000, 0, 0)
  pair.observe(1010, 1000, 0)
  expect pair.forecasts(1009) == [:stale, :stale]
  pair.bus = Pair.new(readme_route()).bus
  pair.observe(500, 1000, 0)
  expect pair.forecasts(500) == [:at_stop(500), :due(560)]
}

test "a time may be after the last tick" {
  last = (1 << 48) - 1
  expect seen_once(readme_route(), last, 400, 0).forecasts(last)
    == [:due(last + 60), :due(last + 140)]
}
