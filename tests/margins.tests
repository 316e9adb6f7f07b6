// Examples of a margin on due times, through the package's public calls.
import surprises { Route, Terms }
import ../core/samples { at, leg, readme_route }
import ./pair { Pair, held_at, on_time_until, seen_once }

fn margin(seconds: u16) -> Terms { Terms { margin_seconds: seconds } }

test "each stop is due earlier by the margin, until the bus is stale" {
  expect held_at(readme_route(), 400, 20, margin(30)).forecasts(20) == [:due(70), :due(150)]
  pair = held_at(readme_route(), 400, 110, margin(30))
  expect pair.forecasts(110) == [:due(140), :due(220)]
  expect pair.forecasts(173) == [:due(203), :due(283)]
  expect pair.forecasts(174) == [:stale, :stale]
}

test "there's no margin unless it's set" {
  expect held_at(readme_route(), 400, 20, Terms {}).forecasts(20) == [:due(100), :due(180)]
}

test "the same bytes are sent with a margin, and the bus is shown at the same place" {
  var plain = Pair.new(readme_route())
  var early = Pair.new(readme_route(), margin(30))
  var sent_at = List<Int>()
  for now in 0..=110 {
    position = at(10 * min(now, 40), 0)
    message = early.bus.observe(now, position)
    expect plain.bus.observe(now, position)?.bytes() == message?.bytes()
    if message is some(sent) {
      sent_at.push(now)
      _ = plain.tracker.receive(now, sent.bytes())
      _ = early.tracker.receive(now, sent.bytes())
    }
  }

  expect sent_at == [0, 43, 103]
  for pair in [plain, early] {
    expect pair.tracker.sighting(110) is :live(place) and place.point == at(400, 0)
  }
}

test "the tick of leaving has no margin" {
  expect held_at(readme_route(), 1000, 110, margin(30)).forecasts(110) == [:at_stop(117), :due(147)]
  expect held_at(readme_route(), 1000, 140, margin(30)).forecasts(140) == [:at_stop(140), :due(170)]
}

test "passed, on a detour and unheard are the same with a margin" {
  expect seen_once(readme_route(), 100, 1000, 31, margin(30)).forecasts(100) == [:passed, :due(127)]
  expect seen_once(readme_route(), 100, 1000, 500, margin(30)).forecasts(100)
    == [:passed, :at_stop(100)]
  expect seen_once(readme_route(), 100, 400, 300, margin(30)).forecasts(100)
    == [:on_detour, :on_detour]
  expect Pair.new(readme_route(), margin(30)).forecasts(100) == [:unheard, :unheard]
}

test "the margin is taken off once, however many stops are on the way" {
  expect on_time_until(100, margin(15)).forecasts(100)
    == [:due(455), :due(105), :due(275), :due(345)]
  expect on_time_until(200, margin(15)).forecasts(200)
    == [:due(452), :at_stop(237), :due(272), :due(342)]
}

test "a margin never puts a time in the past" {
  expect seen_once(readme_route(), 100, 700, 0, margin(29)).forecasts(100) == [:due(101), :due(181)]
  expect seen_once(readme_route(), 100, 700, 0, margin(30)).forecasts(100) == [:due(100), :due(180)]
  expect seen_once(readme_route(), 100, 700, 0, margin(31)).forecasts(100) == [:due(100), :due(179)]
  now = each(0, (1 << 48) - 1)
  expect seen_once(readme_route(), now, 0, 0, margin(65_535)).forecasts(now)
    == [:due(now), :due(now)]
}

test "a stop that's no more than the margin ahead is due when the bus leaves the one that it's at" {
  (now, seconds) = (each(100, 110), each(60, 70, 65_535))
  expect held_at(readme_route(), 1000, now, margin(u16(seconds))).forecasts(now)
    == [:at_stop(117), :due(117)]
  expect held_at(readme_route(), 1000, now, margin(59)).forecasts(now) == [:at_stop(117), :due(118)]
}

test "a stop that's more than the margin ahead keeps its whole margin, even after a close one" {
  var pair =
    Pair.new(Route.new(at(0, 0), [leg(500, 0, 120), leg(700, 0, 20), leg(900, 0)]), margin(30))
  for now in 0..=60 { pair.observe(now, 10 * min(now, 50), 0) }
  expect pair.forecasts(60) == [:at_stop(167), :due(167), :due(197)]
}
