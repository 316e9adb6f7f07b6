// Which pass a bus is on after a gap in its positions, through the package's public calls.
import surprises { Point, Route }
import ../core/samples { at, leg }
import ./pair { Pair, driven }

// It goes round a block of 600 m, and so drives the street from 800 to 1000 twice.
fn round_a_block() -> Route {
  block = [leg(1000, 0), leg(1000, 100, 20), leg(800, 100), leg(800, 0)]
  Route.new(at(0, 0), block + [leg(2000, 0)])
}

// Where that route's timetable has a bus, up to its first stop.
fn on_timetable(tick: Int) -> Point { at(min(10 * tick, 1000), max(10 * tick - 1000, 0)) }

test "a bus that drives round a block with no GPS isn't moved back to the earlier pass" {
  var pair = driven(round_a_block(), 105, on_timetable)
  for now in 160..=173 { pair.observe(now, min(10 * now - 800, 900), 0) }
  expect pair.along(173) == 1500 and pair.forecasts(173) == [:passed, :due(283)]
}

test "a bus that's no more than the tolerance back after a gap keeps its pass" {
  (x, along) = each((890, 890), (870, 870), (869, 1469))
  var pair = driven(round_a_block(), 90, on_timetable)
  pair.observe(150, x, 0)
  expect pair.along(150) == along
}

test "a bus can have driven 30 m for each tick that it missed, and no more" {
  (missed, x, along) = each((18, 840, 1440), (18, 841, 841), (19, 841, 1441), (0, 840, 840))
  var pair = driven(round_a_block(), 90, on_timetable)
  pair.observe(91 + missed, x, 0)
  expect pair.along(91 + missed) == along
}

test "driving on goes forward round a loop, even for over half of it" {
  block = [leg(200, 0), leg(200, 100), leg(0, 100), leg(0, 0)]
  var pair =
    Pair.new(Route.new(at(0, 0), block + [leg(200, 0), leg(200, -50), leg(0, -50), leg(0, 0)]))
  for now in 0..=19 { pair.observe(now, 10 * now, 0) }
  pair.observe(40, 150, 0)
  expect pair.along(40) == 750
  pair.observe(60, 100, 0)
  expect pair.along(60) == 100
}

// These two positions are 48 m apart by the route, and 25 m in a straight line.
test "drift across the inside of a corner isn't going back, even after a gap" {
  var pair = driven(round_a_block(), 99, on_timetable)
  pair.observe(100, 992, 20)
  for now in 200..240 { pair.observe(now, 972, 5) }
  expect pair.along(239) == 972
}

test "a bus that one bad position has turned isn't driven on backward to an earlier pass" {
  var pair = driven(round_a_block(), 105, on_timetable)
  for ticks, x in [850, 900, 850] { pair.observe(160 + ticks, x, 0) }
  pair.observe(200, 950, 0)
  expect pair.along(200) == 1550
}

test "a bus whose last position before a gap was off its route isn't moved to an earlier pass" {
  var pair = driven(round_a_block(), 105, on_timetable)
  if each(false, true) { pair.observe(140, 900, 100) }
  pair.observe(141, 1040, 140)
  pair.observe(170, 850, 0)
  expect pair.along(170) == 1450
}

test "a bus that rejoins after a gap takes a pass that's ahead and goes its way" {
  var pair = Pair.new(Route.new(at(0, 0), [leg(1000, 0), leg(0, 0), leg(0, 1000)]))
  for now in 0..=40 { pair.observe(now, 10 * now, 0) }
  pair.observe(80, 800, 100)
  pair.observe(100, 700, 0)
  expect pair.along(100) == 1300
}
