// Which pass a bus is on after a gap in its positions, through the package's public calls.
import surprises { Route }
import ../core/samples { at, leg }
import ./pair { Pair }

// It goes round a block of 600 m, and so drives the street from 800 to 1000 twice.
fn round_a_block() -> Route {
  block = [leg(1000, 0), leg(1000, 100, 20), leg(800, 100), leg(800, 0)]
  Route.new(at(0, 0), block + [leg(2000, 0)])
}

// A bus that has kept to that route's timetable up to a tick, which is no later than its first
// stop.
fn driven_until(last: Int) -> Pair {
  var pair = Pair.new(round_a_block())
  for now in 0..=last {
    pair.observe(now, min(10 * now, 1000), max(10 * now - 1000, 0))
  }

  pair
}

test "a bus that drives round a block with no GPS isn't moved back to the earlier pass" {
  var pair = driven_until(105)
  for now in 160..=173 { pair.observe(now, min(10 * now - 800, 900), 0) }
  expect pair.along(173) == 1500 and pair.forecasts(173) == [:passed, :due(283)]
}

test "one that's no more than the tolerance back after a gap keeps its pass" {
  (x, along) = each((890, 890), (870, 870), (869, 1469))
  var pair = driven_until(90)
  pair.observe(150, x, 0)
  expect pair.along(150) == along
}
