// Which pass a bus's first position belongs to, through the package's public calls.
import surprises { Route }
import ../core/samples { at, leg }
import ./pair { Pair, seen_once }

// It goes round a block, and then through its start and along its first street again.
fn through_start() -> Route {
  block = [leg(1000, 0, 20), leg(1000, 400), leg(0, 400, 20), leg(0, 0)]
  Route.new(at(0, 0), block + [leg(1000, 0), leg(2000, 0)])
}

test "a bus at the start of its route has all its stops ahead, even if it has restarted" {
  var pair = Pair.new(through_start())
  if each(false, true) {
    pair.observe(0, 0, 200)
    pair.restart_bus()
  }

  pair.observe(0, 0, 0)
  expect pair.along(0) <= 1 and pair.forecasts(0) == [:due(100), :due(260), :due(520)]
  for now in 1..=100 { pair.observe(now, 10 * now, 0) }
  expect pair.forecasts(100)[0] == :at_stop(117)
}

test "a first position is on the first pass within the tolerance of the start, but not farther" {
  expect seen_once(through_start(), 0, 0, 20).along(0) <= 1
  expect seen_once(through_start(), 0, 0, 31).along(0) == 2769
}

test "on a loop, the end counts as the start" {
  lap = [leg(500, 0), leg(0, 0, 20)]
  var pair = seen_once(Route.new(at(0, 0), lap + [leg(0, 500), leg(0, 0, 60)]), 0, 0, 0)
  expect pair.along(0) == 2000 and pair.forecasts(0) == [:due(100), :at_stop(0)]
  for now in 1..=30 { pair.observe(now, 10 * now, 0) }
  expect pair.forecasts(30)[0] == :due(100)
}

// The first step of the timetable is at (1, 0), so it's just too far from (0, 30).
test "a first pass that's too far only by rounding is taken up at the next correction" {
  var pair = seen_once(through_start(), 0, 0, 30)
  expect pair.along(0) == 2770
  pair.observe(1, 40, 0)
  expect pair.along(1) == 40
}

test "a bus that's first seen on a detour isn't put on the first pass" {
  var pair = seen_once(through_start(), 0, 200, 200)
  pair.observe(1, 0, 20)
  expect pair.along(1) == 2780
}
