import ./samples { at, corner, square }

// The bus is 100 m along at tick 1000.
fn along_at(route: Route, pace: Pace, now: Tick) -> Int? {
  anchor = Anchor { tick: 1000, guess: :on_route(10 * steps_per_second - 1, pace) }
  anchor.predict(route, now).place(route).along
}

test "a guess drives, waits at the stop, and drives on" {
  expect along_at(corner(), usual_pace, 1000) == 100
  expect along_at(corner(), usual_pace, 1020) == 300
  expect along_at(corner(), usual_pace, each(1090, 1110)) == 1000
  expect along_at(corner(), usual_pace, 1115) == 1050
  expect along_at(corner(), usual_pace, (1 << 48) - 1) == 1500
  expect along_at(square(), usual_pace, 1420) == 100
}

test "the pace scales the usual speed" {
  expect along_at(corner(), 0, 1020) == 100
  expect along_at(corner(), 2, 1020) == 200
  expect along_at(corner(), 7, 1020) == 450
}

test "a guess off the route stays where it is" {
  anchor = Anchor { tick: 5, guess: :off_route(at(-70, 300)) }
  expect anchor.predict(corner(), 500).place(corner()) == Place { point: at(-70, 300), along: none }
}

test "jumping to a tick is the same as going tick by tick" (step: u8, pace: Pace, is_loop: Bool) {
  route = if is_loop { square() } else { corner() }
  first = Anchor { tick: 0, guess: :on_route(Int(step) * 10, pace) }
  var latest = first
  for now in 1..900 {
    latest = Anchor { tick: now, guess: latest.predict(route, now) }
    expect latest.guess == first.predict(route, now)
  }
}
