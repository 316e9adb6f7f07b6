import ./predictor { usual_pace }
import ./samples { corner, place }
import ./wire { Kind, Report }

// A message that puts the bus some meters along the corner route's first leg.
fn message(tick: Tick, meters: Int, kind: Kind = :correction) -> List<u8> {
  anchor = Anchor { tick, guess: :on_route(meters * 16 / 10 - 1, usual_pace) }
  copy wire.encode(corner(), Report { kind, anchor }).bytes()
}

test "a bus is unheard, then live, then stale, and then live again" {
  var tracker = Tracker.new(corner())
  expect tracker.sighting(1000) == :unheard
  expect tracker.receive(1000, message(1000, 100)) == :correction
  expect tracker.sighting(1000) == :live(place(100))
  expect tracker.sighting(1070) == :live(place(800))
  expect tracker.sighting(each(1071, (1 << 48) - 1)) == :stale(place(100), 1000)
  expect tracker.receive(2000, message(2000, 300, :heartbeat)) == :heartbeat
  expect tracker.sighting(2001) == :live(place(310))
}

test "a late message is caught up to the present" {
  var tracker = Tracker.new(corner())
  _ = tracker.receive(1008, message(1000, 100))
  expect tracker.sighting(1008) == :live(place(180))
}

test "a message that was overtaken changes nothing" {
  var tracker = Tracker.new(corner())
  _ = tracker.receive(1005, message(1005, 500))
  expect tracker.receive(1006, message(1004, 100)) == :outdated
  expect tracker.sighting(1006) == :live(place(510))
}

test "a repeat doesn't make a dead radio look alive" {
  var tracker = Tracker.new(corner())
  _ = tracker.receive(1000, message(1000, 100))
  _ = tracker.receive(1100, message(1000, 100))
  expect tracker.sighting(1100) == :stale(place(100), 1000)
}

test "a repeat revives no dead radio at any tick until its stamp comes round again" {
  var tracker = Tracker.new(corner())
  bytes = message(1000, 100)
  for now in 1071..1000 + (1 << 16) {
    _ = tracker.receive(now, bytes) catch :ahead_of_clock {}
    expect tracker.sighting(now) == :stale(place(100), 1000)
  }
}

test "noise is refused, and is no sign of life" {
  var tracker = Tracker.new(corner())
  expect tracker.receive(1000, [1, 2, 3, 4, 5, 6]) fails :bad_check
  expect tracker.sighting(1000) == :unheard
}

test "a depot whose clock is set back shows the bus as stale, until its next message" {
  var tracker = Tracker.new(corner())
  wrong = 1000 + (1 << 16)
  _ = tracker.receive(wrong, message(1000, 100))
  expect tracker.sighting(1001) == :stale(place(100), wrong)
  expect tracker.receive(1002, message(1002, 200)) == :correction
  expect tracker.sighting(1002) == :live(place(200))
}

test "an older message doesn't replace a newer one when the clock is set back a second" {
  var tracker = Tracker.new(corner())
  _ = tracker.receive(1010, message(1010, 600))
  expect tracker.receive(1009, message(1005, 100)) == :outdated
  expect tracker.sighting(1020) == :stale(place(600), 1010)
}

test "an older message causes no doubt once the clock has caught up" {
  var tracker = Tracker.new(corner())
  _ = tracker.receive(1010, message(1010, 600))
  expect tracker.receive(1010, message(1005, 100)) == :outdated
  expect tracker.sighting(1020) == :live(place(700))
}

test "a refused message causes no doubt while the clock is behind" {
  var tracker = Tracker.new(corner())
  _ = tracker.receive(1010, message(1010, 600))
  expect tracker.receive(1009, message(1010, 600)) fails :ahead_of_clock
  expect tracker.receive(1009, [1, 2, 3, 4, 5, 6]) fails :bad_check
  expect tracker.sighting(1020) == :live(place(700))
}

test "a doubt only ends with a message that's newer than the one in doubt" {
  var tracker = Tracker.new(corner())
  _ = tracker.receive(1010, message(1010, 600))
  _ = tracker.receive(1009, message(1005, 100))
  _ = tracker.receive(1020, message(each(1005, 1009, 1010), 600))
  expect tracker.sighting(1020) == :stale(place(600), 1010)
  _ = tracker.receive(1020, message(1010, 300))
  expect tracker.sighting(1020) == :stale(place(300), 1010)
  _ = tracker.receive(1020, message(1011, 300))
  expect tracker.sighting(1020) == :live(place(390))
}

test "a clock that's set back shuts messages out for no longer than a bus may be silent" {
  var tracker = Tracker.new(corner())
  _ = tracker.receive(1000, message(1000, 600))
  expect tracker.receive(930, message(930, 100)) == :outdated
  expect tracker.receive(929, message(929, 100)) == :correction
  expect tracker.sighting(929) == :live(place(100))
}
