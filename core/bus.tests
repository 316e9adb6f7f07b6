import ./route { Leg }
import ./samples { at, corner, leg }

// Where a bus on the corner route is if it keeps exactly to the usual times.
fn on_time(tick: Tick) -> Point {
  if tick <= 120 { at(min(tick * 10, 1000), 0) } else { at(1000, min((tick - 120) * 10, 500)) }
}

// Returns the tick, kind and size of each message that the bus sends on the corner route.
fn messages(ticks: Tick, position_at: fn(Tick) -> Point) -> List<(Int, Kind, Int)> {
  var bus = Bus.new(corner()), sent = List<(Int, Kind, Int)>()
  for now in 0..ticks {
    if bus.observe(now, position_at(now)) is some(message) {
      sent.push((now, message.kind, message.bytes().size))
    }
  }

  sent
}

test "a predictable bus says where it starts, and then sends only heartbeats" {
  expect messages(200, on_time)
    == [(0, :correction, 6), (60, :heartbeat, 6), (120, :heartbeat, 6), (180, :heartbeat, 6)]
}

test "a red light costs one correction to stop, and one to go" {
  sent = messages(90, now => on_time(if now < 20 { now } else { max(20, now - 40) }))
  expect sent == [(0, :correction, 6), (23, :correction, 6), (64, :correction, 6)]
}

test "a wait at a point that the route repeats costs one correction" {
  var bus = Bus.new(Route.new(at(0, 0), [leg(400, 0), leg(400, 0), leg(1000, 0)])), corrections = 0
  _ = bus.observe(0, at(0, 0))
  for now in 1..340 {
    if bus.observe(now, at(min(10 * now, 400), 0))?.kind == :correction { corrections += 1 }
  }

  expect corrections == 1
}

test "slow traffic costs one correction" {
  expect messages(60, now => at(now * 5, 0)) == [(0, :correction, 6), (6, :correction, 6)]
}

test "a correction sets the nearest pace, from standing still to 1¾ of the usual speed" {
  for (speed, pace) in [
    (0, 0),
    (2, 1),
    (5, 2),
    (7, 3),
    (11, 4),
    (12, 5),
    (15, 6),
    (17, 7),
    (25, 7),
  ] {
    var bus = Bus.new(corner())
    for now in 0..40 { _ = bus.observe(now, at(speed * now, 0)) }
    expect bus.course?.anchor.guess is some(:on_route(_, chosen)) and chosen == pace
  }
}

type Copies = Int where 0 <= it <= 3

// Returns a straight street of 4 km, whose usual speed is 20 m a second. There's a post every 5 m,
// and the pattern says how many legs end at each.
fn drawn_street(pattern: [Copies; 4]) -> Route {
  var xs = List<Int>()
  for post in 0..800 { xs.grow_by(pattern[post % 4], 5 * post) }
  Route.new(at(0, 0), (xs + [4000]).map(x => Leg { to: at(x, 0), kmh: 72 }))
}

test "each correction of a steady bus sets its pace, however the street is drawn" (
  pattern: [Copies; 4],
  first_post: u8,
  pace: Pace,
) {
  var bus = Bus.new(drawn_street(pattern))
  for now in 0..60 {
    message = bus.observe(now, at(5 * (first_post + pace * now), 0))
    if now > 0 and message?.kind == :correction {
      expect bus.course?.anchor.guess is some(:on_route(_, chosen)) and chosen == pace
    }
  }
}

type FewMeters = Int where -4 <= it <= 4

// At these speeds, 3 s is far enough for positions in whole meters to show the pace.
type RoadSpeed = u8 where 25 <= it <= 100

test "a correction sets the pace where the legs aren't whole meters or steps" (
  east: FewMeters,
  north: FewMeters,
  kmh: RoadSpeed,
  first_leg: u8,
  pace: Pace,
) {
  if east == 0 and north == 0 { return }

  legs = List.filled_by(4000, index => Leg { to: at(east * (index + 1), north * (index + 1)), kmh })
  var bus = Bus.new(Route.new(at(0, 0), legs))

  // The timetable takes at least 1/16 s for each leg. The bus waits for 20 s before it sets off.
  legs_per_second = min(16.0, F64(kmh) / 3.6 / F64(east).hypot(F64(north)))
  for now in 0..80 {
    driven = F64(first_leg) + legs_per_second * F64(pace * max(0, now - 20)) / 4.0
    message = bus.observe(now, at(rounded(driven * F64(east)), rounded(driven * F64(north))))
    if now >= 23 and message?.kind == :correction {
      expect bus.course?.anchor.guess is some(:on_route(_, chosen)) and chosen == pace
    }
  }
}

fn rounded(meters: F64) -> Int { meters.round().to_int() else panic("it's on the street") }

test "a guess that's exactly at the tolerance is good enough" {
  var bus = Bus.new(corner())
  _ = bus.observe(0, at(500, 500))
  expect bus.observe(1, at(518, 524)) is none
  expect bus.observe(2, at(519, 524))?.kind == :correction
}

test "a detour switches to coordinates, and back at its end" {
  var bus = Bus.new(corner())
  _ = bus.observe(0, at(100, 0))
  expect bus.observe(5, at(100, 50))?.bytes().size == 7
  expect bus.guess(50) == Place { point: at(100, 50), along: none }
  expect bus.observe(10, at(150, 0))?.bytes().size == 6
  expect bus.guess(10) == Place { point: at(150, 0), along: 150 }
}

test "a heartbeat in the middle of a stop doesn't change the guess" {
  var bus = Bus.new(corner(), Terms { heartbeat_seconds: 110 })
  _ = bus.observe(0, on_time(0))
  before = bus.guess(150)
  expect bus.observe(110, at(1005, 5))?.kind == :heartbeat
  expect bus.guess(150) == before
}

test "a tick that isn't later than the last is refused, and changes nothing" {
  var bus = Bus.new(corner())
  _ = bus.observe(10, on_time(10))
  expect bus.observe(11, on_time(11)) is none
  before = copy bus
  expect bus.observe(each(0, 10, 11), at(5000, 5000)) fails OutOfOrder { previous: 11, .. }
  expect bus.course == before.course and bus.trail == before.trail and bus.track == before.track
}
