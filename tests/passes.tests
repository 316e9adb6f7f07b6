// Which pass the depot shows, where a route goes by a place more than once.
import surprises { Bus, Leg, Point, Route, Tracker }

fn at(x: Int, y: Int) -> Point { Point { x, y } }

// A route from (0, 0), at 10 m a second and with no stops.
fn route_through(corners: [Point]) -> Route {
  Route.new(at(0, 0), corners.map(to => Leg { to, kmh: 36 }))
}

fn one_street() -> Route { route_through([at(1000, 0), at(0, 0)]) }

fn two_lanes() -> Route {
  route_through([at(1000, 0), at(1000, 8), at(0, 8), at(0, 0)])
}

// Gives the bus a position at each tick from 0 to `last`. From `first` on, the depot's distance
// along the route has to be within 40 m of `along_at`.
fn expect_about(
  route: Route,
  first: Int,
  last: Int,
  along_at: fn(Int) -> Int,
  position_at: fn(Int) -> Point,
) {
  var bus = Bus.new(route), tracker = Tracker.new(route)
  for now in 0..=last {
    if bus.observe(now, position_at(now)) is some(message) {
      _ = tracker.receive(now, message.bytes())
    }

    if now < first { continue }
    :live(place) = tracker.sighting(now) else panic("every message arrives")
    expect place.along is some(along) and (along - along_at(now)).abs() <= 40
  }
}

test "an outbound bus that slips back a meter stays outbound" {
  expect_about(one_street(), 40, 100, _ => 400, t => at(if t <= 40 { 10 * t } else { 399 }, 0))
}

test "a returning bus that slips back a meter stays on the return trip" {
  expect_about(
    one_street(),
    160,
    220,
    _ => 1600,
    t => {
      at(if t <= 100 { 10 * t } else if t <= 160 { 2000 - 10 * t } else { 401 }, 0)
    },
  )
}

test "a waiting bus whose position wobbles stays on its pass" {
  expect_about(
    one_street(),
    40,
    100,
    _ => 400,
    t => {
      at(if t <= 40 { 10 * t } else if t % 2 == 1 { 404 } else { 396 }, 0)
    },
  )
}

test "a waiting bus stays on its pass when the other is a little nearer" {
  expect_about(
    two_lanes(),
    90,
    150,
    _ => 900,
    t => if t <= 90 { at(10 * t, 0) } else { at(900, 6) },
  )
}

test "a real turn is followed" {
  expect_about(one_street(), 50, 75, t => 1200 + 10 * t, t => at(min(10 * t, 800 - 10 * t), 0))
}

test "a real turn at a crawl is followed" {
  expect_about(one_street(), 80, 200, t => 1520 + 2 * t, t => at(min(10 * t, 480 - 2 * t), 0))
}

test "a bus that's switched on during the return trip is followed" {
  expect_about(one_street(), 10, 60, t => 1300 + 10 * t, t => at(700 - 10 * t, 0))
}
