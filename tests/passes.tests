// Which pass the depot shows, where a route goes by a place more than once.
import random
import surprises { Bus, Leg, Point, Route, Terms }
import ../core/samples { at, route_through }
import ./pair { Pair }

fn one_street() -> Route { route_through([at(1000, 0), at(0, 0)]) }

fn two_lanes() -> Route {
  route_through([at(1000, 0), at(1000, 8), at(0, 8), at(0, 0)])
}

// Gives the bus a position at each tick from 0 to `last`. From `first` on, the depot's distance
// along the route has to be within 40 m of `along_at`.
fn expect_about(
  route: Route,
  first: Int,
  last: Int,
  along_at: fn(Int) -> Int,
  position_at: fn(Int) -> Point,
) {
  var pair = Pair.new(route)
  for now in 0..=last {
    _ = pair.report(now, position_at(now))
    if now < first { continue }
    expect pair.shown(now).along is some(along) and (along - along_at(now)).abs() <= 40
  }
}

test "an outbound bus that slips back a meter stays outbound" {
  expect_about(one_street(), 40, 100, _ => 400, t => at(if t <= 40 { 10 * t } else { 399 }, 0))
}

test "a returning bus that slips back a meter stays on the return trip" {
  expect_about(
    one_street(),
    160,
    220,
    _ => 1600,
    t => {
      at(if t <= 100 { 10 * t } else if t <= 160 { 2000 - 10 * t } else { 401 }, 0)
    },
  )
}

test "a waiting bus whose position wobbles stays on its pass" {
  expect_about(
    one_street(),
    40,
    100,
    _ => 400,
    t => {
      at(if t <= 40 { 10 * t } else if t % 2 == 1 { 404 } else { 396 }, 0)
    },
  )
}

test "a waiting bus stays on its pass when the other is a little nearer" {
  expect_about(
    two_lanes(),
    90,
    150,
    _ => 900,
    t => if t <= 90 { at(10 * t, 0) } else { at(900, 6) },
  )
}

test "a real turn is followed" {
  expect_about(one_street(), 50, 75, t => 1200 + 10 * t, t => at(min(10 * t, 800 - 10 * t), 0))
}

test "a real turn at a crawl is followed" {
  expect_about(one_street(), 80, 200, t => 1520 + 2 * t, t => at(min(10 * t, 480 - 2 * t), 0))
}

test "a bus that's switched on during the return trip is followed" {
  expect_about(one_street(), 10, 60, t => 1300 + 10 * t, t => at(700 - 10 * t, 0))
}

// Returns the distance along the route that's shown after the last of some positions, a tick apart.
fn along_after(route: Route, positions: [Point]) -> Int? {
  var bus = Bus.new(route)
  for now, position in positions { _ = bus.observe(now, position) }
  bus.guess(positions.size - 1)?.along
}

fn drive_to(x: Int) -> List<Point> { List.filled_by(x / 10 + 1, t => at(10 * t, 0)) }

// Drives east or west at 10 m a tick, starting a tick after `from`.
fn drive_on(from: Int, to: Int) -> List<Point> {
  List.filled_by((to - from).abs() / 10, t => at(from + 10 * (t + 1) * (to - from).sign(), 0))
}

// This is long enough for a guess that drives on to need a correction.
fn wait_at(x: Int, y: Int) -> List<Point> { List.filled(40, at(x, y)) }

test "going back by exactly the tolerance isn't a turn, and a meter more is" {
  expect along_after(one_street(), drive_to(400) + [at(370, 0)]) == 370
  expect along_after(one_street(), drive_to(400) + [at(369, 0)]) == 1631
  expect along_after(one_street(), drive_to(400) + [at(370, 25)]) == 370
}

test "a guess that rounds the turn doesn't take a waiting bus with it" {
  expect along_after(one_street(), drive_to(960) + wait_at(969, 0)) == 969
}

test "a bus that rounds the turn between two positions is on the return trip" {
  around = [at(990, 0), at(990, 0), at(978, 0)]
  expect along_after(one_street(), drive_to(980) + around + wait_at(966, 0)) == 1034
}

test "a bus has gone round a turnaround if it got within half the tolerance, at any angle" {
  // The second point is on the way back, and 20 m west of (985, 0).
  (home, back) = each((at(0, 0), at(965, 0)), (at(0, 200), at(965, 7)), (at(0, 800), at(965, 28)))
  route = route_through([at(1000, 0), home])
  returning = 1000 + back.distance(at(1000, 0))
  expect along_after(route, drive_to(980) + [at(985, 0)] + wait_at(back.x, back.y)) == returning
  expect along_after(route, drive_to(980) + [at(984, 0)] + wait_at(back.x, back.y)) == 965
}

test "a bus has gone round a turnaround at a loop's start if it got within half the tolerance" {
  route = route_through([at(-1000, 200), at(-1000, 0), at(0, 0)])
  expect along_after(route, drive_on(-500, -20) + [at(-15, 0)] + wait_at(-35, 7)) == 36
}

test "where a short leg joins two lanes, the turnaround is its middle" {
  expect along_after(two_lanes(), drive_to(980) + [at(989, 0)] + wait_at(970, 8)) == 1038
  expect along_after(two_lanes(), drive_to(980) + [at(988, 0)] + wait_at(970, 8)) == 970
}

test "near a turnaround, half the tolerance back isn't a turn, and a meter more is" {
  expect along_after(one_street(), drive_to(990) + wait_at(975, 0)) == 975
  expect along_after(one_street(), drive_to(990) + wait_at(974, 0)) == 1026
}

test "a fast bus that's seen just before and after the tip of a fork has gone round it" {
  var bus = Bus.new(route_through([at(400, 0), at(0, 100)]), Terms { tolerance: 20 })
  for now, position in [at(350, 0), at(370, 0), at(390, 0), at(390, 1)] + wait_at(370, 10) {
    _ = bus.observe(now, position)
  }

  expect bus.guess(43)?.along == 432
}

test "going back round a corner is a turn, and drifting across its inside isn't" {
  route = route_through([at(500, 0), at(500, 500), at(500, 0), at(0, 0)])
  expect along_after(route, drive_to(500) + [at(500, 20)] + wait_at(485, 0)) == 1515
  expect along_after(route, drive_to(480) + [at(483, 18)] + wait_at(469, 0)) == 469

  // These are 48 m back by the route, less twice 5 + 3 m, or twice 5 + 4 m.
  inside = drive_to(500) + [at(495, 22)]
  expect along_after(route, inside + wait_at(474, 3)) == 1526
  expect along_after(route, inside + wait_at(474, 4)) == 474
}

test "a turn just after the street steps aside is followed" {
  out: List<Point> = [at(400, 0), at(400, 4)]
  route = route_through(out + [at(1000, 4)] + out.reversed() + [at(0, 0)])
  expect along_after(route, drive_to(420) + [at(428, 0)] + wait_at(380, 0)) == 1628
}

// A street with a dead end at 400 m, which the bus serves on its way out and on its way back.
fn with_dead_end(depth: Int) -> Route {
  visit: List<Point> = [at(400, 0), at(400, depth), at(400, 0)]
  route_through(visit + [at(1000, 0)] + visit + [at(0, 0)])
}

test "drifting across the mouth of a short dead end isn't a turn" {
  expect along_after(with_dead_end(20), drive_to(400) + [at(404, 0)] + wait_at(396, 0)) == 396
}

test "a bus that comes out of a dead end hasn't turned for home" {
  visit = [at(400, 14), at(400, 28), at(400, 40), at(400, 26)]
  along = along_after(with_dead_end(45), drive_to(400) + visit + wait_at(396, 3))
  expect along is some(shown) and (shown - 490).abs() <= 5
}

test "a bus that turned back on a one-way part takes the first pass that goes its way" {
  route = route_through([at(1000, 0), at(1000, 500), at(500, 500), at(500, 0), at(0, 0)])
  far = 60 + each(0..4)
  back = List.filled_by(far - 49, t => at(10 * (far - 1 - t), 0))
  expect along_after(route, drive_to(10 * far) + back + wait_at(465, 0)) == 2535
}

test "a bus is followed backward along a one-way part, and forward if it turns again" {
  // The street is driven both ways from 500 m on.
  route = route_through([at(1000, 0), at(500, 0), at(500, 500)])
  turn = 10 * each(25..33)
  back = drive_to(400) + drive_on(400, turn + 70) + [at(turn, 0)]
  expect along_after(route, back) == turn
  expect along_after(route, back + drive_on(turn, 520) + wait_at(520, 0)) == 520
}

test "a pass goes a turned bus's way if it points more than 120 degrees from its own" {
  // The last leg crosses the first at (500, 0), at 118 or 122 degrees.
  (slant, is_taken) = each((270, false), (310, true))
  route = route_through([at(1000, 0), at(500 + slant, -500), at(500 - slant, 500)])
  along = along_after(route, drive_to(700) + drive_on(700, 570) + [at(500, 0)])
  expect along is some(shown) and if is_taken { shown > 2000 } else { shown == 500 }
}

test "a bus that cuts across to a distant part of its route takes the pass that goes its way" {
  route = route_through([at(1000, 0), at(1000, 100), at(0, 100), at(1000, 100)])
  expect along_after(route, drive_to(300) + [at(340, 100)]) == 2440
  expect along_after(route, drive_to(300) + [at(240, 100)]) == 1860
}

test "a bus that drives round a bend with no GPS stays on its pass" {
  out: List<Point> = [at(500, 0), at(500, 100)]
  var bus = Bus.new(route_through(out + [at(0, 100)] + out.reversed() + [at(0, 0)]))
  for now, position in drive_to(200) { _ = bus.observe(now, position) }
  _ = bus.observe(90, at(300, 100))
  expect bus.guess(90)?.along == 800
}

test "a bus that had turned back is still going back after a detour" {
  route = route_through([at(1000, 0), at(1000, 500), at(500, 500), at(500, 0), at(0, 0)])
  detour = drive_to(800) + drive_on(800, 700) + wait_at(700, -100) + wait_at(570, -40)
  expect along_after(route, detour + [at(535, 0)] + wait_at(510, -20)) == 2500
}

test "a bus that rejoins where it left keeps its pass, whichever way it comes in" {
  detour = drive_to(400) + wait_at(400, 100) + wait_at(each(360, 440), 40)
  expect along_after(one_street(), detour + wait_at(400, 0)) == 400
}

test "a bus comes back from a detour to its pass, unless it's clearly going the other way" {
  out = drive_to(400) + wait_at(400, 100)
  expect along_after(one_street(), out + wait_at(399, 0)) == 399
  expect along_after(one_street(), out + wait_at(700, 100) + wait_at(699, 0)) == 699
  expect along_after(one_street(), out + wait_at(740, 40) + wait_at(700, 0)) == 1300
}

// A street whose return lane is some meters to the north. At this speed, the timetable's steps are
// 2 m apart, so the outbound lane has none within 30 m of (101, 30).
fn fast_street(lane: Int) -> Route {
  route_through([at(1000, 0), at(1000, lane), at(0, lane)], kmh: 115)
}

test "a pass that's too far only by rounding is kept, whatever is shown meanwhile" {
  (lane, shown) = each((8, some(1906)), (-8, none))
  route = fast_street(lane)
  edge = drive_to(100) + wait_at(101, 30)
  expect along_after(route, edge) == shown
  expect along_after(route, edge + [at(100, -25)]) == 100

  // The farthest point still counts.
  expect along_after(route, edge + [at(128, 20), at(96, -22)]) == 1912
}

test "a turn is remembered while rounding shows the bus on the pass that it left" {
  // The return lane is exactly 30 m away, and has no step at x = 61.
  turned = drive_to(100) + [at(61, -22)]
  expect along_after(fast_street(8), turned) == 62
  expect along_after(fast_street(8), turned + [at(20, 0)]) == 1988
}

test "rounding doesn't show a bus on another pass that's at the edge of the tolerance too" {
  // Only the slower return trip has a step at (101, 0).
  route = Route.new(at(0, 0), [Leg { to: at(1000, 0), kmh: 115 }, Leg { to: at(0, 0), kmh: 36 }])
  edge = drive_to(100) + wait_at(101, 30)
  expect along_after(route, edge) is none
  expect along_after(route, edge + [at(100, 0)]) == 100
  expect along_after(route, edge + [at(128, 20), at(96, 0)]) == 1904
}

test "a bus that drifts to the very edge of the tolerance on a slanted street keeps its pass" {
  route = route_through([at(1000, 300), at(1000, 308), at(0, 8)])
  for x in 100..200 {
    // At this slope, 31.3 m to the north of the outbound lane is just under 30 m from it.
    out = List.filled_by(x / 10 + 1, t => at(10 * t, 3 * t))
    expect along_after(route, out + wait_at(x, (3 * x + 313) / 10)) is some(along) and along < 1000
  }
}

test "a repeated point on the way out doesn't catch a returning bus" {
  repeated = Leg { to: at(975, 0), kmh: 36 }
  turn = Leg { to: at(1000, 0), kmh: 36, stop_seconds: 60 }
  route = Route.new(at(0, 0), [repeated, repeated, turn, Leg { to: at(0, 0), kmh: 36 }])
  expect along_after(route, drive_to(900) + [at(1000, 0), at(966, 0)]) == 1034
}

test "a day out and back, with red lights and 3 m of noise, is never 150 m wrong" {
  route = one_street()
  var bus = Bus.new(route), rng = random.new(each(1..=3)), driven = 0, speed = 10, waits = 0
  for now in 0..16 * 3600 {
    if waits > 0 {
      waits -= 1
    } else if rng.chance(0.02) {
      (waits, speed) = (rng.between(10, 90), rng.between(2, 14))
    } else {
      driven = (driven + speed) % 2000
    }

    _ = bus.observe(now, at(min(driven, 2000 - driven) + noise(edit rng), noise(edit rng)))
    error = ((bus.guess(now)?.along else panic("it's on the route")) - driven).abs()
    expect min(error, 2000 - error) <= 150
  }
}

fn noise(edit rng: random.Rng) -> Int {
  (3.0 * rng.normal()).round().to_int() else panic("it's a few meters")
}
