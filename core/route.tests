import ./samples { SmallLeg, at, corner, leg, square, town_legs }

fn Route.after(self, seconds: Int) -> Spot { @spot_at(seconds * steps_per_second - 1) }

test "the timetable follows the usual speeds and stop times" {
  route = corner()
  expect route.meters == 1500 and route.steps == 170 * steps_per_second
  expect route.after(30) == Spot { point: at(300, 0), along: 300 }
  expect route.after(each(100, 110, 120)) == Spot { point: at(1000, 0), along: 1000 }
  expect route.after(121) == Spot { point: at(1000, 10), along: 1010 }
  expect route.after(170) == Spot { point: at(1000, 500), along: 1500 }
}

test "a loop starts over, and another route stays at its end" {
  expect square().advance(5, 3 * square().steps + 2) == 7
  expect corner().advance(5, 1 << 40) == corner().steps - 1
}

test "a route needs a leg, and has to fit in a message" {
  expect Route.new(at(0, 0), []) fails :no_legs
  expect Route.new(at(0, 0), [leg(10, 0, 65_535)]).steps == max_steps
  expect Route.new(at(0, 0), [leg(11, 0, 65_535)]) fails :too_long
  expect Route.new(at(0, 0), [leg(10, 0, 65_535), leg(10, 0)]) fails :too_long
}

test "a repeated point is allowed" {
  route = Route.new(at(0, 0), [leg(0, 0), leg(100, 0), leg(100, 0)])
  expect route.meters == 100 and route.spot_at(0).point == at(0, 0)
}

test "a route can cross the whole map" {
  edge = 1 << 25
  route = Route.new(at(-edge, edge - 1), [Leg { to: at(edge - 1, -edge), kmh: 65_535 }])
  expect route.spot_at(route.steps - 1).point == at(edge - 1, -edge)
  expect route.spot_at(route.steps / 2).point.is_within(2000, at(0, 0))
}

// A plain timetable, which walks the legs in floats. It returns x, y and the distance along.
fn plain_spot(legs: [Leg], step: Step) -> (F64, F64, F64) {
  var x = 0.0, y = 0.0, along = 0.0, left = F64(step + 1)
  for each_leg in legs {
    east = F64(each_leg.to.x) - x
    north = F64(each_leg.to.y) - y
    length = east.hypot(north).round()
    drive = max(1.0, (length * 576.0 / (F64(each_leg.kmh) * 10.0)).round())
    part = min(1.0, left / drive)
    (x, y, along) = (x + part * east, y + part * north, along + part * length)
    left -= drive + F64(each_leg.stop_seconds) * 16.0
    if left <= 0.0 { break }
  }

  (x, y, along)
}

test "a spot is the plain timetable's, rounded" (small: List<SmallLeg>, is_loop: Bool, pick: u16) {
  legs = town_legs(small, is_loop)
  route = Route.new(at(0, 0), legs)
  for step in Int(pick) % 97..route.steps by 97 {
    spot = route.spot_at(step)
    (x, y, along) = plain_spot(legs, step)
    expect (F64(spot.point.x) - x).abs() < 0.51 and (F64(spot.point.y) - y).abs() < 0.51
    expect (F64(spot.along) - along).abs() < 0.51
  }
}

const standing = Motion { east: 0, north: 0, seconds: 3 }

fn Route.along_of(
  self,
  position: Point,
  motion: Motion = standing,
  expected: Step? = none,
) -> Int? {
  @locate(position, 30, motion, expected).map(step => @spot_at(step).along)
}

test "a position near the route becomes a distance along it" {
  route = corner()
  expect route.along_of(at(400, 12)) == 400
  expect route.along_of(at(990, 200)) == 1200
  expect route.along_of(at(1010, -10)) == 1000
  expect route.along_of(at(400, -30)) == 400
  expect route.along_of(at(400, -31)) is none
  expect route.along_of(at(1025, -25)) is none
}

test "on a street that's driven both ways, the bus's direction decides" {
  route = Route.new(at(0, 0), [leg(1000, 0), leg(0, 0)])
  expect route.along_of(at(300, 0), Motion { east: 20, north: 0, seconds: 3 }, 2720) == 300
  expect route.along_of(at(300, 0), Motion { east: -20, north: 0, seconds: 3 }, 480) == 1700
}

test "where the direction doesn't help, the expected step decides" {
  route = Route.new(at(0, 0), [leg(1000, 0), leg(0, 0)])
  expect route.along_of(at(300, 0), expected: 500) == 300
  expect route.along_of(at(300, 0), expected: 2700) == 1700
}

test "each point of a route is found" (small: List<SmallLeg>, is_loop: Bool, motion: Motion) {
  route = Route.new(at(0, 0), town_legs(small, is_loop))
  for step in 0..route.steps by 211 {
    expect route.locate(route.spot_at(step).point, 3, motion, none) is not none
  }
}

test "any position can be matched to any leg" (from: Point, to: Point, position: Point) {
  route = Route.new(from, [Leg { to, kmh: 65_535 }])
  expect route.locate(position, 1 << 27, standing, none) is not none
}

type Tolerance = Int where 0 <= it <= 40

test "a leg within the tolerance is matched if any of its steps is" (
  small: SmallLeg,
  tolerance: Tolerance,
  x: i8,
) {
  to = at(small.x / 4, small.y / 4)
  route = Route.new(at(-5, 0), [leg(0, 0, small.stop_seconds), Leg { to, kmh: small.kmh }])
  stretch = route.stretches[1]
  for y in -75..=75 {
    position = at(x / 2, y)
    if not stretch.is_within(tolerance, position) { continue }

    has_step = any step in stretch.departs - 1..route.steps {
      route.spot_at(step).point.is_within(tolerance, position)
    }

    found = route.step_near(1, position, tolerance)
    expect (found is not none) == has_step
    if found is some(step) { expect step >= stretch.departs - 1 }
  }
}
