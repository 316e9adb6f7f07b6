import ./samples { SmallLeg, TownSpeed, at, corner, leg, square, town_legs }

fn Route.after(self, seconds: Int) -> Spot { @spot_at(seconds * steps_per_second - 1) }

test "the timetable follows the usual speeds and stop times" {
  route = corner()
  expect route.meters == 1500 and route.steps == 170 * steps_per_second
  expect route.after(30) == Spot { point: at(300, 0), along: 300 }
  expect route.after(each(100, 110, 120)) == Spot { point: at(1000, 0), along: 1000 }
  expect route.after(121) == Spot { point: at(1000, 10), along: 1010 }
  expect route.after(170) == Spot { point: at(1000, 500), along: 1500 }
}

test "a loop starts over, and another route stays at its end" {
  expect square().advance(5, 3 * square().steps + 2) == 7
  expect corner().advance(5, 1 << 40) == corner().steps - 1
}

test "a route needs a leg, and has to fit in a message" {
  expect Route.new(at(0, 0), []) fails :no_legs
  expect Route.new(at(0, 0), [leg(10, 0, 65_535)]).steps == max_steps
  expect Route.new(at(0, 0), [leg(11, 0, 65_535)]) fails :too_long
  expect Route.new(at(0, 0), [leg(10, 0, 65_535), leg(10, 0)]) fails :too_long
}

test "a repeated point is allowed" {
  route = Route.new(at(0, 0), [leg(0, 0), leg(100, 0), leg(100, 0)])
  expect route.meters == 100 and route.spot_at(0).point == at(0, 0)
}

test "a route can cross the whole map" {
  edge = 1 << 25
  route = Route.new(at(-edge, edge - 1), [Leg { to: at(edge - 1, -edge), kmh: 65_535 }])
  expect route.spot_at(route.steps - 1).point == at(edge - 1, -edge)
  expect route.spot_at(route.steps / 2).point.is_within(2000, at(0, 0))
}

// Walks the legs in floats, with nothing rounded, and compares the timetable at the end of each.
fn expect_true_timetable(legs: [Leg]) {
  route = Route.new(at(0, 0), legs)
  var from = at(0, 0), meters = 0.0, seconds = 0.0, allowance = 0.0
  for index, each_leg in legs {
    length = F64(each_leg.to.x - from.x).hypot(F64(each_leg.to.y - from.y))
    drive = length / (F64(each_leg.kmh) / 3.6)
    if drive < 1.0 / 16.0 { allowance += 1.0 / 16.0 }
    arrives = seconds + drive
    (from, meters, seconds) = (each_leg.to, meters + length, arrives + F64(each_leg.stop_seconds))

    stretch = route.stretches[index]
    for (steps, true_seconds) in [
      (stretch.departs + stretch.drive, arrives),
      (stretch.ends, seconds),
    ] {
      spot = route.spot_at(steps - 1)
      expect spot.point == each_leg.to and (F64(spot.along) - meters).abs() <= 1.0
      expect -0.125 <= F64(steps) / 16.0 - true_seconds <= 0.125 + allowance
    }
  }

  expect (F64(route.meters) - meters).abs() <= 1.0
}

test "the timetable is true at the end of each leg" (small: List<SmallLeg>, is_loop: Bool) {
  expect_true_timetable(town_legs(small, is_loop))
}

type FewMeters = Int where -6 <= it <= 6

data ShortLeg { east: FewMeters, north: FewMeters, kmh: TownSpeed, has_stop: Bool }

// Repeats a pattern, so that its rounding errors would add up.
fn repeated(pattern: [ShortLeg], count: Size) -> List<Leg> {
  var legs = List<Leg>(), to = at(0, 0)
  for index in 0..count {
    short = pattern[index % pattern.size]
    to = at(to.x + short.east, to.y + short.north)
    legs.push(Leg { to, kmh: short.kmh, stop_seconds: u16(short.has_stop) })
  }

  legs
}

test "the timetable is true after many short legs" (first: ShortLeg, others: List<ShortLeg>) {
  expect_true_timetable(repeated([first] + others, 2000))
}

// Each leg takes 1.48 steps, so this is nearly the longest trip that there can be.
test "the timetable is true after 700,000 short legs" {
  expect_true_timetable(
    repeated([ShortLeg { east: 1, north: 1, kmh: 55, has_stop: false }], 700_000)
  )
}

test "a quick leg takes a step, and the legs after it don't hurry to make that up" {
  route = Route.new(at(0, 0), List.filled(160, leg(0, 0)) + [leg(100, 0)])
  expect route.after(10).along == 0 and route.after(15).along == 50
  expect route.steps == 20 * steps_per_second
}

test "a spot is the right part of the way along its leg, rounded" (
  small: List<SmallLeg>,
  is_loop: Bool,
  pick: u16,
) {
  route = Route.new(at(0, 0), town_legs(small, is_loop))
  var from = Spot { point: at(0, 0), along: 0 }
  for stretch in route.stretches {
    to = route.spot_at(stretch.ends - 1)
    for step in stretch.departs + Int(pick) % 97..stretch.ends by 97 {
      spot = route.spot_at(step)
      part = min(1.0, F64(step + 1 - stretch.departs) / F64(stretch.drive))
      expect is_part_way(spot.point.x, part, from.point.x, to.point.x)
      expect is_part_way(spot.point.y, part, from.point.y, to.point.y)
      expect is_part_way(spot.along, part, from.along, to.along)
    }

    from = to
  }
}

fn is_part_way(meters: Int, part: F64, from: Int, to: Int) -> Bool {
  (F64(meters - from) - part * F64(to - from)).abs() < 0.51
}

const standing = Motion { east: 0, north: 0, seconds: 3 }

fn Route.along_of(
  self,
  position: Point,
  motion: Motion = standing,
  expected: Step? = none,
) -> Int? {
  @locate(position, 30, motion, expected).map(step => @spot_at(step).along)
}

test "a position near the route becomes a distance along it" {
  route = corner()
  expect route.along_of(at(400, 12)) == 400
  expect route.along_of(at(990, 200)) == 1200
  expect route.along_of(at(1010, -10)) == 1000
  expect route.along_of(at(400, -30)) == 400
  expect route.along_of(at(400, -31)) is none
  expect route.along_of(at(1025, -25)) is none
}

test "on a street that's driven both ways, the bus's direction decides" {
  route = Route.new(at(0, 0), [leg(1000, 0), leg(0, 0)])
  expect route.along_of(at(300, 0), Motion { east: 20, north: 0, seconds: 3 }, 2720) == 300
  expect route.along_of(at(300, 0), Motion { east: -20, north: 0, seconds: 3 }, 480) == 1700
}

test "where the direction doesn't help, the expected step decides" {
  route = Route.new(at(0, 0), [leg(1000, 0), leg(0, 0)])
  expect route.along_of(at(300, 0), expected: 500) == 300
  expect route.along_of(at(300, 0), expected: 2700) == 1700
}

test "each point of a route is found" (small: List<SmallLeg>, is_loop: Bool, motion: Motion) {
  route = Route.new(at(0, 0), town_legs(small, is_loop))
  for step in 0..route.steps by 211 {
    expect route.locate(route.spot_at(step).point, 3, motion, none) is not none
  }
}

test "any position can be matched to any leg" (from: Point, to: Point, position: Point) {
  route = Route.new(from, [Leg { to, kmh: 65_535 }])
  expect route.locate(position, 1 << 27, standing, none) is not none
}

type Tolerance = Int where 0 <= it <= 40

test "a leg within the tolerance is matched if any of its steps is" (
  small: SmallLeg,
  tolerance: Tolerance,
  x: i8,
) {
  to = at(small.x / 4, small.y / 4)
  route = Route.new(at(-5, 0), [leg(0, 0, small.stop_seconds), Leg { to, kmh: small.kmh }])
  stretch = route.stretches[1]
  for y in -75..=75 {
    position = at(x / 2, y)
    if not stretch.is_within(tolerance, position) { continue }

    has_step = any step in stretch.departs - 1..route.steps {
      route.spot_at(step).point.is_within(tolerance, position)
    }

    found = route.step_near(1, position, tolerance)
    expect (found is not none) == has_step
    if found is some(step) { expect step >= stretch.departs - 1 }
  }
}
