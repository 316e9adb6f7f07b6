// The rule for passes, on generated drives. The tests know where the bus really is, and work out
// what's expected from that.
import random
import surprises { Bus, Point, Route, Terms }
import ../core/samples { Few, at, route_through }

type Tolerance = Int where 20 <= it <= 50
type CruisingSpeed = u8 where 15 <= it <= 60

// The same road can be drawn with a few long legs or many short ones.
table Drawing    | leg_meters: Int | repeats: Int {
  corners_only   | 10_000          | 1
  coarse         | 45              | 1
  fine           | 8               | 1
  repeats_points | 20              | 2
}

fn between(from: Point, to: Point, part: Int, whole: Int) -> Point {
  at(from.x + (to.x - from.x) * part / whole, from.y + (to.y - from.y) * part / whole)
}

fn Drawing.points(self, corners: [Point]) -> List<Point> {
  var points: List<Point> = [corners[0]]
  for index in 1..corners.size {
    (from, to) = (corners[index - 1], corners[index])
    parts = max(1, from.distance(to).ceil_div(@leg_meters))
    for part in 1..=parts { points.grow_by(@repeats, between(from, to, part, parts)) }
  }

  points
}

// The first corner is the route's start, (0, 0).
fn Drawing.route(self, corners: [Point], kmh: CruisingSpeed) -> Route {
  route_through(@points(corners)[1..], kmh)
}

// Meters to the east in each tick, or meters to the north of a street's eastbound lane.
type Shift = Int where -12 <= it <= 12
type LaneGap = Int where 0 <= it <= 8
type Pass = Int where 0 <= it < 4

data Move { ticks: Few, east: Shift, north: Shift }

// The route goes twice out and back along 2 km of street, so the even passes go east. The bus
// drives to the middle of one, and then does what it likes, away from the ends.
fn expect_rule_on_street(
  tolerance: Tolerance,
  lane_gap: LaneGap,
  drawing: Drawing,
  kmh: CruisingSpeed,
  first_pass: Pass,
  moves: List<Move>,
) {
  lap: List<Point> = [at(0, 0), at(2000, 0), at(2000, lane_gap), at(0, lane_gap)]
  corners = lap + lap + [at(0, 0)]
  pass_meters = 2000 + lane_gap
  var bus = Bus.new(drawing.route(corners, kmh), Terms { tolerance }), now = 0
  var x = 0
  for driven in 0..=first_pass * pass_meters + 1000 by 10 {
    position = point_at(corners, driven)
    _ = bus.observe(now, position)
    (now, x) = (now + 1, position.x)
  }

  // At the start and after a turn, either lap will do. Once one is shown, it has to be kept.
  var way = if first_pass % 2 == 0 { 1 } else { -1 }, farthest = x
  var pass = bus.guess(now - 1)?.along.map(along => along / pass_meters)
  for move in moves {
    for _ in 0..move.ticks {
      x = (x + move.east).clamp(100, 1900)
      if (farthest - x) * way > tolerance { (way, pass) = (-way, none) }
      if (x - farthest) * way > 0 { farthest = x }

      now += 1
      if bus.observe(now, at(x, move.north))?.kind != :correction { continue }

      shown = bus.guess(now)?.along.map(along => along / pass_meters)
      goes_its_way = shown is some(number) and (number % 2 == 0) == (way == 1)
      if not goes_its_way {
        // At the very edge of the tolerance, a pass whose steps are over a meter apart may have
        // none that's near enough. The other lane is then shown, if it's nearer.
        (lane, other_lane) = if way == 1 { (0, lane_gap) } else { (lane_gap, 0) }
        expect (move.north - lane).abs() == tolerance and kmh > 57
        expect (shown is not none) == ((move.north - other_lane).abs() < tolerance)
        continue
      }

      expect pass is none or pass == shown
      pass = shown
    }
  }
}

test "a bus changes pass exactly when it has gone back by more than the tolerance" (
  tolerance: Tolerance,
  lane_gap: LaneGap,
  drawing: Drawing,
  kmh: CruisingSpeed,
  first_pass: Pass,
  moves: List<Move>,
) {
  expect_rule_on_street(tolerance, lane_gap, drawing, kmh, first_pass, moves)
}

// The test above seldom gets there.
test "a bus that's exactly the tolerance from the return lane changes pass only when it turns" (
  drawing: Drawing,
  is_fast: Bool,
  first_pass: Pass,
  moves: List<Move>,
) {
  at_edge = moves.map(move => Move { ..move, north: -12 })
  expect_rule_on_street(20, 8, drawing, if is_fast { 60 } else { 36 }, first_pass, at_edge)
}

// Returns where a bus is after it has driven some meters around a loop.
fn point_at(corners: [Point], meters: Int) -> Point {
  var left = F64(meters)
  loop {
    for index in 1..corners.size {
      (from, to) = (corners[index - 1], corners[index])
      length = F64(to.x - from.x).hypot(F64(to.y - from.y))
      if left < length {
        return between(from, to, millimeters(left), millimeters(length))
      }

      left -= length
    }

    // A lap counts as whole meters, as a route's `meters` does.
    left = left.round()
  }
}

fn millimeters(meters: F64) -> Int { (meters * 1000.0).to_int() else panic("it's part of a leg") }

// Loops that pass some places more than once.
type Shape = street | lanes | slanted | narrow_fork | winding | figure_eight | same_way_twice

fn Shape.corners(self) -> List<Point> {
  middle: List<Point> = match self {
    :street => [at(400, 0)]
    :lanes => [at(400, 0), at(400, 8), at(0, 8)]
    :slanted => [at(-310, 270)]
    :narrow_fork => [at(400, 0), at(0, 100)]
    :winding => [at(200, 0), at(200, 200), at(350, 300), at(200, 200), at(200, 0)]
    :figure_eight => [at(300, 0), at(300, 150), at(150, 150), at(150, -150), at(0, -150)]
    :same_way_twice => [
      at(300, 0),
      at(300, 150),
      at(0, 150),
      at(0, 0),
      at(300, 0),
      at(300, -150),
      at(0, -150),
    ]
  }

  [at(0, 0)] + middle + [at(0, 0)]
}

fn Shape.turnarounds(self) -> List<Point> {
  match self {
    :street => [at(0, 0), at(400, 0)]
    :lanes => [at(0, 0), at(400, 0), at(400, 8), at(0, 8)]
    :slanted => [at(0, 0), at(-310, 270)]
    :narrow_fork => [at(400, 0)]
    :winding => [at(0, 0), at(350, 300)]
    :figure_eight | :same_way_twice => []
  }
}

type MetersPerTick = Int where 1 <= it <= 20

// In `skip`, the bus waits with no GPS.
type Act = drive(Few, MetersPerTick) | wait(Few) | skip(Few)

// Returns a point within a radius of the center.
fn drifted(center: Point, radius: Int, edit rng: random.Rng) -> Point {
  loop {
    point = at(center.x + rng.between(-radius, radius), center.y + rng.between(-radius, radius))
    if point.is_within(radius, center) { return point }
  }
}

// The drift is up to 2/5 of the tolerance. With more, two positions of one wait could be on the
// route and over the tolerance apart along it, round a corner, which the rule takes for a turn.
test "a bus that drives its route is corrected to where it is, however it waits and drifts" (
  shape: Shape,
  drawing: Drawing,
  kmh: CruisingSpeed,
  tolerance: Tolerance,
  acts: List<Act>,
  seed: u32,
) {
  corners = drawing.points(shape.corners())
  route = route_through(corners[1..], kmh)
  var bus = Bus.new(route, Terms { tolerance }), rng = random.new(seed)

  // Any pass will do for a first position, so the bus starts beyond the street that's driven the
  // same way twice, and finishes its lap before it's judged.
  var now = 0, driven = 360
  while driven < route.meters {
    (now, driven) = (now + 1, driven + 10)
    _ = bus.observe(now, point_at(corners, driven))
  }

  for act in acts {
    (ticks, speed, drift) = match act {
      :drive(count, meters) => (count, meters, 3)
      :wait(count) => (count, 0, tolerance * 2 / 5)
      :skip(count) => {
        now += count
        continue
      }
    }

    for _ in 0..ticks {
      (now, driven) = (now + 1, driven + speed)
      truth = point_at(corners, driven)

      // Near a turnaround either pass will do, and the choice lasts for the rest of a wait. So the
      // drift stops short of carrying a bus into that zone.
      room = (shape.turnarounds().map(turn => turn.distance(truth)).min() else 1000) - tolerance - 1
      message = bus.observe(now, drifted(truth, room.clamp(0, drift), edit rng))
      if message?.kind != :correction or room < 0 { continue }

      // Drift across the inside of a corner counts along both of its sides.
      error =
        ((bus.guess(now)?.along else panic("it's on the route")) - driven).floor_mod(route.meters)
      expect min(error, route.meters - error) <= 2 * tolerance
    }
  }
}

// The route comes back through its start from any direction, in a lane that may be a little to one
// side, and then drives its first street again.
test "a bus that's first seen near its route's start is on the pass that begins there" (
  drawing: Drawing,
  kmh: CruisingSpeed,
  tolerance: Tolerance,
  is_loop: Bool,
  seed: u32,
) {
  var rng = random.new(seed)
  (start, far) = (at(0, 0), at(600, 0))
  for _ in 0..10 {
    (from, lane) = (drifted(start, 400, edit rng), drifted(start, rng.below(9), edit rng))
    ending = if is_loop { [at(300, 300 * rng.below(2)), start] } else { [at(700, 0), at(900, 0)] }
    corners = List.filled(rng.between(1, 2), start) + [far, from, lane, at(600, lane.y)] + ending
    route = drawing.route(corners, kmh)
    var bus = Bus.new(route, Terms { tolerance })

    // The very edge of the tolerance is left out, since the first pass may have no step there.
    _ = bus.observe(0, drifted(start, tolerance - 2, edit rng))
    first = bus.guess(0)?.along else panic("it's on the route")
    expect first <= tolerance or (is_loop and route.meters - first <= tolerance)

    for now in 1..300 { _ = bus.observe(now, at(min(5 * now, 200), 0)) }
    expect bus.guess(299)?.along is some(along) and (along - 200).abs() <= tolerance
  }
}

// Returns the corners of a street of 4 km that winds up a hill.
fn hairpins() -> List<Point> {
  List.filled_by(20, index => at(if index % 4 is 1 | 2 { 300 } else { 0 }, index / 2 * 120))
}

test "a bus that only drives on keeps its pass, whatever gaps its positions have" (
  drawing: Drawing,
  kmh: CruisingSpeed,
  tolerance: Tolerance,
  is_returning: Bool,
  gaps: List<(Few, MetersPerTick)>,
) {
  corners = hairpins() + hairpins().reversed()[1..]
  route = drawing.route(corners, kmh)
  (start, end) = if is_returning { (route.meters / 2, route.meters) } else { (0, route.meters / 2) }
  var bus = Bus.new(route, Terms { tolerance }), now = 0, driven = start

  // Either pass will do for a first position, so the bus gets under way before it's judged.
  while driven < start + 200 {
    (now, driven) = (now + 1, driven + 10)
    _ = bus.observe(now, point_at(corners, driven))
  }

  for (skipped, speed) in gaps {
    (now, driven) = (now + skipped + 1, driven + (skipped + 1) * speed)
    if driven >= end - tolerance { break }
    if bus.observe(now, point_at(corners, driven))?.kind != :correction { continue }

    // A correction may go to the other side of a corner.
    expect bus.guess(now)?.along is some(along) and (along - driven).abs() <= 2 * tolerance
  }
}

type BlockSide = Int where 120 <= it <= 400

// The route goes round a block twice, and on to a second block, which it may go round to make a
// loop. No gap takes the bus so far that it could be on the same pass as before.
test "no gap moves a bus back to an earlier pass of a street that's driven the same way twice" (
  drawing: Drawing,
  kmh: CruisingSpeed,
  tolerance: Tolerance,
  width: BlockSide,
  height: BlockSide,
  is_loop: Bool,
  seed: u32,
) {
  block: List<Point> = [at(width, 0), at(width, height), at(0, height), at(0, 0)]
  ending = if is_loop { block.map(it => at(it.x, -it.y)) } else { [at(1000, 0), at(2000, 0)] }
  corners = [at(0, 0)] + block + block + ending
  route = drawing.route(corners, kmh)
  var bus = Bus.new(route, Terms { tolerance }), rng = random.new(seed), now = 0, driven = 0
  while driven < route.meters * if is_loop { 5 } else { 1 } {
    if bus.observe(now, point_at(corners, driven))?.kind == :correction {
      error = (bus.guess(now)?.along else panic("it's on the route")) - driven
      expect min(error.floor_mod(route.meters), (-error).floor_mod(route.meters)) <= 2 * tolerance
    }

    is_gap = rng.chance(0.3)
    meters = rng.below(if is_gap { 2 * (width + height) - 3 * tolerance } else { 20 })
    missed = if is_gap { meters.ceil_div(30) + rng.below([1, 100][rng.below(2)]) } else { 0 }
    (now, driven) = (now + missed + 1, driven + meters)
  }
}

// Gives the bus a position, and returns the distance along the route that a correction there shows.
// A moment far from the route makes sure that it needs one.
fn corrected_along(edit bus: Bus, now: Int, position: Point) -> Int {
  for tick, point in [position, at(400, 500), position] { _ = bus.observe(now + tick, point) }
  bus.guess(now + 2)?.along else panic("it's on the route")
}

type Sidestep = Int where -16 <= it <= 16
type Drift = Int where -3 <= it <= 3

// The bus keeps near the line that it came along, and gets far enough to be clearly past the step.
test "a turn counts from the farthest point, wherever the street steps aside" (
  drawing: Drawing,
  kmh: CruisingSpeed,
  sidestep: Sidestep,
  north: Drift,
  beyond: Few,
  does_turn: Bool,
) {
  out: List<Point> = [at(0, 0), at(400, 0), at(400, sidestep), at(1000, sidestep)]
  var bus = Bus.new(drawing.route(out + out.reversed()[1..], kmh))
  farthest = 420 + beyond
  back = if does_turn { bus.terms.tolerance + 1 } else { bus.terms.tolerance - sidestep.abs() }
  for now in 0..50 { _ = bus.observe(now, at(min(10 * now, farthest), north)) }

  waiting = at(farthest - back, if farthest - back > 400 { sidestep } else { 0 })
  expect (corrected_along(edit bus, 50, waiting) > bus.route.meters / 2) == does_turn
}

type Depth = Int where 31 <= it <= 100
type ShortOfTip = Int where 0 <= it <= 15

test "a bus that got near the tip of a dead end has gone round it, wherever it's next seen" (
  drawing: Drawing,
  kmh: CruisingSpeed,
  depth: Depth,
  short: ShortOfTip,
  east: Drift,
) {
  out: List<Point> = [at(0, 0), at(400, 0), at(400, depth), at(400, 0), at(1000, 0)]
  var at_tip = Bus.new(drawing.route(out + out.reversed()[1..], kmh))
  for now in 0..60 {
    _ = at_tip.observe(now, point_at(out, min(10 * now, 400 + depth - short)))
  }

  for north in -3..depth - short - 15 {
    var bus = copy at_tip
    along = corrected_along(edit bus, 60, at(400 + east, north))
    expect (along - (400 + 2 * depth - north)).abs() <= 30
  }
}
