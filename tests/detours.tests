// When a bus is shown on a detour. Distances from the route are worked out here, in floats.
import random
import surprises { Bus, Place, Point, Terms }
import ../core/samples { at, route_through }
import ./pair { Pair }

// Returns what the depot shows after two corrections that are 10 ticks apart.
fn shown_after(corners: [Point], first: Point, second: Point) -> Place {
  var pair = Pair.new(route_through(corners))
  expect pair.report(0, first)?.kind == :correction
  expect pair.report(10, second)?.kind == :correction
  pair.shown(10)
}

test "a bus that turns back takes a pass that begins exactly the tolerance away" {
  expect shown_after([at(500, 0), at(450, 0), at(1000, 0)], at(570, 0), at(530, 0))
    == Place { point: at(500, 0), along: 500 }
}

test "a bus that no step of its own pass reaches is shown on another that's near" {
  expect shown_after([at(300, 0), at(20, 40), at(300, 80)], at(10, 0), at(0, 30))
    == Place { point: at(20, 40), along: 583 }
}

fn meters_from_leg(from: Point, to: Point, position: Point) -> F64 {
  (east, north) = (F64(to.x - from.x), F64(to.y - from.y))
  (x, y) = (F64(position.x - from.x), F64(position.y - from.y))
  if from == to { return x.hypot(y) }
  part = ((x * east + y * north) / (east * east + north * north)).clamp(0.0, 1.0)
  (x - part * east).hypot(y - part * north)
}

// Returns a point up to `reach` away. Half are straight along an axis, so that legs overlap and
// distances are often exactly the tolerance.
fn near(center: Point, reach: Int, edit rng: random.Rng) -> Point {
  (east, north) = (rng.between(-reach, reach), rng.between(-reach, reach))
  match rng.below(4) {
    0 => at(center.x + east, center.y)
    1 => at(center.x, center.y + north)
    else => at(center.x + east, center.y + north)
  }
}

// Returns the points of a route with sharp bends, short legs and repeated points.
fn tangle(edit rng: random.Rng) -> List<Point> {
  var points: List<Point> = [at(0, 0)]
  for index in 0..rng.between(1, 12) {
    reach = [0, 5, 50, 50, 300][rng.below(5)]
    points.push(near(points[index], reach, edit rng))
  }

  if rng.chance(0.5) { points.push(at(0, 0)) }
  points
}

type Tolerance = Int where 0 <= it <= 60

// At these speeds, the timetable's steps are at most about a meter apart.
type FineStepSpeed = u8 where 5 <= it <= 60

test "a bus is on a detour only if its whole route is too far, apart from 2 m of rounding" (
  tolerance: Tolerance,
  kmh: FineStepSpeed,
  seed: u32,
) {
  var rng = random.new(seed)
  for _ in 0..30 {
    points = tangle(edit rng)
    route = route_through(points[1..], kmh)
    var bus = Bus.new(route, Terms { tolerance }), now = 0, position = points[0]
    for _ in 0..100 {
      now += rng.between(1, 10)
      center = if rng.chance(0.2) { points[rng.below(points.size)] } else { position }
      position = near(center, tolerance + 3, edit rng)
      if bus.observe(now, position)?.kind != :correction { continue }

      expect bus.guess(now)?.along is not none or every index in 1..points.size {
        meters_from_leg(points[index - 1], points[index], position) > F64(tolerance - 2)
      }
    }
  }
}
