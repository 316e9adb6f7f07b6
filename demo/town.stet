// A made-up town, and drivers who never quite keep to its timetables.
import random
import surprises { Leg, Point, Route }

pub const hour = 3600
pub const depot = Point { x: 0, y: 0 }

// Each line starts and ends at the depot. Where there are roadworks, `detour` is the way around.
pub data Line { name: Text, legs: List<Leg>, detour: List<Leg>? = none }

pub fn Line.route(self) -> Route { Route.new(depot, @legs) }

fn leg(x: Int, y: Int, kmh: u16, stop_seconds: u16 = 0) -> Leg {
  Leg { to: Point { x, y }, kmh, stop_seconds }
}

pub fn lines() -> List<Line> {
  ring: List<Leg> = [
    leg(600, 0, 30, 20),
    leg(1100, 150, 30),
    leg(1300, 700, 40, 20),
    leg(900, 1300, 40, 20),
    leg(200, 1400, 30, 30),
    leg(-400, 900, 40),
    leg(-450, 300, 30, 20),
    leg(0, 0, 30, 180),
  ]

  // This one goes out and back along the same road.
  harbor: List<Leg> = [
    leg(0, -700, 30, 20),
    leg(-300, -1500, 50),
    leg(-200, -3200, 60, 20),
    leg(400, -3900, 40, 120),
    leg(-200, -3200, 40, 20),
    leg(-300, -1500, 60),
    leg(0, -700, 50, 20),
    leg(0, 0, 30, 180),
  ]

  out: List<Leg> = [leg(-800, -100, 30, 20), leg(-1500, 0, 40, 20)]
  around: List<Leg> = [leg(-1550, -300, 30), leg(-2200, -250, 30)]
  back: List<Leg> = [
    leg(-2300, 200, 40, 60),
    leg(-1900, 900, 40, 20),
    leg(-900, 700, 40, 20),
    leg(0, 0, 30, 180),
  ]

  [
    Line { name: "Ring", legs: ring },
    Line { name: "Harbor", legs: harbor },
    Line { name: "Hospital", legs: out + back, detour: out + around + back },
  ]
}

// A bus on the road. Lengths are in meters, and speeds in meters a second.
pub type Driver {
  line: Line,
  rng: random.Rng,
  // The legs that are left of this trip, with the next one last.
  ahead: List<Leg> = [],
  x: F64 = 0.0,
  y: F64 = 0.0,
  speed: F64 = 0.0,
  // How this leg's traffic compares with the usual.
  traffic: F64 = 1.0,
  seconds_to_wait: Int = 0,
}

pub fn Driver.new(take line: Line, seed: Int) -> Driver { Driver { line, rng: random.new(seed) } }

// Drives for a second, and returns what the GPS says, which is a few meters off. `now` is seconds
// since midnight. There are two rush hours, and a trip that starts just after noon takes the
// detour.
pub fn Driver.tick(edit self, now: Int) -> Point {
  if @ahead.is_empty() {
    has_roadworks = 12 * hour <= now < 12 * hour + 1200
    @ahead = if has_roadworks and @line.detour is some(legs) { legs } else { @line.legs }
    @ahead.reverse()
  }

  if @seconds_to_wait > 0 {
    @seconds_to_wait -= 1
  } else if @rng.chance(0.004) {
    @wait(@rng.between(10, 45))  // A red light.
  } else {
    @drive(is_rush_hour: now / hour is 8 | 17)
  }

  Point { x: @measure(@x), y: @measure(@y) }
}

fn Driver.drive(edit self, is_rush_hour: Bool) {
  next = @ahead[@ahead.size - 1]
  east = F64(next.to.x) - @x
  north = F64(next.to.y) - @y
  left = east.hypot(north)
  @speed = min(@speed + 1.5, F64(next.kmh) / 3.6 * @traffic)
  if @speed < left {
    @x += east * @speed / left
    @y += north * @speed / left
    return
  }

  (@x, @y) = (F64(next.to.x), F64(next.to.y))
  _ = @ahead.pop()
  @traffic = (if is_rush_hour { 0.4 } else { 0.8 }) + 0.35 * @rng.float()
  if next.stop_seconds > 0 { @wait(max(0, Int(next.stop_seconds) + @rng.between(-12, 8))) }
}

fn Driver.wait(edit self, seconds: Int) { (@speed, @seconds_to_wait) = (0.0, seconds) }

fn Driver.measure(edit self, meters: F64) -> Int {
  (meters + 2.0 * @rng.normal()).round().to_int() else panic("the town is on the map")
}
