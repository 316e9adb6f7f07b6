// A route, and its timetable: where a bus that keeps to the usual speeds and stop times is at each
// moment of a trip.
//
// The bus and the depot must get the same answers on any machine, so there are only integers here.
part gaps, geometry, loops, marks, matching, passes, rounding, stops, truth

import crc
import ./box_tree { BoxTree, Search }
import ./point { Meters, Point, are_close, billion }

// The timetable counts in steps of 1/16 s, in which a bus covers about a meter or less.
internal const steps_per_second = 16
const nanoseconds_per_step = billion / steps_per_second

// A message has 20 bits for a step, so a trip can take up to 18 hours.
internal const max_steps = 1 << 20

// The rates of a Stretch have this many bits after the point.
const fraction_bits = 24

// A time in the timetable, counted from the start of the trip.
internal type Step = Int where 0 <= it < max_steps

pub type Speed = u16 where it >= 1

// A straight drive from the end of the leg before, and then a wait if there's a stop at its end.
pub data Leg { to: Point, kmh: Speed, stop_seconds: u16 = 0 }

// A point on a route, and how many meters a bus drives from the route's start to reach it.
internal data Spot { point: Point, along: Int }

pub type BadRoute = no_legs | too_long

BadRoute is Shown {
  fn text(self) -> Text {
    match self {
      :no_legs => "a route needs at least one leg"
      :too_long => "a trip can take at most {max_steps / steps_per_second} seconds"
    }
  }
}

// A leg, with its place in the timetable. The bus drives from `departs` for `drive` steps, and then
// waits until `ends`. Meanwhile `along` grows by `span`. The rates are meters per step, so that a
// guess needs no division.
type Stretch {
  from: Point,
  to: Point,
  along: Int,
  span: Meters,
  departs: Step,
  drive: Int,
  ends: Int,
  // `span` and `drive` make up for the rounding of earlier legs, so angles and speeds go by the
  // leg's own length and driving time.
  length: Meters,
  nanoseconds: Int,
  east_rate: Int,
  north_rate: Int,
  along_rate: Int,
}
  claim 1 <= @drive and @departs + @drive <= @ends and 0 <= @along <= @departs << 27
  claim (@to.x - @from.x).abs() <= @length and (@to.y - @from.y).abs() <= @length
  claim never_overshoots(@east_rate, @drive, @to.x - @from.x)
  claim never_overshoots(@north_rate, @drive, @to.y - @from.y)
  claim never_overshoots(@along_rate, @drive, @span)
  claim nearly_reaches(@east_rate, @drive, @to.x - @from.x)
  claim nearly_reaches(@north_rate, @drive, @to.y - @from.y)

// Whether some steps at a rate go in the direction of a distance, and no farther.
spec fn never_overshoots(rate: Int, steps: Int, meters: Int) -> Bool {
  min(meters, 0) * (1 << fraction_bits) <= rate * steps <= max(meters, 0) * (1 << fraction_bits)
}

// Whether they miss the distance only because the rate was rounded.
spec fn nearly_reaches(rate: Int, steps: Int, meters: Int) -> Bool {
  (rate * steps - meters * (1 << fraction_bits)).abs() < steps
}

// What rounding to meters and steps has left over from the legs so far. The next leg takes it on,
// so that the errors don't add up.
type Carry { nanometers: Int = 0, nanoseconds: Int = 0 }
  claim -billion <= 2 * @nanometers < billion
  claim -nanoseconds_per_step <= 2 * @nanoseconds < nanoseconds_per_step

pub type Route {
  pub readonly start: Point,
  pub readonly is_loop: Bool,
  pub readonly meters: Int,
  internal readonly steps: Int,
  // A hash of the start and the legs. A depot refuses the messages of a route with another tag.
  pub readonly tag: u8,
  // A stop's number is its place in this list.
  pub readonly stops: List<Stop>,
  stretches: List<Stretch>,
  // For each second of the trip, the stretch that the bus is on as that second begins.
  stretch_by_second: List<u32>,
  boxes: BoxTree,
} where 1 <= steps <= max_steps
  claim @stretches.size >= 1 and are_in_sequence(@stretches, @steps)
  claim 0 <= @meters <= @steps << 27
  claim every stretch in @stretches { stretch.along + stretch.span <= @meters }
  claim @boxes.size() == @stretches.size
  claim every index, stretch in @stretches {
    @boxes.is_near(index, stretch.from, 0) and @boxes.is_near(index, stretch.to, 0)
  }
  claim indexes_seconds(@stretch_by_second, @stretches, @steps)
  claim are_in_order(@stops, @steps, @meters)
  claim every stop in @stops { stop.fits(@stretches) }

// Whether each stretch departs as the one before it ends, and the last ends at `steps`.
spec fn are_in_sequence(stretches: [Stretch], steps: Int) -> Bool {
  steps == (stretches.last()?.ends else 0)
    and (every stretch in stretches { stretch.ends <= steps })
    and every i in 1..stretches.size { stretches[i].departs == stretches[i - 1].ends }
}

// Whether each second has a stretch that has departed by then.
spec fn indexes_seconds(by_second: [u32], stretches: [Stretch], steps: Int) -> Bool {
  by_second.size == steps.ceil_div(steps_per_second) and every second, index in by_second {
    index < stretches.size and stretches[index].departs <= second * steps_per_second
  }
}

// A route that ends at its start is a loop, which a bus drives again and again.
pub fn Route.new(start: Point, legs: [Leg]) -> Route fails BadRoute {
  // Neither `along` nor the timetable drifts from the truth, however many legs there are.
  claim if succeeds {
    every count in 1..=legs.size { result.is_true_after(legs[..count]) }
  }

  claim if succeeds {
    result.start == start and is_true_length(result.meters, start, legs)
  }

  claim if succeeds { is_true_time(result.steps, start, legs) }
  claim never panics

  if legs.is_empty() { fail :no_legs }

  var stretches = List<Stretch>(), stretch_by_second = List<u32>(), stops = List<Stop>()
  var from = start, meters = 0, steps = 0, carry = Carry {}
  for index, leg in legs {
    invariant stretches.size == index and index <= steps <= max_steps and 0 <= meters <= steps << 27
    invariant are_in_sequence(stretches, steps)
    invariant indexes_seconds(stretch_by_second, stretches, steps)
    invariant every done in stretches { done.along + done.span <= meters }
    invariant are_in_order(stops, steps, meters)
    invariant every stop in stops { stop.fits(stretches) }
    invariant carry.makes_up(truth(start, legs[..index]), from, meters, steps)
    invariant every i, done in stretches { done.is_true_after(start, legs[..i + 1]) }

    stretch = Stretch.new(from, leg, meters, Step.of(steps) else fail :too_long, edit carry)
    if stretch.ends > max_steps { fail :too_long }
    prove stretch.is_true_after(start, legs[..index + 1])
    stretches.push(stretch)
    stretch_by_second.grow_to(stretch.ends.ceil_div(steps_per_second), u32(index))
    if leg.stop_seconds > 0 or (index == legs.size - 1 and leg.to != start) {
      stops.push(stretch.stop(leg.stop_seconds))
    }

    from = leg.to
    meters += stretch.span
    steps = stretch.ends
  }

  tag = tag_of(start, legs)
  boxes = BoxTree.new(stretches.map(stretch => (stretch.from, stretch.to)))
  route = Route {
    start,
    is_loop: from == start,
    meters,
    steps,
    tag,
    stops,
    stretches,
    stretch_by_second,
    boxes,
  }

  prove every count in 1..=legs.size { route.is_true_after(legs[..count]) } by {
    true_stretch_is_shown(route, legs[..count])
  }

  route
}

fn tag_of(start: Point, legs: [Leg]) -> u8 {
  var bytes = List<u8>()
  for number in [start.x, start.y] { bytes.put_le32(u32.wrap(number)) }
  for leg in legs {
    for number in [leg.to.x, leg.to.y] { bytes.put_le32(u32.wrap(number)) }
    bytes.put_le16(leg.kmh)
    bytes.put_le16(leg.stop_seconds)
  }

  u8.wrap(crc.crc32(0, bytes))
}

fn Stretch.new(from: Point, leg: Leg, along: Int, departs: Step, edit carry: Carry) -> Stretch {
  require 0 <= along <= departs << 27

  nanometers = from.nanometers_to(leg.to)

  // 1 km/h is 10 m in 36 s. Even a leg of no length takes a step, so that each has its own time.
  nanoseconds = max(nanoseconds_per_step, nanometers * 36 / (Int(leg.kmh) * 10))
  span = round_carrying(nanometers, billion, edit carry.nanometers)
  drive = round_carrying(nanoseconds, nanoseconds_per_step, edit carry.nanoseconds)
  Stretch {
    from,
    to: leg.to,
    along,
    span,
    departs,
    drive,
    ends: departs + drive + Int(leg.stop_seconds) * steps_per_second,
    length: from.distance(leg.to),
    nanoseconds,
    east_rate: (leg.to.x - from.x) * (1 << fraction_bits) / drive,
    north_rate: (leg.to.y - from.y) * (1 << fraction_bits) / drive,
    along_rate: span * (1 << fraction_bits) / drive,
  }
}

// Rounds an amount and a carry to whole units, and leaves what's over as the next carry.
fn round_carrying(amount: Int, unit: Int, edit carry: Int) -> Int {
  units = divide_rounded(amount + carry, unit)
  carry += amount - units * unit
  units
}

// Returns the step that comes some steps after another. A loop starts over, and any other route
// stays at its end.
internal fn Route.advance(self, step: Step, by_steps: Size) -> Step {
  claim result < @steps
  claim result
    == if @is_loop { (step + by_steps) % @steps } else { min(step + by_steps, @steps - 1) }

  later = step + by_steps
  if later < @steps { later } else if @is_loop { later % @steps } else { @steps - 1 }
}

// Returns where the timetable has the bus at a step. This takes constant time.
internal fn Route.spot_at(self, step: Step) -> Spot {
  require step < @steps
  claim 0 <= result.along <= @meters

  @stretch_at(step).spot_at(step)
}

fn Route.stretch_at(self, step: Step) -> read Stretch {
  require step < @steps
  claim result.departs <= step < result.ends
  claim never panics

  @stretches[@index_at(step)]
}

fn Route.index_at(self, step: Step) -> Size {
  require step < @steps
  claim result < @stretches.size and @stretches[result].departs <= step < @stretches[result].ends

  var index = Int(@stretch_by_second[step / steps_per_second])
  while @stretches[index].ends <= step {
    decreases @stretches.size - index

    index += 1
  }

  index
}

// A step that's in a stretch's time belongs to no other.
proof fn stretch_has_its_steps(route: Route, index: Size, step: Step) {
  require index < route.stretches.size
  require route.stretches[index].departs <= step < route.stretches[index].ends
  claim step < route.steps and route.index_at(step) == index

  found = route.index_at(step)
  if found != index {
    stretches_are_in_order(route, min(found, index), max(found, index))
  }
}

proof fn stretches_are_in_order(route: Route, first: Int, second: Int) {
  require 0 <= first < second < route.stretches.size
  claim route.stretches[first].ends <= route.stretches[second].departs

  if first + 1 < second { stretches_are_in_order(route, first, second - 1) }
}

// A step's spot is where the bus is as the step ends, so the last one is at the very end.
fn Stretch.spot_at(self, step: Step) -> Spot {
  require @departs <= step
  claim never panics

  driven = step + 1 - @departs
  if driven >= @drive { return Spot { point: @to, along: @along + @span } }

  x = @from.x + meters_covered(@east_rate, driven)
  y = @from.y + meters_covered(@north_rate, driven)
  Spot { point: Point { x, y }, along: @along + meters_covered(@along_rate, driven) }
}

fn meters_covered(rate: Int, steps: Int) -> Int {
  (rate * steps + (1 << (fraction_bits - 1))) >> fraction_bits
}

fn divide_rounded(amount: Int, divisor: Int) -> Int { (amount + divisor / 2).floor_div(divisor) }
