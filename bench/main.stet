// Times a month of the demo's town, and then the worst case: a long route, and a bus that's
// somewhere else on it at every tick.
import random
import surprises { Bus, Leg, Message, Point, Route, Tracker }
import ../demo/town { Driver }

const day = 24 * 3600

fn main() {
  for seed, line in town.lines() {
    var driver = Driver.new(line, seed), positions = List<Point>()
    for now in 0..30 * day { positions.push(driver.tick(now % day)) }
    time(line.name, line.route(), positions)
  }

  var rng = random.new(1)
  for size in [100, 5000, 1 << 20] {
    legs = winding_legs(size)
    positions = List.filled_by(20_000, _ => legs[rng.below(size)].to)
    time("{size} legs", Route.new(town.depot, legs), positions)
  }
}

// Legs that go back and forth in rows. They're so fast that 2^20 of them fit in a route.
fn winding_legs(size: Size) -> List<Leg> {
  List.filled_by(size, index => {
    row = index / 100
    column = if row % 2 == 0 { index % 100 } else { 99 - index % 100 }
    Leg { to: Point { x: column * 20, y: row * 50 }, kmh: 3000 }
  })
}

fn time(name: Str, route: Route, positions: [Point]) {
  var bus = Bus.new(route), tracker = Tracker.new(route), sent = List<(Int, Message)>()
  start = Clock.monotonic()
  for now, position in positions {
    if bus.observe(now, position) is some(message) { sent.push((now, message)) }
  }

  middle = Clock.monotonic()
  var next = 0, tracked = 0
  for now, position in positions {
    if sent.get(next) is some((tick, message)) and tick == now {
      _ = tracker.receive(now, message.bytes())
      next += 1
    }

    if tracker.sighting(now) is :live(place) and place.point.is_within(30, position) {
      tracked += 1
    }
  }

  end = Clock.monotonic()
  if tracked != positions.size { panic("the depot lost the bus") }
  on_bus = (middle - start).micros() * 1000 / tracked
  at_depot = (end - middle).micros() * 1000 / tracked
  Console.print("{name}: {tracked} ticks, {sent.size} messages")
  Console.print("  {on_bus} ns a tick on the bus, and {at_depot} ns at the depot")
}
