// When a bus is shown on a detour.
import surprises { Bus, Leg, Place, Point, Route, Tracker }

fn at(x: Int, y: Int) -> Point { Point { x, y } }

// Returns what the depot shows after two positions that are 10 ticks apart. The route starts at
// (0, 0), and is driven at 10 m a second.
fn shown_after(corners: [Point], first: Point, second: Point) -> Place {
  route = Route.new(at(0, 0), corners.map(to => Leg { to, kmh: 36 }))
  var bus = Bus.new(route), tracker = Tracker.new(route)
  for (now, position) in [(0, first), (10, second)] {
    message = bus.observe(now, position) else panic("both positions are surprises")
    _ = tracker.receive(now, message.bytes())
  }

  :live(place) = tracker.sighting(10) else panic("every message arrives")
  place
}

test "a bus that turns back takes a pass that begins exactly the tolerance away" {
  expect shown_after([at(500, 0), at(450, 0), at(1000, 0)], at(570, 0), at(530, 0))
    == Place { point: at(500, 0), along: 500 }
}
