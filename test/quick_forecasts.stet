// Times forecasts in a built program, on the largest routes and after the longest silence.
import surprises { Bus, Leg, Point, Route, Terms, Tracker }

const start = Point { x: 0, y: 0 }
const longest_silence = 2 * Int(u32.max_value())

fn leg(x: Int, kmh: u16, stop_seconds: u16) -> Leg {
  Leg { to: Point { x, y: 0 }, kmh, stop_seconds }
}

// Returns the tracker of a new bus that has observed once, at tick 0.
fn heard_at(x: Int, legs: [Leg], terms: Terms) -> Tracker {
  route = Route.new(start, legs)
  var bus = Bus.new(route, terms), tracker = Tracker.new(route, terms)
  message = bus.observe(0, Point { x, y: 0 }) else panic("a new bus sends a correction")
  _ = tracker.receive(0, message.bytes())
  tracker
}

fn patient(tolerance: Int) -> Terms {
  Terms { tolerance, heartbeat_seconds: u32.max_value(), grace_seconds: u32.max_value() }
}

// Asks for each stop in turn, 100,000 times in all.
fn time(name: Str, tracker: Tracker, now: Int, limit: Duration) {
  began = Clock.monotonic()
  for count in 0..100_000 {
    if tracker.forecast(now, count % tracker.route.stops.size) is :unheard | :stale | :on_detour {
      panic("the bus should be live on its route")
    }
  }

  took = Clock.monotonic() - began
  Console.print("{name}: {took}")
  if took >= limit { panic("the forecasts were too slow") }
}

fn main() {
  east = List.filled_by(100_000, index => leg(10 * (index + 1), 72, u16(Int(index % 10 == 9))))
  tracker = heard_at(50, east, Terms {})
  if tracker.route.stops.size != 10_000 { panic("the route has the wrong number of stops") }
  if tracker.forecast(0, 0) != :due(3) or tracker.forecast(0, 9999) != :due(59_997) {
    panic("a forecast is wrong")
  }

  time("10,000 stops", tracker, 0, 1s)

  early = heard_at(50, east, Terms { margin_seconds: 59_996 })
  if early.forecast(0, 0) != :due(0) or early.forecast(0, 9999) != :due(1) {
    panic("a forecast with a margin is wrong")
  }

  time("with a margin", early, 0, 1s)
  time("waiting at their end", heard_at(50, east, patient(30)), longest_silence, 5s)

  // No route has more stops than this loop.
  shuttle = List.filled_by(61_680, index => leg(1 - index % 2, 100, 1))
  time("the most stops", heard_at(0, shuttle, patient(30)), longest_silence, 5s)

  // The guess goes round this loop for centuries, and is always within the tolerance of its stop.
  yard = [leg(10, 36, 65_534), leg(0, 36, 0)]
  time("never leaving a stop", heard_at(0, yard, patient(30)), longest_silence, 5s)
}
