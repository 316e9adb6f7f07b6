// Generated journeys, through the package's public calls. What's expected is worked out here from
// the spec's words.
import surprises { Bus, Leg, Place, Point, Route, Sighting, Terms, Tracker }
import ../core/samples { Few, TownSpeed }

data Corner { x: i8, y: i8, kmh: TownSpeed, stop_seconds: Few }

// `follow` drifts beside the shared guess, `drive` ignores it, and `skip` loses the GPS for a
// while.
type Move = follow(Few, i8, i8) | drive(Few, i8, i8) | jump(Point) | skip(Few)

data Journey {
  corners: List<Corner>,
  is_loop: Bool,
  tolerance: Few,
  heartbeat: Few,
  grace: Few,
  margin: u16,
  start: u32,
  moves: List<Move>,
}

// What happened on the bus at one tick.
data Moment { now: Int, position: Point, guess: Place, bytes: List<u8>? }

fn Journey.route(self) -> Route {
  var legs: List<Leg> = [Leg { to: Point { x: 200, y: 0 }, kmh: 30 }]
  for corner in @corners.first_items(20) {
    to = Point { x: Int(corner.x) * 5, y: Int(corner.y) * 5 }
    legs.push(Leg { to, kmh: corner.kmh, stop_seconds: u16(corner.stop_seconds) })
  }

  if @is_loop { legs.push(Leg { to: Point { x: 0, y: 0 }, kmh: 30 }) }
  Route.new(Point { x: 0, y: 0 }, legs)
}

fn Journey.terms(self) -> Terms {
  Terms {
    tolerance: @tolerance,
    heartbeat_seconds: u32(@heartbeat + 1),
    grace_seconds: u32(@grace),
    margin_seconds: @margin,
  }
}

fn is_near(a: Point, b: Point, tolerance: Int) -> Bool {
  (a.x - b.x).pow(2) + (a.y - b.y).pow(2) <= tolerance.pow(2)
}

// A bus that gets to the edge of the map stays there.
fn moved(point: Point, east: Int, north: Int) -> Point {
  edge = 1 << 25
  Point { x: (point.x + east).clamp(-edge, edge - 1), y: (point.y + north).clamp(-edge, edge - 1) }
}

// Drives the journey, and expects at each tick that the bus sends what it must and nothing else.
fn Journey.drive(self) -> List<Moment> {
  var bus = Bus.new(@route(), @terms()), log = List<Moment>()
  var now = Int(@start), position = Point { x: 0, y: 0 }, last_sent = 0
  for move in @moves {
    ticks = match move {
      :follow(count, _, _) | :drive(count, _, _) => count
      :jump(_) => 1
      :skip(count) => {
        now += count
        0
      }
    }

    for _ in 0..ticks {
      now += 1
      guess = bus.guess(now)
      position = match move {
        :follow(_, east, north) => moved(guess?.point else position, east / 4, north / 4)
        :drive(_, east, north) => moved(position, east / 4, north / 4)
        :jump(point) => point
        :skip(_) => position
      }

      message = bus.observe(now, position)
      if guess is some(good) and is_near(good.point, position, @tolerance) {
        expect message?.kind == if now - last_sent > @heartbeat { some(:heartbeat) } else { none }
        expect bus.guess(now) == good
      } else {
        expect message?.kind == :correction
      }

      if message is not none { last_sent = now }
      new_guess = bus.guess(now) else panic("the bus has sent a message")
      log.push(Moment {
        now,
        position,
        guess: new_guess,
        bytes: message.map(it => copy it.bytes()),
      })
    }
  }

  log
}

test "when messages arrive, the depot agrees and is within tolerance" (journey: Journey) {
  var tracker = Tracker.new(journey.route(), journey.terms())
  for moment in journey.drive() {
    if moment.bytes is some(bytes) { expect tracker.receive(moment.now, bytes) is not :outdated }
    expect tracker.sighting(moment.now) == :live(moment.guess)
    expect is_near(moment.guess.point, moment.position, journey.tolerance)
  }
}

test "a margin changes no message and no position" (journey: Journey) {
  expect journey.drive() == Journey { ..journey, margin: 0 }.drive()
}

// What the radio does with a message. The numbers are delays.
type Fate = lost | arrives(Few) | repeated(Few, Few)

data InFlight { due: Int, sent: Int, bytes: List<u8> }

test "over a bad radio, the newest message to arrive decides" (
  journey: Journey,
  fates: List<Fate>,
) {
  var tracker = Tracker.new(journey.route(), journey.terms()), air = List<InFlight>()
  var count = 0, last_sent = 0, heard: Int? = none, places = Map<Int, Place>()
  for moment in journey.drive() {
    now = moment.now
    if moment.bytes is some(bytes) {
      delays: List<Int> = match fates.get(count % (fates.size + 1)) else :arrives(0) {
        :lost => []
        :arrives(delay) => [delay]
        :repeated(first, second) => [first, second]
      }

      for delay in delays { air.push(InFlight { due: now + delay, sent: now, bytes }) }
      (count, last_sent) = (count + 1, now)
      places[now] = moment.guess
    }

    for message in air.filter(message => message.due <= now) {
      is_old = heard is some(newest) and message.sent < newest
      expect (tracker.receive(now, message.bytes) is :outdated) == is_old
      if not is_old { heard = message.sent }
    }

    air.retain(message => message.due > now)
    sighting = tracker.sighting(now)
    newest = heard else {
      expect sighting == :unheard
      continue
    }

    if now - newest > journey.heartbeat + 1 + journey.grace {
      expect sighting == Sighting.stale(places.get(newest) else panic("it was sent"), newest)
    } else if newest == last_sent {
      expect sighting == :live(moment.guess)
    } else {
      expect sighting is :live(_)
    }
  }
}

// Trying every last byte gets past the check, to the code behind it.
test "no bytes crash the depot" (journey: Journey, noise: [u8; 10], now: u32) {
  var tracker = Tracker.new(journey.route(), journey.terms())
  for size in 1..=10 {
    var bytes = copy noise[..size], accepted = 0
    for check in 0..256 {
      bytes[size - 1] = u8(check)
      _ = tracker.receive(now, bytes) catch _ { continue }
      accepted += 1
      expect tracker.sighting(now) is not :unheard
    }

    expect accepted <= 1
  }
}
