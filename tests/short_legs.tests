// Routes that are drawn with a point every few meters, as a map has them.
import surprises { Bus, Kind, Leg, Place, Route }
import ../core/samples { at, route_through }

// 5 km to the east at 50 km/h, with a stop at each full kilometer.
fn street(leg_meters: Int, stop_seconds: u16 = 0) -> Route {
  legs = List.filled_by(5000 / leg_meters, index => {
    x = (index + 1) * leg_meters
    Leg { to: at(x, 0), kmh: 50, stop_seconds: if x % 1000 == 0 { stop_seconds } else { 0 } }
  })

  Route.new(at(0, 0), legs)
}

test "a bus that keeps to the usual speed pays for one correction" {
  var bus = Bus.new(street(each(10, 2))), sent = List<(Int, Kind)>()
  for now in 0..=360 {
    if bus.observe(now, at((125 * now + 4) / 9, 0)) is some(message) {
      sent.push((now, message.kind))
    }

    if now == 300 {
      expect bus.guess(now) is some(place) and place.point.is_within(4, at(4167, 0))
    }
  }

  expect sent == [(0, Kind.correction)] + List.filled_by(6, n => (60 * (n + 1), Kind.heartbeat))
}

test "the guess waits at a stop when the usual speed has it there" {
  var bus = Bus.new(street(10, stop_seconds: 20))
  _ = bus.observe(0, at(0, 0))
  for now in 349..=367 {
    expect bus.guess(now) == Place { point: at(4000, 0), along: 4000 }
  }
}

test "a slanted street has its true length" {
  legs = List.filled_by(1000, index => Leg { to: at(3 * (index + 1), 2 * (index + 1)), kmh: 36 })
  var bus = Bus.new(Route.new(at(0, 0), legs))
  expect bus.route.meters is 3605 | 3606
  _ = bus.observe(0, at(1500, 1000))
  expect bus.guess(0)?.along is some(along) and (along - 1803).abs() <= 2
}

// Each leg is 1.41 m long, and adds 1 or 2 m to `along`.
test "a turn is followed anywhere on a street of diagonal legs" {
  out = List.filled_by(500, index => at(index + 1, index + 1))
  route = route_through(out + out.reversed()[1..])
  for turn in 200..240 {
    var bus = Bus.new(route)
    for now in 0..=40 {
      _ = bus.observe(now, at(min(7 * now, turn), min(7 * now, turn)))
    }

    expect bus.observe(41, at(turn - 60, turn - 60))?.kind == :correction
    expect bus.guess(41)?.along is some(along)
      and (F64(along) - F64(1060 - turn) * 2.0.sqrt()).abs() <= 2.0
  }
}

test "a red light costs one correction to stop, and one to go, wherever it is" {
  route = street(2)
  for stops_at in 20..40 {
    var bus = Bus.new(route), corrections = 0
    _ = bus.observe(0, at(0, 0))
    for now in 1..300 {
      driven = if now < stops_at { now } else { max(stops_at, now - 40) }
      message = bus.observe(now, at((125 * driven + 4) / 9, 0))
      if message?.kind == :correction { corrections += 1 }
    }

    expect corrections == 2
  }
}
