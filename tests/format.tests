// The format through the package's public calls, and what its proofs leave out: the route's tag,
// and damage to more than one byte.
import crc
import random
import surprises { Bus, Leg, Place, Point, Route, Tracker }
import ../core/samples { at, readme_route, route_through }

fn low_bytes(number: Int, count: Size) -> List<u8> {
  List.filled_by(count, index => u8.wrap(number >> (8 * index)))
}

// Any two legs this fast fit in a route, wherever they go.
type HighSpeed = u16 where it >= 20_000

data AnyLeg { to: Point, kmh: HighSpeed, stop_minutes: u8 }

test "a route's tag is the low byte of the CRC-32 of its start and legs" (
  start: Point,
  drawn: [AnyLeg; 2],
) {
  legs =
    drawn.map(leg => Leg { to: leg.to, kmh: leg.kmh, stop_seconds: u16(leg.stop_minutes) * 60 })
  var bytes = low_bytes(start.x, 4) + low_bytes(start.y, 4)
  for leg in legs {
    bytes += low_bytes(leg.to.x, 4) + low_bytes(leg.to.y, 4)
    bytes += low_bytes(leg.kmh, 2) + low_bytes(leg.stop_seconds, 2)
  }

  expect Route.new(start, legs).tag == u8.wrap(crc.crc32(0, bytes))
}

const sent = 100_000

fn street() -> Route { route_through([at(1000, 0)]) }

// Returns the first message of a bus that's some meters north of the street.
fn message_from(north: Int) -> List<u8> {
  var bus = Bus.new(street())
  message = bus.observe(sent, at(500, north)) else panic("a bus begins with a message")
  copy message.bytes()
}

test "a message of any size is accepted at most 1 time in 256 if it's garbled at random" {
  good = message_from(each(0, 100, 20_000))
  var tracker = Tracker.new(street()), rng = random.new(1), accepted = 0
  for _ in 0..25_600 {
    // The stamp is left alone, so that the clock is no reason to refuse it.
    _ = tracker.receive(sent, concat([good[..2], rng.bytes(good.size - 2)])) catch _ { continue }
    accepted += 1
  }

  // 1 in 256 would be 100, give or take 10.
  expect accepted <= 130
}

fn with_zeros(bytes: [u8], count: Size) -> List<u8> { concat([bytes, List.filled(count, u8(0))]) }

test "a message is refused with zeros added, and then taken as it was sent" {
  (north, size, along) = each<(Int, Int, Int?)>((0, 6, 400), (300, 7, none))
  point = at(400, north)
  var bus = Bus.new(readme_route()), tracker = Tracker.new(readme_route())
  message = bus.observe(100, point) else panic("a bus begins with a message")
  expect message.bytes().size == size
  for zeros in 1..=4 {
    expect tracker.receive(100, with_zeros(message.bytes(), zeros)) fails _
    expect tracker.sighting(100) == :unheard
  }

  expect tracker.receive(100, message.bytes()) == :correction
  expect tracker.sighting(100) == :live(Place { point, along })
}

// A bus that missed the update sends these bytes from (400, 0), at tick 100.
test "a message in the first format is refused, with or without a zero added" {
  var tracker = Tracker.new(readme_route())
  expect tracker.receive(100, with_zeros([100, 0, 248, 39, 0, 97], each(0, 1))) fails :bad_check
  expect tracker.sighting(100) == :unheard
}

test "README.md's example sends and shows what it says" {
  var bus = Bus.new(readme_route()), tracker = Tracker.new(readme_route())
  var log = List<Text>()
  for now in 0..=110 {
    message = bus.observe(now, at(10 * min(now, 40), 0)) else continue
    log.push("{now} {message.kind} {message.bytes().size}")
    _ = tracker.receive(now, message.bytes())
  }

  expect log == ["0 correction 6", "43 correction 6", "103 heartbeat 6"]
  place = Place { point: at(400, 0), along: 400 }
  expect tracker.sighting(110) == :live(place) and tracker.sighting(200) == :stale(place, 103)
}
