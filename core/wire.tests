import ./predictor { Pace }
import ./route { Step }
import ./samples { at, corner, leg, square }

const sent = 0x5_1234

fn bytes_of(route: Route, guess: Guess, kind: Kind = :correction) -> List<u8> {
  copy encode(route, Report { kind, anchor: Anchor { tick: sent, guess } }).bytes()
}

// These bytes were worked out by a separate program, from the description of the format.
test "a message's bytes are as the format says" {
  expect corner().tag == 124
  expect bytes_of(corner(), :on_route(0xa05, 4), :heartbeat) == [0x34, 0x12, 0x59, 0xa0, 0x00, 0x63]
  expect bytes_of(corner(), :off_route(at(-70, 300))) == [0x34, 0x12, 0x74, 0x7f, 0x2c, 0x41, 0xe8]
  expect bytes_of(corner(), :off_route(at(-70, 464))) == [0x34, 0x12, 0x74, 0x7f, 0xd0, 0xc1, 0x89]
  expect bytes_of(corner(), :off_route(at(20_000, -1)))
    == [0x34, 0x12, 0x40, 0x9c, 0x00, 0xfc, 0xff, 0xff, 0x0f, 0xd3]
}

test "decoding undoes encoding, however late" (report: Report, start: Point, delay: u16) {
  // This route has every step.
  route =
    Route.new(start, [leg(start.x, if start.y > 0 { start.y - 10 } else { start.y + 10 }, 65_535)])
  now = Tick.of(report.anchor.tick + Int(delay) / 2) else return
  expect decode(route, encode(route, report).bytes(), now) == report
}

test "the short form of a detour reaches 16 km each way" {
  for (offset, size) in [(-16_385, 10), (-16_384, 7), (16_383, 7), (16_384, 10)] {
    for point in [at(offset, 0), at(0, offset)] {
      bytes = bytes_of(corner(), :off_route(point))
      expect bytes.size == size
      expect decode(corner(), bytes, sent).anchor.guess == :off_route(point)
    }
  }
}

test "a message from the future, or from over 9 hours ago, is refused" {
  bytes = bytes_of(corner(), :on_route(0, 4))
  expect decode(corner(), bytes, sent + max_delay).anchor.tick == sent
  expect decode(corner(), bytes, each(sent - 1, sent + max_delay + 1, 7)) fails :ahead_of_clock

  // This stamp could only be from before tick 0.
  expect decode(
    corner(),
    Packet { stamp: 0xffff, body: 0, body_size: 3 }.write(corner().tag, :correction).bytes(),
    0,
  ) fails :ahead_of_clock
}

test "any change to one byte is noticed" {
  route = corner()
  good =
    bytes_of(route, each(Guess.on_route(77, 4), :off_route(at(5, 5)), :off_route(at(0, 99_999))))
  for index in 0..good.size {
    for flipped in 1..256 {
      var bytes = copy good
      bytes[index] ^= u8(flipped)
      expect decode(route, bytes, sent) fails :bad_check
    }
  }
}

test "a message for another route is refused" (pace: Pace, step: Step) {
  expect decode(square(), bytes_of(corner(), :on_route(step, pace)), sent) fails :bad_check
}

test "a message of the wrong size is refused" {
  expect decode(corner(), List.filled(each(0, 3, 5, 8, 9, 11), u8(0)), sent) fails :bad_size
}

fn decode_body(route: Route, body: u64, body_size: BodySize) -> Report {
  packet = Packet { stamp: u16.wrap(sent), body, body_size }
  decode(route, packet.write(route.tag, :correction).bytes(), sent)
}

test "a body that no bus would send is refused, even with a good check" {
  expect decode_body(corner(), u64(corner().steps) << 4, 3) fails :bad_body
  expect decode_body(corner(), 1 << 31, 4) fails :bad_body
  expect decode_body(corner(), 1 << 53, 7) fails :bad_body

  edge = -(1 << 25)
  expect decode_body(Route.new(at(edge, 0), [leg(edge, 10)]), 0, 4) fails :bad_body
}

test "a detour whose check would be 0 sets its top bit, and still says the same" {
  route = corner()
  guess = Guess.off_route(at(each(5, 99_999), 5))
  var escaped = 0
  for tick in 0..256 {
    report = Report { kind: :correction, anchor: Anchor { tick, guess } }
    bytes = copy encode(route, report).bytes()
    expect bytes.last() != 0 and decode(route, bytes, tick) == report
    if bytes[bytes.size - 2] < 0x80 { continue }

    expect bytes.last() == 0x89
    escaped += 1
  }

  // Each value of the stamp's low byte gives another check.
  expect escaped == 1
}
