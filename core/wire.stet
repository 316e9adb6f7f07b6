// The bytes that go over the radio. Numbers are little-endian, and fields start at the lowest bit.
//
//   2 bytes          the low 16 bits of the tick
//   3, 4 or 7 bytes  the body, whose size says what it holds after 1 bit that's set in a heartbeat
//                      3: on the route. The pace in 3 bits, and the step in 20
//                      4: off it. Meters east and north of its start, each plus 2^14 in 15 bits
//                      7: far off it. x and y, each plus 2^25 in 26 bits
//                    Bits that are left over are 0.
//   1 byte           a CRC-8 (polynomial 0x07) of the bytes before it, starting from the route's
//                    tag, with its bits inverted
//
// The first format didn't invert the check, so all its messages are refused. Their steps mean other
// places.
//
// A message of 7 or 10 bytes never ends in a zero, so it can't be a shorter one that a radio has
// padded. If its check would be 0, the top bit of its body is set, which makes the check 0x89.
//
// The tag is the low byte of a CRC-32 of the route: its start's x and y in 4 bytes each, and then
// each leg's x and y in 4 bytes, and its kmh and stop_seconds in 2.
import ./format { crc8, is_checked, least_size, remainder, spells }
import ./point { Coordinate, Point }
import ./predictor { Anchor, Guess, Tick }
import ./route { Route }

// The bytes of a message that aren't its body.
const overhead = 3
const max_size = 10

const near_bits = 15
const far_bits = 26

// What a check of 0 becomes when the body's top bit is set.
const escaped_check = 0x89

// Half of the 2^16 stamps are read as the past, and the others as a clock that's ahead.
internal const max_delay = (1 << 15) - 1

const crc_table = crc_of_each_byte()

// A correction replaces the shared guess, and a heartbeat repeats it.
pub type Kind = correction | heartbeat

// What a message says.
internal data Report { kind: Kind, anchor: Anchor }

// Whether the bytes before the check say exactly this.
spec fn Report.is_spelled_by(self, bytes: [u8], route: Route) -> Bool {
  spells(bytes, route.start, @anchor.tick, @kind is :heartbeat, @anchor.guess)
}

// A message for the radio to send. It's held inline, so making one doesn't allocate.
pub type Message { pub readonly kind: Kind, buffer: [u8; max_size], size: Size }
  where size <= max_size

pub fn Message.bytes(self) -> [u8] { @buffer[..@size] }

pub type Refused = bad_size | bad_check | bad_body | ahead_of_clock

Refused is Shown {
  fn text(self) -> Text {
    match self {
      :bad_size => "a message has 6, 7 or 10 bytes"
      :bad_check => "the message is damaged, or is for another route"
      :bad_body => "the message has a position that no bus on this route would send"
      :ahead_of_clock => "the message is from a later tick than the depot's, or is over 9 hours old"
    }
  }
}

type BodySize = Int where it == 3 or it == 4 or it == 7

// A message's fields as numbers, apart from its check.
type Packet { stamp: u16, body: u64, body_size: BodySize }

internal fn encode(route: Route, report: Report) -> Message {
  claim result.kind == report.kind
  claim report.is_spelled_by(result.bytes(), route) and is_checked(result.bytes(), route.tag)
  claim result.bytes().size == least_size(report.anchor.guess, route.start)

  // Decoding undoes encoding, at any tick until the stamp is too old.
  claim every now: Tick {
    if report.anchor.guess.fits(route) and 0 <= now - report.anchor.tick <= max_delay {
      decode(route, result.bytes(), now) == report
    }
  }

  (fields, body_size) = pack_guess(route.start, report.anchor.guess)
  body = u64(fields * 2 + Int(report.kind is :heartbeat))
  var packet = Packet { stamp: u16.wrap(report.anchor.tick), body, body_size }
  if packet.looks_padded(route.tag) { packet = packet.escaped(route.tag) }
  packet.write(route.tag, report.kind)
}

// `now` is the tick at which the message arrived, which supplies the high bits of its own.
internal fn decode(route: Route, bytes: [u8], now: Tick) -> Report fails Refused {
  claim if succeeds {
    result.anchor.tick <= now and result.anchor.guess.fits(route)
  }

  claim if succeeds {
    result.is_spelled_by(bytes, route) and is_checked(bytes, route.tag)
  }

  packet = Packet.read(route.tag, bytes)
  is_escaped = packet.body_size > 3 and bytes[bytes.size - 1] == escaped_check
  body = if is_escaped { packet.body % top_bit(packet.body_size) } else { packet.body }
  guess = unpack_guess(route.start, Int(body / 2), packet.body_size) else fail :bad_body
  if not guess.fits(route) { fail :bad_body }
  delay = Int(u16.wrap(now) -% packet.stamp)
  if delay > min(now, max_delay) { fail :ahead_of_clock }

  kind: Kind = if body % 2 == 1 { :heartbeat } else { :correction }
  Report { kind, anchor: Anchor { tick: now - delay, guess } }
}

fn pack_guess(start: Point, guess: Guess) -> (Int, BodySize) {
  claim result.0 >= 0 and fits_in(result.0 * 2 + 1, result.1)
  claim if result.1 > 3 { result.0 * 2 + 1 < top_bit(result.1) }
  claim unpack_guess(start, result.0, result.1) == guess

  match guess {
    :on_route(step, pace) => (step * 8 + pace, 3)
    :off_route(point) => {
      if pack_pair(point.x - start.x, point.y - start.y, near_bits) is some(near) {
        return (near, 4)
      }

      (pack_pair(point.x, point.y, far_bits) else panic("a Coordinate has 26 bits"), 7)
    }
  }
}

fn unpack_guess(start: Point, fields: Size, body_size: BodySize) -> Guess? {
  proved require fits_in(fields * 2, body_size)
  claim never panics

  if body_size == 3 { return :on_route(fields / 8, fields % 8) }
  if body_size == 4 {
    (east, north) = try unpack_pair(fields, near_bits)
    x = try Coordinate.of(start.x + east)
    y = try Coordinate.of(start.y + north)
    return :off_route(Point { x, y })
  }

  (x, y) = try unpack_pair(fields, far_bits)
  :off_route(Point { x, y })
}

// Puts two signed numbers side by side, or returns none if one needs more bits.
inline fn pack_pair(low: Int, high: Int, bits: Int) -> Int? {
  half = 1 << (bits - 1)
  if not (-half <= low < half and -half <= high < half) { return none }
  (high + half) * (2 * half) + (low + half)
}

// Returns none if any bit above the two numbers is set.
inline fn unpack_pair(fields: Size, bits: Int) -> (Int, Int)? {
  half = 1 << (bits - 1)
  if fields / (2 * half) >= 2 * half { return none }
  (fields % (2 * half) - half, fields / (2 * half) - half)
}

spec fn fits_in(body: Int, size: BodySize) -> Bool {
  body < if size == 3 { 1 << 24 } else if size == 4 { 1 << 32 } else { 1 << 56 }
}

fn top_bit(size: BodySize) -> u64 { 1 << (8 * size - 1) }

// Whether the message would end in a zero that could be padding.
fn Packet.looks_padded(self, tag: u8) -> Bool { @body_size > 3 and @check(tag) == 0 }

fn Packet.escaped(self, tag: u8) -> Packet {
  proved require @looks_padded(tag), @body < top_bit(@body_size)
  claim result.check(tag) == escaped_check

  escaped = Packet { ..self, body: @body + top_bit(@body_size) }
  spec last = @body_size + 1
  prove escaped.bytes()[..last] == @bytes()[..last]
  prove escaped.bytes()[last] == @bytes()[last] ^ 0x80
  proof format.top_bit_changes_remainder(crc8(tag, @bytes()[..last]), @bytes()[last])
  escaped
}

fn Packet.write(self, tag: u8, kind: Kind) -> Message {
  proved require fits_in(@body, @body_size), not @looks_padded(tag)
  claim Packet.read(tag, result.bytes()) == self

  var buffer = [u8(0); max_size]
  buffer.store_le16(0, @stamp)
  buffer.store_le64(2, @body)
  buffer[2 + @body_size] = @check(tag)
  Message { kind, buffer, size: @body_size + overhead }
}

fn Packet.read(tag: u8, bytes: [u8]) -> Packet fails Refused {
  claim succeeds == is_checked(bytes, tag)
  claim if succeeds {
    bytes.size == result.body_size + overhead
      and result.stamp == little_endian(bytes[..2])
      and result.body == little_endian(bytes[2..bytes.size - 1])
  }

  body_size = BodySize.of(bytes.size - overhead) else fail :bad_size

  // The loads overlap, so that none goes past the end of the message.
  body = match body_size {
    3 => u64(bytes.load_le32(1) >> 8)
    4 => u64(bytes.load_le32(2))
    else => bytes.load_le64(1) >> 8
  }

  packet = Packet { stamp: bytes.load_le16(0), body, body_size }
  prove packet.bytes() == bytes[..bytes.size - 1]
  check = bytes[2 + body_size]
  if check != packet.check(tag) or (check == 0 and body_size > 3) { fail :bad_check }
  packet
}

// The bytes that the check covers.
spec fn Packet.bytes(self) -> [u8] {
  [u8.wrap(@stamp), u8.wrap(@stamp >> 8)]
    + range_list(0, @body_size).map(index => u8.wrap(@body >> (8 * index)))
}

fn Packet.check(self, tag: u8) -> u8 {
  claim result == ~crc8(tag, @bytes())

  proof table_has_remainders()
  var crc = crc_table[tag ^ u8.wrap(@stamp)]
  crc = crc_table[crc ^ u8(@stamp >> 8)]
  for index in 0..@body_size {
    invariant crc == crc8(tag, @bytes()[..2 + index])

    crc = crc_table[crc ^ u8.wrap(@body >> (8 * index))]
  }

  ~crc
}

fn crc_of_each_byte() -> [u8; 256] {
  var crcs = [u8(0); 256]
  for byte in 0..256 {
    var crc = u8(byte)
    for _ in 0..8 {
      crc = if crc >= 0x80 { (crc <<% 1) ^ 0x07 } else { crc << 1 }
    }

    crcs[byte] = crc
  }

  crcs
}

// The build compares the table with the format's division, and the proofs rely on its answer.
const is_table_right: Bool = every byte in 0..256 { crc_table[byte] == remainder(u8(byte)) }

proof fn table_has_remainders() {
  claim every byte: u8 { crc_table[byte] == remainder(byte) }

  prove is_table_right
}
