// The format at the top of wire.stet, as arithmetic for the claims there. It shares no code or
// constant with the encoder, so that a slip can't change both.
import ./point { Point }
import ./predictor { Guess }

// Whether the bytes before the check say a tick, a kind and a guess. `start` is the route's start.
internal spec fn spells(
  bytes: [u8],
  start: Point,
  tick: Int,
  is_heartbeat: Bool,
  guess: Guess,
) -> Bool {
  fields_of(guess, start, bytes.size) is some(fields)
    and little_endian(bytes[..2]) == tick % (1 << 16)
    and body_of(bytes) == 2 * fields + if is_heartbeat { 1 } else { 0 }
}

// Returns the body as a number, without a top bit that's only there to keep the check from being 0.
spec fn body_of(bytes: [u8]) -> Int {
  require bytes.size >= 3

  body = little_endian(bytes[2..bytes.size - 1])
  if bytes.size == 6 or bytes[bytes.size - 1] != 0x89 { return body }
  body % if bytes.size == 7 { 1 << 31 } else { 1 << 55 }
}

// Returns the body's bits above the first, or none if a message of that size can't hold the guess.
spec fn fields_of(guess: Guess, start: Point, size: Int) -> Int? {
  match guess {
    :on_route(step, pace) if size == 6 => pace + (step << 3)
    :off_route(point) if size == 7 and is_near(point, start) => {
      point.x - start.x + (1 << 14) + ((point.y - start.y + (1 << 14)) << 15)
    }
    :off_route(point) if size == 10 => point.x + (1 << 25) + ((point.y + (1 << 25)) << 26)
    else => none
  }
}

// Returns the size of the shortest message that can hold a guess.
internal spec fn least_size(guess: Guess, start: Point) -> Int {
  match guess {
    :on_route(_, _) => 6
    :off_route(point) => if is_near(point, start) { 7 } else { 10 }
  }
}

spec fn is_near(point: Point, start: Point) -> Bool {
  -(1 << 14) <= point.x - start.x < 1 << 14 and -(1 << 14) <= point.y - start.y < 1 << 14
}

// Whether the bytes are of a message's size, and end with the check of those before it. Only the
// shortest size may end in a zero.
internal spec fn is_checked(bytes: [u8], tag: u8) -> Bool {
  bytes.size is 6 | 7 | 10
    and bytes[bytes.size - 1] == ~crc8(tag, bytes[..bytes.size - 1])
    and (bytes.size == 6 or bytes[bytes.size - 1] != 0)
}

// Every message in the package's first format had one of these sizes, and ended with its plain CRC.
internal spec fn is_in_first_format(bytes: [u8], tag: u8) -> Bool {
  bytes.size is 6 | 7 | 10 and bytes[bytes.size - 1] == crc8(tag, bytes[..bytes.size - 1])
}

internal spec fn crc8(start: u8, bytes: [u8]) -> u8 {
  last = bytes.last() else return start
  remainder(crc8(start, bytes[..bytes.size - 1]) ^ last)
}

// Returns what's left of a byte and 8 zero bits, after long division by x^8 + x^2 + x + 1.
internal fn remainder(byte: u8) -> u8 {
  var rest = u16(byte) << 8
  for bit in reverse 0..8 {
    if (rest >> (8 + bit)) == 1 { rest ^= u16(0x107) << bit }
  }

  u8.wrap(rest)
}

proof fn remainders_differ(a: u8, b: u8) {
  claim if a != b { remainder(a) != remainder(b) } by bits
}

internal proof fn top_bit_changes_remainder(crc: u8, byte: u8) {
  claim remainder(crc ^ (byte ^ 0x80)) == remainder(crc ^ byte) ^ 0x89 by bits
}

// The check is different for any other tag.
internal proof fn crc_shows_start(a: u8, b: u8, bytes: [u8]) {
  require a != b
  claim crc8(a, bytes) != crc8(b, bytes)

  if bytes.last() is some(last) {
    before = bytes[..bytes.size - 1]
    crc_shows_start(a, b, before)
    remainders_differ(crc8(a, before) ^ last, crc8(b, before) ^ last)
  }
}

// Whether two messages differ at an index, and nowhere else.
internal spec fn differ_only_at(a: [u8], b: [u8], at: Int) -> Bool {
  a.size == b.size and 0 <= at < a.size and every i in 0..a.size { (a[i] != b[i]) == (i == at) }
}

// The check is different after any change to one byte.
proof fn crc_shows_damage(start: u8, a: [u8], b: [u8], at: Int) {
  require differ_only_at(a, b, at)
  claim crc8(start, a) != crc8(start, b)

  last = a.size - 1
  if at < last { crc_shows_damage(start, a[..last], b[..last], at) }

  remainders_differ(crc8(start, a[..last]) ^ a[last], crc8(start, b[..last]) ^ b[last])
}

// So a good message fails its check after a change to any one byte, even the check itself.
internal proof fn check_shows_damage(tag: u8, good: [u8], bytes: [u8], at: Int) {
  require is_checked(good, tag)
  claim if differ_only_at(good, bytes, at) { not is_checked(bytes, tag) }

  if not differ_only_at(good, bytes, at) { return }
  last = good.size - 1
  if at < last { crc_shows_damage(tag, good[..last], bytes[..last], at) }
}
