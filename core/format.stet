// The format at the top of wire.stet, as arithmetic for the claims there. It shares no code or
// constant with the encoder, so that a slip can't change both.
import ./point { Point }
import ./predictor { Guess }

// Whether the bytes before the check say a tick, a kind and a guess. `start` is the route's start.
internal spec fn spells(
  bytes: [u8],
  start: Point,
  tick: Int,
  is_heartbeat: Bool,
  guess: Guess,
) -> Bool {
  fields_of(guess, start, bytes.size) is some(fields)
    and little_endian(bytes[..2]) == tick % (1 << 16)
    and little_endian(bytes[2..bytes.size - 1]) == 2 * fields + if is_heartbeat { 1 } else { 0 }
}

// Returns the body's bits above the first, or none if a message of that size can't hold the guess.
spec fn fields_of(guess: Guess, start: Point, size: Int) -> Int? {
  match guess {
    :on_route(step, pace) if size == 6 => pace + (step << 3)
    :off_route(point) if size == 7 and is_near(point, start) => {
      point.x - start.x + (1 << 14) + ((point.y - start.y + (1 << 14)) << 15)
    }
    :off_route(point) if size == 10 => point.x + (1 << 25) + ((point.y + (1 << 25)) << 26)
    else => none
  }
}

// Returns the size of the shortest message that can hold a guess.
internal spec fn least_size(guess: Guess, start: Point) -> Int {
  match guess {
    :on_route(_, _) => 6
    :off_route(point) => if is_near(point, start) { 7 } else { 10 }
  }
}

spec fn is_near(point: Point, start: Point) -> Bool {
  -(1 << 14) <= point.x - start.x < 1 << 14 and -(1 << 14) <= point.y - start.y < 1 << 14
}
