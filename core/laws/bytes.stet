// Which bytes the depot refuses.
part of proved

// Some bytes arrive in place of a bus's message. If they differ from it in one byte, they're
// refused, whenever they arrive.
pub fn damage(
  edit bus: Bus,
  edit tracker: Tracker,
  sent: Tick,
  position: Point,
  arrives: Tick,
  bytes: [u8],
) -> ProofOnly<Bool> {
  proved require are_paired(bus, tracker)
  claim if succeeds { result }

  message = bus.observe(sent, position) else return proof_only(true)
  spec good = message.bytes()
  prove every at in 0..good.size {
    if differ_only_at(good, bytes, at) { not format.is_checked(bytes, tracker.route.tag) }
  } by {
    format.check_shows_damage(tracker.route.tag, good, bytes, at)
  }

  is_taken = accepts(edit tracker, arrives, bytes)
  proof_only(
    every at in 0..good.size {
      if differ_only_at(good, bytes, at) { not is_taken }
    }
  )
}

// A bus's message arrives with some zeros added at its end. It's refused, whenever it arrives and
// whatever route the depot has.
pub fn pad(
  edit bus: Bus,
  edit tracker: Tracker,
  sent: Tick,
  position: Point,
  arrives: Tick,
  bytes: [u8],
) -> ProofOnly<Bool> {
  claim if succeeds { result }

  message = bus.observe(sent, position) else return proof_only(true)
  is_taken = accepts(edit tracker, arrives, bytes)
  proof_only(if is_padding_of(message.bytes(), bytes) { not is_taken })
}

// Whether some bytes are a message and then one or more zeros.
spec fn is_padding_of(message: [u8], bytes: [u8]) -> Bool {
  bytes.size > message.size
    and bytes[..message.size] == message
    and every i in message.size..bytes.size { bytes[i] == 0 }
}

// A bus on the depot's route has missed the update, and sends a message in the first format. It's
// refused, whether it arrives as it was sent or with zeros added.
pub fn missed_update(
  edit tracker: Tracker,
  message: [u8],
  arrives: Tick,
  bytes: [u8],
) -> ProofOnly<Bool> {
  proved require format.is_in_first_format(message, tracker.route.tag)
  claim result

  is_taken = accepts(edit tracker, arrives, bytes)
  proof_only(if bytes == message or is_padding_of(message, bytes) { not is_taken })
}

// A depot refuses every message of a route with another tag.
pub fn mix_up(
  edit bus: Bus,
  edit tracker: Tracker,
  sent: Tick,
  position: Point,
  arrives: Tick,
) -> Bool {
  proved require bus.route.tag != tracker.route.tag
  claim if succeeds { result }

  message = bus.observe(sent, position) else return true
  bytes = message.bytes()
  proof format.crc_shows_start(bus.route.tag, tracker.route.tag, bytes[..bytes.size - 1])
  not accepts(edit tracker, arrives, bytes)
}
