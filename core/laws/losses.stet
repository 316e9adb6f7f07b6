// What the depot shows when messages are lost, late or repeated, or stop coming.
part of proved

spec fn is_clear_of_stops(bus: Bus, now: Tick) -> Bool {
  along = bus.guess(now)?.along else return false
  bus.route.stop_at(along, 2 * bus.terms.tolerance) is none
}

// Whatever the depot has missed, one message puts it back in step, even if it's hours late.
pub fn recover(edit bus: Bus, edit tracker: Tracker, now: Tick, position: Point, arrives: Tick) {
  proved require are_paired(bus, tracker), now <= arrives < now + (1 << 15)
  proved require has_no_news_after(tracker, now)
  claim fails == (old bus).is_out_of_order(now)
  claim are_paired(bus, tracker)
  claim if bus.anchor() != (old bus).anchor() { bus.anchor() == tracker.anchor() }

  // A doubt only outlasts a message that has the same tick as the depot's newest.
  claim if bus.anchor() != (old bus).anchor() and tracker.is_in_doubt() {
    (old tracker).is_in_doubt() and (old tracker).anchor()?.tick == now
  }

  // Their waits agree too if nothing was missed, or if a new message shows the bus on its route
  // and more than twice the tolerance from every stop.
  claim if are_in_step(old bus, old tracker) and wait_alike(old bus, old tracker) {
    wait_alike(bus, tracker)
  }

  claim if tracker.anchor() != (old tracker).anchor() and is_clear_of_stops(bus, now) {
    wait_alike(bus, tracker)
  }

  if bus.observe(now, position) is some(message) { _ = tracker.receive(arrives, message.bytes()) }
}

// A radio sends nothing after `died`, and one of its messages from before that arrives, perhaps
// late or again. It's no news, so this holds after any number of them, in any order.
pub fn echo(
  edit bus: Bus,
  edit tracker: Tracker,
  sent: Tick,
  position: Point,
  died: Tick,
  arrives: Tick,
) {
  proved require are_paired(bus, tracker), has_no_news_after(tracker, died)
  proved require sent <= died, arrives < sent + (1 << 16)
  claim fails == (old bus).is_out_of_order(sent)
  claim are_paired(bus, tracker) and has_no_news_after(tracker, died)
  claim every now: Tick {
    if now > died + bus.terms.heartbeat_seconds + bus.terms.grace_seconds {
      tracker.sighting(now) is not :live(_)
    }
  }

  message = bus.observe(sent, position) else return
  _ = tracker.receive(arrives, message.bytes()) catch _ {}
}

// A bus's last message arrives. Once the next is overdue, the bus is shown for good at its own
// guess for the tick when it sent that, which is within the tolerance of where it then was.
pub fn fall_silent(
  edit bus: Bus,
  edit tracker: Tracker,
  sent: Tick,
  position: Point,
  arrives: Tick,
  now: Tick,
) -> Sighting? {
  proved require are_paired(bus, tracker), has_no_news_after(tracker, sent)
  proved require sent <= arrives < sent + (1 << 15)
  proved require now > sent + bus.terms.heartbeat_seconds + bus.terms.grace_seconds
  claim fails == (old bus).is_out_of_order(sent)
  claim if succeeds and bus.anchor() != (old bus).anchor() {
    result is some(:stale(place, heard))
      and heard == sent
      and bus.guess(sent) == place
      and are_close(place.point, position, bus.terms.tolerance)
  }

  message = try bus.observe(sent, position)
  _ = tracker.receive(arrives, message.bytes())
  tracker.sighting(now)
}
