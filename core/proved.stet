// Laws about a bus and its depot together. Each is a function that makes the real calls, with real
// bytes between them. This file is only here for its proofs.
import ./bus { Bus }
import ./format { differ_only_at }
import ./point { Point, are_close }
import ./predictor { Tick }
import ./route { Route, stop_is_on_one_side }
import ./terms { Terms }
import ./tracker { Sighting, Tracker }
import ./wire

// The depot has the bus's route and terms.
spec fn are_paired(bus: Bus, tracker: Tracker) -> Bool {
  identical(bus.route, tracker.route) and bus.terms == tracker.terms
}

// The two predictors are in the same state, and the depot has no reason to doubt it.
spec fn are_in_step(bus: Bus, tracker: Tracker) -> Bool {
  are_paired(bus, tracker) and bus.anchor() == tracker.anchor() and not tracker.is_in_doubt()
}

// They also remember the same wait, which a loss can undo.
spec fn wait_alike(bus: Bus, tracker: Tracker) -> Bool { bus.course?.wait == tracker.course?.wait }

// The depot has no news from after a tick.
spec fn has_no_news_after(tracker: Tracker, last: Tick) -> Bool {
  if tracker.anchor() is some(held) { held.tick <= last } else { true }
}

// A new bus and a new tracker start in step, with the route and terms that they were given.
pub fn start(route: Route, terms: Terms) -> (Bus, Tracker) {
  claim are_in_step(result.0, result.1) and result.0.last_tick() is none
  claim wait_alike(result.0, result.1)
  claim identical(result.0.route, route) and result.0.terms == terms

  (Bus.new(route, terms), Tracker.new(route, terms))
}

// One tick in which the message, if there is one, arrives. The two stay in step, so this holds at
// every tick after `start`.
pub fn tick(edit bus: Bus, edit tracker: Tracker, now: Tick, position: Point) {
  proved require are_in_step(bus, tracker)
  claim fails == ((old bus).last_tick() is some(previous) and now <= previous)
  claim are_in_step(bus, tracker)
  claim if wait_alike(old bus, old tracker) { wait_alike(bus, tracker) }
  claim if succeeds {
    tracker.sighting(now) is :live(place)
      and bus.guess(now) == place
      and are_close(place.point, position, bus.terms.tolerance)
  }

  if bus.observe(now, position) is some(message) { _ = tracker.receive(now, message.bytes()) }
}

// The depot has the bus's last message, if it has sent one, or else won't show it as live.
spec fn are_in_step_if_live(bus: Bus, tracker: Tracker) -> Bool {
  are_paired(bus, tracker)
    and (bus.anchor() is none
      or bus.anchor() == tracker.anchor()
      or every now: Tick { tracker.sighting(now) is not :live(_) })
}

// That holds for a bus that has just started or restarted, whatever the depot has heard.
pub proof fn restart(tracker: Tracker) {
  claim are_in_step_if_live(Bus.new(tracker.route, tracker.terms), tracker)
}

// And it holds after any tick whose message arrives, whatever the clock has done. So a live bus is
// never in the wrong place.
pub fn tick_on_any_clock(edit bus: Bus, edit tracker: Tracker, now: Tick, position: Point) {
  proved require are_in_step_if_live(bus, tracker)
  claim fails == ((old bus).last_tick() is some(previous) and now <= previous)
  claim are_in_step_if_live(bus, tracker)
  claim if succeeds and tracker.sighting(now) is :live(place) {
    bus.guess(now) == place and are_close(place.point, position, bus.terms.tolerance)
  }

  if bus.observe(now, position) is some(message) { _ = tracker.receive(now, message.bytes()) }
}

// Two that are in step also agree at a tick that has no position, or while a heartbeat is on its
// way.
pub proof fn agree(bus: Bus, tracker: Tracker, now: Tick) {
  require are_in_step(bus, tracker)
  claim if tracker.sighting(now) is :live(place) { bus.guess(now) == place }
}

// And they give the same forecasts, for any tick.
pub proof fn forecast_alike(bus: Bus, tracker: Tracker, now: Tick, stop: Int) {
  require are_in_step(bus, tracker), wait_alike(bus, tracker)
  claim (bus.forecast(now, stop) succeeds) == (tracker.forecast(now, stop) succeeds)
  claim if tracker.forecast(now, stop) returns answer { bus.forecast(now, stop) == answer }
}

// Whether a stop comes before the one that a live bus is at, or else before where it's shown.
spec fn is_behind(tracker: Tracker, now: Tick, stop: Int) -> Bool {
  :live(place) = tracker.sighting(now) else return false
  along = place.along else return false
  if tracker.route.stop_at(along, tracker.terms.tolerance) is some(here) { return stop < here }
  tracker.route.stops.get(stop) is some(other) and other.along < along
}

// A stop is behind exactly when the timetable gets to it by the step that forecasts count from.
proof fn behind_by_timetable(tracker: Tracker, now: Tick, stop: Size) {
  require stop < tracker.route.stops.size

  spec route = tracker.route
  spec terms = tracker.terms
  spec stops = route.stops
  claim if tracker.course is some(course)
      and tracker.sighting(now) is :live(_)
      and course.step_at(route, now) is some(step) {
    from = if course.stop_at(route, terms, now) is some(here) { stops[here].leaves } else { step }
    course.stop_at(route, terms, now) == stop
      or is_behind(tracker, now, stop) == (stops[stop].arrives <= from)
  }

  if tracker.course is some(course)
      and course.is_live(terms, now)
      and course.step_at(route, now) is some(step) {
    stop_is_on_one_side(route, step, stop)
  }
}

// A stop is passed exactly when it's behind the bus on a route that isn't a loop.
pub proof fn passed_if_behind(tracker: Tracker, now: Tick, stop: Size) {
  require stop < tracker.route.stops.size
  claim (tracker.forecast(now, stop) is :passed)
    == (is_behind(tracker, now, stop) and not tracker.route.is_loop)

  behind_by_timetable(tracker, now, stop)
}

// Stops are due in the order that the bus reaches them. That's by number, apart from those behind
// it, which come after the rest.
pub proof fn due_in_order(tracker: Tracker, now: Tick, low: Size, high: Size) {
  require low < high < tracker.route.stops.size
  claim if tracker.forecast(now, low) is :due(low_tick)
      and tracker.forecast(now, high) is :due(high_tick) {
    if is_behind(tracker, now, low) and not is_behind(tracker, now, high) {
      high_tick <= low_tick
    } else {
      low_tick <= high_tick
    }
  }

  // Both times are counted from one step, so it's enough to know which side of it each stop is on.
  behind_by_timetable(tracker, now, low)
  behind_by_timetable(tracker, now, high)  // The prover can find this one by itself.
}

// With any margin, no stop is due before the bus leaves the one that it's at. With none, it's
// later.
pub proof fn due_after_leaving(tracker: Tracker, now: Tick, here: Size, other: Size) {
  require here < tracker.route.stops.size, other < tracker.route.stops.size
  claim if tracker.forecast(now, here) is :at_stop(leaving)
      and tracker.forecast(now, other) is :due(tick) {
    leaving <= tick and leaving < tick + tracker.terms.margin_seconds
  }
}

// The same goes for the bus's own display, whatever the depot has heard.
pub proof fn due_after_leaving_on_bus(bus: Bus, now: Tick, here: Size, other: Size) {
  require here < bus.route.stops.size, other < bus.route.stops.size
  claim if bus.forecast(now, here) is :at_stop(leaving) and bus.forecast(now, other) is :due(tick) {
    leaving <= tick
  }
}

// Whether a bus is at a stop and leaving at a tick, or is on a detour and remembers that.
spec fn is_leaving(tracker: Tracker, now: Tick, stop: Size, leaving: Int) -> Bool {
  tracker.forecast(now, stop) returns answer and match answer {
    :at_stop(tick) => tick == leaving
    :on_detour =>
      tracker.course?.wait is some(wait) and wait.stop == stop and max(wait.ends, now) == leaving
    else => false
  }
}

// A live bus's next message puts it on a detour, keeps it on one or puts it back at its stop. It's
// leaving when it was going to, or now if that has passed. So no detour starts a wait again,
// however many messages it takes.
pub fn come_back(edit tracker: Tracker, now: Tick, bytes: [u8], stop: Size, leaving: Int) {
  proved require now > 0 and is_leaving(tracker, now - 1, stop, leaving)
  proved require tracker.sighting(now) is :live(_)
  proved require wire.decode(tracker.route, bytes, now) returns report and report.anchor.tick == now
  claim succeeds
  claim if tracker.forecast(now, stop) is :on_detour | :at_stop(_) {
    is_leaving(tracker, now, stop, max(leaving, now))
  }

  _ = tracker.receive(now, bytes)
}

// Nor is the wait forgotten between a detour's messages.
pub proof fn stay_away(tracker: Tracker, before: Tick, now: Tick, stop: Size, leaving: Int) {
  require before <= now, is_leaving(tracker, before, stop, leaving)
  claim if tracker.forecast(now, stop) is :on_detour {
    is_leaving(tracker, now, stop, max(leaving, now))
  }
}

// A new bus or tracker with no margin is the plain twin of one that has the same terms with any.
pub proof fn twins_start(route: Route, terms: Terms) {
  claim Bus.new(route, terms.without_margin()).is_plain_twin_of(Bus.new(route, terms))
  claim Tracker.new(route, terms.without_margin()).is_plain_twin_of(Tracker.new(route, terms))
}

// A margin changes no message. The two buses stay twins, so this holds at every tick.
pub fn twins_send(edit plain: Bus, edit early: Bus, now: Tick, position: Point) -> ProofOnly<Bool> {
  proved require plain.is_plain_twin_of(early)
  claim fails == ((old plain).last_tick() is some(previous) and now <= previous)
  claim plain.is_plain_twin_of(early)
  claim if succeeds { result and early.guess(now) == plain.guess(now) }

  without = plain.observe(now, position)
  with_margin = early.observe(now, position)
  proof_only(identical(with_margin, without))
}

// Two trackers stay twins too, whatever bytes arrive.
pub fn twins_receive(edit plain: Tracker, edit early: Tracker, now: Tick, bytes: [u8]) -> Bool {
  proved require plain.is_plain_twin_of(early)
  claim result and plain.is_plain_twin_of(early)

  accepts(edit plain, now, bytes) == accepts(edit early, now, bytes)
}

// A margin changes no position.
pub proof fn twins_show(plain: Tracker, early: Tracker, now: Tick) {
  require plain.is_plain_twin_of(early)
  claim early.sighting(now) == plain.sighting(now)
}

// Returns when a bus is leaving the stop that it's at, or now if it's at none.
spec fn leaving_or_now(tracker: Tracker, now: Tick) -> Int {
  :live(place) = tracker.sighting(now) else return now
  along = place.along else return now
  here = tracker.route.stop_at(along, tracker.terms.tolerance) else return now
  if tracker.forecast(now, here) returns :at_stop(leaving) { leaving } else { now }
}

// A margin takes its seconds off each due time, as far as that tick, and changes no other forecast.
pub proof fn twins_forecast(plain: Tracker, early: Tracker, now: Tick, stop: Size) {
  require plain.is_plain_twin_of(early), stop < early.route.stops.size

  spec margin = early.terms.margin_seconds
  claim if plain.forecast(now, stop) is :due(tick) {
    early.forecast(now, stop) is :due(shown)
      and shown == max(tick - margin, leaving_or_now(plain, now))
  } else {
    early.forecast(now, stop) == plain.forecast(now, stop)
  }

  // A rider who goes by the margin is never sent to the stop later, or kept waiting longer than it.
  claim if plain.forecast(now, stop) is :due(tick) and early.forecast(now, stop) is :due(shown) {
    0 <= tick - shown <= margin
  }
}

spec fn is_clear_of_stops(bus: Bus, now: Tick) -> Bool {
  along = bus.guess(now)?.along else return false
  bus.route.stop_at(along, 2 * bus.terms.tolerance) is none
}

// Whatever the depot has missed, one message puts it back in step, even if it's hours late.
pub fn recover(edit bus: Bus, edit tracker: Tracker, now: Tick, position: Point, arrives: Tick) {
  proved require are_paired(bus, tracker), now <= arrives < now + (1 << 15)
  proved require has_no_news_after(tracker, now)
  claim fails == ((old bus).last_tick() is some(previous) and now <= previous)
  claim are_paired(bus, tracker)
  claim if bus.anchor() != (old bus).anchor() { bus.anchor() == tracker.anchor() }

  // A doubt only outlasts a message that has the same tick as the depot's newest.
  claim if bus.anchor() != (old bus).anchor() and tracker.is_in_doubt() {
    (old tracker).is_in_doubt() and (old tracker).anchor()?.tick == now
  }

  // Their waits agree too if nothing was missed, or if a new message shows the bus on its route
  // and more than twice the tolerance from every stop.
  claim if are_in_step(old bus, old tracker) and wait_alike(old bus, old tracker) {
    wait_alike(bus, tracker)
  }

  claim if tracker.anchor() != (old tracker).anchor() and is_clear_of_stops(bus, now) {
    wait_alike(bus, tracker)
  }

  if bus.observe(now, position) is some(message) { _ = tracker.receive(arrives, message.bytes()) }
}

// A heartbeat changes no guess, now or later.
pub fn heartbeat(edit bus: Bus, now: Tick, position: Point, later: Tick) -> Bool {
  proved require now <= later
  claim if succeeds { result }

  proof if bus.anchor() is some(anchor) and anchor.tick <= now {
    predictor.same_from_later_anchor(bus.route, anchor, now, later)
  }

  before = bus.guess(later)
  bus.observe(now, position)?.kind != :heartbeat or bus.guess(later) == before
}

// A radio sends nothing after `died`, and one of its messages from before that arrives, perhaps
// late or again. It's no news, so this holds after any number of them, in any order.
pub fn echo(
  edit bus: Bus,
  edit tracker: Tracker,
  sent: Tick,
  position: Point,
  died: Tick,
  arrives: Tick,
) {
  proved require are_paired(bus, tracker), has_no_news_after(tracker, died)
  proved require sent <= died, arrives < sent + (1 << 16)
  claim fails == ((old bus).last_tick() is some(previous) and sent <= previous)
  claim are_paired(bus, tracker) and has_no_news_after(tracker, died)
  claim every now: Tick {
    if now > died + bus.terms.heartbeat_seconds + bus.terms.grace_seconds {
      tracker.sighting(now) is not :live(_)
    }
  }

  message = bus.observe(sent, position) else return
  _ = tracker.receive(arrives, message.bytes()) catch _ {}
}

// A bus's last message arrives. Once the next is overdue, the bus is shown for good at its own
// guess for the tick when it sent that, which is within the tolerance of where it then was.
pub fn fall_silent(
  edit bus: Bus,
  edit tracker: Tracker,
  sent: Tick,
  position: Point,
  arrives: Tick,
  now: Tick,
) -> Sighting? {
  proved require are_paired(bus, tracker), has_no_news_after(tracker, sent)
  proved require sent <= arrives < sent + (1 << 15)
  proved require now > sent + bus.terms.heartbeat_seconds + bus.terms.grace_seconds
  claim fails == ((old bus).last_tick() is some(previous) and sent <= previous)
  claim if succeeds and bus.anchor() != (old bus).anchor() {
    result is some(:stale(place, heard))
      and heard == sent
      and bus.guess(sent) == place
      and are_close(place.point, position, bus.terms.tolerance)
  }

  message = try bus.observe(sent, position)
  _ = tracker.receive(arrives, message.bytes())
  tracker.sighting(now)
}

// Some bytes arrive in place of a bus's message. If they differ from it in one byte, they're
// refused, whenever they arrive.
pub fn damage(
  edit bus: Bus,
  edit tracker: Tracker,
  sent: Tick,
  position: Point,
  arrives: Tick,
  bytes: [u8],
) -> ProofOnly<Bool> {
  proved require are_paired(bus, tracker)
  claim if succeeds { result }

  message = bus.observe(sent, position) else return proof_only(true)
  spec good = message.bytes()
  prove every at in 0..good.size {
    if differ_only_at(good, bytes, at) { not format.is_checked(bytes, tracker.route.tag) }
  } by {
    format.check_shows_damage(tracker.route.tag, good, bytes, at)
  }

  is_taken = accepts(edit tracker, arrives, bytes)
  proof_only(
    every at in 0..good.size {
      if differ_only_at(good, bytes, at) { not is_taken }
    }
  )
}

// A bus's message arrives with some zeros added at its end. It's refused, whenever it arrives and
// whatever route the depot has.
pub fn pad(
  edit bus: Bus,
  edit tracker: Tracker,
  sent: Tick,
  position: Point,
  arrives: Tick,
  bytes: [u8],
) -> ProofOnly<Bool> {
  claim if succeeds { result }

  message = bus.observe(sent, position) else return proof_only(true)
  is_taken = accepts(edit tracker, arrives, bytes)
  proof_only(if is_padding_of(message.bytes(), bytes) { not is_taken })
}

// Whether some bytes are a message and then one or more zeros.
spec fn is_padding_of(message: [u8], bytes: [u8]) -> Bool {
  bytes.size > message.size
    and bytes[..message.size] == message
    and every i in message.size..bytes.size { bytes[i] == 0 }
}

// A bus on the depot's route has missed the update, and sends a message in the first format. It's
// refused, whether it arrives as it was sent or with zeros added.
pub fn missed_update(
  edit tracker: Tracker,
  message: [u8],
  arrives: Tick,
  bytes: [u8],
) -> ProofOnly<Bool> {
  proved require format.is_in_first_format(message, tracker.route.tag)
  claim result

  is_taken = accepts(edit tracker, arrives, bytes)
  proof_only(if bytes == message or is_padding_of(message, bytes) { not is_taken })
}

// A depot refuses every message of a route with another tag.
pub fn mix_up(
  edit bus: Bus,
  edit tracker: Tracker,
  sent: Tick,
  position: Point,
  arrives: Tick,
) -> Bool {
  proved require bus.route.tag != tracker.route.tag
  claim if succeeds { result }

  message = bus.observe(sent, position) else return true
  bytes = message.bytes()
  proof format.crc_shows_start(bus.route.tag, tracker.route.tag, bytes[..bytes.size - 1])
  not accepts(edit tracker, arrives, bytes)
}

fn accepts(edit tracker: Tracker, now: Tick, bytes: [u8]) -> Bool {
  _ = tracker.receive(now, bytes) catch _ { return false }
  true
}
