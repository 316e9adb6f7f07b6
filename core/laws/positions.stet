// Where the depot shows a bus while its messages arrive, even if the clock is set back.
part of proved

// A new bus and a new tracker start in step, with the route and terms that they were given.
pub fn start(route: Route, terms: Terms) -> (Bus, Tracker) {
  claim are_in_step(result.0, result.1) and result.0.last_tick() is none
  claim wait_alike(result.0, result.1)
  claim identical(result.0.route, route) and result.0.terms == terms

  (Bus.new(route, terms), Tracker.new(route, terms))
}

// One tick in which the message, if there is one, arrives. The two stay in step, so this holds at
// every tick after `start`.
pub fn tick(edit bus: Bus, edit tracker: Tracker, now: Tick, position: Point) {
  proved require are_in_step(bus, tracker)
  claim fails == (old bus).is_out_of_order(now)
  claim are_in_step(bus, tracker)
  claim if wait_alike(old bus, old tracker) { wait_alike(bus, tracker) }
  claim if succeeds {
    tracker.sighting(now) is :live(place)
      and bus.guess(now) == place
      and are_close(place.point, position, bus.terms.tolerance)
  }

  if bus.observe(now, position) is some(message) { _ = tracker.receive(now, message.bytes()) }
}

// Two that are in step also agree at a tick that has no position, or while a heartbeat is on its
// way.
pub proof fn agree(bus: Bus, tracker: Tracker, now: Tick) {
  require are_in_step(bus, tracker)
  claim if tracker.sighting(now) is :live(place) { bus.guess(now) == place }
}

// A heartbeat changes no guess, now or later.
pub fn heartbeat(edit bus: Bus, now: Tick, position: Point, later: Tick) -> Bool {
  proved require now <= later
  claim if succeeds { result }

  proof if bus.anchor() is some(anchor) and anchor.tick <= now {
    predictor.same_from_later_anchor(bus.route, anchor, now, later)
  }

  before = bus.guess(later)
  bus.observe(now, position)?.kind != :heartbeat or bus.guess(later) == before
}

// The depot has the bus's last message, if it has sent one, or else won't show it as live.
spec fn are_in_step_if_live(bus: Bus, tracker: Tracker) -> Bool {
  are_paired(bus, tracker)
    and (bus.anchor() is none
      or bus.anchor() == tracker.anchor()
      or every now: Tick { tracker.sighting(now) is not :live(_) })
}

// That holds for a bus that has just started or restarted, whatever the depot has heard.
pub proof fn restart(tracker: Tracker) {
  claim are_in_step_if_live(Bus.new(tracker.route, tracker.terms), tracker)
}

// And it holds after any tick whose message arrives, whatever the clock has done. So a live bus is
// never in the wrong place.
pub fn tick_on_any_clock(edit bus: Bus, edit tracker: Tracker, now: Tick, position: Point) {
  proved require are_in_step_if_live(bus, tracker)
  claim fails == (old bus).is_out_of_order(now)
  claim are_in_step_if_live(bus, tracker)
  claim if succeeds and tracker.sighting(now) is :live(place) {
    bus.guess(now) == place and are_close(place.point, position, bus.terms.tolerance)
  }

  if bus.observe(now, position) is some(message) { _ = tracker.receive(now, message.bytes()) }
}
