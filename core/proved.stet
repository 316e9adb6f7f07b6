// Laws about a bus and its depot together. Each is a function that makes the real calls, with real
// bytes between them. This file is only here for its proofs.
import ./bus { Bus }
import ./point { Point, are_close }
import ./predictor { Tick }
import ./route { Route }
import ./terms { Terms }
import ./tracker { Tracker }

// The depot has the bus's route and terms.
spec fn are_paired(bus: Bus, tracker: Tracker) -> Bool {
  identical(bus.route, tracker.route) and bus.terms == tracker.terms
}

// The two predictors are in the same state.
spec fn are_in_step(bus: Bus, tracker: Tracker) -> Bool {
  are_paired(bus, tracker) and bus.anchor == tracker.anchor
}

// A new bus and a new tracker start in step.
pub fn start(route: Route, terms: Terms) -> (Bus, Tracker) {
  claim are_in_step(result.0, result.1) and result.0.last_tick() is none

  (Bus.new(route, terms), Tracker.new(route, terms))
}

// One tick in which the message, if there is one, arrives. The two stay in step, so this holds at
// every tick after `start`.
pub fn tick(edit bus: Bus, edit tracker: Tracker, now: Tick, position: Point) {
  proved require are_in_step(bus, tracker)
  claim fails == ((old bus).last_tick() is some(previous) and now <= previous)
  claim are_in_step(bus, tracker)
  claim if succeeds {
    tracker.sighting(now) is :live(place)
      and bus.guess(now) == place
      and are_close(place.point, position, bus.terms.tolerance)
  }

  if bus.observe(now, position) is some(message) { _ = tracker.receive(now, message.bytes()) }
}

// Whatever the depot has missed, one message puts it back in step, even if it's hours late.
pub fn recover(edit bus: Bus, edit tracker: Tracker, now: Tick, position: Point, arrives: Tick) {
  proved require are_paired(bus, tracker), now <= arrives < now + (1 << 15)
  proved require if tracker.anchor is some(held) { held.tick <= now }
  claim fails == ((old bus).last_tick() is some(previous) and now <= previous)
  claim if bus.anchor != (old bus).anchor { are_in_step(bus, tracker) }

  if bus.observe(now, position) is some(message) { _ = tracker.receive(arrives, message.bytes()) }
}

// A heartbeat changes no guess, now or later.
pub fn heartbeat(edit bus: Bus, now: Tick, position: Point, later: Tick) -> Bool {
  proved require now <= later
  claim if succeeds { result }

  if bus.anchor is some(anchor) and anchor.tick <= now {
    proof predictor.same_from_later_anchor(bus.route, anchor, now, later)
  }

  before = bus.guess(later)
  bus.observe(now, position)?.kind != :heartbeat or bus.guess(later) == before
}
