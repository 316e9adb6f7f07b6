// Laws about a bus and its depot together. Each is a function that makes the real calls, with real
// bytes between them. They're only here for their proofs. The laws are in laws/, by subject, and
// this file has the terms that they share. README.md names the law behind each of its sentences.
part laws/positions, laws/losses, laws/bytes, laws/forecasts, laws/margins

import ./bus { Bus }
import ./format { differ_only_at }
import ./point { Point, are_close }
import ./predictor { Tick }
import ./route { Route, stop_is_on_one_side }
import ./terms { Terms }
import ./tracker { Sighting, Tracker }
import ./wire

// The depot has the bus's route and terms.
spec fn are_paired(bus: Bus, tracker: Tracker) -> Bool {
  identical(bus.route, tracker.route) and bus.terms == tracker.terms
}

// The two predictors are in the same state, and the depot has no reason to doubt it.
spec fn are_in_step(bus: Bus, tracker: Tracker) -> Bool {
  are_paired(bus, tracker) and bus.anchor() == tracker.anchor() and not tracker.is_in_doubt()
}

// They also remember the same wait, which a loss can undo.
spec fn wait_alike(bus: Bus, tracker: Tracker) -> Bool { bus.course?.wait == tracker.course?.wait }

// The depot has no news from after a tick.
spec fn has_no_news_after(tracker: Tracker, last: Tick) -> Bool {
  if tracker.anchor() is some(held) { held.tick <= last } else { true }
}

fn accepts(edit tracker: Tracker, now: Tick, bytes: [u8]) -> Bool {
  _ = tracker.receive(now, bytes) catch _ { return false }
  true
}
