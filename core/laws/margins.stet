// What a margin changes. Each law compares two twins, of which the plain one has no margin.
part of proved

// A new bus or tracker with no margin is the plain twin of one that has the same terms with any.
pub proof fn twins_start(route: Route, terms: Terms) {
  claim Bus.new(route, terms.without_margin()).is_plain_twin_of(Bus.new(route, terms))
  claim Tracker.new(route, terms.without_margin()).is_plain_twin_of(Tracker.new(route, terms))
}

// A margin changes no message. The two buses stay twins, so this holds at every tick.
pub fn twins_send(edit plain: Bus, edit early: Bus, now: Tick, position: Point) -> ProofOnly<Bool> {
  proved require plain.is_plain_twin_of(early)
  claim fails == (old plain).is_out_of_order(now)
  claim plain.is_plain_twin_of(early)
  claim if succeeds { result and early.guess(now) == plain.guess(now) }

  without = plain.observe(now, position)
  with_margin = early.observe(now, position)
  proof_only(identical(with_margin, without))
}

// Two trackers stay twins too, whatever bytes arrive.
pub fn twins_receive(edit plain: Tracker, edit early: Tracker, now: Tick, bytes: [u8]) -> Bool {
  proved require plain.is_plain_twin_of(early)
  claim result and plain.is_plain_twin_of(early)

  accepts(edit plain, now, bytes) == accepts(edit early, now, bytes)
}

// A margin changes no position.
pub proof fn twins_show(plain: Tracker, early: Tracker, now: Tick) {
  require plain.is_plain_twin_of(early)
  claim early.sighting(now) == plain.sighting(now)
}

// Returns when a bus is leaving the stop that it's at, or now if it's at none.
spec fn leaving_or_now(tracker: Tracker, now: Tick) -> Int {
  :live(place) = tracker.sighting(now) else return now
  along = place.along else return now
  here = tracker.route.stop_at(along, tracker.terms.tolerance) else return now
  if tracker.forecast(now, here) returns :at_stop(leaving) { leaving } else { now }
}

// A margin takes its seconds off each due time, as far as that tick, and changes no other forecast.
pub proof fn twins_forecast(plain: Tracker, early: Tracker, now: Tick, stop: Size) {
  require plain.is_plain_twin_of(early), stop < early.route.stops.size

  spec margin = early.terms.margin_seconds
  claim if plain.forecast(now, stop) is :due(tick) {
    early.forecast(now, stop) is :due(shown)
      and shown == max(tick - margin, leaving_or_now(plain, now))
  } else {
    early.forecast(now, stop) == plain.forecast(now, stop)
  }

  // A rider who goes by the margin is never sent to the stop later, or kept waiting longer than it.
  claim if plain.forecast(now, stop) is :due(tick) and early.forecast(now, stop) is :due(shown) {
    0 <= tick - shown <= margin
  }
}
