// The bus's side, which decides when the depot has to be told something.
import ./course { Course }
import ./forecast { Forecast, NoSuchStop, checked_stop, forecast_for }
import ./point { Point, are_close }
import ./predictor { Anchor, Guess, Pace, Place, Tick, usual_pace }
import ./route { Motion, Route, Track }
import ./terms { Terms }
import ./wire { Kind, Message, Report }

// Speed is measured over this many positions, since the noise of one would swamp it.
const trail_size = 3

type Fix { tick: Tick, position: Point }

pub type Bus {
  pub readonly route: Route,
  pub readonly terms: Terms,
  // What the messages that it has sent say.
  internal readonly course: Course? = none,
  // The latest positions, newest first.
  trail: [Fix; trail_size]? = none,
  // The pass that the bus is driving. During a detour, it's the one that it left.
  track: Track? = none,
}
  claim if @track is some(track) { track.fits(@route) }
  claim if @course is some(course) { course.fits(@route) and not course.is_in_doubt }
  claim if @course is some(course) { @last_tick() is some(last) and course.anchor.tick <= last }

  claim if @trail is some(trail) {
    every fix in trail { fix.tick <= trail[0].tick }
  }

// A tick has to come after the one before it.
pub data OutOfOrder { tick: Tick, previous: Tick }

OutOfOrder is Shown {
  fn text(self) -> Text { "tick {@tick} doesn't come after tick {@previous}" }
}

pub fn Bus.new(take route: Route, terms: Terms = Terms {}) -> Bus { Bus { route, terms } }

// Takes the bus's position at a tick, and returns the message to send, if one is needed. Ticks may
// be skipped, but nothing is promised for those.
pub fn Bus.observe(edit self, now: Tick, position: Point) -> Message? fails OutOfOrder {
  spec was_good = (old self).guess(now) is some(place)
    and are_close(place.point, position, (old @terms).tolerance)
  spec is_due =
    (old self).anchor() is some(last) and now - last.tick >= (old @terms).heartbeat_seconds

  claim fails == (old self).is_out_of_order(now)
  claim if fails { identical(self, old self) }
  claim identical(@route, old @route) and @terms == old @terms

  // The guess is always brought within the tolerance.
  claim if succeeds {
    @guess(now) is some(place) and are_close(place.point, position, @terms.tolerance)
  }

  // While it's good enough, only heartbeats are sent, and only when they're due.
  claim if succeeds {
    result?.kind
      == if not was_good { some(:correction) } else if is_due { some(:heartbeat) } else { none }
  }

  // A correction is only a detour if the whole route is too far away, apart from rounding.
  claim if succeeds and not was_good and @guess(now)?.along is none {
    every step in 0..@route.steps { not @route.clearly_reaches(step, position, @terms.tolerance) }
  }

  // The predictor only changes by a message, which says all of its new state.
  claim if succeeds and result is none { @course == old @course }
  claim if succeeds and result is some(message) {
    @anchor() is some(anchor)
      and anchor.tick == now
      and identical(message, wire.encode(@route, Report { kind: message.kind, anchor }))
  }

  claim never panics
  claim never allocates

  if @last_tick() is some(previous) and now <= previous { fail OutOfOrder { tick: now, previous } }

  followed = @follow(now, position)
  (kind, guess) = @decide(now, position, followed)
  if followed is not none {
    @track = followed
  } else if guess is :on_route(step, _) {
    @track = @route.track_from(step, position)
  }

  @trail = extended(@trail, Fix { tick: now, position })
  needed = Report { kind: try kind, anchor: Anchor { tick: now, guess } }
  @course = Course.after(@course, @route, @terms, needed.anchor)
  wire.encode(@route, needed)
}

// Returns where the depot shows the bus if it has the last message, or none for a tick before that.
pub fn Bus.guess(self, now: Tick) -> Place? {
  claim (result is not none) == (@anchor() is some(last) and last.tick <= now)
  claim never panics

  anchor = (try @course).anchor
  if now < anchor.tick { return none }
  anchor.predict(@route, now).place(@route)
}

// Returns what the depot forecasts for the stop with this number, if it has had every message.
pub fn Bus.forecast(self, now: Tick, stop: Int) -> Forecast fails NoSuchStop {
  claim never panics
  claim never allocates
  claim terminates

  number = checked_stop(@route, stop)
  forecast_for(@course else return :unheard, @route, @terms, now, number)
}

internal spec fn Bus.anchor(self) -> Anchor? { @course?.anchor }

// Whether a tick doesn't come after the last one that the bus observed.
internal spec fn Bus.is_out_of_order(self, tick: Tick) -> Bool {
  @last_tick() is some(previous) and tick <= previous
}

// Whether this is what another bus would be with no margin.
internal spec fn Bus.is_plain_twin_of(self, other: Bus) -> Bool {
  identical(self, Bus { ..other, terms: other.terms.without_margin() })
}

internal fn Bus.last_tick(self) -> Tick? { (try @trail)[0].tick }

// Returns the track with a new position added, or none if the bus's pass isn't known.
fn Bus.follow(self, now: Tick, position: Point) -> Track? {
  previous = @last_tick() else return @route.track_from_start(position, @terms.tolerance)
  (before, skipped_ticks) = (try @track, now - previous - 1)
  after = try @route.follow(before, position, @terms.tolerance, skipped_ticks)
  if @course?.anchor.guess is not some(:off_route(_)) { return after }
  @route.rejoin(before, after, @terms.tolerance, skipped_ticks, @motion(now, position))
}

// Returns the kind of message to send, if any, and the guess for this tick once that's sent.
fn Bus.decide(self, now: Tick, position: Point, track: Track?) -> (Kind?, Guess) {
  proved require if track is some(known) { known.fits(@route) }

  course = @course else return (:correction, @better_guess(now, position, none, track))
  guess = course.anchor.predict(@route, now)
  if not guess.place(@route).point.is_within(@terms.tolerance, position) {
    return (:correction, @better_guess(now, position, guess, track))
  }

  (if now - course.anchor.tick >= @terms.heartbeat_seconds { :heartbeat } else { none }, guess)
}

// Returns a guess that's good enough now, and is likely to stay so.
fn Bus.better_guess(self, now: Tick, position: Point, failed: Guess?, track: Track?) -> Guess {
  proved require if track is some(known) { known.fits(@route) }

  motion = @motion(now, position)
  expected = if failed is some(:on_route(step, _)) { some(step) } else { none }
  found = @route.locate(position, @terms.tolerance, motion, expected, track)
    else return :off_route(position)
  :on_route(found, pace_for(@route.percent_of_usual(found, motion) else 100))
}

fn pace_for(percent: i128) -> Pace { Int(((percent * usual_pace + 50) / 100).clamp(0, 7)) }

fn Bus.motion(self, now: Tick, position: Point) -> Motion {
  require if @last_tick() is some(last) { last <= now }
  claim never panics

  trail = @trail else return Motion { east: 0, north: 0, seconds: 0 }

  // If positions are several ticks apart, a newer one than the oldest is far enough back.
  from = trail.first_where(fix => now - fix.tick >= trail_size) else trail[trail_size - 1]
  east = position.x - from.position.x
  north = position.y - from.position.y
  Motion { east, north, seconds: now - from.tick }
}

fn extended(trail: [Fix; trail_size]?, fix: Fix) -> [Fix; trail_size] {
  if trail is some(fixes) { [fix, fixes[0], fixes[1]] } else { [fix; trail_size] }
}
