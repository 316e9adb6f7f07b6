// Compares forecasts with a plain model of README.md's rules, which goes through every tick and
// looks at every stop.
import random
import ./bus { Bus }
import ./predictor { Anchor }
import ./route { Leg }
import ./samples { at, leg }
import ./terms { Terms }
import ./tracker { Tracker }

// Its times are in 1/16 s from the start of the trip.
data PlainStop { along: Int, seconds: Int, arrives: Int, leaves: Int }

data Visit { stop: Int, ends: Int }

type Model {
  route: Route,
  terms: Terms,
  stops: List<PlainStop>,
  newest: Anchor? = none,
  last_visit: Visit? = none,
  // The stop that the bus is at, as of the last tick.
  here: Int? = none,
}

fn Model.new(legs: [Leg], terms: Terms) -> Model {
  route = Route.new(at(0, 0), legs)
  var stops = List<PlainStop>()
  for index, each_leg in legs {
    seconds = Int(each_leg.stop_seconds)
    if seconds > 0 or (index == legs.size - 1 and each_leg.to != at(0, 0)) {
      so_far = Route.new(at(0, 0), legs[..index + 1])
      arrives = so_far.steps - 16 * seconds
      stops.push(PlainStop { along: so_far.meters, seconds, arrives, leaves: so_far.steps })
    }
  }

  Model { route, terms, stops }
}

fn Model.is_live(self, now: Int) -> Bool {
  @newest is some(anchor) and now <= anchor.tick + @terms.heartbeat_seconds + @terms.grace_seconds
}

fn Model.step(self, now: Int) -> Int? {
  if (try @newest).predict(@route, now) is :on_route(step, _) { step } else { none }
}

fn Model.nearest(self, now: Int) -> Int? {
  along = @route.spot_at(try @step(now)).along
  distances = @stops.map(stop => {
    apart = (stop.along - along).abs()
    if @route.is_loop { min(apart, @route.meters - apart) } else { apart }
  })

  least = try distances.min()
  if @is_live(now) and least <= @terms.tolerance { distances.find(least) } else { none }
}

// Whether the bus is shown on a detour, or up to twice the tolerance past a stop.
fn Model.may_come_back(self, now: Int, stop: Int) -> Bool {
  along = @route.spot_at(@step(now) else return true).along
  laps = if @route.is_loop { 1 } else { 0 }
  any lap in 0..=laps {
    0 <= along + lap * @route.meters - @stops[stop].along <= 2 * @terms.tolerance
  }
}

// Has to be called for every tick, with what was sent in it.
fn Model.tick(edit self, now: Int, message: Anchor?) {
  (was_live, was_at) = (@is_live(now), @here)
  if message is not none { @newest = message }
  @here = @nearest(now)
  stop = @here else {
    if message is not none and @last_visit is some(visit) {
      if not was_live or not @may_come_back(now, visit.stop) { @last_visit = none }
    }

    return
  }

  is_put_back = message is not none and @last_visit?.stop == stop
  if not was_live {
    @last_visit = Visit { stop, ends: now }
  } else if was_at != stop and not is_put_back {
    @last_visit = Visit { stop, ends: now + @stops[stop].seconds }
  }
}

fn Model.forecast(self, now: Int, stop: Int) -> Forecast {
  if @newest is none { return :unheard }
  if not @is_live(now) { return :stale }
  var time = 1 + (@step(now) else return :on_detour), tick = now
  if @here is not none and @last_visit is some(visit) {
    (time, tick) = (@stops[visit.stop].leaves, max(visit.ends, now))
    if visit.stop == stop { return :at_stop(tick) }
  }

  var arrives = @stops[stop].arrives
  if arrives <= time {
    if not @route.is_loop { return :passed }
    arrives += @route.steps
  }

  due = tick + (arrives - time + 15) / 16 - @terms.margin_seconds
  :due(if due < tick { tick } else { due })
}

// A short street's legs, so that stops are often close together, at one point or easy to miss.
fn crowded_legs(edit rng: random.Rng) -> List<Leg> {
  spacing = [1, 5, 20, 100][rng.below(4)]
  var legs = List.filled_by(rng.between(1, 7), _ => {
    Leg {
      to: at(spacing * rng.below(5), 0),
      kmh: u16([18, 36, 200][rng.below(3)]),
      stop_seconds: u16([0, 1, 1, 5, 20][rng.below(5)]),
    }
  })

  if rng.chance(0.5) { legs.push(leg(0, 0, u16(rng.below(3)))) }
  legs
}

// A bus waits, drifts, jumps about, leaves its route and falls silent. The radio loses some of its
// messages, delays the rest, and repeats or damages old ones.
fn expect_as_model(seed: Int, margin_seconds: u16) {
  var rng = random.new(seed)
  legs = crowded_legs(edit rng)
  route = Route.new(at(0, 0), legs)
  terms = Terms {
    tolerance: [0, 2, 10, 30][rng.below(4)],
    heartbeat_seconds: u32([3, 20, 200][rng.below(3)]),
    grace_seconds: u32(rng.below(10)),
    margin_seconds,
  }

  var bus = Bus.new(route, terms), on_bus = Model.new(legs, terms)
  var tracker = Tracker.new(route, terms), at_depot = Model.new(legs, terms)
  var position = at(0, 0), silent_until = 2, arrived = List<List<u8>>()
  for now in 0..400 {
    var sent: Anchor? = none, heard: Anchor? = none
    if now >= silent_until {
      position = match rng.below(10) {
        0..=2 => position
        3..=5 => bus.guess(now)?.point else position
        6 | 7 => route.spot_at(rng.below(route.steps)).point
        8 => at(position.x + rng.between(-8, 8), 0)
        else => at(position.x, 35)
      }

      silent_until = now + rng.below([2, 5, 30, 120][rng.below(4)])
      if bus.observe(now, position) is some(message) {
        sent = bus.course?.anchor
        if rng.chance(0.8) {
          heard = sent
          arrived.push(copy message.bytes())
          _ = tracker.receive(now + rng.below(100), message.bytes())
        }
      }
    }

    if rng.choice(arrived.last_items(3)) is some(bytes) {
      _ = tracker.receive(now, bytes)
      expect tracker.receive(now, bytes[..5]) fails :bad_size
    }

    on_bus.tick(now, sent)
    at_depot.tick(now, heard)
    for stop in 0..on_bus.stops.size {
      expect bus.forecast(now, stop) == on_bus.forecast(now, stop)
      expect tracker.forecast(now, stop) == at_depot.forecast(now, stop)
    }
  }

  expect route.stops.size == on_bus.stops.size
}

test "both sides forecast as the model does" (seed: u32) {
  for run in 0..10 { expect_as_model(10 * Int(seed) + run, 0) }
}

test "both sides take off a margin as the model does" (seed: u32) {
  for run, margin in [1, 2, 7, 30, 65_535] { expect_as_model(5 * Int(seed) + run, u16(margin)) }
}
