// The predictor that the bus and the depot both run.
//
// Its whole state is one Anchor, and each message carries a whole one. So the two sides agree as
// soon as any message gets through, and a guess for any tick can be made without those between.
import ./point { Point }
import ./route { Route, Step, steps_per_second }

// Whole seconds on a clock that the bus and the depot share, such as Unix time.
pub type Tick = Int where 0 <= it < 1 << 48

// How fast a guess runs through the timetable, in quarters of the usual speed. At 0 it stands
// still.
internal type Pace = Int where 0 <= it < 8

internal const usual_pace = 4

internal type Guess = on_route(Step, Pace) | off_route(Point)

// The guess for one tick, from which all later ones follow.
internal data Anchor { tick: Tick, guess: Guess }

// Where a bus is shown. `along` is meters from the route's start, and is none on a detour.
pub data Place { point: Point, along: Int? }

// Whether the guess is of a step that the route has.
internal fn Guess.fits(self, route: Route) -> Bool {
  match self {
    :on_route(step, _) => step < route.steps
    :off_route(_) => true
  }
}

internal fn Guess.place(self, route: Route) -> Place {
  require @fits(route)

  match self {
    :on_route(step, _) => {
      spot = route.spot_at(step)
      Place { point: spot.point, along: spot.along }
    }
    :off_route(point) => Place { point, along: none }
  }
}

// Returns the guess for a tick. Off the route there's nothing to go by, so it stays where it was.
internal fn Anchor.predict(self, route: Route, now: Tick) -> Guess {
  require @tick <= now
  claim result.fits(route)

  match @guess {
    :on_route(step, pace) => {
      steps = (now - @tick) * pace * (steps_per_second / usual_pace)
      :on_route(route.advance(step, steps), pace)
    }
    :off_route(point) => :off_route(point)
  }
}

// Returns the first tick, from the anchor's on, since which the guess hasn't started a loop over.
internal fn Anchor.trip_started(self, route: Route, now: Tick) -> Tick {
  require @tick <= now

  if route.is_loop and @predict(route, now) is :on_route(step, pace) and pace > 0 {
    return max(@tick, now - step / (pace * (steps_per_second / usual_pace)))
  }

  @tick
}

// Anchoring a guess again at a later tick, as a heartbeat does, changes nothing that follows.
internal proof fn same_from_later_anchor(route: Route, first: Anchor, middle: Tick, now: Tick) {
  require first.tick <= middle <= now
  claim Anchor { tick: middle, guess: first.predict(route, middle) }.predict(route, now)
    == first.predict(route, now)
}
