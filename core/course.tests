import ./predictor { Pace, usual_pace }
import ./samples { at, leg, route_a, route_b }

fn on_route(tick: Tick, step: Step, pace: Pace = usual_pace) -> Anchor {
  Anchor { tick, guess: :on_route(step, pace) }
}

// The course of a bus that's first heard with this message.
fn first_heard(route: Route, anchor: Anchor, terms: Terms = Terms {}) -> Course {
  Course { route, terms, anchor, wait: none }
}

// Returns when the wait at stop 0 is over, after a message that puts the bus there.
fn Course.wait_ends_for(self, next: Anchor) -> WaitEnd {
  Course { ..self, anchor: next, wait: @wait_for(next) }.wait_ends_at(next.tick, 0)
}

// Route A's timetable gets to stop 0 at this step.
const at_first_stop = 100 * 16 - 1

test "a wait starts when the guess comes within the tolerance" {
  route = route_a()
  course = first_heard(route, on_route(60, 960))
  expect course.stop_at(each(96, 124)) is none
  expect course.wait_ends_at(each(97..124), 0) == 117
}

test "a wait goes on across a loop's start" {
  route = route_b()
  course = first_heard(route, on_route(0, 350 * 16), Terms { heartbeat_seconds: 600 })
  expect course.stop_at(72) == 3 and course.wait_ends_at(each(7..73), 3) == 67
  expect course.wait_ends_at(420 + 72, 3) == 420 + 67
}

test "a message that puts the bus back keeps its wait, unless it's overdue" {
  route = route_a()
  wait = Wait { stop: 0, ends: 120 }
  course = Course { ..first_heard(route, on_route(100, at_first_stop)), wait }
  expect course.wait_ends_for(on_route(each(100, 110, 130, 170), at_first_stop)) == 120
  expect course.wait_ends_for(on_route(171, at_first_stop)) == 171
}

test "the wait starts again if the guess reached another stop before the message's tick" {
  route = route_a()
  course = first_heard(route, on_route(100, at_first_stop), Terms { heartbeat_seconds: 600 })
  expect course.stop_at(176) is none and course.stop_at(177) == 1
  expect course.wait_ends_for(on_route(177, at_first_stop)) == 100
  expect course.wait_ends_for(on_route(178, at_first_stop)) == 198
}

// These loops are so short that a tick can jump over a stop, or over all that's between two visits.
test "the search agrees with going through every tick, on tiny loops" {
  route = Route.new(at(0, 0), [leg(each(0, 1, 2, 4, 9), 0, each(0, 1)), leg(0, 0, each(0, 1))])
  terms = Terms { tolerance: each(0, 1, 3) }
  for step in 0..route.steps {
    for pace in 0..8 {
      course = first_heard(route, on_route(5, step, pace), terms)
      var since = 5
      for now in 6..2 * route.steps {
        if course.stop_at(now) != course.stop_at(now - 1) { since = now }
        expect course.there_since(now) == since
      }
    }
  }
}
