import ./predictor { Pace, usual_pace }
import ./samples { at, leg, readme_route, shuttle_loop }

fn on_route(tick: Tick, step: Step, pace: Pace = usual_pace) -> Anchor {
  Anchor { tick, guess: :on_route(step, pace) }
}

// Returns when the wait at stop 0 is over, after a message that puts the bus there.
fn Course.leaving_after(self, route: Route, terms: Terms, next: Anchor) -> WaitEnd {
  Course.after(self, route, terms, next).wait_ends_at(route, terms, next.tick, 0)
}

// The timetable of README.md's route gets to stop 0 at this step.
const at_first_stop = 100 * 16 - 1

test "a wait starts when the guess comes within the tolerance" {
  (route, terms) = (readme_route(), Terms {})
  course = Course { anchor: on_route(60, 960) }
  expect course.stop_at(route, terms, each(96, 124)) is none
  expect course.wait_ends_at(route, terms, each(97..124), 0) == 117
}

test "a wait goes on across a loop's start" {
  (route, terms) = (shuttle_loop(), Terms { heartbeat_seconds: 600 })
  course = Course { anchor: on_route(0, 350 * 16) }
  expect course.stop_at(route, terms, 72) == 3
    and course.wait_ends_at(route, terms, each(7..73), 3) == 67
  expect course.wait_ends_at(route, terms, 420 + 72, 3) == 420 + 67
}

test "a message that puts the bus back keeps its wait, unless it's overdue" {
  (route, terms) = (readme_route(), Terms {})
  wait = Wait { stop: 0, ends: 120 }
  course = Course { anchor: on_route(100, at_first_stop), wait }
  expect course.leaving_after(route, terms, on_route(each(100, 110, 130, 170), at_first_stop))
    == 120
  expect course.leaving_after(route, terms, on_route(171, at_first_stop)) == 171
}

test "the wait starts again if the guess reached another stop before the message's tick" {
  (route, terms) = (readme_route(), Terms { heartbeat_seconds: 600 })
  course = Course { anchor: on_route(100, at_first_stop) }
  expect course.stop_at(route, terms, 176) is none and course.stop_at(route, terms, 177) == 1
  expect course.leaving_after(route, terms, on_route(177, at_first_stop)) == 100
  expect course.leaving_after(route, terms, on_route(178, at_first_stop)) == 198
}

// These loops are so short that a tick can jump over a stop, or over all that's between two visits.
test "the search agrees with going through every tick, on tiny loops" {
  route = Route.new(at(0, 0), [leg(each(0, 1, 2, 4, 9), 0, each(0, 1)), leg(0, 0, each(0, 1))])
  terms = Terms { tolerance: each(0, 1, 3) }
  for step in 0..route.steps {
    for pace in 0..8 {
      course = Course { anchor: on_route(5, step, pace) }
      var since = 5
      for now in 6..2 * route.steps {
        if course.stop_at(route, terms, now) != course.stop_at(route, terms, now - 1) {
          since = now
        }

        expect course.there_since(route, terms, now) == since
      }
    }
  }
}
