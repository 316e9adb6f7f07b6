// A route's true length and time, for the claim that its timetable doesn't drift from them.
//
// A straight line's length isn't a whole number, so each leg's is cut off at a nanometer, and its
// time at a nanosecond. A route has at most 2^20 legs, so that loses about 1 mm and 5 ms in all.
// The limits here leave room for it.
part of route

// Whether the timetable is true at the end of the last of some legs, which are the route's first.
// The bus is there from when it arrives until its stop is over.
spec fn Route.is_true_after(self, legs: [Leg]) -> Bool {
  1 <= legs.size <= @stretches.size and {
    stretch = @stretches[legs.size - 1]
    stretch.is_true_after(@start, legs)
      and every step in stretch.departs + stretch.drive - 1..stretch.ends {
        step < @steps and @spot_at(step) == stretch.spot_at(stretch.ends - 1)
      }
  }
}

spec fn Stretch.is_true_after(self, start: Point, legs: [Leg]) -> Bool {
  last = legs.last() else return false
  if @ends > max_steps { return false }
  end = @spot_at(@ends - 1)
  end.point == last.to
    and is_true_length(end.along, start, legs)
    and is_true_time(@ends, start, legs)
    and @ends - (@departs + @drive) == 16 * last.stop_seconds
}

// Whether some meters are within 1 m of the legs' true length.
spec fn is_true_length(meters: Int, start: Point, legs: [Leg]) -> Bool {
  (meters * 1_000_000_000 - truth(start, legs).nanometers).abs() <= 990_000_000
}

// Whether some steps are within 1/8 s of the legs' true time. Each quick leg may add 1/16 s.
spec fn is_true_time(steps: Int, start: Point, legs: [Leg]) -> Bool {
  late = steps * 62_500_000 - truth(start, legs).nanoseconds
  -115_000_000 <= late <= 115_000_000 + truth(start, legs).quick_legs * 62_500_000
}

// A leg is quick if it's driven in less than 1/16 s.
spec data Truth { end: Point, nanometers: Int, nanoseconds: Int, quick_legs: Int }

spec fn truth(start: Point, legs: [Leg]) -> Truth {
  last = legs.last() else return Truth { end: start, nanometers: 0, nanoseconds: 0, quick_legs: 0 }
  before = truth(start, legs[..legs.size - 1])
  length = before.end.nanometers_to(last.to)
  time = length * 3600 / (1000 * last.kmh)
  Truth {
    end: last.to,
    nanometers: before.nanometers + length,
    nanoseconds: before.nanoseconds + time + last.stop_seconds * 1_000_000_000,
    quick_legs: before.quick_legs + if time < 62_500_000 { 1 } else { 0 },
  }
}

// Whether a carry is all that's between a trip's rounded totals and the truth, apart from what its
// quick legs add.
spec fn Carry.makes_up(self, exact: Truth, end: Point, meters: Int, steps: Int) -> Bool {
  late = steps * nanoseconds_per_step + @nanoseconds - exact.nanoseconds
  end == exact.end
    and meters * billion + @nanometers == exact.nanometers
    and 0 <= late <= exact.quick_legs * nanoseconds_per_step
}

proof fn true_stretch_is_shown(route: Route, legs: [Leg]) {
  require 1 <= legs.size <= route.stretches.size
  require route.stretches[legs.size - 1].is_true_after(route.start, legs)
  claim route.is_true_after(legs)

  stretch = route.stretches[legs.size - 1]
  prove every step in stretch.departs..stretch.ends { route.index_at(step) == legs.size - 1 } by {
    stretch_has_its_steps(route, legs.size - 1, step)
  }
}
