// A route's stops, and which of them a bus is at.
part of route

// The end of a leg that has a stop time, or of a route that isn't a loop.
pub type Stop {
  pub readonly point: Point,
  pub readonly along: Int,
  pub readonly stop_seconds: u16,
  // The steps of the timetable at which the bus gets there, and at which its wait is over.
  internal readonly arrives: Step,
  internal readonly leaves: Step,
}

// Whether the stops are all within a trip of some steps and meters, and each comes after the last.
spec fn are_in_order(stops: [Stop], steps: Int, meters: Int) -> Bool {
  (every stop in stops {
    0 <= stop.along <= meters and stop.arrives <= stop.leaves < steps
  })
    and every j in 0..stops.size {
      every i in 0..j {
        stops[i].along <= stops[j].along and stops[i].leaves < stops[j].arrives
      }
    }
}

// Whether a stop is on the same side of each stretch by time as by distance.
spec fn Stop.fits(self, stretches: [Stretch]) -> Bool {
  every stretch in stretches {
    (@leaves < stretch.departs and @along <= stretch.along)
      or (@arrives == stretch.departs + stretch.drive - 1
        and @along == stretch.along + stretch.span)
      or (@arrives >= stretch.ends and @along >= stretch.along + stretch.span)
  }
}

internal proof fn stop_is_on_one_side(route: Route, step: Step, number: Size) {
  require step < route.steps, number < route.stops.size

  spec stop = route.stops[number]
  claim if stop.along < route.spot_at(step).along { stop.arrives < step }
  claim if stop.along > route.spot_at(step).along { stop.arrives > step }
}

fn Stretch.stop(self, stop_seconds: u16) -> Stop {
  require @ends <= max_steps

  (arrives, leaves) = (@departs + @drive - 1, @ends - 1)
  Stop { point: @to, along: @along + @span, stop_seconds, arrives, leaves }
}

// Returns the number of the stop that's nearest to a distance along the route, if it's within the
// tolerance. A tie goes to the lower number.
internal fn Route.stop_at(self, along: Int, tolerance: Size) -> Size? {
  require 0 <= along <= @meters
  claim if result is none {
    every other in 0..@stops.size { @meters_from_stop(other, along) > tolerance }
  }

  claim if result is some(number) {
    number < @stops.size and @meters_from_stop(number, along) <= tolerance
  }

  claim if result is some(number) {
    every other in 0..@stops.size {
      (@meters_from_stop(number, along), number) <= (@meters_from_stop(other, along), other)
    }
  }

  claim never panics
  claim terminates

  if @stops.is_empty() { return none }

  // The nearest is just behind or just ahead, which on a loop may be across the start.
  last = @stops.size - 1
  ahead = min(@stops_before(along), last)
  var nearest: Size = 0, least = @meters_from_stop(0, along)
  for number in [max(ahead - 1, 0), ahead, last] {
    meters = @meters_from_stop(number, along)
    if meters < least { (nearest, least) = (number, meters) }
  }

  // Several stops may have the same `along`, and this finds the first.
  if least <= tolerance { @stops_before(@stops[nearest].along) } else { none }
}

// Returns how many stops come before a distance along the route.
fn Route.stops_before(self, along: Int) -> Size {
  @stops.partition_point(stop => stop.along < along)
}

fn Route.meters_from_stop(self, number: Size, along: Int) -> Int {
  @shorter_way(along, @stops[number].along, @meters)
}

// Whether a distance along the route is past a stop by no more than some meters. On a loop, that
// may be across the start.
internal fn Route.is_just_past(self, number: Size, along: Int, meters: Size) -> Bool {
  require number < @stops.size, 0 <= along <= @meters

  0 <= @meters_forward(@stops[number].along, along) <= meters
}

// Returns the timetable's time from a step to a stop, rounded up, or none if it won't come again.
internal fn Route.seconds_to_stop(self, step: Step, number: Size) -> Int? {
  require number < @stops.size, step < @steps

  ahead = @stops[number].arrives - step
  if ahead <= 0 and not @is_loop { return none }
  steps = if ahead > 0 { ahead } else { ahead + @steps }
  steps.ceil_div(steps_per_second)
}

// An unbroken piece of a trip, in which a bus is at one stop, or has the same number of stops
// behind it. A stop that's also within reach across a loop's start has a second zone there.
internal type Zone = at(Size) | across_start(Size) | between(Size)

internal fn Route.zone_at(self, along: Int, tolerance: Meters) -> Zone {
  require 0 <= along <= @meters
  claim never panics

  number = @stop_at(along, tolerance) else return :between(@stops_before(along))
  is_direct = @meters_from_stop(number, along) == (along - @stops[number].along).abs()
  if is_direct { :at(number) } else { :across_start(number) }
}
