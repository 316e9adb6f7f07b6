// A route's stops, and which of them a bus is at.
part of route

// The end of a leg that has a stop time, or of a route that isn't a loop.
pub type Stop {
  pub readonly point: Point,
  pub readonly along: Int,
  pub readonly stop_seconds: u16,
  // The steps of the timetable at which the bus gets there, and at which its wait is over.
  internal readonly arrives: Step,
  internal readonly leaves: Step,
}

fn stops_of(stretches: [Stretch], is_loop: Bool) -> List<Stop> {
  var stops = List<Stop>()
  for index, stretch in stretches {
    (arrives, leaves) = (stretch.departs + stretch.drive - 1, stretch.ends - 1)
    if arrives < leaves or (index == stretches.size - 1 and not is_loop) {
      along = stretch.along + stretch.span
      stop_seconds = u16((leaves - arrives) / steps_per_second)
      stops.push(Stop { point: stretch.to, along, stop_seconds, arrives, leaves })
    }
  }

  stops
}

// Returns the number of the stop that's nearest to a distance along the route, if it's within the
// tolerance. A tie goes to the lower number.
internal fn Route.stop_at(self, along: Int, tolerance: Meters) -> Size? {
  if @stops.is_empty() { return none }

  // The nearest is just behind or just ahead, which on a loop may be across the start.
  last = @stops.size - 1
  ahead = min(@stops_before(along), last)
  var nearest: Size = 0, least = @meters_from_stop(0, along)
  for number in [max(ahead - 1, 0), ahead, last] {
    meters = @meters_from_stop(number, along)
    if meters < least { (nearest, least) = (number, meters) }
  }

  // Several stops may have the same `along`, and this finds the first.
  if least <= tolerance { @stops_before(@stops[nearest].along) } else { none }
}

// Returns how many stops come before a distance along the route.
fn Route.stops_before(self, along: Int) -> Size {
  @stops.partition_point(stop => stop.along < along)
}

// On a loop, this takes the shorter way around.
fn Route.meters_from_stop(self, number: Size, along: Int) -> Int {
  apart = (along - @stops[number].along).abs()
  if @is_loop { min(apart, @meters - apart) } else { apart }
}

// Returns the timetable's time from a step to a stop, rounded up, or none if it won't come again.
internal fn Route.seconds_to_stop(self, step: Step, number: Size) -> Int? {
  ahead = @stops[number].arrives - step
  if ahead <= 0 and not @is_loop { return none }
  steps = if ahead > 0 { ahead } else { ahead + @steps }
  steps.ceil_div(steps_per_second)
}

// An unbroken piece of a trip, in which a bus is at one stop, or has the same number of stops
// behind it. A stop that's also within reach across a loop's start has a second zone there.
internal type Zone = at(Size) | across_start(Size) | between(Size)

internal fn Route.zone_at(self, along: Int, tolerance: Meters) -> Zone {
  number = @stop_at(along, tolerance) else return :between(@stops_before(along))
  is_direct = @meters_from_stop(number, along) == (along - @stops[number].along).abs()
  if is_direct { :at(number) } else { :across_start(number) }
}
