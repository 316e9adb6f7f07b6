// Matches a position to one pass of a route. Which pass the bus is on is decided in passes.stet.
part of route

// A position, with the index of the stretch that it's matched to and its distance along the route.
type Mark { position: Point, index: Size, along: Size }

fn Route.mark(self, index: Size, position: Point) -> Mark {
  Mark { position, index, along: @stretches[index].project(position) }
}

fn Route.meters_aside(self, mark: Mark) -> Meters {
  require mark.index < @stretches.size
  claim never panics

  stretch = @stretches[mark.index]
  stretch.spot_at(stretch.step_at(stretch.project(mark.position))).point.distance(mark.position)
}

// Matches a mark's position to a pass that goes against the stretch at an index.
fn Route.opposite(self, mark: Mark, index: Size, tolerance: Meters) -> Mark? {
  @nearest_along(mark, mark.position, tolerance, stretch => stretch.opposes(@stretches[index]))
}

// Of the wanted stretches within the tolerance of a position, this starts from the one that takes
// the least driving from a mark.
fn Route.nearest_along(
  self,
  from: Mark,
  position: Point,
  tolerance: Meters,
  is_wanted: fn(Stretch) -> Bool,
) -> Mark? {
  claim if result is some(mark) { mark.index < @stretches.size }

  @least_driving(position, tolerance, stretch => {
    if not is_wanted(stretch) { return none }
    @shorter_way(from.along, stretch.project(position), @meters)
  })
}

// The same, by any measure of the driving, which is none for a stretch that isn't wanted.
fn Route.least_driving(
  self,
  position: Point,
  tolerance: Meters,
  meters_to: fn(Stretch) -> Int?,
) -> Mark? {
  claim if result is some(mark) { mark.index < @stretches.size }

  var best: Size? = none, least = Int.max_value()
  @boxes.each_near(position, tolerance, index => {
    stretch = @stretches[index]
    if stretch.length > 0 and stretch.is_within(tolerance, position) {
      if meters_to(stretch) is some(meters) and meters < least {
        (best, least) = (some(index), meters)
      }
    }
  })

  @slide(try best, position, tolerance)
}

// Goes from a stretch to its pass's nearest point to a position. Stretches are on one pass if the
// corners between them are within the tolerance.
fn Route.slide(self, start: Size, position: Point, tolerance: Meters) -> Mark {
  require start < @stretches.size
  claim result.index < @stretches.size
  claim never panics

  var best = start
  for is_forward in [true, false] {
    var index = best, sidestep: Size? = none
    for _ in 1..@stretches.size {
      corner = if is_forward { @stretches[index].to } else { @stretches[index].from }
      if not corner.is_within(tolerance, position) { break }
      index = @neighbor(index, is_forward) else break
      next = @stretches[index]
      if next.length == 0 { continue }

      // A street may step aside before it comes any nearer. But to look on round a turn would let
      // drift across the mouth of a dead end count as driving.
      nearest = @stretches[best]
      if sidestep is some(first) and (next.opposes(nearest) or next.opposes(@stretches[first])) {
        break
      }

      if next.squared_distance(position) < nearest.squared_distance(position) {
        (best, sidestep) = (index, none)
      } else if next.opposes(nearest) {
        break
      } else {
        sidestep = sidestep else index
      }
    }
  }

  @mark(best, position)
}

fn Route.neighbor(self, index: Size, is_forward: Bool) -> Size? {
  next = if is_forward { index + 1 } else { index - 1 }
  if 0 <= next < @stretches.size { return next }
  if @is_loop { next.floor_mod(@stretches.size) } else { none }
}
