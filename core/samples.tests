// Points and routes for the tests. At 36 km/h, a bus covers 10 m in a second.
import ./point { Point }
import ./predictor { Place }
import ./route { Leg, Route }

pub fn at(x: Int, y: Int) -> Point { Point { x, y } }

// Where a bus is shown on a route that has gone straight east from (0, 0).
pub fn place(meters: Int) -> Place { Place { point: at(meters, 0), along: meters } }

pub fn leg(x: Int, y: Int, stop_seconds: u16 = 0) -> Leg {
  Leg { to: at(x, y), kmh: 36, stop_seconds }
}

// A route from (0, 0), with no stop times.
pub fn route_through(corners: [Point], kmh: u16 = 36) -> Route {
  Route.new(at(0, 0), corners.map(to => Leg { to, kmh }))
}

// 1 km east, a stop of 20 s, and 500 m north. It takes 170 s.
pub fn corner() -> Route { Route.new(at(0, 0), [leg(1000, 0, 20), leg(1000, 500)]) }

// A loop around a square with sides of 1 km, with a stop of 20 s halfway. It takes 420 s.
pub fn square() -> Route {
  Route.new(at(0, 0), [leg(1000, 0), leg(1000, 1000, 20), leg(0, 1000), leg(0, 0)])
}

// README.md's route. It's the corner, with the second leg at 30 km/h.
pub fn readme_route() -> Route {
  Route.new(at(0, 0), [leg(1000, 0, 20), Leg { to: at(1000, 500), kmh: 30 }])
}

// A loop that goes 1 km east and back, and serves the stop in the middle both ways.
pub fn shuttle_loop() -> Route {
  Route.new(at(0, 0), [leg(500, 0, 20), leg(1000, 0, 120), leg(500, 0, 20), leg(0, 0, 60)])
}

// A straight street of 2 km, with a layover of 120 s halfway.
pub fn layover_route() -> Route { Route.new(at(0, 0), [leg(1000, 0, 120), leg(2000, 0)]) }

// A leg that's small enough for generated routes to cross and overlap themselves.
pub data SmallLeg { x: i8, y: i8, kmh: TownSpeed, stop_seconds: u8 }

pub type Few = Int where 0 <= it <= 40
pub type TownSpeed = u8 where 5 <= it <= 100

// Generated legs follow a first one, so that there's always a route.
pub fn town_legs(small: [SmallLeg], is_loop: Bool) -> List<Leg> {
  var legs: List<Leg> = [leg(200, 0)]
  for each_leg in small.first_items(20) {
    to = at(Int(each_leg.x) * 7, Int(each_leg.y) * 7)
    legs.push(Leg { to, kmh: each_leg.kmh, stop_seconds: each_leg.stop_seconds })
  }

  if is_loop { legs.push(leg(0, 0)) }
  legs
}
