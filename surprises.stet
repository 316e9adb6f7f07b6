// Tracks buses over a metered radio. A bus and its depot run the same predictor, so the bus only
// sends a few bytes when it strays from their shared guess.

pub module

import ./core/boards
import ./core/bus
import ./core/forecast
import ./core/point
import ./core/predictor
import ./core/route
import ./core/terms
import ./core/tracker
import ./core/wire

pub type Coordinate = point.Coordinate
pub type Meters = point.Meters
pub type Point = point.Point

pub type Speed = route.Speed
pub type Leg = route.Leg
pub type Stop = route.Stop
pub type Route = route.Route
pub type BadRoute = route.BadRoute

pub type Tick = predictor.Tick
pub type Place = predictor.Place

pub type Kind = wire.Kind
pub type Message = wire.Message
pub type Refused = wire.Refused

pub type Interval = terms.Interval
pub type Terms = terms.Terms

pub type Bus = bus.Bus
pub type OutOfOrder = bus.OutOfOrder

pub type Tracker = tracker.Tracker
pub type Receipt = tracker.Receipt
pub type Sighting = tracker.Sighting

pub type Forecast = forecast.Forecast
pub type NoSuchStop = forecast.NoSuchStop

pub type Row = boards.Row

// Returns a row for each bus and each stop of its route that's within the radius of a point, unless
// the bus is unheard or has passed it. Those at the stop come first and then those that are due,
// each by their tick, and the rest come last.
pub fn board(trackers: [Tracker], now: Tick, center: Point, radius: Meters) -> List<Row> {
  boards.board(trackers, now, center, radius)
}
