// What a sign at a stop shows: the buses of any route that are there or on their way.
import ./forecast { Forecast, forecast_for }
import ./point { Meters, Point, are_close }
import ./predictor { Tick }
import ./tracker { Tracker }

// `bus` is a place in the list of trackers, and `stop` is a number on that bus's route.
pub data Row { bus: Size, stop: Size, forecast: Forecast }

pub fn board(trackers: [Tracker], now: Tick, point: Point, radius: Meters) -> List<Row> {
  // Each row is for a stop within the radius, and has that bus's own forecast.
  claim every row in result {
    row.bus < trackers.size
      and belongs(trackers[row.bus], row.stop, now, point, radius)
      and trackers[row.bus].forecast(now, row.stop) == row.forecast
  }

  // No bus vanishes from the board.
  claim every bus, tracker in trackers {
    every stop in 0..tracker.route.stops.size {
      if belongs(tracker, stop, now, point, radius) { has_row(result, bus, stop) }
    }
  }

  claim never panics

  var rows = List<Row>()
  for bus, tracker in trackers {
    course = tracker.course else continue
    for number, stop in tracker.route.stops {
      if not stop.point.is_within(radius, point) { continue }
      forecast = forecast_for(course, tracker.route, tracker.terms, now, number)
      if forecast is not :passed { rows.push(Row { bus, stop: number, forecast }) }
    }
  }

  rows.sort_by(row => row.order())
  rows
}

// Whether a bus should have a row for a stop.
spec fn belongs(tracker: Tracker, stop: Int, now: Tick, point: Point, radius: Meters) -> Bool {
  0 <= stop < tracker.route.stops.size
    and are_close(tracker.route.stops[stop].point, point, radius)
    and tracker.forecast(now, stop) returns answer
    and answer is not :passed | :unheard
}

spec fn has_row(rows: [Row], bus: Int, stop: Int) -> Bool {
  any row in rows { row.bus == bus and row.stop == stop }
}

fn Row.order(self) -> (Int, Int, Size, Size) {
  match @forecast {
    :at_stop(tick) => (0, tick, @bus, @stop)
    :due(tick) => (1, tick, @bus, @stop)
    else => (2, 0, @bus, @stop)
  }
}
