// What a sign at a stop shows: the buses of any route that are there or on their way.
import ./forecast { Forecast, forecast_for }
import ./point { Meters, Point }
import ./predictor { Tick }
import ./tracker { Tracker }

// `bus` is a place in the list of trackers, and `stop` is a number on that bus's route.
pub data Row { bus: Size, stop: Size, forecast: Forecast }

pub fn board(trackers: [Tracker], now: Tick, point: Point, radius: Meters) -> List<Row> {
  var rows = List<Row>()
  for bus, tracker in trackers {
    course = tracker.course() else continue
    for number, stop in tracker.route.stops {
      if not stop.point.is_within(radius, point) { continue }
      forecast = forecast_for(course, now, number)
      if forecast is not :passed { rows.push(Row { bus, stop: number, forecast }) }
    }
  }

  rows.sort_by(row => row.order())
  rows
}

fn Row.order(self) -> (Int, Int, Size, Size) {
  match @forecast {
    :at_stop(tick) => (0, tick, @bus, @stop)
    :due(tick) => (1, tick, @bus, @stop)
    else => (2, 0, @bus, @stop)
  }
}
