// A day in a town with three bus lines. There are roadworks at noon, and one radio fails for ten
// minutes. It prints what the depot sees change, a board for the stop that the lines share, and
// then what the day cost.
import surprises { Bus, Forecast, Sighting, Tracker }
import ./town { Driver, Line, hour }

const day_starts = 6 * hour
const day_ends = 22 * hour
const board_time = 15 * hour + 300

data Totals { corrections: Int = 0, heartbeats: Int = 0, bytes: Int = 0, worst_error: Int = 0 }

fn main() {
  lines = town.lines()
  var rows = List<Text>(), trackers = List<Tracker>()
  for seed, line in lines {
    (totals, tracker) = run_day(line, seed)
    rows.push(totals.row(line.name))
    trackers.push(tracker)
  }

  Console.print("\nThe board at the depot's stop, at {clock(board_time)}")
  for row in surprises.board(trackers, board_time, town.depot, 0) {
    Console.print("{lines[row.bus].name.pad_end(9)} {announce(row.forecast)}")
  }

  Console.print("\nline      corrections  heartbeats   bytes  worst error")
  for row in rows { Console.print(row) }
  plain_bytes = (day_ends - day_starts) * 7
  Console.print("Sending coordinates every second would take {plain_bytes} bytes for each bus.")
}

// Returns what the day cost, and the line's tracker as it was at the time of the board.
fn run_day(line: Line, seed: Int) -> (Totals, Tracker) {
  var driver = Driver.new(line, seed), totals = Totals {}, shown = "", is_up_to_date = false
  var bus = Bus.new(line.route())          // This is on the bus,
  var tracker = Tracker.new(line.route())  // and this is at the depot.
  var for_board = tracker
  for now in day_starts..day_ends {
    position = driver.tick(now)
    if bus.observe(now, position) is some(message) {
      totals.count(message)
      is_up_to_date = not (line.name == "Harbor" and 15 * hour <= now < 15 * hour + 600)
      if is_up_to_date { _ = tracker.receive(now, message.bytes()) }
    }

    if now == board_time { for_board = tracker }
    sighting = tracker.sighting(now)
    if is_up_to_date and sighting is :live(place) {
      totals.worst_error = max(totals.worst_error, place.point.distance(position))
    }

    status = describe(sighting)
    if status != shown {
      Console.print("{clock(now)}  {line.name.pad_end(9)} {status}")
    }

    shown = status
  }

  (totals, for_board)
}

fn describe(sighting: Sighting) -> Text {
  match sighting {
    :unheard => "not heard from yet"
    :live(place) => if place.along is none { "on a detour" } else { "on its route" }
    :stale(place, tick) =>
      "stale: last heard at {clock(tick)}, near {place.point.x}, {place.point.y}"
  }
}

fn announce(forecast: Forecast) -> Text {
  match forecast {
    :at_stop(tick) => "here, and leaving at {clock(tick)}"
    :due(tick) => "due at {clock(tick)}"
    :on_detour => "diverted"
    :stale | :unheard => "no signal"
    :passed => "gone"
  }
}

fn clock(tick: Int) -> Text {
  "{(tick / hour).zero_pad(2)}:{(tick / 60 % 60).zero_pad(2)}:{(tick % 60).zero_pad(2)}"
}

fn Totals.count(edit self, message: surprises.Message) {
  @bytes += message.bytes().size
  match message.kind {
    :correction => @corrections += 1
    :heartbeat => @heartbeats += 1
  }
}

fn Totals.row(self, name: Str) -> Text {
  counts = "{column(@corrections, 13)}{column(@heartbeats, 12)}{column(@bytes, 8)}"
  "{name.pad_end(8)}{counts}{column(@worst_error, 11)} m"
}

fn column(number: Int, width: Size) -> Text { "{number}".pad_start(width) }
