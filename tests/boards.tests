import surprises { Forecast, Row, Terms, Tracker, board }
import ../core/samples { at, readme_route, shuttle_loop }
import ./pair { on_time_until, seen_once }

fn row(bus: Int, stop: Int, forecast: Forecast) -> Row { Row { bus, stop, forecast } }

// The tracker of a bus on README.md's route that has observed once.
fn heard(now: Int, x: Int, y: Int, margin_seconds: u16 = 0) -> Tracker {
  seen_once(readme_route(), now, x, y, Terms { margin_seconds }).tracker
}

fn fleet() -> List<Tracker> {
  [
    heard(100, 400, 0),
    heard(0, 400, 0),
    on_time_until(100).tracker,
    Tracker.new(readme_route()),
    heard(100, 1000, 0),
    heard(100, 1000, 200),
    heard(100, 400, 300),
    heard(100, 800, 0),
  ]
}

test "a board has the buses that are there, then those that are due, and then the doubtful" {
  expect board(fleet(), 100, at(1000, 10), 10) == [
    row(4, 0, :at_stop(100)),
    row(2, 1, :due(120)),
    row(7, 0, :due(120)),
    row(0, 0, :due(160)),
    row(1, 0, :stale),
    row(6, 0, :on_detour),
  ]
}

test "a board with no bus, or no stop within its radius, is empty" {
  expect board(fleet(), 100, at(1000, 10), 9).is_empty()
  expect board([], 100, at(1000, 10), 10).is_empty()
}

test "a bus has two rows at a place that it serves twice" {
  expect board(fleet(), 100, at(500, 0), 0) == [row(2, 2, :due(290)), row(2, 0, :due(470))]
}

test "buses at the stop go by when they leave, and come before one that's due sooner" {
  trackers = [heard(200, 900, 0), on_time_until(200).tracker, heard(200, 1000, 0)]
  expect board(trackers, 200, at(1000, 0), 0)
    == [row(2, 0, :at_stop(200)), row(1, 1, :at_stop(237)), row(0, 0, :due(210))]
}

test "stale buses and those on a detour go together, by place in the list and then by stop" {
  (detour, stale) = (seen_once(shuttle_loop(), 100, 0, 300).tracker, on_time_until(0).tracker)
  expect board([detour, stale, detour], 100, at(500, 0), 0) == [
    row(0, 0, :on_detour),
    row(0, 2, :on_detour),
    row(1, 0, :stale),
    row(1, 2, :stale),
    row(2, 0, :on_detour),
    row(2, 2, :on_detour),
  ]
}

test "a board goes by the ticks that it shows, with each tracker's own margin" {
  trackers = [
    heard(100, 600, 0),
    heard(100, 400, 0, margin_seconds: 30),
    heard(100, 1000, 0, margin_seconds: 30),
    heard(100, 500, 0, margin_seconds: 10),
    heard(100, 400, 300, margin_seconds: 30),
  ]
  expect board(trackers, 100, at(1000, 0), 0) == [
    row(2, 0, :at_stop(100)),
    row(1, 0, :due(130)),
    row(0, 0, :due(140)),
    row(3, 0, :due(140)),
    row(4, 0, :on_detour),
  ]
}

test "buses that are due now tie, and come after one that's at the stop" {
  trackers = [800, 900, 1000].map(x => heard(100, x, 0, margin_seconds: 30))
  expect board(trackers, 100, at(1000, 0), 0)
    == [row(2, 0, :at_stop(100)), row(0, 0, :due(100)), row(1, 0, :due(100))]
}
