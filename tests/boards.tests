import surprises { Forecast, Row, Tracker, board }
import ../core/samples { at, readme_route, shuttle_loop }
import ./pair { on_time_until, seen_once }

fn row(bus: Int, stop: Int, forecast: Forecast) -> Row { Row { bus, stop, forecast } }

fn on_a(now: Int, x: Int, y: Int) -> Tracker { seen_once(readme_route(), now, x, y).tracker }

fn fleet() -> List<Tracker> {
  [
    on_a(100, 400, 0),
    on_a(0, 400, 0),
    on_time_until(100).tracker,
    Tracker.new(readme_route()),
    on_a(100, 1000, 0),
    on_a(100, 1000, 200),
    on_a(100, 400, 300),
    on_a(100, 800, 0),
  ]
}

test "a board has the buses that are there, then those that are due, and then the doubtful" {
  expect board(fleet(), 100, at(1000, 10), 10) == [
    row(4, 0, :at_stop(100)),
    row(2, 1, :due(120)),
    row(7, 0, :due(120)),
    row(0, 0, :due(160)),
    row(1, 0, :stale),
    row(6, 0, :on_detour),
  ]
}

test "a board with no bus, or no stop within its radius, is empty" {
  expect board(fleet(), 100, at(1000, 10), 9).is_empty()
  expect board([], 100, at(1000, 10), 10).is_empty()
}

test "a bus has two rows at a place that it serves twice" {
  expect board(fleet(), 100, at(500, 0), 0) == [row(2, 2, :due(290)), row(2, 0, :due(470))]
}

test "buses at the stop go by when they leave, and come before one that's due sooner" {
  trackers = [on_a(200, 900, 0), on_time_until(200).tracker, on_a(200, 1000, 0)]
  expect board(trackers, 200, at(1000, 0), 0)
    == [row(2, 0, :at_stop(200)), row(1, 1, :at_stop(237)), row(0, 0, :due(210))]
}

test "stale buses and those on a detour go together, by place in the list and then by stop" {
  (detour, stale) = (seen_once(shuttle_loop(), 100, 0, 300).tracker, on_time_until(0).tracker)
  expect board([detour, stale, detour], 100, at(500, 0), 0) == [
    row(0, 0, :on_detour),
    row(0, 2, :on_detour),
    row(1, 0, :stale),
    row(1, 2, :stale),
    row(2, 0, :on_detour),
    row(2, 2, :on_detour),
  ]
}
