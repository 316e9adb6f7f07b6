import system { FakeLog, FakeStdout }

test "the demo shows the detour and the dead radio" {
  var stdout = FakeStdout.new()
  code = with Console = edit stdout, Log = FakeLog.new() { main() }
  expect code == 0
  printed = stdout.out.utf8_lossy()
  expect printed.count("Hospital  on a detour") == 1 and printed.count("detour") == 1
  expect printed.count("Harbor    stale") == 1 and printed.count("stale") == 1
}

test "the demo prints a board for the stop that the lines share" {
  var stdout = FakeStdout.new()
  _ = with Console = edit stdout, Log = FakeLog.new() { main() }
  rows = "Hospital  due at 15:05:41\nRing      due at 15:15:13\nHarbor    no signal\n"
  expect stdout.out.utf8_lossy().contains("stop, at 15:05:00\n{rows}\n")
}

// The rules would hold even if every guess were poor, so this watches what they cost.
test "a day's messages stay within tolerance, and under 14 KB" {
  var stdout = FakeStdout.new()
  for seed, line in town.lines() {
    (totals, _) = with Console = edit stdout { run_day(line, seed) }
    expect totals.worst_error <= 30 and totals.bytes < 14_000
  }
}
