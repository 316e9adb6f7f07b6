# surprises
This package tracks buses over a metered radio, and forecasts when they'll be at each stop. A bus and its depot run the same integer predictor, from the route's usual speeds and stop times. The bus sends 6 bytes when that shared guess is too far off, 7 for plain coordinates on a detour, and otherwise only a heartbeat. In the demo's town, a bus's 16-hour day takes about 12 KB, where coordinates every second would take 400 KB.

The package has no radio or clock of its own. You give it ticks, which are whole seconds on a clock that both sides share, and positions, which are whole meters on a flat grid such as UTM. You carry its bytes from the bus to the depot.

## Using it
Add it to your project with `stet add PATH/TO/THIS/FOLDER town/surprises`. This program plays both sides, and `stet run` prints the text below it.

```stet
import town/surprises { Bus, Forecast, Leg, Point, Route, Terms, Tracker, board }

fn main() {
  // Both sides need the same route and terms. A route that ends at its start is a loop.
  market = Point { x: 1000, y: 0 }
  route = Route.new(Point { x: 0, y: 0 }, [
    Leg { to: market, kmh: 36, stop_seconds: 20 },
    Leg { to: Point { x: 1000, y: 500 }, kmh: 30 },
  ])

  terms = Terms { tolerance: 30, heartbeat_seconds: 60, grace_seconds: 10, margin_seconds: 0 }
  var bus = Bus.new(route, terms), tracker = Tracker.new(route, terms)

  // The bus keeps to the timetable for 40 s, and then meets a red light.
  for now in 0..=110 {
    needed = bus.observe(now, Point { x: 10 * min(now, 40), y: 0 }) catch e {
      // A repeated tick is only skipped. After one from the future, the bus restarts.
      Log.line("skipped: {e}")
      if e.previous > now { bus = Bus.new(route, terms) }
      continue
    }

    message = needed else continue
    Console.print("{now} s: a {message.kind} of {message.bytes().size} bytes")

    // These bytes go over the radio. The depot should log a bad message, and carry on.
    _ = tracker.receive(now, message.bytes()) catch e { Log.line("refused: {e}") }
  }

  // The bus is live at 110 s. By 200 s, its next heartbeat is overdue.
  for now in [110, 200] {
    match tracker.sighting(now) {
      :unheard => Console.print("{now} s: not heard from")
      :live(place) => Console.print("{now} s: at {place.point.x}, {place.point.y}")
      :stale(_, tick) => Console.print("{now} s: stale, last heard at {tick} s")
    }

    Console.print("  last stop: {describe(tracker.forecast(now, 1))}")

    // A board has a row for each bus and each of its stops near a point.
    for row in board([tracker], now, market, 50) {
      Console.print("  market's board: bus {row.bus}, {describe(row.forecast)}")
    }
  }
}

fn describe(forecast: Forecast) -> Text {
  match forecast {
    :due(tick) => "due at {tick} s"
    :at_stop(tick) => "leaving at {tick} s"
    :passed => "gone"
    :on_detour => "diverted"
    :stale | :unheard => "no signal"
  }
}
```
```text
0 s: a correction of 6 bytes
43 s: a correction of 6 bytes
103 s: a heartbeat of 6 bytes
110 s: at 400, 0
  last stop: due at 250 s
  market's board: bus 0, due at 170 s
200 s: stale, last heard at 103 s
  last stop: no signal
  market's board: bus 0, no signal
```

| Call | What it does |
|-|-|
| `Route.new(start, legs)` | Builds a route's timetable. A trip can take up to 18 hours. |
| `bus.observe(now, position)` | Returns the message to send, if any. Call it for each position, at most once a tick. |
| `bus.guess(now)` | Returns the `Place` that the depot shows if it has the last message. |
| `tracker.receive(now, bytes)` | Takes a message, which may be repeated, out of order or up to 9 hours late. Keep one tracker for each bus. |
| `tracker.sighting(now)` | Returns `:unheard`, `:live(place)`, or `:stale(place, tick)` with the last report. |
| `route.stops` | Lists the stops in order, each with its `point`, `along` and `stop_seconds`. |
| `tracker.forecast(now, stop)` | Returns when the bus will be at the stop with that number, counting from 0. Any other number fails with `NoSuchStop`. |
| `bus.forecast(now, stop)` | Returns the same, for the bus's own display. |
| `board(trackers, now, point, radius)` | Returns the forecasts of all those buses for the stops near a point. |

The terms in the example are the defaults. The tolerance is how many meters the depot's position may be from the bus's. A bus is stale once its newest message is older than `heartbeat_seconds + grace_seconds`. A margin shows due times a little early. A `Place` has a `point`, and `along`, the meters from the route's start, which is none on a detour.

`stet run demo/main.stet` runs a day on three lines, with rush hours, a detour and a dead radio, and prints a board for the stop that they share. Before you put the package on real buses, read [Finer rules and limits](#finer-rules-and-limits).

## What's proved
These hold for every route, terms and position, if the bus and the depot have the same route, terms and clock. Each ends with the names of the functions whose claims say it. A method is with its type in core/, and any other name is a law in the file that's named above it. The finer rules explain doubts, tags and the first format.

### Positions (core/laws/positions.stet)
- If each message arrives in the tick that it's sent, and the clock only goes forward, then at every tick that the bus observes, the depot shows it as live, exactly at the bus's own guess, and within tolerance. At any other tick, a bus that's shown as live is still at its own guess. (`start`, `tick`, `agree`)
- If the clock is set back, by any amount and however often, and the bus restarts or doesn't, it may be stale instead. But whenever it's live at a tick that it observes, it's still at its own guess and within tolerance. (`restart`, `tick_on_any_clock`)
- After the first message, a correction is sent exactly when the guess is too far off. Otherwise only a heartbeat is sent, exactly when it's due, and it changes no later guess. (`Bus.observe`, `heartbeat`)
- A correction never puts a bus on a detour if any point of the timetable is within the tolerance with 2 m to spare, whatever pass it was on. The timetable has a point for each 1/16 s of the trip, so they're about a meter apart at 60 km/h, or up to twice that on a very short leg, and more on a faster one. A bus that's back from a detour keeps its plain coordinates until it needs a correction. (`Bus.observe`)
- At the end of every leg, the timetable has the bus at that leg's point for its whole stop, with `along` within 1 m of the true length so far. It's within 1/8 s of the true time, and may be 1/16 s later for each leg that's driven in less than that. The route's `meters` is within 1 m too. The true length and time are in core/truth.stet. (`Route.new`)

### Lost and late messages (core/laws/losses.stet)
- Whatever was lost before, the bus's latest message puts the two predictors in the same state, even if it's 9 hours late. (`recover`)
- A bus is stale exactly when the newest message that the depot has is overdue, is stamped later than the clock, or is in doubt. A doubt begins exactly when a good message is outdated by one that's stamped later than the clock, and ends exactly when the depot believes one with another tick. (`Tracker.sighting`, `Tracker.receive`)
- An older message never replaces a newer one, unless the depot's clock has been set back by more than `heartbeat_seconds + grace_seconds`. A refused message changes nothing. (`Tracker.receive`)
- A dead radio never looks alive. Once the heartbeat after its last message is overdue, the bus isn't shown as live, whichever of its messages arrive, however often and in whatever order. This covers messages that are up to 18 hours late. (`echo`)
- A stale bus is shown at its own guess for the tick of the depot's newest message, with that tick, and that's within tolerance of where it then was. (`fall_silent`, `Tracker.sighting`)
- While messages arrive in order, the bus and the depot give the same forecasts once the latest is in, even if it's 9 hours late. That's proved only for as long as neither side restarts and no message is in doubt. After a restart or a loss, they agree again once a new message shows the bus on its route and more than twice the tolerance from every stop. (`recover`, and `forecast_alike` in core/laws/forecasts.stet)

### Bytes (core/laws/bytes.stet)
- Every byte of a message, including its check, is as the format says, in the shortest form that fits. Any bytes that the depot accepts have the right check, and are read as the format says. core/format.stet states the format apart from the code. (`encode` and `decode`, in core/wire.stet)
- A message is refused if any one byte is changed, if any number of zeros is added at its end, or if it's for a route with another tag. (`damage`, `pad`, `mix_up`)
- A depot refuses every message in the package's first format for its route, with or without zeros added. (`missed_update`)

### Forecasts (core/laws/forecasts.stet)
- A tracker only gives a time to a bus that it shows as live and on its route, and otherwise says which of unheard, stale or on a detour it is. It refuses exactly the numbers that aren't in `route.stops`. (`Tracker.forecast`)
- Asking for a forecast changes nothing. Nor does a repeat of the newest message, or an outdated one, apart from putting the newest in doubt. (`Tracker.receive`)
- If a tracker has a bus at a stop in one tick, and a message puts it on a detour in the next, then a message that puts it back leaves its time of leaving as it was, or makes it now if that has passed. That holds for any number of messages on the detour, if each arrives in the tick that it's sent and the bus stays live. Keeping a wait after the bus has been shown past its stop is only tested. (`come_back`, `stay_away`)
- No time that a tracker gives is in the past. (`Tracker.forecast`)
- A stop is never due before one that the bus will reach sooner. With no margin, it's always due later than now, and later than the bus leaves the stop that it's at. (`due_in_order`, `Tracker.forecast`, `due_after_leaving`)
- With any margin, no stop is due before the bus leaves the one that it's at, whether a tracker or the bus says so. (`due_after_leaving`, `due_after_leaving_on_bus`)
- On a route that isn't a loop, a stop is passed exactly when it's behind the bus. On a loop, none ever is. (`passed_if_behind`)
- The stop that a bus is taken to be at is the nearest within the tolerance, and the lowest number in a tie. Measuring that distance, and then answering `:at_stop`, are only tested. (`Route.stop_at`)
- A board has a row for each bus and stop within its radius, unless it's passed or unheard, and for no others. Each has its tracker's own forecast. (`board`, in core/boards.stet)

### Margins (core/laws/margins.stet)
- Given the same positions, a bus sends the same messages with a margin as with none. (`twins_start`, `twins_send`)
- Given the same bytes, a tracker shows the same sightings and forecasts with a margin as with none, except that each due time is earlier by the margin, but no earlier than now, or than the bus leaves the stop that it's at. So a margin never makes a time later. (`twins_receive`, `twins_show`, `twins_forecast`)

### Crashes and memory
`Route.new`, `observe`, `guess`, `receive`, `sighting`, `forecast` and `board` never panic, whatever bytes arrive. `observe`, `receive`, `sighting` and `forecast` never allocate, and the last three always finish. Each of them has its own claims for this.

### Where the proofs stop
- A message that's over 18 hours late, or has damage to several bytes that passes the check, is believed. It can replace newer news, or make a dead radio look alive for up to `heartbeat_seconds + grace_seconds`.
- They take the timetable's points as the route, and say nothing of which pass a bus is shown on.
- The rules for forecasts go by where the bus is shown, and none says that it will come at the time that's given. A bus that's still waiting at a stop can be shown as having passed it, or as not there yet.

## What's only tested
These have tests, and no proof:
- The timetable moves evenly between the ends of a leg, and `Route.new` refuses a route that has no legs or is too long.
- The rule for passes is compared with a plain model of it. That's done on generated drives with waits, drift, gaps, sidesteps, dead ends and routes that come back through their start, and on whole days with 3 m of GPS noise. Its finer points in NOTES.md have examples.
- The 2 m for a detour also holds from the legs' own straight lines, on tangled routes at up to 60 km/h.
- The bus picks the right leg and pace. A poor choice would cost bytes or give a wrong `along`, but the point would still be within tolerance.
- A route lists the right stops, and each forecast has the right tick, including when a wait starts. They're compared with a plain model that goes through every tick, on crowded routes and over a bad radio, with and without a margin.
- A board's rows are in order, and none is repeated.
- A bus goes on with its wait after a doubt.
- Forecasts are quick, which test/quick_forecasts.stet checks.
- A route's tag is the hash that the format says.
- No more than about 1 in 256 messages that are garbled at random is accepted.
- Whole journeys are tracked over a radio that loses, delays, repeats and reorders messages.
- Several of the limits below have examples, in tests/limits.tests.
- The example above prints what it says, which test/readme.sh checks.

## Finer rules and limits

### The radio
The radio only has to go one way. It has to say which bus sent each message, and to drop messages that are over 18 hours old. It also has to deliver each message at its exact size, since one that's padded with zeros is refused. Messages aren't signed or encrypted.

After a loss, the depot can be wrong until the next message gets through or the bus is shown as stale. Each message carries the predictor's whole state, so any one repairs a loss, and it's safe to send one again.

A message's last byte is a check that starts from `route.tag`, a hash of the route. Two routes share a tag once in 256 times, so see that yours differ if you rely on it to catch a mix-up. The format is at the top of core/wire.stet. It has changed once, so update the buses with the depot, which refuses a message in the first format as `:bad_check`.

### Clocks
- `grace_seconds` has to cover the gap between a bus's positions, as well as the radio's delay, since a heartbeat is only sent with a position. On the default terms, a parked bus with a position every 25 s is stale for 4 s before each heartbeat.
- The depot's clock mustn't be behind the buses'. A message that's stamped later than the depot's clock is refused as `:ahead_of_clock`, and can be offered again at a later tick.
- A refused message should only be offered again for a short time, since one that's 9 to 18 hours late gets the same refusal. Once that one is over 18 hours late, it's believed, and a dead radio looks alive.
- `observe` fails with `OutOfOrder` unless its tick is later than the one before. So after one tick from the future, as from a bad GPS date, it fails until the clock gets there or the bus restarts, with `Bus.new`. Don't let your program exit on that.

If the clock is set back to before a bus's newest message, the bus is stale until the clock catches up. The bus either waits for that too, or restarts. The depot can't tell a restarted bus's message from a late one. So if a good message is outdated by one that's stamped later than the clock, the newest is in doubt, and the bus stays stale until a message arrives that's newer than both. The limits are:
- One late copy is enough for that, so a working bus can stay stale for up to a heartbeat after the clock has caught up. Its own display still gives times.
- If the clock is more than `heartbeat_seconds + grace_seconds` behind the newest message, the next one is believed, even if it's a late one.
- If all of a restarted bus's messages are lost or held up until the clock has caught up, its old guess is shown as live, as after any loss.

### Routes
Legs can be as short as a map has them. A route's true length is the sum of its legs' straight lines, and its true time is the sum of each one's length over its speed, and the stop times. At the end of every leg, `along` is within 1 m of the true length so far, as is the route's `meters`, and the timetable is within 1/8 s of the true time. The limit is that a leg takes at least 1/16 s. So each one that's driven in less, such as a repeated point or a meter at 60 km/h, can make the rest of the timetable up to 1/16 s later.

### Forecasts
A stop is the end of a leg that has a stop time, or the end of a route that isn't a loop. A place that's served twice is two stops.

| Forecast | When |
|-|-|
| `:unheard`, `:stale`, `:on_detour` | The bus isn't live and on its route, so it's given no time. |
| `:at_stop(leaving)` | This stop's `along` is the nearest to the one shown, and is within the tolerance. On a loop that's measured the shorter way around, and a tie goes to the lower number. |
| `:due(tick)` | The stop is ahead. On a loop, one that's behind is due next time around. |
| `:passed` | The stop is behind, on a route that isn't a loop. |

- Between stops, a stop is due after the timetable's time from where the bus is shown, with full waits on the way, rounded up to a second. The present pace doesn't count.
- A bus reaches a stop at the first tick that it's at it, whether or not anyone asked then. Each message counts from the tick when it was sent, and repeated, outdated and refused ones change no wait.
- It's leaving once the stop time has passed since then, or now if that's later. Other stops are due by the timetable from that leaving, so drift doesn't move them.
- If a message puts the bus back at the stop that it was last at, its wait doesn't start again. That holds even with messages in between, if each showed it on a detour, or past that stop by no more than twice the tolerance, going by `along` and forward round a loop. Any other message, or having been stale, ends that.
- A bus that's at a stop when it's first heard, or when it's heard again after being stale, may have waited already. It's leaving now.

The limits are:
- A bus that queues just short of a stop may never be shown at it, so later times can be too late by the whole stop time.
- A late bus that skips its layover leaves before its time.
- A loop that lists its terminus twice only waits for the first of the two stop times.
- A bus that drives its route backward is still due.
- A detour that crosses the route can give false times.
- A guess that drives on shows a waiting bus as gone until it's corrected.
- Stops that are close together can be mixed up, which restarts a wait.
- One bad position still restarts a wait if it shows the bus on its route and short of the stop by more than the tolerance, or past it by more than twice that. On a street that's driven both ways, one that looks like a turn can put the bus at the stop of the other pass, with a new wait. So can a detour that comes back across the return lane.
- A detour of any length keeps a wait. So a bus that rejoins its route at the stop that it left, even a whole trip later, is given no new one.
- A whole lap with no message doesn't start a wait again. On a loop with one stop, a bus can get round ahead of its guess, and if a message puts it at that stop before any has shown it elsewhere on the loop, it's taken to have been there all along.
- After a loss, the two sides' forecasts can differ until a message shows the bus on its route and more than twice the tolerance from every stop. A message that's overtaken by a newer one counts as lost.
- A restart of either side counts as a loss for forecasts, since it can't know how long the bus has waited. So a bus that restarts at a stop says that it's leaving now, while the depot keeps the rest of its wait.

### Margins
A rider who gets to the stop at the due time often finds that the bus has gone. To show due times a little early, set `margin_seconds` in the terms, to anything from 0 to 65,535. With a margin of 30, the example's stops are due at 140 and 220, and not at 170 and 250.
- The margin is taken off once, after rounding, however many stops are on the way. That goes for a tracker, the bus's own display and a board.
- A time is never in the past, so between stops, one that's no more than the margin away is due now.
- The tick of leaving has no margin, and no stop is due before it. So a stop that's close ahead is due at the tick of leaving, and its riders get less than the whole margin.
- It changes nothing else, such as a message, a position, when a bus reaches a stop or how long it waits.

### Boards
A board has a `Row` for each bus and each stop of its route that's within the radius, or exactly at it. A row has `bus`, which is the tracker's place in the list, `stop` and `forecast`. Buses that are at the stop come first, and then those that are due, each by the tick that's shown, which has that tracker's own margin. Stale buses and those on a detour come last, together. Ties go by `bus`, and then by `stop`. Passed and unheard rows are left out.

### Where a route passes a place more than once
On a street that's driven both ways, a position fits two passes, each with its own `along`. The rule is:
- A first position that's within the tolerance of the route's start belongs to the pass that begins there. That goes for a bus that has restarted too. On a loop, the end counts as the start, so `along` may be near either.
- A correction keeps the bus on the pass that it was driving, while that pass is within the tolerance and the bus hasn't gone back along it by more than the tolerance from the farthest point that it reached. That holds even if another pass is nearer.
- Once it has gone back farther than that, however slowly, the next correction puts it on a pass that goes its way, if one is within the tolerance.
- After a gap in its positions, a pass that it could have driven on to, at 30 m for each tick that it missed, wins over one where it would have gone back by more than the tolerance. If there are several, it takes the first that it would have come to.

Its limits are:
- A bus that restarts as it comes through its route's start on a later pass is put on the first, and the stops that it has served are due again.
- For any other first position, and within the tolerance of where the route turns around, either pass may be chosen. The rule then keeps that choice, so a wrong one lasts until the bus has moved by more than the tolerance and needs a correction. If both passes go the same way, it lasts until they part. A bay or a roundabout counts as a place where the route turns around, if two of its legs point more than 120° apart.
- The bus only knows its GPS positions. Two that are more than the tolerance apart along the route look like driving, and a turnaround that's made during a gap in them may only be noticed afterward.
- A bus that really goes back during a gap, or drifts back by more than the tolerance, is put on a later pass if it had time to get to one. One that goes all the way round a block unseen, and is then ahead of where it was or no more than the tolerance behind, keeps the earlier pass.
- A gap only counts for the first position after it, so it's forgotten if that's off the route. Nor does it help a bus that's being followed backward along its pass, as one can be after a bad position, until it has driven on by more than the tolerance.
- A bus that's corrected where only another pass is within the tolerance, as when it turns off across the return lane, takes up that pass. That also happens as a bus comes back from a detour across the return lane, and it can then be shown going the wrong way for as long as it waits there.
- A message can only name a point of the timetable, and at the very edge of the tolerance the bus's own pass may have none that's near enough. It's then shown on another pass, if one is within the tolerance with a meter to spare, and otherwise at plain coordinates. Either way it remembers its own pass for the next correction. That includes a first position at the very edge of the tolerance from the start, since the timetable's first point is 1/16 s into the trip.
- No message is sent just to change the pass. So between corrections, the guess can round a turn ahead of the bus, for as long as its point is within tolerance.

### Speed
`stet build bench/main.stet -o tmp/bench && tmp/bench` times the package. A tick takes 40 to 60 ns on the bus and about 10 ns at the depot, and a correction on a route of a million legs about 2 µs. A tick can take longer where many legs are within the tolerance of the bus, such as 2 µs if each is a meter long. So can a correction at the very edge of the tolerance, which may try a whole leg's points, at about 5 µs for each 30 s of driving.

A forecast takes about 40 ns on a route of 10,000 stops, and about 3 µs there after the longest silence that the terms allow. A board looks at every stop of every route. A message takes longer, on both sides, if it puts the bus near a stop or on a detour, and the old guess has just jumped over many in a row between its ticks. That needs a tolerance of less than a tick's driving and stops of 1 s, and costs about 1 µs for each.
