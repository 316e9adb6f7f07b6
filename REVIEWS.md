# Reviews

## 2027-01-08, at 0184fb1
One small bug. Unless it says otherwise, a case has the default terms, a position at every tick and messages that arrive at once. Route A is README.md's. Route B is the ticket's loop, and a bus that's on time there waits at (500, 0) from tick 50 to 70, and at (1000, 0) from 120 to 240.

### What I tried
All through a built caller of the public calls.
- 28,000 drives whose true `along` was known, on street grids, dead ends, turning circles, bays and hairpins, with legs down to a meter or two and up to 4 m of noise. At a position a second, 7 of 18,000 had a correction that was over 130 m wrong along the route, for 75 s at most. The two sides' forecasts were equal at every tick of the drives.
- Restarts of each side, a loss, GPS spikes, queues, driving backward, a clock that's behind, damaged and cut messages, and messages at the edges of 70 s, 9 hours and 18 hours late.
- A board of 36,296 rows with many ties and mixed margins, which was in order, had no repeats and took 12 ms. A 16-hour day on 2^20 legs took under 2 s, at tolerances of 0, 30 and 500.

### Bug: after a bus restarts at a stop, it and the depot give different forecasts
- **Input.** A route goes to (1000, 0) at 36 km/h with a stop of 120 s, and then to (2000, 0). A bus observes (10 × min(t, 100), 0) up to tick 149. It then restarts, as when its engine is turned off and on: a `Bus.new` with the same route and terms observes (1000, 0) at tick 150. The tracker is the same throughout, and gets every message.
- **The right answer.** Both sides give the same forecasts, by rule 13 in NOTES.md. NOTES.md allows for restarts, and README.md's limits only excuse a difference after a loss.
- **What it did.** At tick 150 the tracker says `:at_stop(217)` and `:due(317)`, and the bus says `:at_stop(150)` and `:due(250)`. A heartbeat doesn't mend it. On route B, with a restart at tick 150, they differ until the wait is over at 237.

### For the owner to decide
The program follows its rules in each of these, but a user could be hurt. The first four give times that are too late by a whole wait, so riders would miss the bus, even with a margin of 30.
1. **A bus that queues just short of a stop is never seen to wait there.** This limit isn't written down. On route B, it halts at (965, 0), pulls up to (990, 0) at tick 140 and leaves at 260. It's shown at 965 throughout, and is "due in 4 s" for two minutes. At tick 259 the next stop is due at 433, and the bus is there at 309.
2. **One bad GPS position starts a wait again.** On route B, (1000, 35) at tick 230 moves the leaving from 237 to 351, and the next stop from 287 to 401.
3. **So does a heartbeat at the wrong moment.** With a stop of 137 s at (1000, 0), a bus that observes (min(10t, 1005), 0) has passed it at tick 240, which is a heartbeat. At 241 it's leaving at 378, and not now.
4. **So does a stop that's close ahead.** With a stop of 120 s at (1000, 0) and another at (1040, 0), a bus that's still at the first at tick 223 is leaving at 343, and not now.
5. **A loop that lists its terminus twice loses its layover.** Give it a first leg of no length with a stop of 1 s, then (1000, 0) with 20 s, and (0, 0) with 180 s. A bus that's back at tick 221 is leaving at 221, and not 401.
6. **A waiting bus can be shown going the other way.** On route B, one position of (535, 0) at tick 55 puts it at stop 2 until it leaves, and moves stop 1 from 117 to 306. A restart at stop 2 puts it at stop 0 in the same way.
7. **A bus that drives its route backward is still due.** On route A, one that turns at (900, 0) is due at stop 0 in 48 s at tick 130, as it drives away.
8. **A bus can wait at a stop and be shown on a detour.** On route A, one that's seen at (1000, -35) and then waits at (1000, -8) is given no time until it moves on.
9. **Positions that are far apart make a working bus stale.** With one every 25 s, a parked bus is stale at ticks 96 to 99 and 171 to 174. Only a comment in core/terms.stet says that `grace_seconds` has to cover that gap. Passes suffer too: on street grids, 6% of drives were on the wrong one at some time with a position every 5 s, and 20% with one every 10 s.
10. **A depot whose clock is 1 s behind refuses every prompt message,** as `:ahead_of_clock`. README.md's example only logs that, so the bus would never be heard.
11. **Some wrong messages are believed.** With two bytes damaged, 100 of 25,600 were. One that's 65,536 s late shows a dead radio as live. Route A has the same tag if its first leg is at 64 km/h, and that depot gives a bus on the old timetable `:due(117)` for `:due(160)`.

## 2027-01-08, at c73fbb8
Two small bugs, and the last review's is still there. The defaults, and routes A and B, are as above. Every route starts at (0, 0).

### What I tried
All through a separate project that took the package by `stet add`. README.md's example prints what it says there, and the demo's costs are as it says.
- 3,000 journeys with detours and repeated points, with tolerances from 0 to 2^27, heartbeats from 1 s to 2^32 - 1, and margins up to 65,535. Each was run again with x and y swapped, and moved to UTM or the map's edge with ticks up to 2^48. No answer changed, and the two sides always agreed.
- 39,000 drives whose true `along` was known, on grids, winding roads, switchbacks and rounded hairpins, at tolerances from 10 to 200. Once a bus had been found on its pass, only one road gave corrections that were over 5 tolerances and 20 m wrong. It curls round at its end, and the tolerance was 200.
- 2,000 drives on routes made from a raw GPS trace, with its jitter at stops. None was on the wrong pass away from the ends.
- 9,600 waits at stops on straights, corners and turnarounds. They gave nothing new, but items 3 and 4 above started the wait again in about 5% of those at a stop just before a turnaround, where the turn was within the tolerance.
- One long gap in positions, detours that cross or rejoin the route, clocks that jump, retries and added bytes.

### Bug: after the clock is set back a little, a bus is shown as live in the wrong place
- **Input.** A route goes to (5000, 0) at 36 km/h. A bus observes (10t, 0) up to tick 120. The shared clock is then set back to 100. Since `observe` would refuse those ticks, the bus restarts with `Bus.new`, and observes (1200, 0) at every tick from 100. The tracker is the same throughout, and gets every message in the tick that it's sent.
- **The right answer.** Within 30 m of (1200, 0), by rule 1 in NOTES.md, or else stale. NOTES.md allows for a restart on a clock that's set back, and only says that the bus is stale until the clock catches up. README.md only excuses a wrong position after a loss.
- **What it did.** It's stale up to tick 119, and then live and driving away. It's too far off from tick 123, and at 163 it's `:live` at (1631, 0), which is 431 m wrong, with `:due(500)` where the bus says `:due(543)`. The heartbeat at 164 mends it.

### Bug: a bus that drives round a block with no GPS is moved back to an earlier pass
- **Input.** A route, all at 36 km/h, goes to (1000, 0), (1000, 100) with a stop of 20 s, (800, 100), (800, 0) and (2000, 0). A bus keeps exactly to the timetable, but has no position after (1000, 50) at tick 105 until (800, 0) at tick 160. It drives on to (900, 0) at 170, and waits there at a red light until 210.
- **The right answer.** At tick 173, `along` is 1500, stop 0 is passed and stop 1 is due at 283, as they are with no gap. NOTES.md says that after a gap a bus keeps its pass if it could have driven on that far, and this is 350 m in 54 missed ticks. README.md's limits on gaps could be stretched to cover it, but the route has no turnaround, and the shared guess was right until then.
- **What it did.** At tick 172 `along` is 1521, and the correction at 173 makes it 900. The stop that the bus has already served is `:due(193)`, and stop 1 is `:due(363)`, which is 80 s too late. If the bus drives on at 10 m/s, that lasts until tick 224.

### For the owner to decide
The program follows its rules in each of these, but a user could be hurt.
1. **A bus at the very start of its route can be taken to have passed its first stops.** README.md lets a first position go to either pass, and here the start itself loses to a later one. A route, at 36 km/h, goes to (1000, 0) with a stop of 20 s, (1000, 400), (0, 400) with 20 s, (0, 0), (1000, 0) and (2000, 0). A bus that observes (10t, 0) starts at `along` 2800. Stops 0 and 1 are `:passed`, and so off their boards, even as it pulls up at stop 0 at tick 100.
2. **A detour that crosses the route gives false times.** A route, at 36 km/h, goes to (1000, 0), (2000, 0), (2000, 300) and (0, 300), with a stop of 20 s at each. A bus turns north at (500, 0) and waits to cross at (500, 280). For that whole wait it has passed stops 0 to 2, which it has yet to serve, and is due at the last in 50 s.
3. **One tick from the future silences a bus.** After one `observe` that's a week ahead, as from a bad GPS date, every right tick fails with `OutOfOrder`, for a week or until the bus restarts. README.md doesn't mention that failure, and its example would exit on it.
4. **Offering a refused message again can revive a dead radio.** NOTES.md says that an `:ahead_of_clock` message can be offered later, but one that's 9 to 18 hours late gets the same refusal. On route A, a message from tick 1000 is refused at 40,000 and at 66,535, and at 66,536 it shows the bus as live.
5. **Some of the 1 in 256 wrong messages are ones that a radio could make again and again.** On route A, 99 of 200 corrections were believed with the byte 0x0C added, each as a detour, such as one at (-3652, -7680). No other added byte was. On a route whose tag is 226, such as route A with its corner and end at x = 1006 and its first leg at 51 km/h, six zero bytes are a correction to the start, for the last tick that's a multiple of 65,536.
6. **A late bus that skips its layover is gone before its time.** On route B, one that gets to (1000, 0) at tick 240 and turns straight round is "leaving at 357" as it goes. Stop 2 is due at 407, and the bus is there at 290.
