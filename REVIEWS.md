# Reviews

## 2027-01-08, at 0184fb1
One small bug. Unless it says otherwise, a case has the default terms, a position at every tick and messages that arrive at once. Route A is README.md's. Route B is the ticket's loop, and a bus that's on time there waits at (500, 0) from tick 50 to 70, and at (1000, 0) from 120 to 240.

### What I tried
All through a built caller of the public calls.
- 28,000 drives whose true `along` was known, on street grids, dead ends, turning circles, bays and hairpins, with legs down to a meter or two and up to 4 m of noise. At a position a second, 7 of 18,000 had a correction that was over 130 m wrong along the route, for 75 s at most. The two sides' forecasts were equal at every tick of the drives.
- Restarts of each side, a loss, GPS spikes, queues, driving backward, a clock that's behind, damaged and cut messages, and messages at the edges of 70 s, 9 hours and 18 hours late.
- A board of 36,296 rows with many ties and mixed margins, which was in order, had no repeats and took 12 ms. A 16-hour day on 2^20 legs took under 2 s, at tolerances of 0, 30 and 500.

### Bug: after a bus restarts at a stop, it and the depot give different forecasts
- **Input.** A route goes to (1000, 0) at 36 km/h with a stop of 120 s, and then to (2000, 0). A bus observes (10 × min(t, 100), 0) up to tick 149. It then restarts, as when its engine is turned off and on: a `Bus.new` with the same route and terms observes (1000, 0) at tick 150. The tracker is the same throughout, and gets every message.
- **The right answer.** Both sides give the same forecasts, by rule 13 in NOTES.md. NOTES.md allows for restarts, and README.md's limits only excuse a difference after a loss.
- **What it did.** At tick 150 the tracker says `:at_stop(217)` and `:due(317)`, and the bus says `:at_stop(150)` and `:due(250)`. A heartbeat doesn't mend it. On route B, with a restart at tick 150, they differ until the wait is over at 237.

### For the owner to decide
The program follows its rules in each of these, but a user could be hurt. The first four give times that are too late by a whole wait, so riders would miss the bus, even with a margin of 30.
1. **A bus that queues just short of a stop is never seen to wait there.** This limit isn't written down. On route B, it halts at (965, 0), pulls up to (990, 0) at tick 140 and leaves at 260. It's shown at 965 throughout, and is "due in 4 s" for two minutes. At tick 259 the next stop is due at 433, and the bus is there at 309.
2. **One bad GPS position starts a wait again.** On route B, (1000, 35) at tick 230 moves the leaving from 237 to 351, and the next stop from 287 to 401.
3. **So does a heartbeat at the wrong moment.** With a stop of 137 s at (1000, 0), a bus that observes (min(10t, 1005), 0) has passed it at tick 240, which is a heartbeat. At 241 it's leaving at 378, and not now.
4. **So does a stop that's close ahead.** With a stop of 120 s at (1000, 0) and another at (1040, 0), a bus that's still at the first at tick 223 is leaving at 343, and not now.
5. **A loop that lists its terminus twice loses its layover.** Give it a first leg of no length with a stop of 1 s, then (1000, 0) with 20 s, and (0, 0) with 180 s. A bus that's back at tick 221 is leaving at 221, and not 401.
6. **A waiting bus can be shown going the other way.** On route B, one position of (535, 0) at tick 55 puts it at stop 2 until it leaves, and moves stop 1 from 117 to 306. A restart at stop 2 puts it at stop 0 in the same way.
7. **A bus that drives its route backward is still due.** On route A, one that turns at (900, 0) is due at stop 0 in 48 s at tick 130, as it drives away.
8. **A bus can wait at a stop and be shown on a detour.** On route A, one that's seen at (1000, -35) and then waits at (1000, -8) is given no time until it moves on.
9. **Positions that are far apart make a working bus stale.** With one every 25 s, a parked bus is stale at ticks 96 to 99 and 171 to 174. Only a comment in core/terms.stet says that `grace_seconds` has to cover that gap. Passes suffer too: on street grids, 6% of drives were on the wrong one at some time with a position every 5 s, and 20% with one every 10 s.
10. **A depot whose clock is 1 s behind refuses every prompt message,** as `:ahead_of_clock`. README.md's example only logs that, so the bus would never be heard.
11. **Some wrong messages are believed.** With two bytes damaged, 100 of 25,600 were. One that's 65,536 s late shows a dead radio as live. Route A has the same tag if its first leg is at 64 km/h, and that depot gives a bus on the old timetable `:due(117)` for `:due(160)`.
