# Notes

## Open questions about the spec
There are none.

## Rules that must always hold
1. While messages arrive, the depot shows my bus within the tolerance of where it is, at every tick, on its route or off it. If the clock is set back, it may show the bus as stale instead, but never as live somewhere else, even if the bus restarts.
2. While messages arrive, the bus and the depot make exactly the same guess. They give the same forecasts too, however often or seldom either is asked, unless a clock that was set back has the depot showing the bus as stale. After a loss, any one new message restores the guess. After a loss or a restart of either side, the forecasts agree again once a message shows the bus on its route and more than twice the tolerance from every stop.
3. I don't pay for anything but heartbeats while the guess is good enough, and for those only when they're due.
4. A bus whose heartbeat is overdue is shown as stale, and a bus whose messages arrive never is, unless the clock has been set back.
5. A late, repeated or damaged message never replaces newer news or makes a dead radio look alive, apart from the limits in README.md, and it never crashes the depot.
6. A depot never believes a message with zeros added, or one in the first format for its route. So a bus that missed the update of the format is never shown in the wrong place.
7. GPS drift within the tolerance never moves a waiting bus to another pass of its route, apart from the limits in README.md. But a bus that really turns back is followed, however slowly it goes.
8. A correction puts a bus on a detour only if no point of its route is within the tolerance, apart from rounding. At the edge of the tolerance, this wins over keeping a waiting bus on its pass.
9. The timetable and `along` don't drift from the truth, however many legs a route has, apart from the limit for very quick legs in README.md.
10. Only a bus that's live and on its route is ever given a time.
11. With any margin, no forecast's time is in the past, and no stop is due before one that the bus will reach sooner, or before the bus leaves the one that it's at.
12. A margin changes no message and no position, and never makes a time later.
13. A live bus that leaves a stop for a detour, and comes straight back, never starts its wait again.
14. A forecast stays quick on the largest route and after the longest silence.

## Other rules
- A distance that's exactly the tolerance is within it.
- A heartbeat is due `heartbeat_seconds` after the last message of either kind.
- Points are rounded to meters, so whether a bus is on a detour can go either way in the last meter or two of the tolerance. On a very fast leg, add the distance that takes 1/16 s.
- Only a bus's very first position is put on the pass that begins at the start. One that's first seen on a detour, and then joins its route there, may take any pass.
- A pass goes a turned bus's way if it points more than 120° from the one that the bus was on. If there are several, the bus takes the nearest by the route. If there's none, it's followed backward along its own until one comes within the tolerance.
- One position is enough for a turn. So a waiting bus whose GPS reads 20 m ahead and then 20 m behind has turned.
- A turn counts from when it happens. A bus that turns twice between two corrections is going its first way again.
- Drift across the inside of a corner looks longer along the route than it is. So while a bus is within the tolerance of its farthest position in a straight line, twice the two positions' distances from the route are taken off how far it has gone back.
- A bus that gets within half the tolerance of a turnaround, and then comes back by more than half the tolerance, has gone round it. Where a short leg joins two lanes, the turnaround is its middle.
- After a gap in its positions, a bus keeps its pass if it could have driven on that far, at 30 m for each tick that it missed. Driving on is measured from its farthest point, and forward round a loop. Drift across the inside of a corner isn't going back after a gap either.
- A bus that's being followed backward doesn't drive on backward to an earlier pass during a gap. One bad position is enough to turn a waiting bus, and it would then be moved back to stops that it has served.
- After a detour, a bus takes up the pass that it left, unless it rejoins somewhere else and is clearly moving the other way. Rejoining more than the tolerance behind where it left is a turn. After a shortcut, where the route is over twice as long as the straight line, its direction alone decides. But if it rejoins straight after a gap, its direction never takes it back from a pass that it could have driven on to.
- On a detour, the guess stays at the last coordinates. One that's over 16 km from the route's start takes 10 bytes.
- On a route that isn't a loop, the guess waits at the end.
- A repeated point is a leg of no length. It takes 1/16 s, and any stop time that it has.
- A correction also sets a pace, from standing still to 1¾ of the usual speed, so a red light or a slow street doesn't cost a message every few seconds.
- A bus with no GPS position sends nothing, and so goes stale. A bus that restarts begins with a correction.
- The check of a message in the first format is right for 1 of the 255 other tags. So a bus that missed the update and also has the wrong route can be believed, about as often as two routes share a tag.
- A message replaces the old guess in the tick that it's sent, so the old guess reaches no stop in that tick.
- The stop that a bus was last at may be one that only its guess reached. A stop that the guess passes between two ticks doesn't count, and nor does leaving a stop and getting round to it again between two ticks.
- A heartbeat counts as a message in between, like a correction. One that shows the bus at another stop makes that the stop that it was last at, however near the two are.
- For a wait, whether a bus has been stale goes by when its messages were sent. One whose next message is sent in the very tick that it goes stale has been. So has one whose older message is believed after the clock is set back. One that only looked stale while a message was on its way hasn't been.
- A bus that's only stale because its newest message is in doubt keeps its wait. Otherwise one stray copy would leave the depot saying "leaving now" while the bus showed the rest of its layover.
- If two different messages have the same tick, as when a bus restarts, the second to arrive counts as the next message. It isn't newer, so it doesn't end a doubt.
- Of several stops with the same `along`, a bus is only ever at the first. On a loop, the start and the end have the same `along` for this.
- A bus at the end of a route that isn't a loop stays at that stop for as long as it's live.
