# Notes

## Open questions about the spec
- **What does "when messages arrive" cover?** It's read as "the depot has the bus's latest message". The radio is taken to be one-way, so after a loss the depot can be wrong, and not know it, until the next message gets through or the bus is shown as stale.
- **Who says which bus a message is from?** The radio does, as a SIM or a device address would. No bytes are spent on a bus's number, and none on keeping out a forger.
- **What is a position?** Whole meters on a flat map grid, such as UTM. Turning latitude and longitude into those is left to the caller.

## Rules that must always hold
1. While messages arrive, the depot shows my bus within the tolerance of where it is, at every tick, on its route or off it.
2. While messages arrive, the bus and the depot make exactly the same guess. After a loss, any one new message restores that.
3. I don't pay for anything but heartbeats while the guess is good enough, and for those only when they're due.
4. A bus whose heartbeat is overdue is shown as stale, and a bus whose messages arrive never is.
5. A late, repeated or damaged message never replaces newer news, makes a dead radio look alive, or crashes the depot.

## Other rules
- A distance that's exactly the tolerance is within it.
- A heartbeat is due `heartbeat_seconds` after the last message of either kind.
- A bus is on a detour if, when it needs a correction, no point of its route is within the tolerance. Points are rounded to meters, so the last meter or two can go either way. It's shown on its route again at the first correction that finds one.
- On a detour, the guess stays at the last coordinates. One that's over 16 km from the route's start takes 10 bytes.
- On a route that isn't a loop, the guess waits at the end.
- A correction also sets a pace, from standing still to 1¾ of the usual speed, so a red light or a slow street doesn't cost a message every few seconds.
- A bus with no GPS position sends nothing, and so goes stale. A bus that restarts begins with a correction.
- `observe` refuses a tick that isn't later than the one before.
- A message that's stamped later than the depot's clock is refused, and can be offered again at a later tick. So the depot's clock mustn't run behind the buses'.
- A stamp has 16 bits. A message that's 9 to 18 hours late is refused, but one that's later still can be taken for a newer one, despite rule 5. The radio has to drop those.
- If the depot's clock is set back to before a bus's newest message, the bus is stale until the clock catches up or another message arrives.
