# Notes

## Open questions about the spec
- **What does "when messages arrive" cover?** It's read as "the depot has the bus's latest message". The radio is taken to be one-way, so after a loss the depot can be wrong, and not know it, until the next message gets through or the bus is shown as stale.
- **Who says which bus a message is from?** The radio does, as a SIM or a device address would. No bytes are spent on a bus's number, and none on keeping out a forger.
- **What is a position?** Whole meters on a flat map grid, such as UTM. Turning latitude and longitude into those is left to the caller.

## Rules that must always hold
1. While messages arrive, the depot shows my bus within the tolerance of where it is, at every tick, on its route or off it.
2. While messages arrive, the bus and the depot make exactly the same guess. After a loss, any one new message restores that.
3. I don't pay for anything but heartbeats while the guess is good enough, and for those only when they're due.
4. A bus whose heartbeat is overdue is shown as stale, and a bus whose messages arrive never is.
5. A late, repeated or damaged message never replaces newer news, makes a dead radio look alive, or crashes the depot.
