# Notes

## Open questions about the spec
None.

## Rules that must always hold
1. A vehicle without a battery is never sent along a dead or unwired span.
2. Battery range, in whole meters, never drops below zero on a proposed diversion.
3. Poles go back up only at places marked for it.
4. No bus is sent onto a closed span, against a span's direction, or through a turn that the
   engineers haven't recorded. That goes for every disruption in force, and not just the latest.
   Closing a street closes all of its spans but those in that same disruption's `except_spans`.
5. A dispatcher is told of every stop that a diversion misses.
6. A dispatcher is told of every vehicle that can't get back to its depot.
7. Only engineers change the record of the wires.
8. A request whose token is ended before its body has arrived does nothing.
9. No amount of disruptions that a dispatcher can save leaves the desk unable to read them.
10. When the desk says that an account was removed or its token replaced, its old token no longer
    works.
11. No proposed trip leaves a bus with too little battery to get back on a live wire or to a depot.
12. A way out keeps every rule that a trip keeps on closures, turns, poles and range.
13. A bus can drive a short turn round after round, as often as the desk says, without breaking a
    rule of closures, turns, poles or range.
14. Every call at a stop is either served by one of a type's short turns or listed as missed.
15. A disruption that's refused changes nothing.
16. Disruptions that an older build saved are still there after an upgrade.
17. Saving a span never reopens it or gives it power while a disruption has it closed or dead, even
    if the two are saved at the same moment.
18. A dispatcher is told of every route that the disruptions leave without the way out that it had.
19. A request with a field or a query parameter that the desk doesn't take changes nothing.

## Other rules that a user would notice
- A battery never recharges. A bus begins its route with its type's whole range, and that has to
  last for the trip and its way out.
- The best trip has the least sum of its meters off the route and a price for each missed stop. That
  price is 1,000 m unless the dispatcher gives another.
- The best trip is chosen among those that have a way out, so a longer detour that saves battery may
  win. Of two that are equally good, the one that leaves more battery is chosen.
- A trip that ends under a live wire ends with its poles up. So there's no way if no marked place
  can be reached before the terminus.
- A trip is never cut short. If a bus can't drive its route's first or last span, there's no way, and
  the dispatcher can ask for short turns.
- A short turn begins with its poles up on a span that has a stop, and ends on a later one that has
  a stop. Its way back leads to where the bus can take the first span with its poles up again. One
  battery has to last for `min_rounds` rounds.
- The best short turn serves the most stops, however long its detours are. Ties go to the least
  battery, then the shortest round, then the fewest meters of detour before the way back.
- Each type gets the best short turn, the best wholly before it and the best wholly after it.
- A short turn's stops are counted by calls, so a stop that it serves twice counts twice. Its way
  back serves none, even those that it passes.
- One round's last span never counts as the next round's first, even on a ring that's recorded with
  its first span at both ends.
- If the best short turn has `is_best` false, the other two are looked for before and after the one
  that's shown. Each one's `is_best` is about its own search.
- A preview of short turns on an unknown route gets 404, even if it also names an unknown span.
- A short turn is offered even if no depot can be reached from it.
- A way out may use all of the battery. It stops at the first span that's driven with the poles up,
  or at the first depot, and nothing is checked beyond there.
- Any depot will do for a way out, even one with no vehicles. A vehicle is still cut off unless it
  can get to its own.
- A bus drives each span with its poles up all the way or down all the way. To lower them for less,
  split the span.
- A bus with its poles down uses its battery even under a live wire.
- An unwired turn takes lowered poles, on the span before it or the one after. So only a battery bus
  can take one. The span before may be the route's first, or the one that a vehicle is on.
- Closing a street doesn't close the streets that cross it.
- If several disruptions close a street, a span of it is open only if each of them has it in
  `except_spans`. A preview's body is one more disruption, so it never opens what a saved one closes.
- A span in `except_spans` that an engineer moves to another street stays in the list. It's still
  left open if that disruption closes its new street too. If not, the entry does nothing, and saving
  the same body again gets 409.
- A closed span may be moved to any street where some disruption still closes it, and a dead one to
  any dead section, even another disruption's. A span that's both has to stay both.
- `If-None-Match` and `If-Match` are only read in saving or removing a disruption. A name that's in
  use gets its 412 before the body's names are looked at.
- A route that's reported is reported for every vehicle type, including those that couldn't drive it
  on an ordinary day, and those that have battery to spare for a longer way out.
- A route that has no way out even with no disruptions isn't reported for that. A way out that needs
  over 1,000 km of battery counts as none, since no type can have that range.
- Stops are served in the route's order. One that a detour passes out of order counts as missed.
- Missed stops are listed in the route's order. A stop that a route serves more than once is listed
  for each call that's missed, even if another is made.
- A vehicle has to be able to drive the whole of the span that it's on, and can't raise its poles on
  that span. So one on a closed span is cut off.
- A vehicle is listed as cut off even if no disruption is to blame. One with no position is taken to
  be in its depot, and a position stands until it's replaced or removed.
- If a type's range is lowered after a position was reported, the smaller of the two counts.
- `ADMIN_TOKEN` is the only token of account 1, and ends only when the server is started with
  another. A token that the database holds for that account gets 401.
- If `ADMIN_TOKEN` is set to a token that the desk gave to an account, it's taken to be the admin's,
  so removing that account doesn't end it.
- If account 1 was removed from an older database, it stays unlisted, and `ADMIN_TOKEN` still works.
- The disruptions in force may name 20,000 things, counting their `except_spans`, and a route may
  have 1,000 stops. There's no quota on the engineers' records.
- Each report is worked out afresh, and no answer is shared among callers.
- Names are compared exactly, so Husova, husova and Husová are three streets.
