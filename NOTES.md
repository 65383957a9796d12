# Notes

## Open questions about the spec
- **Does a battery recharge under the wires?** The spec doesn't say, so it's taken not to. A bus
  begins its route with its type's whole range, and that has to last to the route's end. Record the
  range that a type can be relied on for in every trip.
- **Which diversion is best?** One that missed the fewest stops at any price would cross the city to
  serve one more. So the best has the least sum of its meters off the route and a price for each
  missed stop. That price is 1,000 m unless the dispatcher gives another.
- **May a route be cut short?** It's taken that it may not. If a bus can't drive the route's first
  or last span, the answer is that there's no way.

## Rules that must always hold
1. A vehicle without a battery is never sent along a dead or unwired span.
2. Battery range, in whole meters, never drops below zero on a proposed diversion.
3. Poles go back up only at places marked for it.
4. No bus is sent into a closed street, against a span's direction, or through a turn that the
   engineers haven't recorded. That goes for every disruption in force, and not just the latest.
5. A dispatcher is told of every stop that a diversion misses.
6. A dispatcher is told of every vehicle that can't get back to its depot.
7. Only engineers change the record of the wires.
