// The cheapest drive to one place from every other. It's Dijkstra's search backward from the goal,
// as in reach.stet, but it also weighs a drive's length, and a drive has at least one leg.
part proofs/approach

import ./driving { Leg, Poles, Span }
import ./reach { Arrival, Entrance }
import ./safety { Drive }

// Of two drives, the cheaper uses less battery, or else is shorter.
pub data Cost { battery_m: Int = 0, length_m: Int = 0 }
pub Cost is Ordered

pub fn Cost.plus(self, other: Cost) -> Cost {
  Cost { battery_m: @battery_m + other.battery_m, length_m: @length_m + other.length_m }
}

fn Cost.of_leg(span: Span, poles: Poles) -> Cost {
  Cost { battery_m: span.battery_use(poles), length_m: span.length_m }
}

// The spans, and the turns that lead into each.
pub type Streets { pub readonly spans: List<Span>, entrances: List<List<Entrance>> }
  claim every to, entrances in @entrances { reach.are_entrances_to(@spans, to, entrances) }

pub fn Streets.of(spans: [Span]) -> Streets {
  Streets { spans, entrances: reach.entrances_of(spans) }
}

// For each arrival, the cost of driving on from there until the bus arrives at the goal.
pub type Approaches { least: List<Cost?> }

pub fn Approaches.cost_from(self, start: Arrival) -> Cost? {
  claim result == @noted(start)

  @least[start.node()]
}

pub spec fn Approaches.noted(self, start: Arrival) -> Cost? { cost_at(@least, start) }

// If any drive between these gets there on this battery, there's a cost, which uses no more.
pub spec fn misses_none(
  spans: [Span],
  start: Arrival,
  goal: Arrival,
  battery_m: Int,
  cost: Cost?,
) -> Bool {
  every drive: Drive {
    if goes_between(spans, drive, start, goal) and drain(drive) <= battery_m {
      cost is some(known) and known.battery_m <= drain(drive)
    }
  }
}

pub spec fn goes_between(spans: [Span], drive: Drive, start: Arrival, goal: Arrival) -> Bool {
  drive.keeps_the_rules(spans)
    and drive.legs.size > 1
    and Arrival.of(drive.legs[0]) == start
    and Arrival.of(drive.legs[drive.legs.size - 1]) == goal
}

pub spec fn drain(drive: Drive) -> Int {
  last = drive.legs.last() else return 0
  drive.legs[0].battery_m - last.battery_m
}

// Leaves out drives that use more than this battery, or are longer than this length.
pub fn Streets.approaches(
  self,
  goal: Arrival,
  battery_m: Int,
  length_m: Int? = none,
) -> Approaches {
  claim if length_m is none {
    every start: Arrival {
      misses_none(@spans, start, goal, battery_m, result.noted(start))
    }
  }

  var search = Search { least: List.filled(2 * @spans.size, none) }
  search.add_waiting(@spans, goal, Cost {})
  loop {
    invariant if length_m is none { is_under_way(@spans, search, goal, battery_m) }

    (cost, later) = search.waiting.pop((a, b) => a.0 < b.0) else break
    if cost.battery_m > battery_m or (length_m is some(most) and cost.length_m > most) { continue }
    search.step_back(@spans, @entrances[later.span], later, cost)
  }

  prove if length_m is none {
    every start: Arrival {
      misses_none(@spans, start, goal, battery_m, cost_at(search.least, start))
    }
  } by {
    finished_search_misses_none(@spans, search.least, goal, battery_m)
  }

  Approaches { least: search.least }
}

type Search {
  least: List<Cost?>,

  // The arrivals that it has yet to step back from. Each cost includes the leg that ends there.
  waiting: Heap<(Cost, Arrival)> = Heap(),
}

fn Search.add_waiting(edit self, spans: [Span], arrival: Arrival, onward: Cost) {
  claim @least == old @least and keeps_waiting(old self, self)
  claim is_in_hand(spans, self, arrival, onward.battery_m)

  span = spans[arrival.span]
  if not span.allows(arrival.poles) { return }
  @waiting.push((onward.plus(Cost.of_leg(span, arrival.poles)), arrival), (a, b) => a.0 < b.0)
}

// Notes this cost from this arrival, unless one as cheap is known.
fn Search.offer(edit self, spans: [Span], arrival: Arrival, cost: Cost) {
  claim only_improves(spans, old self, self) and needs_at_most(@least, arrival, cost.battery_m)

  if @least[arrival.node()] is some(known) and known <= cost { return }
  @least[arrival.node()] = cost
  @add_waiting(spans, arrival, cost)
}

// Offers the cost to each arrival from which a bus can get to this one in a single leg.
fn Search.step_back(edit self, spans: [Span], entrances: [Entrance], later: Arrival, cost: Cost) {
  proved require reach.are_entrances_to(spans, later.span, entrances)
  claim only_improves(spans, old self, self)
  claim has_stepped_back(spans, @least, later, cost.battery_m)

  for done, entrance in entrances {
    invariant every seen in entrances[..done] {
      has_offered(spans, @least, seen, :up, later, cost.battery_m)
        and has_offered(spans, @least, seen, :down, later, cost.battery_m)
    }

    for poles in Poles.all {
      if not driving.can_take(spans, entrance.turn, poles, later.poles) { continue }
      @offer(spans, Arrival { span: entrance.from, poles }, cost)
    }
  }
}

// The legs of the cheapest drive to the goal, for a bus that has just driven this one. Knowing its
// cost keeps the search to the streets nearby.
pub fn Streets.drive(self, arrived: Leg, goal: Arrival, cost: Cost) -> List<Leg> {
  claim result.size > 0 and Arrival.of(result[result.size - 1]) == goal
  claim Drive { legs: [arrived] + result }.keeps_the_rules(@spans)

  approaches = @approaches(goal, cost.battery_m, cost.length_m)
  var legs = List<Leg>(), last = arrived
  loop {
    invariant last == ([arrived] + legs)[legs.size]

    last = approaches.next_leg(@spans, last, goal)
      else panic("a bus that can afford the cheapest drive has a leg of it to drive")
    legs.push(last)
    if Arrival.of(last) == goal { return legs }
  }
}

fn Approaches.next_leg(self, spans: [Span], last: Leg, goal: Arrival) -> Leg? {
  claim if result is some(leg) { safety.follows(spans, last, leg) }

  cost = try @cost_from(Arrival.of(last))
  for turn in spans[last.span].turns {
    for poles in Poles.all {
      leg = driving.next_leg(spans, last, turn, poles) else continue
      onward = if Arrival.of(leg) == goal { some(Cost {}) } else { @cost_from(Arrival.of(leg)) }
      if onward?.plus(Cost.of_leg(spans[leg.span], poles)) == cost { return leg }
    }
  }

  none
}
