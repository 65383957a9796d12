// Whether a bus can get somewhere at all. One search backward from the goal answers that for every
// span and every battery.
//
// It's Dijkstra's search. The graph library has one too, but its claims don't rule out a path that
// goes round a wired loop for ever, so they can't show that a bus gets there.
part proofs/reach

import ./driving { Leg, Poles, Range, Span, Turn }
import ./safety { Drive }

// The end of a span, and how a bus's poles are as it gets there.
pub data Arrival { span: Size, poles: Poles }

pub fn Arrival.of(leg: Leg) -> Arrival { Arrival { span: leg.span, poles: leg.poles } }

pub fn Arrival.node(self) -> Int { 2 * @span + Int(@poles) }

// A bus that has just driven this leg can go on to one of the goals by the rules, or is at one,
// with this much battery to spare.
pub spec fn can_reach(spans: [Span], goals: [Arrival], leg: Leg, spare_m: Int) -> Bool {
  any drive: Drive {
    drive.keeps_the_rules(spans) and drive.legs[0] == leg and ends_at(drive, goals, spare_m)
  }
}

pub spec fn ends_at(drive: Drive, goals: [Arrival], spare_m: Int) -> Bool {
  drive.legs.last() is some(last)
    and goals.has(Arrival { span: last.span, poles: last.poles })
    and last.battery_m >= spare_m
}

// For each arrival, the least battery that gets a bus from there to a goal.
pub type Reach { least_battery: List<Int?> }
  claim every arrival: Arrival {
    if need(@least_battery, arrival) is some(needed) { needed >= 0 }
  }

// What `is_within` answers.
pub spec fn Reach.spares(self, leg: Leg, spare_m: Int) -> Bool {
  suffices(@least_battery, leg, spare_m)
}

pub spec fn Reach.is_of(self, spans: [Span], goals: [Arrival]) -> Bool {
  every leg: Leg {
    every spare_m: Range {
      @spares(leg, spare_m) == can_reach(spans, goals, leg, spare_m)
    }
  }
}

pub fn Reach.of(spans: [Span], goals: [Arrival]) -> Reach {
  claim result.is_of(spans, goals)

  entrances = entrances_of(spans)
  var search = Search { least: List.filled(2 * spans.size, none) }
  for done, goal in goals {
    invariant has_goals(search.least, goals[..done])

    proof goal_is_reached(spans, goals, goal)
    search.offer(goal, 0)
  }

  loop {
    // Each amount that's noted is enough for a real drive, and the goals need none.
    invariant is_sound(spans, goals, search.least) and has_goals(search.least, goals)

    // Each is waiting or has been stepped back from, so no drive is missed once none is waiting.
    invariant is_under_way(spans, search)

    (needed, later) = search.waiting.pop((a, b) => a.0 < b.0) else break
    if search.least[later.node()] != some(needed) { continue }
    search.step_back(spans, entrances[later.span], later, needed, proof_only(goals))
  }

  proof finished_search_is_exact(spans, goals, search.least)
  Reach { least_battery: search.least }
}

pub fn Reach.battery_needed(self, arrival: Arrival) -> Int? {
  claim result == need(@least_battery, arrival)

  @least_battery[arrival.node()]
}

pub fn Reach.is_within(self, leg: Leg, spare_m: Range = 0) -> Bool {
  claim result == @spares(leg, spare_m)

  arrival = Arrival { span: leg.span, poles: leg.poles }
  @battery_needed(arrival) is some(needed) and needed <= leg.battery_m - spare_m
}

// A leg to drive after this one, from which a goal is still within reach.
pub fn Reach.next_leg(self, spans: [Span], last: Leg, spare_m: Range) -> Leg? {
  claim match result {
    some(leg) => safety.follows(spans, last, leg) and @spares(leg, spare_m)
    none => every leg: Leg {
      not (safety.follows(spans, last, leg) and @spares(leg, spare_m))
    }
  }

  for turn in spans[last.span].turns {
    for poles in Poles.all {
      leg = driving.next_leg(spans, last, turn, poles) else continue
      if @is_within(leg, spare_m) { return leg }
    }
  }

  none
}

// A turn, as it's seen from the span that it leads to.
pub data Entrance { from: Size, turn: Turn }

pub fn entrances_of(spans: [Span]) -> List<List<Entrance>> {
  claim result.size == spans.size
  claim every to, entrances in result { are_entrances_to(spans, to, entrances) }

  var entrances = List.filled(spans.size, List<Entrance>())
  for from, span in spans {
    invariant every earlier in 0..from { has_turns(entrances, earlier, spans[earlier].turns) }

    for turn in span.turns {
      invariant are_real(spans, entrances)

      entrances[turn.to].push(Entrance { from, turn })
    }
  }

  entrances
}

type Search {
  least: List<Int?>,
  waiting: Heap<(Int, Arrival)> = Heap(),  // Those that it has yet to step back from.
}

// Notes that this much battery is enough from this arrival, unless less is known to be.
fn Search.offer(edit self, arrival: Arrival, needed: Int) {
  claim only_improves(old self, self)
  claim needs_at_most(@least, arrival, needed)
  claim every other: Arrival {
    need(@least, other) == need((old self).least, other)
      or (other == arrival and need(@least, other) == some(needed))
  }

  if @least[arrival.node()] is some(known) and known <= needed { return }
  @least[arrival.node()] = needed
  @waiting.push((needed, arrival), (a, b) => a.0 < b.0)
}

// Offers each arrival from which a bus can get to this one in a single leg.
fn Search.step_back(
  edit self,
  spans: [Span],
  entrances: [Entrance],
  later: Arrival,
  needed: Int,
  goals: ProofOnly<List<Arrival>>,
) {
  proved require are_entrances_to(spans, later.span, entrances)
  proved require is_sound(spans, goals, @least) and is_enough(spans, goals, later, needed)
  claim is_sound(spans, goals, @least)
  claim only_improves(old self, self)
  claim has_stepped_back(spans, @least, later, needed)

  with_leg = needed + spans[later.span].battery_use(later.poles)
  for done, entrance in entrances {
    invariant every seen in entrances[..done] {
      has_offered(spans, @least, seen, :up, later, with_leg)
        and has_offered(spans, @least, seen, :down, later, with_leg)
    }

    for poles in Poles.all {
      if not driving.can_take(spans, entrance.turn, poles, later.poles) { continue }
      earlier = Arrival { span: entrance.from, poles }
      proof one_leg_earlier(spans, goals, earlier, later, needed)
      @offer(earlier, with_leg)
    }
  }
}
