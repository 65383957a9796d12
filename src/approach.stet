// The cheapest drive to one place from every other. It's Dijkstra's search backward from the goal,
// as in reach.stet, but it also weighs a drive's length, and a drive has at least one leg.
import ./driving { Leg, Poles, Span }
import ./reach { Arrival, Entrance }
import ./safety { Drive }

// Of two drives, the cheaper uses less battery, or else is shorter.
pub data Cost { battery_m: Int = 0, length_m: Int = 0 }
pub Cost is Ordered

pub fn Cost.plus(self, other: Cost) -> Cost {
  Cost { battery_m: @battery_m + other.battery_m, length_m: @length_m + other.length_m }
}

fn Cost.of_leg(span: Span, poles: Poles) -> Cost {
  Cost { battery_m: span.battery_use(poles), length_m: span.length_m }
}

// The spans, and the turns that lead into each.
pub type Streets { pub readonly spans: List<Span>, entrances: List<List<Entrance>> }

pub fn Streets.of(spans: [Span]) -> Streets {
  Streets { spans, entrances: reach.entrances_of(spans) }
}

// For each arrival, the cost of driving on from there until the bus arrives at the goal.
pub type Approaches { least: List<Cost?> }

pub fn Approaches.cost_from(self, start: Arrival) -> Cost? { @least[start.node()] }

// Leaves out drives that use more than this battery, or are longer than this length.
pub fn Streets.approaches(
  self,
  goal: Arrival,
  battery_m: Int,
  length_m: Int? = none,
) -> Approaches {
  var least = List<Cost?>.filled(2 * @spans.size, none), waiting = Heap<(Cost, Arrival)>()
  waiting.push((Cost.of_leg(@spans[goal.span], goal.poles), goal), (a, b) => a.0 < b.0)

  // Each cost that's waiting includes the leg that ends at its arrival.
  while waiting.pop((a, b) => a.0 < b.0) is some((cost, later)) {
    if cost.battery_m > battery_m or (length_m is some(most) and cost.length_m > most) { continue }
    for entrance in @entrances[later.span] {
      for poles in Poles.all {
        earlier = Arrival { span: entrance.from, poles }
        if not driving.can_take(@spans, entrance.turn, poles, later.poles) { continue }
        if least[earlier.node()] is some(known) and known <= cost { continue }
        least[earlier.node()] = cost
        if not @spans[earlier.span].allows(poles) { continue }
        with_leg = cost.plus(Cost.of_leg(@spans[earlier.span], poles))
        waiting.push((with_leg, earlier), (a, b) => a.0 < b.0)
      }
    }
  }

  Approaches { least }
}

// The legs of the cheapest drive to the goal, for a bus that has just driven this one. Knowing its
// cost keeps the search to the streets nearby.
pub fn Streets.drive(self, arrived: Leg, goal: Arrival, cost: Cost) -> List<Leg> {
  claim result.size > 0 and Arrival.of(result[result.size - 1]) == goal
  claim Drive { legs: [arrived] + result }.keeps_the_rules(@spans)

  approaches = @approaches(goal, cost.battery_m, cost.length_m)
  var legs = List<Leg>(), last = arrived
  loop {
    invariant Drive { legs: [arrived] + legs }.keeps_the_rules(@spans)
    invariant last == ([arrived] + legs)[legs.size]

    last = approaches.next_leg(@spans, last, goal)
      else panic("a bus that can afford the cheapest drive has a leg of it to drive")
    legs.push(last)
    if Arrival.of(last) == goal { return legs }
  }
}

fn Approaches.next_leg(self, spans: [Span], last: Leg, goal: Arrival) -> Leg? {
  claim if result is some(leg) { safety.follows(spans, last, leg) }

  cost = try @cost_from(Arrival.of(last))
  for turn in spans[last.span].turns {
    for poles in Poles.all {
      leg = driving.next_leg(spans, last, turn, poles) else continue
      onward = if Arrival.of(leg) == goal { some(Cost {}) } else { @cost_from(Arrival.of(leg)) }
      if onward?.plus(Cost.of_leg(spans[leg.span], poles)) == cost { return leg }
    }
  }

  none
}
