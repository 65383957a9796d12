// Whether a bus can get somewhere at all. One search backward from the goal answers that for every
// span and every battery.
import graph
import ./driving { Leg, Poles, Span }

// The end of a span, and how a bus's poles are as it gets there.
pub data Arrival { span: Size, poles: Poles }

fn Arrival.node(self) -> Int { 2 * @span + Int(@poles) }

pub type Reach { least_battery: graph.ShortestPaths }

pub fn Reach.of(spans: [Span], goals: [Arrival]) -> Reach {
  var backward = List<(Int, Int)>(), battery_uses = List<u32>()
  for from, span in spans {
    for turn in span.turns {
      for before in Poles.all {
        for after in Poles.all {
          if not driving.can_take(spans, turn, before, after) { continue }
          later = Arrival { span: turn.to, poles: after }
          backward.push((later.node(), Arrival { span: from, poles: before }.node()))
          battery_uses.push(u32(spans[turn.to].battery_use(after)))
        }
      }
    }
  }

  moves = graph.Network.from_edges(2 * spans.size, backward) else panic("a turn leads to a span")

  // allow(slow-guard): The goals are checked once for a whole search.
  Reach { least_battery: moves.shortest_paths(goals.map(goal => goal.node()), battery_uses) }
}

// Whether a bus that has just driven this leg can go on to one of the goals, or is at one.
pub fn Reach.is_within(self, leg: Leg) -> Bool {
  arrival = Arrival { span: leg.span, poles: leg.poles }
  @least_battery.cost(arrival.node()) is some(needed) and needed <= leg.battery_m
}
