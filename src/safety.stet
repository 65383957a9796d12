// The rules that every proposed trip keeps, for claims to use. They're written from the spec, and
// share no code with driving.stet.
import ./diversion { Step, Stretch }
import ./driving { Leg, Span }

// ## The rules

pub spec fn is_trip(spans: [Span], route: [Stretch], range_m: Int, steps: [Step]) -> Bool {
  (if range_m == 0 { stays_on_live_wire(spans, steps) })
    and poles_are_down_off_live_wire(spans, steps)
    and battery_lasts(spans, range_m, steps)
    and raises_poles_only_where_marked(spans, steps)
    and keeps_to_open_streets_and_turns(spans, steps)
    and runs_the_route(route, steps)
    and serves_in_order(steps)
    and ends_ready(spans, steps)
    and can_get_out(spans, steps[steps.size - 1].leg)
}

pub spec fn has_no_trip(spans: [Span], route: [Stretch], range_m: Int) -> Bool {
  every steps: List<Step> { not is_trip(spans, route, range_m, steps) }
}

// Every span is driven with the poles up, under a wire that has power.
pub spec fn stays_on_live_wire(spans: [Span], steps: [Step]) -> Bool {
  every step in steps { step.leg.poles == :up and is_live(spans, step.leg) }
}

// Poles that stayed up through a dead span would get back on the wire without a marked place.
pub spec fn poles_are_down_off_live_wire(spans: [Span], steps: [Step]) -> Bool {
  every step in steps { step.leg.poles == :down or is_live(spans, step.leg) }
}

// After each span, the range that's shown is what the meters driven off the wire have left of it,
// and that's never below zero.
pub spec fn battery_lasts(spans: [Span], range_m: Int, steps: [Step]) -> Bool {
  every at in 0..steps.size {
    steps[at].leg.battery_m == range_m - meters_off_wire(spans, steps[..at + 1])
      and meters_off_wire(spans, steps[..at + 1]) <= range_m
  }
}

pub spec fn raises_poles_only_where_marked(spans: [Span], steps: [Step]) -> Bool {
  every at in 1..steps.size { may_raise(spans, steps[at - 1].leg, steps[at].leg) }
}

pub spec fn keeps_to_open_streets_and_turns(spans: [Span], steps: [Step]) -> Bool {
  (every step in steps { is_open(spans, step.leg) })
    and (every at in 1..steps.size { is_connected(spans, steps[at - 1].leg, steps[at].leg) })
}

// It goes from the route's first span to its last, and only counts as serving spans that it drives.
pub spec fn runs_the_route(route: [Stretch], steps: [Step]) -> Bool {
  steps.size > 0
    and steps[0].stretch == some(0)
    and (steps[steps.size - 1].stretch is some(last) and last == route.size - 1)
    and (every step in steps { serves_what_it_drives(route, step) })
}

// It serves the route's stretches in the route's order, and none of them twice.
pub spec fn serves_in_order(steps: [Step]) -> Bool {
  every later in 0..steps.size {
    every earlier in 0..later {
      if steps[earlier].stretch is some(first) and steps[later].stretch is some(second) {
        first < second
      }
    }
  }
}

// Its poles are up at the end if there's a live wire there.
pub spec fn ends_ready(spans: [Span], steps: [Step]) -> Bool {
  steps.size > 0
    and (steps[steps.size - 1].leg.poles == :up or not is_live(spans, steps[steps.size - 1].leg))
}

// A bus that has driven this leg is safe, or can drive on until it is.
pub spec fn can_get_out(spans: [Span], leg: Leg) -> Bool {
  any drive: Drive { drive.gets_out(spans, leg) }
}

// These legs go on from that one, and stop as soon as the bus is safe. No drive that gets it out
// leaves more battery.
pub spec fn is_way_out(spans: [Span], arrived: Leg, onward: [Leg]) -> Bool {
  legs = [arrived] + onward
  Drive { legs }.gets_out(spans, arrived)
    and (every at in 0..onward.size { not is_safe(spans, legs[at]) })
    and every other: Drive {
      if other.gets_out(spans, arrived) {
        other.legs[other.legs.size - 1].battery_m <= legs[onward.size].battery_m
      }
    }
}

// ## Their terms

// The bus is back on a live wire, or at a depot.
pub spec fn is_safe(spans: [Span], leg: Leg) -> Bool {
  leg.span < spans.size
    and ((leg.poles == :up and spans[leg.span].is_live) or spans[leg.span].ends_at_depot)
}

spec fn is_open(spans: [Span], leg: Leg) -> Bool {
  leg.span < spans.size and not spans[leg.span].is_closed
}

spec fn is_live(spans: [Span], leg: Leg) -> Bool {
  leg.span < spans.size and spans[leg.span].is_live
}

// A bus draws power only if its poles are up and the wire is live.
spec fn off_wire(spans: [Span], leg: Leg) -> Int {
  if leg.span >= spans.size or (leg.poles == :up and is_live(spans, leg)) { return 0 }
  spans[leg.span].length_m
}

spec fn meters_off_wire(spans: [Span], steps: [Step]) -> Int {
  steps.sum(step => off_wire(spans, step.leg))
}

spec fn may_raise(spans: [Span], last: Leg, leg: Leg) -> Bool {
  if last.poles == :down and leg.poles == :up {
    leg.span < spans.size and spans[leg.span].can_raise_poles
  }
}

// Poles that stay up need a wire through the turn.
spec fn is_connected(spans: [Span], last: Leg, leg: Leg) -> Bool {
  last.span < spans.size and any turn in spans[last.span].turns {
    turn.to == leg.span and (turn.is_wired or last.poles == :down or leg.poles == :down)
  }
}

pub spec fn serves_what_it_drives(route: [Stretch], step: Step) -> Bool {
  if step.stretch is some(at) { at < route.size and route[at].span == step.leg.span }
}

// ## One leg at a time

pub spec fn is_sound(spans: [Span], battery_m: Int, leg: Leg) -> Bool {
  is_open(spans, leg)
    and (leg.poles == :down or is_live(spans, leg))
    and leg.battery_m == battery_m - off_wire(spans, leg)
}

pub spec fn follows(spans: [Span], last: Leg, leg: Leg) -> Bool {
  is_sound(spans, last.battery_m, leg)
    and is_connected(spans, last, leg)
    and may_raise(spans, last, leg)
}

pub spec fn is_chain(spans: [Span], range_m: Int, steps: [Step]) -> Bool {
  steps.size > 0
    and is_sound(spans, range_m, steps[0].leg)
    and every at in 1..steps.size { follows(spans, steps[at - 1].leg, steps[at].leg) }
}

pub proof fn chain_keeps_the_rules(spans: [Span], range_m: Int, steps: [Step]) {
  require is_chain(spans, range_m, steps)
  claim if range_m == 0 { stays_on_live_wire(spans, steps) }
  claim poles_are_down_off_live_wire(spans, steps)
  claim battery_lasts(spans, range_m, steps)
  claim raises_poles_only_where_marked(spans, steps)
  claim keeps_to_open_streets_and_turns(spans, steps)

  prove every at in 0..steps.size {
    steps[at].leg.battery_m == range_m - meters_off_wire(spans, steps[..at + 1])
  }
}

pub proof fn trip_is_a_chain(spans: [Span], route: [Stretch], range_m: Int, steps: [Step]) {
  require is_trip(spans, route, range_m, steps)
  claim is_chain(spans, range_m, steps)
}

// ## Drives

// Any legs that a bus might drive, one after another. There's no limit on how many.
pub spec data Drive { legs: List<Leg> }

pub spec fn Drive.keeps_the_rules(self, spans: [Span]) -> Bool {
  @legs.size > 0 and every at in 1..@legs.size { follows(spans, @legs[at - 1], @legs[at]) }
}

pub spec fn Drive.gets_out(self, spans: [Span], first: Leg) -> Bool {
  @keeps_the_rules(spans) and @legs[0] == first and is_safe(spans, @legs[@legs.size - 1])
}
