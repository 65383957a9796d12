// How a bus that ends its trip with its poles down gets back on a live wire, or to any depot.
import ./driving { Leg, Poles, Range, Span }
import ./reach { Arrival, Reach }
import ./safety { Drive }

// One search serves all of a report's routes and vehicle types.
pub type WaysOut { to_safety: Reach }

// They were worked out for these spans.
pub spec fn WaysOut.are_on(self, spans: [Span]) -> Bool {
  every leg: Leg {
    every spare_m: Range {
      @to_safety.spares(leg, spare_m) == gets_out_with(spans, leg, spare_m)
    }
  }
}

spec fn gets_out_with(spans: [Span], leg: Leg, spare_m: Int) -> Bool {
  any drive: Drive {
    drive.gets_out(spans, leg) and drive.legs[drive.legs.size - 1].battery_m >= spare_m
  }
}

spec fn are_safe_arrivals(spans: [Span], arrivals: [Arrival]) -> Bool {
  every leg: Leg {
    arrivals.has(Arrival { span: leg.span, poles: leg.poles }) == safety.is_safe(spans, leg)
  }
}

pub fn WaysOut.of(spans: [Span]) -> WaysOut {
  claim result.are_on(spans)

  WaysOut { to_safety: Reach.of(spans, safe_arrivals(spans)) }
}

fn safe_arrivals(spans: [Span]) -> List<Arrival> {
  claim are_safe_arrivals(spans, result)

  var arrivals = List<Arrival>()
  for index, span in spans {
    for poles in Poles.all {
      if is_safe(span, poles) { arrivals.push(Arrival { span: index, poles }) }
    }
  }

  arrivals
}

fn is_safe(span: Span, poles: Poles) -> Bool {
  (poles == :up and span.is_live) or span.ends_at_depot
}

// A bus that arrives like this can get out just if it has the reserve. If that's none, no bus can.
pub spec fn is_reserve(spans: [Span], arrival: Arrival, reserve_m: Range?) -> Bool {
  every leg: Leg {
    if leg.span == arrival.span and leg.poles == arrival.poles {
      safety.can_get_out(spans, leg) == (reserve_m is some(needed) and needed <= leg.battery_m)
    }
  }
}

pub fn WaysOut.reserve_at(self, arrival: Arrival, spans: ProofOnly<List<Span>>) -> Range? {
  proved require @are_on(spans)
  claim is_reserve(spans, arrival, result)

  Range.of(try @to_safety.battery_needed(arrival))
}

// The way out that uses the least battery, for a bus that has just driven this leg.
pub fn WaysOut.after(self, spans: [Span], arrived: Leg) -> List<Leg> {
  proved require @are_on(spans) and safety.can_get_out(spans, arrived)
  claim safety.is_way_out(spans, arrived, result)

  reserve_m = @reserve_at(Arrival { span: arrived.span, poles: arrived.poles }, proof_only(spans))
    else panic("a bus that can get out has the reserve")

  // Only a best way out leaves all of this, so any leg that keeps it is on one.
  spare_m = arrived.battery_m - reserve_m
  prove every other: Drive {
    if other.gets_out(spans, arrived) { other.legs[other.legs.size - 1].battery_m <= spare_m }
  }

  var legs = List<Leg>(), last = arrived
  while not is_safe(spans[last.span], last.poles) {
    invariant Drive { legs: [arrived] + legs }.keeps_the_rules(spans)
    invariant last == ([arrived] + legs)[legs.size] and @to_safety.spares(last, spare_m)

    last = @to_safety.next_leg(spans, last, spare_m)
      else panic("a bus that can get out, and isn't safe yet, has a leg to drive")
    legs.push(last)
  }

  legs
}
