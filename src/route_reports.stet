// What an outage does to a route, for each vehicle type, in the dispatcher's terms.
import json { Json }
import ./bus_routes { Route }
import ./diversion { Course, Found, Step, StopWorth, Stretch }
import ./driving { Poles }
import ./fleet { VehicleType }
import ./names { Name }
import ./reach { Arrival }
import ./safety
import ./way_out { WaysOut }
import ./wires { Wires }

pub data RouteReport is Json {
  route: Name,
  disrupted_spans: List<Name>,
  vehicle_types: List<Advice>,
}

// There's a trip unless there's no way.
pub data Advice is Json { vehicle_type: Name, outcome: Outcome, trip: Trip? }
pub type Outcome = keeps_route | diverted | no_way

// `added_m` is negative if the trip is shorter than the route. `way_out` goes on from the last of
// `legs` until the bus is on a live wire or at a depot, and counts toward nothing else.
pub data Trip is Json {
  missed_stops: List<Text>,
  added_m: Int,
  is_best: Bool,
  legs: List<Leg>,
  way_out: List<Leg>,
}

pub data Leg is Json {
  span: Name,
  street: Name,
  is_detour: Bool,
  poles: Poles,
  battery_left_m: Int,
}

// How many ways one search may compare before it hurries, and all of a report's searches between
// them. The first keeps a report within a request's memory, and the second within its time.
const search_patience = 300_000
const report_patience = 20_000_000

// `ordinary` has the same records as `wires`, and no outage.
pub fn reports(
  ordinary: Wires,
  wires: Wires,
  routes: [Route],
  types: [VehicleType],
  stop_worth: StopWorth,
) -> List<RouteReport> {
  claim cover(ordinary, wires, routes, types, result)

  // However many routes and types there are, no search is allowed more than its share.
  claim before Course.find_trip(patience: allowed) {
    allowed * routes.count(route => is_touched(ordinary, wires, route)) * types.size
      <= report_patience
  }

  (usual_ways_out, ways_out) = (WaysOut.of(ordinary.spans), WaysOut.of(wires.spans))
  touched = routes.count(route => needs_report(ordinary, usual_ways_out, wires, ways_out, route))
  patience = min(search_patience, report_patience / max(touched * types.size, 1))
  routes.filter_map(route => {
    if not needs_report(ordinary, usual_ways_out, wires, ways_out, route) { return none }
    some(report(wires, ways_out, route, types, stop_worth, patience))
  })
}

fn needs_report(
  ordinary: Wires,
  usual_ways_out: WaysOut,
  wires: Wires,
  ways_out: WaysOut,
  route: Route,
) -> Bool {
  proved require usual_ways_out.are_on(ordinary.spans) and ways_out.are_on(wires.spans)
  claim result == is_touched(ordinary, wires, route)

  if route.path.any(stretch => wires.is_disrupted(stretch.span)) { return true }
  last = wires.index_of(route.path[route.path.size - 1].span)
  if wires.records[last].fields.value.section is not none { return false }

  arrival = Arrival { span: last, poles: :down }
  usual_m = usual_ways_out.reserve_at(arrival, proof_only(ordinary.spans)) else return false
  is_enough =
    ways_out.reserve_at(arrival, proof_only(wires.spans)) is some(needed_m) and needed_m <= usual_m

  // A bus with just the usual reserve is the first to be stranded.
  spec barely = driving.Leg { span: last, poles: :down, battery_m: usual_m }
  prove safety.can_get_out(ordinary.spans, barely)
  prove safety.can_get_out(wires.spans, barely) == is_enough
  not is_enough
}

fn report(
  wires: Wires,
  ways_out: WaysOut,
  route: Route,
  types: [VehicleType],
  stop_worth: StopWorth,
  patience: Size,
) -> RouteReport {
  proved require ways_out.are_on(wires.spans)
  claim is_report_on(wires, route, types, result)

  course = Course.of(wires.spans, ways_out, path_of(wires, route))
  vehicle_types =
    types.map(vehicle_type => advise(wires, ways_out, course, vehicle_type, stop_worth, patience))
  RouteReport {
    route: route.name,
    disrupted_spans: disrupted_spans_of(wires, route),
    vehicle_types,
  }
}

fn disrupted_spans_of(wires: Wires, route: Route) -> List<Name> {
  claim result == route.path.map(stretch => stretch.span).filter(span => wires.has_lost(span))

  route.path.map(stretch => stretch.span).filter(span => wires.is_disrupted(span))
}

pub fn path_of(wires: Wires, route: Route) -> List<Stretch> {
  claim is_path_of(wires, route, result)

  route.path.map(stretch => Stretch {
    span: wires.index_of(stretch.span),
    stops: stretch.stops.map(stop => Text(stop)),
  })
}

fn advise(
  wires: Wires,
  ways_out: WaysOut,
  course: Course,
  vehicle_type: VehicleType,
  stop_worth: StopWorth,
  patience: Size,
) -> Advice {
  proved require course.is_on(wires.spans) and ways_out.are_on(wires.spans)
  claim is_advice_for(wires, course.route, vehicle_type, result)

  found = course.find_trip(wires.spans, vehicle_type.battery_range_m, stop_worth, patience)
    else return Advice { vehicle_type: vehicle_type.name, outcome: :no_way, trip: none }

  keeps_route =
    found.steps.size == course.route.size and found.steps.all(step => step.stretch is not none)
  proof one_step_each(found.steps)
  onward = ways_out.after(wires.spans, found.steps[found.steps.size - 1].leg)
  Advice {
    vehicle_type: vehicle_type.name,
    outcome: if keeps_route { :keeps_route } else { :diverted },
    trip: describe(wires, course.route, found, onward),
  }
}

fn describe(wires: Wires, path: [Stretch], found: Found, onward: [driving.Leg]) -> Trip {
  claim shows(wires, path, found.steps, result) and shows_detour(wires, onward, result.way_out)
  claim result.is_best == found.is_best

  // A stop is reported if the trip doesn't serve its stretch, and only then.
  claim every at, stretch in path {
    is_served(at, found.steps) or every stop in stretch.stops { result.missed_stops.has(stop) }
  }

  claim every stop in result.missed_stops {
    any at, stretch in path { stretch.stops.has(stop) and not is_served(at, found.steps) }
  }

  Found { steps, is_best } = found
  driven_m = steps.sum(step => wires.spans[step.leg.span].length_m)
  route_m = path.sum(stretch => wires.spans[stretch.span].length_m)
  Trip {
    missed_stops: missed_stops(path, steps),
    added_m: driven_m - route_m,
    is_best,
    legs: steps.map(step => describe_step(wires, step)),
    way_out: describe_detour(wires, onward),
  }
}

pub fn describe_detour(wires: Wires, legs: [driving.Leg]) -> List<Leg> {
  claim shows_detour(wires, legs, result)

  legs.map(leg => describe_step(wires, Step { leg, stretch: none }))
}

pub fn describe_step(wires: Wires, step: Step) -> Leg {
  Leg {
    span: wires.records[step.leg.span].name,
    street: wires.records[step.leg.span].fields.value.street,
    is_detour: step.stretch is none,
    poles: step.leg.poles,
    battery_left_m: step.leg.battery_m,
  }
}

pub fn missed_stops(path: [Stretch], steps: [Step]) -> List<Text> {
  claim result == stops_not_served(path, steps)

  served = Set.of(steps.filter_map(step => step.stretch))
  var missed = List<Text>()
  for at, stretch in path {
    if not served.has(at) { missed.extend(stretch.stops) }
  }

  missed
}

// ## What a report promises

// Every route that the outage touches is reported on, and no other.
pub spec fn cover(
  ordinary: Wires,
  wires: Wires,
  routes: [Route],
  types: [VehicleType],
  sent: [RouteReport],
) -> Bool {
  touched = routes.filter(route => is_touched(ordinary, wires, route))
  sent.size == touched.size
    and every at, route in touched { is_report_on(wires, route, types, sent[at]) }
}

spec fn is_touched(ordinary: Wires, wires: Wires, route: Route) -> Bool {
  (any stretch in route.path { wires.has_lost(stretch.span) }) or any leg: driving.Leg {
    ends_unwired(wires, route, leg) and is_newly_stranded(ordinary, wires, leg)
  }
}

spec fn ends_unwired(wires: Wires, route: Route, leg: driving.Leg) -> Bool {
  route.path.last() is some(last)
    and wires.records.get(leg.span) is some(record)
    and record.name == last.span
    and record.fields.value.section is none
    and leg.poles == :down
}

// However a bus could end a route and get out on an ordinary day, it still can, or else the route
// is reported.
pub spec fn leave_no_bus_stranded(
  ordinary: Wires,
  today: Wires,
  routes: [Route],
  sent: [RouteReport],
) -> Bool {
  every route in routes {
    every leg: driving.Leg {
      if ends_trip(ordinary, route, leg) and is_newly_stranded(ordinary, today, leg) {
        any reported in sent { reported.route == route.name }
      }
    }
  }
}

// A wired last span is a way out by itself, until it's closed or dead.
pub proof fn cover_strands_no_bus(
  ordinary: Wires,
  today: Wires,
  routes: [Route],
  types: [VehicleType],
  sent: [RouteReport],
) {
  require ordinary.are_all_live() and ordinary.records == today.records
  require cover(ordinary, today, routes, types, sent)
  claim leave_no_bus_stranded(ordinary, today, routes, sent)

  prove every leg: driving.Leg {
    if safety.is_safe(today.spans, leg) { safety.can_get_out(today.spans, leg) }
  } by {
    prove safety.Drive { legs: [leg] }.gets_out(today.spans, leg)
  }
}

// It's on the route's last span, with its poles up just if there's a live wire there.
spec fn ends_trip(wires: Wires, route: Route, leg: driving.Leg) -> Bool {
  route.path.last() is some(last)
    and wires.records.get(leg.span) is some(record)
    and record.name == last.span
    and wires.spans.get(leg.span) is some(span)
    and (leg.poles == :up) == span.is_live
}

spec fn is_newly_stranded(ordinary: Wires, today: Wires, leg: driving.Leg) -> Bool {
  safety.can_get_out(ordinary.spans, leg) and not safety.can_get_out(today.spans, leg)
}

// It has advice for each vehicle type, in the types' order.
spec fn is_report_on(wires: Wires, route: Route, types: [VehicleType], sent: RouteReport) -> Bool {
  sent.route == route.name
    and sent.disrupted_spans
      == route.path.map(stretch => stretch.span).filter(span => wires.has_lost(span))
    and sent.vehicle_types.size == types.size
    and any path: List<Stretch> {
      is_path_of(wires, route, path)
        and every at, advice in sent.vehicle_types { is_advice_for(wires, path, types[at], advice) }
    }
}

pub spec fn is_path_of(wires: Wires, route: Route, path: [Stretch]) -> Bool {
  path.size == route.path.size and every at, stretch in path {
    stretch.span < wires.records.size
      and wires.records[stretch.span].name == route.path[at].span
      and stretch.stops == route.path[at].stops
  }
}

// What's shown is a trip that keeps every rule, on this type's own range. If none is, there's none.
spec fn is_advice_for(
  wires: Wires,
  path: [Stretch],
  vehicle_type: VehicleType,
  advice: Advice,
) -> Bool {
  advice.vehicle_type == vehicle_type.name and match advice.trip {
    none => advice.outcome == :no_way
      and safety.has_no_trip(wires.spans, path, vehicle_type.battery_range_m)
    some(trip) => any steps: List<Step> {
      safety.is_trip(wires.spans, path, vehicle_type.battery_range_m, steps)
        and shows(wires, path, steps, trip)
        and shows_way_out(wires, steps[steps.size - 1].leg, trip.way_out)
        and advice.outcome == if is_the_route(path, steps) { :keeps_route } else { :diverted }
    }
  }
}

spec fn is_the_route(path: [Stretch], steps: [Step]) -> Bool {
  steps.size == path.size
    and every at, step in steps { step.stretch is some(served) and served == at }
}

spec fn shows(wires: Wires, path: [Stretch], steps: [Step], trip: Trip) -> Bool {
  trip.legs.size == steps.size
    and (every at, leg in trip.legs { shows_step(wires, steps[at], leg) })
    and trip.missed_stops == stops_not_served(path, steps)
    and trip.added_m
      == steps.sum(step => length_of(wires, step.leg.span))
        - path.sum(stretch => length_of(wires, stretch.span))
}

spec fn shows_way_out(wires: Wires, arrived: driving.Leg, shown: [Leg]) -> Bool {
  any onward: List<driving.Leg> {
    safety.is_way_out(wires.spans, arrived, onward) and shows_detour(wires, onward, shown)
  }
}

pub spec fn shows_detour(wires: Wires, driven: [driving.Leg], shown: [Leg]) -> Bool {
  shown.size == driven.size
    and every at, leg in driven { shows_step(wires, Step { leg, stretch: none }, shown[at]) }
}

pub spec fn shows_step(wires: Wires, step: Step, leg: Leg) -> Bool {
  wires.records.get(step.leg.span) is some(record)
    and leg.span == record.name
    and leg.street == record.fields.value.street
    and leg.is_detour == (step.stretch is none)
    and leg.poles == step.leg.poles
    and leg.battery_left_m == step.leg.battery_m
}

pub spec fn length_of(wires: Wires, span: Int) -> Int {
  if 0 <= span < wires.spans.size { wires.spans[span].length_m } else { 0 }
}

// They're in the route's order, and a stop is there as many times as it's missed.
pub spec fn stops_not_served(path: [Stretch], steps: [Step]) -> List<Text> {
  last = path.last() else return []
  earlier = stops_not_served(path[..path.size - 1], steps)
  if is_served(path.size - 1, steps) { earlier } else { earlier + last.stops }
}

spec fn is_served(stretch: Int, steps: [Step]) -> Bool {
  any step in steps { step.stretch is some(at) and at == stretch }
}

// Steps that serve as many stretches as there are, in order, serve each in turn.
proof fn one_step_each(steps: [Step]) {
  require safety.serves_in_order(steps)
  claim if every step in steps { step.stretch is some(served) and served < steps.size } {
    every at, step in steps { step.stretch is some(served) and served == at }
  }

  if every step in steps { step.stretch is some(served) and served < steps.size } {
    prove every at in 0..steps.size { steps[at].stretch is some(served) and served >= at }
    prove every back in 0..steps.size {
      steps[steps.size - 1 - back].stretch is some(served) and served < steps.size - back
    }
  }
}
