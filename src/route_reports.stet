// What an outage does to a route, for each vehicle type, in the dispatcher's terms.
import json { Json }
import ./bus_routes { Route }
import ./diversion { Course, Found, Step, StopWorth, Stretch }
import ./driving { Poles }
import ./fleet { VehicleType }
import ./names { Name }
import ./wires { Wires }

pub data RouteReport is Json {
  route: Name,
  disrupted_spans: List<Name>,
  vehicle_types: List<Advice>,
}

// There's a trip unless there's no way.
pub data Advice is Json { vehicle_type: Name, outcome: Outcome, trip: Trip? }
pub type Outcome = keeps_route | diverted | no_way

// `added_m` is negative if the trip is shorter than the route.
pub data Trip is Json { missed_stops: List<Text>, added_m: Int, is_best: Bool, legs: List<Leg> }

pub data Leg is Json {
  span: Name,
  street: Name,
  is_detour: Bool,
  poles: Poles,
  battery_left_m: Int,
}

// Returns none for a route that the outage doesn't touch.
pub fn report(
  wires: Wires,
  route: Route,
  types: [VehicleType],
  stop_worth: StopWorth,
) -> RouteReport? {
  disrupted_spans =
    route.path.map(stretch => stretch.span).filter(span => wires.is_disrupted(wires.index_of(span)))
  if disrupted_spans.is_empty() { return none }

  path = route.path.map(stretch => Stretch {
    span: wires.index_of(stretch.span),
    stops: stretch.stops.map(stop => Text(stop)),
  })

  course = Course.of(wires.spans, path)
  vehicle_types = types.map(vehicle_type => {
    found = course.find_trip(wires.spans, vehicle_type.battery_range_m, stop_worth)
      else return Advice { vehicle_type: vehicle_type.name, outcome: :no_way, trip: none }

    keeps_route =
      found.steps.size == path.size and found.steps.all(step => step.stretch is not none)
    Advice {
      vehicle_type: vehicle_type.name,
      outcome: if keeps_route { :keeps_route } else { :diverted },
      trip: describe(wires, path, found),
    }
  })

  RouteReport { route: route.name, disrupted_spans, vehicle_types }
}

spec fn is_served(stretch: Int, steps: [Step]) -> Bool {
  any step in steps { step.stretch is some(at) and at == stretch }
}

spec fn stops_not_served(path: [Stretch], steps: [Step]) -> List<Text> {
  last = path.last() else return []
  earlier = stops_not_served(path[..path.size - 1], steps)
  if is_served(path.size - 1, steps) { earlier } else { earlier + last.stops }
}

fn describe(wires: Wires, path: [Stretch], found: Found) -> Trip {
  claim result.legs.size == found.steps.size
  claim every at, leg in result.legs {
    leg.span == wires.records[found.steps[at].leg.span].name
      and leg.poles == found.steps[at].leg.poles
      and leg.battery_left_m == found.steps[at].leg.battery_m
  }

  // A stop is reported if the trip doesn't serve its stretch, and only then.
  claim every at, stretch in path {
    is_served(at, found.steps) or every stop in stretch.stops { result.missed_stops.has(stop) }
  }

  claim every stop in result.missed_stops {
    any at, stretch in path { stretch.stops.has(stop) and not is_served(at, found.steps) }
  }

  // They're in the route's order, and one is there as many times as it's missed.
  claim result.missed_stops == stops_not_served(path, found.steps)

  Found { steps, is_best } = found
  driven_m = steps.sum(step => wires.spans[step.leg.span].length_m)
  route_m = path.sum(stretch => wires.spans[stretch.span].length_m)
  legs = steps.map(step => Leg {
    span: wires.records[step.leg.span].name,
    street: wires.records[step.leg.span].fields.value.street,
    is_detour: step.stretch is none,
    poles: step.leg.poles,
    battery_left_m: step.leg.battery_m,
  })

  Trip { missed_stops: missed_stops(path, steps), added_m: driven_m - route_m, is_best, legs }
}

fn missed_stops(path: [Stretch], steps: [Step]) -> List<Text> {
  claim result == stops_not_served(path, steps)

  served = Set.of(steps.filter_map(step => step.stretch))
  var missed = List<Text>()
  for at, stretch in path {
    invariant missed == stops_not_served(path[..at], steps)

    if not served.has(at) { missed.extend(stretch.stops) }
  }

  missed
}
