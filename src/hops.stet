// What it costs to hop from serving one stretch of a route to serving another.
//
// A short turn saves battery before it saves meters, so it's always best to make a hop by the
// cheapest drive. That doesn't depend on the vehicle type, and so all of them share this table.
import ./approach { Cost, Streets }
import ./diversion { Stretch }
import ./driving { Poles, Range, Span }
import ./reach { Arrival }
import ./safety { Drive }

// A stretch of the route, served with the poles this way.
pub data Visit { at: Size, poles: Poles }

// Visits are numbered in the route's order.
pub fn Visit.index(self) -> Int { 2 * @at + Int(@poles) }

pub fn Visit.arrival(self, route: [Stretch]) -> Arrival {
  Arrival { span: route[@at].span, poles: @poles }
}

pub type Hops {
  pub readonly route: List<Stretch>,
  pub readonly battery_m: Range,  // Hops that use more are left out.
  pub readonly visits: List<Visit>,
  costs: List<List<Cost?>>,   // To each visit, from each visit.
  sources: List<List<Size>>,  // For each visit, the earlier ones that it's worth hopping from.
}

// They were worked out for these spans, and leave out no hop that the battery lasts for.
pub spec fn Hops.are_on(self, spans: [Span]) -> Bool {
  @costs.size == 2 * @route.size and every index, row in @costs {
    is_row(spans, @route, arrival_at(@route, index), @battery_m, row)
  }
}

spec fn is_row(
  spans: [Span],
  route: [Stretch],
  goal: Arrival,
  battery_m: Int,
  row: [Cost?],
) -> Bool {
  row.size == 2 * route.size and every from, cost in row {
    approach.misses_none(spans, arrival_at(route, from), goal, battery_m, cost)
  }
}

spec fn arrival_at(route: [Stretch], index: Int) -> Arrival {
  Arrival {
    span: route.get(index / 2)?.span else 0,
    poles: if index % 2 == 0 { :up } else { :down },
  }
}

pub fn Hops.of(streets: Streets, route: [Stretch], battery_m: Range) -> Hops {
  claim result.route == route and result.battery_m == battery_m and result.are_on(streets.spans)

  visits =
    List.filled_by(2 * route.size, index => Visit { at: index / 2, poles: Poles.all[index % 2] })

  // A route may use a span many times, and one search does for all of them.
  var costs = List<List<Cost?>>(), rows = Map<Arrival, Size>()
  for index, visit in visits {
    invariant costs.size == index and every done, row in costs {
      is_row(streets.spans, route, arrival_at(route, done), battery_m, row)
    }

    invariant every arrival, first in rows { first < index and arrival_at(route, first) == arrival }

    row = rows.get_or_insert(visit.arrival(route), index)
    if row < index {
      costs.push(costs[row])
    } else {
      approaches = streets.approaches(visit.arrival(route), battery_m)
      costs.push(visits.map(from => approaches.cost_from(from.arrival(route))))
    }
  }

  sources = visits.map(visit => useful_sources(route, costs, visit))
  Hops { route, battery_m, visits, costs, sources }
}

// No best short turn hops past a stop that it could serve on the way for no more battery.
fn useful_sources(route: [Stretch], costs: [List<Cost?>], to: Visit) -> List<Size> {
  direct = costs[to.index()]
  var sources = List<Size>(), is_wasteful = List.filled(2 * to.at, false)
  for via in reverse 0..2 * to.at {
    second = direct[via] else continue
    if is_wasteful[via] { continue }
    sources.push(via)
    if route[via / 2].stops.is_empty() { continue }
    for from, cost in costs[via][..via / 2 * 2] {
      if cost is some(first) and direct[from] is some(whole) {
        if first.battery_m + second.battery_m <= whole.battery_m { is_wasteful[from] = true }
      }
    }
  }

  sources
}

// This includes driving the span that it hops to.
pub fn Hops.cost(self, from: Visit, to: Visit) -> Cost? {
  claim result == @noted(from, to)

  @costs[to.index()][from.index()]
}

pub spec fn Hops.noted(self, from: Visit, to: Visit) -> Cost? {
  row = try @costs.get(2 * to.at + Int(to.poles))
  try row.get(2 * from.at + Int(from.poles))
}

pub proof fn Hops.has_hop(self, spans: [Span], from: Visit, to: Visit, drive: Drive) {
  require @are_on(spans) and from.at < @route.size and to.at < @route.size
  require approach.goes_between(spans, drive, from.arrival(@route), to.arrival(@route))
  require approach.drain(drive) <= @battery_m
  claim @noted(from, to) is some(cost) and cost.battery_m <= approach.drain(drive)
}

pub fn Hops.sources_of(self, to: Visit) -> [Size] { @sources[to.index()] }
