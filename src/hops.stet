// What it costs to hop from serving one stretch of a route to serving another.
//
// A short turn saves battery before it saves meters, so it's always best to make a hop by the
// cheapest drive. That doesn't depend on the vehicle type, and so all of them share this table.
import ./approach { Cost, Streets }
import ./diversion { Stretch }
import ./driving { Poles, Range }
import ./reach { Arrival }

// A stretch of the route, served with the poles this way.
pub data Visit { at: Size, poles: Poles }

// Visits are numbered in the route's order.
pub fn Visit.index(self) -> Int { 2 * @at + Int(@poles) }

pub fn Visit.arrival(self, route: [Stretch]) -> Arrival {
  Arrival { span: route[@at].span, poles: @poles }
}

pub type Hops {
  pub readonly route: List<Stretch>,
  pub readonly visits: List<Visit>,
  costs: List<List<Cost?>>,   // To each visit, from each visit.
  sources: List<List<Size>>,  // For each visit, the earlier ones that it's worth hopping from.
}

// Leaves out hops that use more than this battery.
pub fn Hops.of(streets: Streets, route: [Stretch], battery_m: Range) -> Hops {
  visits =
    List.filled_by(2 * route.size, index => Visit { at: index / 2, poles: Poles.all[index % 2] })

  // A route may use a span many times, and one search does for all of them.
  var costs = List<List<Cost?>>(), rows = Map<Arrival, Size>()
  for index, visit in visits {
    row = rows.get_or_insert(visit.arrival(route), index)
    if row < index {
      costs.push(costs[row])
    } else {
      approaches = streets.approaches(visit.arrival(route), battery_m)
      costs.push(visits.map(from => approaches.cost_from(from.arrival(route))))
    }
  }

  sources = visits.map(visit => useful_sources(route, costs, visit))
  Hops { route, visits, costs, sources }
}

// No best short turn hops past a stop that it could serve on the way for no more battery.
fn useful_sources(route: [Stretch], costs: [List<Cost?>], to: Visit) -> List<Size> {
  direct = costs[to.index()]
  var sources = List<Size>(), is_wasteful = List.filled(2 * to.at, false)
  for via in reverse 0..2 * to.at {
    second = direct[via] else continue
    if is_wasteful[via] { continue }
    sources.push(via)
    if route[via / 2].stops.is_empty() { continue }
    for from, cost in costs[via][..via / 2 * 2] {
      if cost is some(first) and direct[from] is some(whole) {
        if first.battery_m + second.battery_m <= whole.battery_m { is_wasteful[from] = true }
      }
    }
  }

  sources
}

// This includes driving the span that it hops to.
pub fn Hops.cost(self, from: Visit, to: Visit) -> Cost? { @costs[to.index()][from.index()] }

pub fn Hops.sources_of(self, to: Visit) -> [Size] { @sources[to.index()] }
