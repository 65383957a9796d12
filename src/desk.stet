// The dispatcher's question: what do the disruptions mean for the buses? Each answer is worked out
// afresh, from the records as they were at one moment.
import json { Json }
import server/db { Tx }
import server/http
import server/verbs { Verbs }
import ./access { Dispatcher }
import ./bus_routes { Route }
import ./cut_off { CutOff }
import ./disruptions { Outage }
import ./diversion { StopWorth }
import ./fleet { VehicleOut, VehicleType }
import ./names { Name }
import ./network { Connection }
import ./requests { NoFields }
import ./route_reports { RouteReport }
import ./wires { Wires }

pub fn add_routes(edit router: access.Router) {
  // A wide shutdown in a large city can take longer than a request usually may.
  router.with(http.Options { slow: :finish }, group => {
    group.read("GET /diversions", show_diversions)
    group.read("POST /diversions/preview", preview)
  })
}

data Preferences is http.Query { stop_worth_m: StopWorth = 1_000 }

data Report is Json { routes: List<RouteReport>, cut_off: List<CutOff> }

data Records {
  spans: List<network.Span>,
  connections: List<Connection>,
  depot_junctions: List<Name>,
  routes: List<Route>,
  vehicle_types: List<VehicleType>,
  vehicles_out: List<VehicleOut>,
  outages: List<Outage>,
}

fn Records.load(edit tx: Tx) -> Records {
  Records {
    spans: network.spans(edit tx),
    connections: network.connections(edit tx),
    depot_junctions: fleet.depot_junctions(edit tx),
    routes: bus_routes.routes(edit tx),
    vehicle_types: fleet.vehicle_types(edit tx),
    vehicles_out: fleet.vehicles_out(edit tx),
    outages: disruptions.in_force(edit tx),
  }
}

// Whether this is a true report on these records, with these outages in force.
spec fn Records.is_answer(self, outages: [Outage], sent: Report) -> Bool {
  any today: Wires {
    any ordinary: Wires {
      today.are_of(@spans, @connections, @depot_junctions, outages)
        and ordinary.are_of(@spans, @connections, @depot_junctions, [])
        and route_reports.cover(ordinary, today, @routes, @vehicle_types, sent.routes)
        and route_reports.leave_no_bus_stranded(ordinary, today, @routes, sent.routes)
        and cut_off.are_listed(today, @vehicles_out, sent.cut_off)
    }
  }
}

spec fn Records.is_preview(self, planned: Outage, sent: Report) -> Bool {
  @is_answer(@outages + [planned], sent)
}

fn Records.report(self, stop_worth: StopWorth) -> Report {
  claim @is_answer(@outages, result)

  ordinary = Wires.of(@spans, @connections, @depot_junctions, [])
  today = Wires.of(@spans, @connections, @depot_junctions, @outages)
  routes = route_reports.reports(ordinary, today, @routes, @vehicle_types, stop_worth)
  proof route_reports.cover_strands_no_bus(ordinary, today, @routes, @vehicle_types, routes)
  Report { routes, cut_off: cut_off.vehicles(today, @vehicles_out) }
}

// This runs after the snapshot has ended, so that it holds neither a connection nor the core.
fn answer(request: http.Request, records: Records, preferences: Preferences) -> Report {
  claim if succeeds { records.is_answer(records.outages, result) }

  request.compute(() => records.report(preferences.stop_worth_m))
}

fn show_diversions(
  _: Dispatcher,
  request: http.Request,
  preferences: Preferences,
  _: NoFields,
) -> Report {
  claim if succeeds {
    any Records.load(_) returned loaded { loaded.is_answer(loaded.outages, result) }
  }

  records = db.snapshot(tx => Records.load(edit tx))
  answer(request, records, preferences)
}

// Answers as if this outage were in force as well as the others.
fn preview(
  _: Dispatcher,
  request: http.Request,
  preferences: Preferences,
  planned: Outage,
) -> Report {
  claim if succeeds {
    any Records.load(_) returned loaded { loaded.is_preview(planned, result) }
  }

  var records = db.snapshot(tx => {
    planned.check_names(edit tx)
    Records.load(edit tx)
  })

  records.outages.push(planned)
  answer(request, records, preferences)
}
