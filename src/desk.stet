// The dispatcher's question: what do the disruptions mean for the buses? Each answer is worked out
// afresh, from the records as they were at one moment.
import json { Json }
import server/db { Tx }
import server/http
import server/verbs { Verbs }
import ./access { Dispatcher }
import ./bus_routes { Route }
import ./cut_off { CutOff }
import ./disruptions { Outage }
import ./diversion { StopWorth }
import ./fleet { VehicleOut, VehicleType }
import ./network { Connection }
import ./route_reports { RouteReport }
import ./wires { Wires }

pub fn add_routes(edit router: http.Router<Text>) {
  // A wide shutdown in a large city can take longer than a request usually may.
  router.with(http.Options { slow: :finish }, group => {
    group.read("GET /diversions", show_diversions)
    group.read("POST /diversions/preview", preview)
  })
}

data Preferences is http.Query { stop_worth_m: StopWorth = 1_000 }

data Report is Json { routes: List<RouteReport>, cut_off: List<CutOff> }

data Records {
  spans: List<network.Span>,
  connections: List<Connection>,
  routes: List<Route>,
  vehicle_types: List<VehicleType>,
  vehicles_out: List<VehicleOut>,
  outage: Outage,
}

fn Records.load(edit tx: Tx) -> Records {
  Records {
    spans: network.spans(edit tx),
    connections: network.connections(edit tx),
    routes: bus_routes.routes(edit tx),
    vehicle_types: fleet.vehicle_types(edit tx),
    vehicles_out: fleet.vehicles_out(edit tx),
    outage: disruptions.in_force(edit tx),
  }
}

fn Records.report(self, stop_worth: StopWorth) -> Report {
  today = Wires.of(@spans, @connections, @outage)
  Report {
    routes: @routes.filter_map(
      route => route_reports.report(today, route, @vehicle_types, stop_worth)
    ),
    cut_off: cut_off.vehicles(today, @vehicles_out),
  }
}

// The search runs after the snapshot has ended, so that it holds neither a connection nor the core.
fn show_diversions(_: Dispatcher, request: http.Request, preferences: Preferences) -> Report {
  records = db.snapshot(tx => Records.load(edit tx))
  request.compute(() => records.report(preferences.stop_worth_m))
}

// Answers as if this outage were in force as well as the others.
fn preview(
  _: Dispatcher,
  request: http.Request,
  preferences: Preferences,
  planned: Outage,
) -> Report {
  var records = db.snapshot(tx => {
    planned.check_names(edit tx)
    Records.load(edit tx)
  })

  records.outage.add(planned)
  request.compute(() => records.report(preferences.stop_worth_m))
}
