// The dispatcher's next question: along which parts of this route can buses still shuttle? Each
// answer is worked out afresh, from the records as they were at one moment.
import error
import server/db { Tx }
import server/http
import server/verbs { Verbs }
import ./access { Dispatcher }
import ./bus_routes { Route }
import ./disruptions { Outage }
import ./fleet { Depot, VehicleType }
import ./names { Name }
import ./network { Connection }
import ./short_turn { MinRounds }
import ./short_turn_reports { Report }
import ./wires { Wires }

pub fn add_routes(edit router: access.Router) {
  // A long route in a large city can take longer than a request usually may.
  router.with(http.Options { slow: :finish }, group => {
    group.read("GET /short-turns/:route", show_short_turns)
    group.read("POST /short-turns/:route/preview", preview)
  })
}

data Preferences is http.Query { min_rounds: MinRounds = 1 }

data Records {
  route: Route,
  spans: List<network.Span>,
  connections: List<Connection>,
  depots: List<Depot>,
  vehicle_types: List<VehicleType>,
  outage: Outage,
}

fn Records.load(edit tx: Tx, route: Name) -> Records {
  Records {
    route: error.found(bus_routes.route_named(edit tx, route)),
    spans: network.spans(edit tx),
    connections: network.connections(edit tx),
    depots: fleet.depots(edit tx),
    vehicle_types: fleet.vehicle_types(edit tx),
    outage: disruptions.in_force(edit tx),
  }
}

fn Records.report(self, min_rounds: MinRounds) -> Report {
  today = Wires.of(@spans, @connections, @depots.map(depot => depot.junction), @outage)
  short_turn_reports.report(today, @route, @vehicle_types, @depots, min_rounds)
}

// This runs after the snapshot has ended, so that it holds neither a connection nor the core.
fn answer(request: http.Request, records: Records, preferences: Preferences) -> Report {
  request.compute(() => records.report(preferences.min_rounds))
}

fn show_short_turns(
  _: Dispatcher,
  request: http.Request,
  route: Name,
  preferences: Preferences,
) -> Report {
  records = db.snapshot(tx => Records.load(edit tx, route))
  answer(request, records, preferences)
}

// Answers as if this outage were in force as well as the others.
fn preview(
  _: Dispatcher,
  request: http.Request,
  route: Name,
  preferences: Preferences,
  planned: Outage,
) -> Report {
  var records = db.snapshot(tx => {
    loaded = Records.load(edit tx, route)
    planned.check_names(edit tx)
    loaded
  })

  records.outage.add(planned)
  answer(request, records, preferences)
}
