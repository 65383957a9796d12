// The dispatcher's next question: along which parts of this route can buses still shuttle? Each
// answer is worked out afresh, from the records as they were at one moment.
import error
import server/db { Tx }
import server/http
import server/verbs { Verbs }
import ./access { Dispatcher }
import ./bus_routes { Route }
import ./disruptions { Outage }
import ./fleet { Depot, VehicleType }
import ./names { Name }
import ./network { Connection }
import ./requests { NoFields }
import ./short_turn { MinRounds }
import ./short_turn_reports { Report }
import ./wires { Wires }

pub fn add_routes(edit router: access.Router) {
  // A long route in a large city can take longer than a request usually may.
  router.with(http.Options { slow: :finish }, group => {
    group.read("GET /short-turns/:route", show_short_turns)
    group.read("POST /short-turns/:route/preview", preview)
  })
}

data Preferences is http.Query { min_rounds: MinRounds = 1 }

data Records {
  route: Route,
  spans: List<network.Span>,
  connections: List<Connection>,
  depots: List<Depot>,
  vehicle_types: List<VehicleType>,
  outages: List<Outage>,
}

fn Records.load(edit tx: Tx, route: Name) -> Records {
  Records {
    route: error.found(bus_routes.route_named(edit tx, route)),
    spans: network.spans(edit tx),
    connections: network.connections(edit tx),
    depots: fleet.depots(edit tx),
    vehicle_types: fleet.vehicle_types(edit tx),
    outages: disruptions.in_force(edit tx),
  }
}

// Whether this is a true report on these records, with these outages in force.
spec fn Records.is_answer(self, outages: [Outage], min_rounds: Int, sent: Report) -> Bool {
  any today: Wires {
    today.are_of(@spans, @connections, @depots.map(depot => depot.junction), outages)
      and short_turn_reports.is_report_on(today, @route, @vehicle_types, @depots, min_rounds, sent)
  }
}

spec fn Records.is_preview(self, planned: Outage, min_rounds: Int, sent: Report) -> Bool {
  @is_answer(@outages + [planned], min_rounds, sent)
}

fn Records.report(self, min_rounds: MinRounds) -> Report {
  claim @is_answer(@outages, min_rounds, result)

  today = Wires.of(@spans, @connections, @depots.map(depot => depot.junction), @outages)
  short_turn_reports.report(today, @route, @vehicle_types, @depots, min_rounds)
}

// This runs after the snapshot has ended, so that it holds neither a connection nor the core.
fn answer(request: http.Request, records: Records, preferences: Preferences) -> Report {
  claim if succeeds {
    records.is_answer(records.outages, preferences.min_rounds, result)
  }

  request.compute(() => records.report(preferences.min_rounds))
}

fn show_short_turns(
  _: Dispatcher,
  request: http.Request,
  route: Name,
  preferences: Preferences,
  _: NoFields,
) -> Report {
  claim if succeeds {
    any Records.load(_, asked) returned loaded {
      asked == route and loaded.is_answer(loaded.outages, preferences.min_rounds, result)
    }
  }

  records = db.snapshot(tx => Records.load(edit tx, route))
  answer(request, records, preferences)
}

// Answers as if this outage were in force as well as the others.
fn preview(
  _: Dispatcher,
  request: http.Request,
  route: Name,
  preferences: Preferences,
  planned: Outage,
) -> Report {
  claim if succeeds {
    any Records.load(_, asked) returned loaded {
      asked == route and loaded.is_preview(planned, preferences.min_rounds, result)
    }
  }

  var records = db.snapshot(tx => {
    loaded = Records.load(edit tx, route)
    planned.check_names(edit tx)
    loaded
  })

  records.outages.push(planned)
  answer(request, records, preferences)
}
