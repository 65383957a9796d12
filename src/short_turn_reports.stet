// A route's short turns for each vehicle type, in the dispatcher's terms.
import json { Json }
import ./approach { Streets }
import ./bus_routes { Route }
import ./cut_off
import ./diversion { Step, Stretch }
import ./fleet { Depot, Position, VehicleType }
import ./hops { Hops }
import ./names { Name }
import ./route_reports { Leg }
import ./short_turn { MinRounds, Round }
import ./wires { Wires }

pub data Report is Json { route: Name, vehicle_types: List<Advice> }

pub data Advice is Json {
  vehicle_type: Name,
  short_turns: List<ShortTurn>,
  missed_stops: List<Text>,
}

// `rounds` is none if a round uses no battery. `depots` are those that the bus can still get to
// after `min_rounds` rounds.
pub data ShortTurn is Json {
  from: Size,
  to: Size,
  legs: List<Leg>,
  way_back: List<Leg>,
  round_m: Int,
  rounds: Int?,
  depots: List<Name>,
  is_best: Bool,
}

// How many ways a report's searches may weigh between them, before they settle for what they have.
// This keeps it within a request's time.
const report_patience = 1_500_000_000

pub fn report(
  wires: Wires,
  route: Route,
  types: [VehicleType],
  depots: [Depot],
  min_rounds: MinRounds,
) -> Report {
  path = route_reports.path_of(wires, route)
  found = rounds_by_type(wires, path, types, min_rounds)

  // One search from each depot serves all of the short turns.
  positions =
    found.flat_map(rounds => rounds.map(round => position_after(wires, round, min_rounds)))
  access = depots.map(depot => DepotAccess {
    depot: depot.name,
    from: cut_off.judge_positions(wires, depot.junction, positions),
  })

  vehicle_types = List.filled_by(types.size, at => Advice {
    vehicle_type: types[at].name,
    short_turns: found[at].map(round => describe(wires, round, min_rounds, access)),
    missed_stops: route_reports.missed_stops(path, found[at].flat_map(round => round.steps)),
  })

  Report { route: route.name, vehicle_types }
}

fn rounds_by_type(
  wires: Wires,
  path: [Stretch],
  types: [VehicleType],
  min_rounds: MinRounds,
) -> List<List<Round>> {
  streets = Streets.of(wires.spans)
  longest_m = types.map(vehicle_type => vehicle_type.battery_range_m).max() else return []
  hops = Hops.of(streets, path, longest_m / min_rounds)
  patience = report_patience / types.size
  types.map(vehicle_type => {
    short_turn.find_all(streets, hops, vehicle_type.battery_range_m, min_rounds, patience)
  })
}

// Whether a bus can get to this depot, from each position that's in question.
data DepotAccess { depot: Name, from: Map<Position, Bool> }

// Where a bus is once it has driven this many rounds.
fn position_after(wires: Wires, round: Round, count: MinRounds) -> Position {
  first = round.steps[0].leg
  battery_m = first.battery_m - count * round.battery_use()
  Position { span: wires.records[first.span].name, poles: :up, battery_m }
}

fn describe(wires: Wires, round: Round, min_rounds: MinRounds, access: [DepotAccess]) -> ShortTurn {
  legs = round.legs()
  used_m = round.battery_use()
  position = position_after(wires, round, min_rounds)
  ShortTurn {
    from: round.from,
    to: round.to,
    legs: round.steps.map(step => route_reports.describe_step(wires, step)),
    way_back: round.way_back.map(leg => route_reports.describe_step(wires, Step {
      leg,
      stretch: none,
    })),
    round_m: legs.sum(leg => wires.spans[leg.span].length_m),
    rounds: if used_m == 0 { none } else { legs[0].battery_m / used_m },
    depots: access.filter(entry => entry.from[position]).map(entry => entry.depot),
    is_best: round.is_best,
  }
}
