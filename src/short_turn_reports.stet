// A route's short turns for each vehicle type, in the dispatcher's terms.
import json { Json }
import ./approach { Streets }
import ./bus_routes { Route }
import ./diversion { Step, Stretch }
import ./driving { Range }
import ./fleet { VehicleType }
import ./hops { Hops }
import ./names { Name }
import ./route_reports { Leg }
import ./short_turn { MinRounds, Round }
import ./wires { Wires }

pub data Report is Json { route: Name, vehicle_types: List<Advice> }

pub data Advice is Json {
  vehicle_type: Name,
  short_turns: List<ShortTurn>,
  missed_stops: List<Text>,
}

// `rounds` is none if a round uses no battery.
pub data ShortTurn is Json {
  from: Size,
  to: Size,
  legs: List<Leg>,
  way_back: List<Leg>,
  round_m: Int,
  rounds: Int?,
  is_best: Bool,
}

// How many ways one search may weigh before it settles for what it has, and all of a report's
// searches between them. Each type has three.
const search_patience = 300_000_000
const report_patience = 3_000_000_000

pub fn report(wires: Wires, route: Route, types: [VehicleType], min_rounds: MinRounds) -> Report {
  streets = Streets.of(wires.spans)
  longest_m = types.map(vehicle_type => vehicle_type.battery_range_m).max() else 0
  hops = Hops.of(streets, route_reports.path_of(wires, route), longest_m / min_rounds)
  patience = min(search_patience, report_patience / max(3 * types.size, 1))
  vehicle_types = types.map(vehicle_type => {
    rounds = short_turn.find_all(streets, hops, vehicle_type.battery_range_m, min_rounds, patience)
    advise(wires, hops.route, vehicle_type, rounds)
  })

  Report { route: route.name, vehicle_types }
}

fn advise(wires: Wires, path: [Stretch], vehicle_type: VehicleType, rounds: [Round]) -> Advice {
  Advice {
    vehicle_type: vehicle_type.name,
    short_turns: rounds.map(round => describe(wires, vehicle_type.battery_range_m, round)),
    missed_stops: route_reports.missed_stops(path, rounds.flat_map(round => round.steps)),
  }
}

fn describe(wires: Wires, range_m: Range, round: Round) -> ShortTurn {
  legs = round.legs()
  used_m = round.battery_use()
  ShortTurn {
    from: round.from,
    to: round.to,
    legs: round.steps.map(step => route_reports.describe_step(wires, step)),
    way_back: round.way_back.map(leg => route_reports.describe_step(wires, Step {
      leg,
      stretch: none,
    })),
    round_m: legs.sum(leg => wires.spans[leg.span].length_m),
    rounds: if used_m == 0 { none } else { range_m / used_m },
    is_best: round.is_best,
  }
}
