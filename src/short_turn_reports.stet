// A route's short turns for each vehicle type, in the dispatcher's terms.
import json { Json }
import ./approach { Streets }
import ./bus_routes { Route }
import ./cut_off
import ./diversion { Stretch }
import ./fleet { Depot, Position, VehicleType }
import ./hops { Hops }
import ./names { Name }
import ./round_rules
import ./route_reports { Leg }
import ./safety
import ./short_turn { MinRounds, Round }
import ./wires { Wires }

pub data Report is Json { route: Name, vehicle_types: List<Advice> }

pub data Advice is Json {
  vehicle_type: Name,
  short_turns: List<ShortTurn>,
  missed_stops: List<Text>,
}

// `rounds` is none if a round uses no battery. `depots` are those that the bus can still get to
// after `min_rounds` rounds.
pub data ShortTurn is Json {
  from: Size,
  to: Size,
  legs: List<Leg>,
  way_back: List<Leg>,
  round_m: Int,
  rounds: Int?,
  depots: List<Name>,
  is_best: Bool,
}

// How many ways a report's searches may weigh between them, before they settle for what they have.
// This keeps it within a request's time.
const report_patience = 1_500_000_000

pub fn report(
  wires: Wires,
  route: Route,
  types: [VehicleType],
  depots: [Depot],
  min_rounds: MinRounds,
) -> Report {
  claim is_report_on(wires, route, types, depots, min_rounds, result)

  path = route_reports.path_of(wires, route)
  found = rounds_by_type(wires, path, types, min_rounds)

  // One search from each depot serves all of the short turns.
  positions =
    found.flat_map(rounds => rounds.map(round => position_after(wires, round, min_rounds)))
  access = depots.map(depot => DepotAccess {
    depot,
    from: cut_off.judge_positions(wires, depot.junction, positions),
  })

  var vehicle_types = List<Advice>()
  for at, vehicle_type in types {
    vehicle_types.push(advise(wires, path, vehicle_type, found[at], min_rounds, access))
  }

  Report { route: route.name, vehicle_types }
}

fn rounds_by_type(
  wires: Wires,
  path: [Stretch],
  types: [VehicleType],
  min_rounds: MinRounds,
) -> List<List<Round>> {
  claim result.size == types.size
  claim every at, rounds in result {
    round_rules.are_offered(wires.spans, path, types[at].battery_range_m, min_rounds, rounds)
  }

  streets = Streets.of(wires.spans)
  longest_m = types.map(vehicle_type => vehicle_type.battery_range_m).max() else return []
  hops = Hops.of(streets, path, longest_m / min_rounds)
  patience = report_patience / types.size
  types.map(vehicle_type => {
    short_turn.find_all(streets, hops, vehicle_type.battery_range_m, min_rounds, patience)
  })
}

// Whether a bus can get to this depot, from each position that's in question.
data DepotAccess { depot: Depot, from: Map<Position, Bool> }

spec fn is_accurate(wires: Wires, access: [DepotAccess]) -> Bool {
  every entry in access {
    every position, answer in entry.from {
      answer == cut_off.can_get_to(wires, position, entry.depot.junction)
    }
  }
}

fn advise(
  wires: Wires,
  path: [Stretch],
  vehicle_type: VehicleType,
  rounds: [Round],
  min_rounds: MinRounds,
  access: [DepotAccess],
) -> Advice {
  proved require is_accurate(wires, access)
  proved require round_rules.are_offered(
    wires.spans, path, vehicle_type.battery_range_m, min_rounds, rounds,
  )
  claim is_advice_for(
    wires,
    path,
    vehicle_type,
    access.map(entry => entry.depot),
    min_rounds,
    result,
  )

  Advice {
    vehicle_type: vehicle_type.name,
    short_turns: rounds.map(round => describe(wires, round, min_rounds, access)),
    missed_stops: route_reports.missed_stops(path, rounds.flat_map(round => round.steps)),
  }
}

fn describe(wires: Wires, round: Round, min_rounds: MinRounds, access: [DepotAccess]) -> ShortTurn {
  proved require is_accurate(wires, access) and lasts_for(wires, round, min_rounds)
  claim shows(wires, round, result) and lasts_as_shown(wires, round, min_rounds, result.rounds)
  claim lists_depots(wires, round, access.map(entry => entry.depot), min_rounds, result.depots)

  ShortTurn {
    from: round.from,
    to: round.to,
    legs: round.steps.map(step => route_reports.describe_step(wires, step)),
    way_back: route_reports.describe_detour(wires, round.way_back),
    round_m: round.legs().sum(leg => wires.spans[leg.span].length_m),
    rounds: rounds_on_a_battery(wires, round, min_rounds),
    depots: depots_after(wires, round, min_rounds, access),
    is_best: round.is_best,
  }
}

spec fn lasts_for(wires: Wires, round: Round, count: Int) -> Bool {
  legs = round_rules.legs_of(round)
  round.steps.size > 0
    and round_rules.is_circuit(wires.spans, legs[0].battery_m, legs)
    and count * round_rules.battery_use(legs) <= legs[0].battery_m
}

fn rounds_on_a_battery(wires: Wires, round: Round, min_rounds: MinRounds) -> Int? {
  proved require lasts_for(wires, round, min_rounds)
  claim lasts_as_shown(wires, round, min_rounds, result)

  (range_m, used_m) = (round.steps[0].leg.battery_m, round.battery_use())
  spec legs = round_rules.legs_of(round)
  proof round_rules.battery_only_falls(wires.spans, safety.Drive { legs })
  prove every count: Size {
    if count * used_m <= range_m { round_rules.can_repeat(wires.spans, legs, count) }
  } by {
    round_rules.circuit_repeats(wires.spans, range_m, legs, count)
  }

  if used_m == 0 { none } else { range_m / used_m }
}

fn depots_after(wires: Wires, round: Round, count: MinRounds, access: [DepotAccess]) -> List<Name> {
  proved require is_accurate(wires, access)
  claim lists_depots(wires, round, access.map(entry => entry.depot), count, result)

  position = position_after(wires, round, count)
  var names = List<Name>()
  for at, entry in access {
    invariant names == names_in_reach(wires, position, access[..at].map(seen => seen.depot))

    if entry.from[position] { names.push(entry.depot.name) }
  }

  names
}

// Where a bus is once it has driven this many rounds.
fn position_after(wires: Wires, round: Round, count: MinRounds) -> Position {
  first = round.steps[0].leg
  battery_m = first.battery_m - count * round.battery_use()
  Position { span: wires.records[first.span].name, poles: :up, battery_m }
}

// ## What a report promises

// It has advice for each vehicle type, in the types' order.
pub spec fn is_report_on(
  wires: Wires,
  route: Route,
  types: [VehicleType],
  depots: [Depot],
  min_rounds: Int,
  sent: Report,
) -> Bool {
  sent.route == route.name and sent.vehicle_types.size == types.size and any path: List<Stretch> {
    route_reports.is_path_of(wires, route, path) and every at, advice in sent.vehicle_types {
      is_advice_for(wires, path, types[at], depots, min_rounds, advice)
    }
  }
}

// What's shown are short turns that keep every rule, on this type's own range.
spec fn is_advice_for(
  wires: Wires,
  path: [Stretch],
  vehicle_type: VehicleType,
  depots: [Depot],
  min_rounds: Int,
  advice: Advice,
) -> Bool {
  advice.vehicle_type == vehicle_type.name and any rounds: List<Round> {
    round_rules.are_offered(wires.spans, path, vehicle_type.battery_range_m, min_rounds, rounds)
      and advice.missed_stops
        == route_reports.stops_not_served(path, rounds.flat_map(round => round.steps))
      and advice.short_turns.size == rounds.size
      and every at, shown in advice.short_turns {
        shows(wires, rounds[at], shown)
          and lasts_as_shown(wires, rounds[at], min_rounds, shown.rounds)
          and lists_depots(wires, rounds[at], depots, min_rounds, shown.depots)
      }
  }
}

spec fn shows(wires: Wires, round: Round, shown: ShortTurn) -> Bool {
  shown.from == round.from
    and shown.to == round.to
    and shown.legs.size == round.steps.size
    and (every at, leg in shown.legs { route_reports.shows_step(wires, round.steps[at], leg) })
    and route_reports.shows_detour(wires, round.way_back, shown.way_back)
    and shown.round_m
      == round_rules.legs_of(round).sum(leg => route_reports.length_of(wires, leg.span))
}

// A bus can drive it as often as the desk says, and its battery wouldn't last for one round more.
spec fn lasts_as_shown(wires: Wires, round: Round, min_rounds: Int, shown: Int?) -> Bool {
  legs = round_rules.legs_of(round)
  used_m = round_rules.battery_use(legs)
  legs.size > 0 and match shown {
    some(count) => count >= min_rounds
      and round_rules.can_repeat(wires.spans, legs, count)
      and (count + 1) * used_m > legs[0].battery_m
    none => used_m == 0 and every count: Size { round_rules.can_repeat(wires.spans, legs, count) }
  }
}

// They're the depots that a vehicle on its first span can get to, with what those rounds leave.
spec fn lists_depots(
  wires: Wires,
  round: Round,
  depots: [Depot],
  min_rounds: Int,
  shown: [Name],
) -> Bool {
  legs = round_rules.legs_of(round)
  legs.size > 0 and legs[0].span < wires.records.size and any position: Position {
    position.span == wires.records[legs[0].span].name
      and position.poles == :up
      and position.battery_m == legs[0].battery_m - min_rounds * round_rules.battery_use(legs)
      and shown == names_in_reach(wires, position, depots)
  }
}

spec fn names_in_reach(wires: Wires, position: Position, depots: [Depot]) -> [Name] {
  depots
    .filter(depot => cut_off.can_get_to(wires, position, depot.junction))
    .map(depot => depot.name)
}
