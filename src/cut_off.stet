// Finds the vehicles that can't get back to their depots.
import json { Json }
import ./driving { Leg, Poles }
import ./fleet { Position, VehicleOut }
import ./names { Name }
import ./reach { Arrival, Reach }
import ./safety { Drive }
import ./wires { Wires }

pub data CutOff is Json { vehicle: Name, depot: Name, span: Name }

pub fn vehicles(wires: Wires, vehicles_out: [VehicleOut]) -> List<CutOff> {
  claim are_listed(wires, vehicles_out, result)

  var cut_off = List<CutOff>()
  by_gate = vehicles_out.group_by(vehicle => vehicle.depot_junction)
  for gate, its_vehicles in by_gate {
    invariant every vehicle in vehicles_out {
      _rest.has(vehicle.depot_junction) or is_told(wires, vehicle, cut_off)
    }

    invariant are_stranded(wires, vehicles_out, cut_off)

    prove every vehicle in vehicles_out {
      if vehicle.depot_junction == gate { its_vehicles.has(vehicle) }
    }

    prove every vehicle in its_vehicles {
      vehicle.depot_junction == gate and vehicles_out.has(vehicle)
    }

    cut_off.append(cut_off_from(wires, gate, its_vehicles))
  }

  cut_off.sorted_by(entry => entry.vehicle)
}

fn cut_off_from(wires: Wires, gate: Name, its_vehicles: [VehicleOut]) -> List<CutOff> {
  proved require every vehicle in its_vehicles { vehicle.depot_junction == gate }
  claim are_listed(wires, its_vehicles, result)

  goals = arrivals_at(wires, gate)
  home = Reach.of(wires.spans, goals)
  var cut_off = List<CutOff>()
  for vehicle in its_vehicles {
    // An engineer may have lowered the type's range since the position was reported.
    battery_m = min(vehicle.position.battery_m, vehicle.battery_range_m)
    position = Position { ..vehicle.position, battery_m }
    if gets_home(wires, home, position, gate, proof_only(goals)) { continue }
    cut_off.push(CutOff {
      vehicle: vehicle.name,
      depot: vehicle.depot,
      span: vehicle.position.span,
    })
  }

  cut_off
}

// For each of these positions, whether a vehicle there can get to the junction.
pub fn judge_positions(wires: Wires, gate: Name, positions: [Position]) -> Map<Position, Bool> {
  claim every position, answer in result { answer == can_get_to(wires, position, gate) }

  goals = arrivals_at(wires, gate)
  home = Reach.of(wires.spans, goals)
  var answers = Map<Position, Bool>()
  for position in positions {
    answers[position] = gets_home(wires, home, position, gate, proof_only(goals))
  }

  answers
}

fn arrivals_at(wires: Wires, junction: Name) -> List<Arrival> {
  claim are_arrivals_at(wires, junction, result)

  var arrivals = List<Arrival>()
  for span, record in wires.records {
    if record.fields.value.to_junction != junction { continue }
    for poles in Poles.all { arrivals.push(Arrival { span, poles }) }
  }

  arrivals
}

// Nobody says how far along its span a vehicle is, so it has to be able to drive all of it.
fn gets_home(
  wires: Wires,
  home: Reach,
  position: Position,
  gate: Name,
  goals: ProofOnly<List<Arrival>>,
) -> Bool {
  proved require home.is_of(wires.spans, goals) and are_arrivals_at(wires, gate, goals)
  claim result == can_get_to(wires, position, gate)

  span = wires.index_of(position.span)
  starts = driving.first_legs(wires.spans, span, position.poles, position.battery_m)
  starts.any(leg => home.is_within(leg))
}

// ## What the list promises

// It has every vehicle that can't get home, and no other.
pub spec fn are_listed(wires: Wires, vehicles_out: [VehicleOut], listed: [CutOff]) -> Bool {
  (every vehicle in vehicles_out { is_told(wires, vehicle, listed) })
    and are_stranded(wires, vehicles_out, listed)
}

spec fn is_told(wires: Wires, vehicle: VehicleOut, listed: [CutOff]) -> Bool {
  can_get_home(wires, vehicle) or any entry in listed { is_about(entry, vehicle) }
}

spec fn are_stranded(wires: Wires, vehicles_out: [VehicleOut], listed: [CutOff]) -> Bool {
  every entry in listed {
    any vehicle in vehicles_out {
      is_about(entry, vehicle) and not can_get_home(wires, vehicle)
    }
  }
}

spec fn is_about(entry: CutOff, vehicle: VehicleOut) -> Bool {
  entry.vehicle == vehicle.name
    and entry.depot == vehicle.depot
    and entry.span == vehicle.position.span
}

// It has no more battery than was reported or its type has.
spec fn can_get_home(wires: Wires, vehicle: VehicleOut) -> Bool {
  battery_m = min(vehicle.position.battery_m, vehicle.battery_range_m)
  can_get_to(wires, Position { ..vehicle.position, battery_m }, vehicle.depot_junction)
}

pub spec fn can_get_to(wires: Wires, position: Position, gate: Name) -> Bool {
  any drive: Drive { is_way_home(wires, position, gate, drive) }
}

spec fn is_way_home(wires: Wires, position: Position, gate: Name, drive: Drive) -> Bool {
  drive.keeps_the_rules(wires.spans)
    and is_start(wires, position, drive.legs[0])
    and leads_to(wires, drive.legs[drive.legs.size - 1].span, gate)
}

// It drives the span that it's on.
spec fn is_start(wires: Wires, position: Position, leg: Leg) -> Bool {
  wires.records.get(leg.span) is some(record)
    and record.name == position.span
    and safety.is_sound(wires.spans, position.battery_m, leg)
    and (position.poles == :up or leg.poles == :down)
}

spec fn leads_to(wires: Wires, span: Int, junction: Name) -> Bool {
  wires.records.get(span) is some(record) and record.fields.value.to_junction == junction
}

spec fn are_arrivals_at(wires: Wires, junction: Name, arrivals: [Arrival]) -> Bool {
  every arrival: Arrival {
    arrivals.has(arrival) == leads_to(wires, arrival.span, junction)
  }
}
