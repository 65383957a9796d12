// Finds the vehicles that can't get back to their depots.
import json { Json }
import ./driving { Poles }
import ./fleet { VehicleOut }
import ./names { Name }
import ./reach { Arrival, Reach }
import ./wires { Wires }

pub data CutOff is Json { vehicle: Name, depot: Name, span: Name }

pub fn vehicles(wires: Wires, vehicles_out: [VehicleOut]) -> List<CutOff> {
  var cut_off = List<CutOff>()
  for gate, its_vehicles in vehicles_out.group_by(vehicle => vehicle.depot_junction) {
    home = Reach.of(wires.spans, arrivals_at(wires, gate))
    for vehicle in its_vehicles {
      if gets_home(wires, home, vehicle) { continue }
      cut_off.push(CutOff {
        vehicle: vehicle.name,
        depot: vehicle.depot,
        span: vehicle.position.span,
      })
    }
  }

  cut_off.sorted_by(entry => entry.vehicle)
}

fn arrivals_at(wires: Wires, junction: Name) -> List<Arrival> {
  var arrivals = List<Arrival>()
  for span, record in wires.records {
    if record.fields.value.to_junction != junction { continue }
    for poles in Poles.all { arrivals.push(Arrival { span, poles }) }
  }

  arrivals
}

// Nobody says how far along its span a vehicle is, so it has to be able to drive all of it.
fn gets_home(wires: Wires, home: Reach, vehicle: VehicleOut) -> Bool {
  // An engineer may have lowered the type's range since the position was reported.
  battery_m = min(vehicle.position.battery_m, vehicle.battery_range_m)
  span = wires.index_of(vehicle.position.span)
  driving.first_legs(wires.spans, span, vehicle.position.poles, battery_m)
    .any(leg => home.is_within(leg))
}
