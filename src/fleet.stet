// The vehicles, their types and depots, and where each is now.
import error
import format
import json { Json }
import sql { Row }
import server/db { Tx }
import server/verbs { Verbs }
import ./access { Dispatcher, Engineer }
import ./driving { Poles, Range }
import ./names { Name }
import ./requests { NoFields }

pub fn add_routes(edit router: access.Router) {
  router.query("GET /vehicle-types", list_vehicle_types)
  router.change("PUT /vehicle-types/:name", put_vehicle_type)
  router.change("DELETE /vehicle-types/:name", delete_vehicle_type)
  router.read("GET /depots", list_depots)
  router.change("PUT /depots/:name", put_depot)
  router.change("DELETE /depots/:name", delete_depot)
  router.read("GET /vehicles", list_vehicles)
  router.change("PUT /vehicles/:name", put_vehicle)
  router.change("DELETE /vehicles/:name", delete_vehicle)
  router.read("GET /positions", list_positions)
  router.change("PUT /positions/:vehicle", put_position)
  router.change("DELETE /positions/:vehicle", delete_position)
}

// ## Vehicle types

// A type without a battery has a range of 0.
pub data VehicleType is Json, Row { name: Name, battery_range_m: Range }
data VehicleTypeFields is Json { battery_range_m: Range }

pub fn vehicle_types(edit tx: Tx) -> List<VehicleType> {
  tx.all<VehicleType>("select * from vehicle_type order by name")
}

fn list_vehicle_types(_: Dispatcher, edit tx: Tx, _: NoFields) -> List<VehicleType> {
  vehicle_types(edit tx)
}

fn put_vehicle_type(_: Engineer, edit tx: Tx, name: Name, fields: VehicleTypeFields) {
  tx.execute("""
    insert into vehicle_type (name, battery_range_m) values ({name}, {fields.battery_range_m})
    on conflict (name) do update set battery_range_m = excluded.battery_range_m
    """)
}

fn delete_vehicle_type(_: Engineer, edit tx: Tx, name: Name, _: NoFields) {
  tx.must_change("delete from vehicle_type where name = {name}")
}

// ## Depots

// A vehicle is home when it has driven any span that ends at its depot's junction.
pub data Depot is Json, Row { name: Name, junction: Name }
data DepotFields is Json { junction: Name }

pub fn depots(edit tx: Tx) -> List<Depot> { tx.all<Depot>("select * from depot order by name") }

pub fn depot_junctions(edit tx: Tx) -> List<Name> { tx.all<Name>("select junction from depot") }

fn list_depots(_: Dispatcher, _: NoFields) -> List<Depot> {
  db.all<Depot>("select * from depot order by name")
}

fn put_depot(_: Engineer, edit tx: Tx, name: Name, fields: DepotFields) {
  tx.execute("""
    insert into depot (name, junction) values ({name}, {fields.junction})
    on conflict (name) do update set junction = excluded.junction
    """)
}

fn delete_depot(_: Engineer, edit tx: Tx, name: Name, _: NoFields) {
  tx.must_change("delete from depot where name = {name}")
}

// ## Vehicles

data Vehicle is Json, Row { name: Name, vehicle_type: Name, depot: Name }
data VehicleFields is Json { vehicle_type: Name, depot: Name }

fn list_vehicles(_: Dispatcher, _: NoFields) -> List<Vehicle> {
  db.all<Vehicle>("select * from vehicle order by name")
}

fn put_vehicle(_: Engineer, edit tx: Tx, name: Name, fields: VehicleFields) {
  tx.execute("""
    insert into vehicle (name, vehicle_type, depot)
    values ({name}, {fields.vehicle_type}, {fields.depot})
    on conflict (name) do update set vehicle_type = excluded.vehicle_type, depot = excluded.depot
    """)
}

fn delete_vehicle(_: Engineer, edit tx: Tx, name: Name, _: NoFields) {
  tx.must_change("delete from vehicle where name = {name}")
}

// ## Positions
// Dispatchers report these. A vehicle that has none is in its depot.

pub data Position is Json, Row { span: Name, poles: Poles, battery_m: Range }
data VehiclePosition is Json, Row { vehicle: Name, position: format.Flat<Position> }

// A vehicle that has a position, and what decides whether it can get home from there.
pub data VehicleOut is Row {
  name: Name,
  battery_range_m: Range,
  depot: Name,
  depot_junction: Name,
  position: Position,
}

pub fn vehicles_out(edit tx: Tx) -> List<VehicleOut> {
  tx.all<VehicleOut>("""
    select vehicle.name, battery_range_m, vehicle.depot, depot.junction as depot_junction,
      span, poles, battery_m
    from vehicle_position
      join vehicle on vehicle.name = vehicle_position.vehicle
      join vehicle_type on vehicle_type.name = vehicle.vehicle_type
      join depot on depot.name = vehicle.depot
    """)
}

fn list_positions(_: Dispatcher, _: NoFields) -> List<VehiclePosition> {
  db.all<VehiclePosition>("select * from vehicle_position order by vehicle")
}

fn put_position(_: Dispatcher, edit tx: Tx, vehicle: Name, position: Position) {
  range_m = error.found(tx.one<Range>("""
    select battery_range_m from vehicle_type
    where name = (select vehicle_type from vehicle where vehicle.name = {vehicle})
    """))
  if position.battery_m > range_m {
    fail error.conflict("That's more battery than the vehicle's type has.", code: "inconsistent")
  }

  tx.execute("""
    insert into vehicle_position (vehicle, span, poles, battery_m)
    values ({vehicle}, {position.span}, {position.poles}, {position.battery_m})
    on conflict (vehicle) do update
    set span = excluded.span, poles = excluded.poles, battery_m = excluded.battery_m
    """)
}

fn delete_position(_: Dispatcher, edit tx: Tx, vehicle: Name, _: NoFields) {
  tx.must_change("delete from vehicle_position where vehicle = {vehicle}")
}
