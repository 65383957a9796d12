// The routes that buses ordinarily drive, and the stops that each serves.
import json { Json }
import sql { Row }
import server/db { Tx }
import server/verbs { Verbs }
import ./access { Dispatcher, Engineer }
import ./names { Name }
import ./requests { NoFields }

pub fn add_routes(edit router: access.Router) {
  router.query("GET /routes", list_routes)
  router.change("PUT /routes/:name", put_route)
  router.change("DELETE /routes/:name", delete_route)
}

// A span of a route, and the stops that the route serves along it, in order.
pub data Stretch is Json, Row { span: Name, stops: List<Name> = [] }

type Path = List<Stretch> where 1 <= it.size <= 1_000, "must have 1 to 1,000 spans"

// A report lists a route's missed stops once for each vehicle type. This isn't part of `Path`, so
// that a route that was saved with more can still be read.
type NewPath = Path
  where it.sum(stretch => stretch.stops.size) <= 1_000, "must have at most 1,000 stops"

pub data Route is Json { name: Name, path: Path }
data RouteFields is Json { path: NewPath }

// A foreign key holds each row to a connection from the span before it.
data StretchRow is Row { route: Name, position: Int, previous_span: Name?, stretch: Stretch }

pub fn routes(edit tx: Tx) -> List<Route> {
  var paths = Map<Name, List<Stretch>>()
  for row in tx.all<StretchRow>("select * from stretch order by route, position") {
    paths.get_or_insert(row.route, []).push(row.stretch)
  }

  paths.map((name, path) => Route { name, path })
}

pub fn route_named(edit tx: Tx, name: Name) -> Route? {
  rows = tx.all<StretchRow>("select * from stretch where route = {name} order by position")
  if rows.is_empty() { return none }
  Route { name, path: rows.map(row => row.stretch) }
}

fn list_routes(_: Dispatcher, edit tx: Tx, _: NoFields) -> List<Route> { routes(edit tx) }

fn put_route(_: Engineer, edit tx: Tx, name: Name, route: RouteFields) {
  rows = List.filled_by(route.path.size, position => StretchRow {
    route: name,
    position,
    previous_span: route.path.get(position - 1)?.span,
    stretch: route.path[position],
  })

  tx.execute("insert into route (name) values ({name}) on conflict do nothing")
  tx.execute("delete from stretch where route = {name}")
  _ = tx.insert_all_into("stretch", rows)
}

fn delete_route(_: Engineer, edit tx: Tx, name: Name, _: NoFields) {
  tx.must_change("delete from route where name = {name}")
}
