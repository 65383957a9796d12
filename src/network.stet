// The engineers' record of the streets and the wires above them.
import error
import format
import json { Json }
import sql { Row }
import server/db { Tx }
import server/verbs { Verbs }
import ./access { Dispatcher, Engineer }
import ./disruptions
import ./driving { Length }
import ./names { Name }
import ./refusals
import ./requests { NoFields }

pub fn add_routes(edit router: access.Router) {
  router.read("GET /streets", list_streets)
  router.change("PUT /streets/:name", put_street)
  router.change("DELETE /streets/:name", delete_street)
  router.read("GET /sections", list_sections)
  router.change("PUT /sections/:name", put_section)
  router.change("DELETE /sections/:name", delete_section)
  router.read("GET /junctions", list_junctions)
  router.change("PUT /junctions/:name", put_junction)
  router.change("DELETE /junctions/:name", delete_junction)
  router.query("GET /spans", list_spans)
  router.change("PUT /spans/:name", put_span)
  router.change("DELETE /spans/:name", delete_span)
  router.query("GET /connections", list_connections)
  router.change("PUT /connections/:from_span/:to_span", put_connection)
  router.change("DELETE /connections/:from_span/:to_span", delete_connection)
}

// ## Streets, power sections and junctions
// These are only names. They're recorded so that a misspelled one is refused, since it could
// otherwise leave a span open when its street is closed.

fn list_streets(_: Dispatcher, _: NoFields) -> List<Text> {
  db.all<Text>("select name from street order by name")
}

fn put_street(_: Engineer, edit tx: Tx, name: Name, _: NoFields) {
  tx.execute("insert into street (name) values ({name}) on conflict do nothing")
}

fn delete_street(_: Engineer, edit tx: Tx, name: Name, _: NoFields) {
  tx.must_change("delete from street where name = {name}")
}

fn list_sections(_: Dispatcher, _: NoFields) -> List<Text> {
  db.all<Text>("select name from section order by name")
}

fn put_section(_: Engineer, edit tx: Tx, name: Name, _: NoFields) {
  tx.execute("insert into section (name) values ({name}) on conflict do nothing")
}

fn delete_section(_: Engineer, edit tx: Tx, name: Name, _: NoFields) {
  tx.must_change("delete from section where name = {name}")
}

fn list_junctions(_: Dispatcher, _: NoFields) -> List<Text> {
  db.all<Text>("select name from junction order by name")
}

fn put_junction(_: Engineer, edit tx: Tx, name: Name, _: NoFields) {
  tx.execute("insert into junction (name) values ({name}) on conflict do nothing")
}

fn delete_junction(_: Engineer, edit tx: Tx, name: Name, _: NoFields) {
  tx.must_change("delete from junction where name = {name}")
}

// ## Spans

// One direction of a street, from one junction to the next.
pub data SpanFields is Json, Row {
  street: Name,
  from_junction: Name,
  to_junction: Name,
  length_m: Length,
  section: Name? = none,  // The power section that feeds its wire. An unwired span has none.
  can_raise_poles: Bool = false,
}

pub data Span is Json, Row { name: Name, fields: format.Flat<SpanFields> }

pub fn spans(edit tx: Tx) -> List<Span> { tx.all<Span>("select * from span order by name") }

fn list_spans(_: Dispatcher, edit tx: Tx, _: NoFields) -> List<Span> { spans(edit tx) }

fn put_span(_: Engineer, edit tx: Tx, name: Name, span: SpanFields) {
  if span.can_raise_poles and span.section is none {
    fail error.bad_request("Poles can't be raised on a span that has no wire.")
  }

  replaced = tx.one<Span>("select * from span where name = {name}")
  tx.execute("""
    insert into span (name, street, from_junction, to_junction, length_m, section, can_raise_poles)
    values ({name}, {span.street}, {span.from_junction}, {span.to_junction}, {span.length_m},
      {span.section}, {span.can_raise_poles})
    on conflict (name) do update set street = excluded.street,
      from_junction = excluded.from_junction, to_junction = excluded.to_junction,
      length_m = excluded.length_m, section = excluded.section,
      can_raise_poles = excluded.can_raise_poles
    """)

  // This comes last, so that a misspelled street is refused as one. A refusal undoes the rest.
  if replaced is some(before) {
    disruptions.check_span_change(edit tx, before, Span { name, fields: format.Flat(span) })
  }
}

fn delete_span(_: Engineer, edit tx: Tx, name: Name, _: NoFields) {
  tx.must_change("delete from span where name = {name}")
}

// ## Connections

// A turn that a bus may take at a junction. Where it isn't wired, the road allows it but the
// overhead has no switch for it.
pub data Connection is Json, Row { junction: Name, from_span: Name, to_span: Name, is_wired: Bool }
data ConnectionFields is Json { is_wired: Bool }

pub fn connections(edit tx: Tx) -> List<Connection> {
  tx.all<Connection>("select * from connection order by from_span, to_span")
}

fn list_connections(_: Dispatcher, edit tx: Tx, _: NoFields) -> List<Connection> {
  connections(edit tx)
}

fn put_connection(
  _: Engineer,
  edit tx: Tx,
  from_span: Name,
  to_span: Name,
  turn: ConnectionFields,
) {
  junction = tx.one<Text>("select to_junction from span where name = {from_span}")
    else fail refusals.inconsistent("connection_from")

  tx.execute("""
    insert into connection (junction, from_span, to_span, is_wired)
    values ({junction}, {from_span}, {to_span}, {turn.is_wired})
    on conflict (from_span, to_span) do update set is_wired = excluded.is_wired
    """)
}

fn delete_connection(_: Engineer, edit tx: Tx, from_span: Name, to_span: Name, _: NoFields) {
  tx.must_change("delete from connection where from_span = {from_span} and to_span = {to_span}")
}
