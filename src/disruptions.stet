// The closures and power shutdowns that are in force. Each lasts until a dispatcher removes it.
import error
import format
import json { Json }
import sql { Row }
import server/db { Tx }
import server/http
import server/row
import server/verbs { Verbs }
import ./access { Dispatcher }
import ./names { Name }
import ./network { Span }
import ./refusals
import ./requests { NoFields }
import ./wires

pub fn add_routes(edit router: access.Router) {
  router.query("GET /disruptions", list_disruptions)
  router.change("PUT /disruptions/:name", put_disruption)
  router.change("DELETE /disruptions/:name", delete_disruption)
}

// What one disruption puts out of use. A closed street closes all of its spans, including any
// recorded later, apart from `except_spans`. Another disruption may still close those.
pub data Outage is Json {
  closed_streets: List<Name> = [],
  closed_spans: List<Name> = [],
  dead_sections: List<Name> = [],
  except_spans: List<Name> = [],
}

// Refuses an outage that isn't being saved, wherever one that is would be refused for its names.
pub fn Outage.check_names(self, edit tx: Tx) {
  streets = tx.all<Name>("select name from street where name = any({@closed_streets})")
  spans = tx.all<Name>("select name from span where name = any({@closed_spans})")
  sections = tx.all<Name>("select name from section where name = any({@dead_sections})")
  if Set.of(streets) != Set.of(@closed_streets) { fail refusals.inconsistent("disruption_street") }
  if Set.of(spans) != Set.of(@closed_spans) { fail refusals.inconsistent("disruption_span") }
  if Set.of(sections) != Set.of(@dead_sections) { fail refusals.inconsistent("disruption_section") }
  @check_exceptions(edit tx)
}

data SpanOnStreet is Row { name: Name, street: Name }

// No constraint says this, since an engineer may later move an excepted span to another street.
fn Outage.check_exceptions(self, edit tx: Tx) {
  recorded = tx.all<SpanOnStreet>("select name, street from span where name = any({@except_spans})")
  if not @may_except(recorded) { fail refusals.inconsistent("disruption_except_span") }
}

fn Outage.may_except(self, recorded: [SpanOnStreet]) -> Bool {
  claim result == every name in @except_spans {
    not @closed_spans.has(name)
      and any span in recorded { span.name == name and @closed_streets.has(span.street) }
  }

  (streets, closed) = (Set.of(@closed_streets), Set.of(@closed_spans))
  on_streets = Set.of(recorded.filter(span => streets.has(span.street)).map(span => span.name))
  @except_spans.all(name => on_streets.has(name) and not closed.has(name))
}

data Disruption is Json { name: Name, outage: format.Flat<Outage> }

// A row for each thing that a disruption names, so that each has a foreign key.
data Target is Row {
  name: Name,
  street: Name? = none,
  span: Name? = none,
  section: Name? = none,
  except_span: Name? = none,
}

fn targets(edit tx: Tx) -> List<Target> {
  tx.all<Target>("select * from disruption order by name, street, span, section, except_span")
}

fn Outage.of(targets: [Target]) -> Outage {
  Outage {
    closed_streets: targets.filter_map(target => target.street),
    closed_spans: targets.filter_map(target => target.span),
    dead_sections: targets.filter_map(target => target.section),
    except_spans: targets.filter_map(target => target.except_span),
  }
}

pub fn in_force(edit tx: Tx) -> List<Outage> {
  targets(edit tx).chunks_by(target => target.name).map(its_targets => Outage.of(its_targets))
}

fn saved(edit tx: Tx) -> List<Disruption> {
  targets(edit tx).group_by(target => target.name).map((name, its_targets) => {
    Disruption { name, outage: format.Flat(Outage.of(its_targets)) }
  })
}

fn list_disruptions(_: Dispatcher, edit tx: Tx, _: NoFields) -> List<Disruption> { saved(edit tx) }

// Every report reads all of the targets, so too many would leave every dispatcher without one. This
// is enough to close each span of a very large city twice over.
const max_targets = 20_000

// The desk gives out no tags, so the only condition that it can check is that a name is free.
fn check_conditions(edit tx: Tx, request: http.Request, name: Name) {
  match (request.method, request.header("if-match"), request.header("if-none-match")) {
    (_, none, none) => {}
    ("PUT", none, some("*")) => {
      if tx.one<Name>("select name from disruption where name = {name} limit 1") is not none {
        fail error.new(412, "A disruption already has this name.", code: "name_in_use")
      }
    }
    else => fail error.bad_request("The only condition that's taken is If-None-Match: * on a save.")
  }
}

fn put_disruption(_: Dispatcher, edit tx: Tx, request: http.Request, name: Name, outage: Outage) {
  check_conditions(edit tx, request, name)
  rows = outage.closed_streets.map(street => Target { name, street })
    + outage.closed_spans.map(span => Target { name, span })
    + outage.dead_sections.map(section => Target { name, section })
    + outage.except_spans.map(except_span => Target { name, except_span })
  if rows.is_empty() {
    fail error.bad_request("Name a street, a span or a power section.")
  }

  order_with_span_changes(edit tx)
  tx.execute("delete from disruption where name = {name}")
  if row.required(tx.one<Int>("select count(*) from disruption")) + rows.size > max_targets {
    fail error.conflict(
      "The disruptions in force may name up to 20,000 things between them.",
      code: "too_many",
    )
  }

  _ = tx.insert_all_into("disruption", rows)

  // This comes last, so that a misspelled street is refused as one. A refusal undoes the rest.
  outage.check_exceptions(edit tx)
}

fn delete_disruption(_: Dispatcher, edit tx: Tx, request: http.Request, name: Name, _: NoFields) {
  check_conditions(edit tx, request, name)
  order_with_span_changes(edit tx)
  tx.must_change("delete from disruption where name = {name}")
}

// ## Saving a span that's closed or dead

// Only a dispatcher ends a closure or a shutdown, so this refuses an engineer's change that would.
pub fn check_span_change(edit tx: Tx, before: Span, after: Span) {
  (was, now) = (before.fields.value, after.fields.value)
  if was.street == now.street and was.section == now.section { return }

  holder = in_the_way(saved(edit tx), before, after) else return
  fail error.with_sentence(
    error.conflict(code: "disrupted"),
    `This would take the span out of the disruption "{name}".`,
    [("name", Text(holder.name))],
  )
}

// Every change to the disruptions calls this. A span's save that had already checked them could
// otherwise commit after the dispatcher's 204, since Postgres would count it as the earlier of the
// two. Once each has read what the other writes, one of them is run again.
fn order_with_span_changes(edit tx: Tx) { _ = tx.one<Int>("select count(*) from span") }

// A disruption that has the span closed or dead, where none would after the change.
fn in_the_way(all: [Disruption], before: Span, after: Span) -> Disruption? {
  spec reopens = are_closing(all, before) and not are_closing(all, after)
  spec restores = are_cutting_power(all, before) and not are_cutting_power(all, after)
  claim (result is not none) == (reopens or restores)
  claim if result is some(named) {
    all.has(named)
      and ((reopens and wires.closes(named.outage.value, before))
        or (restores and wires.cuts_power(named.outage.value, before)))
  }

  if not all.any(it => it.closes(after))
      and all.first_where(it => it.closes(before)) is some(closer) {
    return closer
  }

  if all.any(it => it.cuts_power(after)) { return none }
  all.first_where(it => it.cuts_power(before))
}

fn Disruption.closes(self, span: Span) -> Bool {
  outage = @outage.value
  if outage.closed_spans.has(span.name) { return true }
  outage.closed_streets.has(span.fields.value.street) and not outage.except_spans.has(span.name)
}

fn Disruption.cuts_power(self, span: Span) -> Bool {
  @outage.value.dead_sections.has(span.fields.value.section else return false)
}

spec fn are_closing(all: [Disruption], span: Span) -> Bool {
  any disruption in all { wires.closes(disruption.outage.value, span) }
}

spec fn are_cutting_power(all: [Disruption], span: Span) -> Bool {
  any disruption in all { wires.cuts_power(disruption.outage.value, span) }
}
