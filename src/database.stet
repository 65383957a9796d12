// The tables. Their foreign keys keep spans meeting and routes unbroken, and refusals.stet explains
// each to a caller by its name.
import server/db
import server/tables

pub type Migrations {}

// At startup the server runs any of these that it hasn't run before. To change a table, add a step
// at the end, and never edit one that has run.
pub Migrations is db.Schema {
  steps = [
    // Another app has another id, so neither starts on the other's database.
    db.app_id("55b0f75743c1d120"),
    db.step(
      "create_account",
      """
        create table account (
          id bigserial primary key,
          name text not null unique,
          role text not null,
          token_hash bytea unique);
        insert into account (name, role) values ('admin', 'admin')
        """,
    ),
    db.step("create_street", "create table street (name text primary key)"),
    db.step(
      "create_span",
      """
        create table section (name text primary key);
        create table junction (name text primary key);
        create table span (
          name text primary key,
          street text not null constraint span_street references street,
          from_junction text not null constraint span_start references junction,
          to_junction text not null constraint span_end references junction,
          length_m integer not null check (length_m between 1 and 100000),
          section text constraint span_section references section,
          can_raise_poles boolean not null,
          check (section is not null or not can_raise_poles))
        """,
    ),
    db.step(
      "create_connection",
      """
        alter table span add unique (name, from_junction), add unique (name, to_junction);
        create table connection (
          junction text not null,
          from_span text not null,
          to_span text not null,
          is_wired boolean not null,
          primary key (from_span, to_span),
          constraint connection_from foreign key (from_span, junction)
            references span (name, to_junction),
          constraint connection_to foreign key (to_span, junction)
            references span (name, from_junction));
        create index on connection (to_span)
        """,
    ),
    db.step(
      "create_route",
      """
        create table route (name text primary key);
        create table stretch (
          route text not null references route on delete cascade,
          position integer not null,
          previous_span text,
          span text not null constraint stretch_span references span,
          stops text[] not null,
          primary key (route, position),
          check ((position = 0) = (previous_span is null)),
          constraint stretch_connection foreign key (previous_span, span) references connection);
        create index on stretch (span)
        """,
    ),
    db.step(
      "create_fleet",
      """
        create table vehicle_type (
          name text primary key,
          battery_range_m integer not null check (battery_range_m between 0 and 1000000));
        create table depot (
          name text primary key,
          junction text not null constraint depot_junction references junction);
        create table vehicle (
          name text primary key,
          vehicle_type text not null constraint vehicle_of_type references vehicle_type,
          depot text not null constraint vehicle_depot references depot);
        create table vehicle_position (
          vehicle text primary key references vehicle on delete cascade,
          span text not null constraint position_span references span,
          poles text not null check (poles in ('up', 'down')),
          battery_m integer not null check (battery_m between 0 and 1000000))
        """,
    ),
    db.step(
      "create_disruption",
      """
        create table disruption (
          name text not null,
          street text constraint disruption_street references street,
          span text constraint disruption_span references span,
          section text constraint disruption_section references section,
          check (num_nonnulls(street, span, section) = 1));
        create index on disruption (name)
        """,
    ),
    db.step(
      "add_disruption_except_span",
      """
        alter table disruption
          add column except_span text constraint disruption_except_span references span,
          drop constraint disruption_check,
          add constraint disruption_check
            check (num_nonnulls(street, span, section, except_span) = 1)
        """,
    ),
  ]

  // These have no owner. The routes say which role may change each.
  plain = tables.plain([
    "street", "section", "junction", "span", "connection", "route", "stretch", "vehicle_type",
    "depot", "vehicle", "vehicle_position", "disruption",
  ])
}
