// The tables, with the constraints that hold whichever route writes to them.
import server/db
import server/idempotency_sql

pub type Migrations {}

// At startup the server runs any of these that it hasn't run before. To change a table, add a step
// at the end, and never edit one that has run.
pub Migrations is db.Schema {
  steps = [
    // Another app has another id, so neither starts on the other's database.
    db.app_id("8a17a56ab87402d4"),
    idempotency_sql.create_table,
    db.step(
      "create_pottery_type",
      """
        create table pottery_type (
          id bigserial primary key,
          name text not null,
          first_year integer,
          last_year integer,
          check ((first_year is null) = (last_year is null) and first_year <= last_year));
        create unique index type_name on pottery_type (lower(name))
        """,
    ),
    db.step(
      "create_account",
      """
        create table account (
          id bigserial primary key,
          name text not null,
          role text not null,
          token_hash bytea unique)
        """,
    ),
    db.step(
      "create_phase",
      """
        create table phase (
          id bigserial primary key,
          name text not null,
          first_year integer not null,
          last_year integer not null,
          check (first_year <= last_year));
        create unique index phase_name on phase (lower(name))
        """,
    ),
    db.step(
      "create_pit",
      """
        create table pit (id bigserial primary key, name text not null);
        create unique index pit_name on pit (lower(name))
        """,
    ),
    db.step(
      "create_layer",
      """
        create table layer (
          id bigserial primary key,
          name text not null,
          pit_id bigint constraint layer_pit references pit,
          phase_id bigint constraint layer_phase references phase);
        create unique index layer_name on layer (lower(name));
        create index layer_by_pit on layer (pit_id, id);
        create index layer_by_phase on layer (phase_id, id)
        """,
    ),
    db.step(
      "create_find",
      """
        create table find (
          id bigserial primary key,
          layer_id bigint not null constraint find_layer references layer,
          type_id bigint not null constraint find_type references pottery_type,
          fragments integer not null check (fragments > 0),
          intrusive boolean not null);
        create index find_by_layer on find (layer_id, id);
        create index find_by_type on find (type_id, id)
        """,
    ),
  ]
}
