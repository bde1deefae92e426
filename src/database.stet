// The tables, with the constraints that hold whichever route writes to them.
import tasks
import server/db
import server/db_rules
import server/idempotency_sql

pub type Migrations {}

// At startup the server runs any of these that it hasn't run before, in this order. To change a
// table, add a step at the end. Never edit or move one that has shipped.
pub Migrations is db.Schema {
  steps = [
    app_id,
    idempotency_sql.create_table,
    create_pottery_type,
    create_account,
    create_phase,
    create_pit,
    create_layer,
    create_find,
    create_vessel,
    find_covers_its_pieces,
    create_name_key,

    // These two shipped after `create_vessel_turn`, and are the exception. `index_names_by_key`
    // fails if a name that it gives is taken, and couldn't be edited. So on a database that hasn't
    // run it yet, they have to go first, and leave it only accounts to rename.
    fold_case_in_name_key,
    tell_names_apart,

    index_names_by_key,
    create_relation,
    create_vessel_turn,
    lock_names_to_rename,
  ]
}

// A database that has gone silent counts as out of reach, so this doesn't wait long for an answer.
pub fn is_reachable() -> Bool {
  _ = tasks.limit_waits(2s, () => db.one<Int>("select 1")) catch _ { return false }
  true
}

// ## The steps
// Each has a name, so that upgrades.tests can say which of them an older build had.

// Another app has another id, so neither starts on the other's database.
pub const app_id = db.app_id("8a17a56ab87402d4")

pub const create_pottery_type = db.step(
  "create_pottery_type",
  """
    create table pottery_type (
      id bigserial primary key,
      name text not null,
      first_year integer,
      last_year integer,
      check ((first_year is null) = (last_year is null) and first_year <= last_year));
    create unique index type_name on pottery_type (lower(name))
    """,
)

pub const create_account = db.step(
  "create_account",
  """
    create table account (
      id bigserial primary key,
      name text not null,
      role text not null,
      token_hash bytea unique)
    """,
)

pub const create_phase = db.step(
  "create_phase",
  """
    create table phase (
      id bigserial primary key,
      name text not null,
      first_year integer not null,
      last_year integer not null,
      check (first_year <= last_year));
    create unique index phase_name on phase (lower(name))
    """,
)

pub const create_pit = db.step(
  "create_pit",
  """
    create table pit (id bigserial primary key, name text not null);
    create unique index pit_name on pit (lower(name))
    """,
)

pub const create_layer = db.step(
  "create_layer",
  """
    create table layer (
      id bigserial primary key,
      name text not null,
      pit_id bigint constraint layer_pit references pit,
      phase_id bigint constraint layer_phase references phase);
    create unique index layer_name on layer (lower(name));
    create index layer_by_pit on layer (pit_id, id);
    create index layer_by_phase on layer (phase_id, id)
    """,
)

pub const create_find = db.step(
  "create_find",
  """
    create table find (
      id bigserial primary key,
      layer_id bigint not null constraint find_layer references layer,
      type_id bigint not null constraint find_type references pottery_type,
      fragments integer not null check (fragments > 0),
      intrusive boolean not null);
    create index find_by_layer on find (layer_id, id);
    create index find_by_type on find (type_id, id)
    """,
)

// A piece repeats the type, so that its two foreign keys hold a vessel and its finds to one.
pub const create_vessel = db.step(
  "create_vessel",
  """
    create table vessel (
      id bigserial primary key,
      name text not null,
      type_id bigint not null,
      unique (id, type_id));
    create unique index vessel_name on vessel (lower(name));
    alter table find add unique (id, type_id);
    create table piece (
      vessel_id bigint not null,
      find_id bigint not null,
      type_id bigint not null,
      fragments integer not null check (fragments > 0),
      primary key (vessel_id, find_id),
      foreign key (vessel_id, type_id) references vessel (id, type_id) on delete cascade,
      constraint piece_find foreign key (find_id, type_id) references find (id, type_id));
    create index piece_by_find on piece (find_id)
    """,
)

pub const find_covers_its_pieces = db_rules.always(
  "find_covers_its_pieces",
  "find",
  "fragments >= (select coalesce(sum(fragments), 0) from piece where find_id = find.id)",
  message: "Vessels would hold more of a find's fragments than were counted.",
)

// Names that look the same have the same key. It drops the characters that don't show, makes
// each run of spaces one, and ignores case and how an accent was typed, whatever the locale.
pub const create_name_key = db.step(
  "create_name_key",
  """
    create function name_key(name text) returns text language sql immutable
    return normalize(lower(btrim(regexp_replace(
      regexp_replace(name,
        '[\\u00ad\\u034f\\u061c\\u115f\\u1160\\u17b4\\u17b5\\u180b-\\u180f\\u200b-\\u200f'
          || '\\u202a-\\u202e\\u2060-\\u206f\\u3164\\ufe00-\\ufe0f\\ufeff\\uffa0\\ufff0-\\ufff8'
          || '\\U0001bca0-\\U0001bca3\\U0001d173-\\U0001d17a\\U000e0000-\\U000e0fff]',
        '', 'g'),
      '[ \\u00a0\\u1680\\u2000-\\u200a\\u202f\\u205f\\u3000]+', ' ', 'g'
    )) collate "und-x-icu"), nfc)
    """,
)

// Small letters alone don't settle case, since ß and ss have the same capitals, as do σ and ς,
// and ı and i. So the key goes on to capitals and back. İ is then an i with a dot above, after
// any marks below it, and loses that dot. `tell_names_apart` moves the indexes to this key.
pub const fold_case_in_name_key = db.step(
  "fold_case_in_name_key",
  """
    alter function name_key rename to name_in_small_letters;
    create function name_key(name text) returns text language sql immutable
    return normalize(regexp_replace(
      lower(upper(normalize(name_in_small_letters(name), nfd) collate "und-x-icu")),
      'i([\\u0316-\\u033c]*)\\u0307+', 'i\\1', 'g'
    ), nfc)
    """,
).ignorable()

// A stored name that's blank, or looks like an earlier record's, gets its id to tell it apart,
// and a number too if that's taken. Two new names can't be alike, since their ids differ.
pub const tell_names_apart = db.step(
  "tell_names_apart",
  """
    do $$ declare
      kind text; index_name text; taken jsonb;
      record_id bigint; old_name text; new_name text; suffix text; attempt integer;
    begin
      for kind, index_name in values
        ('pottery_type', 'type_name'), ('phase', 'phase_name'), ('pit', 'pit_name'),
        ('layer', 'layer_name'), ('vessel', 'vessel_name')
      loop
        execute format('drop index %I', index_name);
        execute format('select jsonb_object_agg(name_key(name), true) from %I', kind) into taken;
        for record_id, old_name in execute format($each$
          select id, name from %1$I where name_key(name) = ''
            or id in (select id from %1$I except select min(id) from %1$I group by name_key(name))
        $each$, kind) loop
          attempt := 1;
          loop
            suffix := ' (#' || record_id || ')' || case attempt when 1 then '' else ' (' || attempt || ')' end;
            new_name := ltrim(left(old_name, least(175, 200 - length(suffix))) || suffix);
            exit when not taken ? name_key(new_name);
            attempt := attempt + 1;
          end loop;
          execute format('update %I set name = $1 where id = $2', kind) using new_name, record_id;
        end loop;
        execute format('create unique index %I on %I (name_key(name))', index_name, kind);
      end loop;
    end $$
    """,
).ignorable()

// The first way of telling names apart. Only its renaming of blank accounts still has any effect.
pub const index_names_by_key = db.step(
  "index_names_by_key",
  """
    update account set name = left(name, 175) || ' (#' || id || ')' where name_key(name) = '';
    do $$ declare kind text; index_name text; begin
      for kind, index_name in values
        ('pottery_type', 'type_name'), ('phase', 'phase_name'), ('pit', 'pit_name'),
        ('layer', 'layer_name'), ('vessel', 'vessel_name')
      loop
        execute format($each$
          drop index %2$I;
          update %1$I set name = left(name, 175) || ' (#' || id || ')'
          where name_key(name) = ''
            or id in (select id from %1$I except select min(id) from %1$I group by name_key(name));
          create unique index %2$I on %1$I (name_key(name))
        $each$, kind, index_name);
      end loop;
    end $$
    """,
)

// A loop through several layers is refused in relations.stet, which has to name them.
pub const create_relation = db.step(
  "create_relation",
  """
    create table relation (
      id bigserial primary key,
      above_id bigint not null constraint relation_above references layer,
      below_id bigint not null constraint relation_below references layer,
      constraint relation_pair unique (above_id, below_id),
      check (above_id <> below_id));
    create index relation_by_below on relation (below_id, id)
    """,
)

// Its one row is for `take_vessel_turn` in contention.stet.
pub const create_vessel_turn = db.step(
  "create_vessel_turn",
  "create table vessel_turn (taken bigint not null); insert into vessel_turn values (0)",
).ignorable()

// A unique index makes a rename wait for any write to the record that has the name, so two that
// trade names would deadlock. So a rename first locks the name that it frees and the one that
// it takes, in a fixed order. Names share 1,024 locks, or renaming a whole table at once could
// use up the database's. Vessels need none, since their writes take turns.
pub const lock_names_to_rename = db.step(
  "lock_names_to_rename",
  """
    create function lock_names() returns trigger language plpgsql as $$ declare
      freed integer := hashtext(name_key(old.name)) & 1023;
      taken integer := hashtext(name_key(new.name)) & 1023;
    begin
      perform pg_advisory_xact_lock(tg_relid::integer, least(freed, taken));
      perform pg_advisory_xact_lock(tg_relid::integer, greatest(freed, taken));
      return new;
    end $$;
    create trigger lock_names before update on pottery_type
      for each row when (old.name <> new.name) execute function lock_names();
    create trigger lock_names before update on phase
      for each row when (old.name <> new.name) execute function lock_names();
    create trigger lock_names before update on pit
      for each row when (old.name <> new.name) execute function lock_names();
    create trigger lock_names before update on layer
      for each row when (old.name <> new.name) execute function lock_names()
    """,
).ignorable()
