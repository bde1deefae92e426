// Starts the server on databases that older builds left, most with names that are now refused.
import keys
import sql
import unicode
import server/db
import server/idempotency_sql
import server/scenarios { start }
import server/test_db
import ./database
import ./dig { director, look_of, names_of, server_keys }
import ./main
import ./names { Name }

with scenarios
with Keys, keys.KeyChecks = server_keys()

// ## The steps that older builds had

// The last build that accepted "12  A" beside "12 A".
fn before_name_keys() -> List<db.Step> {
  [
    database.app_id,
    idempotency_sql.create_table,
    database.create_pottery_type,
    database.create_account,
    database.create_phase,
    database.create_pit,
    database.create_layer,
    database.create_find,
    database.create_vessel,
    database.find_covers_its_pieces,
  ]
}

fn before_relations() -> List<db.Step> {
  before_name_keys() + [database.create_name_key, database.index_names_by_key]
}

// This one still accepted "STRASSE" beside "Straße".
fn before_full_case() -> List<db.Step> { before_relations() + [database.create_relation] }

// ## Upgrades from them

// Starts the server, and waits for its migrations.
fn restart() {
  start([])
  expect scenarios.becomes_true(10s, () => director().get("/layers").end is :status(200))
}

test "look-alike and blank names from before they were refused are kept, and told apart" {
  inserts: List<Sql> = [
    "insert into layer (name) values ('12 A'), ('13'), ('12  a'), (chr(8203)), ('12   A')",
    "insert into pit (name) values (repeat('x', 199)), (repeat('x', 199) || chr(8203))",
    "insert into account (name, role) values (chr(8203), 'researcher')",
  ]

  test_db.run(main.main, before_name_keys(), inserts: inserts, () => {
    expect names_of("layers") == ["12 A", "13", "12  a (#3)", "\u{200b} (#4)", "12   A (#5)"]
    expect director().get("/pits").text_at("items.1.name") == "{"x".repeat(175)} (#2)"
    expect director().get("/accounts").text_at("items.0.name") == "\u{200b} (#1)"
  })
}

test "a database from before relations were recorded opens with none" {
  inserts: List<Sql> = [
    "insert into layer (name) values ('Yard')",
    "insert into pottery_type (name, first_year, last_year) values ('Delft', 1600, 1802)",
    "insert into find (layer_id, type_id, fragments, intrusive) values (1, 1, 40, false)",
  ]

  test_db.run(main.main, before_relations(), inserts: inserts, () => {
    expect director().get("/relations").json_at("items") == "[]"
    expect director().get("/dates/layers/1").json_at("by_sequence")
      == `{"earliest_date":1600,"layer_id":1}`
  })
}

test "the server starts even if the name that an upgrade would give is taken" {
  inserts: List<Sql> = ["insert into layer (name) values ('12 A'), ('12  A'), ('12 A (#2)')"]
  test_db.run(main.main, before_name_keys(), inserts: inserts, () => {
    expect names_of("layers") == ["12 A", "12  A (#2) (2)", "12 A (#2)"]
    expect director().patch("/layers/2", `{"name":"12  A (#2) (2)"}`).status() == 200
  })
}

test "names that differ only in case are told apart, and a second start changes nothing" {
  inserts: List<Sql> = [
    "insert into pottery_type (name) values ('Weißware'), ('WEISSWARE')",
    "insert into pit (name) values ('Straße'), ('STRASSE'), ('Strasse (#2)')",
    "insert into layer (name) values ('A')",
    "insert into find (layer_id, type_id, fragments, intrusive) values (1, 1, 5, false), (1, 2, 7, false)",
  ]

  test_db.run(main.main, before_full_case(), inserts: inserts, () => {
    for _ in 0..2 {
      expect names_of("types") == ["Weißware", "WEISSWARE (#2)"]
      expect names_of("pits") == ["Straße", "STRASSE (#2) (2)", "Strasse (#2)"]
      table = director().get("/tables/type-by-phase")
      expect (table.int_at("rows.0.total"), table.int_at("rows.1.total")) == (5, 7)
      restart()
    }
  })
}

// Adds a record of each kind, unless the older build would have refused its name.
fn store(id: Int, name: Str) {
  with db.Pool = db.new_pool(), db.Db = test_db.of_scene() {
    db.transaction(tx => {
      tx.execute("insert into pottery_type values ({id}, {name}) on conflict do nothing")
      tx.execute("insert into phase values ({id}, {name}, 1720, 1760) on conflict do nothing")
      tx.execute("insert into pit values ({id}, {name}) on conflict do nothing")
      tx.execute("insert into layer values ({id}, {name}) on conflict do nothing")
      tx.execute("insert into vessel values ({id}, {name}, 1) on conflict do nothing")
    })
  }
}

// Each id and name that all five kinds have, so one that differs between them goes missing.
fn stored() -> List<(Text, Text)> {
  rows = test_db.rows("""
    select id, name from pottery_type intersect select id, name from phase
    intersect select id, name from pit intersect select id, name from layer
    intersect select id, name from vessel order by id
    """)
  rows.map(row => {
    [some(id), some(name)] = row else panic("neither column can be null")
    (id, name)
  })
}

// Upgrades a database that has these names, and returns the new ones that were given.
fn check_upgrade(older: [db.Step], names: [Text]) -> List<Text> {
  var given = List<Text>()
  test_db.run(main.main, older, autostart: false, () => {
    for at, name in names { store(at + 1, name) }
    before = stored()
    restart()

    after = stored()
    expect after.map(record => record.0) == before.map(record => record.0)
    expect Set.of(after.map(record => look_of(record.1))).size == after.size
    for at, (id, name) in before {
      is_first = before[..at].all(earlier => look_of(earlier.1) != look_of(name))
      new_name = after[at].1
      if is_first and look_of(name) != "" {
        expect new_name == name
      } else {
        expect Name.of(new_name) is not none and new_name.contains("#{id}")
        given.push(new_name)
      }
    }
  })

  given
}

table Stem | text: Str {
  blank    | ""
  short    | "12 A"
  spaced   | "12  a"
  numbered | "12 A (#2)"
  small    | "Straße"
  capitals | "STRASSE"
  long     | "x".repeat(190)
}

// Stems are few, so that names often look alike.
data DrawnName { stem: Stem, hidden: Int where 0 <= it <= 3 }

// Each name that an upgrade gives is taken in the next round, in capitals, by a later record.
test "an upgrade keeps every record and tells them apart, whichever names are taken" (
  drawn: List<DrawnName>,
) {
  set_time_limit(120s)
  var names: List<Text> =
    drawn.first_items(12).map(name => "{name.stem.text}{"\u{200b}".repeat(name.hidden)}")
  older = each(before_name_keys(), before_full_case())
  for _ in 0..3 {
    names += check_upgrade(older, names).map(name => unicode.upper(name))
  }
}
