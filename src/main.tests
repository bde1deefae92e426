// Tests of the server as a whole. The first two find each route by themselves, including new ones.
import keys { FakeKeys }
import server/access_test { Customer }
import server/request_search
import server/scenarios { anonymous, kill, set_peer, start, wait }
import server/test_db
import ./dig { add_member, created_id, director, server_keys, with_server }

with scenarios
with Keys, keys.KeyChecks = server_keys()

// Adds one of each record that's in use, and one that can be deleted.
fn set_up_team(name: Str) -> Customer {
  dee = add_member("{name} dee", "director")
  cal = add_member("{name} cal", "cataloger")
  rae = add_member("{name} rae", "researcher")
  (type_id, phase_id) = (dig.add_type(name, 1762, 1820), dig.add_phase(name, 1700, 1750))
  layer_id = dig.add_layer(name, phase_id, dig.add_pit(name))
  pieces = [(dig.add_find(layer_id, type_id, 30), 1), (dig.add_find(layer_id, type_id, 30), 1)]
  vessel_id = dig.add_vessel(name, pieces)
  expect cal.put("/vessels/{vessel_id}", dig.vessel_body(name, pieces)).status() == 200

  upper_id = dig.add_layer("{name} upper", phase_id)
  _ = created_id(cal.post("/relations", dig.relation_body(upper_id, layer_id)))

  // With no finds to hold it, only the caller's role keeps this layer in its phase. It has to come
  // before the spare layer, or the test of roles doesn't try to delete it.
  _ = dig.add_layer("{name} empty", phase_id)

  spare = "{name} spare"
  _ = (dig.add_type(spare, 1600, 1802), dig.add_phase(spare, 1751, 1800), dig.add_pit(spare))
  _ = (dig.add_layer(spare), dig.add_find(layer_id, type_id, 2))

  Customer {
    people: [dee, cal, rae],
    refused: [
      (rae, "POST PUT PATCH DELETE /*"),
      (
        cal,
        "POST PUT PATCH DELETE /* except /pits/* /layers /layers/:id /layers/:id/merge /relations/* /finds/* /vessels/*",
      ),
      (cal, "/accounts/*"),
      (rae, "/accounts/*"),
    ],
    never_changes: [
      ([cal, rae], "select * from pottery_type"),
      ([cal, rae], "select * from phase"),
      ([cal, rae], "select id, name, role, token_hash::text from account"),
      ([cal, rae], "select id, phase_id from layer where phase_id is not null"),
      ([rae], "select * from pit"),
      ([rae], "select * from layer"),
      ([rae], "select * from relation"),
      ([rae], "select * from find"),
      ([rae], "select * from vessel"),
      ([rae], "select * from piece"),
    ],
  }
}

test "each route keeps to its role" {
  set_time_limit(5m)
  access_test.run(with_server, set_up_team, [:shared("/*")], read_rows: test_db.rows)
}

test "no run of requests makes the server fail" (seed: request_search.Seed) {
  set_time_limit(5m)
  request_search.run(with_server, seed, set_up_team, requests: 250)
}

test "the records outlast a restart" {
  with_server(() => {
    dig.add_farmstead()
    _ = dig.add_vessel("Plate", [(1, 4), (3, 2)])
    before = director().get("/dates/phases/1").body
    kill()
    start([])
    expect director().get("/dates/phases/1").body == before
  })
}

test "the server won't start with an admin's token that could be guessed"
    with Keys, keys.KeyChecks =
      FakeKeys.with_keys([("DATABASE_URL", "".bytes), ("ADMIN_TOKEN", "15 bytes is few".bytes)]) {
  test_db.run(main, database.Migrations.steps, autostart: false, () => {
    refused = scenarios.run_command("")
    expect refused.exit_code == 2 and refused.stderr.contains("under 16 bytes")
  })
}

test "the health check fails while the database is down, and passes once it's back" {
  with_server(() => {
    expect anonymous().get("/healthz").status() == 200

    set_peer("sql", :down)
    wait(3s)
    expect anonymous().get("/healthz").status() == 503

    set_peer("sql", :ok)
    wait(3s)
    health = anonymous().get("/healthz")
    expect health.status() == 200 and health.body == "ok"
  })
}

table DatabaseState | response: scenarios.PeerResponse {
  up                | :ok
  refusing          | :down
  silent            | :stall
  hanging_up        | :drop
}

test "the health check says promptly whether the team can work, and nothing more" {
  with_server(() => {
    for state in [each(DatabaseState.all), each(DatabaseState.all), DatabaseState.up] {
      set_peer("sql", state.response)
      wait(3s)
      asked = Clock.monotonic()
      health = anonymous().get("/healthz")
      expect Clock.monotonic() - asked < 3s
      if state == :up {
        expect health.status() == 200 and health.body == "ok"
      } else {
        expect health.status() == 503 and health.body == `{"error":"it can't be done now"}`
      }

      expect (director().get("/types").status() == 200) == (state == :up)
    }
  })
}
