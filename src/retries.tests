// Sends every write twice under one Idempotency-Key.
import keys
import tasks
import server/scenarios { Reply, kill, start }
import server/test_db
import ./dig { director, find_body, server_keys, vessel_body, with_server, with_token }

with scenarios
with Keys, keys.KeyChecks = server_keys()

// A request that works on the dig of `set_up`. Most edits leave the same row if they're done twice,
// so each also has a `correction` that's sent in between, which a second run would overwrite.
data Write { method: Text, route: Text, id: Int = 0, body: Text = "", correction: Text? = none }

fn post(route: Str, body: Str) -> Write { Write { method: "POST", route, body } }
fn delete(route: Str, id: Int) -> Write { Write { method: "DELETE", route, id } }

fn revise(method: Str, route: Str, body: Str, correction: Str) -> Write {
  Write { method, route, id: 1, body, correction }
}

fn writes() -> List<Write> {
  [
    post("/types", `{"name":"Pearlware"}`),
    post("/phases", `{"name":"Ruin","first_year":1820,"last_year":1860}`),
    post("/pits", `{"name":"Privy"}`),
    post("/layers", `{"name":"14"}`),
    post("/finds", find_body(1, 1, 12)),
    post("/vessels", vessel_body("Bowl", [(4, 2), (5, 1)])),
    post("/accounts", `{"name":"cal","role":"cataloger"}`),
    revise("PATCH", "/types/:id", `{"last_year":1800}`, `{"last_year":1810}`),
    revise("PATCH", "/phases/:id", `{"last_year":1790}`, `{"last_year":1800}`),
    revise("PATCH", "/pits/:id", `{"name":"Cistern"}`, `{"name":"Cellar"}`),
    revise("PATCH", "/layers/:id", `{"pit_id":2}`, `{"pit_id":null}`),
    revise("PATCH", "/finds/:id", `{"fragments":7}`, `{"fragments":8}`),
    revise("PUT", "/layers/:id/phase", `{"phase_id":2}`, `{"phase_id":null}`),
    revise("PUT", "/vessels/:id", vessel_body("Cup", [(1, 2)]), vessel_body("Cup", [(1, 3)])),
    delete("/types/:id", 5),
    delete("/phases/:id", 2),
    delete("/pits/:id", 2),
    delete("/layers/:id", 5),
    delete("/finds/:id", 7),
    delete("/vessels/:id", 1),
    delete("/accounts/:id", 1),
  ]
}

// The farmstead, and one more of each record, which nothing needs.
fn set_up() {
  dig.add_farmstead()
  _ = (dig.add_type("Spare", 1600, 1700), dig.add_phase("Spare", 1600, 1700), dig.add_pit("Spare"))
  _ = (dig.add_layer("Spare"), dig.add_vessel("Spare", [(1, 1)]))
  _ = dig.add_member("rae", "researcher")
}

fn Write.path(self) -> Text { @route.replace(":id", "{@id}") }

fn Write.send(self) -> Reply {
  director().with_header("idempotency-key", "{@method} {@route}").call(@method, @path(), @body)
}

fn records() -> List<Text> {
  ["types", "phases", "pits", "layers", "finds", "vessels", "accounts"].map(
    kind => director().get("/{kind}").json_at("items")
  )
}

test "every route that writes is tried here" {
  with_server(() => {
    tried = writes().map(write => (write.method, write.route)) + [("POST", "/accounts/:id/token")]
    expect scenarios.served_routes().filter(route => route.0 != "GET").sorted() == tried.sorted()
  })
}

test "a retry of any write gets the first reply and changes nothing, even after a restart" {
  with_server(() => {
    set_up()
    write = each(writes())
    first = write.send()
    expect 200 <= first.status() < 300
    if write.correction is some(body) {
      expect director().call(write.method, write.path(), body).status() == 200
    }

    kill()
    start([])
    before = records()
    again = write.send()
    expect (again.status(), again.body) == (first.status(), first.body)
    expect records() == before
  })
}

// Since a token isn't stored, this is the one write that runs again.
test "a retry for a token gets a new one, which ends the first" {
  with_server(() => {
    _ = dig.add_member("rae", "researcher")
    write = Write { method: "POST", route: "/accounts/:id/token", id: 1 }
    (first, second) = (write.send().text_at("token"), write.send().text_at("token"))
    expect with_token("first", first).get("/types").status() == 401
    expect with_token("second", second).get("/types").status() == 200
  })
}

test "a key is for one request by one caller, and lasts a day" {
  with_server(() => {
    dig.add_farmstead()
    cal = dig.add_member("cal", "cataloger").with_header("idempotency-key", "bag 7")
    cam = dig.add_member("cam", "cataloger").with_header("idempotency-key", "bag 7")
    expect dig.created_id(cal.post("/finds", find_body(1, 1, 12))) == 8
    expect dig.created_id(cam.post("/finds", find_body(1, 1, 12))) == 9
    expect cal.post("/finds", find_body(1, 1, 13)).status() == 409

    scenarios.move_clock(23h + 50m)
    expect dig.created_id(cal.post("/finds", find_body(1, 1, 12))) == 8
    expect cal.get("/finds").int_at("items.size") == 9
  })
}

test "a retry doesn't bring back a find that has since been deleted" {
  with_server(() => {
    dig.add_farmstead()
    write = post("/finds", find_body(1, 1, 12))
    expect director().delete("/finds/{dig.created_id(write.send())}").status() == 204
    expect write.send().status() == 409
    expect director().get("/finds").int_at("items.size") == 7
  })
}

test "a find that's sent three times at once is counted once" {
  with_server(() => {
    dig.add_farmstead()
    write = post("/finds", find_body(1, 1, 12))
    ids = simulate(only: [], () => tasks.map_index(3, _ => dig.created_id(write.send())))
    expect ids == [ids[0], ids[0], ids[0]]
    expect director().get("/dates/layers/1").int_at("fragments.total") == 7 + 12
  })
}

test "whatever fails, a vessel is saved whole or not at all, and its retry leaves one" {
  with_server(() => {
    dig.add_farmstead()
    write = post("/vessels", vessel_body("Plate", [(1, 4), (3, 2)]))
    first = simulate(() => write.send())
    saved = test_db.rows("select (select count(*) from vessel), (select count(*) from piece)")
    expect saved == [["1", "2"]] or (saved == [["0", "0"]] and first.end is not :status(201))

    again = write.send()
    expect again.json_at("pieces") == `[{"find_id":1,"fragments":4},{"find_id":3,"fragments":2}]`
    expect director().get("/vessels").json_at("items") == "[{again.body}]"
  })
}
