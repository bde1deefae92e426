// A working request for each route that writes, for the tests of rules that all of them keep.
import keys
import server/scenarios
import ./dig { director, find_body, server_keys, vessel_body, with_server }

with scenarios
with Keys, keys.KeyChecks = server_keys()

// A read or a write that works on the dig of `set_up`. Most edits leave the same row if they're
// done twice, so each also has a `correction` that's sent in between, which a second run would
// overwrite.
pub data Request {
  method: Text,
  route: Text,
  id: Int = 0,
  body: Text = "",
  correction: Text? = none,
}

pub fn post(route: Str, body: Str) -> Request { Request { method: "POST", route, body } }
fn delete(route: Str, id: Int) -> Request { Request { method: "DELETE", route, id } }

fn revise(method: Str, route: Str, body: Str, correction: Str) -> Request {
  Request { method, route, id: 1, body, correction }
}

pub fn of_records() -> List<Request> {
  [
    post("/types", `{"name":"Pearlware"}`),
    post("/phases", `{"name":"Ruin","first_year":1820,"last_year":1860}`),
    post("/pits", `{"name":"Privy"}`),
    post("/layers", `{"name":"14"}`),
    post("/relations", dig.relation_body(3, 1)),
    post("/finds", find_body(1, 1, 12)),
    post("/vessels", vessel_body("Bowl", [(4, 2), (5, 1)])),
    post("/accounts", `{"name":"cal","role":"cataloger"}`),
    Request { method: "POST", route: "/layers/:id/merge", id: 2, body: dig.merge_body(4) },
    revise("PATCH", "/types/:id", `{"last_year":1800}`, `{"last_year":1810}`),
    revise("PATCH", "/phases/:id", `{"last_year":1790}`, `{"last_year":1800}`),
    revise("PATCH", "/pits/:id", `{"name":"Cistern"}`, `{"name":"Cellar"}`),
    revise("PATCH", "/layers/:id", `{"pit_id":2}`, `{"pit_id":null}`),
    revise("PATCH", "/finds/:id", `{"fragments":7}`, `{"fragments":8}`),
    revise("PUT", "/layers/:id/phase", `{"phase_id":2}`, `{"phase_id":null}`),
    revise("PUT", "/vessels/:id", vessel_body("Cup", [(1, 2)]), vessel_body("Cup", [(1, 3)])),
    delete("/types/:id", 5),
    delete("/phases/:id", 2),
    delete("/pits/:id", 2),
    delete("/layers/:id", 5),
    delete("/relations/:id", 1),
    delete("/finds/:id", 7),
    delete("/vessels/:id", 1),
    delete("/accounts/:id", 1),
  ]
}

pub fn new_token() -> Request {
  Request { method: "POST", route: "/accounts/:id/token", id: 1 }
}

pub fn all() -> List<Request> { of_records() + [new_token()] }

// The farmstead, and one more of each record, which nothing needs.
pub fn set_up() {
  dig.add_farmstead()
  _ = (dig.add_type("Spare", 1600, 1700), dig.add_phase("Spare", 1600, 1700), dig.add_pit("Spare"))
  _ = (dig.add_layer("Spare"), dig.relate(1, 2), dig.add_vessel("Spare", [(1, 1)]))
  _ = dig.add_member("rae", "researcher")
}

pub fn Request.path(self) -> Text { @route.replace(":id", "{@id}") }

pub fn records() -> List<Text> {
  ["types", "phases", "pits", "layers", "relations", "finds", "vessels", "accounts"].map(
    kind => director().get("/{kind}").json_at("items")
  )
}

test "every route that writes is listed here" {
  with_server(() => {
    tried = all().map(write => (write.method, write.route))
    expect scenarios.served_routes().filter(route => route.0 != "GET").sorted() == tried.sorted()
  })
}

test "every PATCH keeps the fields that it isn't sent" {
  with_server(() => {
    set_up()
    before = records()
    for write in all().filter(listed => listed.method == "PATCH") {
      expect director().patch(write.path(), `{}`).status() == 200
      expect records() == before
    }
  })
}
