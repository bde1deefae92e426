import keys
import server/scenarios { Reply, anonymous }
import ./dig { director, server_keys, with_server }
import ./writes

with scenarios
with Keys, keys.KeyChecks = server_keys()

// Layer A is in Tenancy, with 30 Delft of which 4 make a bowl. Layer B has 10, and no phase.
fn add_two_layers() {
  (delft, tenancy) = (dig.add_type("Delft", 1600, 1802), dig.add_phase("Tenancy", 1720, 1760))
  (a, b) = (dig.add_layer("A", tenancy), dig.add_layer("B"))
  _ = dig.add_vessel("Bowl", [(dig.add_find(a, delft, 30), 4)])
  _ = dig.add_find(b, delft, 10)
}

fn refuses(reply: Reply, name: Str) -> Bool {
  reply.status() == 400 and reply.text_at("field") == name
}

test "a query that isn't understood is refused, and changes nothing" {
  with_server(() => {
    add_two_layers()
    expect refuses(director().get("/vessels?layer_id=2"), "layer_id")
    expect refuses(director().get("/finds?layer=1"), "layer")
    expect refuses(director().get("/finds?layer_id=1&typ=1&x=2"), "typ")
    expect refuses(director().get("/tables/type-by-phase?counts=vessels"), "counts")
    expect refuses(director().get("/flags?phase_id=1"), "phase_id")
    expect refuses(director().get("/dates/layers?phase_id=1"), "phase_id")
    expect refuses(director().get("/dates/layers/1?limit=1"), "limit")

    before = writes.records()
    expect refuses(director().delete("/vessels/1?dry_run=1"), "dry_run")
    expect refuses(director().post("/layers?pit_id=1", `{"name":"C"}`), "pit_id")
    expect writes.records() == before
  })
}

test "a query that's understood is answered, and so is any health check" {
  with_server(() => {
    add_two_layers()
    expect director().get("/finds?layer_id=1").int_at("items.size") == 1
    for query in ["", "layer_id="] {
      expect director().get("/finds?{query}").int_at("items.size") == 2
    }

    first = director().get("/finds?limit=1")
    expect first.int_at("items.size") == 1 and first.int_at("items.0.layer_id") == 1
    rest = director().get("/finds?after={first.text_at("next")}")
    expect rest.int_at("items.size") == 1 and rest.int_at("items.0.layer_id") == 2
    expect director().get("/tables/type-by-phase?count=vessels").int_at("total") == 1

    expect anonymous().get("/healthz?x=1").status() == 200
    expect anonymous().get("/finds?layer=1").status() == 401
  })
}
