import keys
import server/scenarios { Reply, TestClient, anonymous }
import ./dig { director, server_keys, with_server }
import ./writes { Request }

with scenarios
with Keys, keys.KeyChecks = server_keys()

// Layer A is in Tenancy, with 30 Delft of which 4 make a bowl. Layer B has 10, and no phase.
fn add_two_layers() {
  (delft, tenancy) = (dig.add_type("Delft", 1600, 1802), dig.add_phase("Tenancy", 1720, 1760))
  (a, b) = (dig.add_layer("A", tenancy), dig.add_layer("B"))
  _ = dig.add_vessel("Bowl", [(dig.add_find(a, delft, 30), 4)])
  _ = dig.add_find(b, delft, 10)
}

fn refuses(reply: Reply, name: Str) -> Bool {
  reply.status() == 400 and reply.text_at("field") == name
}

test "a query that isn't understood is refused, and changes nothing" {
  with_server(() => {
    add_two_layers()
    expect refuses(director().get("/vessels?layer_id=2"), "layer_id")
    expect refuses(director().get("/finds?layer=1"), "layer")
    expect refuses(director().get("/finds?layer_id=1&typ=1&x=2"), "typ")
    expect refuses(director().get("/tables/type-by-phase?counts=vessels"), "counts")
    expect refuses(director().get("/flags?phase_id=1"), "phase_id")
    expect refuses(director().get("/dates/layers?phase_id=1"), "phase_id")
    expect refuses(director().get("/dates/layers/1?limit=1"), "limit")

    before = writes.records()
    expect refuses(director().delete("/vessels/1?dry_run=1"), "dry_run")
    expect refuses(director().post("/layers?pit_id=1", `{"name":"C"}`), "pit_id")
    expect writes.records() == before
  })
}

test "a query that's understood is answered, and so is any health check" {
  with_server(() => {
    add_two_layers()
    expect director().get("/finds?layer_id=1").int_at("items.size") == 1
    for query in ["", "layer_id="] {
      expect director().get("/finds?{query}").int_at("items.size") == 2
    }

    first = director().get("/finds?limit=1")
    expect first.int_at("items.size") == 1 and first.int_at("items.0.layer_id") == 1
    rest = director().get("/finds?after={first.text_at("next")}")
    expect rest.int_at("items.size") == 1 and rest.int_at("items.0.layer_id") == 2
    expect director().get("/tables/type-by-phase?count=vessels").int_at("total") == 1

    expect anonymous().get("/healthz?x=1").status() == 200
    expect anonymous().get("/finds?layer=1").status() == 401
  })
}

test "a filter or a limit is refused if it's repeated or doesn't fit, but after an unknown name" {
  with_server(() => {
    dig.add_first_finds()
    for (query, name) in [
      ("layer_id=1&layer_id=2", "layer_id"),
      ("layer_id=x", "layer_id"),
      ("layer_id=x&typ=1", "typ"),
      ("limit=0", "limit"),
      ("limit=201", "limit"),
    ] {
      expect refuses(director().get("/finds?{query}"), name)
    }

    expect director().get("/finds?limit=200").int_at("items.size") == 2
    no_such_layer = director().get("/finds?layer_id=99")
    expect no_such_layer.status() == 200 and no_such_layer.json_at("items") == "[]"
  })
}

// A working request for each of the server's routes, including new ones.
fn every_request() -> List<Request> {
  var requests = writes.all()
  for (method, route) in scenarios.served_routes() {
    if method != "GET" or route == "/healthz" { continue }
    requests.push(Request { method, route: route.replace(":kind", "layers"), id: 1 })
  }

  requests
}

fn send(sender: TestClient, request: Request, query: Str) -> Reply {
  sender.call(request.method, "{request.path()}?{query}", request.body)
}

const filters: List<Text> = [
  "pit_id", "phase_id", "above_id", "below_id", "layer_id", "type_id", "find_id",
]

// No name can have the value "junk". So a route that reads the name refuses it too, and only one
// that ignores it can answer.
test "no route ignores a name in its query" {
  with_server(() => {
    writes.set_up()
    before = writes.records()
    for request in every_request() {
      for name in filters + ["count", "after", "limit", "id", "kind", "name", "LIMIT", "limit[]"] {
        reply = send(director(), request, "{name}=junk")
        if name == "after" and reply.contains("the value of next") {
          expect reply.status() == 400  // A list's refusal of a cursor has no `field`.
        } else {
          expect refuses(reply, name)
        }
      }

      expect send(anonymous(), request, "x=1").status() == 401
    }

    expect writes.records() == before
  })
}

test "the first unknown name is refused, however it's written" {
  with_server(() => {
    for (query, name) in [
      ("x", "x"),
      ("x=", "x"),
      ("&&z=1&a=2", "z"),
      ("li%6dit=1&%78=1", "x"),
      ("limit=0&x=1", "x"),
      ("x=1;limit=1", "x"),
      ("?limit=1", "?limit"),
      ("limit+=1", "limit "),
      ("%C3%A9=1", "é"),
      ("%ff=1", "\u{fffd}"),
    ] {
      expect refuses(director().get("/pits?{query}"), name)
    }

    expect director().get("/pits?=1").status() == 400
    expect director().call("HEAD", "/pits?x=1", "").status() == 400
    expect director().call("HEAD", "/pits?limit=1", "").status() == 200
  })
}

test "every list takes its filters and its pages" {
  with_server(() => {
    for list in [
      "/types?",
      "/phases?",
      "/pits?",
      "/layers?pit_id=1&phase_id=1",
      "/relations?above_id=1&below_id=2",
      "/finds?layer_id=1&type_id=1",
      "/vessels?type_id=1&find_id=1",
      "/accounts?",
      "/dates/layers?",
      "/dates/pits?",
      "/dates/phases?",
    ] {
      expect director().get("{list}&after=&limit=1").status() == 200
    }
  })
}

test "a role that's too low is refused before the query is looked at, as it is before the body" {
  with_server(() => {
    rae = dig.add_member("rae", "researcher")
    for request in writes.all() { expect send(rae, request, "x=1").status() == 403 }
    expect rae.get("/accounts?x=1").status() == 403
    expect refuses(rae.get("/types?x=1"), "x")
  })
}

test "a write that's refused for its query neither uses up its key nor gets an earlier reply" {
  with_server(() => {
    keyed = director().with_header("idempotency-key", "pit 1")
    expect refuses(keyed.post("/pits?x=1", `{"name":"Well"}`), "x")
    expect keyed.post("/pits", `{"name":"Well"}`).status() == 201
    expect refuses(keyed.post("/pits?x=1", `{"name":"Well"}`), "x")
  })
}
