import keys
import server/scenarios { Call, Reply, TestClient }
import ./dig {
  add_member, director, race, refusal, relate, relation_body, server_keys, with_server,
}

with scenarios
with Keys, keys.KeyChecks = server_keys()

fn post(sender: TestClient, above_id: Int, below_id: Int) -> Reply {
  sender.post("/relations", relation_body(above_id, below_id))
}

fn for_loop(layers: Str) -> (Int, Text) {
  (409, "That would put a layer beneath itself, by this loop: {layers}.")
}

test "a cataloger records and deletes relations, and anyone lists them" {
  with_server(() => {
    (cal, rae) = (add_member("cal", "cataloger"), add_member("rae", "researcher"))
    for name in ["A", "B", "C"] { _ = dig.add_layer(name) }
    [first, second, third] = [post(cal, 3, 2), post(cal, 2, 1), post(cal, 3, 1)]
    expect first.status() == 201 and first.body == `{"id":1,"above_id":3,"below_id":2}`
    expect rae.get("/relations?above_id=3").json_at("items") == "[{first.body},{third.body}]"
    expect rae.get("/relations?below_id=1").json_at("items") == "[{second.body},{third.body}]"
    expect rae.get("/relations?above_id=3&below_id=1").json_at("items") == "[{third.body}]"

    next = rae.get("/relations?limit=2").text_at("next")
    expect rae.get("/relations?after={next}").json_at("items") == "[{third.body}]"

    expect rae.delete("/relations/2").status() == 403
    expect cal.delete("/relations/2").status() == 204
    expect cal.delete("/relations/2").status() == 404
    expect rae.get("/relations").json_at("items") == "[{first.body},{third.body}]"
  })
}

test "a loop, a repeated pair and an unknown layer are refused, but an implied relation isn't" {
  with_server(() => {
    (cal, rae) = (add_member("cal", "cataloger"), add_member("rae", "researcher"))
    [floor, fill, clay, yard] = ["Floor", "Fill", "Clay", "Yard"].map(name => dig.add_layer(name))
      else panic("there are four layers")
    _ = (relate(fill, floor), relate(clay, fill), relate(yard, clay))

    expect refusal(post(cal, floor, yard))
      == for_loop(`"Floor" over "Yard" over "Clay" over "Fill"`)
    expect refusal(post(cal, yard, yard)) == for_loop(`"Yard"`)
    expect refusal(post(cal, yard, clay)) == (409, "That relation is already recorded.")
    for (unknown, field) in [
      (post(cal, yard, 999_999), "below_id"),
      (post(cal, 999_999, yard), "above_id"),
      (post(cal, 999_999, 999_999), "above_id"),
    ] {
      expect unknown.status() == 400 and unknown.text_at("field") == field
    }

    expect post(rae, yard, floor).status() == 403
    expect post(cal, yard, floor).status() == 201
    expect rae.get("/relations?above_id={yard}").int_at("items.size") == 2
    expect rae.get("/relations").int_at("items.size") == 4
  })
}

test "a refusal names 20 layers of a longer loop, whatever their names are" {
  with_server(() => {
    names = List.filled_by(21, at => "\{layers} \"{at.zero_pad(2)}\\" + "🏺".repeat(187))
    layers = names.map(name => dig.add_layer(name))
    for at in 1..21 { _ = relate(layers[at], layers[at - 1]) }

    quoted = names.map(name => "\"{name}\"")
    expect refusal(post(director(), layers[0], layers[19]))
      == for_loop(([quoted[0]] + quoted[1..20].reversed()).join(" over "))
    expect refusal(post(director(), layers[0], layers[20]))
      == for_loop(([quoted[0]] + quoted[2..].reversed() + ["others"]).join(" over "))
  })
}

test "a layer stays until it's in no relation, and a cataloger's 403 comes first" {
  with_server(() => {
    cal = add_member("cal", "cataloger")
    (upper, lower) = (dig.add_layer("A", dig.add_phase("Tenancy", 1720, 1760)), dig.add_layer("B"))
    id = relate(upper, lower)
    expect cal.delete("/layers/{upper}").status() == 403
    for refused in [director().delete("/layers/{upper}"), cal.delete("/layers/{lower}")] {
      expect refusal(refused) == (409, "That layer is still in a relation.")
    }

    expect cal.delete("/relations/{id}").status() == 204
    expect cal.delete("/layers/{lower}").status() == 204
  })
}

// A request to record each pair, each from a different cataloger.
fn from_catalogers(pairs: [(Int, Int)]) -> List<Call> {
  List.filled_by(pairs.size, at => {
    body = relation_body(pairs[at].0, pairs[at].1)
    add_member("cal {at}", "cataloger").new_request("POST", "/relations", body)
  })
}

test "of three relations that would make a loop at the same moment, one is refused" {
  with_server(() => {
    (x, y, z) = (dig.add_layer("X"), dig.add_layer("Y"), dig.add_layer("Z"))
    expect race(from_catalogers([(x, y), (y, z), (z, x)])).sorted() == [201, 201, 409]
    expect director().get("/relations").int_at("items.size") == 2
  })
}

test "two relations at once can't make a loop, even if they share no layer, or be stored twice" {
  with_server(() => {
    for name in ["A", "B", "C", "D"] { _ = dig.add_layer(name) }
    _ = (relate(1, 2), relate(3, 4))
    expect race(from_catalogers([(2, 3), each((4, 1), (2, 3))])).sorted() == [201, 409]
    expect director().get("/relations").int_at("items.size") == 3
  })
}
