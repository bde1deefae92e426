import keys
import tasks
import server/scenarios
import ./dig { add_member, director, find_body, refusal, server_keys, with_server }

with scenarios
with Keys, keys.KeyChecks = server_keys()

// Each of these gets the id 1.
fn add_layer_and_type() {
  _ = (dig.add_layer("12A"), dig.add_type("Creamware", 1762, 1820))
}

test "a cataloger counts fragments, corrects the count and marks it intrusive" {
  with_server(() => {
    add_layer_and_type()
    cal = add_member("cal", "cataloger")
    added = cal.post("/finds", `{"layer_id":1,"type_id":1,"fragments":12}`)
    expect added.body == `{"id":1,"layer_id":1,"type_id":1,"fragments":12,"intrusive":false}`
    expect cal.patch("/finds/1", `{"intrusive":true}`).status() == 200
    expect cal.patch("/finds/1", `{"fragments":11}`).status() == 200

    _ = dig.add_find(dig.add_layer("13"), 1, 5)
    _ = dig.add_find(1, dig.add_type("Delft", 1600, 1802), 5)
    expect cal.get("/finds?layer_id=1&type_id=1").json_at("items")
      == `[{"id":1,"layer_id":1,"type_id":1,"fragments":11,"intrusive":true}]`
  })
}

test "a find needs a layer, a type and at least one fragment" {
  with_server(() => {
    add_layer_and_type()
    id = dig.add_find(1, 1, 1)
    for (body, field) in [
      (find_body(9, 1, 1), "layer_id"),
      (find_body(1, 9, 1), "type_id"),
      (find_body(1, 1, 0), "fragments"),
      (find_body(1, 1, 1_000_001), "fragments"),
    ] {
      expect director().post("/finds", body).text_at("field") == field
      expect director().patch("/finds/{id}", body).text_at("field") == field
    }
  })
}

test "an unknown find is refused before an unknown layer, and that before an unknown type" {
  with_server(() => {
    dig.add_first_finds()
    expect director().patch("/finds/99", `{"layer_id":99}`).status() == 404
    expect refusal(director().post("/finds", find_body(99, 99, 1)))
      == (400, "layer_id: isn't a layer")
    expect refusal(director().post("/finds", find_body(1, 99, 1))) == (400, "type_id: isn't a type")
  })
}

test "a layer or a type that has finds can't be deleted" {
  with_server(() => {
    add_layer_and_type()
    id = dig.add_find(1, 1, 3)
    expect director().delete("/layers/1").text_at("error") == "That layer still has finds."
    expect director().delete("/types/1").text_at("error") == "That type still has finds."
    expect director().delete("/finds/{id}").status() == 204
    expect director().delete("/layers/1").status() == 204
    expect director().delete("/types/1").status() == 204
  })
}

test "a retry doesn't count twice, even if a reply is lost" {
  with_server(() => {
    add_layer_and_type()
    cal = add_member("cal", "cataloger").with_header("idempotency-key", "bag 7")
    _ = simulate(only: [:lost_reply], () => cal.post("/finds", find_body(1, 1, 12)))
    expect cal.post("/finds", find_body(1, 1, 12)).status() == 201
    expect cal.get("/finds").int_at("items.size") == 1
  })
}

test "two corrections to one find at the same time are both kept" {
  with_server(() => {
    add_layer_and_type()
    id = dig.add_find(1, 1, 3)
    patches = [`{"fragments":4}`, `{"intrusive":true}`]
    statuses = simulate(only: [], () => {
      tasks.map_index(2, i => director().patch("/finds/{id}", patches[i]).status())
    })

    expect statuses == [200, 200]
    expect director().get("/finds").json_at("items")
      == `[{"id":1,"layer_id":1,"type_id":1,"fragments":4,"intrusive":true}]`
  })
}
