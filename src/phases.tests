import keys
import server/scenarios
import ./dig { add_member, director, server_keys, with_server }

with scenarios
with Keys, keys.KeyChecks = server_keys()

test "the director adds, revises and deletes a phase" {
  with_server(() => {
    (rae, id) = (add_member("rae", "researcher"), dig.add_phase("Tenancy", 1720, 1760))
    expect director().post("/phases", `{"name":"Ruin"}`).status() == 400
    expect director().patch("/phases/{id}", `{"last_year":1719}`).status() == 400
    expect director().patch("/phases/{id}", `{"last_year":1720}`).status() == 200
    expect rae.get("/phases").json_at("items")
      == `[{"id":1,"name":"Tenancy","first_year":1720,"last_year":1720}]`

    expect director().patch("/phases/{id}", `{"name":"Ruin"}`).status() == 200
    expect rae.get("/dates/phases/{id}").text_at("name") == "Ruin"

    expect director().delete("/phases/{id}").status() == 204
    expect rae.get("/phases").int_at("items.size") == 0
  })
}
