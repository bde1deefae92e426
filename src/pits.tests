import keys
import server/scenarios
import ./dig { add_member, server_keys, with_server }

with scenarios
with Keys, keys.KeyChecks = server_keys()

test "a cataloger adds, renames and deletes a pit" {
  with_server(() => {
    (rae, cal) = (add_member("rae", "researcher"), add_member("cal", "cataloger"))
    expect rae.post("/pits", `{"name":"Well"}`).status() == 403
    id = dig.created_id(cal.post("/pits", `{"name":"Well"}`))
    expect cal.post("/pits", `{"name":"well"}`).status() == 409
    expect cal.patch("/pits/{id}", `{"name":"Root cellar"}`).status() == 200
    expect rae.get("/pits").json_at("items") == `[{"id":1,"name":"Root cellar"}]`

    expect cal.delete("/pits/{id}").status() == 204
    expect cal.patch("/pits/{id}", `{"name":"Well"}`).status() == 404
  })
}

test "a patch that leaves out a pit's name keeps it" {
  with_server(() => {
    id = dig.add_pit("Well")
    expect dig.director().patch("/pits/{id}", `{}`).body == `{"id":1,"name":"Well"}`
  })
}
