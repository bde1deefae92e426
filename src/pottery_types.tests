import keys
import server/scenarios { anonymous }
import ./dig { director, server_keys, with_server }

with scenarios
with Keys, keys.KeyChecks = server_keys()

test "the director adds a type, with its years or undated" {
  with_server(() => {
    creamware = `{"name":"Creamware","first_year":1762,"last_year":1820}`
    expect anonymous().post("/types", creamware).status() == 401
    expect director().post("/types", creamware).body
      == `{"id":1,"name":"Creamware","first_year":1762,"last_year":1820}`
    expect director().post("/types", `{"name":"Colonoware"}`).body
      == `{"id":2,"name":"Colonoware","first_year":null,"last_year":null}`
  })
}

test "a type needs a name of its own, and both of its years in order" {
  with_server(() => {
    _ = dig.add_type("Creamware", 1762, 1820)
    expect director().post("/types", `{"name":"CREAMWARE"}`).status() == 409
    for body in [
      `{"name":""}`,
      `{"name":"Creamware "}`,
      `{"name":"Cream\u0000ware"}`,
      `{"name":"Delft","first_year":1600}`,
      `{"name":"Delft","first_year":1802,"last_year":1600}`,
      `{"name":"Delft","first_year":1600,"last_year":18020}`,
    ] {
      expect director().post("/types", body).status() == 400
    }
  })
}

test "the director revises a type's years, takes them away, and deletes it" {
  with_server(() => {
    (rae, id) = (dig.add_member("rae", "researcher"), dig.add_type("Creamware", 1762, 1820))
    expect director().patch("/types/{id}", `{"last_year":1825}`).status() == 200
    expect director().patch("/types/{id}", `{"first_year":1830}`).status() == 400
    expect director().patch("/types/{id}", `{"first_year":null}`).status() == 400
    expect rae.get("/types").json_at("items")
      == `[{"id":1,"name":"Creamware","first_year":1762,"last_year":1825}]`

    undated = director().patch("/types/{id}", `{"first_year":null,"last_year":null}`)
    expect undated.body == `{"id":1,"name":"Creamware","first_year":null,"last_year":null}`

    expect director().delete("/types/{id}").status() == 204
    expect director().patch("/types/{id}", `{}`).status() == 404
    expect rae.get("/types").int_at("items.size") == 0
  })
}

test "a type is renamed, and its name and years have their limits" {
  with_server(() => {
    id = dig.add_type("Creamware", -20_000, 9999)
    longest = "é".repeat(200)
    renamed = director().patch("/types/{id}", json.object().put("name", longest).finish())
    expect renamed.text_at("name") == longest
    for (body, field) in [
      (json.object().put("name", "{longest}e").finish(), "name"),
      (`{"first_year":-20001}`, "first_year"),
      (`{"last_year":10000}`, "last_year"),
    ] {
      expect director().patch("/types/{id}", body).text_at("field") == field
    }
  })
}
