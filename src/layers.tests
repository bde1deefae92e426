import keys
import server/scenarios
import ./dig { add_member, director, refusal, server_keys, with_server }

with scenarios
with Keys, keys.KeyChecks = server_keys()

test "a cataloger records a layer, and only the director gives it a phase" {
  with_server(() => {
    cal = add_member("cal", "cataloger")
    _ = (dig.add_pit("Well"), dig.add_phase("Tenancy", 1720, 1760), dig.add_layer("Plow zone"))
    expect cal.post("/layers", `{"name":"12A","phase_id":1}`).status() == 400
    id = dig.created_id(cal.post("/layers", `{"name":"12A","pit_id":1}`))
    expect cal.patch("/layers/{id}", `{"phase_id":1}`).status() == 400
    expect cal.put("/layers/{id}/phase", `{"phase_id":1}`).status() == 403
    expect director().put("/layers/{id}/phase", `{"phase_id":1}`).status() == 200
    expect cal.patch("/layers/{id}", `{"name":"12B"}`).status() == 200

    listed = `[{"id":2,"name":"12B","pit_id":1,"phase_id":1}]`
    expect cal.get("/layers?{each("pit_id", "phase_id")}=1").json_at("items") == listed
    expect cal.get("/layers").int_at("items.size") == 2
  })
}

test "a layer's pit and phase have to exist, and stay until it leaves them" {
  with_server(() => {
    id = dig.add_layer("12A", dig.add_phase("Tenancy", 1720, 1760), dig.add_pit("Well"))
    expect director().post("/layers", `{"name":"12a"}`).text_at("error") == "That name is taken."
    expect director().post("/layers", `{"name":"13","pit_id":9}`).text_at("field") == "pit_id"
    expect director().patch("/layers/{id}", `{"pit_id":9}`).text_at("field") == "pit_id"
    for body in [`{"phase_id":9}`, `{}`] {
      expect director().put("/layers/{id}/phase", body).text_at("field") == "phase_id"
    }

    expect director().delete("/pits/1").text_at("error") == "That pit still has layers."
    expect director().delete("/phases/1").text_at("error") == "That phase still has layers."

    dig.assign_phase(id, none)
    expect director().delete("/phases/1").status() == 204
    expect director().delete("/layers/{id}").status() == 204
    expect director().delete("/pits/1").status() == 204
  })
}

test "an unknown layer is refused before an unknown pit, but after an unknown or missing phase" {
  with_server(() => {
    dig.add_first_finds()
    expect refusal(director().patch("/layers/1", `{"pit_id":99}`)) == (400, "pit_id: isn't a pit")
    expect director().patch("/layers/99", `{"pit_id":99}`).status() == 404

    path = "/layers/99/phase"
    expect refusal(director().put(path, `{"phase_id":99}`)) == (400, "phase_id: isn't a phase")
    expect refusal(director().put(path, `{}`)) == (400, "phase_id: is needed")
    for body in [`{"phase_id":1}`, `{"phase_id":null}`] {
      expect director().put(path, body).status() == 404
    }
  })
}

test "a cataloger can't delete a layer that's in a phase, even after moving its finds" {
  with_server(() => {
    dig.add_farmstead()
    cal = add_member("cal", "cataloger")
    for find_id in [1, 2] {
      expect cal.patch("/finds/{find_id}", `{"layer_id":4}`).status() == 200
    }

    refused = cal.delete("/layers/1")
    expect refused.status() == 403 and refused.text_at("error").contains("is in a phase")
    expect cal.get("/layers?phase_id=1").int_at("items.size") == 3
  })
}

test "the director deletes an empty layer that's in a phase, and a cataloger one that's in none" {
  with_server(() => {
    (cal, dee) = (add_member("cal", "cataloger"), add_member("dee", "director"))
    tenancy = dig.add_phase("Tenancy", 1720, 1760)
    (a, e) = (dig.add_layer("A", tenancy), dig.add_layer("E", tenancy))
    f = dig.add_layer("F", tenancy)
    _ = dig.add_find(a, dig.add_type("Delft", 1600, 1802), 30)

    before = cal.get("/layers").body
    for id in [e, a] {
      refused = cal.delete("/layers/{id}")
      expect refused.status() == 403 and refused.text_at("error").contains("is in a phase")
    }

    expect cal.get("/layers").body == before

    in_charge = if each(true, false) { director() } else { dee }
    expect in_charge.delete("/layers/{f}").status() == 204
    expect in_charge.delete("/layers/{a}").status() == 409

    dig.assign_phase(e, none)
    expect cal.delete("/layers/{e}").status() == 204
    expect cal.delete("/layers/{e}").status() == 404
    expect in_charge.delete("/layers/{e}").status() == 404
  })
}
