import keys
import tasks
import server/scenarios
import ./dig { add_member, director, refusal, server_keys, vessel_body, with_server }

with scenarios
with Keys, keys.KeyChecks = server_keys()

// In the farmstead, finds 1 and 3 are 6 and 2 fragments of Creamware, and find 4 is 8 of Delft.

test "a cataloger rejoins a vessel, revises it and takes it apart" {
  with_server(() => {
    dig.add_farmstead()
    cal = add_member("cal", "cataloger")
    finds = cal.get("/finds").body
    plate = cal.post("/vessels", vessel_body("Plate", [(3, 2), (1, 4)]))
    expect plate.int_at("type_id") == 2
    expect plate.json_at("pieces") == `[{"find_id":1,"fragments":4},{"find_id":3,"fragments":2}]`
    expect cal.get("/vessels?find_id=3&type_id=2").json_at("items") == "[{plate.body}]"

    bowl = cal.put("/vessels/1", vessel_body("Bowl", [(4, 8)]))
    expect bowl.body == `{"id":1,"name":"Bowl","type_id":1,"pieces":[{"find_id":4,"fragments":8}]}`
    expect cal.get("/vessels?{each("find_id=3", "type_id=2")}").int_at("items.size") == 0
    expect cal.put("/vessels/9", vessel_body("Cup", [(1, 1)])).status() == 404

    expect cal.delete("/vessels/1").status() == 204
    expect cal.get("/vessels").int_at("items.size") == 0 and cal.get("/finds").body == finds
  })
}

test "a vessel is made of different finds of one type" {
  with_server(() => {
    dig.add_farmstead()
    for body in [
      vessel_body("Plate", []),
      vessel_body("Plate", [(1, 1), (1, 1)]),
      vessel_body("Plate", [(1, 1), (99, 1)]),
      vessel_body("Plate", [(1, 1), (4, 1)]),
    ] {
      expect director().post("/vessels", body).text_at("field") == "pieces"
    }

    _ = dig.add_vessel("Plate", [(1, 1), (3, 1)])
    reason = "That find is part of a vessel."
    expect director().patch("/finds/1", `{"type_id":1}`).text_at("error") == reason
    expect director().delete("/finds/1").text_at("error") == reason
  })
}

test "bad pieces are refused first, then an unknown vessel or a taken name, and then the count" {
  with_server(() => {
    dig.add_first_finds()
    _ = dig.add_vessel("Bowl", [(1, 4)])
    before = director().get("/vessels").body
    for (method, path) in [("POST", "/vessels"), ("PUT", "/vessels/99")] {
      expect refusal(director().call(method, path, vessel_body("bowl", [(1, 1), (2, 1), (99, 1)])))
        == (400, "pieces: name a find that doesn't exist")
      expect refusal(director().call(method, path, vessel_body("bowl", [(1, 1), (2, 1)])))
        == (400, "pieces: must all be of one type")
    }

    too_many = vessel_body("bowl", [(1, 7)])
    expect refusal(director().post("/vessels", too_many)) == (409, "That name is taken.")
    expect director().put("/vessels/99", too_many).status() == 404
    expect director().get("/vessels").body == before
  })
}

// test/largest-records.py records a vessel of the largest size.
test "a vessel has at most 1,000 pieces" {
  pieces = List.filled_by(1001, at => ListedPiece { find_id: at + 1, fragments: 1 })
  expect are_pieces(pieces[..1000]) and not are_pieces(pieces)
}

test "vessels never hold more fragments than were counted" {
  with_server(() => {
    dig.add_farmstead()
    _ = (dig.add_vessel("Plate", [(1, 4)]), dig.add_vessel("Cup", [(1, 1)]))
    before = director().get("/vessels").body
    for refused in [
      director().post("/vessels", vessel_body("Jug", [(3, 1), (1, 2)])),
      director().put("/vessels/2", vessel_body("Cup", [(1, 3)])),
      director().patch("/finds/1", `{"fragments":4}`),
    ] {
      expect refused.status() == 409 and refused.contains("than were counted")
    }

    expect director().get("/vessels").body == before
    expect director().patch("/finds/1", `{"fragments":5}`).status() == 200
    expect director().put("/vessels/1", vessel_body("Platter", [(1, 4)])).status() == 200
  })
}

test "when two vessels and a recount want the same fragments at once, only one succeeds" {
  with_server(() => {
    dig.add_farmstead()
    statuses = simulate(only: [], () => tasks.map_index(3, i => {
      if i == 0 {
        return director().patch("/finds/1", `{"fragments":3}`).status()
      }

      director().post("/vessels", vessel_body("Plate {i}", [(1, 4)])).status()
    }))

    expect statuses == [200, 409, 409] or statuses == [409, 201, 409] or statuses == [409, 409, 201]
    expect director().get("/vessels").int_at("items.size") == statuses.count(code => code == 201)
  })
}
