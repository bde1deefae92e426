// The routes check most of these rules first, so only a plain statement or a race shows that the
// database keeps them too.
import error
import keys
import sql
import server/scenarios
import server/test_db
import ./dig { director, find_body, race, server_keys, vessel_body, with_server }

with scenarios
with Keys, keys.KeyChecks = server_keys()

// Why the database rejected a statement, or none if it didn't.
fn rejection(statement: sql.Statement) -> error.Cause? {
  with db.Pool = db.new_pool(), db.Db = test_db.of_scene() {
    db.transaction(tx => tx.execute(statement)) catch error.Error(e) { return e.cause }
  }

  none
}

test "the database refuses a write that would spoil the records, whoever sends it" {
  with_server(() => {
    dig.add_farmstead()
    _ = dig.add_vessel("Plate", [(1, 4), (3, 2)])

    // Finds 1 and 3 are 6 and 2 fragments of type 2, and find 4 is of type 1.
    expect rejection(
      "insert into piece (vessel_id, find_id, type_id, fragments) values (1, 4, 1, 1)"
    ) == :foreign_key("piece_vessel_id_type_id_fkey")
    expect rejection(
      "insert into piece (vessel_id, find_id, type_id, fragments) values (1, 4, 2, 1)"
    ) == :foreign_key("piece_find")
    expect rejection("update vessel set type_id = 1")
      == :foreign_key("piece_vessel_id_type_id_fkey")
    expect rejection("update piece set fragments = 3") == :rejected
    expect rejection("update piece set fragments = 0") == :constraint("piece_fragments_check")
    expect rejection("update find set fragments = 0 where id = 7")
      == :constraint("find_fragments_check")
    expect rejection("update find set layer_id = 9") == :foreign_key("find_layer")
    expect rejection("update pottery_type set last_year = null")
      == :constraint("pottery_type_check")
    expect rejection("update pottery_type set last_year = first_year - 1")
      == :constraint("pottery_type_check")
    expect rejection("update phase set last_year = first_year - 1") == :constraint("phase_check")
    expect rejection("insert into relation (above_id, below_id) values (1, 1)")
      == :constraint("relation_check")
    expect rejection("update piece set fragments = 2") is none
  })
}

test "case is ignored in names even in the plain C locale" {
  with_server(() => {
    expect test_db.rows(`select name_key('É' collate "C")`) == [["é"]]
  })
}

test "a find isn't lost if its layer or its type is being deleted" {
  with_server(() => {
    _ = (dig.add_layer("12A"), dig.add_type("Creamware", 1762, 1820))
    statuses = race([
      director().new_request("POST", "/finds", find_body(1, 1, 12)),
      director().new_request("DELETE", each("/layers/1", "/types/1"), ""),
    ])

    total = director().get("/tables/type-by-phase").int_at("total")
    expect (statuses, total) == ([201, 409], 12) or (statuses, total) == ([400, 204], 0)
  })
}

test "a relation isn't left without a layer that's being deleted" {
  with_server(() => {
    _ = (dig.add_layer("12A"), dig.add_layer("12B"))
    statuses = race([
      director().new_request("POST", "/relations", dig.relation_body(1, 2)),
      director().new_request("DELETE", each("/layers/1", "/layers/2"), ""),
    ])

    stored = director().get("/relations").int_at("items.size")
    expect (statuses, stored) == ([201, 409], 1) or (statuses, stored) == ([400, 204], 0)
  })
}

test "a vessel stays of one type if one of its finds is being given another" {
  with_server(() => {
    dig.add_farmstead()
    statuses = race([
      director().new_request("POST", "/vessels", vessel_body("Plate", [(1, 4), (3, 2)])),
      director().new_request("PATCH", "/finds/3", `{"type_id":1}`),
    ])

    vessels = director().get("/vessels").int_at("items.size")
    type_id = director().get("/finds").int_at("items.2.type_id")
    expect (statuses, vessels, type_id) == ([201, 409], 1, 2)
      or (statuses, vessels, type_id) == ([400, 200], 0, 1)
  })
}

test "a layer that's moved to a pit while it's being grouped keeps both changes" {
  with_server(() => {
    _ = (dig.add_layer("12A"), dig.add_pit("Well"), dig.add_phase("Tenancy", 1740, 1780))
    statuses = race([
      dig.add_member("cal", "cataloger").new_request("PATCH", "/layers/1", `{"pit_id":1}`),
      director().new_request("PUT", "/layers/1/phase", `{"phase_id":1}`),
    ])

    expect statuses == [200, 200]
    expect director().get("/layers").json_at("items")
      == `[{"id":1,"name":"12A","pit_id":1,"phase_id":1}]`
  })
}

test "a layer that the director is putting in a phase is either grouped or deleted, never both" {
  with_server(() => {
    _ = (dig.add_layer("12A"), dig.add_phase("Tenancy", 1740, 1780))
    statuses = race([
      dig.add_member("cal", "cataloger").new_request("DELETE", "/layers/1", ""),
      director().new_request("PUT", "/layers/1/phase", `{"phase_id":1}`),
    ])

    grouped = director().get("/layers?phase_id=1").int_at("items.size")
    expect (statuses, grouped) == ([403, 200], 1) or (statuses, grouped) == ([204, 404], 0)
  })
}
