import error
import keys
import server/db
import server/scenarios
import server/test_db
import ./dig { director, server_keys, with_server }

with scenarios
with Keys, keys.KeyChecks = server_keys()

// Sends a statement that no route does, and returns whether it was forbidden.
fn is_forbidden(statement: sql.Statement) -> Bool {
  with db.Pool = db.new_pool(), db.Db = test_db.of_scene() {
    db.transaction(tx => tx.execute(statement)) catch error.Error { status: 403, .. } {
      return true
    }
  }

  false
}

test "a cataloger's access to layers can't set a phase, whatever the statement" {
  with_server(() => {
    dig.add_farmstead()
    _ = dig.add_phase("Ruin", 1820, 1860)
    (layers, before) = (layers_in_their_phases(), director().get("/layers").body)
    expect is_forbidden("update {layers} set phase_id = 2 where id = 1")
    expect is_forbidden("update {layers} set phase_id = null where id = 1")
    expect is_forbidden("update {layers} set phase_id = 1 where id = 4")
    expect is_forbidden("insert into {layers} (name, phase_id) values ('14', 1)")
    expect director().get("/layers").body == before

    expect not is_forbidden("update {layers} set pit_id = null")
    expect not is_forbidden("insert into {layers} (name) values ('14')")
  })
}
