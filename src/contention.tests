import keys
import tasks
import server/scenarios
import server/test_db
import ./dig { add_member, director, refusal, server_keys, with_server }
import ./writes

with scenarios
with Keys, keys.KeyChecks = server_keys()

// test/racing-vessels.py shows that the turn keeps two servers from deadlocking.
test "every write to a vessel takes the turn, and no other write does" {
  with_server(() => {
    writes.set_up()
    write = each(writes.all())
    before = test_db.rows("select taken from vessel_turn")
    expect 200 <= director().call(write.method, write.path(), write.body).status() < 300
    expect (test_db.rows("select taken from vessel_turn") != before)
      == write.route.starts_with("/vessels")
  })
}

test "no write waits for another whose body is still arriving" {
  with_server(() => {
    writes.set_up()
    slow = add_member("dee", "director").with_slow_body(5s)
    write = each(writes.all())
    body = if write.body == "" { `{    }` } else { write.body }
    took = tasks.map_index(2, i => {
      if i == 1 { scenarios.wait(200ms) }
      began = Clock.monotonic()
      _ = (if i == 0 { slow } else { director() }).call(write.method, write.path(), body)
      Clock.monotonic() - began
    })

    expect took[0] > 2s and took[1] < 1s
  })
}

test "a body that's too large is refused after a role that's too low, and changes nothing" {
  with_server(() => {
    writes.set_up()
    (researcher, before) = (add_member("ray", "researcher"), writes.records())
    for write in writes.all() {
      body = write.body.pad_end(65_537)
      expect researcher.call(write.method, write.path(), body).status() == 403
      expect director().call(write.method, write.path(), body).status() == 413
    }

    expect writes.records() == before
  })
}

test "a layer's delete or merge gets the same answer whether or not it has to wait in line" {
  with_server(() => {
    dig.add_first_finds()
    (gone, kept, finds) = (dig.add_layer("Gone"), dig.add_layer("Kept"), each(100, 101))
    for _ in 0..finds { _ = dig.add_find(gone, 1, 1) }
    expect refusal(director().delete("/layers/{gone}")) == (409, "That layer still has finds.")
    expect dig.merge(director(), gone, kept).status() == 200
    expect director().get("/dates/layers/{kept}").json_at("fragments")
      == dig.figures("{finds} {finds} 1701.0")
  })
}

test "a delete or a merge gets 404 for an id that no layer could have" {
  with_server(() => {
    dig.add_first_finds()
    for id in ["abc", "0", "-1", "99999999999999999999"] {
      expect director().delete("/layers/{id}").status() == 404
      expect director().post("/layers/{id}/merge", dig.merge_body(2)).status() == 404
    }
  })
}
