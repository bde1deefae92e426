// Sends every write twice under one Idempotency-Key.
import keys
import tasks
import server/scenarios { Reply, kill, start }
import server/test_db
import ./dig { director, find_body, server_keys, vessel_body, with_server, with_token }
import ./writes { Request, post, records }

with scenarios
with Keys, keys.KeyChecks = server_keys()

fn send(write: Request) -> Reply {
  keyed = director().with_header("idempotency-key", "{write.method} {write.route}")
  keyed.call(write.method, write.path(), write.body)
}

test "a retry of any write gets the first reply and changes nothing, even after a restart" {
  with_server(() => {
    writes.set_up()
    write = each(writes.of_records())
    first = send(write)
    expect 200 <= first.status() < 300
    if write.correction is some(body) {
      expect director().call(write.method, write.path(), body).status() == 200
    }

    kill()
    start([])
    before = records()
    again = send(write)
    expect (again.status(), again.body) == (first.status(), first.body)
    expect records() == before
  })
}

// Since a token isn't stored, this is the one write that runs again.
test "a retry for a token gets a new one, which ends the first" {
  with_server(() => {
    _ = dig.add_member("rae", "researcher")
    write = writes.new_token()
    (first, second) = (send(write).text_at("token"), send(write).text_at("token"))
    expect with_token("first", first).get("/types").status() == 401
    expect with_token("second", second).get("/types").status() == 200
  })
}

test "a key is for one request by one caller, and lasts a day" {
  with_server(() => {
    dig.add_farmstead()
    cal = dig.add_member("cal", "cataloger").with_header("idempotency-key", "bag 7")
    cam = dig.add_member("cam", "cataloger").with_header("idempotency-key", "bag 7")
    expect dig.created_id(cal.post("/finds", find_body(1, 1, 12))) == 8
    expect dig.created_id(cam.post("/finds", find_body(1, 1, 12))) == 9
    expect cal.post("/finds", find_body(1, 1, 13)).status() == 409

    scenarios.move_clock(23h + 50m)
    expect dig.created_id(cal.post("/finds", find_body(1, 1, 12))) == 8
    expect cal.get("/finds").int_at("items.size") == 9
  })
}

test "a retry doesn't bring back a find that has since been deleted" {
  with_server(() => {
    dig.add_farmstead()
    write = post("/finds", find_body(1, 1, 12))
    expect director().delete("/finds/{dig.created_id(send(write))}").status() == 204
    expect send(write).status() == 409
    expect director().get("/finds").int_at("items.size") == 7
  })
}

test "a find that's sent three times at once is counted once" {
  with_server(() => {
    dig.add_farmstead()
    write = post("/finds", find_body(1, 1, 12))
    ids = simulate(only: [], () => tasks.map_index(3, _ => dig.created_id(send(write))))
    expect ids == [ids[0], ids[0], ids[0]]
    expect director().get("/dates/layers/1").int_at("fragments.total") == 7 + 12
  })
}

test "whatever fails, a vessel is saved whole or not at all, and its retry leaves one" {
  with_server(() => {
    dig.add_farmstead()
    write = post("/vessels", vessel_body("Plate", [(1, 4), (3, 2)]))
    first = simulate(() => send(write))
    saved = test_db.rows("select (select count(*) from vessel), (select count(*) from piece)")
    expect saved == [["1", "2"]] or (saved == [["0", "0"]] and first.end is not :status(201))

    again = send(write)
    expect again.json_at("pieces") == `[{"find_id":1,"fragments":4},{"find_id":3,"fragments":2}]`
    expect director().get("/vessels").json_at("items") == "[{again.body}]"
  })
}
