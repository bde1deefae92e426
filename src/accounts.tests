import keys
import tasks
import server/scenarios
import ./dig { add_member, director, server_keys, with_server, with_token }
import ./writes

with scenarios
with Keys, keys.KeyChecks = server_keys()

test "only a director manages accounts" {
  with_server(() => {
    for member in [add_member("rae", "researcher"), add_member("cal", "cataloger")] {
      expect member.get("/accounts").status() == 403
      expect member.post("/accounts", `{"name":"me","role":"director"}`).status() == 403
      expect member.post("/accounts/1/token", "").status() == 403
      expect member.delete("/accounts/1").status() == 403
    }

    listed = add_member("dee", "director").get("/accounts")
    expect listed.json_at("items.1") == `{"id":2,"name":"cal","role":"cataloger"}`
  })
}

test "two accounts may have the same name" {
  with_server(() => {
    body = `{"name":"Cataloger","role":"cataloger"}`
    first = dig.created_id(director().post("/accounts", body))
    expect dig.created_id(director().post("/accounts", body)) != first
  })
}

test "a token stops working once it's replaced, or its account is deleted" {
  with_server(() => {
    (dee, dan) = (add_member("dee", "director"), add_member("dan", "director"))
    expect dee.get("/accounts").status() == 200 and dan.get("/accounts").status() == 200
    expect director().post("/accounts/1/token", "").status() == 201
    expect director().delete("/accounts/2").status() == 204
    expect dee.get("/accounts").status() == 401 and dan.get("/accounts").status() == 401
  })
}

test "deleting an account, or replacing its token, leaves the others signed in" {
  with_server(() => {
    team = ["ann", "bo", "cy", "di"].map(name => add_member(name, "researcher"))
    expect director().delete("/accounts/2").status() == 204
    expect director().post("/accounts/3/token", "").status() == 201
    expect team.map(member => member.get("/types").status()) == [200, 401, 401, 200]
  })
}

test "a stolen token that has been replaced can't get the next one by a request that it held open" {
  with_server(() => {
    thief = add_member("dee", "director").with_slow_body(1s)
    replies = tasks.map_index(2, i => {
      if i == 0 { return thief.post("/accounts/1/token", `{    }`) }
      scenarios.wait(200ms)
      director().post("/accounts/1/token", "")
    })

    expect replies[0].status() == 401
    expect with_token("dee", replies[1].text_at("token")).get("/accounts").status() == 200
  })
}

test "no write is saved if its token ends while its body is arriving" {
  with_server(() => {
    writes.set_up()
    dee = add_member("dee", "director").with_slow_body(1s)
    write = each(writes.all())
    (method, path) = each(("DELETE", "/accounts/2"), ("POST", "/accounts/2/token"))
    outcomes = tasks.map_index(2, i => {
      reply = if i == 0 {
        dee.call(write.method, write.path(), if write.body == "" { `{    }` } else { write.body })
      } else {
        scenarios.wait(200ms)
        director().call(method, path, "")
      }

      (reply.status(), writes.records())
    })

    [(status, at_the_end), (revoked, once_revoked)] = outcomes else panic("there are two tasks")
    expect 200 <= revoked < 300
    expect status == 401 and at_the_end == once_revoked
  })
}
