import keys
import server/scenarios
import ./dig { add_member, director, figures, server_keys, with_server }

with scenarios
with Keys, keys.KeyChecks = server_keys()

test "a layer, a pit and a phase are each dated by all of their finds" {
  with_server(() => {
    dig.add_farmstead()
    rae = add_member("rae", "researcher")
    for (path, earliest, fragments) in [
      ("layers/1", 1762, figures("7 7 1800.9", "6 6 1791.0")),
      ("layers/3", 1600, figures("23 3 1701.0")),
      ("pits/1", 1762, figures("17 17 1752.7", "16 16 1746.0")),
      ("phases/1", 1762, figures("40 20 1745.0", "39 19 1738.9")),
    ] {
      dates = rae.get("/dates/{path}")
      expect dates.int_at("earliest_date") == earliest and dates.json_at("fragments") == fragments
    }

    for path in ["layers/9", "pits/2", "phases/2", "trenches/1"] {
      expect rae.get("/dates/{path}").status() == 404
    }
  })
}

test "a deposit with nothing datable has no dates" {
  with_server(() => {
    dig.add_farmstead()
    empty = director().get("/dates/pits/{dig.add_pit("Posthole")}")
    expect empty.json_at("earliest_date") == "null"
    expect empty.json_at("fragments") == figures("0 0 null")

    expect director().delete("/finds/5").status() == 204
    undated = director().get("/dates/layers/3")
    expect undated.json_at("earliest_date") == "null"
    expect undated.json_at("fragments") == figures("20 0 null")
  })
}

test "a correction shows in the dates at once" {
  with_server(() => {
    dig.add_farmstead()
    expect director().patch("/finds/2", `{"intrusive":false}`).status() == 200
    expect director().get("/dates/phases/1").int_at("earliest_date") == 1820
    expect director().patch("/types/3", `{"first_year":1830}`).status() == 200
    expect director().get("/dates/phases/1").int_at("earliest_date") == 1830
    dig.assign_phase(1, none)
    expect director().get("/dates/phases/1").int_at("earliest_date") == 1762
  })
}

// A deposit's earliest date and its number of fragments.
fn date_and_total(deposit: Str) -> (Int, Int) {
  dates = director().get("/dates/{deposit}")
  (dates.int_at("earliest_date"), dates.int_at("fragments.total"))
}

test "a find that's moved dates its new layer, and no longer its old one" {
  with_server(() => {
    dig.add_farmstead()
    expect date_and_total("layers/2") == (1762, 10) and date_and_total("layers/3") == (1600, 23)
    moved = add_member("cal", "cataloger").patch("/finds/3", `{"layer_id":3}`)
    expect moved.body == `{"id":3,"layer_id":3,"type_id":2,"fragments":2,"intrusive":false}`
    expect date_and_total("layers/2") == (1600, 8) and date_and_total("layers/3") == (1762, 25)
  })
}

test "a find that's given another type dates its layer by that one" {
  with_server(() => {
    dig.add_farmstead()
    retyped = add_member("cal", "cataloger").patch("/finds/3", `{"type_id":3}`)
    expect retyped.body == `{"id":3,"layer_id":2,"type_id":3,"fragments":2,"intrusive":false}`
    expect date_and_total("layers/2") == (1820, 10)
  })
}

test "a layer that's moved dates its new pit, and no longer its old one" {
  with_server(() => {
    dig.add_farmstead()
    (cal, privy) = (add_member("cal", "cataloger"), dig.add_pit("Privy"))
    expect cal.patch("/layers/4", `{"pit_id":1}`).status() == 200
    expect date_and_total("pits/1") == (1820, 22)

    expect cal.patch("/layers/4", "\{\"pit_id\":{privy}}").status() == 200
    expect date_and_total("pits/1") == (1762, 17) and date_and_total("pits/{privy}") == (1820, 5)

    taken_out = cal.patch("/layers/1", `{"pit_id":null}`)
    expect taken_out.body == `{"id":1,"name":"12A","pit_id":null,"phase_id":1}`
    expect date_and_total("pits/1") == (1762, 10)
  })
}

test "dates are listed a page at a time" {
  with_server(() => {
    dig.add_farmstead()
    first = director().get("/dates/layers?limit=3")
    expect first.json_at("items.2") == director().get("/dates/layers/3").body
    rest = director().get("/dates/layers?after={first.text_at("next")}")
    expect rest.json_at("items") == "[{director().get("/dates/layers/4").body}]"
  })
}

test "a vessel counts once in each layer, and once in their pit and their phase" {
  with_server(() => {
    dig.add_farmstead()
    before = director().get("/dates/phases/1")
    _ = dig.add_vessel("Creamware plate", [(1, 4), (3, 2)])
    _ = dig.add_vessel("Delft bowl", [(4, 8), (5, 1)])
    _ = dig.add_vessel("Colonoware jar", [(6, 12)])
    for (path, vessels) in [
      ("layers/1", figures("1 1 1791.0")),
      ("layers/2", figures("2 2 1746.0")),
      ("layers/4", figures("0 0 null")),
      ("pits/1", figures("2 2 1746.0")),
      ("phases/1", figures("3 2 1746.0")),
    ] {
      expect director().get("/dates/{path}").json_at("vessels") == vessels
    }

    after = director().get("/dates/phases/1")
    for field in ["earliest_date", "fragments"] {
      expect after.json_at(field) == before.json_at(field)
    }
  })
}

test "the fragments are summarized with and without their intrusions, dated or not" {
  with_server(() => {
    dig.add_burrowed_site()
    a = director().get("/dates/layers/1")
    expect a.int_at("earliest_date") == 1600
    expect a.json_at("fragments")
      == `{"total":47,"dated":40,"mean_date":1753.3,`
        + `"without_intrusive":{"total":35,"dated":30,"mean_date":1701.0}}`

    b = director().get("/dates/layers/2")
    expect b.json_at("fragments") == figures("3 3 1910.0", "0 0 null")
    expect b.json_at("vessels") == figures("0 0 null")
  })
}

test "without intrusions, a vessel counts where it has a piece that isn't intrusive" {
  with_server(() => {
    dig.add_burrowed_site()
    for (path, vessels) in [
      ("layers/3", figures("2 2 1746.0", "1 1 1701.0")),
      ("layers/4", figures("1 1 1791.0")),
      ("pits/1", figures("2 2 1746.0")),
    ] {
      expect director().get("/dates/{path}").json_at("vessels") == vessels
    }
  })
}
