import keys
import server/scenarios
import ./dig { director, server_keys, with_server }

with scenarios
with Keys, keys.KeyChecks = server_keys()

fn all_flags() -> Text { director().get("/flags").json_at("items") }

test "a late find flags its layer, pit and phase, until it's marked as intrusive" {
  with_server(() => {
    dig.add_farmstead()
    (privy, ruin) = (dig.add_pit("Privy"), dig.add_phase("Ruin", 1820, 1860))
    expect all_flags() == "[]"

    expect director().patch("/finds/2", `{"intrusive":false}`).status() == 200
    flagged = `[{"layer_id":1,"layer_name":"12A","pit_id":1,"phase_id":1,`
      + `"problem":"finds_too_late","type_ids":[3],"below_id":null}]`
    expect all_flags() == flagged
    for path in ["layers/1", "pits/1", "phases/1"] {
      expect director().get("/dates/{path}").json_at("flags") == flagged
    }

    for path in ["layers/2", "pits/{privy}", "phases/{ruin}"] {
      expect director().get("/dates/{path}").json_at("flags") == "[]"
    }

    expect director().patch("/finds/2", `{"intrusive":true}`).status() == 200
    expect all_flags() == "[]"
  })
}

test "a layer with only old pottery is flagged, until its phase is revised" {
  with_server(() => {
    dig.add_farmstead()
    dig.assign_phase(3, dig.add_phase("Ruin", 1820, 1860))
    expect all_flags()
      == `[{"layer_id":3,"layer_name":"13","pit_id":null,"phase_id":2,`
        + `"problem":"finds_too_early","type_ids":[1],"below_id":null}]`

    expect director().patch("/phases/2", `{"first_year":1802}`).status() == 200
    expect all_flags() == "[]"
  })
}
