// Starts the server on databases that older builds left, with names that are now refused.
import keys
import sql
import server/db { Schema }
import server/scenarios
import server/test_db
import ./database { Migrations }
import ./dig { director, server_keys }
import ./main

with scenarios
with Keys, keys.KeyChecks = server_keys()

fn names_of(kind: Str) -> List<Text> {
  page = director().get("/{kind}")
  List.filled_by(page.int_at("items.size"), at => page.text_at("items.{at}.name"))
}

test "the server starts even if the name that an upgrade would give is taken" {
  inserts: List<Sql> = ["insert into layer (name) values ('12 A'), ('12  A'), ('12 A (#2)')"]
  test_db.run(main.main, Migrations.steps[..10], inserts: inserts, () => {
    expect names_of("layers") == ["12 A", "12  A (#2) (2)", "12 A (#2)"]
    expect director().patch("/layers/2", `{"name":"12  A (#2) (2)"}`).status() == 200
  })
}
