import json
import keys
import server/scenarios { Reply }
import ./dig { director, figure_fields, server_keys, with_server }

with scenarios
with Keys, keys.KeyChecks = server_keys()

// Each row as a line of text: its name, its counts and its total.
fn lines_of(table: Reply) -> List<Text> {
  List.filled_by(table.int_at("rows.size"), at => {
    row = "rows.{at}"
    "{table.text_at("{row}.name")} {table.json_at("{row}.counts")} {table.int_at("{row}.total")}"
  })
}

// A column's JSON, which has its phase and then the fields of its figures.
fn column(phase_id: Int?, name: Text?, figures: Str) -> Text {
  "\{\"phase_id\":{json.encode(phase_id)},\"name\":{json.encode(name)},{figures}}"
}

test "the table counts every fragment, in order of time" {
  with_server(() => {
    dig.add_farmstead()
    _ = dig.add_type("Borderware", 1550, 1700)
    dig.assign_phase(3, dig.add_phase("Settlement", 1680, 1740))
    table = director().get("/tables/type-by-phase")
    expect table.text_at("count") == "fragments" and table.int_at("total") == 45
    expect lines_of(table) == [
      "Borderware [0,0,0] 0",
      "Delft [3,8,0] 11",
      "Creamware [0,8,0] 8",
      "Whiteware [0,1,5] 6",
      "Colonoware [20,0,0] 20",
    ]

    expect table.json_at("columns.0") == column(2, "Settlement", figure_fields("23 3 1701.0"))
    expect table.json_at("columns.2") == column(none, none, figure_fields("5 5 1860.0"))
  })
}

test "phases that overlap are in order of their first years, then their last, and then their ids" {
  with_server(() => {
    dig.add_first_finds()
    _ = (dig.add_phase("Long", 1720, 1800), dig.add_phase("Twin", 1720, 1760))
    _ = dig.add_phase("Early", 1700, 1900)
    table = director().get("/tables/type-by-phase")
    expect List.filled_by(table.int_at("columns.size"), at => table.json_at("columns.{at}.name"))
      == [`"Early"`, `"Tenancy"`, `"Twin"`, `"Long"`, "null"]
  })
}

test "a vessel counts once in each of its phases, and once in the whole dig" {
  with_server(() => {
    dig.add_farmstead()
    dig.assign_phase(3, dig.add_phase("Settlement", 1680, 1740))
    _ = dig.add_vessel("Plate, in two layers of one phase", [(1, 4), (3, 2)])
    _ = dig.add_vessel("Bowl, in two phases", [(4, 8), (5, 1)])
    _ = dig.add_vessel("Undated jar", [(6, 12)])
    _ = dig.add_vessel("Cup, in no phase", [(7, 2)])
    table = director().get("/tables/type-by-phase?count=vessels")
    expect lines_of(table)
      == ["Delft [1,1,0] 1", "Creamware [0,1,0] 1", "Whiteware [0,0,1] 1", "Colonoware [1,0,0] 1"]
    expect table.int_at("columns.0.total") == 2 and table.int_at("total") == 4
  })
}

test "an empty dig has an empty table, and an unknown unit is refused" {
  with_server(() => {
    table = director().get("/tables/type-by-phase")
    expect lines_of(table).is_empty() and table.int_at("total") == 0
    expect director().get("/tables/type-by-phase?count=grams").status() == 400
  })
}

test "each column has its figures with and without intrusions, and the rows keep them" {
  with_server(() => {
    dig.add_burrowed_site()
    for layer_id in [1, 3] { dig.assign_phase(layer_id, 1) }
    table = director().get("/tables/type-by-phase")
    expect table.json_at("columns.0")
      == column(1, "Tenancy", figure_fields("53 46 1754.3", "37 32 1701.0"))
    expect table.json_at("columns.1")
      == column(none, none, figure_fields("9 9 1830.7", "6 6 1791.0"))
    expect lines_of(table).has("Whiteware [10,3] 13")
  })
}

test "without intrusions, a column doesn't count a vessel for its pieces elsewhere" {
  with_server(() => {
    dig.add_burrowed_site()
    for layer_id in [1, 3] { dig.assign_phase(layer_id, 1) }
    path = "/tables/type-by-phase?count=vessels"
    expect director().get(path).json_at("columns.0")
      == column(1, "Tenancy", figure_fields("2 2 1746.0", "1 1 1701.0"))

    dig.assign_phase(4, 1)
    expect director().get(path).json_at("columns.0")
      == column(1, "Tenancy", figure_fields("2 2 1746.0"))
  })
}
