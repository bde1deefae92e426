import keys
import server/scenarios { Reply }
import ./dig { add_find, add_layer, add_member, director, merge, relate, server_keys, with_server }
import ./writes { records }

with scenarios
with Keys, keys.KeyChecks = server_keys()

// The ids that `add_trenches` gives out.
const floor = 1
const east = 2
const west = 3
const yard = 4
const path = 5
const delft = 1
const creamware = 2
const pearlware = 3
const cellar = 1
const tenancy = 1

// One fill was dug as East and West. Its finds are 2 to 5.
fn add_trenches() {
  _ = (dig.add_type("Delft", 1600, 1802), dig.add_type("Creamware", 1762, 1820))
  _ = dig.add_type("Pearlware", 1775, 1830)
  _ = (dig.add_pit("Cellar"), dig.add_phase("Tenancy", 1720, 1760))
  _ = (add_layer("Floor"), add_layer("East", pit_id: cellar), add_layer("West"))
  _ = (add_layer("Yard", tenancy), add_layer("Path"))

  _ = add_find(floor, delft, 20)
  _ = (add_find(east, delft, 30), add_find(east, pearlware, 2, intrusive: true))
  _ = (add_find(west, delft, 10), add_find(west, creamware, 10), add_find(yard, delft, 40))
  _ = (relate(west, floor), relate(east, floor), relate(yard, east), relate(path, west))
  _ = dig.add_vessel("Bowl", [(2, 3), (4, 2)])
}

// Each record of a list, as some of its fields with spaces between them.
fn listed(list: Str, fields: [Str]) -> List<Text> {
  reply = director().get(list)
  List.filled_by(reply.int_at("items.size"), at => {
    fields.map(field => reply.json_at("items.{at}.{field}")).join(" ")
  })
}

fn relation_rows() -> List<Text> { listed("/relations", ["id", "above_id", "below_id"]) }

fn flag_rows() -> List<Text> {
  listed("/flags", ["layer_id", "problem", "type_ids", "below_id"])
}

fn finds_in(layer_id: Int) -> List<Text> {
  listed("/finds?layer_id={layer_id}", ["id", "type_id", "fragments", "intrusive"])
}

fn by_sequence(deposit: Str) -> (Int, Int) {
  dates = director().get("/dates/{deposit}")
  (dates.int_at("by_sequence.earliest_date"), dates.int_at("by_sequence.layer_id"))
}

fn total_fragments() -> Int { director().get("/tables/type-by-phase").int_at("total") }
fn answer(reply: Reply) -> (Int, Text) { (reply.status(), reply.body) }
fn refusal(reply: Reply) -> (Int, Text) { (reply.status(), reply.text_at("error")) }

// ## The ticket's cases, each of which goes on from the last

fn merge_the_trenches(cal: scenarios.TestClient) {
  expect by_sequence("layers/{yard}") == (1600, yard) and flag_rows().is_empty()
  vessels = cal.get("/vessels").body
  expect answer(merge(cal, west, east))
    == (200, `{"id":2,"name":"East","pit_id":1,"phase_id":null}`)
  expect cal.get("/dates/layers/{west}").status() == 404
  expect finds_in(east) == ["2 1 30 false", "3 3 2 true", "4 1 10 false", "5 2 10 false"]
  for deposit in ["layers/{east}", "pits/{cellar}"] {
    dates = cal.get("/dates/{deposit}")
    expect dates.int_at("earliest_date") == 1762 and dates.int_at("vessels.total") == 1
    expect dates.json_at("fragments") == dig.figures("52 52 1722.2", "50 50 1719.0")
  }

  expect cal.get("/vessels").body == vessels and total_fragments() == 112

  expect relation_rows() == ["2 {east} {floor}", "3 {yard} {east}", "4 {path} {east}"]
  expect by_sequence("layers/{yard}") == (1762, east)
  expect by_sequence("layers/{floor}") == (1600, floor)
  expect flag_rows() == ["{yard} \"over_later_finds\" [{creamware}] {east}"]
}

fn merge_a_spit_with_the_freed_name(cal: scenarios.TestClient) {
  before = relation_rows()
  spit = dig.created_id(cal.post("/layers", `{"name":"West"}`))
  _ = (add_find(spit, delft, 5), relate(spit, east))
  expect merge(cal, spit, east).status() == 200
  expect relation_rows() == before and finds_in(east).size == 5
  expect cal.get("/dates/layers/{east}").int_at("fragments.total") == 57
}

fn send_bad_merges(cal: scenarios.TestClient) {
  rae = add_member("rae", "researcher")
  before = records()
  expect merge(rae, path, yard).status() == 403
  for body in [dig.merge_body(path), dig.merge_body(999_999), `{}`, `{"into_id":null}`] {
    refused = cal.post("/layers/{path}/merge", body)
    expect refused.status() == 400 and refused.text_at("field") == "into_id"
    expect cal.post("/layers/999999/merge", body).status() == 404
  }

  expect merge(cal, 999_999, yard).status() == 404
  expect records() == before
}

fn retry_a_merge(cal: scenarios.TestClient) {
  for _ in 0..2 {
    expect answer(merge(cal.with_header("idempotency-key", "path"), path, yard))
      == (200, `{"id":4,"name":"Yard","pit_id":null,"phase_id":1}`)
  }

  expect relation_rows() == ["2 {east} {floor}", "3 {yard} {east}"]
  expect merge(cal, path, yard).status() == 404
}

fn merge_a_layer_that_has_a_pit_and_a_phase() {
  quarter = dig.add_phase("Quarter", 1761, 1810)
  ash = add_layer("Ash", quarter, cellar)
  _ = add_find(ash, pearlware, 4)
  expect answer(merge(director(), ash, floor))
    == (200, `{"id":1,"name":"Floor","pit_id":null,"phase_id":null}`)
  expect listed("/layers", ["id", "pit_id", "phase_id"]) == ["1 null null", "2 1 null", "4 null 1"]
  for deposit in ["layers/{floor}", "layers/{east}", "layers/{yard}", "pits/{cellar}"] {
    expect by_sequence(deposit) == (1775, floor)
  }

  expect flag_rows() == ["{yard} \"over_later_finds\" [{pearlware}] {floor}"]
  expect total_fragments() == 121
}

test "the kept layer gets the other's finds and relations, and the next reports show it" {
  with_server(() => {
    add_trenches()
    cal = add_member("cal", "cataloger")
    merge_the_trenches(cal)
    merge_a_spit_with_the_freed_name(cal)
    send_bad_merges(cal)
    retry_a_merge(cal)
    merge_a_layer_that_has_a_pit_and_a_phase()
  })
}

// ## The rules that outrank a merge

test "only the director merges away a layer that's in a phase, even into one of the same phase" {
  with_server(() => {
    add_trenches()
    (cal, dee) = (add_member("cal", "cataloger"), add_member("dee", "director"))
    dig.assign_phase(path, each(none, some(tenancy), some(dig.add_phase("Quarter", 1761, 1810))))
    before = records()
    forbidden = (403, "That layer is in a phase, so only the director may merge it into another.")
    expect refusal(merge(cal, yard, path)) == forbidden
    expect refusal(merge(cal, yard, floor)) == forbidden  // East lies between these.
    expect merge(cal, yard, yard).status() == 400
    expect records() == before
    expect merge(dee, yard, path).status() == 200
  })
}

test "two layers can't be merged while another lies between them, even if they're related too" {
  with_server(() => {
    add_trenches()
    if each(false, true) { _ = relate(yard, floor) }
    before = records()
    for (id, into_id) in [(yard, floor), (floor, yard)] {
      expect refusal(merge(director(), id, into_id))
        == (
          409,
          `That would put a layer beneath itself, by this loop: "Yard" over "East" over "Floor".`,
        )
    }

    expect records() == before
    expect director().delete("/relations/3").status() == 204
    expect merge(director(), floor, yard).status() == 200
    expect relation_rows() == ["1 {west} {yard}", "2 {east} {yard}", "4 {path} {west}"]
  })
}
