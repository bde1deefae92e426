import keys
import server/scenarios { Call, Reply, TestClient }
import server/test_db
import ./dig {
  add_find, add_layer, add_member, director, listed, merge, race, refusal, relate, server_keys,
  with_server,
}
import ./writes { records }

with scenarios
with Keys, keys.KeyChecks = server_keys()

// The ids that `add_trenches` gives out.
const floor = 1
const east = 2
const west = 3
const yard = 4
const path = 5
const delft = 1
const creamware = 2
const pearlware = 3
const cellar = 1
const tenancy = 1

// One fill was dug as East and West. Its finds are 2 to 5.
fn add_trenches() {
  _ = (dig.add_type("Delft", 1600, 1802), dig.add_type("Creamware", 1762, 1820))
  _ = dig.add_type("Pearlware", 1775, 1830)
  _ = (dig.add_pit("Cellar"), dig.add_phase("Tenancy", 1720, 1760))
  _ = (add_layer("Floor"), add_layer("East", pit_id: cellar), add_layer("West"))
  _ = (add_layer("Yard", tenancy), add_layer("Path"))

  _ = add_find(floor, delft, 20)
  _ = (add_find(east, delft, 30), add_find(east, pearlware, 2, intrusive: true))
  _ = (add_find(west, delft, 10), add_find(west, creamware, 10), add_find(yard, delft, 40))
  _ = (relate(west, floor), relate(east, floor), relate(yard, east), relate(path, west))
  _ = dig.add_vessel("Bowl", [(2, 3), (4, 2)])
}

fn relation_rows() -> List<Text> { listed("/relations", ["id", "above_id", "below_id"]) }

fn flag_rows() -> List<Text> {
  listed("/flags", ["layer_id", "problem", "type_ids", "below_id"])
}

fn finds_in(layer_id: Int) -> List<Text> {
  listed("/finds?layer_id={layer_id}", ["id", "type_id", "fragments", "intrusive"])
}

fn by_sequence(deposit: Str) -> (Int, Int) {
  dates = director().get("/dates/{deposit}")
  (dates.int_at("by_sequence.earliest_date"), dates.int_at("by_sequence.layer_id"))
}

fn total_fragments() -> Int { director().get("/tables/type-by-phase").int_at("total") }
fn answer(reply: Reply) -> (Int, Text) { (reply.status(), reply.body) }

// ## What a merge does
// The first test has these steps, each of which goes on from the last.

fn merge_the_trenches(cal: TestClient) {
  expect by_sequence("layers/{yard}") == (1600, yard) and flag_rows().is_empty()
  vessels = cal.get("/vessels").body
  expect answer(merge(cal, west, east))
    == (200, `{"id":2,"name":"East","pit_id":1,"phase_id":null}`)
  expect cal.get("/dates/layers/{west}").status() == 404
  expect finds_in(east) == ["2 1 30 false", "3 3 2 true", "4 1 10 false", "5 2 10 false"]
  for deposit in ["layers/{east}", "pits/{cellar}"] {
    dates = cal.get("/dates/{deposit}")
    expect dates.int_at("earliest_date") == 1762 and dates.int_at("vessels.total") == 1
    expect dates.json_at("fragments") == dig.figures("52 52 1722.2", "50 50 1719.0")
  }

  expect cal.get("/vessels").body == vessels and total_fragments() == 112

  expect relation_rows() == ["2 {east} {floor}", "3 {yard} {east}", "4 {path} {east}"]
  expect by_sequence("layers/{yard}") == (1762, east)
  expect by_sequence("layers/{floor}") == (1600, floor)
  expect flag_rows() == ["{yard} \"over_later_finds\" [{creamware}] {east}"]
}

fn merge_a_spit_with_the_freed_name(cal: TestClient) {
  before = relation_rows()
  spit = dig.created_id(cal.post("/layers", `{"name":"West"}`))
  _ = (add_find(spit, delft, 5), relate(spit, east))
  expect merge(cal, spit, east).status() == 200
  expect relation_rows() == before and finds_in(east).size == 5
  expect cal.get("/dates/layers/{east}").int_at("fragments.total") == 57
}

fn send_bad_merges(cal: TestClient) {
  rae = add_member("rae", "researcher")
  before = records()
  expect merge(rae, path, yard).status() == 403
  for body in [dig.merge_body(path), dig.merge_body(999_999), `{}`, `{"into_id":null}`] {
    refused = cal.post("/layers/{path}/merge", body)
    expect refused.status() == 400 and refused.text_at("field") == "into_id"
    expect cal.post("/layers/999999/merge", body).status() == 404
  }

  expect merge(cal, 999_999, yard).status() == 404
  expect records() == before
}

fn retry_a_merge(cal: TestClient) {
  for _ in 0..2 {
    expect answer(merge(cal.with_header("idempotency-key", "path"), path, yard))
      == (200, `{"id":4,"name":"Yard","pit_id":null,"phase_id":1}`)
  }

  expect relation_rows() == ["2 {east} {floor}", "3 {yard} {east}"]
  expect merge(cal, path, yard).status() == 404
}

fn merge_a_layer_that_has_a_pit_and_a_phase() {
  quarter = dig.add_phase("Quarter", 1761, 1810)
  ash = add_layer("Ash", quarter, cellar)
  _ = add_find(ash, pearlware, 4)
  expect answer(merge(director(), ash, floor))
    == (200, `{"id":1,"name":"Floor","pit_id":null,"phase_id":null}`)
  expect listed("/layers", ["id", "pit_id", "phase_id"]) == ["1 null null", "2 1 null", "4 null 1"]
  for deposit in ["layers/{floor}", "layers/{east}", "layers/{yard}", "pits/{cellar}"] {
    expect by_sequence(deposit) == (1775, floor)
  }

  expect flag_rows() == ["{yard} \"over_later_finds\" [{pearlware}] {floor}"]
  expect total_fragments() == 121
}

test "the kept layer gets the other's finds and relations, and the next reports show it" {
  with_server(() => {
    add_trenches()
    cal = add_member("cal", "cataloger")
    merge_the_trenches(cal)
    merge_a_spit_with_the_freed_name(cal)
    send_bad_merges(cal)
    retry_a_merge(cal)
    merge_a_layer_that_has_a_pit_and_a_phase()
  })
}

test "the kept layer's own relations stay, above and below, whichever of the two is on top" {
  with_server(() => {
    add_trenches()
    _ = (
      relate(yard, west),
      if each(true, false) { relate(east, west) } else { relate(west, east) },
    )
    expect merge(director(), east, west).status() == 200
    expect relation_rows() == ["1 {west} {floor}", "4 {path} {west}", "5 {yard} {west}"]
  })
}

// ## The rules that outrank a merge

test "only the director merges away a layer that's in a phase, even into one of the same phase" {
  with_server(() => {
    add_trenches()
    (cal, dee) = (add_member("cal", "cataloger"), add_member("dee", "director"))
    dig.assign_phase(path, each(none, some(tenancy), some(dig.add_phase("Quarter", 1761, 1810))))
    before = records()
    forbidden = (403, "That layer is in a phase, so only the director may merge it into another.")
    expect refusal(merge(cal, yard, path)) == forbidden
    expect refusal(merge(cal, yard, floor)) == forbidden  // East lies between these.
    expect merge(cal, yard, yard).status() == 400
    expect records() == before
    expect merge(dee, yard, path).status() == 200
  })
}

test "two layers can't be merged while another lies between them, even if they're related too" {
  with_server(() => {
    add_trenches()
    if each(false, true) { _ = relate(yard, floor) }
    before = records()
    for (id, into_id) in [(yard, floor), (floor, yard)] {
      expect refusal(merge(director(), id, into_id))
        == (
          409,
          `That would put a layer beneath itself, by this loop: "Yard" over "East" over "Floor".`,
        )
    }

    expect records() == before
    expect director().delete("/relations/3").status() == 204
    expect merge(director(), floor, yard).status() == 200
    expect relation_rows() == ["1 {west} {yard}", "2 {east} {yard}", "4 {path} {west}"]
  })
}

// ## Whole or not at all

fn merging(sender: TestClient, id: Int, into_id: Int) -> Call {
  sender.new_request("POST", "/layers/{id}/merge", dig.merge_body(into_id))
}

fn posting(list: Str, body: Str) -> Call { director().new_request("POST", list, body) }
fn new_cataloger() -> TestClient { add_member("cal", "cataloger") }

test "a find that's added to a layer as it's merged is either moved or refused" {
  with_server(() => {
    add_trenches()
    statuses =
      race([merging(new_cataloger(), west, east), posting("/finds", dig.find_body(west, delft, 7))])
    expect (statuses, finds_in(east).size, total_fragments()) is ([200, 201], 5, 119)
      | ([200, 400], 4, 112)
  })
}

test "of two layers that are merged into each other at once, one is left with all the finds" {
  with_server(() => {
    add_trenches()
    statuses = race([merging(new_cataloger(), west, east), merging(director(), east, west)])
    expect (statuses, finds_in(east).size, finds_in(west).size) is ([200, 400], 4, 0)
      | ([400, 200], 0, 4)
  })
}

test "a relation that's added as a merge passes on the same one is recorded once" {
  with_server(() => {
    add_trenches()
    statuses = race([
      merging(new_cataloger(), west, east),
      posting("/relations", dig.relation_body(path, east)),
    ])
    ids = listed("/relations?above_id={path}&below_id={east}", ["id"])
    expect ids.size == 1 and statuses == [200, if ids[0] == "4" { 409 } else { 201 }]
  })
}

test "a merge can't make a loop with a relation or another merge at the same moment" {
  with_server(() => {
    for name in ["A", "B", "C", "D"] { _ = add_layer(name) }
    _ = (relate(1, 2), relate(3, 4))
    (second, success) =
      each((merging(director(), 2, 3), 200), (posting("/relations", dig.relation_body(2, 3)), 201))
    statuses = race([merging(new_cataloger(), 4, 1), second])
    expect statuses == [200, 409] or statuses == [409, success]
  })
}

test "a cataloger's merge doesn't remove a layer that's put in a phase at the same moment" {
  with_server(() => {
    add_trenches()
    grouping = director().new_request("PUT", "/layers/{west}/phase", `{"phase_id":1}`)
    statuses = race([merging(new_cataloger(), west, east), grouping])
    expect (statuses, finds_in(west).size) is ([200, 404], 0) | ([403, 200], 2)
  })
}

test "whatever fails, a merge is saved whole or not at all, and its retry finishes it" {
  with_server(() => {
    add_trenches()
    keyed = director().with_header("idempotency-key", "west")
    before = stored_rows()
    first = simulate(() => merge(keyed, west, east))
    saved = stored_rows()

    expect merge(keyed, west, east).status() == 200
    expect finds_in(east).size == 4 and total_fragments() == 112
    expect relation_rows() == ["2 {east} {floor}", "3 {yard} {east}", "4 {path} {east}"]
    expect saved == stored_rows() or (saved == before and first.end is not :status(200))
  })
}

fn stored_rows() -> List<List<Text?>> {
  test_db.rows("select id, name from layer order by id")
    + test_db.rows("select * from find order by id")
    + test_db.rows("select * from relation order by id")
}
