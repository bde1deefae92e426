// Helpers for the tests that run the real server beside an empty database, on a simulated network
// and clock.
import json
import keys { FakeKeys }
import tasks
import unicode
import server/db { Schema }
import server/scenarios { Call, Reply, TestClient, as_user }
import server/test_db
import ./database
import ./main

const admin_token: Str = "the admin's token for tests"

// The test database accepts any client, so its password is empty.
pub fn server_keys() -> FakeKeys {
  FakeKeys.with_keys([("DATABASE_URL", "".bytes), ("ADMIN_TOKEN", admin_token.bytes)])
}

pub fn with_server(scene: fn()) { test_db.run(main.main, database.Migrations.steps, scene) }

pub fn with_token(name: Str, token: Str) -> TestClient {
  as_user(name).with_header("authorization", "Bearer {token}")
}

pub fn director() -> TestClient { with_token("admin", admin_token) }

pub fn created_id(reply: Reply) -> Int {
  expect reply.status() == 201
  reply.int_at("id")
}

pub fn refusal(reply: Reply) -> (Int, Text) { (reply.status(), reply.text_at("error")) }

// Each record of a list, as the JSON of some of its fields with spaces between them.
pub fn listed(path: Str, fields: [Str]) -> List<Text> {
  reply = director().get(path)
  List.filled_by(reply.int_at("items.size"), at => {
    fields.map(field => reply.json_at("items.{at}.{field}")).join(" ")
  })
}

pub fn names_of(kind: Str) -> List<Text> {
  listed("/{kind}", ["name"]).map(name => json.decode<Text>(name))
}

// Sends these at once, in many orders, and returns their statuses.
pub fn race(calls: [Call]) -> List<Int> {
  simulate(only: [], () => tasks.map_index(calls.size, at => calls[at].send().status()))
}

pub fn add_member(name: Str, role: Str) -> TestClient {
  body = json.object().put("name", name).put("role", role)
  id = created_id(director().post("/accounts", body.finish()))
  with_token(name, director().post("/accounts/{id}/token", "").text_at("token"))
}

pub fn add_type(name: Str, first: Int, last: Int) -> Int {
  body = json.object().put("name", name).put("first_year", first).put("last_year", last)
  created_id(director().post("/types", body.finish()))
}

pub fn add_phase(name: Str, first: Int, last: Int) -> Int {
  body = json.object().put("name", name).put("first_year", first).put("last_year", last)
  created_id(director().post("/phases", body.finish()))
}

pub fn add_pit(name: Str) -> Int {
  created_id(director().post("/pits", json.object().put("name", name).finish()))
}

pub fn assign_phase(layer_id: Int, phase_id: Int?) {
  body = json.object().put("phase_id", phase_id).finish()
  expect director().put("/layers/{layer_id}/phase", body).status() == 200
}

pub fn add_layer(name: Str, phase_id: Int? = none, pit_id: Int? = none) -> Int {
  body = json.object().put("name", name).put("pit_id", pit_id)
  id = created_id(director().post("/layers", body.finish()))
  if phase_id is not none { assign_phase(id, phase_id) }
  id
}

pub fn relation_body(above_id: Int, below_id: Int) -> Text {
  json.object().put("above_id", above_id).put("below_id", below_id).finish()
}

pub fn relate(above_id: Int, below_id: Int) -> Int {
  created_id(director().post("/relations", relation_body(above_id, below_id)))
}

pub fn merge_body(into_id: Int) -> Text { json.object().put("into_id", into_id).finish() }

pub fn merge(sender: TestClient, id: Int, into_id: Int) -> Reply {
  sender.post("/layers/{id}/merge", merge_body(into_id))
}

pub fn find_body(layer_id: Int, type_id: Int, fragments: Int, intrusive: Bool = false) -> Text {
  json.object()
    .put("layer_id", layer_id)
    .put("type_id", type_id)
    .put("fragments", fragments)
    .put("intrusive", intrusive)
    .finish()
}

pub fn add_find(layer_id: Int, type_id: Int, fragments: Int, intrusive: Bool = false) -> Int {
  created_id(director().post("/finds", find_body(layer_id, type_id, fragments, intrusive)))
}

// Each piece is a find's id and a number of its fragments.
pub fn vessel_body(name: Str, pieces: [(Int, Int)]) -> Text {
  items =
    pieces.map(((id, count)) => json.object().put("find_id", id).put("fragments", count).finish())
  "\{\"name\":{json.quote(name)},\"pieces\":[{items.join(",")}]}"
}

pub fn add_vessel(name: Str, pieces: [(Int, Int)]) -> Int {
  created_id(director().post("/vessels", vessel_body(name, pieces)))
}

// Delft, Creamware, the phase Tenancy, and layers A and B, which are in no phase. A has find 1, of
// 10 Delft, and find 2, of 5 Creamware.
pub fn add_first_finds() {
  (delft, creamware) = (add_type("Delft", 1600, 1802), add_type("Creamware", 1762, 1820))
  (_, a, _) = (add_phase("Tenancy", 1720, 1760), add_layer("A"), add_layer("B"))
  _ = (add_find(a, delft, 10), add_find(a, creamware, 5))
}

// A small dig, whose ids count from 1 in this order.
// - Types: Delft 1600-1802, Creamware 1762-1820, Whiteware 1820-1900 and undated Colonoware.
// - Layers: 12A and 12B fill the Well, and with 13 make up Tenancy. The Plow zone is in neither.
pub fn add_farmstead() {
  (delft, creamware) = (add_type("Delft", 1600, 1802), add_type("Creamware", 1762, 1820))
  whiteware = add_type("Whiteware", 1820, 1900)
  colonoware = created_id(director().post("/types", `{"name":"Colonoware"}`))
  (tenancy, well) = (add_phase("Tenancy", 1740, 1780), add_pit("Well"))
  (upper, lower) = (add_layer("12A", tenancy, well), add_layer("12B", tenancy, well))
  (yard, plow_zone) = (add_layer("13", tenancy), add_layer("Plow zone"))

  _ = add_find(upper, creamware, 6)
  _ = add_find(upper, whiteware, 1, intrusive: true)
  _ = add_find(lower, creamware, 2)
  _ = add_find(lower, delft, 8)
  _ = add_find(yard, delft, 3)
  _ = add_find(yard, colonoware, 20)
  _ = add_find(plow_zone, whiteware, 5)
}

// Another small dig, in which much is intrusive. Layers A to D have the ids 1 to 4, and aren't in
// its one phase yet. C and D fill the Cellar.
pub fn add_burrowed_site() {
  (delft, creamware) = (add_type("Delft", 1600, 1802), add_type("Creamware", 1762, 1820))
  whiteware = add_type("Whiteware", 1820, 2000)
  colonoware = created_id(director().post("/types", `{"name":"Colonoware"}`))
  (_, cellar) = (add_phase("Tenancy", 1720, 1760), add_pit("Cellar"))
  (a, b) = (add_layer("A"), add_layer("B"))
  (c, d) = (add_layer("C", pit_id: cellar), add_layer("D", pit_id: cellar))

  _ = (add_find(a, delft, 30), add_find(a, colonoware, 5))
  _ = (add_find(a, whiteware, 10, intrusive: true), add_find(a, colonoware, 2, intrusive: true))
  _ = add_find(b, whiteware, 3, intrusive: true)
  _ = add_vessel("Bowl", [(add_find(c, delft, 2), 2)])
  (strayed, in_place) = (add_find(c, creamware, 4, intrusive: true), add_find(d, creamware, 6))
  _ = add_vessel("Plate", [(strayed, 1), (in_place, 1)])
}

// The JSON of some figures, given as "total dated mean_date". Those without the intrusions are the
// same, unless they're given too.
pub fn figures(all: Str, without_intrusive: Str? = none) -> Text {
  "\{{figure_fields(all, without_intrusive)}}"
}

// The same with no braces around them, for an object that has other fields too.
pub fn figure_fields(all: Str, without_intrusive: Str? = none) -> Text {
  "{fields_of(all)},\"without_intrusive\":\{{fields_of(without_intrusive else all)}}"
}

fn fields_of(summary: Str) -> Text {
  [total, dated, mean] = summary.words().list() else panic("a summary has three figures")
  "\"total\":{total},\"dated\":{dated},\"mean_date\":{mean}"
}

// A plain model of the rule for names in NOTES.md. Two are the same if this gives the same for
// both.
pub fn look_of(name: Str) -> Text {
  shown = name.char_list().filter(char => not unicode.is_default_ignorable(char))
  spaced = unicode.words(shown.map(char => "{char}").join("")).join(" ")

  // İ folds to an i and a dot above, which comes after any marks below.
  var look = "", is_on_i = false
  for char in unicode.nfd(unicode.fold_full(unicode.nfd(spaced))).replace("ı", "i").chars {
    if is_on_i and char == '\u{307}' { continue }
    is_on_i = char == 'i' or (is_on_i and char is '\u{323}' | '\u{328}')
    look.push_char(char)
  }

  look
}
