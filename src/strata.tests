import keys
import server/scenarios
import ./dig { add_find, add_member, add_type, director, relate, server_keys, with_server }

with scenarios
with Keys, keys.KeyChecks = server_keys()

// The layers, in order of id.
type Layer = floor | fill | clay | yard | path | turf

fn Layer.id(self) -> Int { Int(self) + 1 }

fn lay(above: Layer, below: Layer) { _ = relate(above.id(), below.id()) }

// The types and the phases have their ids in this order, and the intrusive Whiteware is find 2.
fn add_cellar_site() {
  (delft, creamware) = (add_type("Delft", 1600, 1802), add_type("Creamware", 1762, 1820))
  (pearlware, whiteware) = (add_type("Pearlware", 1775, 1830), add_type("Whiteware", 1820, 2000))
  colonoware = dig.created_id(director().post("/types", `{"name":"Colonoware"}`))
  _ = (dig.add_phase("Tenancy", 1720, 1760), dig.add_phase("Quarter", 1761, 1810))
  cellar = dig.add_pit("Cellar")
  (floor, fill) = (dig.add_layer("Floor", pit_id: cellar), dig.add_layer("Fill", pit_id: cellar))
  (_, yard) = (dig.add_layer("Clay"), dig.add_layer("Yard"))
  (path, _) = (dig.add_layer("Path"), dig.add_layer("Turf"))

  _ = (add_find(floor, delft, 20), add_find(floor, whiteware, 4, intrusive: true))
  _ = (add_find(fill, creamware, 10), add_find(fill, pearlware, 2), add_find(yard, delft, 40))
  _ = (add_find(path, colonoware, 5), add_find(path, pearlware, 1))
}

// Clay over Fill is relation 2, and Yard over Clay is 3.
fn seal_the_cellar() {
  lay(:fill, :floor)
  lay(:clay, :fill)
  lay(:yard, :clay)
}

fn add_whole_sequence() {
  add_cellar_site()
  seal_the_cellar()
  lay(:yard, :floor)
  lay(:path, :yard)
  lay(:turf, :path)
  dig.assign_phase(Layer.floor.id(), 1)
  dig.assign_phase(Layer.yard.id(), 1)
  dig.assign_phase(Layer.fill.id(), 2)
}

fn by_sequence(deposit: Str) -> Text { director().get("/dates/{deposit}").json_at("by_sequence") }
fn Layer.date(self) -> Text { by_sequence("layers/{@id()}") }

fn from(layer: Layer, year: Int) -> Text { "\{\"earliest_date\":{year},\"layer_id\":{layer.id()}}" }
const no_date: Str = `{"earliest_date":null,"layer_id":null}`

test "a layer is no older than what lies beneath it, and keeps its own dates" {
  with_server(() => {
    add_cellar_site()
    expect Layer.yard.date() == from(:yard, 1600) and Layer.clay.date() == no_date

    seal_the_cellar()
    expect Layer.floor.date() == from(:floor, 1600)
    for deposit in ["layers/2", "layers/3", "layers/4", "pits/1"] {
      expect by_sequence(deposit) == from(:fill, 1775)
    }

    yard = director().get("/dates/layers/4")
    expect yard.int_at("earliest_date") == 1600 and yard.json_at("fragments.mean_date") == "1701.0"
  })
}

test "in a tie, a date is from the deposit's own layer, and otherwise from the lowest id" {
  with_server(() => {
    add_whole_sequence()
    expect Layer.path.date() == from(:path, 1775) and Layer.turf.date() == from(:fill, 1775)
    expect Layer.yard.date() == from(:fill, 1775) and by_sequence("phases/1") == from(:fill, 1775)
    expect director().get("/dates/phases/1").int_at("earliest_date") == 1600
  })
}

// Each flag, as "layer problem type_ids below_id".
fn all_flags() -> List<Text> {
  dig.listed("/flags", ["layer_name", "problem", "type_ids", "below_id"])
    .map(flag => flag.replace(`"`, ""))
}

test "a layer is flagged for the finds and the phase of one beneath it" {
  with_server(() => {
    add_whole_sequence()
    yard = `"layer_id":4,"layer_name":"Yard","pit_id":null,"phase_id":1`
    flagged = `[{`
      + yard
      + `,"problem":"over_later_finds","type_ids":[2,3],"below_id":2},`
      + `{`
      + yard
      + `,"problem":"over_later_phase","type_ids":[],"below_id":2}]`
    expect director().get("/flags").json_at("items") == flagged
    expect director().get("/dates/{each("layers/4", "phases/1")}").json_at("flags") == flagged
    expect director().get("/dates/pits/1").json_at("flags") == "[]"
  })
}

fn flags_if_tenancy_ends(year: Int) -> List<Text> {
  expect director().patch("/phases/1", "\{\"last_year\":{year}}").status() == 200
  all_flags()
}

test "what lies beneath has to begin after the phase's last year to be flagged" {
  with_server(() => {
    add_whole_sequence()
    expect flags_if_tenancy_ends(1761) == ["Yard over_later_finds [2,3] 2"]
    expect flags_if_tenancy_ends(1762) == ["Yard over_later_finds [3] 2"]
    expect flags_if_tenancy_ends(1775).is_empty()
    expect flags_if_tenancy_ends(1760)
      == ["Yard over_later_finds [2,3] 2", "Yard over_later_phase [] 2"]
  })
}

test "a layer may have all three flags or no finds, and each flag names the latest layer beneath" {
  with_server(() => {
    add_whole_sequence()
    dig.assign_phase(Layer.yard.id(), none)
    for layer in [Layer.path, Layer.turf] { dig.assign_phase(layer.id(), 1) }
    dig.assign_phase(Layer.clay.id(), 2)
    expect all_flags() == [
      "Path finds_too_late [3] null",
      "Path over_later_finds [2,3] 2",
      "Path over_later_phase [] 2",
      "Turf over_later_finds [2,3] 2",
      "Turf over_later_phase [] 2",
    ]

    dig.assign_phase(Layer.clay.id(), dig.add_phase("Fire", 1762, 1775))
    _ = add_find(Layer.path.id(), 4, 1)
    expect all_flags()[3..] == ["Turf over_later_finds [3,4] 5", "Turf over_later_phase [] 3"]
  })
}

fn mark_the_whiteware(intrusive: Bool) {
  expect director().patch("/finds/2", "\{\"intrusive\":{intrusive}}").status() == 200
}

test "a find dates and flags all the layers over it, unless it's intrusive" {
  with_server(() => {
    add_whole_sequence()
    before = director().get("/dates/layers").body
    mark_the_whiteware(intrusive: false)
    for layer in Layer.all { expect layer.date() == from(:floor, 1820) }
    expect all_flags() == [
      "Floor finds_too_late [4] null",
      "Fill over_later_finds [4] 1",
      "Yard over_later_finds [4] 1",
      "Yard over_later_phase [] 2",
    ]

    mark_the_whiteware(intrusive: true)
    expect director().get("/dates/layers").body == before
  })
}

test "a relation that's deleted no longer dates or flags the layers over it" {
  with_server(() => {
    add_whole_sequence()
    cal = add_member("cal", "cataloger")
    expect cal.delete("/layers/3").status() == 409
    expect cal.delete("/relations/2").status() == 204
    expect Layer.yard.date() == from(:yard, 1600) and by_sequence("phases/1") == from(:floor, 1600)
    expect Layer.turf.date() == from(:path, 1775) and Layer.clay.date() == no_date
    expect all_flags().is_empty()

    expect cal.delete("/layers/3").status() == 409
    expect cal.delete("/relations/3").status() == 204
    expect cal.delete("/layers/3").status() == 204
  })
}
