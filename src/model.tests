// A plain model of a dig and its reports. It's written from the words of SPEC.md and NOTES.md, and
// calls nothing of the server's.
import json
import server/scenarios { Reply }
import ./dig { director }

pub type Span = (Int, Int)  // a first and a last year

pub data Layer { phase_id: Int?, pit_id: Int? }
pub data Find { layer_id: Int, type_id: Int, fragments: Int, intrusive: Bool }
pub data Vessel { type_id: Int, pieces: Map<Int, Int> }  // its fragments, by the id of their find

// Each kind of record, in order of id. A layer's name is its id.
pub data Model {
  types: Map<Int, Span?> = Map(),
  phases: Map<Int, Span> = Map(),
  pits: List<Int> = [],
  layers: Map<Int, Layer> = Map(),
  relations: Map<Int, (Int, Int)> = Map(),  // a layer, and one that it lies over
  finds: Map<Int, Find> = Map(),
  vessels: Map<Int, Vessel> = Map(),
}

fn Model.layers_where(self, is_wanted: fn(Layer) -> Bool) -> List<Int> {
  @layers.keys().filter(id => is_wanted(@layers[id]))
}

fn Model.finds_in(self, layers: [Int]) -> List<Find> {
  @finds.values().filter(find => layers.has(find.layer_id))
}

// The type of each fragment, or of each vessel, in these layers.
fn Model.things(self, layers: [Int], unit: Str, with_intrusive: Bool = true) -> List<Int> {
  counted = @finds.keys()
    .filter(id => layers.has(@finds[id].layer_id) and (with_intrusive or not @finds[id].intrusive))
  if unit == "fragments" {
    return counted.flat_map(id => List.filled(@finds[id].fragments, @finds[id].type_id))
  }

  @vessels.values()
    .filter(vessel => vessel.pieces.any((find_id, _) => counted.has(find_id)))
    .map(vessel => vessel.type_id)
}

fn Model.expect_summary(self, reply: Reply, path: Str, types: [Int]) {
  middles = types.filter_map(id => @types[id]).map(((first, last)) => F64(first + last) / 2.0)
  expect reply.int_at("{path}.total") == types.size and reply.int_at("{path}.dated") == middles.size
  var sum = 0.0
  for middle in middles { sum += middle }
  mean = if middles.is_empty() {
    "null"
  } else {
    ((sum * 10.0 / F64(middles.size)).round() / 10.0).to_fixed(1)
  }

  expect reply.json_at("{path}.mean_date") == mean
}

fn Model.expect_figures(self, reply: Reply, path: Str, layers: [Int], unit: Str) {
  @expect_summary(reply, path, @things(layers, unit))
  @expect_summary(reply, "{path}.without_intrusive", @things(layers, unit, with_intrusive: false))
}

// The years of each dated type that has a find in these layers which isn't intrusive.
fn Model.trusted_years(self, layers: [Int]) -> Map<Int, Span> {
  var trusted = Map<Int, Span>()
  for id, made in @types {
    is_found = @finds_in(layers).any(find => find.type_id == id and not find.intrusive)
    if is_found and made is some(span) { trusted[id] = span }
  }

  trusted
}

fn Model.earliest_date(self, layers: [Int]) -> Int? {
  @trusted_years(layers).values().map(span => span.0).max()
}

// The layers that are one or more relations down from these, in order of id.
fn Model.beneath(self, layers: [Int]) -> List<Int> {
  var found = List<Int>()
  for _ in 0..@relations.size {
    for (above, below) in @relations.values() {
      if layers.has(above) or found.has(above) { found.push_unique(below) }
    }
  }

  found.sorted()
}

// A deposit's `by_sequence`, as JSON.
fn Model.by_sequence(self, layers: [Int]) -> Text {
  candidates = layers + @beneath(layers)
  date = @earliest_date(candidates)
  source: Int? = candidates.first_where(id => date is not none and @earliest_date([id]) == date)
  "\{\"earliest_date\":{json.encode(date)},\"layer_id\":{json.encode(source)}}"
}

data Fault { problem: Str, type_ids: List<Int>, below_id: Int? = none }

fn Model.types_after(self, id: Int, end: Int) -> List<Int> {
  trusted = @trusted_years([id])
  trusted.keys().filter(type_id => trusted[type_id].0 > end)
}

fn Model.own_fault(self, id: Int, start: Int, end: Int) -> Fault? {
  trusted = @trusted_years([id])
  if (try trusted.values().map(span => span.0).max()) > end {
    Fault { problem: "finds_too_late", type_ids: @types_after(id, end) }
  } else if (try trusted.values().map(span => span.1).max()) < start {
    Fault { problem: "finds_too_early", type_ids: trusted.keys() }
  } else {
    none
  }
}

// Of the layers beneath this one whose year is after `end`, the latest, and then the lowest id.
fn Model.later_beneath(self, id: Int, end: Int, year_of: fn(Int) -> Int?) -> Int? {
  later =
    @beneath([id]).filter_map(below => (try year_of(below), below)).filter(pair => pair.0 > end)
  later.min_by(((year, below)) => (-year, below))?.1
}

// A layer's flags, as JSON.
fn Model.flags_of(self, id: Int) -> List<Text> {
  layer = @layers[id]
  (start, end) = @phases[layer.phase_id else return []]
  var faults = List<Fault>()
  if @own_fault(id, start, end) is some(fault) { faults.push(fault) }
  if @later_beneath(id, end, below => @earliest_date([below])) is some(below_id) {
    faults.push(Fault {
      problem: "over_later_finds",
      type_ids: @types_after(below_id, end),
      below_id,
    })
  }

  if @later_beneath(id, end, below => @phases[try @layers[below].phase_id].0) is some(below_id) {
    faults.push(Fault { problem: "over_later_phase", type_ids: [], below_id })
  }

  faults.map(fault => {
    json.object()
      .put("layer_id", id)
      .put("layer_name", "{id}")
      .put("pit_id", layer.pit_id)
      .put("phase_id", layer.phase_id)
      .put("problem", fault.problem)
      .put("type_ids", fault.type_ids)
      .put("below_id", fault.below_id)
      .finish()
  })
}

fn Model.flags(self, layers: [Int]) -> Text { "[{layers.flat_map(id => @flags_of(id)).join(",")}]" }

fn Model.expect_dates(self, kind: Str, ids: [Int], layers_of: fn(Int) -> List<Int>) {
  list = director().get("/dates/{kind}")
  expect list.int_at("items.size") == ids.size
  for at, id in ids {
    (path, layers) = ("items.{at}", layers_of(id))
    earliest = @earliest_date(layers).map(year => "{year}")
    expect list.int_at("{path}.id") == id
    expect list.json_at("{path}.earliest_date") == (earliest else "null")
    expect list.json_at("{path}.by_sequence") == @by_sequence(layers)
    for unit in ["fragments", "vessels"] { @expect_figures(list, "{path}.{unit}", layers, unit) }

    expect list.json_at("{path}.flags") == @flags(layers)

    // By itself, a deposit is dated from only the layers that are beneath it.
    expect director().get("/dates/{kind}/{id}").body == list.json_at(path)
  }
}

fn Model.expect_table(self, unit: Str) {
  table = director().get("/tables/type-by-phase?count={unit}")
  rows = @types.keys().sorted_by(id => (@types[id] is none, @types[id] else (0, 0)))
  var columns = @phases.keys().sorted_by(id => @phases[id]).map(id => some(id))
  columns.push(none)
  expect table.int_at("rows.size") == rows.size and table.int_at("columns.size") == columns.size

  for column, phase_id in columns {
    layers = @layers_where(layer => layer.phase_id == phase_id)
    things = @things(layers, unit)
    expect table.json_at("columns.{column}.phase_id") == json.encode(phase_id)
    @expect_figures(table, "columns.{column}", layers, unit)
    for row, type_id in rows {
      expect table.int_at("rows.{row}.counts.{column}") == things.count(id => id == type_id)
    }
  }

  things = @things(@layers.keys(), unit)
  expect table.int_at("total") == things.size
  for row, type_id in rows {
    expect table.int_at("rows.{row}.type_id") == type_id
    expect table.int_at("rows.{row}.total") == things.count(id => id == type_id)
  }
}

// Asks the server for every report.
pub fn Model.expect_reports(self) {
  @expect_dates("layers", @layers.keys(), id => [id])
  @expect_dates("pits", @pits, id => @layers_where(layer => layer.pit_id == id))
  @expect_dates("phases", @phases.keys(), id => @layers_where(layer => layer.phase_id == id))
  expect director().get("/flags").json_at("items") == @flags(@layers.keys())
  for unit in ["fragments", "vessels"] { @expect_table(unit) }
}

// Makes one layer of two, whether or not that leaves the model sound.
pub fn Model.merge(edit self, gone: Int, kept: Int) {
  @layers.retain((id, _) => id != gone)
  for id in @finds.keys() {
    if @finds[id].layer_id == gone { @finds[id].layer_id = kept }
  }

  before = @relations.values()
  @relations = Map.of_pairs(@relations.filter_map((id, pair) => {
    if pair.0 != gone and pair.1 != gone { return (id, pair) }
    passed = if pair.0 == gone { (kept, pair.1) } else { (pair.0, kept) }
    if passed == (kept, kept) or before.has(passed) { none } else { (id, passed) }
  }))
}

// Whether each record has those that it needs, no layer is beneath itself, no relation is repeated,
// each vessel is of one type, and the vessels hold no more fragments than were counted.
pub fn Model.is_sound(self) -> Bool {
  @layers.all((_, layer) => {
    (layer.phase_id.map(id => @phases.has(id)) else true)
      and (layer.pit_id.map(id => @pits.has(id)) else true)
  })
    and @relations.all((_, pair) => @layers.has(pair.0) and @layers.has(pair.1))
    and @layers.all((id, _) => not @beneath([id]).has(id))
    and Set.of(@relations.values()).size == @relations.size
    and @finds.all((_, find) => @layers.has(find.layer_id) and @types.has(find.type_id))
    and @vessels.all(
      (_, vessel) => vessel.pieces.all((id, _) => @finds.get(id)?.type_id == vessel.type_id)
    )
    and @finds.all(
      (id, find) => @vessels.values().sum(vessel => vessel.pieces.get(id) else 0) <= find.fragments
    )
}

// Asks the server for what the reports don't show: each find by itself, and each vessel's pieces.
pub fn Model.expect_counts(self) {
  finds = @finds.map((id, find) => {
    json.object()
      .put("id", id)
      .put("layer_id", find.layer_id)
      .put("type_id", find.type_id)
      .put("fragments", find.fragments)
      .put("intrusive", find.intrusive)
      .finish()
  })

  expect director().get("/finds").json_at("items") == "[{finds.join(",")}]"

  vessels = director().get("/vessels")
  expect vessels.int_at("items.size") == @vessels.size
  for at, vessel in @vessels.values() {
    pieces = vessel.pieces.map(
      (id, count) => json.object().put("find_id", id).put("fragments", count).finish()
    )
    expect vessels.json_at("items.{at}.pieces") == "[{pieces.join(",")}]"
  }
}

// The reports don't show a relation's id, or one that others imply.
pub fn Model.expect_relations(self) {
  listed = @relations.map((id, pair) => {
    json.object().put("id", id).put("above_id", pair.0).put("below_id", pair.1).finish()
  })

  expect director().get("/relations").json_at("items") == "[{listed.join(",")}]"
}

// The id of each layer that's in a phase, with that phase's.
pub fn Model.grouping(self) -> List<(Int, Int)> {
  @layers.filter_map((id, layer) => (id, try layer.phase_id))
}

// The reports don't show which phase an empty layer is in.
pub fn Model.expect_grouping(self) {
  layers = director().get("/layers")
  expect layers.int_at("items.size") == @layers.size
  for at, id in @layers.keys() {
    expect layers.int_at("items.{at}.id") == id
    expect layers.json_at("items.{at}.phase_id") == json.encode(@layers[id].phase_id)
  }
}
