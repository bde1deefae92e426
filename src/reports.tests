// Enters a generated dig through the routes and revises it, and compares every report with the
// model's.
import json
import keys
import server/scenarios { Reply, TestClient }
import ./dig { director, server_keys, with_server }
import ./model { Model }

with scenarios
with Keys, keys.KeyChecks = server_keys()

// Each ware is made for a different span, which ends or starts on an edge of the phases or next to
// it.
table Ware   | made: (Int, Int)? {
  borderware | (1550, 1699)
  delft      | (1600, 1741)
  agateware  | (1740, 1775)
  creamware  | (1741, 1820)
  pearlware  | (1781, 1830)
  colonoware | none
}

table Period | first: Int | last: Int {
  settlement | 1700       | 1740
  tenancy    | 1741       | 1780
}

type Pit = well | cellar
type Pot = first | second  // which of its ware's two vessels a find is part of
type LayerIndex = Int where 0 <= it < 4
type Few = Int where 1 <= it <= 9

data Layer { phase: Period?, pit: Pit? }
data Find { layer: LayerIndex, ware: Ware, fragments: Few, intrusive: Bool, pot: Pot? }
data Site { layers: [Layer; 4], finds: [Find?; 14], relations: [(LayerIndex, LayerIndex); 5] }

// Records a relation in the model, whether or not it should be refused, and sends it to the server.
fn relate(edit records: Model, sender: TestClient, above_id: Int, below_id: Int) -> Reply {
  reply = sender.post("/relations", dig.relation_body(above_id, below_id))
  records.relations[if reply.status() == 201 { reply.int_at("id") } else { 0 }] =
    (above_id, below_id)
  reply
}

// Every id is one more than a position.
fn enter(site: Site) -> Model {
  var entered = Model {}
  for ware in Ware.all {
    id = match ware.made {
      some((first, last)) => dig.add_type(ware.name, first, last)
      none => dig.created_id(director().post("/types", `{"name":"undated"}`))
    }

    entered.types[id] = ware.made
  }

  for phase in Period.all {
    entered.phases[dig.add_phase(phase.name, phase.first, phase.last)] = (phase.first, phase.last)
  }

  for pit in Pit.all { entered.pits.push(dig.add_pit(pit.name)) }
  for at, layer in site.layers {
    (phase_id, pit_id) =
      (layer.phase.map(phase => Int(phase) + 1), layer.pit.map(pit => Int(pit) + 1))
    entered.layers[dig.add_layer("{at + 1}", phase_id, pit_id)] = model.Layer { phase_id, pit_id }
  }

  for (above, below) in site.relations {
    var related = copy entered
    status = relate(edit related, director(), above + 1, below + 1).status()
    expect status == if related.is_sound() { 201 } else { 409 }
    if status == 201 { entered = related }
  }

  var vessels = Map<Text, List<(Int, Int)>>()
  for find in site.finds.filter_map(find => find) {
    (layer_id, type_id) = (find.layer + 1, Int(find.ware) + 1)
    id = dig.add_find(layer_id, type_id, find.fragments, find.intrusive)
    entered.finds[id] = model.Find {
      layer_id,
      type_id,
      fragments: find.fragments,
      intrusive: find.intrusive,
    }

    if find.pot is some(pot) { vessels.get_or_insert("{find.ware} {pot}", []).push((id, 1)) }
  }

  for name, pieces in vessels {
    type_id = entered.finds[pieces[0].0].type_id
    entered.vessels[dig.add_vessel(name, pieces)] = model.Vessel {
      type_id,
      pieces: Map.of_pairs(pieces),
    }
  }

  entered
}

test "every report agrees with a plain model" (site: Site) {
  set_time_limit(5m)
  with_server(() => enter(site).expect_reports())
}

// ## Revisions

// Chooses one of the records of its kind that are left.
type Pick = Int where 0 <= it < 14

fn pick(ids: [Int], choice: Pick) -> Int? {
  if ids.is_empty() { none } else { ids[choice % ids.size] }
}

// A vessel with this many fragments of one find, and one of each of some others of its type.
data Joining { find: Pick, fragments: Few, others: [Pick?; 2] }

type Revision =
  | add_find(layer: Pick, ware: Pick, fragments: Few)
  | move_find(find: Pick, layer: Pick)
  | retype_find(find: Pick, ware: Pick)
  | recount_find(find: Pick, fragments: Few)
  | toggle_intrusive(find: Pick)
  | delete_find(Pick)
  | move_layer(layer: Pick, pit: Pick?)
  | regroup_layer(layer: Pick, phase: Pick?)
  | delete_layer(Pick)
  | merge_layers(gone: Pick, kept: Pick)
  | add_relation(above: Pick, below: Pick)
  | delete_relation(Pick)
  | delete_pit(Pick)
  | redate_type(ware: Pick, like: Ware)
  | delete_type(Pick)
  | redate_phase(phase: Pick, like: Ware)
  | delete_phase(Pick)
  | add_vessel(Joining)
  | replace_vessel(Pick, Joining)
  | delete_vessel(Pick)

fn vessel_for(records: Model, joining: Joining) -> model.Vessel? {
  main_id = try pick(records.finds.keys(), joining.find)
  type_id = records.finds[main_id].type_id
  alike = records.finds.keys().filter(id => records.finds[id].type_id == type_id)
  others = joining.others.filter_map(other => pick(alike, try other))
  ids = alike.filter(id => id == main_id or others.has(id))
  model.Vessel {
    type_id,
    pieces: Map.of(ids, id => (id, if id == main_id { Int(joining.fragments) } else { 1 })),
  }
}

fn years_body(span: model.Span?) -> Text {
  json.object()
    .put("first_year", span.map(years => years.0))
    .put("last_year", span.map(years => years.1))
    .finish()
}

// Makes a revision in the model, whether or not it should be refused, and sends it to the server.
// Returns none if there's no record to make it on. A vessel that's recorded gets `name`.
fn send(edit records: Model, sender: TestClient, revision: Revision, name: Str) -> Reply? {
  (types, phases, layers) = (records.types.keys(), records.phases.keys(), records.layers.keys())
  (finds, vessels) = (records.finds.keys(), records.vessels.keys())
  match revision {
    :add_find(layer, ware, fragments) => {
      (layer_id, type_id) = (try pick(layers, layer), try pick(types, ware))
      reply = sender.post("/finds", dig.find_body(layer_id, type_id, fragments))
      records.finds[dig.created_id(reply)] = model.Find {
        layer_id,
        type_id,
        fragments,
        intrusive: false,
      }

      reply
    }
    :move_find(find, layer) => {
      (id, layer_id) = (try pick(finds, find), try pick(layers, layer))
      records.finds[id].layer_id = layer_id
      sender.patch("/finds/{id}", json.object().put("layer_id", layer_id).finish())
    }
    :retype_find(find, ware) => {
      (id, type_id) = (try pick(finds, find), try pick(types, ware))
      records.finds[id].type_id = type_id
      sender.patch("/finds/{id}", json.object().put("type_id", type_id).finish())
    }
    :recount_find(find, fragments) => {
      id = try pick(finds, find)
      records.finds[id].fragments = fragments
      sender.patch("/finds/{id}", json.object().put("fragments", fragments).finish())
    }
    :toggle_intrusive(find) => {
      id = try pick(finds, find)
      intrusive = not records.finds[id].intrusive
      records.finds[id].intrusive = intrusive
      sender.patch("/finds/{id}", json.object().put("intrusive", intrusive).finish())
    }
    :delete_find(find) => {
      id = try pick(finds, find)
      records.finds.retain((other, _) => other != id)
      sender.delete("/finds/{id}")
    }
    :move_layer(layer, pit) => {
      (id, pit_id) = (try pick(layers, layer), pick_any(records.pits, pit))
      records.layers[id].pit_id = pit_id
      sender.patch("/layers/{id}", json.object().put("pit_id", pit_id).finish())
    }
    :regroup_layer(layer, phase) => {
      (id, phase_id) = (try pick(layers, layer), pick_any(phases, phase))
      records.layers[id].phase_id = phase_id
      sender.put("/layers/{id}/phase", json.object().put("phase_id", phase_id).finish())
    }
    :delete_layer(layer) => {
      id = try pick(layers, layer)
      records.layers.retain((other, _) => other != id)
      sender.delete("/layers/{id}")
    }
    :merge_layers(gone, kept) => {
      id = try pick(layers, gone)
      into_id = try pick(layers.filter(other => other != id), kept)
      records.merge(id, into_id)
      dig.merge(sender, id, into_id)
    }
    :add_relation(above, below) =>
      relate(edit records, sender, try pick(layers, above), try pick(layers, below))
    :delete_relation(relation) => {
      id = try pick(records.relations.keys(), relation)
      records.relations.retain((other, _) => other != id)
      sender.delete("/relations/{id}")
    }
    :delete_pit(pit) => {
      id = try pick(records.pits, pit)
      records.pits.retain(other => other != id)
      sender.delete("/pits/{id}")
    }
    :redate_type(ware, like) => {
      id = try pick(types, ware)
      records.types[id] = like.made
      sender.patch("/types/{id}", years_body(like.made))
    }
    :delete_type(ware) => {
      id = try pick(types, ware)
      records.types.retain((other, _) => other != id)
      sender.delete("/types/{id}")
    }
    :redate_phase(phase, like) => {
      id = try pick(phases, phase)
      records.phases[id] = try like.made
      sender.patch("/phases/{id}", years_body(like.made))
    }
    :delete_phase(phase) => {
      id = try pick(phases, phase)
      records.phases.retain((other, _) => other != id)
      sender.delete("/phases/{id}")
    }
    :add_vessel(joining) => {
      vessel = try vessel_for(records, joining)
      reply = sender.post(
        "/vessels",
        dig.vessel_body(name, vessel.pieces.map((id, count) => (id, count))),
      )
      records.vessels[if reply.status() == 201 { reply.int_at("id") } else { 0 }] = vessel
      reply
    }
    :replace_vessel(which, joining) => {
      (id, vessel) = (try pick(vessels, which), try vessel_for(records, joining))
      records.vessels[id] = vessel
      sender.put(
        "/vessels/{id}",
        dig.vessel_body(name, vessel.pieces.map((find_id, count) => (find_id, count))),
      )
    }
    :delete_vessel(vessel) => {
      id = try pick(vessels, vessel)
      records.vessels.retain((other, _) => other != id)
      sender.delete("/vessels/{id}")
    }
  }
}

fn pick_any(ids: [Int], choice: Pick?) -> Int? { pick(ids, try choice) }

fn Revision.is_for_the_director(self) -> Bool {
  self is :regroup_layer(_, _)
    | :redate_type(_, _)
    | :delete_type(_)
    | :redate_phase(_, _)
    | :delete_phase(_)
}

type Reviser = director | cataloger

// The server has to accept just the revisions that the reviser may make and that leave the model
// sound, and the others have to change nothing. Returns the positions of those that it refused.
fn revise(entered: Model, revisions: [Revision], reviser: Reviser = :director) -> List<Int> {
  sender = if reviser == :director { director() } else { dig.add_member("cal", "cataloger") }
  var records = copy entered, refused = List<Int>()
  for at, revision in revisions {
    var revised = copy records
    reply = send(edit revised, sender, revision, "vessel {at}") else continue
    regroups = revised.grouping() != records.grouping()
    if reviser == :cataloger and (regroups or revision.is_for_the_director()) {
      expect reply.status() == 403
      refused.push(at)
    } else if revised.is_sound() {
      expect 200 <= reply.status() < 300
      records = revised
    } else {
      expect reply.status() == 409
      refused.push(at)
    }

    records.expect_reports()
    records.expect_counts()
    records.expect_grouping()
    records.expect_relations()
  }

  refused
}

test "every report still agrees after each revision" (site: Site, revisions: [Revision; 10]) {
  set_time_limit(5m)
  with_server(() => { _ = revise(enter(site), revisions) })
}

test "no revision by a cataloger changes which layers a phase has" (
  site: Site,
  revisions: [Revision; 10],
) {
  set_time_limit(5m)
  with_server(() => { _ = revise(enter(site), revisions, :cataloger) })
}

// Each type's fragments and vessels in the whole dig.
fn whole_dig_totals() -> List<Int> {
  ["fragments", "vessels"].flat_map(unit => {
    table = director().get("/tables/type-by-phase?count={unit}")
    List.filled_by(table.int_at("rows.size"), row => table.int_at("rows.{row}.total"))
  })
}

test "no merge loses a fragment or a vessel, or counts one twice" (
  site: Site,
  merges: [(Pick, Pick); 4],
  reviser: Reviser,
) {
  set_time_limit(5m)
  with_server(() => {
    records = enter(site)
    before = whole_dig_totals()
    revisions = merges.map(((gone, kept)) => Revision.merge_layers(gone, kept))
    _ = revise(records, revisions, reviser)
    expect whole_dig_totals() == before
  })
}

// A quick run draws too few digs to be sure of these.
test "every report agrees after each kind of revision, and each kind of refusal" {
  var site = Site {
    layers: [
      Layer { phase: :settlement, pit: :well },
      Layer { phase: :settlement, pit: :well },
      Layer { phase: :tenancy, pit: :cellar },
      Layer { phase: none, pit: none },
    ],
    finds: [none; 14],
    relations: [(1, 2), (2, 0), (3, 2), (0, 3), (1, 2)],  // The last two are refused.
  }

  site.finds[0] = Find { layer: 0, ware: :delft, fragments: 5, intrusive: false, pot: :first }
  site.finds[1] = Find { layer: 1, ware: :delft, fragments: 3, intrusive: false, pot: :first }
  site.finds[2] = Find { layer: 0, ware: :pearlware, fragments: 2, intrusive: false, pot: none }
  site.finds[3] = Find { layer: 0, ware: :creamware, fragments: 1, intrusive: true, pot: none }
  site.finds[4] = Find { layer: 2, ware: :borderware, fragments: 4, intrusive: false, pot: none }
  site.finds[5] = Find { layer: 3, ware: :colonoware, fragments: 9, intrusive: false, pot: :first }

  refusals: List<Revision> = [
    :retype_find(0, 2),
    :delete_find(0),
    :delete_layer(0),
    :delete_pit(0),
    :delete_type(0),
    :delete_phase(0),
    :add_vessel(Joining { find: 1, fragments: 3, others: [0, none] }),
    :replace_vessel(0, Joining { find: 1, fragments: 4, others: [none, none] }),
    :add_relation(0, 1),
    :add_relation(2, 0),
    :merge_layers(0, 0),
  ]

  corrections: List<Revision> = [
    :add_find(0, 4, 6),  // so that a late type has two finds in one layer
    :toggle_intrusive(3),
    :add_relation(3, 0),
    :redate_type(1, :borderware),
    :move_find(1, 2),
    :retype_find(2, 2),
    :recount_find(0, 2),
    :move_layer(2, 0),
    :move_layer(1, none),
    :delete_pit(1),
    :redate_phase(0, :pearlware),
    :regroup_layer(3, 0),
    :regroup_layer(2, none),
    :delete_phase(1),
    :delete_relation(0),
    :delete_layer(1),
    :add_vessel(Joining { find: 1, fragments: 2, others: [0, none] }),
    :replace_vessel(0, Joining { find: 4, fragments: 4, others: [none, none] }),
    :redate_type(0, :colonoware),
    :delete_vessel(1),
    :delete_find(5),
    :delete_type(5),
    :merge_layers(1, 0),
  ]

  with_server(() => {
    expect revise(enter(site), refusals + corrections + [:recount_find(4, 3)])
      == [0, 1, 2, 3, 4, 5, 6, 7, 8, 9, 10, 34]
  })
}
