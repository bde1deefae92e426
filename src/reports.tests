// Enters a generated dig through the routes, and compares every report with the model's.
import keys
import server/scenarios
import ./dig { director, server_keys, with_server }
import ./model { Model }

with scenarios
with Keys, keys.KeyChecks = server_keys()

// Each ware is made for a different span, which ends or starts on an edge of the phases or next to
// it.
table Ware   | made: (Int, Int)? {
  borderware | (1550, 1699)
  delft      | (1600, 1741)
  agateware  | (1740, 1775)
  creamware  | (1741, 1820)
  pearlware  | (1781, 1830)
  colonoware | none
}

table Phase  | first: Int | last: Int {
  settlement | 1700       | 1740
  tenancy    | 1741       | 1780
}

type Pit = well | cellar
type Pot = first | second  // which of its ware's two vessels a find is part of
type LayerIndex = Int where 0 <= it < 4
type Few = Int where 1 <= it <= 9

data Layer { phase: Phase?, pit: Pit? }
data Find { layer: LayerIndex, ware: Ware, fragments: Few, intrusive: Bool, pot: Pot? }
data Site { layers: [Layer; 4], finds: [Find?; 14] }

// Every id is one more than a position.
fn enter(site: Site) -> Model {
  var entered = Model {}
  for ware in Ware.all {
    id = match ware.made {
      some((first, last)) => dig.add_type(ware.name, first, last)
      none => dig.created_id(director().post("/types", `{"name":"undated"}`))
    }

    entered.types[id] = ware.made
  }

  for phase in Phase.all {
    entered.phases[dig.add_phase(phase.name, phase.first, phase.last)] = (phase.first, phase.last)
  }

  for pit in Pit.all { entered.pits.push(dig.add_pit(pit.name)) }
  for at, layer in site.layers {
    (phase_id, pit_id) =
      (layer.phase.map(phase => Int(phase) + 1), layer.pit.map(pit => Int(pit) + 1))
    entered.layers[dig.add_layer("{at + 1}", phase_id, pit_id)] = model.Layer { phase_id, pit_id }
  }

  var vessels = Map<Text, List<(Int, Int)>>()
  for find in site.finds.filter_map(find => find) {
    (layer_id, type_id) = (find.layer + 1, Int(find.ware) + 1)
    id = dig.add_find(layer_id, type_id, find.fragments, find.intrusive)
    entered.finds[id] = model.Find {
      layer_id,
      type_id,
      fragments: find.fragments,
      intrusive: find.intrusive,
    }

    if find.pot is some(pot) { vessels.get_or_insert("{find.ware} {pot}", []).push((id, 1)) }
  }

  for name, pieces in vessels {
    type_id = entered.finds[pieces[0].0].type_id
    entered.vessels[dig.add_vessel(name, pieces)] = model.Vessel {
      type_id,
      pieces: Map.of_pairs(pieces),
    }
  }

  entered
}

test "every report agrees with a plain model" (site: Site) {
  set_time_limit(5m)
  with_server(() => enter(site).expect_reports())
}
