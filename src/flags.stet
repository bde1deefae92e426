// Finds the layers whose phase disagrees with their pottery, or with what lies beneath them.
import json { Json }
import sql { Row }
import server/db { Tx }
import server/http
import server/verbs { Verbs }
import ./access { Layers, Member }
import ./assemblages { Kind }
import ./dating { Tally }
import ./phasing { Disagreement, Problem }
import ./sign_in { Bearer }
import ./strata { Strata }
import ./years { Year, Years }

pub fn add_routes(edit router: http.Router<Bearer>) { router.query("GET /flags", list_flags) }

pub data Flag {
  layer_id: Int,
  layer_name: Text,
  pit_id: Int?,
  phase_id: Int,
  problem: Problem,
  type_ids: List<Int>,
  below_id: Int?,
}

pub Flag is Json { writes_null = true }

// The layer's deposit of this kind.
pub fn Flag.deposit_id(self, kind: Kind) -> Int? {
  match kind {
    :layers => @layer_id
    :pits => @pit_id
    :phases => @phase_id
  }
}

data Flags is Json { items: List<Flag> }

fn list_flags(member: Member, edit tx: Tx) -> Flags {
  layers = access.layers(member).where("phase_id is not null")
  ground = strata.read(member, edit tx, tx.all<Int>("select id from {layers}"))
  Flags { items: among(member, edit tx, layers, ground) }
}

data PhasedLayer is Row {
  id: Int,
  name: Text,
  pit_id: Int?,
  phase_id: Int,
  first_year: Year,
  last_year: Year,
}

// The finds of only this many layers, and of one beneath each, are in memory at a time.
const batch_size = 200

// The flags of `layers`, in the order of their ids. A layer that has no phase can't disagree with
// it. `ground` has to have been read for these layers.
pub fn among(member: Member, edit tx: Tx, layers: sql.Rows<Layers>, ground: Strata) -> List<Flag> {
  phased = tx.all<PhasedLayer>("""
    select layer.id, layer.name, pit_id, phase.id as phase_id, first_year, last_year
    from {layers} join {access.phases(member)} on phase.id = layer.phase_id
    order by layer.id
    """)

  var flags = List<Flag>()
  for batch in phased.chunks(batch_size) {
    ids = batch.map(layer => layer.id)
    below_ids = ids.filter_map(id => ground.latest_finds_beneath.get(id)?.layer_id)
    in_batch = assemblages.layers_in(member, :layers, ids + below_ids)
    finds = assemblages.read_finds(member, edit tx, :layers, in_batch)
    for layer in batch { flags.append(flags_of(layer, finds, ground)) }
  }

  flags
}

fn flags_of(layer: PhasedLayer, finds: Map<Int?, List<Tally>>, ground: Strata) -> List<Flag> {
  phase = Years { first: layer.first_year, last: layer.last_year }
  var checks: List<Disagreement?> = [phasing.disagreement(finds.get(layer.id) else [], phase)]
  if ground.latest_finds_beneath.get(layer.id) is some(below) {
    checks.push(phasing.over_later_finds(below.layer_id, finds[below.layer_id], phase))
  }

  if ground.latest_phase_beneath.get(layer.id) is some(start) {
    checks.push(phasing.over_later_phase(start, phase))
  }

  checks.filter_map(found => found).map(found => Flag {
    layer_id: layer.id,
    layer_name: layer.name,
    pit_id: layer.pit_id,
    phase_id: layer.phase_id,
    problem: found.problem,
    type_ids: found.type_ids,
    below_id: found.below_id,
  })
}
