// Finds the layers whose pottery disagrees with their phase.
import json { Json }
import sql { Row }
import server/db { Tx }
import server/http
import server/verbs { Verbs }
import ./access { Bearer, Layers, Member }
import ./assemblages { Kind }
import ./phasing { Problem }
import ./years { Year, Years }

pub fn add_routes(edit router: http.Router<Bearer>) { router.query("GET /flags", list_flags) }

pub data Flag {
  layer_id: Int,
  layer_name: Text,
  pit_id: Int?,
  phase_id: Int,
  problem: Problem,
  type_ids: List<Int>,
}

pub Flag is Json { writes_null = true }

// The layer's deposit of this kind.
pub fn Flag.deposit_id(self, kind: Kind) -> Int? {
  match kind {
    :layers => @layer_id
    :pits => @pit_id
    :phases => @phase_id
  }
}

data Flags is Json { items: List<Flag> }

fn list_flags(member: Member, edit tx: Tx) -> Flags {
  Flags { items: among(member, edit tx, access.layers(member)) }
}

data PhasedLayer is Row {
  id: Int,
  name: Text,
  pit_id: Int?,
  phase_id: Int,
  first_year: Year,
  last_year: Year,
}

// The finds of only this many layers are in memory at a time.
const batch_size = 200

// The flags of `layers`, in the order of their ids. A layer that has no phase can't disagree with
// it.
pub fn among(member: Member, edit tx: Tx, layers: sql.Rows<Layers>) -> List<Flag> {
  phased = tx.all<PhasedLayer>("""
    select layer.id, layer.name, pit_id, phase.id as phase_id, first_year, last_year
    from {layers} join {access.phases(member)} on phase.id = layer.phase_id
    order by layer.id
    """)

  var flags = List<Flag>()
  for batch in phased.chunks(batch_size) {
    in_batch = assemblages.layers_in(member, :layers, batch.map(layer => layer.id))
    finds = assemblages.read_finds(member, edit tx, :layers, in_batch)
    for layer in batch {
      phase = Years { first: layer.first_year, last: layer.last_year }
      found = phasing.disagreement(finds.get(layer.id) else [], phase) else continue
      flags.push(Flag {
        layer_id: layer.id,
        layer_name: layer.name,
        pit_id: layer.pit_id,
        phase_id: layer.phase_id,
        problem: found.problem,
        type_ids: found.type_ids,
      })
    }
  }

  flags
}
