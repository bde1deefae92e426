// The dates of layers, pits and phases. None is stored, so a correction shows in all of them at
// once.
import error
import json { Json }
import sql { Row }
import server/db { Page, Tx }
import server/http
import server/verbs { Verbs }
import ./access { Member }
import ./assemblages { Kind }
import ./dating { Figures }
import ./flags { Flag }
import ./paging { Paging }
import ./sequence
import ./sign_in { Bearer }
import ./strata
import ./years { Year }

pub fn add_routes(edit router: http.Router<Bearer>) {
  router.query("GET /dates/:kind", list_dates)
  router.query("GET /dates/:kind/:id", show_dates)
}

data Deposit is Row { id: Int, name: Text }

// The earliest date that the layers beneath allow too, and the layer whose own finds give it.
data BySequence { earliest_date: Year?, layer_id: Int? }
BySequence is Json { writes_null = true }

// The earliest date always comes from the fragments, since one that's in no vessel still dates its
// layer.
data Dates {
  id: Int,
  name: Text,
  earliest_date: Year?,
  by_sequence: BySequence,
  fragments: Figures,
  vessels: Figures,
  flags: List<Flag>,  // those of the deposit's layers
}

Dates is Json { writes_null = true }

fn list_dates(member: Member, edit tx: Tx, kind: Kind, paging: Paging) -> Page<Dates> {
  page = tx.page<Deposit>(deposits_of(member, kind), "id", paging.page())
  Page { items: date_each(member, edit tx, kind, page.items), next: page.next }
}

fn show_dates(member: Member, edit tx: Tx, kind: Kind, id: Int) -> Dates {
  deposit = error.found(tx.find<Deposit>(deposits_of(member, kind), id))
  date_each(member, edit tx, kind, [deposit])[0]
}

fn deposits_of(member: Member, kind: Kind) -> sql.Rows<Deposit> {
  match kind {
    :layers => "select id, name from {access.layers(member)}"
    :pits => "select id, name from {access.pits(member)}"
    :phases => "select id, name from {access.phases(member)}"
  }
}

fn date_each(member: Member, edit tx: Tx, kind: Kind, deposits: [Deposit]) -> List<Dates> {
  layers = assemblages.layers_in(member, kind, deposits.map(deposit => deposit.id))
  all_finds = assemblages.read_finds(member, edit tx, kind, layers)
  all_pieces = assemblages.read_pieces(member, edit tx, kind, layers)
  placed = assemblages.read_layers(edit tx, kind, layers)
  ground = strata.read(member, edit tx, placed.map(layer => layer.layer_id))
  all_flags = flags.among(member, edit tx, layers, ground)
  deposits.map(deposit => {
    finds = all_finds.get(deposit.id) else []
    pieces = all_pieces.get(deposit.id) else []
    own = placed.filter(layer => layer.deposit_id == deposit.id).map(layer => layer.layer_id)
    dated = sequence.date_of(own, ground.earliest_dates, ground.latest_finds_beneath)
    Dates {
      id: deposit.id,
      name: deposit.name,
      earliest_date: dating.earliest_date(finds),
      by_sequence: BySequence { earliest_date: dated?.year, layer_id: dated?.layer_id },
      fragments: dating.by_fragments(finds),
      vessels: dating.by_vessels(pieces),
      flags: all_flags.filter(flag => flag.deposit_id(kind) == deposit.id),
    }
  })
}
