// Serves the type-by-phase table, of fragments or of vessels.
import server/db { Tx }
import server/http
import server/verbs { Verbs }
import ./access { Member }
import ./assemblages
import ./queries { TableOptions }
import ./sign_in { Bearer }
import ./tabulation { PhaseHeading, TypeHeading, Table, Unit }

pub fn add_routes(edit router: http.Router<Bearer>) {
  router.query("GET /tables/type-by-phase", show_table)
}

// Phases and types are both in order of time, with the layers that have no phase and the undated
// types last.
fn show_table(member: Member, edit tx: Tx, options: TableOptions) -> Table {
  phases =
    tx.all<PhaseHeading>("select * from {access.phases(member)} order by first_year, last_year, id")
  types = tx.all<TypeHeading>(
    "select * from {access.types(member)} order by first_year nulls last, last_year, id"
  )
  layers = access.layers(member)
  match options.count {
    :fragments => {
      finds = assemblages.read_finds(member, edit tx, :phases, layers)
      tabulation.of_fragments(phases, types, finds)
    }
    :vessels => {
      pieces = assemblages.read_pieces(member, edit tx, :phases, layers)
      tabulation.of_vessels(phases, types, pieces)
    }
  }
}
