// The type-by-phase table, of fragments or of vessels.
import format
import json { Json }
import sql { Row }
import server/db { Tx }
import server/http
import server/verbs { Verbs }
import ./access { Member }
import ./dating { Summary, Tally }
import ./years { Year }
import ./assemblages

pub fn add_routes(edit router: http.Router<Text>) {
  router.query("GET /tables/type-by-phase", show_table)
}

type Unit = fragments | vessels
Unit is Json

data Options is http.Query { count: Unit = :fragments }

data Phase is Row { id: Int, name: Text }
data PotteryType is Row { id: Int, name: Text, first_year: Year?, last_year: Year? }

// The column with no phase is for the layers that haven't been given one.
data Column { phase_id: Int?, name: Text?, summary: format.Flat<Summary> }
Column is Json { writes_null = true }

data TypeRow {
  type_id: Int,
  name: Text,
  first_year: Year?,
  last_year: Year?,
  counts: List<Int>,  // one for each column
  total: Int,
}

TypeRow is Json { writes_null = true }

data Table is Json { count: Unit, columns: List<Column>, rows: List<TypeRow>, total: Int }

// What was counted, by the id of its phase and in the whole dig.
data Counted { by_phase: Map<Int?, List<Tally>>, in_all: List<Tally> }

fn count_fragments(member: Member, edit tx: Tx) -> Counted {
  by_phase = assemblages.read_finds(member, edit tx, :phases, access.layers(member))
  in_all = by_phase.values().join([])
  Counted { by_phase, in_all }
}

// A vessel may be in several phases, so the whole dig's are counted afresh and not added up.
fn count_vessels(member: Member, edit tx: Tx) -> Counted {
  pieces = assemblages.read_pieces(member, edit tx, :phases, access.layers(member))
  var by_phase = Map<Int?, List<Tally>>()
  for phase_id, in_phase in pieces { by_phase[phase_id] = dating.tally_vessels(in_phase) }
  Counted { by_phase, in_all: dating.tally_vessels(pieces.values().join([])) }
}

fn count_by_type(tallies: [Tally]) -> Map<Int, Int> {
  var counts = Map<Int, Int>()
  for tally in tallies { counts.get_or_insert(tally.type_id, 0) += tally.count }
  counts
}

// Phases and types are both in order of time, with the layers that have no phase and the undated
// types last.
fn show_table(member: Member, edit tx: Tx, options: Options) -> Table {
  phases = tx.all<Phase>("select * from {access.phases(member)} order by first_year, last_year, id")
  types = tx.all<PotteryType>(
    "select * from {access.types(member)} order by first_year nulls last, last_year, id"
  )
  counted = match options.count {
    :fragments => count_fragments(member, edit tx)
    :vessels => count_vessels(member, edit tx)
  }

  var columns = List<Column>(), cells = List<Map<Int, Int>>()
  for at in 0..=phases.size {
    phase = phases.get(at)
    tallies = counted.by_phase.get(phase?.id) else []
    columns.push(Column {
      phase_id: phase?.id,
      name: phase?.name,
      summary: format.Flat(dating.summarize(tallies)),
    })

    cells.push(count_by_type(tallies))
  }

  totals = count_by_type(counted.in_all)
  rows = types.map(row => TypeRow {
    type_id: row.id,
    name: row.name,
    first_year: row.first_year,
    last_year: row.last_year,
    counts: cells.map(column => column.get(row.id) else 0),
    total: totals.get(row.id) else 0,
  })

  Table { count: options.count, columns, total: rows.sum(row => row.total), rows }
}
