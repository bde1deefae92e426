// How counts of pottery become a type-by-phase table.
import format
import json { Json }
import sql { Row }
import ./dating { Figures, Piece, Tally, count_of_type, vessel_count, vessels_of_type }
import ./years { Year }

pub type Unit = fragments | vessels
pub Unit is Json

// What the table shows of a phase at the top of its column, and of a type at the start of its row.
pub data PhaseHeading is Row { id: Int, name: Text }
pub data TypeHeading is Row { id: Int, name: Text, first_year: Year?, last_year: Year? }

// The column with no phase is for the layers that haven't been given one.
pub data Column { phase_id: Int?, name: Text?, figures: format.Flat<Figures> }
Column is Json { writes_null = true }

pub data TypeRow {
  type_id: Int,
  name: Text,
  first_year: Year?,
  last_year: Year?,
  counts: List<Int>,  // one for each column
  total: Int,
}

TypeRow is Json { writes_null = true }

pub data Table is Json { count: Unit, columns: List<Column>, rows: List<TypeRow>, total: Int }

// There's a row for each type, dated or not, and a column for each phase and then one for no phase.
spec fn is_laid_out(
  table: Table,
  unit: Unit,
  phases: [PhaseHeading],
  types: [TypeHeading],
) -> Bool {
  table.count == unit
    and table.rows.size == types.size
    and table.columns.size == phases.size + 1
    and (every at, row in table.rows {
      is_row_of(row, types[at]) and row.counts.size == table.columns.size
    })
    and (every at, column in table.columns {
      column.phase_id == phases.get(at)?.id and column.name == phases.get(at)?.name
    })
}

spec fn is_row_of(row: TypeRow, listed: TypeHeading) -> Bool {
  row.type_id == listed.id
    and row.name == listed.name
    and row.first_year == listed.first_year
    and row.last_year == listed.last_year
}

// `finds` are by the id of their phase.
pub fn of_fragments(
  phases: [PhaseHeading],
  types: [TypeHeading],
  finds: Map<Int?, List<Tally>>,
) -> Table {
  claim is_laid_out(result, :fragments, phases, types)

  // A cell has the fragments of its type in its phase, and a row's total has those in the whole
  // dig.
  claim every row in result.rows {
    every at, column in result.columns {
      row.counts[at] == count_of_type(finds.get(column.phase_id) else [], row.type_id)
    }
  }

  claim every row in result.rows {
    row.total == count_of_type(finds.values().flat_map(in_phase => in_phase), row.type_id)
  }

  // The other totals have every fragment, whether or not its type is dated.
  claim every column in result.columns {
    column.figures.value.all.value.total
      == (finds.get(column.phase_id) else []).sum(find => find.count)
  }

  claim every column in result.columns {
    column.figures.value == dating.by_fragments(finds.get(column.phase_id) else [])
  }

  claim result.total == finds.values().flat_map(in_phase => in_phase).sum(find => find.count)

  columns = columns_for(phases, phase_id => dating.by_fragments(finds.get(phase_id) else []))
  tabulate(:fragments, columns, types, finds, finds.values().flat_map(in_phase => in_phase))
}

// A vessel may be in several phases, so the whole dig's are counted afresh and not added up.
pub fn of_vessels(
  phases: [PhaseHeading],
  types: [TypeHeading],
  pieces: Map<Int?, List<Piece>>,
) -> Table {
  claim is_laid_out(result, :vessels, phases, types)

  // A vessel counts once in its cell, however many of the phase's layers it's in, and once in its
  // row's total.
  claim every row in result.rows {
    every at, column in result.columns {
      row.counts[at] == vessels_of_type(pieces.get(column.phase_id) else [], row.type_id)
    }
  }

  claim every row in result.rows {
    row.total == vessels_of_type(pieces.values().flat_map(in_phase => in_phase), row.type_id)
  }

  // The other totals have every vessel once, whether or not its type is dated.
  claim every column in result.columns {
    column.figures.value.all.value.total == vessel_count(pieces.get(column.phase_id) else [])
  }

  claim every column in result.columns {
    column.figures.value == dating.by_vessels(pieces.get(column.phase_id) else [])
  }

  claim result.total == vessel_count(pieces.values().flat_map(in_phase => in_phase))

  by_phase = tally_each_phase(pieces)
  in_all = dating.tally_vessels(pieces.values().flat_map(in_phase => in_phase))
  columns = columns_for(phases, phase_id => dating.by_vessels(pieces.get(phase_id) else []))
  tabulate(:vessels, columns, types, by_phase, in_all)
}

fn tally_each_phase(pieces: Map<Int?, List<Piece>>) -> Map<Int?, List<Tally>> {
  claim every phase_id: Int? {
    (result.get(phase_id) else []) == dating.tally_vessels(pieces.get(phase_id) else [])
  }

  claim every phase_id: Int? {
    (result.get(phase_id) else []).sum(tally => tally.count)
      == vessel_count(pieces.get(phase_id) else [])
  }

  claim every phase_id: Int? {
    every type_id: Int {
      count_of_type(result.get(phase_id) else [], type_id)
        == vessels_of_type(pieces.get(phase_id) else [], type_id)
    }
  }

  var by_phase = Map<Int?, List<Tally>>()
  for phase_id, in_phase in pieces { by_phase[phase_id] = dating.tally_vessels(in_phase) }
  by_phase
}

fn columns_for(phases: [PhaseHeading], figures_of: fn(Int?) -> Figures) -> List<Column> {
  List.filled_by(phases.size + 1, at => {
    phase = phases.get(at)
    Column { phase_id: phase?.id, name: phase?.name, figures: format.Flat(figures_of(phase?.id)) }
  })
}

fn tabulate(
  unit: Unit,
  columns: [Column],
  types: [TypeHeading],
  by_phase: Map<Int?, List<Tally>>,
  in_all: [Tally],
) -> Table {
  claim result.count == unit and result.columns == columns and result.rows.size == types.size
  claim every at, row in result.rows {
    is_row_of(row, types[at]) and row.counts.size == columns.size
  }

  claim every row in result.rows {
    every at, column in result.columns {
      row.counts[at] == count_of_type(by_phase.get(column.phase_id) else [], row.type_id)
    }
  }

  claim every row in result.rows { row.total == count_of_type(in_all, row.type_id) }
  claim result.total == in_all.sum(tally => tally.count)

  cells = columns.map(column => count_by_type(by_phase.get(column.phase_id) else []))
  totals = count_by_type(in_all)
  rows = types.map(row => TypeRow {
    type_id: row.id,
    name: row.name,
    first_year: row.first_year,
    last_year: row.last_year,
    counts: cells.map(column => column.get(row.id) else 0),
    total: totals.get(row.id) else 0,
  })

  Table { count: unit, columns, rows, total: in_all.sum(tally => tally.count) }
}

fn count_by_type(tallies: [Tally]) -> Map<Int, Int> {
  claim every type_id: Int {
    (result.get(type_id) else 0) == count_of_type(tallies, type_id)
  }

  var counts = Map<Int, Int>()
  for tally in tallies { counts.get_or_insert(tally.type_id, 0) += tally.count }
  counts
}

// No fragment is left out of the rows or is in two of them, as long as each type is listed once.
pub proof fn the_rows_add_up(
  phases: [PhaseHeading],
  types: [TypeHeading],
  finds: Map<Int?, List<Tally>>,
) {
  require every find in finds.values().flat_map(in_phase => in_phase) {
    types.count(listed => listed.id == find.type_id) == 1
  }

  claim of_fragments(phases, types, finds).rows.sum(row => row.total)
    == of_fragments(phases, types, finds).total

  types_add_up(types, finds.values().flat_map(in_phase => in_phase))
}

proof fn types_add_up(types: [TypeHeading], tallies: [Tally]) {
  require every tally in tallies { types.count(listed => listed.id == tally.type_id) == 1 }
  claim types.sum(listed => count_of_type(tallies, listed.id)) == tallies.sum(tally => tally.count)

  if not tallies.is_empty() { types_add_up(types, tallies[..tallies.size - 1]) }
}
