// Reads some layers and all that lies beneath them, in the form that sequence.stet works on.
import server/db { Tx }
import ./access { Member }
import ./assemblages
import ./relations
import ./sequence { Dated }
import ./years { Year }

// Each of these is by layer id, and is only complete for the layers that were asked for.
pub data Strata {
  earliest_dates: Map<Int, Year>,
  latest_finds_beneath: Map<Int, Dated>,
  latest_phase_beneath: Map<Int, Dated>,  // by its first year
}

pub fn read(member: Member, edit tx: Tx, layer_ids: [Int]) -> Strata {
  order = relations.read_all(member, edit tx)
  layers =
    assemblages.layers_in(member, :layers, sequence.with_all_beneath(order, layer_ids).keys())

  // This is the rule of `dating.earliest_date`. The database applies it here, since a whole dig may
  // lie beneath one layer, and its finds would take too long to read.
  earliest_dates = by_layer(tx.all<Dated>("""
    select layer.id as layer_id, max(first_year) as year
    from {layers}
    join {access.finds(member)} on find.layer_id = layer.id
    join {access.types(member)} on pottery_type.id = find.type_id
    where not intrusive and first_year is not null
    group by layer.id
    """))

  phase_starts = by_layer(tx.all<Dated>("""
    select layer.id as layer_id, first_year as year
    from {layers} join {access.phases(member)} on phase.id = layer.phase_id
    """))

  Strata {
    latest_finds_beneath: sequence.latest_beneath(order, earliest_dates),
    latest_phase_beneath: sequence.latest_beneath(order, phase_starts),
    earliest_dates,
  }
}

fn by_layer(rows: [Dated]) -> Map<Int, Year> { Map.of(rows, row => (row.layer_id, row.year)) }
