// Reads what was found in some deposits, in the form that dating.stet works on.
import json { Json }
import sql { Row }
import server/db { Tx }
import ./access { Layers, Member }
import ./dating { Count, Piece, Tally }
import ./years { Year }

// The kinds of deposit. Each is one or more layers.
pub type Kind = layers | pits | phases
pub Kind is Json

type DepositId {}

// The column that says which deposit of this kind a layer is in.
fn deposit_id(kind: Kind) -> sql.Fragment<DepositId> {
  match kind {
    :layers => "layer.id"
    :pits => "layer.pit_id"
    :phases => "layer.phase_id"
  }
}

// The layers that make up these deposits.
pub fn layers_in(member: Member, kind: Kind, ids: [Int]) -> sql.Rows<Layers> {
  access.layers(member).where("{deposit_id(kind)} = any({ids})")
}

pub data Placed { layer_id: Int, deposit_id: Int? }
pub Placed is Row

// Each of `layers`, with its deposit of this kind.
pub fn read_layers(edit tx: Tx, kind: Kind, layers: sql.Rows<Layers>) -> List<Placed> {
  tx.all<Placed>("select layer.id as layer_id, {deposit_id(kind)} as deposit_id from {layers}")
}

data FindRow is Row {
  deposit_id: Int?,
  type_id: Int,
  first_year: Year?,
  last_year: Year?,
  intrusive: Bool,
  count: Count,
}

// The fragments in `layers`, by the id of their deposit. That's none for the layers that are in no
// deposit of this kind. A deposit with no finds has no entry.
pub fn read_finds(
  member: Member,
  edit tx: Tx,
  kind: Kind,
  layers: sql.Rows<Layers>,
) -> Map<Int?, List<Tally>> {
  rows = tx.all<FindRow>("""
    select {deposit_id(kind)} as deposit_id, type_id, first_year, last_year, intrusive,
      sum(fragments)::bigint as count
    from {layers}
    join {access.finds(member)} on find.layer_id = layer.id
    join {access.types(member)} on pottery_type.id = find.type_id
    group by 1, 2, 3, 4, 5
    """)

  var finds = Map<Int?, List<Tally>>()
  for row in rows {
    made = years.of(row.first_year, row.last_year)
    tally = Tally { type_id: row.type_id, years: made, count: row.count, intrusive: row.intrusive }
    finds.get_or_insert(row.deposit_id, []).push(tally)
  }

  finds
}

data PieceRow is Row {
  deposit_id: Int?,
  vessel_id: Int,
  type_id: Int,
  first_year: Year?,
  last_year: Year?,
  intrusive: Bool,
}

// Like `read_finds`, for the pieces of vessels.
pub fn read_pieces(
  member: Member,
  edit tx: Tx,
  kind: Kind,
  layers: sql.Rows<Layers>,
) -> Map<Int?, List<Piece>> {
  rows = tx.all<PieceRow>("""
    select {deposit_id(kind)} as deposit_id, vessel_id, piece.type_id, first_year, last_year,
      intrusive
    from {layers}
    join {access.finds(member)} on find.layer_id = layer.id
    join {access.pieces(member)} on piece.find_id = find.id
    join {access.types(member)} on pottery_type.id = piece.type_id
    """)

  var pieces = Map<Int?, List<Piece>>()
  for row in rows {
    made = years.of(row.first_year, row.last_year)
    piece = Piece {
      vessel_id: row.vessel_id,
      type_id: row.type_id,
      years: made,
      intrusive: row.intrusive,
    }

    pieces.get_or_insert(row.deposit_id, []).push(piece)
  }

  pieces
}
