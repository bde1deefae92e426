// Who may do what. A statement takes each table from one of these functions, so a handler can't
// write without a caller who has the role for it.

import error
import json { Json }
import sql { Row }
import server/db { Tx }
import server/http { SignedIn, Staff }
import server/row_ids
import server/tables
import server/verbs
import ./contention { VesselTurn }
import ./queries
import ./sign_in { Bearer }

// ## Callers

// In order of rank, since the library knows a role by its number.
pub type Role = researcher | cataloger | director
pub Role is Json
pub Role is Row

// Each of these lets in the higher roles too.
pub check Member { by: SignedIn<Bearer> }
pub check Cataloger { pub caller: Member }
pub check Director { staff: Staff<Bearer> }

pub Member is verbs.Caller<Bearer> {
  checks = []
  never_refuses = true
  fn enter(_by: SignedIn<Bearer>, request: http.Request) { queries.refuse_unknown_names(request) }
  fn admit(take by: SignedIn<Bearer>, _given: (), edit _tx: verbs.NoDatabase) -> Member {
    Member { by }
  }
}

pub Cataloger is verbs.Caller<Bearer> {
  checks = ["token"]
  role = Int(Role.cataloger)
  fn enter(_by: SignedIn<Bearer>, request: http.Request) { queries.refuse_unknown_names(request) }
  fn admit(take by: SignedIn<Bearer>, _given: (), edit tx: Tx) -> Cataloger {
    check_token(by, edit tx)
    Cataloger { caller: Member { by } }
  }
}

pub Director is verbs.Caller<Bearer> {
  checks = ["token"]
  fn enter(_by: Staff<Bearer>, request: http.Request) { queries.refuse_unknown_names(request) }
  fn admit(take by: Staff<Bearer>, _given: (), edit tx: Tx) -> Director {
    check_token(http.caller_of_staff(by), edit tx)
    Director { staff: by }
  }
}

// A caller signs in before their request's body has arrived, and their token may end meanwhile. So
// whoever may write is checked again, in the same transaction as the write.
fn check_token(member: SignedIn<Bearer>, edit tx: Tx) {
  hash = member.id.token_hash else return
  own = Accounts.readable(member.owner())
  if tx.one<Int>("select id from {own} where token_hash = {hash}") is none { fail error.new(401) }
}

// ## Accounts

pub type Accounts {}

Accounts is tables.OfMember {
  name = "account"
  member_column = "id"
}

pub Accounts is row_ids.Table {
  Key = Int
  fn column() -> row_ids.Column { Accounts.whole().ids_in("id") }
}

pub fn accounts(director: Director) -> sql.Writable<Accounts, sql.Everyone> {
  Accounts.whole().for_staff(director.staff)
}

pub data TokenOwner is Row { id: Int, role: Role }

// For signing in, when there's no caller yet.
pub fn owner_of_token(token_hash: [u8; 32]) -> TokenOwner? {
  Accounts.whole().find_by_token<TokenOwner>("token_hash", token_hash)
}

// ## The dig's records
// The whole team may read all of these.

pub type Types {}
Types is tables.Shared { name = "pottery_type" }

pub Types is row_ids.Table {
  Key = Int
  fn column() -> row_ids.Column { Types.whole().ids_in("id") }
}

pub fn types(_: Member) -> sql.Rows<Types> { Types.rows().read_only() }
pub fn types_to_change(_: Director) -> sql.Writable<Types, sql.Everyone> { Types.rows() }

pub type Phases {}
Phases is tables.Shared { name = "phase" }

pub Phases is row_ids.Table {
  Key = Int
  fn column() -> row_ids.Column { Phases.whole().ids_in("id") }
}

pub fn phases(_: Member) -> sql.Rows<Phases> { Phases.rows().read_only() }
pub fn phases_to_change(_: Director) -> sql.Writable<Phases, sql.Everyone> { Phases.rows() }

pub type Pits {}
Pits is tables.Shared { name = "pit" }

pub Pits is row_ids.Table {
  Key = Int
  fn column() -> row_ids.Column { Pits.whole().ids_in("id") }
}

pub fn pits(_: Member) -> sql.Rows<Pits> { Pits.rows().read_only() }
pub fn pits_to_change(_: Cataloger) -> sql.Writable<Pits, sql.Everyone> { Pits.rows() }

pub type Layers {}
Layers is tables.Shared { name = "layer" }

pub Layers is row_ids.Table {
  Key = Int
  fn column() -> row_ids.Column { Layers.whole().ids_in("id") }
}

pub fn layers(_: Member) -> sql.Rows<Layers> { Layers.rows().read_only() }

// A write through these rows fails with 403 if it changes a layer's phase, or gives a new layer
// one. The subquery sees the table as it was before the write. A delete leaves no row to check, so
// it has to use `layers_to_delete`.
pub fn layers_to_change(_: Cataloger) -> sql.Writable<Layers, sql.Everyone> {
  // A test can't make a Cataloger, so it tries the helper, and this ties the two together.
  claim any layers_in_their_phases() returned rows { identical(rows, result) }

  layers_in_their_phases()
}

fn layers_in_their_phases() -> sql.Writable<Layers, sql.Everyone> {
  Layers.rows().restrict_to("true", after_write: """
    layer.phase_id is not distinct from
      (select earlier.phase_id from {Layers.rows()} earlier where earlier.id = layer.id)
    """)
}

// Deleting a layer takes it out of its phase, which only the director may do.
pub fn layers_to_delete(cataloger: Cataloger) -> sql.Writable<Layers, sql.Everyone> {
  if cataloger.caller.by.role >= Int(Role.director) { return Layers.rows() }
  layers_in_their_phases().where("phase_id is null")
}

pub fn layers_to_group(_: Director) -> sql.Writable<Layers, sql.Everyone> { Layers.rows() }

pub type Relations {}
Relations is tables.Shared { name = "relation" }

pub Relations is row_ids.Table {
  Key = Int
  fn column() -> row_ids.Column { Relations.whole().ids_in("id") }
}

pub fn relations(_: Member) -> sql.Rows<Relations> { Relations.rows().read_only() }

pub fn relations_to_change(_: Cataloger) -> sql.Writable<Relations, sql.Everyone> {
  Relations.rows()
}

pub type Finds {}
Finds is tables.Shared { name = "find" }

pub Finds is row_ids.Table {
  Key = Int
  fn column() -> row_ids.Column { Finds.whole().ids_in("id") }
}

pub fn finds(_: Member) -> sql.Rows<Finds> { Finds.rows().read_only() }
pub fn finds_to_change(_: Cataloger) -> sql.Writable<Finds, sql.Everyone> { Finds.rows() }

// For choosing who waits in line, which comes after signing in but before a caller is admitted.
pub fn relations_and_finds(_: Bearer) -> (sql.Rows<Relations>, sql.Rows<Finds>) {
  (Relations.rows().read_only(), Finds.rows().read_only())
}

pub type VesselTurns {}
VesselTurns is tables.Shared { name = "vessel_turn" }

pub fn vessel_turns(_: Cataloger) -> sql.Writable<VesselTurns, sql.Everyone> { VesselTurns.rows() }

pub type Vessels {}
Vessels is tables.Shared { name = "vessel" }

pub Vessels is row_ids.Table {
  Key = Int
  fn column() -> row_ids.Column { Vessels.whole().ids_in("id") }
}

pub fn vessels(_: Member) -> sql.Rows<Vessels> { Vessels.rows().read_only() }
pub fn vessels_to_change(_: VesselTurn) -> sql.Writable<Vessels, sql.Everyone> { Vessels.rows() }

pub type Pieces {}
Pieces is tables.Shared { name = "piece" }

pub fn pieces(_: Member) -> sql.Rows<Pieces> { Pieces.rows().read_only() }
pub fn pieces_to_change(_: VesselTurn) -> sql.Writable<Pieces, sql.Everyone> { Pieces.rows() }
