// A vessel is rejoined from fragments that have already been counted, so recording one changes no
// count of fragments. The database keeps it to one type, and to the fragments that its finds have.
import error
import json { Json }
import sql { Row }
import server/db { Page, Tx }
import server/http { Created }
import server/row
import server/row_ids { Id }
import server/verbs { Verbs }
import ./access { Cataloger, Member, Vessels }
import ./contention { VesselTurn }
import ./finds { Fragments }
import ./names { Name }
import ./paging { Paging }
import ./queries { VesselFilter }
import ./sign_in { Bearer }

pub fn add_routes(edit router: http.Router<Bearer>) {
  router.read("GET /vessels", list_vessels)
  router.change("POST /vessels", add_vessel)
  router.change("PUT /vessels/:id", replace_vessel)
  router.change("DELETE /vessels/:id", delete_vessel)
}

// The part of a vessel that came from one find, as a request or a reply lists it.
data ListedPiece is Json { find_id: Int, fragments: Fragments }

type PieceList = List<ListedPiece> where are_pieces(it), "must be 1 to 1,000 different finds"

fn are_pieces(pieces: [ListedPiece]) -> Bool {
  1 <= pieces.size <= 1000 and Set.of(pieces.map(piece => piece.find_id)).size == pieces.size
}

data Details is Json { name: Name, pieces: PieceList }

data Vessel is Json, Row {
  id: Id<Vessels>,
  name: Name,
  type_id: Int,
  pieces: json.AsText<List<ListedPiece>>,
}

fn with_pieces(member: Member, vessels: sql.Rows<Vessels>) -> sql.Rows<Vessel> {
  """
    select id, name, type_id, coalesce((
      select json_agg(json_build_object('find_id', find_id, 'fragments', fragments) order by find_id)
      from {access.pieces(member)} where piece.vessel_id = vessel.id
    ), '[]') as pieces
    from {vessels}
    """
}

fn list_vessels(member: Member, filter: VesselFilter, paging: Paging) -> Page<Vessel> {
  var vessels = access.vessels(member)
  if filter.type_id is some(type_id) { vessels = vessels.where("type_id = {type_id}") }
  if filter.find_id is some(find_id) {
    vessels = vessels.where(
      "id in (select piece.vessel_id from {access.pieces(member)} where piece.find_id = {find_id})"
    )
  }

  db.page<Vessel>(with_pieces(member, vessels), "id", paging.page())
}

fn add_vessel(cataloger: Cataloger, edit tx: Tx, new: Details) -> Created<Vessel> {
  turn = contention.take_vessel_turn(cataloger, edit tx)
  type_id = lock_finds_of_one_type(cataloger, edit tx, new.pieces)
  id = row.required(tx.execute_one<Int>("""
    insert into {access.vessels_to_change(turn)} (name, type_id)
    values ({new.name}, {type_id}) returning id
    """))
  add_pieces(turn, edit tx, id, type_id, new.pieces)
  Created(read_vessel(cataloger.caller, edit tx, id))
}

fn replace_vessel(cataloger: Cataloger, edit tx: Tx, id: Int, new: Details) -> Vessel {
  turn = contention.take_vessel_turn(cataloger, edit tx)
  type_id = lock_finds_of_one_type(cataloger, edit tx, new.pieces)
  tx.execute("delete from {access.pieces_to_change(turn)} where vessel_id = {id}")
  tx.must_change("""
    update {access.vessels_to_change(turn)} set name = {new.name}, type_id = {type_id}
    where id = {id}
    """)
  add_pieces(turn, edit tx, id, type_id, new.pieces)
  read_vessel(cataloger.caller, edit tx, id)
}

// Returns that type, which is the vessel's.
fn lock_finds_of_one_type(cataloger: Cataloger, edit tx: Tx, pieces: PieceList) -> Int {
  ids = pieces.map(piece => piece.find_id)
  types = contention.lock_finds_and_read_types(cataloger, edit tx, ids)
  if types.size != ids.size { fail bad_pieces("name a find that doesn't exist") }
  if types.any(type_id => type_id != types[0]) { fail bad_pieces("must all be of one type") }
  types[0]
}

fn bad_pieces(reason: error.Sentence) -> error.Error {
  error.with_field(error.bad_request(reason), "pieces")
}

data StoredPiece is Row { vessel_id: Int, type_id: Int, find_id: Int, fragments: Int }

fn add_pieces(turn: VesselTurn, edit tx: Tx, vessel_id: Int, type_id: Int, pieces: PieceList) {
  rows = pieces.map(piece => {
    StoredPiece { vessel_id, type_id, find_id: piece.find_id, fragments: piece.fragments }
  })

  _ = tx.insert_all(access.pieces_to_change(turn), rows)
}

fn read_vessel(member: Member, edit tx: Tx, id: Int) -> Vessel {
  row.required(tx.find<Vessel>(with_pieces(member, access.vessels(member)), id))
}

// Its fragments stay in their finds, and are free to be rejoined.
fn delete_vessel(cataloger: Cataloger, edit tx: Tx, id: Int) {
  turn = contention.take_vessel_turn(cataloger, edit tx)
  tx.must_change("delete from {access.vessels_to_change(turn)} where id = {id}")
}
