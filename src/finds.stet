// A find is one count of fragments: so many of one type, from one layer. A layer may have several
// of a type, as when it was dug in several bags or only some of the fragments are intrusive.
import error
import json { Json }
import sql { Row }
import server/db { Page, Tx }
import server/http { Created }
import server/row
import server/row_ids { Id }
import server/verbs { Verbs }
import ./access { Cataloger, Finds, Member }
import ./paging { Paging }
import ./queries { FindFilter }
import ./references
import ./sign_in { Bearer }

pub fn add_routes(edit router: http.Router<Bearer>) {
  router.read("GET /finds", list_finds)
  router.change("POST /finds", add_find)
  router.change("PATCH /finds/:id", change_find)
  router.change("DELETE /finds/:id", delete_find)
}

// A count of none would still date its layer, so it's refused.
pub type Fragments = Int where 1 <= it <= 1_000_000

data Details is Json, Row {
  layer_id: Int,
  type_id: Int,
  fragments: Fragments,
  intrusive: Bool = false,
}

data Find is Json, Row {
  id: Id<Finds>,
  layer_id: Int,
  type_id: Int,
  fragments: Int,
  intrusive: Bool,
}

fn list_finds(member: Member, filter: FindFilter, paging: Paging) -> Page<Find> {
  var finds = access.finds(member)
  if filter.layer_id is some(layer_id) { finds = finds.where("layer_id = {layer_id}") }
  if filter.type_id is some(type_id) { finds = finds.where("type_id = {type_id}") }
  db.page<Find>(finds, "id", paging.page())
}

fn add_find(cataloger: Cataloger, edit tx: Tx, new: Details) -> Created<Find> {
  check_layer_and_type(cataloger.caller, edit tx, new)
  Created(row.required(tx.execute_one<Find>("""
    insert into {access.finds_to_change(cataloger)} (layer_id, type_id, fragments, intrusive)
    values ({new.layer_id}, {new.type_id}, {new.fragments}, {new.intrusive}) returning *
    """)))
}

fn change_find(cataloger: Cataloger, edit tx: Tx, id: Int, patch: http.Patch<Details>) -> Find {
  finds = access.finds_to_change(cataloger)
  new = patch.applied_to(error.found(tx.one<Details>("select * from {finds} where id = {id}")))
  check_layer_and_type(cataloger.caller, edit tx, new)
  row.required(tx.execute_one<Find>("""
    update {finds}
    set layer_id = {new.layer_id}, type_id = {new.type_id},
      fragments = {new.fragments}, intrusive = {new.intrusive}
    where id = {id} returning *
    """))
}

// For a merge. Each find keeps its id, so vessels keep their pieces.
pub fn move_all(cataloger: Cataloger, edit tx: Tx, gone: Int, kept: Int) {
  tx.execute(
    "update {access.finds_to_change(cataloger)} set layer_id = {kept} where layer_id = {gone}"
  )
}

fn check_layer_and_type(member: Member, edit tx: Tx, find: Details) {
  references.check_field(edit tx, "layer_id", find.layer_id, access.layers(member))
  references.check_field(edit tx, "type_id", find.type_id, access.types(member))
}

fn delete_find(cataloger: Cataloger, edit tx: Tx, id: Int) {
  tx.must_change("delete from {access.finds_to_change(cataloger)} where id = {id}")
}
