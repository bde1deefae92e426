// A pit is the group of layers that fill it. Each layer names its own pit.
import error
import json { Json }
import sql { Row }
import server/db { Page, Tx }
import server/http { Created }
import server/row
import server/row_ids { Id }
import server/verbs { Verbs }
import ./access { Cataloger, Member, Pits }
import ./names { Name }
import ./paging { Paging }
import ./sign_in { Bearer }

pub fn add_routes(edit router: http.Router<Bearer>) {
  router.read("GET /pits", list_pits)
  router.change("POST /pits", add_pit)
  router.change("PATCH /pits/:id", change_pit)
  router.change("DELETE /pits/:id", delete_pit)
}

data Details is Json, Row { name: Name }
data Pit is Json, Row { id: Id<Pits>, name: Name }

fn list_pits(member: Member, paging: Paging) -> Page<Pit> {
  db.page<Pit>(access.pits(member), "id", paging.page())
}

fn add_pit(cataloger: Cataloger, edit tx: Tx, new: Details) -> Created<Pit> {
  Created(
    row.required(
      tx.execute_one<Pit>(
        "insert into {access.pits_to_change(cataloger)} (name) values ({new.name}) returning *"
      )
    )
  )
}

fn change_pit(cataloger: Cataloger, edit tx: Tx, id: Int, patch: http.Patch<Details>) -> Pit {
  pits = access.pits_to_change(cataloger)
  new = patch.applied_to(error.found(tx.one<Details>("select * from {pits} where id = {id}")))
  row.required(
    tx.execute_one<Pit>("update {pits} set name = {new.name} where id = {id} returning *")
  )
}

fn delete_pit(cataloger: Cataloger, edit tx: Tx, id: Int) {
  tx.must_change("delete from {access.pits_to_change(cataloger)} where id = {id}")
}
