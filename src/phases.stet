// The director's phases, each with the years that it's thought to have lasted.
import error
import json { Json }
import sql { Row }
import server/db { Page, Tx }
import server/http { Created }
import server/row
import server/row_ids { Id }
import server/verbs { Verbs }
import ./access { Director, Member, Phases }
import ./names { Name }
import ./paging { Paging }
import ./sign_in { Bearer }
import ./years { Year }

pub fn add_routes(edit router: http.Router<Bearer>) {
  router.read("GET /phases", list_phases)
  router.change("POST /phases", add_phase)
  router.change("PATCH /phases/:id", change_phase)
  router.change("DELETE /phases/:id", delete_phase)
}

data Details is Json, Row { name: Name, first_year: Year, last_year: Year }
  where first_year <= last_year, "needs its years in order"

data Phase is Json, Row { id: Id<Phases>, name: Name, first_year: Year, last_year: Year }

fn list_phases(member: Member, paging: Paging) -> Page<Phase> {
  db.page<Phase>(access.phases(member), "id", paging.page())
}

fn add_phase(director: Director, edit tx: Tx, new: Details) -> Created<Phase> {
  Created(row.required(tx.execute_one<Phase>("""
    insert into {access.phases_to_change(director)} (name, first_year, last_year)
    values ({new.name}, {new.first_year}, {new.last_year}) returning *
    """)))
}

fn change_phase(director: Director, edit tx: Tx, id: Int, patch: http.Patch<Details>) -> Phase {
  phases = access.phases_to_change(director)
  new = patch.applied_to(error.found(tx.one<Details>("select * from {phases} where id = {id}")))
  row.required(tx.execute_one<Phase>("""
    update {phases} set name = {new.name}, first_year = {new.first_year}, last_year = {new.last_year}
    where id = {id} returning *
    """))
}

fn delete_phase(director: Director, edit tx: Tx, id: Int) {
  tx.must_change("delete from {access.phases_to_change(director)} where id = {id}")
}
