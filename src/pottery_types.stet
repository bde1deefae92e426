// The director's list of pottery types, with the years in which each was made.
import error
import json { Json }
import sql { Row }
import server/db { Page, Tx }
import server/http { Created }
import server/row
import server/row_ids { Id }
import server/verbs { Verbs }
import ./access { Director, Member, Types }
import ./names { Name }
import ./paging { Paging }
import ./sign_in { Bearer }
import ./years { Year }

pub fn add_routes(edit router: http.Router<Bearer>) {
  router.read("GET /types", list_types)
  router.change("POST /types", add_type)
  router.change("PATCH /types/:id", change_type)
  router.change("DELETE /types/:id", delete_type)
}

// A type with no years is undated.
data Details is Json, Row { name: Name, first_year: Year?, last_year: Year? }
  where years.are_in_order(first_year, last_year), "needs both years in order, or neither"

data PotteryType is Row { id: Id<Types>, name: Name, first_year: Year?, last_year: Year? }
PotteryType is Json { writes_null = true }

fn list_types(member: Member, paging: Paging) -> Page<PotteryType> {
  db.page<PotteryType>(access.types(member), "id", paging.page())
}

fn add_type(director: Director, edit tx: Tx, new: Details) -> Created<PotteryType> {
  Created(row.required(tx.execute_one<PotteryType>("""
    insert into {access.types_to_change(director)} (name, first_year, last_year)
    values ({new.name}, {new.first_year}, {new.last_year}) returning *
    """)))
}

fn change_type(
  director: Director,
  edit tx: Tx,
  id: Int,
  patch: http.Patch<Details>,
) -> PotteryType {
  types = access.types_to_change(director)
  new = patch.applied_to(error.found(tx.one<Details>("select * from {types} where id = {id}")))
  row.required(tx.execute_one<PotteryType>("""
    update {types} set name = {new.name}, first_year = {new.first_year}, last_year = {new.last_year}
    where id = {id} returning *
    """))
}

fn delete_type(director: Director, edit tx: Tx, id: Int) {
  tx.must_change("delete from {access.types_to_change(director)} where id = {id}")
}
