// The director adds the team's accounts, and hands out their tokens.
import json { Json }
import sql { Row }
import server/auth
import server/db { Page, Tx }
import server/http { Created }
import server/row
import server/row_ids { Id }
import server/verbs { Verbs }
import ./access { Accounts, Director, Role }
import ./names { Name }
import ./paging { Paging }
import ./sign_in { Bearer }

pub fn add_routes(edit router: http.Router<Bearer>) {
  router.read("GET /accounts", list_accounts)
  router.change("POST /accounts", add_account)
  router.change("DELETE /accounts/:id", delete_account)

  // A token is never stored, so a retry can't be sent the same one. It gets a new one.
  router.change("POST /accounts/:id/token", replace_token, key: :ignored)
}

data NewAccount is Json { name: Name, role: Role }
data Account is Json, Row { id: Id<Accounts>, name: Name, role: Role }

fn list_accounts(director: Director, paging: Paging) -> Page<Account> {
  db.page<Account>(access.accounts(director), "id", paging.page())
}

fn add_account(director: Director, edit tx: Tx, new: NewAccount) -> Created<Account> {
  Created(row.required(tx.execute_one<Account>("""
    insert into {access.accounts(director)} (name, role) values ({new.name}, {new.role})
    returning id, name, role
    """)))
}

fn delete_account(director: Director, edit tx: Tx, id: Int) {
  tx.must_change("delete from {access.accounts(director)} where id = {id}")
}

// The account's last token stops working.
fn replace_token(director: Director, edit tx: Tx, id: Int) -> http.Response {
  token = auth.new_token()
  tx.must_change("update {access.accounts(director)} set token_hash = {token.hash} where id = {id}")
  http.json_with_token(201, "token", token)
}
