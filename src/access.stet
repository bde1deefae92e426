// Who is calling, and which tables they may change. A statement takes each table from one of these
// functions, so a handler can't write without a caller who has the role for it.

import keys
import sql
import server/auth
import server/http { Staff }
import server/row_ids
import server/tables

// ## Callers

// In order of rank, since the library knows a role by its number.
pub type Role = researcher | cataloger | director

pub type Director = Staff<Text>

// The admin's token is a setting, and signs in as a director.
pub fn sign_in(request: http.SignInRequest, admin_token: keys.Key) -> auth.SignIn<Text> {
  proof = auth.verify_key("ADMIN_TOKEN", request.bearer(), admin_token) catch e {
    return auth.key_unavailable(e)
  }

  auth.by_proof_lookup(proof, _ => :found("admin", Int(Role.director)))
}

// ## Tables
// The whole team shares the dig's records.

pub type Types {}
Types is tables.Shared { name = "pottery_type" }

pub Types is row_ids.Table {
  Key = Int
  fn column() -> row_ids.Column { Types.whole().ids_in("id") }
}

pub fn types_to_change(_: Director) -> sql.Writable<Types, sql.Everyone> { Types.rows() }
