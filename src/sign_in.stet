// Finds out who is calling, from their bearer token. access.stet says what they may do.
import keys
import server/auth
import server/http
import ./access { Role }

// Who signed in, and by which stored token. The admin's token isn't stored.
pub type Bearer { account_id: Text, pub readonly token_hash: [u8; 32]? }

// The admin's token is a setting, and signs in as a director. Every other is stored, as its hash.
pub fn by_token(request: http.SignInRequest, admin_token: keys.Key) -> auth.SignIn<Bearer> {
  proof = auth.verify_key("ADMIN_TOKEN", request.bearer(), admin_token) catch e {
    return auth.key_unavailable(e)
  }

  if proof is not none {
    return auth.by_proof_lookup_with_id(proof, _ => find_admin(), bearer => bearer.account_id)
  }

  auth.by_hash_with_id(request.bearer(), hash => find_account(hash), bearer => bearer.account_id)
}

fn find_admin() -> auth.LookupResult<Bearer> {
  :found(Bearer { account_id: "admin", token_hash: none }, Int(Role.director))
}

fn find_account(token_hash: [u8; 32]) -> auth.LookupResult<Bearer> {
  owner = access.owner_of_token(token_hash) else return :unknown
  :found(Bearer { account_id: "{owner.id}", token_hash }, Int(owner.role))
}
