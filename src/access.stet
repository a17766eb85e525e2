// Who is calling, and which rows they may reach. Every statement takes its tables from here. Anyone
// may read the records, and a table can only be changed by showing a signed-in caller.

import keys
import sql
import server/auth
import server/http { SignedIn }
import server/tables

// Whoever has a token may change the records.
pub type Contributor = SignedIn<Text>

pub fn sign_in(request: http.SignInRequest, admin_token: keys.Key) -> auth.SignIn<Text> {
  proof = auth.verify_key("ADMIN_TOKEN", request.bearer(), admin_token) catch e {
    return auth.key_unavailable(e)
  }

  auth.by_proof_lookup(proof, _ => :found("admin", 0))
}

pub type Features {}
Features is tables.Shared { name = "feature" }

pub fn features() -> sql.Rows<Features> { Features.rows().read_only() }
pub fn features_to_edit(_: Contributor) -> sql.Writable<Features, sql.Everyone> { Features.rows() }
