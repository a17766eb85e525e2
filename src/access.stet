// Who is calling, and which rows they may reach. Every statement takes its tables from here. Anyone
// may read the records, and a table can only be changed by showing a signed-in caller.

import error
import keys
import sql { Row }
import server/auth
import server/db { Tx }
import server/http { SignedIn, Staff }
import server/tables
import server/verbs

// Whose token a request came with.
pub type Identity = maintainer | contributor(name: Text, token_hash: [u8; 32])

fn Identity.account(self) -> Text {
  match self {
    :maintainer => "maintainer"
    :contributor(name, _) => "contributor:{name}"
  }
}

// Whoever has a token may change the records.
pub check Contributor {}

pub Contributor is verbs.Caller<Identity> {
  checks = ["token"]

  // A token can end after its request has signed in, so the write's own transaction looks again.
  // The lock makes a maintainer who is ending it wait until this write has been saved. It isn't a
  // shared lock, since a stream of writes could hold one of those, and the maintainer off, for
  // good.
  fn admit(take by: SignedIn<Identity>, _given: (), edit tx: Tx) -> Contributor {
    if by.id is :contributor(_, token_hash) {
      _ = tx.one<Text>(
        "select name from {Contributors.rows()} where token_hash = {token_hash} for update"
      ) else fail error.new(401, "That token has ended.", code: "token_ended")
    }

    Contributor {}
  }
}

// Whoever has ADMIN_TOKEN also decides who the contributors are.
pub type Maintainer = Staff<Identity>

const contributor_role = 0
pub const maintainer_role = 1

data TokenOwner is Row { name: Text }

// The maintainers' token is a setting. A contributor's is stored, as its hash.
pub fn sign_in(request: http.SignInRequest, admin_token: keys.Key) -> auth.SignIn<Identity> {
  proof = auth.verify_key("ADMIN_TOKEN", request.bearer(), admin_token) catch e {
    return auth.key_unavailable(e)
  }

  if proof is not none {
    return auth.by_proof_lookup_with_id(
      proof,
      _ => :found(Identity.maintainer, maintainer_role),
      identity => identity.account(),
    )
  }

  auth.by_hash_with_id(
    request.bearer(),
    hash => {
      owner =
        Contributors.whole().find_by_token<TokenOwner>("token_hash", hash) else return :unknown
      :found(Identity.contributor(owner.name, hash), contributor_role)
    },
    identity => identity.account(),
  )
}

pub type Contributors {}
Contributors is tables.Shared { name = "contributor" }

pub fn contributors(_: Maintainer) -> sql.Writable<Contributors, sql.Everyone> {
  Contributors.rows()
}

pub type Features {}
Features is tables.Shared { name = "feature" }

pub fn features() -> sql.Rows<Features> { Features.rows().read_only() }
pub fn features_to_edit(_: Contributor) -> sql.Writable<Features, sql.Everyone> { Features.rows() }

pub type Versions {}
Versions is tables.Shared { name = "browser_version" }

pub fn versions() -> sql.Rows<Versions> { Versions.rows().read_only() }
pub fn versions_to_edit(_: Contributor) -> sql.Writable<Versions, sql.Everyone> { Versions.rows() }

pub type SupportRecords {}
SupportRecords is tables.Shared { name = "support" }

pub fn support() -> sql.Rows<SupportRecords> { SupportRecords.rows().read_only() }

pub fn support_to_edit(_: Contributor) -> sql.Writable<SupportRecords, sql.Everyone> {
  SupportRecords.rows()
}

pub type Components {}
Components is tables.Shared { name = "component" }

pub fn components() -> sql.Rows<Components> { Components.rows().read_only() }

pub fn components_to_edit(_: Contributor) -> sql.Writable<Components, sql.Everyone> {
  Components.rows()
}

pub type ComponentNeeds {}
ComponentNeeds is tables.Shared { name = "component_need" }

pub fn component_needs() -> sql.Rows<ComponentNeeds> { ComponentNeeds.rows().read_only() }

pub fn component_needs_to_edit(_: Contributor) -> sql.Writable<ComponentNeeds, sql.Everyone> {
  ComponentNeeds.rows()
}

pub type Fallbacks {}
Fallbacks is tables.Shared { name = "fallback" }

pub fn fallbacks() -> sql.Rows<Fallbacks> { Fallbacks.rows().read_only() }

pub fn fallbacks_to_edit(_: Contributor) -> sql.Writable<Fallbacks, sql.Everyone> {
  Fallbacks.rows()
}

pub type FallbackLinks {}
FallbackLinks is tables.Shared { name = "fallback_link" }

pub fn fallback_links() -> sql.Rows<FallbackLinks> { FallbackLinks.rows().read_only() }

pub fn fallback_links_to_edit(_: Contributor) -> sql.Writable<FallbackLinks, sql.Everyone> {
  FallbackLinks.rows()
}
