// The routes for fallback scripts, with their sizes, what they provide and what they need.
import error
import json { Json }
import sql { Row }
import server/db { Page, Tx }
import server/http { Anyone }
import server/owned
import server/row
import server/verbs { Verbs }
import ./access { Contributor }
import ./fallback { Fallback, ScriptSize }
import ./features
import ./name { Name }
import ./quota

pub fn add_routes(edit router: http.Router<access.Identity>) {
  router.read("GET /fallbacks", list_fallbacks)
  router.read("GET /fallbacks/:name", show_fallback)
  router.change("PUT /fallbacks/:name", put_fallback)
  router.change("DELETE /fallbacks/:name", delete_fallback)
}

pub fn rows() -> sql.Rows<Fallback> {
  """
    select f.name, f.bytes,
      array(
        select l.feature from {access.fallback_links()} l
        where l.fallback = f.name and l.relation = 'provides'
        order by l.feature collate "C") as provides,
      array(
        select l.feature from {access.fallback_links()} l
        where l.fallback = f.name and l.relation = 'needs'
        order by l.feature collate "C") as needs
    from {access.fallbacks()} f
    """
}

fn list_fallbacks(_: Anyone, paging: owned.Wanted<100>) -> Page<Fallback> {
  db.page<Fallback>(rows(), "name", paging.page())
}

fn show_fallback(_: Anyone, name: Name) -> Fallback {
  error.found(db.one<Fallback>("select * from {rows()} where name = {name}"))
}

type Provided = List<Name> where 1 <= it.size <= 50
type Needs = List<Name> where it.size <= 20

// `needs` has no default, since leaving it out would say that the fallback runs everywhere.
data FallbackInput is Json { bytes: ScriptSize, provides: Provided, needs: Needs }

type Relation = provides | needs
data Link is Row { fallback: Text, relation: Relation, feature: Text }

fn put_fallback(by: Contributor, edit tx: Tx, name: Name, input: FallbackInput) -> Fallback {
  provides = features.checked(edit tx, "provides", input.provides)
  needs = features.checked(edit tx, "needs", input.needs)

  tx.execute("""
    insert into {access.fallbacks_to_edit(by)} (name, bytes) values ({name}, {input.bytes})
    on conflict (name) do update set bytes = excluded.bytes
    """)
  count = row.required(tx.one<Int>("select count(*) from {access.fallbacks()}"))
  quota.enforce(count, quota.fallbacks)

  links = access.fallback_links_to_edit(by)
  tx.execute("delete from {links} where fallback = {name}")
  _ = tx.insert_all(
    links,
    provides.map(feature => Link { fallback: name, relation: :provides, feature })
      + needs.map(feature => Link { fallback: name, relation: :needs, feature }),
  )
  Fallback { name, bytes: input.bytes, provides, needs }
}

fn delete_fallback(by: Contributor, edit tx: Tx, name: Name) {
  tx.must_change("delete from {access.fallbacks_to_edit(by)} where name = {name}")
}
