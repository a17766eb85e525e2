// The routes for browsers' versions. A browser exists for as long as it has one.
import error
import json { Json }
import sql { Row }
import server/db { Page, Tx }
import server/http { Anyone }
import server/owned
import server/row
import server/verbs { Verbs }
import ./access { Contributor }
import ./name { Name }
import ./quota
import ./version { Version }

pub fn add_routes(edit router: http.Router<access.Identity>) {
  router.read("GET /browsers", list_browsers)
  router.read("GET /browsers/:browser", show_browser)
  router.change("PUT /browsers/:browser/versions/:version", put_version)
  router.change("DELETE /browsers/:browser/versions/:version", delete_version)
}

data Browser is Json, Row { name: Text, versions: List<Version> }

fn all_browsers() -> sql.Rows<Browser> {
  """
    select browser as name, array_agg(version order by string_to_array(version, '.')::int[]) as versions
    from {access.versions()} group by browser
    """
}

fn list_browsers(_: Anyone, paging: owned.Wanted<100>) -> Page<Browser> {
  db.page<Browser>(all_browsers(), "name", paging.page())
}

fn show_browser(_: Anyone, browser: Name) -> Browser {
  error.found(db.one<Browser>("select * from {all_browsers()} where name = {browser}"))
}

fn put_version(by: Contributor, edit tx: Tx, browser: Name, version: Version) {
  tx.execute("""
    insert into {access.versions_to_edit(by)} (browser, version) values ({browser}, {version})
    on conflict (browser, version) do nothing
    """)
  count = row.required(tx.one<Int>("select count(*) from {access.versions()}"))
  quota.enforce(count, quota.versions)
}

// A foreign key refuses this while the version has support records, which later versions rely on.
fn delete_version(by: Contributor, edit tx: Tx, browser: Name, version: Version) {
  tx.must_change(
    "delete from {access.versions_to_edit(by)} where browser = {browser} and version = {version}"
  )
}
