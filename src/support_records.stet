// The routes for what contributors have found of a feature in a version of a browser.
import error
import json { Json }
import sql { Row }
import server/db { Tx }
import server/http { Anyone }
import server/row
import server/verbs { Verbs }
import ./access { Contributor }
import ./features
import ./name { Name }
import ./quota
import ./support { Status }
import ./version { Version }

pub fn add_routes(edit router: http.Router<access.Identity>) {
  router.query("GET /features/:feature/support", list_records)
  router.change("PUT /features/:feature/support/:browser/:version", put_record)
  router.change("DELETE /features/:feature/support/:browser/:version", delete_record)
}

data Listed is Json, Row { browser: Text, version: Version, status: Status }
data Listing is Json { items: List<Listed> }

fn list_records(_: Anyone, edit tx: Tx, feature: Name) -> Listing {
  if not features.exists(edit tx, feature) { fail error.not_found() }
  records = tx.all<Listed>("select * from {access.support()} where feature = {feature}")
  Listing { items: records.sorted_by(record => (record.browser[..], record.version.rank)) }
}

data RecordInput is Json { status: Status }

fn put_record(
  by: Contributor,
  edit tx: Tx,
  feature: Name,
  browser: Name,
  version: Version,
  input: RecordInput,
) -> Listed {
  if not features.exists(edit tx, feature) {
    fail error.new(404, "That feature isn't recorded.", code: "unknown_feature")
  }

  _ = tx.one<Text>(
    "select browser from {access.versions()} where browser = {browser} and version = {version}"
  ) else fail error.new(404, "That version isn't recorded.", code: "unknown_version")

  tx.execute("""
    insert into {access.support_to_edit(by)} (feature, browser, version, status)
    values ({feature}, {browser}, {version}, {input.status})
    on conflict (feature, browser, version) do update set status = excluded.status
    """)
  count =
    row.required(tx.one<Int>("select count(*) from {access.support()} where feature = {feature}"))
  quota.enforce(count, quota.records_per_feature)
  Listed { browser, version, status: input.status }
}

fn delete_record(by: Contributor, edit tx: Tx, feature: Name, browser: Name, version: Version) {
  tx.must_change("""
    delete from {access.support_to_edit(by)}
    where feature = {feature} and browser = {browser} and version = {version}
    """)
}
