// The routes for features: the things that a browser may provide, and that components need.
import error
import json { Json }
import sql { Row }
import server/db { Page, Tx }
import server/http { Anyone }
import server/owned
import server/row
import server/verbs { Verbs }
import ./access { Contributor }
import ./name { Name }
import ./quota

pub fn add_routes(edit router: http.Router<access.Identity>) {
  router.read("GET /features", list_features)
  router.read("GET /features/:name", show_feature)
  router.change("PUT /features/:name", put_feature)
  router.change("DELETE /features/:name", delete_feature)
}

type Description = Text where it.char_count() <= 1_000

data Feature is Json, Row { name: Text, description: Text }
data FeatureInput is Json { description: Description = "" }

fn list_features(_: Anyone, paging: owned.Wanted<100>) -> Page<Feature> {
  db.page<Feature>(access.features(), "name", paging.page())
}

fn show_feature(_: Anyone, name: Name) -> Feature {
  error.found(db.one<Feature>("select * from {access.features()} where name = {name}"))
}

fn put_feature(by: Contributor, edit tx: Tx, name: Name, input: FeatureInput) -> Feature {
  tx.execute("""
    insert into {access.features_to_edit(by)} (name, description)
    values ({name}, {input.description})
    on conflict (name) do update set description = excluded.description
    """)
  count = row.required(tx.one<Int>("select count(*) from {access.features()}"))
  quota.enforce(count, quota.features)
  Feature { name, description: input.description }
}

// A foreign key refuses this while any record refers to the feature.
fn delete_feature(by: Contributor, edit tx: Tx, name: Name) {
  tx.must_change("delete from {access.features_to_edit(by)} where name = {name}")
}

pub fn exists(edit tx: Tx, name: Str) -> Bool {
  tx.one<Text>("select name from {access.features()} where name = {name}") is not none
}

// Returns the features in a request's `field`, in order and without repeats. Fails with 400 if one
// isn't recorded, so that a misspelling doesn't become a need that nothing meets.
pub fn checked(edit tx: Tx, field: Str, names: [Name]) -> List<Text> {
  wanted: List<Text> = names.map(name => copy name)
  known = tx.all<Text>("select name from {access.features()} where name = any({wanted})")
  if wanted.find_where(name => not known.has(name)) is some(at) {
    fail error.with_field(
      error.bad_request("isn't a recorded feature", code: "unknown_feature"),
      "{field}[{at}]",
    )
  }

  known.sorted()
}
