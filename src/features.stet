// The routes for features: the things that a browser may provide, and that components need.
import error
import json { Json }
import sql { Row }
import server/db { Page, Tx }
import server/http { Anyone }
import server/owned
import server/row
import server/verbs { Verbs }
import ./access { Contributor }
import ./name { Name }
import ./quota

pub fn add_routes(edit router: http.Router<Text>) {
  router.read("GET /features", list_features)
  router.read("GET /features/:name", show_feature)
  router.change("PUT /features/:name", put_feature)
  router.change("DELETE /features/:name", delete_feature)
}

type Description = Text where it.char_count() <= 1_000

data Feature is Json, Row { name: Text, description: Text }
data FeatureInput is Json { description: Description = "" }

fn list_features(_: Anyone, paging: owned.Wanted<100>) -> Page<Feature> {
  db.page<Feature>(access.features(), "name", paging.page())
}

fn show_feature(_: Anyone, name: Name) -> Feature {
  error.found(db.one<Feature>("select * from {access.features()} where name = {name}"))
}

fn put_feature(by: Contributor, edit tx: Tx, name: Name, input: FeatureInput) -> Feature {
  tx.execute("""
    insert into {access.features_to_edit(by)} (name, description)
    values ({name}, {input.description})
    on conflict (name) do update set description = excluded.description
    """)
  count = row.required(tx.one<Int>("select count(*) from {access.features()}"))
  quota.enforce(count, quota.features)
  Feature { name, description: input.description }
}

// A foreign key refuses this while any record refers to the feature.
fn delete_feature(by: Contributor, edit tx: Tx, name: Name) {
  tx.must_change("delete from {access.features_to_edit(by)} where name = {name}")
}

pub fn exists(edit tx: Tx, name: Str) -> Bool {
  tx.one<Text>("select name from {access.features()} where name = {name}") is not none
}
