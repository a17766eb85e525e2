// The routes for features: the things that a browser may provide, and that components need.
import json { Json }
import sql { Row }
import server/db { Tx }
import server/http
import server/verbs { Verbs }
import ./access { Contributor }
import ./name { Name }

pub fn add_routes(edit router: http.Router<Text>) {
  router.change("PUT /features/:name", put_feature)
}

type Description = Text where it.char_count() <= 1_000

data Feature is Json, Row { name: Text, description: Text }
data FeatureInput is Json { description: Description = "" }

fn put_feature(by: Contributor, edit tx: Tx, name: Name, input: FeatureInput) -> Feature {
  tx.execute("""
    insert into {access.features_to_edit(by)} (name, description)
    values ({name}, {input.description})
    on conflict (name) do update set description = excluded.description
    """)
  Feature { name, description: input.description }
}
