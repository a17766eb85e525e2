// The routes by which maintainers hand out contributors' tokens, and take them back.
import json { Json }
import sql { Row }
import server/auth
import server/db { Page, Tx }
import server/http
import server/owned
import server/verbs { Verbs }
import ./access { Maintainer }
import ./name { Name }

pub fn add_routes(edit router: http.Router<access.Identity>) {
  claim before http.Router.adds(_, route, _) { route.entry is :staff }

  router.read("GET /contributors", list_contributors)
  router.change("POST /contributors/:name/token", issue_token)
  router.change("DELETE /contributors/:name", remove_contributor)
}

data Listed is Json, Row { name: Text }

fn list_contributors(by: Maintainer, paging: owned.Wanted<100>) -> Page<Listed> {
  db.page<Listed>(access.contributors(by), "name", paging.page())
}

// Adds the contributor if they're new. Otherwise their last token stops working.
fn issue_token(by: Maintainer, edit tx: Tx, name: Name) -> http.Response {
  token = auth.new_token()
  tx.execute("""
    insert into {access.contributors(by)} (name, token_hash) values ({name}, {token.hash})
    on conflict (name) do update set token_hash = excluded.token_hash
    """)
  http.json_with_token(201, "token", token)
}

fn remove_contributor(by: Maintainer, edit tx: Tx, name: Name) {
  tx.must_change("delete from {access.contributors(by)} where name = {name}")
}
