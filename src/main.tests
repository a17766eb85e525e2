// A scene runs the real server beside an empty database, on a simulated network and clock. This
// file starts it, and tests every route at once. The scenes of each feature are in scenes/.
import sql
import tasks
import server/access_test { Customer }
import server/db { Schema }
import server/request_search
import server/scenarios { anonymous, fill_in_path, served_routes, wait }
import server/test_db
import ./scenes/catalogs { record_one_of_each }
import ./scenes/clients { admin, contributor, with_token }

with main

pub fn with_server(scene: fn()) { with_rows([], scene) }

// Starts from these rows, for a catalog that would take too many requests to record.
pub fn with_rows(inserts: [Sql], scene: fn()) {
  test_db.run(main, database.Migrations.steps, inserts: inserts, scene)
}

// ## Every route
// These tests find the routes by themselves, so they cover one that's added later.

const all_tokens: Sql = "select name, token_hash::text from contributor"

// All of the records are shared, so a "customer" is just a contributor, beside two who lost their
// tokens.
fn set_up_contributors(name: Str) -> Customer {
  replaced = contributor(name)
  current = contributor(name)
  removed = contributor("{name}-removed")
  expect admin().delete("/contributors/{name}-removed").status() == 204

  record_one_of_each(current, name)

  writes = "POST PUT PATCH DELETE /* except /reports"
  Customer {
    // The test expects each of its `people` to be able to read more than a guest, and a contributor
    // can't.
    people: [admin()],
    refused: [
      (anonymous(), writes),
      (with_token("eve", "a token that nobody issued"), writes),
      (replaced, writes),
      (removed, writes),
      (current, "/contributors/*"),
    ],
    never_changes: [([current], all_tokens)],
  }
}

test "no route lets a stranger or a former contributor write, or a contributor manage tokens" {
  set_time_limit(5m)
  var shared_routes: List<access_test.Exception> = [:shared("/*")]

  // Anyone may read the records.
  for routes in ["/features/*", "/browsers/*", "/components/*", "/fallbacks/*", "POST /reports"] {
    shared_routes.push(:shared_reply(routes))
  }

  access_test.run(with_server, set_up_contributors, shared_routes, read_rows: test_db.rows)
}

// The test above notes that it can't have a contributor make the writes that refer to other
// records.
test "a contributor's writes leave the tokens alone" {
  with_server(() => {
    ann = contributor("ann")
    before = test_db.rows(all_tokens)
    record_one_of_each(ann, "grid")
    expect ann.delete("/features/grid/support/grid/1").status() == 204
    expect test_db.rows(all_tokens) == before
  })
}

fn end_token(name: Str, by_removal: Bool) {
  if by_removal {
    expect admin().delete("/contributors/{name}").status() == 204
  } else {
    _ = contributor(name)
  }
}

test "every write is refused if its token ends while it's being sent" {
  with_server(() => {
    by_removal = each(true, false)
    writes = served_routes().filter(
      ((method, route)) => method != "GET"
        and route != "/reports"
        and not route.starts_with("/contributors")
    )

    var let_in = List<Text>()
    for (method, route) in writes {
      eve = contributor("eve").with_slow_body(2s)
      statuses = tasks.map_index(2, at => {
        if at == 0 {
          return eve.call(method, fill_in_path(route, ["1"])[0], `{}`).status()
        }

        wait(1s)
        end_token("eve", by_removal)
        0
      })

      if statuses[0] != 401 { let_in.push("{method} {route}") }
    }

    expect writes.size >= 10 and let_in == []
  })
}

test "nothing is saved with a token once a maintainer has been told that it has ended" {
  set_time_limit(5m)
  with_server(() => {
    by_removal = each(true, false)
    eve = contributor("eve")
    seen = simulate(only: [], () => tasks.map_index(3, at => {
      if at > 0 { return "{eve.put("/features/by-eve-{at}", `{}`).status()}" }
      end_token("eve", by_removal)
      copy anonymous().get("/features").body
    }))

    expect anonymous().get("/features").body == seen[0]
    for at in 1..3 {
      expect seen[at] == if seen[0].contains("by-eve-{at}") { "200" } else { "401" }
    }
  })
}

test "no series of requests gets a 500" {
  set_time_limit(5m)
  request_search.run(with_server, each(0, 1), set_up_contributors)
}
