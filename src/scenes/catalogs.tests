// The catalogs that the scenes record, and the questions that they ask of them.
import json
import sql
import server/scenarios { TestClient, anonymous }
import ../main { with_rows }
import ../model
import ./asking { Group, Question }
import ./clients { put }

pub fn record_support(feature: Str, zephyr_version: Str, status: Str) {
  put("/features/{feature}")
  put("/browsers/zephyr/versions/{zephyr_version}")
  put(
    "/features/{feature}/support/zephyr/{zephyr_version}",
    json.object().put("status", status).finish(),
  )
}

pub const fetch_shim: Str = `{"bytes":900,"provides":["fetch"],"needs":["promise"]}`

// Makes every kind of record, all under one name, and asks for a report on them.
pub fn record_one_of_each(writer: TestClient, name: Str) {
  expect writer.put("/features/{name}", `{}`).status() == 200
  expect writer.delete("/features/{name}").status() == 204

  for (path, body) in [
    ("/features/{name}", `{}`),
    ("/browsers/{name}/versions/1", ""),
    ("/features/{name}/support/{name}/1", `{"status":"broken"}`),
    ("/components/{name}", `{"needs":["NAME"]}`),
    ("/fallbacks/{name}", `{"bytes":1,"provides":["NAME"],"needs":[]}`),
  ] {
    expect writer.put(path, body.replace("NAME", name)).status() is 200 | 204
  }

  group = Group { browser: name, version: "1", visitors: 1 }
  expect Question { components: [name], audience: [group] }.ask(writer).status() == 200
}

// A search box needs fetch, which Zephyr has from 5, apart from 6. Promises came in 4.
pub fn record_search_box() {
  record_support("promise", "4", "supported")
  record_support("fetch", "5", "supported")
  record_support("fetch", "6", "broken")
  record_support("fetch", "7", "supported")
  put("/browsers/zephyr/versions/3")
  put("/components/search", `{"needs":["fetch"]}`)
}

// Zephyr 8 isn't recorded.
pub const six_versions = Question {
  components: ["search"],
  audience: [
    Group { version: "3", visitors: 1 },
    Group { version: "4", visitors: 10 },
    Group { browser: "Zephyr", version: "5.0", visitors: 100 },
    Group { version: "6", visitors: 1_000 },
    Group { version: "7", visitors: 10_000 },
    Group { version: "8", visitors: 100_000 },
  ],
}

// Zephyr has promises and dialogs from 2, and fetch from 3.
pub fn record_three_shims() {
  for (feature, version) in [("promise", "2"), ("dialog", "2"), ("fetch", "3")] {
    record_support(feature, version, "supported")
  }

  put("/browsers/zephyr/versions/1")
  put("/components/search", `{"needs":["dialog","fetch"]}`)
  put("/fallbacks/promise-shim", `{"bytes":700,"provides":["promise"],"needs":[]}`)
  put("/fallbacks/fetch-shim", fetch_shim)
  put("/fallbacks/dialog-shim", `{"bytes":1500,"provides":["dialog"],"needs":[]}`)
}

pub const two_versions = Question {
  components: ["search"],
  audience: [Group { version: "1", visitors: 10 }, Group { version: "2", visitors: 100 }],
}

// The same shims, for a search box that also needs grid, which nothing provides. Dialogs are broken
// in Zephyr 5, and nobody has recorded whether Comet has fetch.
pub fn record_shims() {
  for (feature, version) in [("grid", "2"), ("dialog", "2"), ("promise", "3"), ("fetch", "4")] {
    record_support(feature, version, "supported")
  }

  record_support("dialog", "5", "broken")
  put("/browsers/zephyr/versions/1")
  put("/browsers/comet/versions/1")
  for feature in ["grid", "dialog", "promise"] {
    put("/features/{feature}/support/comet/1", `{"status":"supported"}`)
  }

  put("/components/search", `{"needs":["grid","dialog","fetch"]}`)
  put("/fallbacks/promise-shim", `{"bytes":700,"provides":["promise"],"needs":[]}`)
  put("/fallbacks/fetch-shim", fetch_shim)
  put("/fallbacks/dialog-shim", `{"bytes":1500,"provides":["dialog"],"needs":[]}`)
}

pub const search_box = Question {
  components: ["search"],
  audience: [
    Group { version: "1", visitors: 5 },
    Group { version: "2", visitors: 200 },
    Group { version: "3", visitors: 150 },
    Group { version: "4", visitors: 1_000 },
    Group { version: "5", visitors: 300 },
    Group { version: "9", visitors: 7 },
    Group { browser: "comet", version: "1", visitors: 40 },
  ],
}

// Each widget needs three features that came in Zephyr 2, and has six fallbacks of its own. The
// best of those is the one that provides all three.
pub fn with_widgets(count: Int, scene: fn()) {
  inserts: List<Sql> = [
    "insert into browser_version values ('zephyr', '1'), ('zephyr', '2')",
    "insert into component select 'widget' || k from generate_series(1, {count}::int) k",
    """
      insert into feature
      select letter || substr(name, 7), '' from component, unnest(array['a', 'b', 'c']) letter
      """,
    "insert into support select name, 'zephyr', '2', 'supported' from feature",
    "insert into component_need select 'widget' || substr(name, 2), name from feature",
    """
      insert into fallback
      select 'shim-' || letters || substr(name, 7), bytes
      from component, (values
        ('a', 1000), ('b', 1000), ('c', 1000), ('ab', 1400), ('ac', 1200), ('abc', 1900)
      ) shim (letters, bytes)
      """,
    """
      insert into fallback_link
      select fallback.name, 'provides', feature.name from fallback join feature
        on fallback.name ~ ('^shim-[abc]*' || left(feature.name, 1) || '[abc]*'
          || substr(feature.name, 2) || '$')
      """,
  ]

  with_rows(inserts, scene)
}

pub fn numbered(prefix: Str, first: Int, last: Int) -> List<Text> {
  List.filled_by(last - first + 1, at => "{prefix}{first + at}")
}

pub fn make_fallback_need(name: Str, feature: Text) {
  script = json.decode<model.Script>(anonymous().get("/fallbacks/{name}").body)
  put("/fallbacks/{name}", json.encode(model.Script { ..script, needs: [feature] }))
}

pub fn make_every_shim_need_promise() {
  record_support("promise", "1", "supported")
  for letters in ["a", "b", "c", "ab", "ac", "abc"] {
    for name in numbered("shim-{letters}", 1, 30) { make_fallback_need(name, "promise") }
  }

  put("/fallbacks/promise-shim", `{"bytes":700,"provides":["promise"],"needs":[]}`)
}

pub const on_zephyr_1: List<Group> = [Group { version: "1", visitors: 100 }]

pub fn about_widgets(count: Int, take audience: List<Group> = on_zephyr_1) -> Question {
  Question { components: numbered("widget", 1, count), audience }
}
