// These tests run the real server beside an empty database, on a simulated network and clock.
import json
import keys { FakeKeys }
import random
import sql
import tasks
import server/access_test { Customer }
import server/db { Schema }
import server/request_search
import server/scenarios {
  Reply, TestClient, anonymous, as_user, fill_in_path, kill, served_routes, set_peer, start, wait,
}
import server/test_db
import server/two_worlds
import ./asking { Group, Question }
import ./drawn
import ./model

with scenarios

const admin_token: Str = "the admin's token for tests"

// The test database accepts any client, so its password is empty.
with Keys, KeyChecks =
  FakeKeys.with_keys([("DATABASE_URL", "".bytes), ("ADMIN_TOKEN", admin_token.bytes)])

fn with_server(scene: fn()) { test_db.run(main, database.Migrations.steps, scene) }

fn with_token(name: Str, token: Str) -> TestClient {
  as_user(name).with_header("authorization", "Bearer {token}")
}

fn admin() -> TestClient { with_token("admin", admin_token) }

// ## Features

test "a feature is recorded, and then replaced" {
  with_server(() => {
    expect anonymous().put("/features/grid", `{}`).status() == 401
    expect admin().put("/features/Grid", `{}`).status() == 404
    expect admin().put("/features/grid", `{}`).body == `{"name":"grid","description":""}`
    expect admin().put("/features/grid", `{"description":"Layout"}`).status() == 200
    expect anonymous().get("/features/grid").text_at("description") == "Layout"
  })
}

test "features are listed a page at a time, until they're deleted" {
  with_server(() => {
    for name in ["grid", "fetch"] { _ = admin().put("/features/{name}", `{}`) }
    first = anonymous().get("/features?limit=1")
    expect first.text_at("items.0.name") == "fetch"
    expect anonymous().get("/features?after={first.text_at("next")}").text_at("items.0.name")
      == "grid"

    expect admin().delete("/features/grid").status() == 204
    expect admin().delete("/features/grid").status() == 404
    expect anonymous().get("/features/grid").status() == 404
  })
}

test "of two features that are added at once, only one gets the last place" {
  test_db.run(
    main,
    database.Migrations.steps,
    inserts: ["insert into feature select 'f' || n, '' from generate_series(1, 999) n"],
    () => {
      statuses = tasks.map_index(2, at => admin().put("/features/new-{at}", `{}`).status())
      expect statuses.sorted() == [200, 409]
      expect admin().put("/features/f1", `{"description":"Still editable"}`).status() == 200
    },
  )
}

// ## Contributors

fn contributor(name: Str) -> TestClient {
  with_token(name, admin().post("/contributors/{name}/token", "").text_at("token"))
}

test "only maintainers manage contributors" {
  with_server(() => {
    for (client, status) in [(anonymous(), 401), (contributor("maintainer"), 403)] {
      expect client.get("/contributors").status() == status
      expect client.post("/contributors/eve/token", "").status() == status
      expect client.delete("/contributors/maintainer").status() == status
    }

    expect admin().get("/contributors").json_at("items") == `[{"name":"maintainer"}]`
  })
}

test "a token works until it's replaced, or its contributor is removed" {
  with_server(() => {
    first = contributor("ann")
    expect first.put("/features/grid", `{}`).status() == 200

    second = contributor("ann")
    expect first.put("/features/grid", `{}`).status() == 401
    expect second.put("/features/grid", `{}`).status() == 200

    expect admin().delete("/contributors/ann").status() == 204
    expect second.put("/features/grid", `{}`).status() == 401
    expect anonymous().get("/features/grid").status() == 200
  })
}

test "a contributor who is removed while sending a write changes nothing" {
  with_server(() => {
    put("/features/grid", `{"description":"Layout"}`)
    eve = contributor("eve").with_slow_body(2s)
    statuses = tasks.map_index(2, at => {
      if at == 0 {
        return eve.put("/features/grid", `{"description":"Spoiled"}`).status()
      }

      wait(1s)
      admin().delete("/contributors/eve").status()
    })

    expect statuses == [401, 204]
    expect anonymous().get("/features/grid").text_at("description") == "Layout"
  })
}

test "only maintainers can tell who has a token" {
  set_time_limit(5m)
  two_worlds.run(with_server, worlds => {
    bo = contributor("bo")
    record_one_of_each(bo, "bo")
    _ = worlds.secretly(
      owner: admin(),
      outsiders: [bo, anonymous()],
      () => admin().post("/contributors/ann/token", ""),
    )
  })
}

// ## Browsers

test "a browser's versions are listed in numeric order, each under one spelling" {
  with_server(() => {
    for version in ["10.0", "9.10", "10", "9.2"] {
      expect admin().put("/browsers/zephyr/versions/{version}", "").status() == 204
    }

    expect admin().put("/browsers/zephyr/versions/beta", "").status() == 404
    expect anonymous().get("/browsers").json_at("items")
      == `[{"name":"zephyr","versions":["9.2","9.10","10"]}]`

    expect admin().delete("/browsers/zephyr/versions/10.0.0").status() == 204
    expect anonymous().get("/browsers/zephyr").json_at("versions") == `["9.2","9.10"]`
    expect anonymous().get("/browsers/comet").status() == 404
  })
}

// ## Support

fn put(path: Str, body: Str = `{}`) { expect admin().put(path, body).status() is 200 | 204 }

fn record_support(feature: Str, zephyr_version: Str, status: Str) {
  put("/features/{feature}")
  put("/browsers/zephyr/versions/{zephyr_version}")
  put(
    "/features/{feature}/support/zephyr/{zephyr_version}",
    json.object().put("status", status).finish(),
  )
}

test "a version has one record of a feature, which is the latest" {
  with_server(() => {
    record_support("grid", "10", "supported")
    record_support("grid", "9", "supported")
    record_support("grid", "10.0", "broken")
    expect anonymous().get("/features/grid/support").json_at("items")
      == `[{"browser":"zephyr","version":"9","status":"supported"},`
        + `{"browser":"zephyr","version":"10","status":"broken"}]`
  })
}

test "a record needs its feature, its version and a status" {
  with_server(() => {
    record_support("grid", "9", "supported")
    broken = `{"status":"broken"}`
    expect admin().put("/features/gird/support/zephyr/9", broken).text_at("code")
      == "unknown_feature"
    expect admin().put("/features/grid/support/zephyr/8", broken).text_at("code")
      == "unknown_version"
    expect admin().put("/features/grid/support/zephyr/9", `{"status":"meh"}`).status() == 400
    expect anonymous().get("/features/gird/support").status() == 404
  })
}

test "a feature and a version stay for as long as a record refers to them" {
  with_server(() => {
    record_support("grid", "9", "broken")
    paths = ["/features/grid", "/browsers/zephyr/versions/9"]
    for path in paths { expect admin().delete(path).status() == 409 }
    expect admin().delete("/features/grid/support/zephyr/9").status() == 204
    for path in paths { expect admin().delete(path).status() == 204 }
  })
}

test "a version can't be deleted at the moment that a record comes to refer to it" {
  with_server(() => {
    put("/features/grid")
    put("/browsers/zephyr/versions/9")
    (ann, bo) = (contributor("ann"), contributor("bo"))
    statuses = simulate(only: [], () => tasks.map_index(2, at => {
      if at == 0 { return ann.delete("/browsers/zephyr/versions/9").status() }
      bo.put("/features/grid/support/zephyr/9", `{"status":"broken"}`).status()
    }))

    records = anonymous().get("/features/grid/support").int_at("items.size")
    browser_status = anonymous().get("/browsers/zephyr").status()
    expect (statuses, records, browser_status) is ([204, 404], 0, 404) | ([409, 200], 1, 200)
  })
}

// ## Components

test "a component's needs are replaced whole, or not at all" {
  with_server(() => {
    for name in ["grid", "fetch"] { put("/features/{name}") }
    put("/components/table", `{"needs":["grid","fetch","grid"]}`)

    refused = admin().put("/components/table", `{"needs":["grid","fecth"]}`)
    expect refused.status() == 400 and refused.text_at("field") == "needs[1]"
    expect admin().put("/components/table", `{}`).status() == 400
    expect anonymous().get("/components/table").json_at("needs") == `["fetch","grid"]`

    put("/components/table", `{"needs":[]}`)
    expect anonymous().get("/components").json_at("items") == `[{"name":"table","needs":[]}]`
  })
}

test "a feature stays for as long as a component needs it" {
  with_server(() => {
    put("/features/grid")
    put("/components/table", `{"needs":["grid"]}`)
    expect admin().delete("/features/grid").status() == 409
    expect admin().delete("/components/table").status() == 204
    expect admin().delete("/features/grid").status() == 204
  })
}

test "two contributors who write a component at once don't get a mix of their needs" {
  with_server(() => {
    for name in ["grid", "fetch"] { put("/features/{name}") }
    if each(false, true) { put("/components/table", `{"needs":[]}`) }
    writers = [
      (contributor("ann"), `{"needs":["grid"]}`),
      (contributor("bo"), `{"needs":["fetch"]}`),
    ]
    statuses =
      tasks.map_index(2, at => writers[at].0.put("/components/table", writers[at].1).status())
    expect statuses == [200, 200]
    expect anonymous().get("/components/table").int_at("needs.size") == 1
  })
}

// ## Fallbacks

test "a fallback is recorded, replaced and deleted" {
  with_server(() => {
    for name in ["fetch", "promise"] { put("/features/{name}") }
    put("/fallbacks/shim", `{"bytes":1,"provides":["promise"],"needs":[]}`)
    put("/fallbacks/shim", `{"bytes":900,"provides":["fetch"],"needs":["promise"]}`)
    expected = `{"name":"shim","bytes":900,"provides":["fetch"],"needs":["promise"]}`
    expect anonymous().get("/fallbacks/shim").body == expected
    expect anonymous().get("/fallbacks").json_at("items.0") == expected

    for name in ["fetch", "promise"] { expect admin().delete("/features/{name}").status() == 409 }
    expect admin().delete("/fallbacks/shim").status() == 204
    for name in ["fetch", "promise"] { expect admin().delete("/features/{name}").status() == 204 }
  })
}

test "a fallback needs a size, something to provide and a list of recorded needs" {
  with_server(() => {
    put("/features/fetch")
    for body in [
      `{"bytes":-1,"provides":["fetch"],"needs":[]}`,
      `{"bytes":1,"provides":[],"needs":[]}`,
      `{"bytes":1,"provides":["fecth"],"needs":[]}`,
      `{"bytes":1,"provides":["fetch"],"needs":["promise"]}`,
      `{"bytes":1,"provides":["fetch"]}`,
    ] {
      expect admin().put("/fallbacks/shim", body).status() == 400
    }

    expect anonymous().get("/fallbacks/shim").status() == 404
  })
}

test "a feature can't be deleted at the moment that a fallback comes to need it" {
  with_server(() => {
    for name in ["fetch", "promise"] { put("/features/{name}") }
    (ann, bo) = (contributor("ann"), contributor("bo"))
    statuses = tasks.map_index(2, at => {
      if at == 0 { return ann.delete("/features/promise").status() }
      bo.put("/fallbacks/shim", `{"bytes":1,"provides":["fetch"],"needs":["promise"]}`).status()
    })

    expect statuses == [204, 400] or statuses == [409, 200]
  })
}

// ## Reports

// A search box needs fetch, which Zephyr has from 5, apart from 6. Promises came in 4.
fn record_search_box() {
  record_support("promise", "4", "supported")
  record_support("fetch", "5", "supported")
  record_support("fetch", "6", "broken")
  record_support("fetch", "7", "supported")
  put("/browsers/zephyr/versions/3")
  put("/components/search", `{"needs":["fetch"]}`)
}

const fetch_shim: Str = `{"bytes":900,"provides":["fetch"],"needs":["promise"]}`

// Zephyr 8 isn't recorded.
const six_versions = Question {
  components: ["search"],
  audience: [
    Group { version: "3", visitors: 1 },
    Group { version: "4", visitors: 10 },
    Group { browser: "Zephyr", version: "5.0", visitors: 100 },
    Group { version: "6", visitors: 1_000 },
    Group { version: "7", visitors: 10_000 },
    Group { version: "8", visitors: 100_000 },
  ],
}

test "a report follows the records as they change" {
  with_server(() => {
    record_search_box()
    expect six_versions.ask().json_at("visitors")
      == `{"total":111111,"fully_served":10100,"degraded":0,"unsupported":1011,"unknown":100000}`
    expect six_versions.ask().json_at("blockers")
      == `[{"feature":"fetch","visitors":1011,"sole_blocker_for":1011,"needed_by":["search"]}]`

    put("/fallbacks/fetch-shim", fetch_shim)
    expect six_versions.ask().json_at("visitors")
      == `{"total":111111,"fully_served":10100,"degraded":1010,"unsupported":1,"unknown":100000}`

    put("/fallbacks/promise-shim", `{"bytes":500,"provides":["promise"],"needs":[]}`)
    expect six_versions.ask().int_at("visitors.unsupported") == 0
      and six_versions.ask().int_at("shipment.bytes") == 1_400
    expect six_versions.ask().json_at("audience.0.load") == `["promise-shim","fetch-shim"]`

    put("/fallbacks/standalone", `{"bytes":1399,"provides":["fetch"],"needs":[]}`)
    expect six_versions.ask().json_at("shipment")
      == `{"bytes":1399,"is_smallest":true,"fallbacks":[{"name":"standalone","bytes":1399,"visitors":1011}]}`
  })
}

// Returns the reports that were compared.
fn compare_with_model(seed: u32, rounds: Int) -> List<model.Answer> {
  var session = drawn.Session(contributor("ann"), seed), answers = List<model.Answer>()
  for _ in 0..rounds {
    answers += session.ask()
    for _ in 0..3 { session.change() }
  }

  answers
}

test "reports agree with a plain model, on drawn catalogs" (seed: u32) {
  set_time_limit(5m)
  with_server(() => _ = compare_with_model(seed, 10))
}

test "the drawn catalogs give every kind of line" {
  set_time_limit(5m)
  var answers = List<model.Answer>()
  for seed in 0..12 {
    with_server(() => answers += compare_with_model(u32(seed), 15))
  }

  budgeted = answers.filter(answer => answer.budget is not none)
  left_out = budgeted.flat_map(answer => answer.audience.filter(line => line.is_left_out == true))
  expect left_out.count(line => line.outcome == "unsupported") >= 10
  expect left_out.count(line => line.outcome == "unknown") >= 10

  answers.retain(answer => answer.budget is none)
  lines = answers.flat_map(answer => copy answer.audience)
  expect lines.count(line => line.outcome == "fully_served") >= 10
  expect lines.count(line => line.load is some([_, _, ..])) >= 10
  expect lines.count(line => line.blocked_by is some([_, _, ..])) >= 10
  expect lines.count(line => line.in_doubt is not none) >= 10
  expect lines.count(line => not line.is_recorded) >= 10
  expect answers.any(answer => answer.blockers.any(blocker => blocker.needed_by.size > 1))
}

test "odd labels are counted as unknown, and bad questions are refused" {
  with_server(() => {
    record_search_box()
    odd = Question {
      components: ["search", "search"],
      audience: [
        Group { browser: "(not set)", version: "", visitors: 1 },
        Group { browser: "a\0b", version: "5", visitors: 2 },
        Group { version: "99999999999999999999", visitors: 4 },
      ],
    }

    expect totals_in(odd.report()) == "7 0 0 0 7"

    misspelled = Question { components: ["search", "saerch"], audience: [] }
    expect_refused(misspelled.ask(), "components[1]")
    expect_refused(Question { components: [], audience: [] }.ask(), "components")

    for count in ["-1", "1.5", "1000000000001"] {
      audience = `[{"browser":"zephyr","version":"5","visitors":COUNT}]`.replace("COUNT", count)
      expect_refused(six_versions.ask_with("audience", audience), "audience[0].visitors")
    }
  })
}

test "a report sees a fallback as it was before a change or after it" {
  with_server(() => {
    record_search_box()
    put("/fallbacks/shim", fetch_shim)
    before = six_versions.ask().body

    during = tasks.map_index(3, at => {
      if at == 1 {
        put("/fallbacks/shim", `{"bytes":7,"provides":["fetch"],"needs":[]}`)
      }

      six_versions.ask().body
    })

    after = six_versions.ask().body
    expect after != before and during.all(body => body == before or body == after)
  })
}

test "small reports that come at once are all made, up to 120 a minute" {
  with_server(() => {
    record_search_box()
    alone = six_versions.ask().body
    expect tasks.map_index(119, _ => six_versions.ask().body).all(body => body == alone)
    expect six_versions.ask().status() == 429
  })
}

test "the records outlast the server, and no report is made without them" {
  with_server(() => {
    record_search_box()
    before = six_versions.ask().body
    kill()
    start([])
    expect six_versions.ask().body == before

    set_peer("sql", :down)
    expect six_versions.ask().status() == 503
  })
}

test "a write whose reply is lost can be sent again" {
  with_server(() => {
    record_search_box()
    _ = simulate(only: [:lost_reply], () => admin().put("/fallbacks/shim", fetch_shim))
    put("/fallbacks/shim", fetch_shim)
    expect six_versions.ask().int_at("visitors.degraded") == 1_010
  })
}

test "a stranger changes nothing" {
  with_server(() => {
    record_search_box()
    put("/fallbacks/shim", fetch_shim)
    before = six_versions.ask().body
    for stranger in [anonymous(), with_token("eve", "a token that nobody issued")] {
      for method in ["PUT", "DELETE"] {
        for path in [
          "/features/fetch",
          "/features/fetch/support/zephyr/6",
          "/browsers/zephyr/versions/3",
          "/components/search",
          "/fallbacks/shim",
        ] {
          expect stranger.call(method, path, `{}`).status() == 401
        }
      }
    }

    expect six_versions.ask().body == before
  })
}

// ## Families of fallbacks

// Each widget needs three features that came in Zephyr 2, and has six fallbacks of its own. The
// best of those is the one that provides all three.
fn with_widgets(count: Int, scene: fn()) {
  inserts: List<Sql> = [
    "insert into browser_version values ('zephyr', '1'), ('zephyr', '2')",
    "insert into component select 'widget' || k from generate_series(1, {count}::int) k",
    """
      insert into feature
      select letter || substr(name, 7), '' from component, unnest(array['a', 'b', 'c']) letter
      """,
    "insert into support select name, 'zephyr', '2', 'supported' from feature",
    "insert into component_need select 'widget' || substr(name, 2), name from feature",
    """
      insert into fallback
      select 'shim-' || letters || substr(name, 7), bytes
      from component, (values
        ('a', 1000), ('b', 1000), ('c', 1000), ('ab', 1400), ('ac', 1200), ('abc', 1900)
      ) shim (letters, bytes)
      """,
    """
      insert into fallback_link
      select fallback.name, 'provides', feature.name from fallback join feature
        on fallback.name ~ ('^shim-[abc]*' || left(feature.name, 1) || '[abc]*'
          || substr(feature.name, 2) || '$')
      """,
  ]

  test_db.run(main, database.Migrations.steps, inserts: inserts, scene)
}

fn numbered(prefix: Str, first: Int, last: Int) -> List<Text> {
  List.filled_by(last - first + 1, at => "{prefix}{first + at}")
}

fn make_fallback_need(name: Str, feature: Text) {
  script = json.decode<model.Script>(anonymous().get("/fallbacks/{name}").body)
  put("/fallbacks/{name}", json.encode(model.Script { ..script, needs: [feature] }))
}

const on_zephyr_1: List<Group> = [Group { version: "1", visitors: 100 }]

fn about_widgets(count: Int, take audience: List<Group> = on_zephyr_1) -> Question {
  Question { components: numbered("widget", 1, count), audience }
}

fn shipped_in(answer: model.Answer) -> List<Text> {
  answer.shipment.fallbacks.map(fallback => copy fallback.name)
}

fn expect_smallest(answer: model.Answer, bytes: Int, names: [Text]) {
  expect (answer.shipment.bytes, answer.shipment.is_smallest) == (bytes, true)
  expect shipped_in(answer) == names.sorted()
}

test "unrelated widgets ship together just what they ship apart" {
  (count, bytes) = each((1, 1_900), (30, 57_000), (80, 152_000))
  with_widgets(count, () => {
    answer = about_widgets(count).report()
    expect_smallest(answer, bytes, numbered("shim-abc", 1, count))
    expect answer.visitors["degraded"] == 100
  })
}

fn make_every_shim_need_promise() {
  record_support("promise", "1", "supported")
  for letters in ["a", "b", "c", "ab", "ac", "abc"] {
    for name in numbered("shim-{letters}", 1, 30) { make_fallback_need(name, "promise") }
  }

  put("/fallbacks/promise-shim", `{"bytes":700,"provides":["promise"],"needs":[]}`)
}

test "a need that the whole audience has natively doesn't tie widgets together" {
  with_widgets(30, () => {
    make_every_shim_need_promise()
    expect_smallest(about_widgets(30).report(), 57_000, numbered("shim-abc", 1, 30))
  })
}

test "a component that degrades another version doesn't add to the widgets' share" {
  with_widgets(30, () => {
    make_every_shim_need_promise()

    // Zephyr 3 has all that the widgets need, so it doesn't matter to them that promises are
    // broken.
    record_support("promise", "3", "broken")
    record_support("grid", "1", "supported")
    record_support("grid", "3", "broken")
    put("/components/table", `{"needs":["grid"]}`)
    put("/fallbacks/grid-shim", `{"bytes":500,"provides":["grid"],"needs":[]}`)

    var question = about_widgets(30, on_zephyr_1 + [Group { version: "3", visitors: 40 }])
    shims = numbered("shim-abc", 1, 30)
    expect_smallest(question.report(), 57_000, shims)

    question.components.push("table")
    expect_smallest(question.report(), 57_500, shims + ["grid-shim"])
  })
}

test "a version loads only the widgets' fallbacks that it needs" {
  with_widgets(30, () => {
    record_support("b1", "3", "broken")
    question = about_widgets(30, [
      Group { version: "1", visitors: 100 },
      Group { version: "2", visitors: 500 },
      Group { version: "3", visitors: 40 },
      Group { version: "9", visitors: 7 },
    ])

    answer = question.report()
    expect json.encode(answer.visitors)
      == `{"total":647,"fully_served":500,"degraded":140,"unsupported":0,"unknown":7}`
    expect_smallest(answer, 57_000, numbered("shim-abc", 1, 30))
    expect answer.audience[2].load is some(["shim-abc1"])
    expect answer.shipment.fallbacks[0]
      == model.Shipped { name: "shim-abc1", bytes: 1_900, visitors: 140 }
  })
}

test "a helper is too dear for one widget, and worth it for two" {
  with_widgets(30, () => {
    record_support("helper", "2", "supported")
    put("/fallbacks/helper-shim", `{"bytes":400,"provides":["helper"],"needs":[]}`)
    make_fallback_need("shim-abc1", "helper")
    expect_smallest(
      about_widgets(30).report(),
      57_300,
      numbered("shim-abc", 2, 30) + ["shim-ac1", "shim-b1"],
    )

    make_fallback_need("shim-abc2", "helper")
    expect_smallest(about_widgets(2).report(), 4_200, ["helper-shim", "shim-abc1", "shim-abc2"])
  })
}

test "a family that's too large to search doesn't add to the widgets' share" {
  with_widgets(30, () => {
    others = numbered("other", 1, 100)
    for feature in others { record_support(feature, "2", "supported") }
    put("/components/tangle", json.object().put("needs", others).finish())

    var rng = random.new(1)
    for at in 0..200 {
      provides = List.filled_by(4, _ => copy others[rng.below(100)]) + [copy others[at % 100]]
      script = model.Script { bytes: 900 + rng.below(201), provides, needs: [] }
      put("/fallbacks/bundle{at}", json.encode(script))
    }

    var question = about_widgets(30)
    question.components.push("tangle")
    answer = question.report()
    expect shipped_in(answer).filter(name => name.starts_with("shim-"))
      == numbered("shim-abc", 1, 30).sorted()

    question.components.reverse()
    expect question.report() == answer
  })
}

// ## Budgets

fn record_shims() {
  for (feature, version) in [("grid", "2"), ("dialog", "2"), ("promise", "3"), ("fetch", "4")] {
    record_support(feature, version, "supported")
  }

  record_support("dialog", "5", "broken")
  put("/browsers/zephyr/versions/1")
  put("/browsers/comet/versions/1")
  for feature in ["grid", "dialog", "promise"] {
    put("/features/{feature}/support/comet/1", `{"status":"supported"}`)
  }

  put("/components/search", `{"needs":["grid","dialog","fetch"]}`)
  put("/fallbacks/promise-shim", `{"bytes":700,"provides":["promise"],"needs":[]}`)
  put("/fallbacks/fetch-shim", fetch_shim)
  put("/fallbacks/dialog-shim", `{"bytes":1500,"provides":["dialog"],"needs":[]}`)
}

const search_box = Question {
  components: ["search"],
  audience: [
    Group { version: "1", visitors: 5 },
    Group { version: "2", visitors: 200 },
    Group { version: "3", visitors: 150 },
    Group { version: "4", visitors: 1_000 },
    Group { version: "5", visitors: 300 },
    Group { version: "9", visitors: 7 },
    Group { browser: "comet", version: "1", visitors: 40 },
  ],
}

// Returns the report, once it has checked what's the same under any budget that's too small for the
// search box.
fn expect_left_out(visitors: Int, question: Question) -> model.Answer {
  answer = question.report()
  usual = Question { ..question, max_bytes: none }.report()
  for at in [0, 3, 5] { expect answer.audience[at] == usual.audience[at] }
  expect answer.audience[0].blocked_by is some(["grid"])

  max_bytes = question.max_bytes else panic("the question has a budget")
  expect answer.budget == model.Budget {
    max_bytes,
    bytes_for_all: usual.shipment.bytes,
    left_out: visitors,
    serves_most: true,
  }

  answer
}

fn left_out_in(answer: model.Answer) -> List<Text> {
  answer.audience.filter(line => line.is_left_out is not none).map(line => {
    expect line.is_left_out == true and line.load is none
    "{line.browser} {line.version}: {line.outcome} {(line.blocked_by else line.in_doubt else []).join(" ")}"
  })
}

fn totals_in(answer: model.Answer) -> Text { answer.visitors.values().map(n => "{n}").join(" ") }

fn blockers_in(answer: model.Answer) -> Text {
  answer.blockers.map(blocker => "{blocker.feature} {blocker.visitors}").join(", ")
}

test "a budget that everything fits in only adds its summary to the reply" {
  with_server(() => {
    record_shims()
    usual = search_box.ask()
    expect usual.int_at("shipment.bytes") == 3_100
      and not usual.contains("budget")
      and not usual.contains("left_out")
    expect usual.json_at("visitors")
      == `{"total":1702,"fully_served":1000,"degraded":690,"unsupported":5,"unknown":7}`
    for max_bytes in [3_100, 1_000_000_000_000] {
      expect search_box.within(max_bytes).ask().body
        == usual.body.trim_suffix("}")
          + `,"budget":{"max_bytes":`
          + "{max_bytes}"
          + `,"bytes_for_all":3100,"left_out":0,"serves_most":true}}`
    }

    expect search_box.ask_with("max_bytes", "null").body == usual.body
  })
}

test "a budget has to be a whole number from 0 to a trillion" {
  with_server(() => {
    record_shims()
    for max_bytes in ["-1", "1.5", `"3100"`, "1000000000001", "1e30"] {
      expect_refused(search_box.ask_with("max_bytes", max_bytes), "max_bytes")
    }
  })
}

test "a group is left out if a shipped fallback can't run there" {
  with_server(() => {
    record_shims()
    answer = expect_left_out(200, search_box.within(3_099))
    expect_smallest(answer, 2_400, ["dialog-shim", "fetch-shim"])
    expect left_out_in(answer) == ["zephyr 2: unsupported fetch"]
    expect totals_in(answer) == "1702 1000 490 205 7"
    expect answer.shipment.fallbacks[1].visitors == 190
    expect blockers_in(answer) == "fetch 200, grid 5"
  })
}

test "several smaller groups may be served in place of the largest" {
  with_server(() => {
    record_shims()
    answer = expect_left_out(300, search_box.within(1_600))
    expect_smallest(answer, 1_600, ["fetch-shim", "promise-shim"])
    expect left_out_in(answer) == ["zephyr 5: unsupported dialog"]
    expect totals_in(answer) == "1702 1000 390 305 7"

    // The same goes when the report without a budget ships neither of those.
    put("/fallbacks/all-in-one", `{"bytes":2000,"provides":["fetch","dialog"],"needs":[]}`)
    bundled = expect_left_out(300, search_box.within(1_999))
    expect bundled.budget?.bytes_for_all == 2_000
    expect (bundled.shipment, bundled.audience) == (answer.shipment, answer.audience)
  })
}

test "a group that's left out is unknown if the records don't tell" {
  with_server(() => {
    record_shims()
    answer = expect_left_out(390, search_box.within(1_599))
    expect_smallest(answer, 1_500, ["dialog-shim"])
    expect left_out_in(answer)
      == ["zephyr 2: unsupported fetch", "zephyr 3: unsupported fetch", "comet 1: unknown fetch"]
    expect totals_in(answer) == "1702 1000 300 355 47"
    expect blockers_in(answer) == "fetch 350, grid 5"
  })
}

test "of two shipments that serve equally many, the smaller is chosen" {
  with_server(() => {
    record_shims()
    var question = search_box.within(1_599)
    question.audience[4].visitors = 190
    answer = expect_left_out(390, question)
    expect_smallest(answer, 900, ["fetch-shim"])
  })
}

test "a fallback that fits isn't shipped if it would serve nobody" {
  with_server(() => {
    record_shims()
    answer = expect_left_out(690, search_box.within(899))
    expect_smallest(answer, 0, [])
    expect totals_in(answer) == "1702 1000 0 655 47"
    expect model.Answer { ..expect_left_out(690, search_box.within(0)), budget: answer.budget }
      == answer
  })
}

test "each widget gives its fewest bytes for the visitors who are served" {
  with_widgets(30, () => {
    for feature in numbered("b", 1, 20) { record_support(feature, "3", "broken") }
    audience = on_zephyr_1 + [Group { version: "3", visitors: 40 }]
    var question = about_widgets(30, audience).within(56_999)
    answer = question.report()
    expect_smallest(answer, 20_000, numbered("shim-b", 1, 20))
    expect answer.budget?.left_out == 100

    question.components.reverse()
    expect question.report() == answer
  })
}

// Five browsers gain 48 features in roughly the same order. Each has a shim, and each eight a
// bundle.
const library: List<Sql> = [
  "insert into browser_version select 'b' || j, v::text from generate_series(1, 5) j, generate_series(1, 40) v",
  "insert into feature select 'f' || i, '' from generate_series(1, 48) i",
  "insert into component values ('library')",
  "insert into component_need select 'library', name from feature",
  """
    insert into support
    select 'f' || i, 'b' || j, (1 + i / 2 + i * (j + 1) % 11)::text, 'supported'
    from generate_series(1, 48) i, generate_series(1, 5) j
    """,
  """
    insert into fallback
    select 'shim' || i, 500 + 379 * i * i % 9000 from generate_series(1, 48) i
    union select 'bundle' || k, 25000 from generate_series(1, 6) k
    """,
  """
    insert into fallback_link
    select 'shim' || i, 'provides', 'f' || i from generate_series(1, 48) i
    union select 'shim' || i, 'needs', 'f' || i / 3 from generate_series(3, 48, 3) i
    union select 'bundle' || (i + 7) / 8, 'provides', 'f' || i from generate_series(1, 48) i
    """,
]

test "an ordinary library gets the best shipment for its budget" {
  test_db.run(main, database.Migrations.steps, inserts: library, () => {
    audience = List.filled_by(200, at => {
      version = at % 40 + 1
      Group { browser: "b{at / 40 + 1}", version: "{version}", visitors: 1 << (version / 2) }
    })

    question = Question { components: ["library"], audience }
    usual = question.report()
    expect shipped_in(usual) == numbered("bundle", 1, 6) and usual.visitors["degraded"] == 917_489
    for (max_bytes, bytes, left_out) in [(40_000, 36_468, 122_865), (60_000, 59_988, 49_137)] {
      answer = question.within(max_bytes).report()
      expect (answer.shipment.bytes, answer.shipment.is_smallest) == (bytes, true)
      expect answer.budget
        == model.Budget { max_bytes, bytes_for_all: 150_000, left_out, serves_most: true }
    }
  })
}

// ## Fallbacks that a site already loads

fn loads_in(answer: model.Answer) -> Text {
  answer.audience
    .filter_map(line => line.load.map(load => "{line.browser} {line.version} [{load.join(" ")}]"))
    .join(", ")
}

const usual_totals: Str = "1702 1000 690 5 7"

test "a version that relies on what the site already loads is degraded, with nothing to load" {
  with_server(() => {
    record_shims()
    answer = search_box.having(["dialog-shim"]).report()
    expect_smallest(answer, 1_600, ["fetch-shim", "promise-shim"])
    expect totals_in(answer) == usual_totals
    expect answer.audience[4].outcome == "degraded"
    expect search_box.having(["dialog-shim"]).ask().json_at("audience.4.load") == "[]"
  })
}

test "what the site already loads meets a shipped fallback's need" {
  with_server(() => {
    record_shims()
    answer = search_box.having(["promise-shim"]).report()
    expect_smallest(answer, 2_400, ["dialog-shim", "fetch-shim"])
    expect totals_in(answer) == usual_totals
    expect answer.audience[1].load is some(["fetch-shim"])
    expect answer.shipment.fallbacks[1].visitors == 390
  })
}

test "a site that already loads every fallback ships nothing, and needs no budget" {
  with_server(() => {
    record_shims()
    question = search_box.having(["fetch-shim", "promise-shim", "dialog-shim", "fetch-shim"])
    answer = question.report()
    expect_smallest(answer, 0, [])
    expect totals_in(answer) == usual_totals
    expect loads_in(answer) == "zephyr 2 [], zephyr 3 [], zephyr 5 [], comet 1 []"

    budget = model.Budget { max_bytes: 0, bytes_for_all: 0, left_out: 0, serves_most: true }
    expect question.within(0).report() == model.Answer { ..answer, budget }
  })
}

test "what the site already loads uses none of a budget" {
  with_server(() => {
    record_shims()
    answer = search_box.having(["promise-shim"]).within(900).report()
    expect_smallest(answer, 900, ["fetch-shim"])
    expect answer.budget
      == model.Budget { max_bytes: 900, bytes_for_all: 2_400, left_out: 300, serves_most: true }
    expect left_out_in(answer) == ["zephyr 5: unsupported dialog"]
    expect totals_in(answer) == "1702 1000 390 305 7"
  })
}

test "what the site already loads serves its versions under a budget of nothing" {
  with_server(() => {
    record_shims()
    answer = search_box.having(["dialog-shim"]).within(0).report()
    expect_smallest(answer, 0, [])
    expect answer.budget
      == model.Budget { max_bytes: 0, bytes_for_all: 1_600, left_out: 390, serves_most: true }
    expect loads_in(answer) == "zephyr 5 []"
    expect left_out_in(answer)
      == ["zephyr 2: unsupported fetch", "zephyr 3: unsupported fetch", "comet 1: unknown fetch"]
    expect totals_in(answer) == "1702 1000 300 355 47"
  })
}

test "a bundle isn't shipped if it's cheaper to add to what the site already loads" {
  with_server(() => {
    record_shims()
    put("/fallbacks/all-in-one", `{"bytes":2000,"provides":["fetch","dialog"],"needs":[]}`)
    for list in ["null", `["promise-shim"]`] {
      bundled = asking.report_in(search_box.ask_with("already_loaded", list))
      expect_smallest(bundled, 2_000, ["all-in-one"])
      expect totals_in(bundled) == usual_totals
    }

    answer = search_box.having(["dialog-shim"]).report()
    expect_smallest(answer, 1_600, ["fetch-shim", "promise-shim"])
    expect totals_in(answer) == usual_totals
  })
}

test "a list of nothing that bears on the question changes nothing" {
  with_server(() => {
    record_shims()
    put("/features/canvas")
    put("/fallbacks/canvas-shim", `{"bytes":400,"provides":["canvas"],"needs":[]}`)
    longest = json.encode(List<Text>.filled(500, "canvas-shim"))
    for list in [`["canvas-shim"]`, "[]", "null", longest] {
      for question in [search_box, search_box.within(1_600)] {
        expect question.ask_with("already_loaded", list).body == question.ask().body
      }
    }
  })
}

test "what's already loaded has to be a list of up to 500 recorded names" {
  with_server(() => {
    record_shims()
    too_long = json.encode(List<Text>.filled(501, "dialog-shim"))
    for (list, field) in [
      (`["dialog-shim","no-such"]`, "already_loaded[1]"),
      (`["dialog-shim","dialog-shim","Not a name"]`, "already_loaded[2]"),
      (`"dialog-shim"`, "already_loaded"),
      (too_long[..], "already_loaded"),
    ] {
      expect_refused(search_box.ask_with("already_loaded", list), field)
    }
  })
}

test "reports for sites that already load some fallbacks agree with the plain model" {
  set_time_limit(5m)
  var lines = List<model.Line>()
  for seed in 0..9 {
    with_server(() => {
      var session = drawn.Session(contributor("ann"), u32(seed))
      for _ in 0..12 {
        answers = session.ask(already_loaded: session.some_fallbacks())
        lines += answers.flat_map(answer => copy answer.audience)
        session.change()
      }
    })
  }

  expect lines.count(line => line.load is some([])) >= 10
  expect lines.count(line => line.load is some([_, ..])) >= 10
  expect lines.count(line => line.is_left_out == true) >= 10
}

test "a need that the site's own fallback meets doesn't tie widgets together" {
  with_widgets(30, () => {
    make_every_shim_need_promise()
    record_support("promise", "1", "missing")
    answer = about_widgets(30).having(["promise-shim"]).report()
    expect_smallest(answer, 57_000, numbered("shim-abc", 1, 30))
  })
}

test "a fallback that the site already loads only counts where its own needs are met" {
  with_server(() => {
    record_shims()
    answer = search_box.having(["fetch-shim"]).report()
    expect_smallest(answer, 2_200, ["dialog-shim", "promise-shim"])
    expect totals_in(answer) == usual_totals
    expect loads_in(answer)
      == "zephyr 2 [promise-shim], zephyr 3 [], zephyr 5 [dialog-shim], comet 1 []"
    expect left_out_in(search_box.having(["fetch-shim"]).within(1_500).report())
      == ["zephyr 2: unsupported fetch"]

    expect admin().delete("/fallbacks/promise-shim").status() == 204
    expect search_box.having(["fetch-shim"]).report().audience[1].blocked_by is some(["fetch"])
  })
}

test "a line says when one of the site's own has to run after a shipped fallback" {
  with_server(() => {
    record_shims()
    question = search_box.having(["fetch-shim"])
    reply = if each(false, true) { question.within(700).ask() } else { question.ask() }
    expect reply.json_at("audience.1.load") == `["promise-shim"]`
    expect reply.body.count("run_order") == 1
    expect reply.json_at("audience.1.run_order") == `["promise-shim","fetch-shim"]`
  })
}

fn run_orders_in(answer: model.Answer) -> Text {
  answer.audience
    .filter_map(line => line.run_order.map(order => "{line.version} [{order.join(" ")}]"))
    .join(", ")
}

test "no line has a run_order if the site's own can all run first, or it's left out" {
  with_server(() => {
    record_shims()
    for list in ["null", `["promise-shim"]`, `["fetch-shim","promise-shim"]`] {
      expect not search_box.ask_with("already_loaded", list).body.contains("run_order")
    }

    answer = search_box.having(["fetch-shim"]).within(0).report()
    expect answer.audience[1].is_left_out == true and run_orders_in(answer) == ""
  })
}

test "a run_order has the whole load, and each of the site's own that adds to it" {
  with_server(() => {
    record_shims()
    record_support("stream", "4", "supported")
    put("/components/feed", `{"needs":["stream"]}`)
    put("/fallbacks/stream-shim", `{"bytes":400,"provides":["stream"],"needs":["fetch"]}`)

    audience = ["2", "3"].map(version => Group { version, visitors: 10 })
    feed = Question { components: ["feed"], audience }
    whole = "2 [promise-shim fetch-shim stream-shim]"
    for (list, loads, run_orders) in [
      ("fetch-shim", "zephyr 2 [promise-shim stream-shim], zephyr 3 [stream-shim]", "{whole}"),
      ("stream-shim dialog-shim fetch-shim", "zephyr 2 [promise-shim], zephyr 3 []", "{whole}"),
      (
        "promise-shim stream-shim",
        "zephyr 2 [fetch-shim], zephyr 3 [fetch-shim]",
        "{whole}, 3 [fetch-shim stream-shim]",
      ),
    ] {
      answer = feed.having(list.words().map(name => copy name)).report()
      expect loads_in(answer) == loads and run_orders_in(answer) == run_orders
    }
  })
}

// ## Edges and limits

// Zephyr has promises and dialogs from 2, and fetch from 3.
fn record_three_shims() {
  for (feature, version) in [("promise", "2"), ("dialog", "2"), ("fetch", "3")] {
    record_support(feature, version, "supported")
  }

  put("/browsers/zephyr/versions/1")
  put("/components/search", `{"needs":["dialog","fetch"]}`)
  put("/fallbacks/promise-shim", `{"bytes":700,"provides":["promise"],"needs":[]}`)
  put("/fallbacks/fetch-shim", fetch_shim)
  put("/fallbacks/dialog-shim", `{"bytes":1500,"provides":["dialog"],"needs":[]}`)
}

const two_versions = Question {
  components: ["search"],
  audience: [Group { version: "1", visitors: 10 }, Group { version: "2", visitors: 100 }],
}

fn expect_refused(reply: Reply, field: Str) {
  expect reply.status() == 400 and reply.text_at("field") == field
}

test "a budget of nothing still ships a fallback of no size" {
  with_server(() => {
    record_three_shims()
    put("/fallbacks/fetch-shim", `{"bytes":0,"provides":["fetch"],"needs":["promise"]}`)
    answer = two_versions.within(0).report()
    expect_smallest(answer, 0, ["fetch-shim"])
    expect answer.audience[1].outcome == "degraded" and loads_in(answer) == "zephyr 2 [fetch-shim]"
    expect left_out_in(answer) == ["zephyr 1: unsupported dialog fetch"]
    expect answer.audience[0].blocked_by is some(["dialog", "fetch"])
    expect answer.budget
      == model.Budget { max_bytes: 0, bytes_for_all: 2_200, left_out: 10, serves_most: true }
  })
}

test "a run_order lists an already loaded fallback that the version could do without" {
  with_server(() => {
    record_three_shims()
    put("/fallbacks/late-fetch", `{"bytes":400,"provides":["fetch"],"needs":["dialog"]}`)
    answer = two_versions.having(["promise-shim", "late-fetch"]).report()
    expect_smallest(answer, 1_500, ["dialog-shim"])
    expect loads_in(answer) == "zephyr 1 [dialog-shim], zephyr 2 []"
    expect run_orders_in(answer) == "1 [promise-shim dialog-shim late-fetch]"
  })
}

test "a group's browser and version may each have 100 characters" {
  with_server(() => {
    record_three_shims()
    (longest, too_long) = ("é".repeat(100), "é".repeat(101))
    group = Group { version: "1", visitors: 10 }
    for (field, allowed, refused) in [
      ("browser", Group { ..group, browser: longest }, Group { ..group, browser: too_long }),
      ("version", Group { ..group, version: longest }, Group { ..group, version: too_long }),
    ] {
      expect totals_in(Question { ..two_versions, audience: [allowed] }.report()) == "10 0 0 0 10"
      expect_refused(Question { ..two_versions, audience: [refused] }.ask(), "audience[0].{field}")
    }
  })
}

test "a question may list 500 components, counting repeats" {
  with_server(() => {
    record_three_shims()
    answer = Question { ..two_versions, components: List.filled(500, "search") }.report()
    expect totals_in(answer) == "110 0 110 0 0" and answer.shipment.bytes == 3_100

    too_many = Question { ..two_versions, components: List.filled(501, "search") }
    expect_refused(too_many.ask(), "components")
  })
}

test "a description may have 1,000 characters, and is emptied if it's left out" {
  with_server(() => {
    record_three_shims()
    longest = "é".repeat(1_000)
    put("/features/fetch", json.object().put("description", longest).finish())

    too_long = json.object().put("description", longest + "é").finish()
    expect_refused(admin().put("/features/fetch", too_long), "description")
    expect anonymous().get("/features/fetch").text_at("description") == longest

    put("/features/fetch", `{}`)
    expect anonymous().get("/features/fetch").text_at("description") == ""
  })
}

test "a component or a fallback that's over a limit stays as it was" {
  with_server(() => {
    record_three_shims()
    more = numbered("more", 1, 201)
    for feature in more { put("/features/{feature}") }

    too_needy = json.object().put("needs", more).finish()
    expect_refused(admin().put("/components/search", too_needy), "needs")
    expect anonymous().get("/components/search").json_at("needs") == `["dialog","fetch"]`

    script = json.decode<model.Script>(fetch_shim)
    for (field, refused) in [
      ("provides", model.Script { ..script, provides: more[..51] }),
      ("needs", model.Script { ..script, needs: more[..21] }),
      ("bytes", model.Script { ..script, bytes: 1_000_000_001 }),
    ] {
      expect_refused(admin().put("/fallbacks/fetch-shim", json.encode(refused)), field)
      expect json.decode<model.Script>(anonymous().get("/fallbacks/fetch-shim").body) == script
    }
  })
}

data Named { name: Text }
data Listing is json.Json { items: List<Named>, next: Text? = none }

fn listing(path: Str) -> Listing { json.decode<Listing>(anonymous().get(path).body) }

fn Listing.names(self) -> Text { @items.map(item => copy item.name).join(" ") }

test "a list's last page has no next, and a page's limit is from 1 to 100" {
  with_server(() => {
    record_three_shims()
    first = listing("/fallbacks?limit=2")
    expect first.names() == "dialog-shim fetch-shim"

    last = listing("/fallbacks?limit=2&after={first.next else panic("there's another page")}")
    expect last.names() == "promise-shim" and last.next is none

    for limit in [0, 101] {
      expect_refused(anonymous().get("/features?limit={limit}"), "limit")
    }
  })
}

test "a browser is gone once its last version is" {
  with_server(() => {
    record_three_shims()
    put("/browsers/comet/versions/1")
    expect listing("/browsers?limit=1").names() == "comet"

    expect admin().delete("/browsers/comet/versions/1").status() == 204
    expect anonymous().get("/browsers/comet").status() == 404
    expect listing("/browsers").names() == "zephyr"
  })
}

// ## Every route
// These tests find the routes by themselves, so they cover one that's added later.

const all_tokens: Sql = "select name, token_hash::text from contributor"

fn record_one_of_each(writer: TestClient, name: Str) {
  expect writer.put("/features/{name}", `{}`).status() == 200
  expect writer.delete("/features/{name}").status() == 204

  for (path, body) in [
    ("/features/{name}", `{}`),
    ("/browsers/{name}/versions/1", ""),
    ("/features/{name}/support/{name}/1", `{"status":"broken"}`),
    ("/components/{name}", `{"needs":["NAME"]}`),
    ("/fallbacks/{name}", `{"bytes":1,"provides":["NAME"],"needs":[]}`),
  ] {
    expect writer.put(path, body.replace("NAME", name)).status() is 200 | 204
  }

  group = Group { browser: name, version: "1", visitors: 1 }
  expect Question { components: [name], audience: [group] }.ask(writer).status() == 200
}

// All of the records are shared, so a "customer" is just a contributor, beside two who lost their
// tokens.
fn set_up_contributors(name: Str) -> Customer {
  replaced = contributor(name)
  current = contributor(name)
  removed = contributor("{name}-removed")
  expect admin().delete("/contributors/{name}-removed").status() == 204

  record_one_of_each(current, name)

  writes = "POST PUT PATCH DELETE /* except /reports"
  Customer {
    // The test expects each of its `people` to be able to read more than a guest, and a contributor
    // can't.
    people: [admin()],
    refused: [
      (anonymous(), writes),
      (with_token("eve", "a token that nobody issued"), writes),
      (replaced, writes),
      (removed, writes),
      (current, "/contributors/*"),
    ],
    never_changes: [([current], all_tokens)],
  }
}

test "no route lets a stranger or a former contributor write, or a contributor manage tokens" {
  set_time_limit(5m)
  var shared_routes: List<access_test.Exception> = [:shared("/*")]

  // Anyone may read the records.
  for routes in ["/features/*", "/browsers/*", "/components/*", "/fallbacks/*", "POST /reports"] {
    shared_routes.push(:shared_reply(routes))
  }

  access_test.run(with_server, set_up_contributors, shared_routes, read_rows: test_db.rows)
}

// The test above notes that it can't have a contributor make the writes that refer to other
// records.
test "a contributor's writes leave the tokens alone" {
  with_server(() => {
    ann = contributor("ann")
    before = test_db.rows(all_tokens)
    record_one_of_each(ann, "grid")
    expect ann.delete("/features/grid/support/grid/1").status() == 204
    expect test_db.rows(all_tokens) == before
  })
}

fn end_token(name: Str, by_removal: Bool) {
  if by_removal {
    expect admin().delete("/contributors/{name}").status() == 204
  } else {
    _ = contributor(name)
  }
}

test "every write is refused if its token ends while it's being sent" {
  with_server(() => {
    by_removal = each(true, false)
    writes = served_routes().filter(
      ((method, route)) => method != "GET"
        and route != "/reports"
        and not route.starts_with("/contributors")
    )

    var let_in = List<Text>()
    for (method, route) in writes {
      eve = contributor("eve").with_slow_body(2s)
      statuses = tasks.map_index(2, at => {
        if at == 0 {
          return eve.call(method, fill_in_path(route, ["1"])[0], `{}`).status()
        }

        wait(1s)
        end_token("eve", by_removal)
        0
      })

      if statuses[0] != 401 { let_in.push("{method} {route}") }
    }

    expect writes.size >= 10 and let_in == []
  })
}

test "nothing is saved with a token once a maintainer has been told that it has ended" {
  set_time_limit(5m)
  with_server(() => {
    by_removal = each(true, false)
    eve = contributor("eve")
    seen = simulate(only: [], () => tasks.map_index(3, at => {
      if at > 0 { return "{eve.put("/features/by-eve-{at}", `{}`).status()}" }
      end_token("eve", by_removal)
      copy anonymous().get("/features").body
    }))

    expect anonymous().get("/features").body == seen[0]
    for at in 1..3 {
      expect seen[at] == if seen[0].contains("by-eve-{at}") { "200" } else { "401" }
    }
  })
}

test "no series of requests gets a 500" {
  set_time_limit(5m)
  request_search.run(with_server, each(0, 1), set_up_contributors)
}
