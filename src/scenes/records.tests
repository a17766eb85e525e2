// Contributors keep the records, and anyone reads them.
import json
import tasks
import server/scenarios { anonymous }
import ../main { with_rows, with_server }
import ../model
import ./catalogs { fetch_shim, numbered, record_support, record_three_shims }
import ./clients { admin, contributor, expect_refused, put }

with main

// ## Features

test "a feature is recorded, and then replaced" {
  with_server(() => {
    expect anonymous().put("/features/grid", `{}`).status() == 401
    expect admin().put("/features/Grid", `{}`).status() == 404
    expect admin().put("/features/grid", `{}`).body == `{"name":"grid","description":""}`
    expect admin().put("/features/grid", `{"description":"Layout"}`).status() == 200
    expect anonymous().get("/features/grid").text_at("description") == "Layout"
  })
}

test "features are listed a page at a time, until they're deleted" {
  with_server(() => {
    for name in ["grid", "fetch"] { _ = admin().put("/features/{name}", `{}`) }
    first = anonymous().get("/features?limit=1")
    expect first.text_at("items.0.name") == "fetch"
    expect anonymous().get("/features?after={first.text_at("next")}").text_at("items.0.name")
      == "grid"

    expect admin().delete("/features/grid").status() == 204
    expect admin().delete("/features/grid").status() == 404
    expect anonymous().get("/features/grid").status() == 404
  })
}

test "of two features that are added at once, only one gets the last place" {
  with_rows(["insert into feature select 'f' || n, '' from generate_series(1, 999) n"], () => {
    statuses = tasks.map_index(2, at => admin().put("/features/new-{at}", `{}`).status())
    expect statuses.sorted() == [200, 409]
    expect admin().put("/features/f1", `{"description":"Still editable"}`).status() == 200
  })
}

// ## Browsers

test "a browser's versions are listed in numeric order, each under one spelling" {
  with_server(() => {
    for version in ["10.0", "9.10", "10", "9.2"] {
      expect admin().put("/browsers/zephyr/versions/{version}", "").status() == 204
    }

    expect admin().put("/browsers/zephyr/versions/beta", "").status() == 404
    expect anonymous().get("/browsers").json_at("items")
      == `[{"name":"zephyr","versions":["9.2","9.10","10"]}]`

    expect admin().delete("/browsers/zephyr/versions/10.0.0").status() == 204
    expect anonymous().get("/browsers/zephyr").json_at("versions") == `["9.2","9.10"]`
    expect anonymous().get("/browsers/comet").status() == 404
  })
}

// ## Support

test "a version has one record of a feature, which is the latest" {
  with_server(() => {
    record_support("grid", "10", "supported")
    record_support("grid", "9", "supported")
    record_support("grid", "10.0", "broken")
    expect anonymous().get("/features/grid/support").json_at("items")
      == `[{"browser":"zephyr","version":"9","status":"supported"},`
        + `{"browser":"zephyr","version":"10","status":"broken"}]`
  })
}

test "a record needs its feature, its version and a status" {
  with_server(() => {
    record_support("grid", "9", "supported")
    broken = `{"status":"broken"}`
    expect admin().put("/features/gird/support/zephyr/9", broken).text_at("code")
      == "unknown_feature"
    expect admin().put("/features/grid/support/zephyr/8", broken).text_at("code")
      == "unknown_version"
    expect admin().put("/features/grid/support/zephyr/9", `{"status":"meh"}`).status() == 400
    expect anonymous().get("/features/gird/support").status() == 404
  })
}

test "a feature and a version stay for as long as a record refers to them" {
  with_server(() => {
    record_support("grid", "9", "broken")
    paths = ["/features/grid", "/browsers/zephyr/versions/9"]
    for path in paths { expect admin().delete(path).status() == 409 }
    expect admin().delete("/features/grid/support/zephyr/9").status() == 204
    for path in paths { expect admin().delete(path).status() == 204 }
  })
}

test "a version can't be deleted at the moment that a record comes to refer to it" {
  with_server(() => {
    put("/features/grid")
    put("/browsers/zephyr/versions/9")
    (ann, bo) = (contributor("ann"), contributor("bo"))
    statuses = simulate(only: [], () => tasks.map_index(2, at => {
      if at == 0 { return ann.delete("/browsers/zephyr/versions/9").status() }
      bo.put("/features/grid/support/zephyr/9", `{"status":"broken"}`).status()
    }))

    records = anonymous().get("/features/grid/support").int_at("items.size")
    browser_status = anonymous().get("/browsers/zephyr").status()
    expect (statuses, records, browser_status) is ([204, 404], 0, 404) | ([409, 200], 1, 200)
  })
}

// ## Components

test "a component's needs are replaced whole, or not at all" {
  with_server(() => {
    for name in ["grid", "fetch"] { put("/features/{name}") }
    put("/components/table", `{"needs":["grid","fetch","grid"]}`)

    refused = admin().put("/components/table", `{"needs":["grid","fecth"]}`)
    expect refused.status() == 400 and refused.text_at("field") == "needs[1]"
    expect admin().put("/components/table", `{}`).status() == 400
    expect anonymous().get("/components/table").json_at("needs") == `["fetch","grid"]`

    put("/components/table", `{"needs":[]}`)
    expect anonymous().get("/components").json_at("items") == `[{"name":"table","needs":[]}]`
  })
}

test "a feature stays for as long as a component needs it" {
  with_server(() => {
    put("/features/grid")
    put("/components/table", `{"needs":["grid"]}`)
    expect admin().delete("/features/grid").status() == 409
    expect admin().delete("/components/table").status() == 204
    expect admin().delete("/features/grid").status() == 204
  })
}

test "two contributors who write a component at once don't get a mix of their needs" {
  with_server(() => {
    for name in ["grid", "fetch"] { put("/features/{name}") }
    if each(false, true) { put("/components/table", `{"needs":[]}`) }
    writers = [
      (contributor("ann"), `{"needs":["grid"]}`),
      (contributor("bo"), `{"needs":["fetch"]}`),
    ]
    statuses =
      tasks.map_index(2, at => writers[at].0.put("/components/table", writers[at].1).status())
    expect statuses == [200, 200]
    expect anonymous().get("/components/table").int_at("needs.size") == 1
  })
}

// ## Fallbacks

test "a fallback is recorded, replaced and deleted" {
  with_server(() => {
    for name in ["fetch", "promise"] { put("/features/{name}") }
    put("/fallbacks/shim", `{"bytes":1,"provides":["promise"],"needs":[]}`)
    put("/fallbacks/shim", `{"bytes":900,"provides":["fetch"],"needs":["promise"]}`)
    expected = `{"name":"shim","bytes":900,"provides":["fetch"],"needs":["promise"]}`
    expect anonymous().get("/fallbacks/shim").body == expected
    expect anonymous().get("/fallbacks").json_at("items.0") == expected

    for name in ["fetch", "promise"] { expect admin().delete("/features/{name}").status() == 409 }
    expect admin().delete("/fallbacks/shim").status() == 204
    for name in ["fetch", "promise"] { expect admin().delete("/features/{name}").status() == 204 }
  })
}

test "a fallback needs a size, something to provide and a list of recorded needs" {
  with_server(() => {
    put("/features/fetch")
    for body in [
      `{"bytes":-1,"provides":["fetch"],"needs":[]}`,
      `{"bytes":1,"provides":[],"needs":[]}`,
      `{"bytes":1,"provides":["fecth"],"needs":[]}`,
      `{"bytes":1,"provides":["fetch"],"needs":["promise"]}`,
      `{"bytes":1,"provides":["fetch"]}`,
    ] {
      expect admin().put("/fallbacks/shim", body).status() == 400
    }

    expect anonymous().get("/fallbacks/shim").status() == 404
  })
}

test "a feature can't be deleted at the moment that a fallback comes to need it" {
  with_server(() => {
    for name in ["fetch", "promise"] { put("/features/{name}") }
    (ann, bo) = (contributor("ann"), contributor("bo"))
    statuses = tasks.map_index(2, at => {
      if at == 0 { return ann.delete("/features/promise").status() }
      bo.put("/fallbacks/shim", `{"bytes":1,"provides":["fetch"],"needs":["promise"]}`).status()
    })

    expect statuses == [204, 400] or statuses == [409, 200]
  })
}

// ## Limits and pages

test "a description may have 1,000 characters, and is emptied if it's left out" {
  with_server(() => {
    record_three_shims()
    longest = "é".repeat(1_000)
    put("/features/fetch", json.object().put("description", longest).finish())

    too_long = json.object().put("description", longest + "é").finish()
    expect_refused(admin().put("/features/fetch", too_long), "description")
    expect anonymous().get("/features/fetch").text_at("description") == longest

    put("/features/fetch", `{}`)
    expect anonymous().get("/features/fetch").text_at("description") == ""
  })
}

test "a component or a fallback that's over a limit stays as it was" {
  with_server(() => {
    record_three_shims()
    more = numbered("more", 1, 201)
    for feature in more { put("/features/{feature}") }

    too_needy = json.object().put("needs", more).finish()
    expect_refused(admin().put("/components/search", too_needy), "needs")
    expect anonymous().get("/components/search").json_at("needs") == `["dialog","fetch"]`

    script = json.decode<model.Script>(fetch_shim)
    for (field, refused) in [
      ("provides", model.Script { ..script, provides: more[..51] }),
      ("needs", model.Script { ..script, needs: more[..21] }),
      ("bytes", model.Script { ..script, bytes: 1_000_000_001 }),
    ] {
      expect_refused(admin().put("/fallbacks/fetch-shim", json.encode(refused)), field)
      expect json.decode<model.Script>(anonymous().get("/fallbacks/fetch-shim").body) == script
    }
  })
}

data Named { name: Text }

data Listing is json.Json { items: List<Named>, next: Text? = none }

fn listing(path: Str) -> Listing { json.decode<Listing>(anonymous().get(path).body) }

fn Listing.names(self) -> Text { @items.map(item => copy item.name).join(" ") }

test "a list's last page has no next, and a page's limit is from 1 to 100" {
  with_server(() => {
    record_three_shims()
    first = listing("/fallbacks?limit=2")
    expect first.names() == "dialog-shim fetch-shim"

    last = listing("/fallbacks?limit=2&after={first.next else panic("there's another page")}")
    expect last.names() == "promise-shim" and last.next is none

    for limit in [0, 101] {
      expect_refused(anonymous().get("/features?limit={limit}"), "limit")
    }
  })
}

test "a browser is gone once its last version is" {
  with_server(() => {
    record_three_shims()
    put("/browsers/comet/versions/1")
    expect listing("/browsers?limit=1").names() == "comet"

    expect admin().delete("/browsers/comet/versions/1").status() == 204
    expect anonymous().get("/browsers/comet").status() == 404
    expect listing("/browsers").names() == "zephyr"
  })
}
