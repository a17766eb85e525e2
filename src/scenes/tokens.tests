// Maintainers give contributors their tokens, and end them. ../main.tests tries every route.
import tasks
import server/scenarios { anonymous, wait }
import server/two_worlds
import ../main { with_server }
import ./catalogs { fetch_shim, record_one_of_each, record_search_box, six_versions }
import ./clients { admin, contributor, put, with_token }

with main

test "only maintainers manage contributors" {
  with_server(() => {
    for (client, status) in [(anonymous(), 401), (contributor("maintainer"), 403)] {
      expect client.get("/contributors").status() == status
      expect client.post("/contributors/eve/token", "").status() == status
      expect client.delete("/contributors/maintainer").status() == status
    }

    expect admin().get("/contributors").json_at("items") == `[{"name":"maintainer"}]`
  })
}

test "a token works until it's replaced, or its contributor is removed" {
  with_server(() => {
    first = contributor("ann")
    expect first.put("/features/grid", `{}`).status() == 200

    second = contributor("ann")
    expect first.put("/features/grid", `{}`).status() == 401
    expect second.put("/features/grid", `{}`).status() == 200

    expect admin().delete("/contributors/ann").status() == 204
    expect second.put("/features/grid", `{}`).status() == 401
    expect anonymous().get("/features/grid").status() == 200
  })
}

test "a contributor who is removed while sending a write changes nothing" {
  with_server(() => {
    put("/features/grid", `{"description":"Layout"}`)
    eve = contributor("eve").with_slow_body(2s)
    statuses = tasks.map_index(2, at => {
      if at == 0 {
        return eve.put("/features/grid", `{"description":"Spoiled"}`).status()
      }

      wait(1s)
      admin().delete("/contributors/eve").status()
    })

    expect statuses == [401, 204]
    expect anonymous().get("/features/grid").text_at("description") == "Layout"
  })
}

test "only maintainers can tell who has a token" {
  set_time_limit(5m)
  two_worlds.run(with_server, worlds => {
    bo = contributor("bo")
    record_one_of_each(bo, "bo")
    _ = worlds.secretly(
      owner: admin(),
      outsiders: [bo, anonymous()],
      () => admin().post("/contributors/ann/token", ""),
    )
  })
}

test "a stranger changes nothing" {
  with_server(() => {
    record_search_box()
    put("/fallbacks/shim", fetch_shim)
    before = six_versions.ask().body
    for stranger in [anonymous(), with_token("eve", "a token that nobody issued")] {
      for method in ["PUT", "DELETE"] {
        for path in [
          "/features/fetch",
          "/features/fetch/support/zephyr/6",
          "/browsers/zephyr/versions/3",
          "/components/search",
          "/fallbacks/shim",
        ] {
          expect stranger.call(method, path, `{}`).status() == 401
        }
      }
    }

    expect six_versions.ask().body == before
  })
}
