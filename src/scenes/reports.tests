// A report on the records as they stand, and the questions that get none.
import tasks
import server/scenarios { kill, set_peer, start }
import ../main { with_server }
import ./answers { totals_in }
import ./asking { Group, Question }
import ./catalogs { fetch_shim, record_search_box, record_three_shims, six_versions, two_versions }
import ./clients { admin, expect_refused, put }

with main

test "a report follows the records as they change" {
  with_server(() => {
    record_search_box()
    expect six_versions.ask().json_at("visitors")
      == `{"total":111111,"fully_served":10100,"degraded":0,"unsupported":1011,"unknown":100000}`
    expect six_versions.ask().json_at("blockers")
      == `[{"feature":"fetch","visitors":1011,"sole_blocker_for":1011,"needed_by":["search"]}]`

    put("/fallbacks/fetch-shim", fetch_shim)
    expect six_versions.ask().json_at("visitors")
      == `{"total":111111,"fully_served":10100,"degraded":1010,"unsupported":1,"unknown":100000}`

    put("/fallbacks/promise-shim", `{"bytes":500,"provides":["promise"],"needs":[]}`)
    expect six_versions.ask().int_at("visitors.unsupported") == 0
      and six_versions.ask().int_at("shipment.bytes") == 1_400
    expect six_versions.ask().json_at("audience.0.load") == `["promise-shim","fetch-shim"]`

    put("/fallbacks/standalone", `{"bytes":1399,"provides":["fetch"],"needs":[]}`)
    expect six_versions.ask().json_at("shipment")
      == `{"bytes":1399,"is_smallest":true,"fallbacks":[{"name":"standalone","bytes":1399,"visitors":1011}]}`
  })
}

test "odd labels are counted as unknown, and bad questions are refused" {
  with_server(() => {
    record_search_box()
    odd = Question {
      components: ["search", "search"],
      audience: [
        Group { browser: "(not set)", version: "", visitors: 1 },
        Group { browser: "a\0b", version: "5", visitors: 2 },
        Group { version: "99999999999999999999", visitors: 4 },
      ],
    }

    expect totals_in(odd.report()) == "7 0 0 0 7"

    misspelled = Question { components: ["search", "saerch"], audience: [] }
    expect_refused(misspelled.ask(), "components[1]")
    expect_refused(Question { components: [], audience: [] }.ask(), "components")

    for count in ["-1", "1.5", "1000000000001"] {
      audience = `[{"browser":"zephyr","version":"5","visitors":COUNT}]`.replace("COUNT", count)
      expect_refused(six_versions.ask_with("audience", audience), "audience[0].visitors")
    }
  })
}

test "a report sees a fallback as it was before a change or after it" {
  with_server(() => {
    record_search_box()
    put("/fallbacks/shim", fetch_shim)
    before = six_versions.ask().body

    during = tasks.map_index(3, at => {
      if at == 1 {
        put("/fallbacks/shim", `{"bytes":7,"provides":["fetch"],"needs":[]}`)
      }

      six_versions.ask().body
    })

    after = six_versions.ask().body
    expect after != before and during.all(body => body == before or body == after)
  })
}

test "small reports that come at once are all made, up to 120 a minute" {
  with_server(() => {
    record_search_box()
    alone = six_versions.ask().body
    expect tasks.map_index(119, _ => six_versions.ask().body).all(body => body == alone)
    expect six_versions.ask().status() == 429
  })
}

test "the records outlast the server, and no report is made without them" {
  with_server(() => {
    record_search_box()
    before = six_versions.ask().body
    kill()
    start([])
    expect six_versions.ask().body == before

    set_peer("sql", :down)
    expect six_versions.ask().status() == 503
  })
}

test "a write whose reply is lost can be sent again" {
  with_server(() => {
    record_search_box()
    _ = simulate(only: [:lost_reply], () => admin().put("/fallbacks/shim", fetch_shim))
    put("/fallbacks/shim", fetch_shim)
    expect six_versions.ask().int_at("visitors.degraded") == 1_010
  })
}

test "a group's browser and version may each have 100 characters" {
  with_server(() => {
    record_three_shims()
    (longest, too_long) = ("é".repeat(100), "é".repeat(101))
    group = Group { version: "1", visitors: 10 }
    for (field, allowed, refused) in [
      ("browser", Group { ..group, browser: longest }, Group { ..group, browser: too_long }),
      ("version", Group { ..group, version: longest }, Group { ..group, version: too_long }),
    ] {
      expect totals_in(Question { ..two_versions, audience: [allowed] }.report()) == "10 0 0 0 10"
      expect_refused(Question { ..two_versions, audience: [refused] }.ask(), "audience[0].{field}")
    }
  })
}

test "a question may list 500 components, counting repeats" {
  with_server(() => {
    record_three_shims()
    answer = Question { ..two_versions, components: List.filled(500, "search") }.report()
    expect totals_in(answer) == "110 0 110 0 0" and answer.shipment.bytes == 3_100

    too_many = Question { ..two_versions, components: List.filled(501, "search") }
    expect_refused(too_many.ask(), "components")
  })
}
