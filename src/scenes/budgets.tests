// Reports for a question with `max_bytes`.
import sql
import ../main { with_rows, with_server }
import ../model
import ./answers { blockers_in, expect_smallest, left_out_in, loads_in, shipped_in, totals_in }
import ./asking { Group, Question }
import ./catalogs {
  about_widgets, numbered, on_zephyr_1, record_shims, record_support, record_three_shims,
  search_box, two_versions, with_widgets,
}
import ./clients { expect_refused, put }

with main

// Returns the report, once it has checked what's the same under any budget that's too small for the
// search box.
fn expect_left_out(visitors: Int, question: Question) -> model.Answer {
  answer = question.report()
  usual = Question { ..question, max_bytes: none }.report()
  for at in [0, 3, 5] { expect answer.audience[at] == usual.audience[at] }
  expect answer.audience[0].blocked_by is some(["grid"])

  max_bytes = question.max_bytes else panic("the question has a budget")
  expect answer.budget == model.Budget {
    max_bytes,
    bytes_for_all: usual.shipment.bytes,
    left_out: visitors,
    serves_most: true,
  }

  answer
}

test "a budget that everything fits in only adds its summary to the reply" {
  with_server(() => {
    record_shims()
    usual = search_box.ask()
    expect usual.int_at("shipment.bytes") == 3_100
      and not usual.contains("budget")
      and not usual.contains("left_out")
    expect usual.json_at("visitors")
      == `{"total":1702,"fully_served":1000,"degraded":690,"unsupported":5,"unknown":7}`
    for max_bytes in [3_100, 1_000_000_000_000] {
      expect search_box.within(max_bytes).ask().body
        == usual.body.trim_suffix("}")
          + `,"budget":{"max_bytes":`
          + "{max_bytes}"
          + `,"bytes_for_all":3100,"left_out":0,"serves_most":true}}`
    }

    expect search_box.ask_with("max_bytes", "null").body == usual.body
  })
}

test "a budget has to be a whole number from 0 to a trillion" {
  with_server(() => {
    record_shims()
    for max_bytes in ["-1", "1.5", `"3100"`, "1000000000001", "1e30"] {
      expect_refused(search_box.ask_with("max_bytes", max_bytes), "max_bytes")
    }
  })
}

test "a group is left out if a shipped fallback can't run there" {
  with_server(() => {
    record_shims()
    answer = expect_left_out(200, search_box.within(3_099))
    expect_smallest(answer, 2_400, ["dialog-shim", "fetch-shim"])
    expect left_out_in(answer) == ["zephyr 2: unsupported fetch"]
    expect totals_in(answer) == "1702 1000 490 205 7"
    expect answer.shipment.fallbacks[1].visitors == 190
    expect blockers_in(answer) == "fetch 200, grid 5"
  })
}

test "several smaller groups may be served in place of the largest" {
  with_server(() => {
    record_shims()
    answer = expect_left_out(300, search_box.within(1_600))
    expect_smallest(answer, 1_600, ["fetch-shim", "promise-shim"])
    expect left_out_in(answer) == ["zephyr 5: unsupported dialog"]
    expect totals_in(answer) == "1702 1000 390 305 7"

    // The same goes when the report without a budget ships neither of those.
    put("/fallbacks/all-in-one", `{"bytes":2000,"provides":["fetch","dialog"],"needs":[]}`)
    bundled = expect_left_out(300, search_box.within(1_999))
    expect bundled.budget?.bytes_for_all == 2_000
    expect (bundled.shipment, bundled.audience) == (answer.shipment, answer.audience)
  })
}

test "a group that's left out is unknown if the records don't tell" {
  with_server(() => {
    record_shims()
    answer = expect_left_out(390, search_box.within(1_599))
    expect_smallest(answer, 1_500, ["dialog-shim"])
    expect left_out_in(answer)
      == ["zephyr 2: unsupported fetch", "zephyr 3: unsupported fetch", "comet 1: unknown fetch"]
    expect totals_in(answer) == "1702 1000 300 355 47"
    expect blockers_in(answer) == "fetch 350, grid 5"
  })
}

test "of two shipments that serve equally many, the smaller is chosen" {
  with_server(() => {
    record_shims()
    var question = search_box.within(1_599)
    question.audience[4].visitors = 190
    answer = expect_left_out(390, question)
    expect_smallest(answer, 900, ["fetch-shim"])
  })
}

test "a fallback that fits isn't shipped if it would serve nobody" {
  with_server(() => {
    record_shims()
    answer = expect_left_out(690, search_box.within(899))
    expect_smallest(answer, 0, [])
    expect totals_in(answer) == "1702 1000 0 655 47"
    expect model.Answer { ..expect_left_out(690, search_box.within(0)), budget: answer.budget }
      == answer
  })
}

test "each widget gives its fewest bytes for the visitors who are served" {
  with_widgets(30, () => {
    for feature in numbered("b", 1, 20) { record_support(feature, "3", "broken") }
    audience = on_zephyr_1 + [Group { version: "3", visitors: 40 }]
    var question = about_widgets(30, audience).within(56_999)
    answer = question.report()
    expect_smallest(answer, 20_000, numbered("shim-b", 1, 20))
    expect answer.budget?.left_out == 100

    question.components.reverse()
    expect question.report() == answer
  })
}

// Five browsers gain 48 features in roughly the same order. Each has a shim, and each eight a
// bundle.
const library: List<Sql> = [
  "insert into browser_version select 'b' || j, v::text from generate_series(1, 5) j, generate_series(1, 40) v",
  "insert into feature select 'f' || i, '' from generate_series(1, 48) i",
  "insert into component values ('library')",
  "insert into component_need select 'library', name from feature",
  """
    insert into support
    select 'f' || i, 'b' || j, (1 + i / 2 + i * (j + 1) % 11)::text, 'supported'
    from generate_series(1, 48) i, generate_series(1, 5) j
    """,
  """
    insert into fallback
    select 'shim' || i, 500 + 379 * i * i % 9000 from generate_series(1, 48) i
    union select 'bundle' || k, 25000 from generate_series(1, 6) k
    """,
  """
    insert into fallback_link
    select 'shim' || i, 'provides', 'f' || i from generate_series(1, 48) i
    union select 'shim' || i, 'needs', 'f' || i / 3 from generate_series(3, 48, 3) i
    union select 'bundle' || (i + 7) / 8, 'provides', 'f' || i from generate_series(1, 48) i
    """,
]

test "an ordinary library gets the best shipment for its budget" {
  with_rows(library, () => {
    audience = List.filled_by(200, at => {
      version = at % 40 + 1
      Group { browser: "b{at / 40 + 1}", version: "{version}", visitors: 1 << (version / 2) }
    })

    question = Question { components: ["library"], audience }
    usual = question.report()
    expect shipped_in(usual) == numbered("bundle", 1, 6) and usual.visitors["degraded"] == 917_489
    for (max_bytes, bytes, left_out) in [(40_000, 36_468, 122_865), (60_000, 59_988, 49_137)] {
      answer = question.within(max_bytes).report()
      expect (answer.shipment.bytes, answer.shipment.is_smallest) == (bytes, true)
      expect answer.budget
        == model.Budget { max_bytes, bytes_for_all: 150_000, left_out, serves_most: true }
    }
  })
}

test "a budget of nothing still ships a fallback of no size" {
  with_server(() => {
    record_three_shims()
    put("/fallbacks/fetch-shim", `{"bytes":0,"provides":["fetch"],"needs":["promise"]}`)
    answer = two_versions.within(0).report()
    expect_smallest(answer, 0, ["fetch-shim"])
    expect answer.audience[1].outcome == "degraded" and loads_in(answer) == "zephyr 2 [fetch-shim]"
    expect left_out_in(answer) == ["zephyr 1: unsupported dialog fetch"]
    expect answer.audience[0].blocked_by is some(["dialog", "fetch"])
    expect answer.budget
      == model.Budget { max_bytes: 0, bytes_for_all: 2_200, left_out: 10, serves_most: true }
  })
}
