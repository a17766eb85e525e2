// Reports for a question with `already_loaded`.
import json
import ../main { with_server }
import ../model
import ./answers { expect_smallest, left_out_in, loads_in, run_orders_in, totals_in }
import ./asking { Group, Question }
import ./catalogs {
  about_widgets, make_every_shim_need_promise, numbered, record_shims, record_support,
  record_three_shims, search_box, two_versions, with_widgets,
}
import ./clients { admin, expect_refused, put }

with main

const usual_totals: Str = "1702 1000 690 5 7"

test "a version that relies on what the site already loads is degraded, with nothing to load" {
  with_server(() => {
    record_shims()
    answer = search_box.having(["dialog-shim"]).report()
    expect_smallest(answer, 1_600, ["fetch-shim", "promise-shim"])
    expect totals_in(answer) == usual_totals
    expect answer.audience[4].outcome == "degraded"
    expect search_box.having(["dialog-shim"]).ask().json_at("audience.4.load") == "[]"
  })
}

test "what the site already loads meets a shipped fallback's need" {
  with_server(() => {
    record_shims()
    answer = search_box.having(["promise-shim"]).report()
    expect_smallest(answer, 2_400, ["dialog-shim", "fetch-shim"])
    expect totals_in(answer) == usual_totals
    expect answer.audience[1].load is some(["fetch-shim"])
    expect answer.shipment.fallbacks[1].visitors == 390
  })
}

test "a site that already loads every fallback ships nothing, and needs no budget" {
  with_server(() => {
    record_shims()
    question = search_box.having(["fetch-shim", "promise-shim", "dialog-shim", "fetch-shim"])
    answer = question.report()
    expect_smallest(answer, 0, [])
    expect totals_in(answer) == usual_totals
    expect loads_in(answer) == "zephyr 2 [], zephyr 3 [], zephyr 5 [], comet 1 []"

    budget = model.Budget { max_bytes: 0, bytes_for_all: 0, left_out: 0, serves_most: true }
    expect question.within(0).report() == model.Answer { ..answer, budget }
  })
}

test "what the site already loads uses none of a budget" {
  with_server(() => {
    record_shims()
    answer = search_box.having(["promise-shim"]).within(900).report()
    expect_smallest(answer, 900, ["fetch-shim"])
    expect answer.budget
      == model.Budget { max_bytes: 900, bytes_for_all: 2_400, left_out: 300, serves_most: true }
    expect left_out_in(answer) == ["zephyr 5: unsupported dialog"]
    expect totals_in(answer) == "1702 1000 390 305 7"
  })
}

test "what the site already loads serves its versions under a budget of nothing" {
  with_server(() => {
    record_shims()
    answer = search_box.having(["dialog-shim"]).within(0).report()
    expect_smallest(answer, 0, [])
    expect answer.budget
      == model.Budget { max_bytes: 0, bytes_for_all: 1_600, left_out: 390, serves_most: true }
    expect loads_in(answer) == "zephyr 5 []"
    expect left_out_in(answer)
      == ["zephyr 2: unsupported fetch", "zephyr 3: unsupported fetch", "comet 1: unknown fetch"]
    expect totals_in(answer) == "1702 1000 300 355 47"
  })
}

test "a bundle isn't shipped if it's cheaper to add to what the site already loads" {
  with_server(() => {
    record_shims()
    put("/fallbacks/all-in-one", `{"bytes":2000,"provides":["fetch","dialog"],"needs":[]}`)
    for list in ["null", `["promise-shim"]`] {
      bundled = asking.report_in(search_box.ask_with("already_loaded", list))
      expect_smallest(bundled, 2_000, ["all-in-one"])
      expect totals_in(bundled) == usual_totals
    }

    answer = search_box.having(["dialog-shim"]).report()
    expect_smallest(answer, 1_600, ["fetch-shim", "promise-shim"])
    expect totals_in(answer) == usual_totals
  })
}

test "a list of nothing that bears on the question changes nothing" {
  with_server(() => {
    record_shims()
    put("/features/canvas")
    put("/fallbacks/canvas-shim", `{"bytes":400,"provides":["canvas"],"needs":[]}`)
    longest = json.encode(List<Text>.filled(500, "canvas-shim"))
    for list in [`["canvas-shim"]`, "[]", "null", longest] {
      for question in [search_box, search_box.within(1_600)] {
        expect question.ask_with("already_loaded", list).body == question.ask().body
      }
    }
  })
}

test "what's already loaded has to be a list of up to 500 recorded names" {
  with_server(() => {
    record_shims()
    too_long = json.encode(List<Text>.filled(501, "dialog-shim"))
    for (list, field) in [
      (`["dialog-shim","no-such"]`, "already_loaded[1]"),
      (`["dialog-shim","dialog-shim","Not a name"]`, "already_loaded[2]"),
      (`"dialog-shim"`, "already_loaded"),
      (too_long[..], "already_loaded"),
    ] {
      expect_refused(search_box.ask_with("already_loaded", list), field)
    }
  })
}

test "a need that the site's own fallback meets doesn't tie widgets together" {
  with_widgets(30, () => {
    make_every_shim_need_promise()
    record_support("promise", "1", "missing")
    answer = about_widgets(30).having(["promise-shim"]).report()
    expect_smallest(answer, 57_000, numbered("shim-abc", 1, 30))
  })
}

test "a fallback that the site already loads only counts where its own needs are met" {
  with_server(() => {
    record_shims()
    answer = search_box.having(["fetch-shim"]).report()
    expect_smallest(answer, 2_200, ["dialog-shim", "promise-shim"])
    expect totals_in(answer) == usual_totals
    expect loads_in(answer)
      == "zephyr 2 [promise-shim], zephyr 3 [], zephyr 5 [dialog-shim], comet 1 []"
    expect left_out_in(search_box.having(["fetch-shim"]).within(1_500).report())
      == ["zephyr 2: unsupported fetch"]

    expect admin().delete("/fallbacks/promise-shim").status() == 204
    expect search_box.having(["fetch-shim"]).report().audience[1].blocked_by is some(["fetch"])
  })
}

test "a line says when one of the site's own has to run after a shipped fallback" {
  with_server(() => {
    record_shims()
    question = search_box.having(["fetch-shim"])
    reply = if each(false, true) { question.within(700).ask() } else { question.ask() }
    expect reply.json_at("audience.1.load") == `["promise-shim"]`
    expect reply.body.count("run_order") == 1
    expect reply.json_at("audience.1.run_order") == `["promise-shim","fetch-shim"]`
  })
}

test "no line has a run_order if the site's own can all run first, or it's left out" {
  with_server(() => {
    record_shims()
    for list in ["null", `["promise-shim"]`, `["fetch-shim","promise-shim"]`] {
      expect not search_box.ask_with("already_loaded", list).body.contains("run_order")
    }

    answer = search_box.having(["fetch-shim"]).within(0).report()
    expect answer.audience[1].is_left_out == true and run_orders_in(answer) == ""
  })
}

test "a run_order has the whole load, and each of the site's own that adds to it" {
  with_server(() => {
    record_shims()
    record_support("stream", "4", "supported")
    put("/components/feed", `{"needs":["stream"]}`)
    put("/fallbacks/stream-shim", `{"bytes":400,"provides":["stream"],"needs":["fetch"]}`)

    audience = ["2", "3"].map(version => Group { version, visitors: 10 })
    feed = Question { components: ["feed"], audience }
    whole = "2 [promise-shim fetch-shim stream-shim]"
    for (list, loads, run_orders) in [
      ("fetch-shim", "zephyr 2 [promise-shim stream-shim], zephyr 3 [stream-shim]", "{whole}"),
      ("stream-shim dialog-shim fetch-shim", "zephyr 2 [promise-shim], zephyr 3 []", "{whole}"),
      (
        "promise-shim stream-shim",
        "zephyr 2 [fetch-shim], zephyr 3 [fetch-shim]",
        "{whole}, 3 [fetch-shim stream-shim]",
      ),
    ] {
      answer = feed.having(list.words().map(name => copy name)).report()
      expect loads_in(answer) == loads and run_orders_in(answer) == run_orders
    }
  })
}

test "a run_order lists an already loaded fallback that the version could do without" {
  with_server(() => {
    record_three_shims()
    put("/fallbacks/late-fetch", `{"bytes":400,"provides":["fetch"],"needs":["dialog"]}`)
    answer = two_versions.having(["promise-shim", "late-fetch"]).report()
    expect_smallest(answer, 1_500, ["dialog-shim"])
    expect loads_in(answer) == "zephyr 1 [dialog-shim], zephyr 2 []"
    expect run_orders_in(answer) == "1 [promise-shim dialog-shim late-fetch]"
  })
}
