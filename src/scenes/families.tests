// Each small family of fallbacks gives its fewest bytes, whatever else is in the report.
import json
import random
import ../main
import ../model
import ./answers { expect_smallest, shipped_in }
import ./asking { Group }
import ./catalogs {
  about_widgets, make_every_shim_need_promise, make_fallback_need, numbered, on_zephyr_1,
  record_support, with_widgets,
}
import ./clients { put }

with main

test "unrelated widgets ship together just what they ship apart" {
  (count, bytes) = each((1, 1_900), (30, 57_000), (80, 152_000))
  with_widgets(count, () => {
    answer = about_widgets(count).report()
    expect_smallest(answer, bytes, numbered("shim-abc", 1, count))
    expect answer.visitors["degraded"] == 100
  })
}

test "a need that the whole audience has natively doesn't tie widgets together" {
  with_widgets(30, () => {
    make_every_shim_need_promise()
    expect_smallest(about_widgets(30).report(), 57_000, numbered("shim-abc", 1, 30))
  })
}

test "a component that degrades another version doesn't add to the widgets' share" {
  with_widgets(30, () => {
    make_every_shim_need_promise()

    // Zephyr 3 has all that the widgets need, so it doesn't matter to them that promises are
    // broken.
    record_support("promise", "3", "broken")
    record_support("grid", "1", "supported")
    record_support("grid", "3", "broken")
    put("/components/table", `{"needs":["grid"]}`)
    put("/fallbacks/grid-shim", `{"bytes":500,"provides":["grid"],"needs":[]}`)

    var question = about_widgets(30, on_zephyr_1 + [Group { version: "3", visitors: 40 }])
    shims = numbered("shim-abc", 1, 30)
    expect_smallest(question.report(), 57_000, shims)

    question.components.push("table")
    expect_smallest(question.report(), 57_500, shims + ["grid-shim"])
  })
}

test "a version loads only the widgets' fallbacks that it needs" {
  with_widgets(30, () => {
    record_support("b1", "3", "broken")
    question = about_widgets(30, [
      Group { version: "1", visitors: 100 },
      Group { version: "2", visitors: 500 },
      Group { version: "3", visitors: 40 },
      Group { version: "9", visitors: 7 },
    ])

    answer = question.report()
    expect json.encode(answer.visitors)
      == `{"total":647,"fully_served":500,"degraded":140,"unsupported":0,"unknown":7}`
    expect_smallest(answer, 57_000, numbered("shim-abc", 1, 30))
    expect answer.audience[2].load is some(["shim-abc1"])
    expect answer.shipment.fallbacks[0]
      == model.Shipped { name: "shim-abc1", bytes: 1_900, visitors: 140 }
  })
}

test "a helper is too dear for one widget, and worth it for two" {
  with_widgets(30, () => {
    record_support("helper", "2", "supported")
    put("/fallbacks/helper-shim", `{"bytes":400,"provides":["helper"],"needs":[]}`)
    make_fallback_need("shim-abc1", "helper")
    expect_smallest(
      about_widgets(30).report(),
      57_300,
      numbered("shim-abc", 2, 30) + ["shim-ac1", "shim-b1"],
    )

    make_fallback_need("shim-abc2", "helper")
    expect_smallest(about_widgets(2).report(), 4_200, ["helper-shim", "shim-abc1", "shim-abc2"])
  })
}

test "a family that's too large to search doesn't add to the widgets' share" {
  with_widgets(30, () => {
    others = numbered("other", 1, 100)
    for feature in others { record_support(feature, "2", "supported") }
    put("/components/tangle", json.object().put("needs", others).finish())

    var rng = random.new(1)
    for at in 0..200 {
      provides = List.filled_by(4, _ => copy others[rng.below(100)]) + [copy others[at % 100]]
      script = model.Script { bytes: 900 + rng.below(201), provides, needs: [] }
      put("/fallbacks/bundle{at}", json.encode(script))
    }

    var question = about_widgets(30)
    question.components.push("tangle")
    answer = question.report()
    expect shipped_in(answer).filter(name => name.starts_with("shim-"))
      == numbered("shim-abc", 1, 30).sorted()

    question.components.reverse()
    expect question.report() == answer
  })
}
