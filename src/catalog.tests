import ./examples { Feature, Few, Sketches, fallbacks_of, names }

test "the relevant fallbacks come after their helpers, and leave out the rest" {
  relevant = relevant_fallbacks(
    ["fetch"],
    [
      Fallback { name: "fetch", bytes: 1, provides: ["fetch"], needs: ["promise"] },
      Fallback { name: "grid", bytes: 1, provides: ["grid"], needs: [] },
      Fallback { name: "promise", bytes: 1, provides: ["promise"], needs: ["fetch"] },
    ],
  )

  expect relevant.map(fallback => copy fallback.name).join(" ") == "promise fetch"
}

test "leaving out the other fallbacks changes no verdict" (
  needs: Few,
  present: Few,
  unrecorded: List<Feature>,
  sketches: Sketches,
) {
  abilities = Abilities {
    certain: Set.of(names(present)),
    possible: Set.of(names(present + unrecorded)),
  }

  fallbacks = fallbacks_of(sketches)
  expect verdict.judge(names(needs), abilities, relevant_fallbacks(names(needs), fallbacks))
    == verdict.judge(names(needs), abilities, fallbacks)
}

test "a version has abilities only if it's recorded" {
  ten = examples.version("10")
  var zephyr = Browser { versions: Set.of([ten]) }
  zephyr.histories["a"] = [Record { version: ten, status: :supported }]
  zephyr.histories["b"] = [Record { version: ten, status: :broken }]
  var catalog = Catalog { components: [], fallbacks: [], browsers: Map() }
  catalog.browsers["zephyr"] = zephyr

  features = names([:a, :b, :c])
  expect catalog.abilities("Zephyr", "10.0", features)
    == Abilities { certain: Set.of(names([:a])), possible: Set.of(names([:a, :c])) }
  expect catalog.abilities("zephyr", each("9", "10.1", "11", "(not set)"), features) is none
  expect catalog.abilities("comet", "10", features) is none
}
