import ./catalog { Browser, Component }
import ./examples { already_loaded, record, script, version }

// Zephyr gains timers in 2, grid in 3, promise in 4 and fetch in 5. Grid is broken in 6 alone.
// Nothing is recorded of Comet's features.
fn example() -> Catalog {
  var zephyr = Browser { versions: Set.of(["1", "2", "3", "4", "5", "6", "7"].map(version)) }
  zephyr.histories["timers"] = [record("2", :supported)]
  zephyr.histories["grid"] = [
    record("3", :supported),
    record("6", :broken),
    record("7", :supported),
  ]
  zephyr.histories["promise"] = [record("4", :supported)]
  zephyr.histories["fetch"] = [record("5", :supported)]

  var browsers = Map<Text, Browser>()
  browsers["zephyr"] = zephyr
  browsers["comet"] = Browser { versions: Set.of([version("1")]) }
  Catalog {
    components: [
      Component { name: "search", needs: ["fetch"] },
      Component { name: "table", needs: ["grid", "fetch"] },
    ],
    fallbacks: [
      Fallback { name: "promise-shim", bytes: 500, provides: ["promise"], needs: ["timers"] },
      Fallback { name: "fetch-shim", bytes: 900, provides: ["fetch"], needs: ["promise"] },
    ],
    browsers,
  }
}

fn zephyr(version_text: Label, visitors: VisitorCount) -> Group {
  Group { browser: "zephyr", version: version_text, visitors }
}

test "each group is counted under its outcome" {
  report = make(example(), [
    zephyr("1", 1),
    zephyr("3", 10),
    zephyr("4", 20),
    zephyr("5", 100),
    zephyr("6", 2),
    zephyr("7", 200),
    zephyr("8", 1_000),
    Group { browser: "comet", version: "1", visitors: 2_000 },
  ])

  expect report.visitors
    == Totals { total: 3_333, fully_served: 300, degraded: 30, unsupported: 3, unknown: 3_000 }
  expect report.shipment == Shipment {
    bytes: 1_400,
    is_smallest: true,
    fallbacks: [
      Shipped { name: "fetch-shim", bytes: 900, visitors: 30 },
      Shipped { name: "promise-shim", bytes: 500, visitors: 10 },
    ],
  }

  expect report.audience[0].blocked_by is some(["fetch", "grid"])
  expect report.audience[1].load is some(["promise-shim", "fetch-shim"])
  expect report.audience[2].load is some(["fetch-shim"])
  expect report.audience[4].blocked_by is some(["grid"])
  expect not report.audience[6].is_recorded
  expect report.audience[7].in_doubt is some(["fetch", "grid"])
}

test "nothing is shipped for a version that has no visitors, or is shut out anyway" {
  report = make(example(), [zephyr("3", 0), zephyr("2", 5)])
  expect report.shipment.fallbacks.is_empty() and report.audience.size == 1
}

test "a version isn't told to load a helper that only another version needs" {
  var records = example()
  records.fallbacks.push(Fallback { name: "grid-shim", bytes: 100, provides: ["grid"], needs: [] })

  // Zephyr 6 has fetch, so it doesn't matter that its promises are broken.
  records.browsers["zephyr"].histories["promise"].push(record("6", :broken))
  report = make(records, [zephyr("3", 1), zephyr("6", 9_999)])
  expect report.audience[1].load is some(["grid-shim"])
  expect report.shipment.fallbacks.has(Shipped { name: "promise-shim", bytes: 500, visitors: 1 })
}

test "a version that's listed twice counts both times" {
  expect make(example(), [zephyr("5", 1), zephyr("5.0", 2)]).visitors.fully_served == 3
}

expect make(example(), []).visitors.total == 0

test "the largest audience is counted exactly" {
  report = make(example(), List.filled(1_000, zephyr("3", 1_000_000_000_000)))
  expect report.visitors.degraded == 1_000_000_000_000_000
}

test "the feature that shuts out the most visitors comes first" {
  report = make(example(), [zephyr("1", 5), zephyr("6", 2), zephyr("3", 100), zephyr("8", 100)])
  expect report.blockers == [
    Blocker { feature: "grid", visitors: 7, sole_blocker_for: 2, needed_by: ["table"] },
    Blocker { feature: "fetch", visitors: 5, sole_blocker_for: 0, needed_by: ["search", "table"] },
  ]
}

test "blockers that tie are in order of name" {
  report = make(example(), [zephyr("1", 5)])
  expect report.blockers.map(blocker => copy blocker.feature).join(" ") == "fetch grid"
}

// ## Fallbacks that the site already loads

test "a version isn't told to load a bundle for what the site already provides" {
  var records = example()
  records.fallbacks = [
    script("bundle", 100, ["fetch", "grid"]),
    already_loaded(script("grid-shim", 100, ["grid"])),
  ]
  report = make(records, [zephyr("4", 1), zephyr("6", 10)])
  expect report.shipment.fallbacks == [Shipped { name: "bundle", bytes: 100, visitors: 1 }]
  expect report.audience[1].load is some([]) and report.visitors.degraded == 11
}

test "nor for what one of the site's provides once the rest of the load has let it run" {
  var records = example()
  records.fallbacks = [
    script("fetch-shim", 100, ["fetch"]),
    script("grid-shim", 100, ["grid"]),
    already_loaded(script("grid-fetch", 100, ["fetch"], needs: ["grid", "timers"])),
  ]

  // Only Zephyr 1 lacks the timers that the site's fallback needs.
  report = make(records, [zephyr("1", 1), zephyr("2", 10)])
  expect report.audience[0].load is some(["fetch-shim", "grid-shim"])
  expect report.audience[1].load is some(["grid-shim"])
}

test "two of the site's fallbacks can't vouch for each other" {
  var records = example()
  records.fallbacks = [
    already_loaded(script("a", 100, ["fetch"], needs: ["promise"])),
    already_loaded(script("b", 100, ["promise"], needs: ["fetch"])),
  ]
  report = make(records, [zephyr("3", 1), zephyr("4", 10)])
  expect report.audience[0].blocked_by is some(["fetch"]) and report.audience[1].load is some([])
}
