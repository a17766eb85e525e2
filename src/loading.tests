const fetch = Fallback { name: "fetch", bytes: 9, provides: ["fetch"], needs: ["promise", "xhr"] }
const promise = Fallback { name: "promise", bytes: 5, provides: ["promise"], needs: ["timers"] }

fn features(names: List<Text>) -> Set<Text> { Set.of(names) }

test "a fallback is loaded after the one that it needs" {
  loaded = load(features(["timers", "xhr"]), [fetch, promise])
  expect loaded.order == [1, 0]
  expect loaded.features == features(["timers", "xhr", "promise", "fetch"])
}

test "a fallback whose needs aren't met adds nothing" {
  expect load(features(["timers"]), [fetch, promise]).features == features(["timers", "promise"])
  expect load(features(["xhr"]), [fetch, promise]).features == features(["xhr"])
}

test "a fallback isn't loaded where the browser has all that it provides" {
  expect load(features(["timers", "xhr", "promise"]), [fetch, promise]).order == [0]
}

test "fallbacks can't meet their own needs in a circle" {
  timers = Fallback { name: "timers", bytes: 1, provides: ["timers"], needs: ["promise"] }
  itself = Fallback { name: "itself", bytes: 1, provides: ["timers"], needs: ["timers"] }
  expect load(features([]), [promise, timers, itself]).order.is_empty()
}
