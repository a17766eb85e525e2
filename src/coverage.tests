import random
import ./examples { Feature, Few, Sketches, fallbacks_of, names, with_already_loaded }
import ./loading
import ./orders

test "agrees with loading each version by itself" (
  needs: Few,
  versions: List<List<Feature>>,
  sketches: Sketches,
) {
  (natives, fallbacks) = (versions.map(version => Set.of(names(version))), fallbacks_of(sketches))
  var coverage = Coverage(names(needs), natives, fallbacks)
  expect coverage.is_served_by(List.filled(fallbacks.size, true))
    == natives.all(native => orders.working_order(names(needs), native, fallbacks) is not none)
}

test "one version's gap is noticed, wherever it falls in the batches" {
  var natives = List.filled(130, Set.of(names([:a])))
  natives[each(0, 63, 64, 129)].clear()
  var coverage =
    Coverage(["a"], natives, [Fallback { name: "a", bytes: 1, provides: ["a"], needs: [] }])
  expect coverage.is_served_by([true]) and not coverage.is_served_by([false])
}

test "the ways forward are the other providers, and those of a selected one's needs" {
  var coverage = Coverage(
    ["a"],
    [Set<Text>()],
    [
      Fallback { name: "light", bytes: 1, provides: ["a"], needs: ["b"] },
      Fallback { name: "heavy", bytes: 9, provides: ["a"], needs: [] },
      Fallback { name: "helper", bytes: 1, provides: ["b"], needs: [] },
    ],
  )

  selection: Selection = [true, false, false]
  gaps = coverage.gaps_after(0, selection)
  expect coverage.ways_forward(gaps, selection) is some([1, 2])
}

test "a chain takes work in proportion to its length, in whatever order it's listed" (seed: u32) {
  var rng = random.new(seed)
  var chain = List.filled_by(200, at => Fallback {
    name: "link-{at}",
    bytes: 1,
    provides: ["{at + 1}"],
    needs: ["{at}"],
  })

  rng.shuffle(edit chain)

  var coverage = Coverage(["200"], [Set.of(List<Text>.filled(1, "0"))], chain)
  expect coverage.is_served_by(List.filled(chain.size, true))
  expect coverage.work <= 20 * chain.size
}

test "each version drops what it would by itself" (
  needs: Few,
  versions: List<List<Feature>>,
  sketches: Sketches,
) {
  // After sixty bare versions, the generated ones spill into a second batch.
  natives = List.filled(60, Set<Text>()) + versions.map(version => Set.of(names(version)))
  fallbacks = fallbacks_of(sketches)
  candidates = List.filled_by(fallbacks.size, at => Size(at)).filter(at => at % 3 != 1)
  var coverage = Coverage(names(needs), natives, fallbacks)
  dropped = coverage.dropped_by(candidates) else panic("there's no limit on the work")
  expect coverage.dropped_by(candidates, work_limit: coverage.work) is none
  expect dropped.all(set => set.first_from(natives.size) is none)
  for version, native in natives {
    var kept = copy fallbacks
    for at in candidates {
      rest = kept.filter(other => other != fallbacks[at])
      if orders.working_order(names(needs), native, rest) is not none { kept = rest }
    }

    for at, fallback in fallbacks { expect dropped[at].has(version) != kept.has(fallback) }
  }
}

test "the missed features are those that each version would miss by itself" (
  needs: Few,
  versions: List<List<Feature>>,
  sketches: Sketches,
  seed: u32,
) {
  natives = List.filled(60, Set.of(names(needs))) + versions.map(version => Set.of(names(version)))
  fallbacks = with_already_loaded(fallbacks_of(sketches), seed)
  var expected = Set<Text>()
  for native in natives {
    start = loading.load(native, fallbacks.filter(fallback => fallback.is_already_loaded)).features
    var missed = Set.of(names(needs)).difference(start)
    for _ in fallbacks {
      for fallback in fallbacks {
        if fallback.provides.any(feature => missed.has(feature)) {
          missed.add_all(Set.of(fallback.needs).difference(start))
        }
      }
    }

    expected.add_all(missed)
  }

  var coverage = Coverage(names(needs), natives, fallbacks)
  coverage.start_with_already_loaded()
  expect coverage.missed_features() == expected
}

test "starting with what's already loaded, and skipping the idle ones, serves the same versions" (
  needs: Few,
  versions: List<List<Feature>>,
  sketches: Sketches,
  seed: u32,
  shipped: u8,
) {
  natives = versions.map(version => Set.of(names(version)))
  fallbacks = with_already_loaded(fallbacks_of(sketches), seed)
  selection = selections.shipping(fallbacks, at => ((shipped >> at) & 1) == 1)
  var coverage = Coverage(names(needs), natives, fallbacks)
  before = coverage.unserved_by(selection)
  coverage.start_with_already_loaded()
  coverage.skip_idle()
  expect coverage.unserved_by(selection).list() == before.list()
}
