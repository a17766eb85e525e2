import random

fn want(versions: [Size], providers: List<Size>) -> Want {
  Want { need: 0, versions: BitSet.of(versions), providers }
}

test "visitors who each have their own need are bought cheapest first" {
  ceiling = Ceiling([want([0], [0]), want([1], [1])], [some(100), some(100)], [10, 50])
  expect [99, 100, 150, 200].map(bytes => ceiling.most_visitors(bytes)) == [0, 50, 55, 60]
}

test "a bundle's bytes are counted once" {
  wants = [want([0], [0, 2]), want([0], [1, 2])]
  ceiling = Ceiling(wants, [some(60), some(60), some(100)], [7])
  expect ceiling.most_visitors(100) == 7 and ceiling.out_of_reach(100).is_empty()
  expect ceiling.most_visitors(99) == 0 and ceiling.out_of_reach(99).has(0)
}

test "the largest sizes and counts lose nobody to rounding" {
  everyone = List.filled_by(1_000, at => Size(at))
  wants = List.filled_by(500, at => want(everyone[at..], [Size(at)]))
  ceiling =
    Ceiling(wants, List.filled(500, some(1_000_000_000)), List.filled(1_000, 1_000_000_000_000))
  expect ceiling.most_visitors(500_000_000_000) == 1_000_000_000_000_000
  expect ceiling.most_visitors(499_999_999_999) < 1_000_000_000_000_000
  expect ceiling.most_visitors(1_000_000_000_000) == 1_000_000_000_000_000
}

test "no subset of the fallbacks serves more than the ceiling for its bytes" (seed: u32) {
  var rng = random.new(seed)
  visitors = List.filled_by(5, _ => [1, 2, 3, 7, 1_000_000_000_000][rng.below(5)])
  sizes = List.filled_by(6, _ => [0, 1, 2, 3, 5, 1_000_000_000][rng.below(6)])
  wants = List.filled_by(7, at => {
    providers = Set.of(List.filled_by(2, _ => Size(rng.below(6)))).keys()
    want([Size(at % 5), Size(rng.below(5))], providers)
  })

  ceiling = Ceiling(wants, sizes.map(bytes => some(bytes)), visitors)
  for bits in 0..64 {
    subset = BitSet.of_words([u64(bits)])
    bytes = subset.list().sum(at => sizes[at])
    var served = BitSet().complement(5)
    for one in wants {
      if not one.providers.any(at => subset.has(at)) { served.remove_all(one.versions) }
    }

    expect served.list().sum(at => visitors[at]) <= ceiling.most_visitors(bytes)
    expect not served.has_any(ceiling.out_of_reach(bytes))
  }
}
