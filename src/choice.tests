import random
import ./examples { Feature, Few, Sketches, fallbacks_of, names }
import ./verdict

fn script(name: Str, bytes: u16, provides: List<Text>, needs: List<Text> = []) -> Fallback {
  Fallback { name, bytes, provides, needs }
}

// The fallbacks that are chosen for a version with no features at all.
fn chosen(needs: List<Text>, fallbacks: List<Fallback>) -> Text {
  choice = choose(needs, [Set<Text>()], fallbacks)
  expect choice.is_smallest
  choice.fallbacks.map(fallback => copy fallback.name).join(" ")
}

test "a bundle is chosen only if it's smaller than its parts" {
  parts: List<Fallback> = [script("a", 6, ["a"]), script("b", 6, ["b"])]
  expect chosen(["a", "b"], parts + [script("bundle", 11, ["a", "b"])]) == "bundle"
  expect chosen(["a", "b"], parts + [script("bundle", 13, ["a", "b"])]) == "a b"
}

test "a fallback costs its helpers too" {
  ways: List<Fallback> = [script("light", 1, ["a"], needs: ["b"]), script("heavy", 5, ["a"])]
  expect chosen(["a"], ways + [script("helper", 3, ["b"])]) == "light helper"
  expect chosen(["a"], ways + [script("helper", 9, ["b"])]) == "heavy"
}

expect chosen([], [script("free", 0, ["a"])]) == ""

fn serves(needs: [Text], natives: [Set<Text>], fallbacks: [Fallback]) -> Bool {
  natives.all(native => verdict.load_order(needs, native, fallbacks) is not none)
}

fn total_bytes(fallbacks: [Fallback]) -> Int { fallbacks.sum(fallback => Int(fallback.bytes)) }

fn expect_none_to_spare(needs: [Text], natives: [Set<Text>], choice: Choice) {
  expect serves(needs, natives, choice.fallbacks)
  for spare in choice.fallbacks {
    expect not serves(needs, natives, choice.fallbacks.filter(other => other.name != spare.name))
  }
}

// Compares the search with trying every subset, for the versions that can be served. Returns
// whether its first attempt was left in doubt.
fn expect_smallest(needs: [Text], versions: [Set<Text>], fallbacks: [Fallback]) -> Bool {
  natives = versions.filter(native => serves(needs, [copy native], fallbacks))
  var subsets: List<List<Fallback>> = [[]]
  for fallback in fallbacks { subsets += subsets.map(subset => subset + [copy fallback]) }
  least = subsets.filter(subset => serves(needs, natives, subset)).map(total_bytes).min()

  choice = choose(needs, natives, fallbacks)
  expect choice.is_smallest and total_bytes(choice.fallbacks) == least
  expect_none_to_spare(needs, natives, choice)

  hurried = choose(needs, natives, fallbacks, work_limit: 0)
  expect not hurried.is_smallest or total_bytes(hurried.fallbacks) == least
  expect_none_to_spare(needs, natives, hurried)
  not hurried.is_smallest
}

test "matches trying every subset" (needs: Few, versions: List<List<Feature>>, sketches: Sketches) {
  natives = versions.map(version => Set.of(names(version)))
  _ = expect_smallest(names(needs), natives, fallbacks_of(sketches))
}

fn draw(edit rng: random.Rng, count: Size) -> List<Text> {
  List.filled_by(count, _ => "feature-{rng.below(7)}")
}

// Generated catalogs are mostly settled by the first attempt, so these overlap on purpose.
test "matches trying every subset where the search has to branch" {
  var rng = random.new(1), branched = 0
  for round in 0..200 {
    fallbacks = List.filled_by(8, at => {
      provides = draw(edit rng, 3)
      needs = draw(edit rng, Size(rng.below(2)))
      script("script-{at}", u16(10 + rng.below(10)), provides, needs)
    })

    // Some audiences fill more than one batch.
    versions = List.filled_by(if round % 20 == 0 { 70 } else { 3 }, _ => Set.of(draw(edit rng, 2)))
    if expect_smallest(draw(edit rng, 7), versions, fallbacks) { branched += 1 }
  }

  expect branched >= 40
}
