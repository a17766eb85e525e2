import random
import ./examples {
  Feature, Few, Sketches, already_loaded, every_subset, fallbacks_of, names, script,
  with_already_loaded,
}
import ./orders

// The fallbacks that are chosen for a version with no features at all.
fn chosen(needs: List<Text>, fallbacks: List<Fallback>) -> Text {
  choice = choose(needs, [Set<Text>()], fallbacks)
  expect choice.is_smallest
  choice.fallbacks.map(fallback => copy fallback.name).join(" ")
}

test "a bundle is chosen only if it's smaller than its parts" {
  parts: List<Fallback> = [script("a", 6, ["a"]), script("b", 6, ["b"])]
  expect chosen(["a", "b"], parts + [script("bundle", 11, ["a", "b"])]) == "bundle"
  expect chosen(["a", "b"], parts + [script("bundle", 13, ["a", "b"])]) == "a b"
}

test "a fallback costs its helpers too" {
  ways: List<Fallback> = [script("light", 1, ["a"], needs: ["b"]), script("heavy", 5, ["a"])]
  expect chosen(["a"], ways + [script("helper", 3, ["b"])]) == "light helper"
  expect chosen(["a"], ways + [script("helper", 9, ["b"])]) == "heavy"
}

expect chosen([], [script("free", 0, ["a"])]) == ""

test "a fallback that's already loaded costs nothing, but its helpers still do" {
  ways: List<Fallback> = [
    already_loaded(script("loaded", 99, ["a"], needs: ["b"])),
    script("other", 5, ["a"]),
  ]
  expect chosen(["a"], ways + [script("helper", 3, ["b"])]) == "loaded helper"
  expect chosen(["a"], ways + [script("helper", 9, ["b"])]) == "loaded other"
}

test "even a fallback of no size isn't chosen for what's already loaded" {
  expect chosen(["a"], [script("free", 0, ["a"]), already_loaded(script("loaded", 9, ["a"]))])
    == "loaded"
}

fn serves(needs: [Text], natives: [Set<Text>], fallbacks: [Fallback]) -> Bool {
  natives.all(native => orders.working_order(needs, native, fallbacks) is not none)
}

fn total_bytes(fallbacks: [Fallback]) -> Int {
  fallbacks.filter(fallback => not fallback.is_already_loaded).sum(fallback => Int(fallback.bytes))
}

fn expect_none_to_spare(needs: [Text], natives: [Set<Text>], choice: Choice) {
  expect serves(needs, natives, choice.fallbacks)
  for spare in choice.fallbacks.filter(fallback => not fallback.is_already_loaded) {
    expect not serves(needs, natives, choice.fallbacks.filter(other => other.name != spare.name))
  }
}

// Compares the search with trying every subset, for the versions that can be served. Returns
// whether its first attempt was left in doubt.
fn expect_smallest(needs: [Text], versions: [Set<Text>], fallbacks: [Fallback]) -> Bool {
  natives = versions.filter(native => serves(needs, [copy native], fallbacks))
  least =
    every_subset(fallbacks).filter(subset => serves(needs, natives, subset)).map(total_bytes).min()

  choice = choose(needs, natives, fallbacks)
  expect choice.is_smallest and total_bytes(choice.fallbacks) == least
  expect fallbacks.all(fallback => choice.fallbacks.has(fallback) or not fallback.is_already_loaded)
  expect_none_to_spare(needs, natives, choice)

  // `choose` sets no limit on so few fallbacks.
  found = search(needs, natives, fallbacks, known: none, work_limit: 0)
  hurried = Choice {
    fallbacks: positions_in(found.selection).map(at => copy fallbacks[at]),
    is_smallest: found.is_smallest,
  }

  expect not hurried.is_smallest or total_bytes(hurried.fallbacks) == least
  expect_none_to_spare(needs, natives, hurried)
  not hurried.is_smallest
}

test "matches trying every subset" (needs: Few, versions: List<List<Feature>>, sketches: Sketches) {
  natives = versions.map(version => Set.of(names(version)))
  _ = expect_smallest(names(needs), natives, fallbacks_of(sketches))
}

fn draw(edit rng: random.Rng, count: Size) -> List<Text> {
  List.filled_by(count, _ => "feature-{rng.below(7)}")
}

// Generated catalogs are mostly settled by the first attempt, so these overlap on purpose.
test "matches trying every subset where the search has to branch" {
  var rng = random.new(1), branched = 0
  for round in 0..200 {
    fallbacks = List.filled_by(8, at => {
      provides = draw(edit rng, 3)
      needs = draw(edit rng, Size(rng.below(2)))
      script("script-{at}", 10 + rng.below(10), provides, needs)
    })

    // Some audiences fill more than one batch.
    versions = List.filled_by(if round % 20 == 0 { 70 } else { 3 }, _ => Set.of(draw(edit rng, 2)))
    needs = draw(edit rng, 7)
    if expect_smallest(needs, versions, fallbacks) { branched += 1 }
    _ = expect_smallest(needs, versions, with_already_loaded(fallbacks, u32(round)))
  }

  expect branched >= 40
}

// ## Families

data Question { needs: List<Text>, natives: List<Set<Text>>, fallbacks: List<Fallback> }

// Has a cluster of fallbacks for each size, with features of its own. Any fallback may also name
// "common", which every version has, or need "rare", which nothing provides. A helper serves the
// first two clusters.
fn draw_clusters(edit rng: random.Rng, sizes: [Size], version_count: Size) -> Question {
  var needs: List<Text> = ["common"]
  var fallbacks: List<Fallback> = [script("helper", 3, ["help"])]
  var natives = List.filled_by(version_count, _ => {
    Set.of(List<Text>.filled(1, "common") + [copy ["help", "rare", "common"][rng.below(3)]])
  })

  for cluster, size in sizes {
    features = List.filled_by(7, at => "{cluster}-{at}")
    needs.extend(features[..6])
    for edit native in natives { native.add(features[rng.below(7)]) }

    // This one is dear, but with it every version can be served.
    fallbacks.push(script("{cluster}-whole", 60, features))
    shared: List<Text> = if cluster < 2 { ["common", "help"] } else { ["common", "rare"] }
    for at in 1..size {
      provides = List.filled_by(3, _ => copy (features + ["common"])[rng.below(8)])
      wanted = List.filled_by(Size(rng.below(2)), _ => copy (features[5..] + shared)[rng.below(4)])
      fallbacks.push(script("{cluster}-{at}", 10 + rng.below(10), provides, wanted))
    }
  }

  rng.shuffle(edit fallbacks)
  Question { needs, natives, fallbacks }
}

// This and `families` follow README.md's words, and share nothing with the search.
fn Question.are_related(self, one: Fallback, other: Fallback) -> Bool {
  one.provides.any(
    feature => (other.provides.has(feature) or other.needs.has(feature))
      and @natives.any(native => not serves([copy feature], [copy native], @already_loaded()))
  )
}

fn Question.already_loaded(self) -> List<Fallback> {
  @fallbacks.filter(fallback => fallback.is_already_loaded)
}

fn Question.families(self) -> List<List<Fallback>> {
  var found = List<List<Fallback>>()
  for fallback in @fallbacks {
    var joined: List<Fallback> = [fallback], apart = List<List<Fallback>>()
    for family in found {
      if family.any(member => @are_related(member, fallback) or @are_related(fallback, member)) {
        joined.extend(family)
      } else {
        apart.push(family)
      }
    }

    found = apart + [joined]
  }

  found
}

fn share_of(family: [Fallback], choice: Choice) -> Int {
  total_bytes(choice.fallbacks.filter(fallback => family.has(fallback)))
}

// Whether fewer bytes of this family would do, even with every fallback outside it.
fn Question.could_take_less(self, family: [Fallback], choice: Choice) -> Bool {
  share = share_of(family, choice)
  outside = @fallbacks.filter(other => other.is_already_loaded or not family.has(other))
  every_subset(family.filter(member => not member.is_already_loaded))
    .any(subset => total_bytes(subset) < share and serves(@needs, @natives, outside + subset))
}

test "each small family gives its fewest bytes, however little work is allowed" {
  var rng = random.new(each(1, 2, 3)), smallest = 0, stopped = 0
  for round in 0..20 {
    most = if round % 2 == 0 { 10 } else { 12 }
    sizes = List.filled_by(Size(2 + rng.below(8)), at => {
      Size(if at < 2 { 4 + at } else { most - rng.below(3) })
    })

    question = draw_clusters(edit rng, sizes, if round % 10 == 0 { 70 } else { 3 })
    families = question.families()
    for work_limit in [0, 3_000, 1_000_000] {
      choice = choose(question.needs, question.natives, question.fallbacks, work_limit)
      expect_none_to_spare(question.needs, question.natives, choice)
      for family in families {
        if family.size <= 10 or choice.is_smallest {
          expect not question.could_take_less(family, choice)
        }
      }

      if families.all(family => family.size <= 10) {
        expect choice.is_smallest
      } else if choice.is_smallest {
        smallest += 1
      } else {
        stopped += 1
      }
    }
  }

  // The larger families were both searched to the end and cut short.
  expect smallest >= 5 and stopped >= 5
}

test "what's already loaded neither ties families together nor makes one large" {
  var rng = random.new(each(1, 2, 3)), over_ten = 0
  for _ in 0..10 {
    var question = draw_clusters(edit rng, [4, 5, 10, 10, 10], 3)

    // No version has "common" by itself now. Each cluster gains one that may have to wait.
    for edit native in question.natives { native.swap_remove("common") }
    question.fallbacks.push(already_loaded(script("common", 9, ["common"])))
    for cluster in 0..5 {
      waiting = script("{cluster}-waiting", 9, ["{cluster}-0"], needs: ["{cluster}-6"])
      question.fallbacks.push(already_loaded(waiting))
    }

    choice = choose(question.needs, question.natives, question.fallbacks, work_limit: 0)
    expect_none_to_spare(question.needs, question.natives, choice)
    families = question.families()
    expect choice.is_smallest
    expect not families.any(family => question.could_take_less(family, choice))
    over_ten += families.count(family => family.size > 10)
  }

  expect over_ten >= 3
}

test "a family is small with twenty waiting and large with more, and the others keep their share" {
  var rng = random.new(each(1, 2, 3))
  others = draw_clusters(edit rng, [4, 5, 10, 20], 3)
  alone = choose(others.needs, others.natives, others.fallbacks, work_limit: 0)

  // Any two of three starters are enough, which the first attempt can't show to be the fewest.
  var question = copy others
  for at, edit native in question.natives {
    native.extend(["key-{at}", "key-{(at + 1) % 3}"])
    question.fallbacks.push(script("starter-{at}", 1, ["gate"], needs: ["key-{at}"]))
  }

  waiting = each(20, 21)
  for at in 0..waiting {
    question.needs.push("link-{at}")
    question.fallbacks.push(already_loaded(script("link-{at}", 1, ["link-{at}"], needs: ["gate"])))
  }

  choice = choose(question.needs, question.natives, question.fallbacks, work_limit: 0)
  expect_none_to_spare(question.needs, question.natives, choice)
  expect share_of(others.fallbacks, choice) == total_bytes(alone.fallbacks)

  links = question.needs.filter(need => not others.needs.has(need))
  waiting_family = question.fallbacks[others.fallbacks.size..]
  expect choose(links, question.natives, waiting_family, work_limit: 0).is_smallest
    == (waiting == 20)
}

test "a search that stops short does no worse than a selection that it was given" {
  var rng = random.new(each(1, 2, 3)), helped = 0
  for _ in 0..20 {
    Question { needs, natives, fallbacks } = draw_clusters(edit rng, [4, 5, 9, 20, 25], 3)
    best = choose(needs, natives, fallbacks)
    expect best.is_smallest

    // The clusters are numbered. The given selection has all of the first three, so it has spares.
    enough = fallbacks.map(one => one.name < "3" or best.fallbacks.has(one) or one.name == "helper")
    choice = choose(needs, natives, fallbacks, work_limit: 0, enough: enough)
    expect_none_to_spare(needs, natives, choice)
    expect total_bytes(choice.fallbacks) == total_bytes(best.fallbacks)

    unaided = choose(needs, natives, fallbacks, work_limit: 0)
    if total_bytes(unaided.fallbacks) > total_bytes(best.fallbacks) { helped += 1 }
  }

  expect helped >= 5
}

// The same question about other features, and other fallbacks.
fn Question.renamed(self) -> Question {
  Question {
    needs: primed(@needs),
    natives: @natives.map(native => Set.of(primed(native.keys()))),
    fallbacks: @fallbacks.map(
      one => script("{one.name}'", one.bytes, primed(one.provides), primed(one.needs))
    ),
  }
}

fn primed(features: [Text]) -> List<Text> { features.map(feature => "{feature}'") }

test "an unrelated component never adds to a small family's share" {
  var rng = random.new(each(1, 2, 3))
  for _ in 0..20 {
    var before = draw_clusters(edit rng, [4, 5, 10, 9, 8, 10], 3)
    before.needs.retain(need => need != "common")
    added = draw_clusters(edit rng, [4, 5, Size(3 + rng.below(20))], 5).renamed()

    // Two more versions are degraded by the new component alone. They have the earlier needs, and
    // none of the other features that those fallbacks name.
    versions = before.natives + List.filled(2, Set.of(before.needs))
    natives = List.filled_by(5, at => versions[at].union(added.natives[at]))

    work_limit = [0, 3_000][rng.below(2)]
    alone = choose(before.needs, before.natives, before.fallbacks, work_limit)
    (needs, fallbacks) = (added.needs + before.needs, added.fallbacks + before.fallbacks)
    together = choose(needs, natives, fallbacks, work_limit)
    expect_none_to_spare(needs, natives, together)
    for family in before.families() {
      expect family.size <= 10 and share_of(family, together) == share_of(family, alone)
    }
  }
}
