import random
import ./examples { Feature, Few, Sketches, every_subset, fallbacks_of, names, with_already_loaded }
import ./orders

data Question {
  needs: List<Text>,
  natives: List<Set<Text>>,
  visitors: List<Int>,
  fallbacks: List<Fallback>,
}

data Score { visitors: Int, bytes: Int }

fn Question.serves(self, version: Size, shipped: [Fallback]) -> Bool {
  orders.working_order(@needs, @natives[version], shipped) is not none
}

fn Question.score(self, shipped: [Fallback]) -> Score {
  var visitors = 0
  for version, count in @visitors {
    if @serves(version, shipped) { visitors += count }
  }

  charged = shipped.filter(fallback => not fallback.is_already_loaded)
  Score { visitors, bytes: charged.sum(fallback => Int(fallback.bytes)) }
}

fn Question.score_of_every_subset(self) -> List<Score> {
  every_subset(@fallbacks).map(subset => @score(subset))
}

fn best_within(scores: [Score], max_bytes: Int) -> Score {
  scores.filter(score => score.bytes <= max_bytes).max_by(score => (score.visitors, -score.bytes))
    else panic("the empty subset fits")
}

fn Question.within(self, max_bytes: Int, work_limit: Int) -> Rationing {
  Rationing {
    needs: @needs,
    natives: @natives,
    visitors: @visitors,
    fallbacks: @fallbacks,
    max_bytes,
    work_limit,
  }
}

fn Question.start(self) -> Selection { @fallbacks.map(fallback => fallback.is_already_loaded) }

// Also checks what the plan says of its own selection.
fn Question.score_of_plan(self, plan: Plan, max_bytes: Int) -> Score {
  shipped = positions_in(plan.selection).map(at => copy @fallbacks[at])
  score = @score(shipped)
  expect score == Score { visitors: plan.visitors, bytes: plan.bytes } and score.bytes <= max_bytes
  for version, _ in @natives {
    expect plan.unserved.has(version) != @serves(version, shipped)
  }

  score
}

// Searches from a start that ships nothing. Choosing a plan's fallbacks could hide a fault in the
// plan, so each exact step is also run by itself, and has to agree if it says that it has the best.
fn Question.search(self, max_bytes: Int, work_limit: Int) -> (Score, Bool) {
  rationing = @within(max_bytes, work_limit)
  found = search(rationing, @start(), serving_all: List.filled(@fallbacks.size, true))
  score = @score(found.chosen.fallbacks)
  expect score.bytes <= max_bytes

  var coverage = rationing.coverage()
  var plans: List<Plan> = [branch_and_bound(rationing, edit coverage, @start())]
  if best_subset(rationing, edit coverage) is some(plan) { plans.push(plan) }
  expect found.is_best == plans.any(plan => plan.is_best)
  for plan in plans {
    planned = @score_of_plan(plan, max_bytes)
    expect if plan.is_best { planned == score } else { planned.visitors <= score.visitors }
  }

  (score, found.is_best)
}

// With no work allowed, branch and bound gives way to trying every subset. Both find the best.
fn Question.expect_best(self, max_bytes: Int, scores: [Score]) {
  for work_limit in [0, usual_work_limit] {
    expect @search(max_bytes, work_limit) == (best_within(scores, max_bytes), true)
  }
}

test "matches trying every subset" (
  needs: Few,
  versions: List<(List<Feature>, u8)>,
  sketches: Sketches,
  max_bytes: u8,
) {
  question = Question {
    needs: names(needs),
    natives: versions.map(version => Set.of(names(version.0))),
    visitors: versions.map(version => Int(version.1) + 1),
    fallbacks: fallbacks_of(sketches),
  }

  question.expect_best(max_bytes, question.score_of_every_subset())
}

fn draw_features(edit rng: random.Rng, count: Int) -> List<Text> {
  List.filled_by(Size(count), _ => "feature-{rng.below(9)}")
}

// Two of the features are only helpers. Sizes and counts are often tied, and some are extreme.
fn draw(edit rng: random.Rng, fallback_count: Size, version_count: Size) -> Question {
  unit = [1, 1, 100_000_000][rng.below(3)]
  counts: List<Int> = [[1, 1, 1], [1, 2, 3], [1, 40, 1_000_000_000_000]][rng.below(3)].map(it => it)
  Question {
    needs: List.filled_by(7, at => "feature-{at}"),
    natives: List.filled_by(version_count, _ => Set.of(draw_features(edit rng, 4 + rng.below(12)))),
    visitors: List.filled_by(version_count, _ => counts[rng.below(3)]),
    fallbacks: List.filled_by(fallback_count, at => {
      provides = draw_features(edit rng, 1 + rng.below(3))
      Fallback {
        name: "script-{at}",
        bytes: unit * (provides.size * rng.below(4)),
        provides,
        needs: draw_features(edit rng, rng.below(3) / 2),
      }
    }),
  }
}

// The budgets at which the best answer changes, and those just below them.
fn telling_budgets(scores: [Score]) -> List<Int> {
  sizes = Set.of(scores.map(score => score.bytes)).keys()
  sizes
    .filter(size => best_within(scores, size).bytes == size)
    .flat_map(size => [size, size - 1].filter(it => it >= 0))
}

test "matches trying every subset at each budget that matters, on overlapping fallbacks" {
  var rng = random.new(each(1..30)), tried = 0
  for round in 0..25 {
    // Some audiences fill more than one batch.
    question = draw(edit rng, 8, if round % 12 == 0 { 70 } else { 8 })
    scores = question.score_of_every_subset()
    for max_bytes in telling_budgets(scores) {
      question.expect_best(max_bytes, scores)
      tried += 1
    }
  }

  expect tried >= 100
}

test "matches trying every subset, when some of the fallbacks are already loaded" {
  var rng = random.new(each(1..10)), tried = 0
  for round in 0..25 {
    var question = draw(edit rng, 8, if round % 12 == 0 { 70 } else { 8 })
    question.fallbacks = with_already_loaded(question.fallbacks, u32(round))
    scores = question.score_of_every_subset()
    for max_bytes in telling_budgets(scores) {
      question.expect_best(max_bytes, scores)
      tried += 1
    }
  }

  expect tried >= 50
}

test "a fallback that lists a feature twice is only priced once" {
  question = Question {
    needs: ["a", "b"],
    natives: [Set<Text>(), Set.of(names([:b])), Set.of(names([:a]))],
    visitors: [1, 5, 2],
    fallbacks: [
      Fallback { name: "twice", bytes: 3, provides: ["a", "b", "a"], needs: [] },
      Fallback { name: "other", bytes: 3, provides: ["b"], needs: [] },
    ],
  }

  var coverage = Coverage(question.needs, question.natives, question.fallbacks)
  expect coverage.wants_after([false, false])[0].providers == [0]
  expect question.search(3, usual_work_limit) == (Score { visitors: 8, bytes: 3 }, true)
}

test "twelve fallbacks are searched to the end, and more only as far as the limit" {
  var rng = random.new(each(1, 2)), finished = 0, stopped = 0
  for count in [12, 13] {
    question = draw(edit rng, Size(count), 8)
    scores = question.score_of_every_subset()
    for max_bytes in telling_budgets(scores) {
      for work_limit in [0, 3_000, 1_000_000] {
        (score, is_best) = question.search(max_bytes, work_limit)
        expect if is_best { score == best_within(scores, max_bytes) } else { count > 12 }
        if count > 12 and is_best { finished += 1 }
        if not is_best { stopped += 1 }
      }
    }
  }

  expect finished >= 3 and stopped >= 3
}

test "fallbacks that are already loaded don't count toward the twelve" {
  var rng = random.new(each(1, 2))
  var question = draw(edit rng, 14, 8)
  for edit fallback in question.fallbacks[12..] { fallback.is_already_loaded = true }
  expect question.search(each(0, 3, 300_000_000), work_limit: 0).1
}

test "any number of those may run from the start, and twenty in each family may have to wait" {
  (waiting, is_full) = each((20, true), (21, false))
  var question = Question { needs: [], natives: [Set<Text>()], visitors: [1], fallbacks: [] }
  for family in 0..12 {
    helper = "helper-{family}"
    question.fallbacks.push(Fallback { name: helper, bytes: 1, provides: [helper], needs: [] })
    for at in 0..40 {
      name = "loaded-{family}-{at}"
      question.needs.push(name)
      question.fallbacks.push(Fallback {
        name,
        bytes: 1,
        provides: [name],
        needs: if at < 20 or (at < waiting and family == 7) { [helper] } else { [] },
        is_already_loaded: true,
      })
    }
  }

  expect question.search(3, work_limit: 0).1 == is_full
}

test "a search that stops short keeps the selection that it started from" {
  var rng = random.new(1)
  question = draw(edit rng, 13, 8)
  start = List.filled(13, true)
  rationing = question.within(bytes_of(question.fallbacks, start), work_limit: 0)
  var coverage = rationing.coverage()
  plan = branch_and_bound(rationing, edit coverage, start)
  expect plan.selection == start and not plan.is_best
  expect not search(rationing, start, serving_all: start).is_best
}

// Eight browsers gain 80 features in roughly the same order, and now and then break one. Each
// feature has a shim, which may need another feature or a helper, and each eight have a bundle.
fn draw_library(edit rng: random.Rng) -> Question {
  needs = List.filled_by(80, at => "feature-{at}")
  var natives = List<Set<Text>>(), fallbacks = List<Fallback>()
  for _ in 0..8 {
    arrivals = List.filled_by(80, at => at * 3 / 10 + rng.below(11))
    for version in 0..40 {
      var native = Set<Text>()
      for at, need in needs {
        if arrivals[at] <= version and rng.below(150) > 0 { native.add(need) }
      }

      natives.push(native)
    }
  }

  for at, need in needs {
    helpers: List<Text> = if at % 3 == 2 {
      [needs[at / 3]]
    } else if at % 7 == 0 {
      ["helper"]
    } else {
      []
    }

    fallbacks.push(Fallback {
      name: need,
      bytes: 500 + rng.below(9_000),
      provides: [need],
      needs: helpers,
    })
  }

  fallbacks.push(Fallback { name: "helper", bytes: 2_000, provides: ["helper"], needs: [] })
  for provides in needs.chunks(8) {
    fallbacks.push(Fallback { name: "from-{provides[0]}", bytes: 25_000, provides, needs: [] })
  }

  Question { needs, visitors: natives.map(_ => 1 + rng.below(1_000)), natives, fallbacks }
}

test "a library of ninety fallbacks is searched to the end" {
  var rng = random.new(each(1, 2))
  (score, is_best) = draw_library(edit rng).search(each(40_000, 120_000, 200_000), usual_work_limit)
  expect is_best and score.visitors > 0
}

test "a library of ninety is searched to the end, if a site already loads a third of it" {
  seed: u32 = each(1, 2, 3)
  var rng = random.new(seed)
  var question = draw_library(edit rng)
  question.fallbacks = with_already_loaded(question.fallbacks, seed)
  (score, is_best) = question.search(each(20_000, 60_000, 100_000), usual_work_limit)
  expect is_best and score.visitors > 0
}

// Trades up from a start that ships nothing, for the versions that can be served.
fn Question.trade_up(self, max_bytes: Int, work_limit: Int) -> Score {
  serving_all = List.filled(@fallbacks.size, true)
  plan = trade_up(@within(max_bytes, work_limit), @start(), serving_all)
    else return @score(@fallbacks.filter(fallback => fallback.is_already_loaded))
  @score_of_plan(plan, max_bytes)
}

test "trading keeps to the budget, and mostly finds the best on small catalogs" {
  var rng = random.new(each(1, 2, 3)), tried = 0, matched = 0
  for round in 0..20 {
    var question = draw(edit rng, 8, if round % 10 == 0 { 70 } else { 8 })
    if round % 2 == 1 {
      question.fallbacks = with_already_loaded(question.fallbacks, u32(round))
    }

    servable = List.filled_by(question.natives.size, at => question.serves(at, question.fallbacks))
    question.natives = positions_in(servable).map(at => copy question.natives[at])
    question.visitors = positions_in(servable).map(at => question.visitors[at])

    scores = question.score_of_every_subset()
    for max_bytes in telling_budgets(scores) {
      tried += 1
      score = question.trade_up(max_bytes, 200_000)
      if score.visitors == best_within(scores, max_bytes).visitors { matched += 1 }
    }
  }

  expect tried >= 50 and matched * 100 >= tried * 95
}
