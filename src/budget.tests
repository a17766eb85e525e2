// The catalogs in scenes/drawn.tests seldom have to choose between groups. These are drawn so that
// they do.
import json
import random
import ./catalog { Browser, Catalog, Component }
import ./examples
import ./fallback { Fallback }
import ./model { Answer, Model, Script, Visit }
import ./report { Group }
import ./support { Record, Status }
import ./version { Version }

const features: List<Text> = ["a", "b", "c", "d", "e", "f", "helper"]
const components: List<Text> = ["page"]

data Question { model: Model, visits: List<Visit> }

fn draw_features(edit rng: random.Rng, count: Int) -> List<Text> {
  List.filled_by(Size(count), _ => copy features[rng.below(features.size)])
}

fn draw(edit rng: random.Rng, script_count: Size) -> Question {
  var drawn = Model { features: Set.of(features) }, visits = List<Visit>()
  drawn.components["page"] = copy features[..6]
  for browser in ["zephyr", "comet"] {
    for at, version in model.versions {
      release: (Text, Int) = (browser, at)
      drawn.releases.add(release)
      visits.push(Visit { release, browser, version, visitors: [0, 1, 2, 3, 30][rng.below(5)] })
      for feature in draw_features(edit rng, 5) {
        drawn.support[(feature, browser, at)] = if rng.below(4) == 0 {
          "broken"
        } else {
          "supported"
        }
      }
    }
  }

  for at in 0..script_count {
    provides = draw_features(edit rng, rng.below(2)) + [copy features[at % features.size]]
    needs = draw_features(edit rng, rng.below(3) / 2)
    drawn.scripts["script-{at}"] = Script { bytes: provides.size * rng.below(6), provides, needs }
  }

  Question { model: drawn, visits }
}

// The site already loads a few of the scripts. Most of those have a need, so they may have to wait.
fn draw_for_site(edit rng: random.Rng, script_count: Size) -> Question {
  var question = draw(edit rng, script_count)
  for _ in 0..1 + rng.below(4) {
    name = "script-{rng.below(script_count)}"
    question.model.already_loaded.add(name)
    question.model.scripts[name].needs += draw_features(edit rng, rng.below(2))
  }

  question
}

fn version_at(at: Int) -> Version { examples.version(model.versions[at]) }

fn Question.records(self) -> Catalog {
  var browsers = Map<Text, Browser>()
  for (browser, at) in @model.releases {
    browsers.get_or_insert(browser, Browser {}).versions.add(version_at(at))
  }

  for (feature, browser, at), word in @model.support {
    status = Status.from_name(word) else panic("not a status")
    browsers[browser].histories.get_or_insert(feature, [])
      .push(Record { version: version_at(at), status })
  }

  fallbacks = @model.scripts.map((name, it) => Fallback {
    name,
    bytes: it.bytes,
    provides: it.provides,
    needs: it.needs,
    is_already_loaded: @model.already_loaded.has(name),
  })

  // The route passes on only what bears on the question, which a `run_order` relies on.
  relevant = catalog.relevant_fallbacks(@model.components["page"], fallbacks)
  Catalog {
    components: @model.components.map((name, needs) => Component { name, needs }),
    fallbacks: fallbacks.filter(it => relevant.has(it) or not it.is_already_loaded),
    browsers,
  }
}

fn Question.ask(self, max_bytes: Int, work_limit: Int = 0) -> Answer {
  audience =
    @visits.map(it => Group { browser: it.browser, version: it.version, visitors: it.visitors })
  json.decode_strict<Answer>(
    json.encode(report.make_within(@records(), audience, max_bytes, work_limit))
  )
}

test "a line keeps its load for as long as all of that is shipped" {
  var rng = random.new(each(1, 2, 3))
  for _ in 0..12 {
    question = draw(edit rng, 12)
    usual = question.ask(1_000)
    answer = question.ask(max(usual.shipment.bytes - 1, 0))
    for at, line in usual.audience {
      if (line.load else []).all(name => answer.shipment.fallbacks.any(it => it.name == name)) {
        expect answer.audience[at] == line
      }
    }
  }
}

test "reports agree with the plain model, under each budget that changes the shipment" {
  work_limit = each(0, 100_000_000)
  var rng = random.new(each(1, 2, 3)), partly_served = 0
  for _ in 0..12 {
    question = draw(edit rng, Size(6 + rng.below(4)))
    var max_bytes = 1_000
    while max_bytes >= 0 {
      answer = question.ask(max_bytes, work_limit)
      question.model.expect_answer(components, question.visits, answer, max_bytes)
      if answer.budget?.left_out != 0 and answer.shipment.bytes > 0 { partly_served += 1 }
      max_bytes = answer.shipment.bytes - 1
    }
  }

  expect partly_served >= 10
}

test "a search that stops short still gives a valid report, and does as well as keeping loads" {
  var rng = random.new(each(1, 2, 3)), stopped = 0, improved = 0
  for _ in 0..25 {
    question = draw(edit rng, Size(13 + rng.below(12)))
    usual = question.ask(1_000)
    for max_bytes in 0..usual.shipment.bytes {
      floor = question.model.floor_within(max_bytes, components, question.visits, usual)
      best = question.ask(max_bytes, work_limit: 100_000_000)
      expect best.budget?.serves_most == true and best.shipment.is_smallest
      if best.visitors["degraded"] > floor { improved += 1 }

      for work_limit in [0, 2_000] {
        answer = question.ask(max_bytes, work_limit)
        question.model.expect_valid_answer(components, question.visits, answer, max_bytes)
        expect floor <= answer.visitors["degraded"] <= best.visitors["degraded"]
        if answer.budget?.serves_most == true {
          expect answer.visitors["degraded"] == best.visitors["degraded"]
        } else {
          stopped += 1
        }
      }
    }
  }

  expect stopped >= 10 and improved >= 10
}

test "reports agree with the plain model, for a site that already loads some fallbacks" {
  work_limit = each(0, 100_000_000)
  var rng = random.new(each(1..10)), partly_served = 0, reordered = 0
  for _ in 0..20 {
    question = draw_for_site(edit rng, Size(7 + rng.below(4)))
    var max_bytes = 1_000
    while max_bytes >= 0 {
      answer = question.ask(max_bytes, work_limit)
      question.model.expect_answer(components, question.visits, answer, max_bytes)
      if answer.budget?.left_out != 0 and answer.visitors["degraded"] > 0 { partly_served += 1 }
      reordered += answer.audience.count(line => line.run_order is not none)
      max_bytes = answer.shipment.bytes - 1
    }
  }

  expect partly_served >= 10 and reordered >= 10
}

test "a search that stops short still makes use of what's already loaded" {
  var rng = random.new(each(1, 2, 3)), stopped = 0
  for _ in 0..25 {
    question = draw_for_site(edit rng, Size(17 + rng.below(8)))
    usual = question.ask(1_000)
    for max_bytes in 0..usual.shipment.bytes {
      answer = question.ask(max_bytes, work_limit: 0)
      question.model.expect_valid_answer(components, question.visits, answer, max_bytes)
      expect answer.visitors["degraded"]
        >= question.model.floor_within(max_bytes, components, question.visits, usual)
      if answer.budget?.serves_most == false { stopped += 1 }
    }
  }

  expect stopped >= 10
}
