// Sends a server drawn changes and questions, and expects the replies that model.tests gives.
import json
import random
import server/scenarios { TestClient }
import ./asking { Group, Question }
import ../model { Answer, Model, Script, Visit }

const features: List<Text> = ["a", "b", "c", "d", "e"]
const browsers: List<Text> = ["zephyr", "comet"]

pub type Session { writer: TestClient, rng: random.Rng, model: Model = Model {} }

// Starts with a drawn catalog.
pub fn Session.new(writer: TestClient, seed: u32) -> Session {
  var session = Session { writer, rng: random.new(seed) }
  for feature in features { session.put_feature(feature) }
  for _ in 0..14 { session.put_version() }
  for _ in 0..18 { session.put_support() }
  for _ in 0..3 { session.put_component() }

  // With few fallbacks, versions are shut out. With many, there's a choice to make.
  for _ in 0..[2, 7, 12][seed % 3] { session.put_fallback() }
  session
}

// Any write, which may refer to something that isn't recorded, or delete something that's in use.
pub fn Session.change(edit self) {
  match @rng.below(12) {
    0 => @put_feature(@one_of(features))
    1 => @put_version()
    2 | 3 => @put_support()
    4 => @put_component()
    5 | 6 => @put_fallback()
    7 => @delete_feature()
    8 => @delete_version()
    9 => @delete_support()
    10 => {
      name = @component()
      @delete("/components/{name}", @model.components.swap_remove(name) is not none)
    }
    else => {
      name = @fallback()
      @delete("/fallbacks/{name}", @model.scripts.swap_remove(name) is not none)
    }
  }
}

fn Session.one_of(edit self, names: [Text]) -> Text { copy names[@rng.below(names.size)] }
fn Session.component(edit self) -> Text { "component-{@rng.below(3)}" }
fn Session.fallback(edit self) -> Text { "script-{@rng.below(7)}" }

fn Session.release(edit self) -> (Text, Int) {
  (@one_of(browsers), @rng.below(model.versions.size))
}

fn Session.some_features(edit self, fewest: Int, most: Int) -> List<Text> {
  count = fewest + @rng.below(most - fewest + 1)
  List.filled_by(count, _ => @one_of(features))
}

fn Session.delete(self, path: Str, exists: Bool) {
  expect @writer.delete(path).status() == if exists { 204 } else { 404 }
}

fn Session.put_feature(edit self, feature: Text) {
  expect @writer.put("/features/{feature}", `{}`).status() == 200
  @model.features.add(feature)
}

fn Session.delete_feature(edit self) {
  feature = @one_of(features)
  if @model.support.any((key, _) => key.0 == feature)
      or @model.components.any((_, needs) => needs.has(feature))
      or @model.scripts.any(
        (_, script) => script.needs.has(feature) or script.provides.has(feature)
      ) {
    expect @writer.delete("/features/{feature}").status() == 409
  } else {
    @delete("/features/{feature}", @model.features.swap_remove(feature))
  }
}

fn version_path(release: (Text, Int)) -> Text {
  "/browsers/{release.0}/versions/{model.versions[release.1]}"
}

fn Session.put_version(edit self) {
  release = @release()
  expect @writer.put(version_path(release), "").status() == 204
  @model.releases.add(release)
}

fn Session.delete_version(edit self) {
  release = @release()
  if @model.support.any((key, _) => key.1 == release.0 and key.2 == release.1) {
    expect @writer.delete(version_path(release)).status() == 409
  } else {
    @delete(version_path(release), @model.releases.swap_remove(release))
  }
}

fn support_path(key: (Text, Text, Int)) -> Text {
  "/features/{key.0}/support/{key.1}/{model.versions[key.2]}"
}

fn Session.put_support(edit self) {
  release = @release()
  key = (@one_of(features), copy release.0, release.1)
  status = @one_of(["supported", "supported", "supported", "broken", "missing"])
  is_valid = @model.features.has(key.0) and @model.releases.has(release)
  reply = @writer.put(support_path(key), json.object().put("status", status).finish())
  expect reply.status() == if is_valid { 200 } else { 404 }
  if is_valid { @model.support[key] = status }
}

fn Session.delete_support(edit self) {
  release = @release()
  key = (@one_of(features), copy release.0, release.1)
  @delete(support_path(key), @model.support.swap_remove(key) is not none)
}

fn Session.put_component(edit self) {
  (name, needs) = (@component(), @some_features(0, 3))
  is_valid = needs.all(need => @model.features.has(need))
  reply = @writer.put("/components/{name}", json.object().put("needs", needs).finish())
  expect reply.status() == if is_valid { 200 } else { 400 }
  if is_valid { @model.components[name] = needs }
}

fn Session.put_fallback(edit self) {
  name = @fallback()
  provides = @some_features(1, 2)
  needs = if @rng.below(3) == 0 { List<Text>() } else { @some_features(1, 2) }

  // One that stands alone tends to be larger, so that a chain of them is often the best choice.
  script = Script { bytes: @rng.below(if needs.is_empty() { 12 } else { 3 }), provides, needs }
  is_valid = (script.provides + script.needs).all(feature => @model.features.has(feature))
  reply = @writer.put("/fallbacks/{name}", json.encode(script))
  expect reply.status() == if is_valid { 200 } else { 400 }
  if is_valid { @model.scripts[name] = script }
}

fn Session.visit(edit self) -> Visit {
  release = @release()
  version = model.versions[release.1]
  is_respelled = @rng.below(4) == 0
  Visit {
    release,
    browser: if is_respelled { release.0.upper_ascii() } else { copy release.0 },
    version: if is_respelled and version.count(".") < 2 { "{version}.0" } else { copy version },
    visitors: [0, 1, 1, 2, 30, 1_000_000_000_000][@rng.below(6)],
  }
}

// A few names of fallbacks, which may repeat, or not be recorded.
pub fn Session.some_fallbacks(edit self) -> List<Text> {
  count = 1 + @rng.below(3)
  List.filled_by(count, _ => @fallback())
}

// Asks for a report, and then for the same within smaller and smaller budgets, and checks each.
// Returns no answers if it was rightly refused.
pub fn Session.ask(edit self, already_loaded: List<Text>? = none) -> List<Answer> {
  count = 1 + @rng.below(2)
  components = List.filled_by(count, _ => @component())
  visits = List.filled_by(8, _ => @visit())
  audience = visits.map(visit => Group {
    browser: visit.browser,
    version: visit.version,
    visitors: visit.visitors,
  })

  question = Question { components, audience, already_loaded }
  reply = question.ask()
  asked = Model { ..@model, already_loaded: Set.of(already_loaded else []) }
  is_valid = components.all(name => @model.components.has(name))
    and asked.already_loaded.all(name => @model.scripts.has(name))
  expect reply.status() == if is_valid { 200 } else { 400 }
  if not is_valid { return [] }

  usual = asking.report_in(reply)
  asked.expect_answer(components, visits, usual)

  // Each budget after the first is a byte too small for the shipment before it.
  var answers: List<Answer> = [usual], max_bytes = usual.shipment.bytes + @rng.below(2)
  while max_bytes >= 0 {
    answer = question.within(max_bytes).report()
    asked.expect_answer(components, visits, answer, max_bytes)
    if usual.shipment.bytes <= max_bytes { expect Answer { ..answer, budget: none } == usual }
    max_bytes = answer.shipment.bytes - 1
    answers.push(answer)
  }

  answers
}
