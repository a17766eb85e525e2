// A slow, plain version of the service, written from SPEC.md, NOTES.md and README.md. It imports
// none of the program, not even its types, so that one slip can't change both.
import json { Json }

// In the order of their release, which isn't that of their text.
pub const versions: List<Text> = ["1.9", "1.10", "9", "10", "10.0.1"]

pub data Script { bytes: Int, provides: List<Text>, needs: List<Text> }
pub Script is Json

// A version is its position in `versions`.
pub data Model {
  features: Set<Text> = Set(),
  releases: Set<(Text, Int)> = Set(),
  support: Map<(Text, Text, Int), Text> = Map(),  // By feature, browser and version.
  components: Map<Text, List<Text>> = Map(),
  scripts: Map<Text, Script> = Map(),
  already_loaded: Set<Text> = Set(),  // The scripts that the adopter who is asking has anyway.
}

// `browser` and `version` are how an adopter spells `release`.
pub data Visit { release: (Text, Int), browser: Text, version: Text, visitors: Int }

pub data Answer {
  visitors: Map<Text, Int>,
  shipment: Shipment,
  blockers: List<Blocker>,
  audience: List<Line>,
  budget: Budget? = none,
}

pub Answer is Json

pub data Shipment { bytes: Int, is_smallest: Bool, fallbacks: List<Shipped> }
pub data Shipped { name: Text, bytes: Int, visitors: Int }
pub data Blocker { feature: Text, visitors: Int, sole_blocker_for: Int, needed_by: List<Text> }

pub data Budget { max_bytes: Int, bytes_for_all: Int, left_out: Int, serves_most: Bool }

pub data Line {
  browser: Text,
  version: Text,
  visitors: Int,
  outcome: Text,
  is_recorded: Bool,
  load: List<Text>? = none,
  run_order: List<Text>? = none,
  blocked_by: List<Text>? = none,
  in_doubt: List<Text>? = none,
  is_left_out: Bool? = none,
}

// Returns none if the records don't tell.
fn Model.is_native(self, feature: Text, release: (Text, Int)) -> Bool? {
  (browser, version) = release
  for earlier in reverse 0..version + 1 {
    if @support.get((feature, browser, earlier)) is some(status) { return status == "supported" }
  }

  for later in version + 1..versions.size {
    status = @support.get((feature, browser, later)) else continue
    return if status == "supported" { false } else { none }
  }

  none
}

fn Model.natives(self, release: (Text, Int), guess: Bool) -> List<Text> {
  @features.keys().filter(feature => @is_native(feature, release) else guess)
}

// The needs that aren't met if these scripts are shipped.
fn Model.unmet(self, needs: [Text], natives: [Text], shipped: [Text]) -> List<Text> {
  working = @working(natives, @already_loaded.keys() + shipped)
  needs.filter(need => not working.has(need))
}

fn Model.working(self, natives: [Text], scripts: [Text]) -> List<Text> {
  var working = copy natives
  for _ in scripts {
    for name in scripts {
      if @scripts[name].is_useful(working) { working.extend(@scripts[name].provides) }
    }
  }

  working
}

fn Script.is_useful(self, working: [Text]) -> Bool {
  @needs.all(need => working.has(need)) and not @provides.all(feature => working.has(feature))
}

// A line, without its orders of loading.
fn Model.line(self, needs: [Text], visit: Visit) -> Line {
  line = Line {
    browser: visit.browser,
    version: visit.version,
    visitors: visit.visitors,
    outcome: "unknown",
    is_recorded: @releases.has(visit.release),
  }

  if not line.is_recorded { return line }

  at_worst = @natives(visit.release, false)
  if needs.all(need => at_worst.has(need)) { return Line { ..line, outcome: "fully_served" } }

  blocked_by = @unmet(needs, @natives(visit.release, true), @scripts.keys())
  if not blocked_by.is_empty() { return Line { ..line, outcome: "unsupported", blocked_by } }

  in_doubt = @unmet(needs, at_worst, @scripts.keys())
  if in_doubt.is_empty() { Line { ..line, outcome: "degraded" } } else { Line { ..line, in_doubt } }
}

fn Model.subsets(self) -> List<List<Text>> {
  var subsets: List<List<Text>> = [[]]
  for name, _ in @scripts {
    if not @already_loaded.has(name) { subsets += subsets.map(subset => subset + [copy name]) }
  }

  subsets
}

// Tries every subset of the scripts.
fn Model.fewest_bytes(self, needs: [Text], to_serve: [List<Text>]) -> Int {
  @subsets()
      .filter(subset => to_serve.all(natives => @unmet(needs, natives, subset).is_empty()))
      .map(subset => subset.sum(name => @scripts[name].bytes))
      .min()
    else panic("all of the scripts together serve a degraded version")
}

// The most of these visitors that any subset within the budget serves, and the fewest bytes for
// that many.
fn Model.best_within(self, max_bytes: Int, needs: [Text], visits: [Visit]) -> (Int, Int) {
  groups = visits.map(visit => (@natives(visit.release, false), visit.visitors))
  var most = 0, fewest = 0
  for subset in @subsets() {
    bytes = subset.sum(name => @scripts[name].bytes)
    if bytes > max_bytes { continue }

    served = groups.filter(group => @unmet(needs, group.0, subset).is_empty()).sum(group => group.1)
    if served > most or (served == most and bytes < fewest) {
      most = served
      fewest = bytes
    }
  }

  (most, fewest)
}

// Whether the scripts, in this order, can each run and then meet every need. Those that are already
// loaded run as soon as they can.
fn Model.serves(self, order: [Text], needs: [Text], natives: [Text]) -> Bool {
  var working = @working(natives, @already_loaded.keys())
  for name in order {
    if not @scripts[name].needs.all(need => working.has(need)) { return false }
    working = @working(working + @scripts[name].provides, @already_loaded.keys())
  }

  needs.all(need => working.has(need))
}

fn Model.expect_good_order(self, order: [Text], needs: [Text], natives: [Text], shipped: [Text]) {
  expect order.all(name => shipped.has(name)) and @serves(order, needs, natives)
  for at, _ in order {
    expect not @serves(order[..at] + order[at + 1..], needs, natives)
  }
}

// The features that work once a page has run each script once, in this order. Returns none if it
// comes to one whose needs aren't met.
fn Model.after_running(self, order: [Text], before: [Text]) -> List<Text>? {
  var working = copy before
  for name in order {
    if not @scripts[name].needs.all(need => working.has(need)) { return none }
    working.extend(@scripts[name].provides)
  }

  working
}

fn Model.page_works(self, order: [Text], needs: [Text], before: [Text]) -> Bool {
  @after_running(order, before) is some(working) and needs.all(need => working.has(need))
}

// Whether it provides one of the needs, or a need of another script that bears on them.
fn Model.bears_on(self, needs: [Text], name: Text) -> Bool {
  var wanted = Set.of(needs)
  for _ in 0..@scripts.size {
    for _, script in @scripts {
      if script.provides.any(feature => wanted.has(feature)) { wanted.extend(script.needs) }
    }
  }

  @scripts[name].provides.any(feature => wanted.has(feature))
}

// A page runs `run_order` as given, or if there's none, the already loaded scripts and then `load`.
fn Model.expect_working_page(self, line: Line, needs: [Text], natives: [Text]) {
  load = copy line.load else []
  expect (line.run_order is none)
    == @page_works(load, needs, @working(natives, @already_loaded.keys()))

  order = line.run_order else return
  expect @page_works(order, needs, natives)
  expect order.filter(name => not @already_loaded.has(name)) == load

  // Each already loaded one adds something, and none that could is put off or left out.
  relevant = @already_loaded.keys().filter(name => @bears_on(needs, name))
  for step in 0..=order.size {
    working = @after_running(order[..step], natives) else panic("the whole order ran")
    useful = relevant.filter(name => @scripts[name].is_useful(working))
    if order.get(step) is some(name) and @already_loaded.has(name) {
      expect useful.has(name)
    } else {
      expect useful == []
    }
  }
}

fn visitors(lines: [Line], counts: fn(Line) -> Bool) -> Int {
  lines.filter(line => counts(line)).sum(line => line.visitors)
}

fn Model.blockers(self, components: [Text], needs: [Text], lines: [Line]) -> List<Blocker> {
  all = needs.map(feature => Blocker {
    feature,
    visitors: visitors(lines, line => line.blocked_by is some(features) and features.has(feature)),
    sole_blocker_for: visitors(lines, line => line.blocked_by is some([only]) and only == feature),
    needed_by: Set.of(components).keys().filter(name => @components[name].has(feature)).sorted(),
  })

  all.filter(blocker => blocker.visitors > 0).sorted_by(blocker => -blocker.visitors)
}

fn Model.needs(self, components: [Text]) -> List<Text> {
  Set.of(components.flat_map(name => copy @components[name])).keys().sorted()
}

// Checks every field of a report. Shipments can tie, and several orders of loading can work, so
// those two are taken from the answer once they've been checked.
pub fn Model.expect_answer(
  self,
  components: [Text],
  audience: [Visit],
  answer: Answer,
  max_bytes: Int? = none,
) {
  @expect_valid_answer(components, audience, answer, max_bytes)

  needs = @needs(components)
  degraded =
    audience.filter(visit => visit.visitors > 0 and @line(needs, visit).outcome == "degraded")
  bytes_for_all = @fewest_bytes(needs, degraded.map(visit => @natives(visit.release, false)))
  expect answer.shipment.is_smallest
  if max_bytes is some(limit) {
    expect answer.budget?.bytes_for_all == bytes_for_all and answer.budget?.serves_most == true
    expect (answer.visitors["degraded"], answer.shipment.bytes)
      == @best_within(limit, needs, degraded)
  } else {
    expect answer.shipment.bytes == bytes_for_all
  }
}

// Checks all that holds even if a search has stopped short.
pub fn Model.expect_valid_answer(
  self,
  components: [Text],
  audience: [Visit],
  answer: Answer,
  max_bytes: Int?,
) {
  needs = @needs(components)
  shipped = Set.of(answer.shipment.fallbacks.map(fallback => copy fallback.name)).keys().sorted()
  expect not @already_loaded.any(name => shipped.has(name))

  var lines = List<Line>(), to_serve = List<List<Text>>()
  for at, visit in audience.filter(visit => visit.visitors > 0) {
    var line = @line(needs, visit)
    if line.outcome == "degraded" and max_bytes is not none {
      line = @with_only(shipped).line(needs, visit)
      if line.outcome != "degraded" { line.is_left_out = true }
    }

    if line.outcome == "degraded" {
      order = copy answer.audience[at].load else []
      @expect_good_order(order, needs, @natives(visit.release, false), shipped)
      line.load = order
      line.run_order = answer.audience[at].run_order
      @expect_working_page(line, needs, @natives(visit.release, false))
      to_serve.push(@natives(visit.release, false))
    }

    lines.push(line)
  }

  expect answer.audience == lines
  expect answer.blockers == @blockers(components, needs, lines)

  var totals = Map<Text, Int>()
  totals["total"] = audience.sum(visit => visit.visitors)
  for outcome in ["fully_served", "degraded", "unsupported", "unknown"] {
    totals[outcome] = visitors(lines, line => line.outcome == outcome)
  }

  expect answer.visitors == totals
  expect answer.shipment.fallbacks == shipped.map(name => Shipped {
    name,
    bytes: @scripts[name].bytes,
    visitors: visitors(lines, line => line.load is some(order) and order.has(name)),
  })

  expect answer.shipment.bytes == shipped.sum(name => @scripts[name].bytes)
  for spare in shipped {
    rest = shipped.filter(name => name != spare)
    expect to_serve.any(natives => not @unmet(needs, natives, rest).is_empty())
  }

  expect answer.budget?.max_bytes == max_bytes
  if answer.budget is some(budget) {
    expect answer.shipment.bytes <= budget.max_bytes
    expect budget.left_out == visitors(lines, line => line.is_left_out == true)
  }
}

// The fewest visitors that a budget may serve, given the answer without one. It takes the degraded
// lines, most visitors first and ties in order, and keeps each load if all that's kept still fits.
pub fn Model.floor_within(
  self,
  max_bytes: Int,
  components: [Text],
  audience: [Visit],
  usual: Answer,
) -> Int {
  var kept = Set<Text>()
  for line in usual.audience.sorted_by(line => -line.visitors) {
    more = kept.union(Set.of(line.load else []))
    if more.keys().sum(name => @scripts[name].bytes) <= max_bytes { kept = more }
  }

  only_kept = @with_only(kept.keys())
  visitors(
    audience.map(visit => only_kept.line(@needs(components), visit)),
    line => line.outcome == "degraded",
  )
}

fn Model.with_only(self, shipped: [Text]) -> Model {
  scripts = @already_loaded.keys() + shipped
  Model { ..self, scripts: Map.of(scripts, name => (copy name, copy @scripts[name])) }
}
