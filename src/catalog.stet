// The part of the records that one report draws on.
import json { Json }
import sql { Row }
import ./loading { Fallback }
import ./name { Name }
import ./support { Record }
import ./verdict { Abilities }
import ./version { Version }

pub data Component is Json, Row { name: Text, needs: List<Text> }

pub data Browser {
  versions: Set<Version> = Set(),
  histories: Map<Text, List<Record>> = Map(),  // By feature.
}

pub data Catalog {
  components: List<Component>,
  fallbacks: List<Fallback>,
  browsers: Map<Text, Browser>,
}

pub spec fn is_needed(components: [Component], feature: Text) -> Bool {
  any component in components { component.needs.has(feature) }
}

// The features that any of the components needs, in order of name.
pub fn needs_of(components: [Component]) -> List<Text> {
  claim every feature: Text { result.has(feature) == is_needed(components, feature) }

  var needs = Set<Text>()
  for at, component in components {
    invariant every feature: Text { needs.has(feature) == is_needed(components[..at], feature) }

    needs.extend(component.needs)
  }

  needs.into_list().sorted()
}

pub spec fn is_in_play(needs: [Text], fallbacks: [Fallback], feature: Text) -> Bool {
  needs.has(feature) or any fallback in fallbacks {
    fallback.needs.has(feature) or fallback.provides.has(feature)
  }
}

// The features whose support can affect a report.
pub fn features_in_play(needs: [Text], fallbacks: [Fallback]) -> List<Text> {
  claim every feature: Text { result.has(feature) == is_in_play(needs, fallbacks, feature) }

  var features = Set.of(needs)
  for at, fallback in fallbacks {
    invariant every feature: Text {
      features.has(feature) == is_in_play(needs, fallbacks[..at], feature)
    }

    features.extend(fallback.needs + fallback.provides)
  }

  features.into_list()
}

// The fallbacks that provide one of the needs, or a need of another such fallback. Each comes after
// those that it may rely on, unless they form a circle, so that loading takes few passes.
pub fn relevant_fallbacks(needs: [Text], fallbacks: [Fallback]) -> List<Fallback> {
  var walk = Walk {}
  for at, fallback in fallbacks {
    for feature in fallback.provides { walk.providers.get_or_insert(feature, []).push(at) }
  }

  walk.visit(needs, fallbacks)
  walk.finished.map(at => copy fallbacks[at])
}

data Walk {
  providers: Map<Text, List<Size>> = Map(),  // A feature is removed once it's been visited.
  started: Set<Size> = Set(),
  finished: List<Size> = [],
}

// allow(may-not-terminate): each level starts a new fallback, so their quota limits the depth.
fn Walk.visit(edit self, needs: [Text], fallbacks: [Fallback]) {
  for need in needs {
    for at in @providers.swap_remove(need) else continue {
      if not @started.add(at) { continue }
      @visit(fallbacks[at].needs, fallbacks)
      @finished.push(at)
    }
  }
}

// The name that a browser would be recorded under, given what an adopter calls it.
pub fn browser_name(text: Str) -> Name? { Name.of(text.lower_ascii()) }

// A recorded version of a browser.
pub spec data Release { browser: Browser, version: Version }

// The recorded version that an adopter means, if there is one.
pub spec fn Catalog.release(self, browser_text: Str, version_text: Str) -> Release? {
  browser = try @browsers.get(try browser_name(browser_text))
  version = try Version.parse(version_text)
  if browser.versions.has(version) { Release { browser, version } } else { none }
}

// Whether a gap in the records counts against a feature, or for it.
pub type Outlook = certain | possible

// Whether this version has the feature by itself.
pub spec fn Release.has(self, outlook: Outlook, feature: Text) -> Bool {
  history = @browser.histories.get(feature) else return outlook == :possible
  support.is_present(history, @version)
    or (outlook == :possible and support.is_unknown(history, @version))
}

// Whether `abilities` is just what the records say of these features.
pub spec fn Release.matches(self, abilities: Abilities, features: [Text]) -> Bool {
  every feature: Text {
    abilities.certain.has(feature) == (features.has(feature) and @has(:certain, feature))
      and abilities.possible.has(feature) == (features.has(feature) and @has(:possible, feature))
  }
}

// Which of the features a version has. The browser and the version are as an adopter wrote them.
// Returns none if that version isn't recorded, since its neighbors may differ from it.
pub fn Catalog.abilities(
  self,
  browser_text: Str,
  version_text: Str,
  features: [Text],
) -> Abilities? {
  claim if @release(browser_text, version_text) is some(release) {
    result is some(abilities) and release.matches(abilities, features)
  } else {
    result is none
  }

  browser = try @browsers.get(try browser_name(browser_text))
  version = try Version.parse(version_text)
  if not browser.versions.has(version) { return none }
  browser.abilities(version, features)
}

fn Browser.abilities(self, version: Version, features: [Text]) -> Abilities {
  claim Release { browser: self, version }.matches(result, features)

  // A feature that's recorded as broken in this version doesn't count, even as a possibility.
  claim every feature, history in @histories {
    if history.any(record => record.version == version and record.status == :broken) {
      not result.certain.has(feature) and not result.possible.has(feature)
    }
  }

  var abilities = Abilities { certain: Set(), possible: Set() }
  for feature in features {
    found = if @histories.get(feature) is some(history) {
      support.support_in(history, version)
    } else {
      :unknown
    }

    if found == :present { abilities.certain.add(feature) }
    if found != :absent { abilities.possible.add(feature) }
  }

  abilities
}
