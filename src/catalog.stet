// The part of the records that one report draws on.
import json { Json }
import sql { Row }
import ./fallback { Fallback }
import ./name { Name }
import ./support { Record }
import ./verdict { Abilities }
import ./version { Version }

pub data Component is Json, Row { name: Text, needs: List<Text> }

pub data Browser {
  versions: Set<Version> = Set(),
  histories: Map<Text, List<Record>> = Map(),  // By feature.
}

pub data Catalog {
  components: List<Component>,
  fallbacks: List<Fallback>,
  browsers: Map<Text, Browser>,
}

pub spec fn is_needed(components: [Component], feature: Text) -> Bool {
  any component in components { component.needs.has(feature) }
}

// The features that any of the components needs, in order of name.
pub fn needs_of(components: [Component]) -> List<Text> {
  claim every feature: Text { result.has(feature) == is_needed(components, feature) }
  claim verdict.has_no_repeats(result)

  var needs = Set<Text>()
  for at, component in components {
    invariant every feature: Text { needs.has(feature) == is_needed(components[..at], feature) }

    needs.extend(component.needs)
  }

  needs.into_list().sorted()
}

pub spec fn is_in_play(needs: [Text], fallbacks: [Fallback], feature: Text) -> Bool {
  needs.has(feature) or any fallback in fallbacks {
    fallback.needs.has(feature) or fallback.provides.has(feature)
  }
}

// The features whose support can affect a report.
pub fn features_in_play(needs: [Text], fallbacks: [Fallback]) -> List<Text> {
  claim every feature: Text { result.has(feature) == is_in_play(needs, fallbacks, feature) }

  var features = Set.of(needs)
  for at, fallback in fallbacks {
    invariant every feature: Text {
      features.has(feature) == is_in_play(needs, fallbacks[..at], feature)
    }

    features.extend(fallback.needs + fallback.provides)
  }

  features.into_list()
}

// Whether the components or one of the fallbacks need the feature.
pub spec fn is_wanted(needs: [Text], fallbacks: [Fallback], feature: Text) -> Bool {
  needs.has(feature) or any fallback in fallbacks { fallback.needs.has(feature) }
}

// Whether `kept` are some of the fallbacks, and none of the rest provides anything that's wanted.
pub spec fn are_enough(kept: [Fallback], fallbacks: [Fallback], needs: [Text]) -> Bool {
  (every fallback in kept { fallbacks.has(fallback) }) and every fallback in fallbacks {
    every feature in fallback.provides {
      if is_wanted(needs, kept, feature) { kept.has(fallback) }
    }
  }
}

// The fallbacks that provide one of the needs, or a need of another such fallback. Each comes after
// those that it may rely on, unless they form a circle, so that few have to wait to be loaded.
pub fn relevant_fallbacks(needs: [Text], fallbacks: [Fallback]) -> List<Fallback> {
  claim are_enough(result, fallbacks, needs)

  var walk = Walk { providers: providers_of(fallbacks) }
  walk.visit(needs, fallbacks)
  walk.finished.map(at => copy fallbacks[at])
}

// For each feature, the positions of the fallbacks that provide it.
pub type Providers = Map<Text, List<Size>>

pub spec fn lists(providers: Providers, feature: Text, at: Int) -> Bool {
  providers.get(feature) is some(positions) and any position in positions { position == at }
}

pub fn providers_of(fallbacks: [Fallback]) -> Providers {
  claim every at, fallback in fallbacks {
    every feature in fallback.provides { lists(result, feature, at) }
  }

  var providers: Providers = Map()
  for at, fallback in fallbacks {
    invariant every done in 0..at {
      every feature in fallbacks[done].provides { lists(providers, feature, done) }
    }

    for next, feature in fallback.provides {
      invariant every done in 0..at {
        every other in fallbacks[done].provides { lists(providers, other, done) }
      }

      invariant every other in fallback.provides[..next] { lists(providers, other, at) }

      providers.get_or_insert(feature, []).push(at)
    }
  }

  providers
}

data Walk {
  providers: Providers,  // A feature is removed once it's been visited.
  started: Set<Size> = Set(),
  finished: List<Size> = [],
}

// Since `before`, each fallback that was started has been finished, and its needs visited.
spec fn Walk.follows(self, before: Walk, fallbacks: [Fallback]) -> Bool {
  (every feature: Text {
    not @providers.has(feature) or @providers.get(feature) == before.providers.get(feature)
  })
    and (every at: Size {
      if before.started.has(at) { @started.has(at) }
    })
    and (every at: Size {
      @finished.has(at)
        == (before.finished.has(at) or (@started.has(at) and not before.started.has(at)))
    })
    and every at: Size {
      if @started.has(at) and not before.started.has(at) {
        at < fallbacks.size and every need in fallbacks[at].needs { not @providers.has(need) }
      }
    }
}

// If the feature has been visited since `before`, all of its providers have been started.
spec fn Walk.has_covered(self, before: Walk, feature: Text) -> Bool {
  if not @providers.has(feature) and before.providers.get(feature) is some(positions) {
    every at in positions { @started.has(at) }
  } else {
    true
  }
}

// allow(may-not-terminate): each level starts a new fallback, so their quota limits the depth.
fn Walk.visit(edit self, needs: [Text], fallbacks: [Fallback]) {
  claim @follows(old self, fallbacks)
  claim every need in needs { not @providers.has(need) }
  claim every feature: Text { @has_covered(old self, feature) }

  for next, need in needs {
    invariant @follows(old self, fallbacks)
    invariant every done in needs[..next] { not @providers.has(done) }
    invariant every feature: Text { @has_covered(old self, feature) }

    positions = @providers.swap_remove(need) else continue
    for step, at in positions {
      invariant @follows(old self, fallbacks)
      invariant every done in needs[..next + 1] { not @providers.has(done) }
      invariant every feature: Text { feature == need or @has_covered(old self, feature) }
      invariant every done in positions[..step] { @started.has(done) }

      if not @started.add(at) { continue }
      @visit(fallbacks[at].needs, fallbacks)
      @finished.push(at)
    }
  }
}

// The name that a browser would be recorded under, given what an adopter calls it.
pub fn browser_name(text: Str) -> Name? { Name.of(text.lower_ascii()) }

// A recorded version of a browser.
pub spec data Release { browser: Browser, version: Version }

// The recorded version that an adopter means, if there is one.
pub spec fn Catalog.release(self, browser_text: Str, version_text: Str) -> Release? {
  browser = try @browsers.get(try browser_name(browser_text))
  version = try Version.parse(version_text)
  if browser.versions.has(version) { Release { browser, version } } else { none }
}

// Whether a gap in the records counts against a feature, or for it.
pub type Outlook = certain | possible

// Whether this version has the feature by itself.
pub spec fn Release.has(self, outlook: Outlook, feature: Text) -> Bool {
  history = @browser.histories.get(feature) else return outlook == :possible
  support.is_present(history, @version)
    or (outlook == :possible and support.is_unknown(history, @version))
}

// Whether `abilities` is just what the records say of these features.
pub spec fn Release.matches(self, abilities: Abilities, features: [Text]) -> Bool {
  every feature: Text {
    abilities.certain.has(feature) == (features.has(feature) and @has(:certain, feature))
      and abilities.possible.has(feature) == (features.has(feature) and @has(:possible, feature))
  }
}

// Which of the features a version has. The browser and the version are as an adopter wrote them.
// Returns none if that version isn't recorded, since its neighbors may differ from it.
pub fn Catalog.abilities(
  self,
  browser_text: Str,
  version_text: Str,
  features: [Text],
) -> Abilities? {
  claim if @release(browser_text, version_text) is some(release) {
    result is some(abilities) and release.matches(abilities, features)
  } else {
    result is none
  }

  browser = try @browsers.get(try browser_name(browser_text))
  version = try Version.parse(version_text)
  if not browser.versions.has(version) { return none }
  browser.abilities(version, features)
}

fn Browser.abilities(self, version: Version, features: [Text]) -> Abilities {
  claim Release { browser: self, version }.matches(result, features)

  // A feature that's recorded as broken in this version doesn't count, even as a possibility.
  claim every feature, history in @histories {
    if history.any(record => record.version == version and record.status == :broken) {
      not result.certain.has(feature) and not result.possible.has(feature)
    }
  }

  var abilities = Abilities { certain: Set(), possible: Set() }
  for feature in features {
    found = if @histories.get(feature) is some(history) {
      support.support_in(history, version)
    } else {
      :unknown
    }

    if found == :present { abilities.certain.add(feature) }
    if found != :absent { abilities.possible.add(feature) }
  }

  abilities
}
