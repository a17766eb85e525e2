// What a report has to say, in terms of the records alone. None of this runs. report.stet is proved
// to follow it, and proofs/rules.stet has the reasoning.
part proofs/rules

import ./catalog { Catalog, Outlook, Release, is_in_play, is_needed, is_wanted }
import ./fallback { Fallback }
import ./loading
import ./report { Line, Shipment }
import ./verdict { Verdict }

// Whether the feature works in a version that has loaded these fallbacks.
pub spec fn works(release: Release, outlook: Outlook, loaded: [Fallback], feature: Text) -> Bool {
  release.has(outlook, feature) or any fallback in loaded { fallback.provides.has(feature) }
}

// Whether each fallback's needs are met, by the version or by a fallback before it.
pub spec fn runs(release: Release, outlook: Outlook, order: [Fallback]) -> Bool {
  every step in 0..order.size {
    every need in order[step].needs { works(release, outlook, order[..step], need) }
  }
}

// Whether there's an order to load some of the fallbacks in that makes the feature work.
pub spec fn can_work(
  release: Release,
  outlook: Outlook,
  fallbacks: [Fallback],
  feature: Text,
) -> Bool {
  any order: List<Fallback> {
    (every fallback in order { fallbacks.has(fallback) })
      and runs(release, outlook, order)
      and works(release, outlook, order, feature)
  }
}

// Whether a component needs the feature, and nothing that's recorded can make it work.
pub spec fn is_unmet(records: Catalog, release: Release, outlook: Outlook, feature: Text) -> Bool {
  is_needed(records.components, feature)
    and not can_work(release, outlook, records.fallbacks, feature)
}

pub spec fn are_unmet(
  records: Catalog,
  release: Release,
  outlook: Outlook,
  features: [Text],
) -> Bool {
  every feature: Text {
    features.has(feature) == is_unmet(records, release, outlook, feature)
  }
}

pub spec fn can_be_served(records: Catalog, release: Release, outlook: Outlook) -> Bool {
  every feature: Text { not is_unmet(records, release, outlook, feature) }
}

pub spec fn needs_no_fallback(records: Catalog, release: Release) -> Bool {
  every feature: Text {
    if is_needed(records.components, feature) { release.has(:certain, feature) }
  }
}

pub spec fn is_right_verdict(records: Catalog, release: Release, verdict: Verdict) -> Bool {
  match verdict {
    :fully_served => needs_no_fallback(records, release)
    :degraded =>
      can_be_served(records, release, :certain) and not needs_no_fallback(records, release)
    :unsupported(blockers) => blockers.size > 0 and are_unmet(records, release, :possible, blockers)
    :unknown(in_doubt) => in_doubt.size > 0
      and are_unmet(records, release, :certain, in_doubt)
      and can_be_served(records, release, :possible)
  }
}

// What the page still has to load, of these fallbacks.
pub spec fn names_to_load(order: [Fallback]) -> [Text] {
  order.filter(fallback => not fallback.is_already_loaded).map(fallback => fallback.name)
}

// Whether a line tells a page to run its fallbacks in this order. Without a `run_order`, the
// already loaded ones come first.
pub spec fn is_told(order: [Fallback], load: [Text], run_order: List<Text>?) -> Bool {
  names = run_order else return load == names_to_load(order) and has_already_loaded_first(order)
  load == names_to_load(order) and names == order.map(fallback => fallback.name)
}

pub spec fn has_already_loaded_first(order: [Fallback]) -> Bool {
  every step in 1..order.size {
    if order[step].is_already_loaded { order[step - 1].is_already_loaded }
  }
}

// Whether a page that does as it's told runs recorded fallbacks that are sure to meet every need.
pub spec fn is_right_load(
  records: Catalog,
  release: Release,
  load: [Text],
  run_order: List<Text>?,
) -> Bool {
  any order: List<Fallback> {
    is_told(order, load, run_order) and serves(records, release, order)
  }
}

pub spec fn serves(records: Catalog, release: Release, order: [Fallback]) -> Bool {
  (every fallback in order { records.fallbacks.has(fallback) })
    and runs(release, :certain, order)
    and every feature: Text {
      if is_needed(records.components, feature) { works(release, :certain, order, feature) }
    }
}

pub spec fn is_at_hand(shipment: Shipment, fallback: Fallback) -> Bool {
  fallback.is_already_loaded or shipment.has(fallback.name)
}

// Whether the version can't be served from the shipment and what's already loaded, without the
// fallback that has this name.
pub spec fn depends_on(records: Catalog, release: Release, shipment: Shipment, name: Text) -> Bool {
  every order: List<Fallback> {
    if every fallback in order { fallback.name != name and is_at_hand(shipment, fallback) } {
      not serves(records, release, order)
    }
  }
}

// Whether some of the degraded visitors depend on that fallback.
pub spec fn is_depended_on(
  records: Catalog,
  shipment: Shipment,
  lines: [Line],
  name: Text,
) -> Bool {
  any line in lines {
    line.outcome == :degraded
      and records.release(line.browser, line.version) is some(release)
      and depends_on(records, release, shipment, name)
  }
}

pub spec fn has_none_to_spare(records: Catalog, shipment: Shipment, lines: [Line]) -> Bool {
  every shipped in shipment.fallbacks { is_depended_on(records, shipment, lines, shipped.name) }
}

pub spec fn ships_nothing_again(records: Catalog, shipment: Shipment) -> Bool {
  every fallback in records.fallbacks {
    if fallback.is_already_loaded { not shipment.has(fallback.name) }
  }
}

// The table's primary key sees to this.
pub spec fn have_distinct_names(fallbacks: [Fallback]) -> Bool {
  every one in fallbacks {
    every other in fallbacks {
      if one.name == other.name { one == other }
    }
  }
}

// A line has the right outcome, the lists that go with it, and no other list.
pub spec fn is_right_line(records: Catalog, line: Line) -> Bool {
  if line.run_order is not none and line.outcome != :degraded { return false }

  details = (line.outcome, line.load, line.blocked_by, line.in_doubt)
  release = records.release(line.browser, line.version)
    else return not line.is_recorded and details is (:unknown, none, none, none)

  line.is_recorded and match details {
    (:fully_served, none, none, none) => is_right_verdict(records, release, :fully_served)
    (:degraded, some(names), none, none) => is_right_verdict(records, release, :degraded)
      and is_right_load(records, release, names, line.run_order)
    (:unsupported, none, some(needs), none) =>
      is_right_verdict(records, release, :unsupported(needs))
    (:unknown, none, none, some(needs)) => is_right_verdict(records, release, :unknown(needs))
    else => false
  }
}

// Whether these are the recorded fallbacks that are shipped or already loaded.
pub spec fn are_at_hand(records: Catalog, shipment: Shipment, fallbacks: [Fallback]) -> Bool {
  (every fallback in fallbacks {
    records.fallbacks.has(fallback) and is_at_hand(shipment, fallback)
  })
    and (every fallback in records.fallbacks {
      if fallback.is_already_loaded { fallbacks.has(fallback) }
    })
    and every shipped in shipment.fallbacks {
      any fallback in fallbacks { fallback.name == shipped.name }
    }
}

// A line that's left out would be degraded, but isn't served if the fallbacks at hand are the only
// ones recorded, and it says what it would then.
pub spec fn is_rightly_left_out(records: Catalog, shipment: Shipment, line: Line) -> Bool {
  line.is_left_out == true
    and line.outcome is :unsupported | :unknown
    and records.release(line.browser, line.version) is some(release)
    and is_right_verdict(records, release, :degraded)
    and any narrowed: Catalog {
      is_narrowed(narrowed, records)
        and are_at_hand(records, shipment, narrowed.fallbacks)
        and is_right_line(narrowed, line)
    }
}

// Whether the two differ only in that the first has just some of the fallbacks.
pub spec fn is_narrowed(narrowed: Catalog, records: Catalog) -> Bool {
  narrowed.components == records.components
    and identical(narrowed.browsers, records.browsers)
    and every fallback in narrowed.fallbacks { records.fallbacks.has(fallback) }
}

pub spec fn are_needs_of(records: Catalog, needs: [Text]) -> Bool {
  every feature: Text { needs.has(feature) == is_needed(records.components, feature) }
}

// Whether `native` has just the features in play that the version is sure to have by itself.
pub spec fn is_native_of(
  records: Catalog,
  needs: [Text],
  release: Release,
  native: Set<Text>,
) -> Bool {
  every feature: Text {
    native.has(feature)
      == (is_in_play(needs, records.fallbacks, feature) and release.has(:certain, feature))
  }
}

// A report only reads the relevant fallbacks, the audience's browsers and the support of the
// features in play. A line that's right for those is right for all of the records.
pub proof fn the_rest_changes_nothing(excerpt: Catalog, whole: Catalog, needs: [Text], line: Line) {
  require are_needs_of(excerpt, needs) and are_needs_of(whole, needs)
  require catalog.are_enough(excerpt.fallbacks, whole.fallbacks, needs)
  require if whole.release(line.browser, line.version) is some(full) {
    excerpt.release(line.browser, line.version) is some(partial)
      and has_same_support(partial, full, needs, excerpt.fallbacks)
  } else {
    excerpt.release(line.browser, line.version) is none
  }

  require is_right_line(excerpt, line)
  claim is_right_line(whole, line)

  if whole.release(line.browser, line.version) is some(full)
      and excerpt.release(line.browser, line.version) is some(partial) {
    same_needs_are_unmet(excerpt, partial, whole, full, needs, :certain)
    same_needs_are_unmet(excerpt, partial, whole, full, needs, :possible)
    prove every order: List<Fallback> {
      if serves(excerpt, partial, order) { serves(whole, full, order) }
    } by {
      // An order of the kept fallbacks only depends on the features in play.
      runs_alike(partial, full, :certain, needs, excerpt.fallbacks, order)
    }
  }
}

pub spec fn has_same_support(
  partial: Release,
  full: Release,
  needs: [Text],
  kept: [Fallback],
) -> Bool {
  partial.version == full.version and every feature: Text {
    if is_in_play(needs, kept, feature) {
      partial.browser.histories.get(feature) == full.browser.histories.get(feature)
    }
  }
}

// ## Harm
// The definitions above could be wrong in the same way as the code. So these say what must never
// happen to an adopter, as far as they can in terms of single records.

// A feature that's broken in my version never passes as working. If the components need it, I'm not
// fully served. If they or a fallback that I load need it, a fallback before that provides it.
pub proof fn nothing_relies_on_a_broken_feature(records: Catalog, line: Line, feature: Text) {
  require is_right_line(records, line)
  require records.release(line.browser, line.version) is some(release)
    and release.browser.histories.get(feature) is some(history)
    and any record in history {
      record.version == release.version and record.status == :broken
    }

  claim if is_needed(records.components, feature) { line.outcome != :fully_served }
  claim if line.load is some(names) {
    any order: List<Fallback> {
      is_told(order, names, line.run_order) and stands_in_for(records, order, feature)
    }
  }
}

// Whether these are recorded fallbacks, which provide the feature before anything needs it.
pub spec fn stands_in_for(records: Catalog, order: [Fallback], feature: Text) -> Bool {
  (every fallback in order { records.fallbacks.has(fallback) })
    and (every step in 0..order.size {
      if order[step].needs.has(feature) {
        any earlier in order[..step] { earlier.provides.has(feature) }
      }
    })
    and if is_needed(records.components, feature) {
      any fallback in order { fallback.provides.has(feature) }
    }
}

// If a line has no `run_order`, I needn't know which already loaded fallbacks it counts on. I can
// run them in any order that works, until none has more to add, and then run `load`.
pub proof fn already_loaded_can_all_run_first(
  records: Catalog,
  line: Line,
  already_loaded: List<Fallback>,
) {
  require is_right_line(records, line) and line.outcome == :degraded and line.run_order is none
  require records.release(line.browser, line.version) is some(release)
    and is_all_that_can_run(records, release, already_loaded)
  claim records.release(line.browser, line.version) is some(release)
    and line.load is some(load)
    and any rest: List<Fallback> {
      load == rest.map(fallback => fallback.name)
        and serves(records, release, already_loaded + rest)
    }

  if records.release(line.browser, line.version) is some(release) and line.load is some(load) {
    prove every order: List<Fallback> {
      if is_told(order, load, none) and serves(records, release, order) {
        any rest: List<Fallback> {
          load == rest.map(fallback => fallback.name)
            and serves(records, release, already_loaded + rest)
        }
      }
    } by {
      if is_told(order, load, none) and serves(records, release, order) {
        already_loaded_do_as_much(records, release, already_loaded, order)
      }
    }
  }
}

// Whether these are already loaded fallbacks, which run, and leave none of those anything to add.
pub spec fn is_all_that_can_run(
  records: Catalog,
  release: Release,
  already_loaded: [Fallback],
) -> Bool {
  (every fallback in already_loaded {
    records.fallbacks.has(fallback) and fallback.is_already_loaded
  })
    and runs(release, :certain, already_loaded)
    and every fallback in records.fallbacks {
      if fallback.is_already_loaded
          and every need in fallback.needs { works(release, :certain, already_loaded, need) } {
        every feature in fallback.provides { works(release, :certain, already_loaded, feature) }
      }
    }
}

// If nobody has recorded anything of a feature in my browser, it's never said to shut me out, and
// I'm not called fully served by components that need it.
pub proof fn silence_is_not_an_answer(records: Catalog, line: Line, feature: Text) {
  require is_right_line(records, line)
  require if records.release(line.browser, line.version) is some(release) {
    not release.browser.histories.has(feature)
  }

  claim if line.blocked_by is some(blockers) { not blockers.has(feature) }
  claim if is_needed(records.components, feature) { line.outcome != :fully_served }

  if records.release(line.browser, line.version) is some(release) {
    prove runs(release, :possible, []) and works(release, :possible, [], feature)
  }
}

// If I'm called fully served, my browser has a record of supporting each need. So none of that
// hangs on a fallback, even one that the site already loads.
pub proof fn only_the_browser_serves_fully(records: Catalog, line: Line, feature: Text) {
  require is_right_line(records, line) and line.outcome == :fully_served
  require is_needed(records.components, feature)
  claim records.release(line.browser, line.version) is some(release)
    and release.browser.histories.get(feature) is some(history)
    and any record in history {
      record.status == :supported and record.version.rank <= release.version.rank
    }
}

// If anyone can name recorded fallbacks that are sure to serve my version, I'm counted as served.
pub proof fn nobody_is_turned_away(records: Catalog, line: Line, order: List<Fallback>) {
  require is_right_line(records, line)
  require records.release(line.browser, line.version) is some(release)
    and serves(records, release, order)
  claim line.outcome is :fully_served | :degraded

  if records.release(line.browser, line.version) is some(release) {
    prove can_be_served(records, release, :certain)
    prove can_be_served(records, release, :possible)
  }
}

// If I'm left out, nobody can name fallbacks that are sure to serve my version, and are shipped or
// already loaded.
pub proof fn nobody_is_left_out_needlessly(
  records: Catalog,
  shipment: Shipment,
  line: Line,
  order: List<Fallback>,
) {
  require have_distinct_names(records.fallbacks) and is_rightly_left_out(records, shipment, line)
  require every fallback in order { is_at_hand(shipment, fallback) }
  claim if records.release(line.browser, line.version) is some(release) {
    not serves(records, release, order)
  }

  prove every narrowed: Catalog {
    if is_narrowed(narrowed, records)
        and are_at_hand(records, shipment, narrowed.fallbacks)
        and is_right_line(narrowed, line)
        and records.release(line.browser, line.version) is some(release) {
      not serves(records, release, order)
    }
  } by {
    if records.release(line.browser, line.version) is some(release)
        and serves(records, release, order) {
      // Names are distinct, so a recorded fallback with a shipped name is the shipped one.
      prove every fallback in order { narrowed.fallbacks.has(fallback) }
      nobody_is_turned_away(narrowed, line, order)
    }
  }
}
