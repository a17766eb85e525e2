// What a report has to say, in terms of the records alone. None of this runs. report.stet is proved
// to follow it, and proofs/rules.stet has the reasoning.
part proofs/rules

import ./catalog { Catalog, Outlook, Release, is_in_play, is_needed }
import ./loading { Fallback }
import ./report { Line }
import ./verdict { Verdict }

// Whether the feature works in a version that has loaded these fallbacks.
pub spec fn works(release: Release, outlook: Outlook, loaded: [Fallback], feature: Text) -> Bool {
  release.has(outlook, feature) or any fallback in loaded { fallback.provides.has(feature) }
}

// Whether each fallback's needs are met, by the version or by a fallback before it.
pub spec fn runs(release: Release, outlook: Outlook, order: [Fallback]) -> Bool {
  every step in 0..order.size {
    every need in order[step].needs { works(release, outlook, order[..step], need) }
  }
}

// Whether there's an order to load some of the fallbacks in that makes the feature work.
pub spec fn can_work(
  release: Release,
  outlook: Outlook,
  fallbacks: [Fallback],
  feature: Text,
) -> Bool {
  any order: List<Fallback> {
    (every fallback in order { fallbacks.has(fallback) })
      and runs(release, outlook, order)
      and works(release, outlook, order, feature)
  }
}

// Whether a component needs the feature, and nothing that's recorded can make it work.
pub spec fn is_unmet(records: Catalog, release: Release, outlook: Outlook, feature: Text) -> Bool {
  is_needed(records.components, feature)
    and not can_work(release, outlook, records.fallbacks, feature)
}

pub spec fn are_unmet(
  records: Catalog,
  release: Release,
  outlook: Outlook,
  features: [Text],
) -> Bool {
  every feature: Text {
    features.has(feature) == is_unmet(records, release, outlook, feature)
  }
}

pub spec fn can_be_served(records: Catalog, release: Release, outlook: Outlook) -> Bool {
  every feature: Text { not is_unmet(records, release, outlook, feature) }
}

pub spec fn needs_no_fallback(records: Catalog, release: Release) -> Bool {
  every feature: Text {
    if is_needed(records.components, feature) { release.has(:certain, feature) }
  }
}

pub spec fn is_right_verdict(records: Catalog, release: Release, verdict: Verdict) -> Bool {
  match verdict {
    :fully_served => needs_no_fallback(records, release)
    :degraded =>
      can_be_served(records, release, :certain) and not needs_no_fallback(records, release)
    :unsupported(blockers) => blockers.size > 0 and are_unmet(records, release, :possible, blockers)
    :unknown(in_doubt) => in_doubt.size > 0
      and are_unmet(records, release, :certain, in_doubt)
      and can_be_served(records, release, :possible)
  }
}

// Whether these are the names of recorded fallbacks that are sure to run in this order, and to meet
// every need.
pub spec fn is_right_load(records: Catalog, release: Release, names: [Text]) -> Bool {
  any order: List<Fallback> {
    names == order.map(fallback => fallback.name) and serves(records, release, order)
  }
}

pub spec fn serves(records: Catalog, release: Release, order: [Fallback]) -> Bool {
  (every fallback in order { records.fallbacks.has(fallback) })
    and runs(release, :certain, order)
    and every feature: Text {
      if is_needed(records.components, feature) { works(release, :certain, order, feature) }
    }
}

// A line has the right outcome, the list that goes with it, and no other list.
pub spec fn is_right_line(records: Catalog, line: Line) -> Bool {
  details = (line.outcome, line.load, line.blocked_by, line.in_doubt)
  release = records.release(line.browser, line.version)
    else return not line.is_recorded and details is (:unknown, none, none, none)

  line.is_recorded and match details {
    (:fully_served, none, none, none) => is_right_verdict(records, release, :fully_served)
    (:degraded, some(names), none, none) =>
      is_right_verdict(records, release, :degraded) and is_right_load(records, release, names)
    (:unsupported, none, some(needs), none) =>
      is_right_verdict(records, release, :unsupported(needs))
    (:unknown, none, none, some(needs)) => is_right_verdict(records, release, :unknown(needs))
    else => false
  }
}
