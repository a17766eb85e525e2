// The answer to an adopter: who is served, which fallbacks to ship, and what shuts visitors out.
part budget, proofs/budget, proofs/report

import bitset { BitSet }
import json { Json }
import ./catalog { Catalog, Component, Release, is_in_play }
import ./choice
import ./coverage { Shortfall }
import ./fallback { Fallback }
import ./orders { Orders }
import ./rules { are_needs_of, is_native_of }
import ./selections { Selection, bytes_of, positions_in }
import ./triage { Rationing }
import ./verdict { Finding, has_no_repeats }

// An audience's total stays below 2^53, so that any JSON reader gets it exactly.
pub type VisitorCount = Int where 0 <= it <= 1_000_000_000_000
pub type Audience = List<Group> where it.size <= 1_000

// Analytics have labels such as "(not set)", so any short text is taken, and counted as unknown.
pub type Label = Text where it.char_count() <= 100

pub data Group is Json { browser: Label, version: Label, visitors: VisitorCount }

pub data Report is Json {
  visitors: Totals,
  shipment: Shipment,
  blockers: List<Blocker>,
  audience: List<Line>,
  budget: Budget? = none,  // Only if the question has one.
}

pub data Totals { total: Int, fully_served: Int, degraded: Int, unsupported: Int, unknown: Int }

pub data Shipment { bytes: Int, is_smallest: Bool, fallbacks: List<Shipped> }
pub data Shipped { name: Text, bytes: Int, visitors: Int }

pub spec fn Shipment.has(self, name: Text) -> Bool {
  any shipped in @fallbacks { shipped.name == name }
}

// A needed feature that shuts visitors out. One visitor may be counted under several.
pub data Blocker {
  feature: Text,
  visitors: Int,
  sole_blocker_for: Int,  // How many of those no other feature shuts out.
  needed_by: List<Text>,  // The submitted components that need it.
}

pub type Outcome = fully_served | degraded | unsupported | unknown

// What becomes of one group of the audience.
pub data Line {
  browser: Label,
  version: Label,
  visitors: VisitorCount,
  outcome: Outcome,
  is_recorded: Bool = true,        // Whether the catalog has this version.
  load: List<Text>? = none,        // If it's degraded, the shipped fallbacks to load, in order.
  run_order: List<Text>? = none,   // Those and the already loaded, if those can't all run first.
  blocked_by: List<Text>? = none,  // If it's unsupported, the needs that nothing could meet.
  in_doubt: List<Text>? = none,    // If it's unknown but recorded, the needs that may not be met.
  is_left_out: Bool? = none,       // True if only the budget keeps it from being degraded.
}

// What every report promises, with a budget or without.
spec fn keeps_every_promise(report: Report, records: Catalog, audience: Audience) -> Bool {
  counts_everyone_once(report, audience)
    and ships_just_what_it_takes(report, records)
    and are_blockers_of(report.blockers, report.audience)
}

// Each group that has visitors gets one line, in order. Each outcome's total is the sum of its own
// lines, and the four add up to the submitted total.
spec fn counts_everyone_once(report: Report, audience: Audience) -> Bool {
  totals = report.visitors
  submitted = audience.sum(group => group.visitors)
  are_lines_of(report.audience, audience.filter(group => group.visitors > 0))
    and are_totals_of(totals, report.audience)
    and totals.fully_served + totals.degraded + totals.unsupported + totals.unknown == submitted
    and totals.total == submitted
}

// The shipment has every fallback that a line loads, each at its recorded size. It has none that
// the audience could do without, even if the search stopped early, and none that's already loaded.
spec fn ships_just_what_it_takes(report: Report, records: Catalog) -> Bool {
  shipment = report.shipment
  (every line in report.audience {
    every name in line.load else [] { shipment.has(name) }
  })
    and (every shipped in shipment.fallbacks { is_one_of(shipped, records.fallbacks) })
    and shipment.bytes == shipment.fallbacks.sum(shipped => shipped.bytes)
    and if rules.have_distinct_names(records.fallbacks) {
      rules.has_none_to_spare(records, shipment, report.audience)
        and rules.ships_nothing_again(records, shipment)
    }
}

pub fn make(records: Catalog, audience: Audience) -> Report {
  claim keeps_every_promise(result, records, audience)

  // Each line says what the records call for.
  claim every line in result.audience { rules.is_right_line(records, line) }
  claim every line in result.audience { has_no_repeats(line.blocked_by else []) }
  claim result.budget is none and every line in result.audience { line.is_left_out is none }

  needs = catalog.needs_of(records.components)
  features = catalog.features_in_play(needs, records.fallbacks)

  // A group with no visitors is no reason to ship anything.
  groups = audience.filter(group => group.visitors > 0)
  findings = groups.map(group => examine(records, group, needs, features))
  to_serve = findings.filter_map(found => if found is some(Finding { native, verdict: :degraded }) {
    copy native
  } else {
    none
  })

  chosen = choice.choose(needs, to_serve, records.fallbacks)
  spares = orders.spares_of(findings, needs, chosen.fallbacks)

  var lines = List<Line>()
  for at, group in groups {
    invariant lines.sum(line => line.visitors) == groups[..at].sum(done => done.visitors)
    invariant are_lines_of(lines, groups[..at])
    invariant every line in lines { rules.is_right_line(records, line) }
    invariant every done, line in lines {
      (line.outcome == :degraded) == is_degraded(findings[done])
    }

    invariant every line in lines { loads_only(line, chosen.fallbacks) }
    invariant every line in lines { has_no_repeats(line.blocked_by else []) }
    invariant every line in lines { line.is_left_out is none }

    prove is_right_finding(records, group, needs, findings[at])
    lines.push(
      line_for(proof_only(records), group, findings[at], needs, chosen.fallbacks, spares[at])
    )
  }

  shipment = shipment_of(chosen, lines)
  prove every at, line in lines {
    if findings[at] is some(Finding { native, verdict: :degraded }) {
      is_degraded_with(records, needs, line, native)
    }
  } by {
    prove is_right_finding(records, groups[at], needs, findings[at])
  }

  proof nothing_is_spare(records, needs, to_serve, chosen.fallbacks, shipment, lines)

  Report {
    visitors: totals_of(lines),
    shipment,
    blockers: blockers_of(lines, records.components),
    audience: lines,
  }
}

spec fn is_right_finding(records: Catalog, group: Group, needs: [Text], finding: Finding?) -> Bool {
  release = records.release(group.browser, group.version) else return finding is none
  finding is some(found)
    and rules.is_right_verdict(records, release, found.verdict)
    and (if found.verdict is :unsupported(blockers) { has_no_repeats(blockers) })
    and is_native_of(records, needs, release, found.native)
}

fn examine(records: Catalog, group: Group, needs: [Text], features: [Text]) -> Finding? {
  proved require are_needs_of(records, needs) and has_no_repeats(needs)
  proved require every feature: Text {
    features.has(feature) == is_in_play(needs, records.fallbacks, feature)
  }

  claim is_right_finding(records, group, needs, result)

  abilities = try records.abilities(group.browser, group.version, features)
  proof {
    if records.release(group.browser, group.version) is some(release) {
      rules.sets_agree(release, :certain, abilities.certain, needs, records.fallbacks)
      rules.sets_agree(release, :possible, abilities.possible, needs, records.fallbacks)
    }
  }

  Finding { verdict: verdict.judge(needs, abilities, records.fallbacks), native: abilities.certain }
}

spec fn is_line_of(line: Line, group: Group) -> Bool {
  line.browser == group.browser
    and line.version == group.version
    and line.visitors == group.visitors
}

spec fn are_lines_of(lines: [Line], groups: [Group]) -> Bool {
  lines.size == groups.size and every at, line in lines { is_line_of(line, groups[at]) }
}

spec fn loads_only(line: Line, fallbacks: [Fallback]) -> Bool {
  every name in line.load else [] {
    any fallback in fallbacks { fallback.name == name and not fallback.is_already_loaded }
  }
}

fn line_for(
  records: ProofOnly<Catalog>,
  group: Group,
  finding: Finding?,
  needs: [Text],
  chosen: [Fallback],
  spares: BitSet,
) -> Line {
  proved require are_needs_of(records, needs) and is_right_finding(records, group, needs, finding)
  proved require every fallback in chosen { records.fallbacks.has(fallback) }
  claim is_line_of(result, group) and result.is_left_out is none
  claim rules.is_right_line(records, result)
  claim (result.outcome == :degraded) == is_degraded(finding)
  claim loads_only(result, chosen) and has_no_repeats(result.blocked_by else [])

  line = Line {
    browser: group.browser,
    version: group.version,
    visitors: group.visitors,
    outcome: :unknown,
  }

  found = finding else return Line { ..line, is_recorded: false }
  match found.verdict {
    :fully_served => Line { ..line, outcome: :fully_served }
    :unsupported(blockers) => Line { ..line, outcome: :unsupported, blocked_by: blockers }
    :unknown(in_doubt) => Line { ..line, in_doubt }
    :degraded => {
      Orders { load, run_order } =
        orders.orders_for(records, proof_only(group), found.native, needs, chosen, spares)
      Line { ..line, outcome: :degraded, load, run_order }
    }
  }
}

spec fn visitors_with(outcome: Outcome, lines: [Line]) -> Int {
  lines.sum(line => if line.outcome == outcome { line.visitors } else { 0 })
}

spec fn are_totals_of(totals: Totals, lines: [Line]) -> Bool {
  totals.fully_served == visitors_with(:fully_served, lines)
    and totals.degraded == visitors_with(:degraded, lines)
    and totals.unsupported == visitors_with(:unsupported, lines)
    and totals.unknown == visitors_with(:unknown, lines)
}

fn totals_of(lines: [Line]) -> Totals {
  claim are_totals_of(result, lines)
  claim result.total == lines.sum(line => line.visitors)
  claim result.fully_served + result.degraded + result.unsupported + result.unknown == result.total

  var totals = Totals { total: 0, fully_served: 0, degraded: 0, unsupported: 0, unknown: 0 }
  for line in lines {
    totals.total += line.visitors
    match line.outcome {
      :fully_served => totals.fully_served += line.visitors
      :degraded => totals.degraded += line.visitors
      :unsupported => totals.unsupported += line.visitors
      :unknown => totals.unknown += line.visitors
    }
  }

  totals
}

spec fn is_one_of(shipped: Shipped, fallbacks: [Fallback]) -> Bool {
  any fallback in fallbacks {
    fallback.name == shipped.name
      and fallback.bytes == shipped.bytes
      and not fallback.is_already_loaded
  }
}

fn shipment_of(chosen: choice.Choice, lines: [Line]) -> Shipment {
  claim every shipped in result.fallbacks { is_one_of(shipped, chosen.fallbacks) }
  claim every fallback in chosen.fallbacks {
    fallback.is_already_loaded or result.has(fallback.name)
  }

  claim result.bytes == result.fallbacks.sum(shipped => shipped.bytes)

  var loaded_by = Map.of(chosen.fallbacks, fallback => (copy fallback.name, 0))
  for line in lines {
    for name in line.load else continue { loaded_by[name] += line.visitors }
  }

  charged = chosen.fallbacks.filter(fallback => not fallback.is_already_loaded)
  fallbacks = charged.map(fallback => Shipped {
    name: fallback.name,
    bytes: fallback.bytes,
    visitors: loaded_by[fallback.name],
  })

  Shipment {
    bytes: fallbacks.sum(fallback => fallback.bytes),
    is_smallest: chosen.is_smallest,
    fallbacks: fallbacks.sorted_by(fallback => fallback.name[..]),
  }
}

spec fn is_blocked_by(line: Line, feature: Text) -> Bool {
  line.blocked_by is some(features) and features.has(feature)
}

spec fn shut_out_by(feature: Text, lines: [Line]) -> Int {
  lines.sum(line => if is_blocked_by(line, feature) { line.visitors } else { 0 })
}

// The blockers are those of the lines, with their visitors, and the largest comes first.
spec fn are_blockers_of(blockers: [Blocker], lines: [Line]) -> Bool {
  (every blocker in blockers { blocker.visitors == shut_out_by(blocker.feature, lines) })
    and (every feature: Text {
      if shut_out_by(feature, lines) > 0 {
        any blocker in blockers { blocker.feature == feature }
      }
    })
    and every at in 1..blockers.size { blockers[at - 1].visitors >= blockers[at].visitors }
}

spec fn has_count(blockers: Map<Text, Blocker>, feature: Text, visitors: Int) -> Bool {
  blocker = blockers.get(feature) else return visitors == 0
  blocker.feature == feature and blocker.visitors == visitors
}

// Those that shut out the most visitors come first, and a tie goes by name.
fn blockers_of(lines: [Line], components: [Component]) -> List<Blocker> {
  proved require every line in lines { has_no_repeats(line.blocked_by else []) }
  claim are_blockers_of(result, lines)

  var blockers = Map<Text, Blocker>()
  for at, line in lines {
    invariant every name: Text { has_count(blockers, name, shut_out_by(name, lines[..at])) }

    features = line.blocked_by else continue
    for next, feature in features {
      invariant every name: Text {
        has_count(
          blockers,
          name,
          shut_out_by(name, lines[..at])
            + if features[..next].has(name) { line.visitors } else { 0 },
        )
      }

      edit blocker = blockers.get_or_insert_by(feature, () => Blocker {
        feature,
        visitors: 0,
        sole_blocker_for: 0,
        needed_by: [],
      })

      blocker.visitors += line.visitors
      if features.size == 1 { blocker.sole_blocker_for += line.visitors }
    }
  }

  for component in components {
    invariant every name: Text { has_count(blockers, name, shut_out_by(name, lines)) }

    for need in component.needs {
      invariant every name: Text { has_count(blockers, name, shut_out_by(name, lines)) }

      if edit blockers.get(need) is some(blocker) { blocker.needed_by.push(component.name) }
    }
  }

  blockers.values().sorted_by(blocker => (-blocker.visitors, blocker.feature[..]))
}
