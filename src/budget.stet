// The report for an adopter who has a limit on the bytes that they ship.
part of report

pub type MaxBytes = Int where 0 <= it <= 1_000_000_000_000

pub data Budget {
  max_bytes: MaxBytes,
  bytes_for_all: Int,  // What would be shipped without a budget.
  left_out: Int,       // The visitors on the lines that are left out.
  serves_most: Bool,   // True only if no shipment within the budget serves more visitors.
}

pub fn make_within(
  records: Catalog,
  audience: Audience,
  max_bytes: MaxBytes,
  work_limit: Int = triage.usual_work_limit,
) -> Report {
  usual = make(records, audience)
  budget = Budget { max_bytes, bytes_for_all: usual.shipment.bytes, left_out: 0, serves_most: true }
  if usual.shipment.bytes <= max_bytes { return Report { ..usual, budget } }

  needs = catalog.needs_of(records.components)
  rationed = ration(records, needs, usual.audience, max_bytes, work_limit)
  lines = lines_with_only(rationed.chosen.fallbacks, records, needs, usual.audience)
  left_out = lines.sum(line => if line.is_left_out == true { line.visitors } else { 0 })
  Report {
    visitors: totals_of(lines),
    shipment: shipment_of(rationed.chosen, lines),
    blockers: blockers_of(lines, records.components),
    audience: lines,
    budget: Budget { ..budget, left_out, serves_most: rationed.is_best or left_out == 0 },
  }
}

data Rationed { chosen: choice.Choice, is_best: Bool }

// Decides whom to serve, and then chooses their fallbacks as if they were the whole audience.
// `usual` has the lines of the report without a budget.
fn ration(
  records: Catalog,
  needs: [Text],
  usual: [Line],
  max_bytes: MaxBytes,
  work_limit: Int,
) -> Rationed {
  features = catalog.features_in_play(needs, records.fallbacks)
  degraded = usual.filter(line => line.outcome == :degraded)
  natives = degraded.map(line => {
    abilities = records.abilities(line.browser, line.version, features)
      else panic("a degraded version is recorded")
    abilities.certain
  })

  visitors = degraded.map(line => Int(line.visitors))
  start = loads_that_fit(degraded, records.fallbacks, max_bytes)
  found = triage.search(needs, natives, visitors, records.fallbacks, max_bytes, start, work_limit)

  // With the neediest versions first, it's quick to see that a fallback can't be spared.
  positions = found.plan.unserved.complement(natives.size).list().sorted_by(at => natives[at].size)
  served = positions.map(at => copy natives[at])

  // The best plan already has the fewest bytes, but may have a spare fallback of no size.
  more_work = if found.is_best { 0 } else { work_limit }
  var chosen = choice.choose(needs, served, records.fallbacks, more_work, found.plan.selection)
  if found.is_best { chosen.is_smallest = true }
  Rationed { chosen, is_best: found.is_best }
}

// Takes the lines with the most visitors first, and keeps each one's load if all that's kept fits.
fn loads_that_fit(lines: [Line], fallbacks: [Fallback], max_bytes: MaxBytes) -> Selection {
  var kept = List.filled(fallbacks.size, false)
  for line in lines.sorted_by(line => -line.visitors) {
    load = Set.of(line.load else continue)
    more = List.filled_by(fallbacks.size, at => kept[at] or load.has(fallbacks[at].name))
    if choice.bytes_of(fallbacks, more) <= max_bytes { kept = more }
  }

  kept
}

// If a line loads a fallback that isn't shipped, judges it again as if the shipped ones were the
// only ones recorded.
fn lines_with_only(
  shipped: [Fallback],
  records: Catalog,
  needs: [Text],
  usual: [Line],
) -> List<Line> {
  narrowed = Catalog { ..records, fallbacks: shipped }
  features = catalog.features_in_play(needs, shipped)
  names = Set.of(shipped.map(fallback => copy fallback.name))
  var lines = copy usual
  for edit line in lines {
    if (line.load else continue).all(name => names.has(name)) { continue }

    group = Group { browser: line.browser, version: line.version, visitors: line.visitors }
    finding = examine(narrowed, group, needs, features)
    line = line_for(proof_only(narrowed), group, finding, needs, shipped)
    if line.outcome != :degraded { line.is_left_out = true }
  }

  lines
}
