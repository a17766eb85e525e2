// The report for an adopter who has a limit on the bytes that they ship.
part of report

pub type MaxBytes = Int where 0 <= it <= 1_000_000_000_000

pub data Budget {
  max_bytes: MaxBytes,
  bytes_for_all: Int,  // What would be shipped without a budget.
  left_out: Int,       // The visitors on the lines that are left out.
  serves_most: Bool,   // True only if no shipment within the budget serves more visitors.
}

pub fn make_within(
  records: Catalog,
  audience: Audience,
  max_bytes: MaxBytes,
  work_limit: Int = triage.usual_work_limit,
) -> Report {
  claim keeps_every_promise(result, records, audience)
  claim result.shipment.bytes <= max_bytes
  claim compares_with(result, make(records, audience), max_bytes)
  claim every line in result.audience {
    if line.is_left_out is none {
      rules.is_right_line(records, line)
    } else {
      rules.is_rightly_left_out(records, result.shipment, line)
    }
  }

  usual = make(records, audience)
  budget = Budget { max_bytes, bytes_for_all: usual.shipment.bytes, left_out: 0, serves_most: true }
  if usual.shipment.bytes <= max_bytes { return Report { ..usual, budget } }

  needs = catalog.needs_of(records.components)
  rationed = ration(records, needs, usual, max_bytes, work_limit)
  narrowed = Catalog { ..records, fallbacks: rationed.chosen.fallbacks }
  lines = lines_under(narrowed, proof_only(records), needs, usual.audience)
  prove lines.sum(line => line.visitors) == usual.visitors.total
  shipment = shipment_of(rationed.chosen, lines)

  // The searches aren't proved to keep to the budget or to their plan, so their answer is checked.
  if shipment.bytes > max_bytes or rationed.served.any(at => lines[at].outcome != :degraded) {
    panic("the chosen fallbacks fit, and serve the lines that they were chosen for")
  }

  proof nothing_is_spare(
    records, needs, rationed.natives, rationed.chosen.fallbacks, shipment, lines,
  )

  left_out = lines.sum(line => if line.is_left_out == true { line.visitors } else { 0 })
  Report {
    visitors: totals_of(lines),
    shipment,
    blockers: blockers_of(lines, records.components),
    audience: lines,
    budget: Budget { ..budget, left_out, serves_most: rationed.is_best or left_out == 0 },
  }
}

// Whether a report differs from the one without a budget only as far as it may.
spec fn compares_with(report: Report, usual: Report, max_bytes: Int) -> Bool {
  report.budget is some(budget)
    and budget.max_bytes == max_bytes
    and budget.bytes_for_all == usual.shipment.bytes
    and budget.left_out
      == report.audience.sum(line => if line.is_left_out == true { line.visitors } else { 0 })
    and (if usual.shipment.bytes <= max_bytes {
      budget.serves_most and Report { ..report, budget: none } == usual
    })
    and report.audience.size == usual.audience.size
    and every at, line in report.audience { follows_from(line, usual.audience[at]) }
}

// Only a degraded line may change, and its outcome only if it's left out.
spec fn follows_from(line: Line, usual: Line) -> Bool {
  line == usual
    or (usual.outcome == :degraded and (line.outcome == :degraded) == (line.is_left_out is none))
}

data Rationed {
  chosen: choice.Choice,
  served: List<Size>,                   // The positions of the lines that it was chosen for.
  natives: ProofOnly<List<Set<Text>>>,  // The features of their versions.
  is_best: Bool,
}

// Puts the degraded lines of the report without a budget to the search, and reads its answer back.
fn ration(
  records: Catalog,
  needs: [Text],
  usual: Report,
  max_bytes: MaxBytes,
  work_limit: Int,
) -> Rationed {
  claim every fallback in result.chosen.fallbacks {
    records.fallbacks.has(fallback)
      and (fallback.is_already_loaded
        or choice.is_essential(fallback, result.chosen.fallbacks, needs, result.natives))
  }

  claim choice.keeps_already_loaded(result.chosen.fallbacks, records.fallbacks)

  claim result.natives.size == result.served.size and every next, at in result.served {
    at < usual.audience.size
      and is_degraded_with(records, needs, usual.audience[at], result.natives[next])
  }

  (lines, fallbacks) = (usual.audience, records.fallbacks)
  features = catalog.features_in_play(needs, fallbacks)
  degraded = positions_in(lines.map(line => line.outcome == :degraded))
  natives = degraded.map(at => {
    abilities = records.abilities(lines[at].browser, lines[at].version, features)
      else panic("a degraded version is recorded")
    abilities.certain
  })

  visitors = degraded.map(at => Int(lines[at].visitors))
  shipped = Set.of(usual.shipment.fallbacks.map(fallback => copy fallback.name))
  found = triage.search(
    Rationing { needs, natives, visitors, fallbacks, max_bytes, work_limit },
    start: loads_that_fit(lines, fallbacks, max_bytes),
    serving_all: selections.shipping(fallbacks, at => shipped.has(fallbacks[at].name)),
  )

  Rationed {
    chosen: found.chosen,
    served: found.served.map(at => degraded[at]),
    natives: proof_only(found.served.map(at => natives[at])),
    is_best: found.is_best,
  }
}

// Takes the lines with the most visitors first, and keeps each one's load if all that's kept fits.
fn loads_that_fit(lines: [Line], fallbacks: [Fallback], max_bytes: MaxBytes) -> Selection {
  var kept = selections.shipping_nothing(fallbacks)
  for line in lines.sorted_by(line => -line.visitors) {
    load = Set.of(line.load else continue)
    more = List.filled_by(fallbacks.size, at => kept[at] or load.has(fallbacks[at].name))
    if bytes_of(fallbacks, more) <= max_bytes { kept = more }
  }

  kept
}

// `narrowed` has only the fallbacks that are shipped or already loaded. A line that loads any other
// is judged again by it.
fn lines_under(
  narrowed: Catalog,
  records: ProofOnly<Catalog>,
  needs: [Text],
  usual: [Line],
) -> List<Line> {
  proved require are_needs_of(records, needs)
    and has_no_repeats(needs)
    and rules.is_narrowed(narrowed, records)
  proved require every line in usual { is_usual(records, line) }
  claim result.size == usual.size
    and every at, line in result { is_under(narrowed, records, line, usual[at]) }
  claim result.sum(line => line.visitors) == usual.sum(line => line.visitors)

  features = catalog.features_in_play(needs, narrowed.fallbacks)
  shipped =
    Set.of(narrowed.fallbacks.filter(it => not it.is_already_loaded).map(it => copy it.name))
  stays = usual.map(line => line.load is not some(load) or load.all(name => shipped.has(name)))
  findings = List.filled_by(usual.size, at => if stays[at] {
    none
  } else {
    examine(narrowed, usual[at].group(), needs, features)
  })

  prove every at, line in usual {
    if stays[at] {
      loads_only(line, narrowed.fallbacks)
    } else {
      is_right_finding(narrowed, line.group(), needs, findings[at])
    }
  }

  spares = orders.spares_of(findings, needs, narrowed.fallbacks)
  var lines = List<Line>()
  for at, line in usual {
    invariant lines.size == at
      and every done, made in lines { is_under(narrowed, records, made, usual[done]) }
    invariant lines.sum(made => made.visitors) == usual[..at].sum(done => done.visitors)

    if not stays[at] {
      again = line_for(
        proof_only(narrowed),
        line.group(),
        findings[at],
        needs,
        narrowed.fallbacks,
        spares[at],
      )
      made = if again.outcome == :degraded { again } else { Line { ..again, is_left_out: true } }
      proof is_judged_again(narrowed, records, made, line)
      lines.push(made)
    } else {
      lines.push(line)
    }
  }

  lines
}

fn Line.group(self) -> Group {
  Group { browser: @browser, version: @version, visitors: @visitors }
}
