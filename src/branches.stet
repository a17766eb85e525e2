// A budget's first search. It decides on one fallback at a time, depth first, and gives up on each
// branch whose ceiling shows that it can't beat the best plan so far.
part of triage

// Stands for every selection that follows its decisions.
data Branch {
  decisions: List<Decision>,
  hopefuls: BitSet,  // Of the versions that it doesn't serve yet, only these might still be served.
}

// Returns the best plan that it meets before the work runs out, which is no worse than `start`.
fn branch_and_bound(rationing: Rationing, edit coverage: Coverage, start: Selection) -> Plan {
  // Scoring the start counts as work, so the order of these three affects where a search stops.
  coverage.start_with_already_loaded()
  var best = rationing.plan_of(start, edit coverage)
  coverage.skip_idle()

  fallbacks = rationing.fallbacks
  everyone = BitSet().complement(rationing.natives.size)
  var branches: List<Branch> = [
    Branch { decisions: selections.first_decisions(fallbacks), hopefuls: everyone },
  ]

  var pricing_work = 0
  while coverage.work + pricing_work < rationing.work_limit {
    Branch { decisions, hopefuls: earlier } = branches.pop() else break
    plan = rationing.plan_of(selections.selected_by(decisions), edit coverage)
    if plan.is_better_than(best) { best = plan }

    room = rationing.max_bytes - plan.bytes
    costs = List.filled_by(fallbacks.size, at => cost_of(fallbacks[at], decisions[at], room))
    var hopefuls = copy earlier
    hopefuls.retain_all(plan.unserved)
    hopefuls.remove_all(coverage.unserved_by(costs.map(cost => cost is not none)))
    if hopefuls.is_empty() { continue }

    wants = wants_of(edit coverage, hopefuls, plan.selection)
    limit = Ceiling(wants, costs, rationing.visitors)
    pricing_work += limit.work
    if not plan.might_grow_to_beat(best, limit, room) { continue }
    hopefuls.remove_all(limit.out_of_reach(room))

    // Settling the largest first decides on a bundle before the fallbacks that it would replace.
    ways = coverage.ways_to_meet(wants[0], plan.selection).filter(at => costs[at] is not none)
    largest = ways.max_by(at => fallbacks[at].bytes)
      else panic("the fallbacks that can be had serve every hopeful version between them")
    for decision in [Decision.left_out, Decision.selected] {
      var branch = Branch { decisions, hopefuls }
      branch.decisions[largest] = decision
      branches.push(branch)
    }
  }

  best.is_best = branches.is_empty()
  best
}

// Whether adding up to `room` bytes might serve more visitors than `best`, or as many in fewer
// bytes.
fn Plan.might_grow_to_beat(self, best: Plan, limit: Ceiling, room: Int) -> Bool {
  behind = best.visitors - @visitors
  limit.most_visitors(room) > behind
    or (@bytes < best.bytes and limit.most_visitors(best.bytes - @bytes - 1) >= behind)
}

// What a fallback would add to a branch's bytes, or none if the branch can't have it.
fn cost_of(fallback: Fallback, decision: Decision, room: Int) -> Int? {
  match decision {
    :selected => 0
    :open if fallback.bytes <= room => Int(fallback.bytes)
    :open | :left_out => none
  }
}

// What the hopeful versions still need. The need that the most of them have comes first.
fn wants_of(edit coverage: Coverage, hopefuls: BitSet, selection: Selection) -> List<Want> {
  var wants = coverage.wants_after(selection)
  for edit want in wants { want.versions.retain_all(hopefuls) }
  wants.retain(want => not want.versions.is_empty())
  wants.sort_by_int(want => -want.versions.count())
  wants
}
