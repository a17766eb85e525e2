// Decides whom to serve when the fallbacks for everyone don't fit in a budget. No quick method is
// known for that either, so it's a branch-and-bound search with a limit on its work. Families can't
// be searched apart here, since a version is only served if it gets what it needs from each.
part subsets, trades

import bitset { BitSet }
import random
import ./ceiling { Ceiling }
import ./choice { Decision, bytes_of }
import ./coverage { Coverage, Selection, Want }
import ./families { Family }
import ./loading { Fallback }

// With no more fallbacks to decide on than this, the best plan is found, unless many have to wait.
const most_for_a_full_search = 12

// A few tenths of a second. It counts steps and not time, so a request always gets the same answer.
pub const usual_work_limit = 100_000_000

pub data Plan {
  selection: Selection,
  unserved: BitSet,  // The positions of the versions that it doesn't serve.
  visitors: Int,     // Those on the other versions.
  bytes: Int,
}

fn Plan.is_better_than(self, other: Plan) -> Bool {
  @visitors > other.visitors or (@visitors == other.visitors and @bytes < other.bytes)
}

// Whether adding up to `room` bytes might serve more visitors than `best`, or as many in fewer
// bytes.
fn Plan.might_grow_to_beat(self, best: Plan, limit: Ceiling, room: Int) -> Bool {
  behind = best.visitors - @visitors
  limit.most_visitors(room) > behind
    or (@bytes < best.bytes and limit.most_visitors(best.bytes - @bytes - 1) >= behind)
}

pub data Found {
  plan: Plan,
  is_best: Bool,  // False if the search stopped before it had ruled out a better plan.
}

// Stands for every selection that follows its decisions.
data Branch {
  decisions: List<Decision>,
  hopefuls: BitSet,  // Of the versions that it doesn't serve yet, only these might still be served.
}

// `natives` has the features of each version that needs fallbacks, and `visitors` has how many are
// on it. The result is no worse than `start`, which has to fit, and to have the fallbacks that are
// already loaded.
pub fn search(
  needs: [Text],
  natives: [Set<Text>],
  visitors: [Int],
  fallbacks: [Fallback],
  max_bytes: Int,
  start: Selection,
  work_limit: Int = usual_work_limit,
) -> Found {
  var (coverage, first) = starting_point(needs, natives, fallbacks)
  var best = plan_of(edit coverage, visitors, fallbacks, start)
  var branches: List<Branch> = [
    Branch { decisions: first, hopefuls: BitSet().complement(natives.size) },
  ]

  var pricing_work = 0
  while coverage.work + pricing_work < work_limit {
    Branch { decisions, hopefuls: earlier } = branches.pop() else break
    plan = plan_of(edit coverage, visitors, fallbacks, decisions.map(it => it == :shipped))
    if plan.is_better_than(best) { best = plan }

    room = max_bytes - plan.bytes
    costs = List.filled_by(fallbacks.size, at => cost_of(fallbacks[at], decisions[at], room))
    var hopefuls = copy earlier
    hopefuls.retain_all(plan.unserved)
    hopefuls.remove_all(coverage.unserved_by(costs.map(cost => cost is not none)))
    if hopefuls.is_empty() { continue }

    wants = wants_of(edit coverage, hopefuls, plan.selection)
    limit = Ceiling(wants, costs, visitors)
    pricing_work += limit.work
    if not plan.might_grow_to_beat(best, limit, room) { continue }
    hopefuls.remove_all(limit.out_of_reach(room))

    // Settling the largest first decides on a bundle before the fallbacks that it would replace.
    ways = coverage.ways_to_meet(wants[0], plan.selection).filter(at => costs[at] is not none)
    largest = ways.max_by(at => fallbacks[at].bytes)
      else panic("the fallbacks that can be had serve every hopeful version between them")
    for decision in [Decision.left_out, Decision.shipped] {
      var branch = Branch { decisions, hopefuls }
      branch.decisions[largest] = decision
      branches.push(branch)
    }
  }

  var is_best = branches.is_empty()
  if not is_best and choice.count_to_decide(fallbacks) <= most_for_a_full_search {
    all = families.split(needs, natives, fallbacks)
    if not all.any(family => family.has_many_waiting()) {
      hopeless = coverage.unserved_by(List.filled(fallbacks.size, true))
      shipped = best_subset(all, natives, hopeless, visitors, max_bytes)
      selection =
        List.filled_by(fallbacks.size, at => shipped.has(at) or fallbacks[at].is_already_loaded)
      best = plan_of(edit coverage, visitors, fallbacks, selection)
      is_best = true
    }
  }

  for at, fallback in fallbacks {
    if fallback.is_already_loaded { best.selection[at] = true }
  }

  Found { plan: best, is_best }
}

// Each version starts with what the site's own fallbacks give it. The search then only has to carry
// those of them that might add more.
fn starting_point(
  needs: [Text],
  natives: [Set<Text>],
  fallbacks: [Fallback],
) -> (Coverage, List<Decision>) {
  var coverage = Coverage(needs, natives, fallbacks), decisions = choice.first_decisions(fallbacks)
  coverage.start_with(fallbacks.map(fallback => fallback.is_already_loaded))
  for at, fallback in fallbacks {
    if fallback.is_already_loaded and not coverage.might_add(at) { decisions[at] = :left_out }
  }

  (coverage, decisions)
}

fn plan_of(
  edit coverage: Coverage,
  visitors: [Int],
  fallbacks: [Fallback],
  selection: Selection,
) -> Plan {
  unserved = coverage.unserved_by(selection)
  Plan {
    selection,
    visitors: visitors.sum() - unserved.list().sum(at => visitors[at]),
    unserved,
    bytes: bytes_of(fallbacks, selection),
  }
}

// What a fallback would add to a branch's bytes, or none if the branch can't have it.
fn cost_of(fallback: Fallback, decision: Decision, room: Int) -> Int? {
  match decision {
    :shipped => 0
    :open if fallback.bytes <= room => Int(fallback.bytes)
    :open | :left_out => none
  }
}

// What the hopeful versions still need. The need that the most of them have comes first.
fn wants_of(edit coverage: Coverage, hopefuls: BitSet, selection: Selection) -> List<Want> {
  var wants = coverage.wants_after(selection)
  for edit want in wants { want.versions.retain_all(hopefuls) }
  wants.retain(want => not want.versions.is_empty())
  wants.sort_by_int(want => -want.versions.count())
  wants
}
