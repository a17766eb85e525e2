// Decides whom to serve when the fallbacks for everyone don't fit in a budget. No quick method is
// known for that either, so it's a branch-and-bound search with a limit on its work. Families can't
// be searched apart here, since a version is only served if it gets what it needs from each.
import bitset { BitSet }
import ./choice { Decision, bytes_of }
import ./coverage { Coverage, Selection, Want }
import ./loading { Fallback }

// With no more fallbacks than this, the search always runs to the end.
const most_for_a_full_search = 12

// A few tenths of a second. It counts steps and not time, so a request always gets the same answer.
const usual_work_limit = 100_000_000

pub data Plan {
  selection: Selection,
  unserved: BitSet,  // The positions of the versions that it doesn't serve.
  visitors: Int,     // Those on the other versions.
  bytes: Int,
}

fn Plan.is_better_than(self, other: Plan) -> Bool {
  @visitors > other.visitors or (@visitors == other.visitors and @bytes < other.bytes)
}

pub data Found {
  plan: Plan,
  is_best: Bool,  // False if the search stopped before it had ruled out a better plan.
}

// Stands for every selection that follows its decisions.
data Branch {
  decisions: List<Decision>,
  hopefuls: BitSet,  // Of the versions that it doesn't serve yet, only these might still be served.
}

// `natives` has the features of each version that needs fallbacks, and `visitors` has how many are
// on it. The result is no worse than `start`, which has to fit.
pub fn search(
  needs: [Text],
  natives: [Set<Text>],
  visitors: [Int],
  fallbacks: [Fallback],
  max_bytes: Int,
  start: Selection,
  work_limit: Int = usual_work_limit,
) -> Found {
  var coverage = Coverage(needs, natives, fallbacks)
  var best = plan_of(edit coverage, visitors, fallbacks, start)
  var branches: List<Branch> = [
    Branch {
      decisions: List.filled(fallbacks.size, Decision.open),
      hopefuls: BitSet().complement(natives.size),
    },
  ]

  while fallbacks.size <= most_for_a_full_search or coverage.work < work_limit {
    Branch { decisions, hopefuls: earlier } = branches.pop() else break
    plan = plan_of(edit coverage, visitors, fallbacks, decisions.map(it => it == :shipped))
    if plan.is_better_than(best) { best = plan }

    room = max_bytes - plan.bytes
    affordable =
      List.filled_by(fallbacks.size, at => decisions[at] == :open and fallbacks[at].bytes <= room)
    var hopefuls = copy earlier
    hopefuls.retain_all(plan.unserved)
    hopefuls.remove_all(
      coverage.unserved_by(
        List.filled_by(fallbacks.size, at => plan.selection[at] or affordable[at])
      )
    )
    if hopefuls.is_empty() or plan.visitors + visitors_on(hopefuls, visitors) < best.visitors {
      continue
    }

    // Settling the largest first decides on a bundle before the fallbacks that it would replace.
    wants = wants_of(edit coverage, hopefuls, plan.selection)
    largest = coverage.ways_to_meet(wants[0], plan.selection)
        .filter(at => affordable[at])
        .max_by(at => fallbacks[at].bytes)
      else panic("the affordable fallbacks together serve a hopeful version")
    for decision in [Decision.left_out, Decision.shipped] {
      var branch = Branch { decisions, hopefuls }
      branch.decisions[largest] = decision
      branches.push(branch)
    }
  }

  Found { plan: best, is_best: branches.is_empty() }
}

fn plan_of(
  edit coverage: Coverage,
  visitors: [Int],
  fallbacks: [Fallback],
  selection: Selection,
) -> Plan {
  unserved = coverage.unserved_by(selection)
  Plan {
    selection,
    visitors: visitors.sum() - visitors_on(unserved, visitors),
    unserved,
    bytes: bytes_of(fallbacks, selection),
  }
}

fn visitors_on(versions: BitSet, visitors: [Int]) -> Int { versions.list().sum(at => visitors[at]) }

// What the hopeful versions still need. The need that the most of them have comes first.
fn wants_of(edit coverage: Coverage, hopefuls: BitSet, selection: Selection) -> List<Want> {
  var wants = coverage.wants_after(selection)
  for edit want in wants { want.versions.retain_all(hopefuls) }
  wants.retain(want => not want.versions.is_empty())
  wants.sort_by_int(want => -want.versions.count())
  wants
}
