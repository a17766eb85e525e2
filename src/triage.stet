// Decides whom to serve when the fallbacks for everyone don't fit in a budget, and with which. No
// quick method is known for that, so `search` tries several in turn, each in a part of its own.
// Families can't be searched apart here, since a version needs its share of each to be served.
part branches, subsets, trades

import bitset { BitSet }
import random
import ./ceiling { Ceiling }
import ./choice { Choice }
import ./coverage { Coverage, Want }
import ./fallback { Fallback }
import ./families { Family }
import ./selections { Decision, Selection, bytes_of, positions_in }

// A few tenths of a second. It counts steps and not time, so a request always gets the same answer.
pub const usual_work_limit = 100_000_000

// What every step of the search is given.
pub data Rationing {
  needs: [Text],
  natives: [Set<Text>],  // The features of each version that needs fallbacks.
  visitors: [Int],       // How many are on each of those.
  fallbacks: [Fallback],
  max_bytes: Int,
  work_limit: Int,  // Each step that has a limit starts its own count.
}

pub data Found {
  chosen: Choice,
  served: List<Size>,  // The positions of the versions that it was chosen for.
  is_best: Bool,       // False if the search stopped before it had ruled out a better answer.
}

// Whether the choice has every fallback that's already loaded, and the versions that it was chosen
// for can't spare any of its others.
pub spec fn Rationing.is_answered_by(self, found: Found) -> Bool {
  (every at in found.served { at < @natives.size })
    and choice.keeps_already_loaded(found.chosen.fallbacks, @fallbacks)
    and every fallback in found.chosen.fallbacks {
      @fallbacks.has(fallback)
        and (fallback.is_already_loaded
          or choice.is_essential(
            fallback,
            found.chosen.fallbacks,
            @needs,
            found.served.map(at => @natives[at]),
          ))
    }
}

// The answer is no worse than `start`, which has to fit. `serving_all` serves every version, and
// needn't fit.
pub fn search(rationing: Rationing, start: Selection, serving_all: Selection) -> Found {
  claim rationing.is_answered_by(result)

  // Branch and bound finds the best plan, unless it runs out of work.
  var coverage = rationing.coverage()
  searched = branch_and_bound(rationing, edit coverage, start)
  if searched.is_best { return choose_for(rationing, searched) }

  // If there are few enough fallbacks, trying every subset finds it anyway.
  if best_subset(rationing, edit coverage) is some(best) { return choose_for(rationing, best) }

  // Otherwise, trading some versions for others may still do better. What's chosen for a plan may
  // serve more than the plan did, so that's the one to beat.
  found = choose_for(rationing, searched)
  to_beat = rationing.fallbacks.map(fallback => found.chosen.fallbacks.has(fallback))
  traded = trade_up(rationing, to_beat, serving_all) else return found
  choose_for(rationing, traded)
}

// Chooses fallbacks for the versions that a plan serves, as if they were the whole audience.
fn choose_for(rationing: Rationing, plan: Plan) -> Found {
  claim rationing.is_answered_by(result)

  // With the neediest versions first, it's quick to see that a fallback can't be spared.
  natives = rationing.natives
  served = plan.unserved.complement(natives.size).list().sorted_by(at => natives[at].size)
  to_serve = served.map(at => copy natives[at])

  // The best plan already has the fewest bytes, but may have a spare fallback of no size.
  work_limit = if plan.is_best { 0 } else { rationing.work_limit }
  var chosen =
    choice.choose(rationing.needs, to_serve, rationing.fallbacks, work_limit, plan.selection)
  if plan.is_best { chosen.is_smallest = true }
  Found { chosen, served, is_best: plan.is_best }
}

// A selection, and whom it serves.
data Plan {
  selection: Selection,
  unserved: BitSet,  // The positions of the versions that it doesn't serve.
  visitors: Int,     // Those on the other versions.
  bytes: Int,
  is_best: Bool = false,  // True once every better plan has been ruled out.
}

fn Plan.is_better_than(self, other: Plan) -> Bool {
  @visitors > other.visitors or (@visitors == other.visitors and @bytes < other.bytes)
}

fn Rationing.coverage(self) -> Coverage { Coverage(@needs, @natives, @fallbacks) }

fn Rationing.plan_of(self, selection: Selection, edit coverage: Coverage) -> Plan {
  unserved = coverage.unserved_by(selection)
  Plan {
    selection,
    visitors: @visitors.sum() - @visitors_on(unserved),
    unserved,
    bytes: bytes_of(@fallbacks, selection),
  }
}

fn Rationing.visitors_on(self, versions: BitSet) -> Int { versions.list().sum(at => @visitors[at]) }
