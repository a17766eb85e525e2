// Chooses the fallbacks that serve an audience in the fewest bytes. That's a set cover, for which
// no quick method is known, so each family of fallbacks gets a branch-and-bound search, and the
// large ones have a limit on their work. Whenever a search stops, it has a selection that serves
// everyone and has nothing to spare.
part proofs/choice

import ./catalog
import ./coverage { Coverage, Problem, Shortfall }
import ./fallback { Fallback }
import ./families { Family }
import ./selections { Decision, Selection, bytes_of, positions_in }

// A family with no more fallbacks to decide on than this is searched to the end, unless many wait.
const largest_small_family = 10

// What the larger families have between them, which is a few tenths of a second. It counts steps
// and not time, so a request always gets the same answer.
const usual_work_limit = 100_000_000

pub data Choice {
  fallbacks: List<Fallback>,  // Those to ship, and all that are already loaded.
  is_smallest: Bool,  // False if a search stopped before it had ruled out a smaller selection.
}

// Families are searched in this order. A crowded one counts as large, and comes last because even
// its first attempt may use up all of the work.
type Kind = small | large | crowded

fn kind_of(family: Family) -> Kind {
  if selections.count_to_decide(family.fallbacks) > largest_small_family { return :large }
  if family.has_many_waiting() { :crowded } else { :small }
}

// Whether some version has a shortfall that only this one of the shipped fallbacks can make a start
// on.
pub spec fn is_essential(
  fallback: Fallback,
  shipped: [Fallback],
  needs: [Text],
  natives: [Set<Text>],
) -> Bool {
  any shortfall: Shortfall {
    shortfall.affects(needs, natives) and every other in shipped {
      other == fallback or other.is_held_back_by(shortfall.features)
    }
  }
}

pub spec fn keeps_already_loaded(kept: [Fallback], fallbacks: [Fallback]) -> Bool {
  every fallback in fallbacks {
    if fallback.is_already_loaded { kept.has(fallback) }
  }
}

// `natives` has the features of each version to serve. All of the fallbacks together have to be
// enough for every one of them. If `enough` is a smaller selection that's known to be, no family
// gives more bytes than it does there.
pub fn choose(
  needs: [Text],
  natives: [Set<Text>],
  fallbacks: [Fallback],
  work_limit: Int = usual_work_limit,
  enough: Selection? = none,
) -> Choice {
  claim every fallback in result.fallbacks { fallbacks.has(fallback) }
  claim keeps_already_loaded(result.fallbacks, fallbacks)
  claim every fallback in result.fallbacks {
    fallback.is_already_loaded or is_essential(fallback, result.fallbacks, needs, natives)
  }

  var selection = List.filled(fallbacks.size, true), is_smallest = true, work_left = work_limit
  by_size = families.split(needs, natives, fallbacks)
    .sorted_by(family => (Int(kind_of(family)), selections.count_to_decide(family.fallbacks)))
  spec problem = Problem { needs, natives, fallbacks }
  for done, family in by_size {
    invariant selection.size == fallbacks.size and every at in 0..selection.size {
      if fallbacks[at].is_already_loaded {
        selection[at]
      } else if selection[at] {
        is_stuck_without(problem, selection, at) or any later in by_size[done..] { later.has(at) }
      }
    }

    // The large families come last. Each gets an equal share of the work that's left.
    is_large = kind_of(family) != :small
    share = if is_large { work_left / (by_size.size - done) } else { Int.max_value() }
    known = enough.map(given => family.positions.map(at => given[at]))
    found = search(family.needs, natives, family.fallbacks, known, share)
    if is_large { work_left -= found.work }
    if not found.is_smallest { is_smallest = false }

    leave_out_rest(edit selection, family, found.selection)
    proof spares_none_of_the_family(problem, selection, family, found.selection)
  }

  shipped = positions_in(selection).map(at => copy fallbacks[at])
  proof each_is_essential(problem, selection, shipped)
  Choice { fallbacks: shipped, is_smallest }
}

// Takes the fallbacks that the family didn't choose out of the whole selection.
fn leave_out_rest(edit selection: Selection, family: Family, chosen: Selection) {
  claim selection.size == old selection.size and every at, is_selected in selection {
    if is_selected { (old selection)[at] }
  }

  claim follows(selection, family, chosen)
  claim every at, is_selected in selection {
    is_selected or not (old selection)[at] or any member, position in family.positions {
      position == at and member < chosen.size and not chosen[member]
    }
  }

  for member, at in family.positions {
    if not chosen[member] { selection[at] = false }
  }
}

data Found { selection: Selection, is_smallest: Bool, work: Int }

// If a selection is `known`, it has to serve every version. The result has no more bytes than it.
fn search(
  needs: [Text],
  natives: [Set<Text>],
  fallbacks: [Fallback],
  known: Selection?,
  work_limit: Int,
) -> Found {
  claim has_none_to_spare(Problem { needs, natives, fallbacks }, result.selection)

  var coverage = Coverage(needs, natives, fallbacks)
  var branches: List<List<Decision>> = [selections.first_decisions(fallbacks)]
  var best: Selection? = none, best_bytes = Int.max_value()
  if known is some(start) {
    trimmed = without_spares(edit coverage, fallbacks, Attempt {
      selection: start,
      added: [],
      lower_bound: 0,
    })

    best_bytes = bytes_of(fallbacks, trimmed)
    best = trimmed
  }

  while not branches.is_empty() and (best is none or coverage.work < work_limit) {
    // This is why the search can stop at any point.
    invariant if best is some(found) { has_none_to_spare(coverage.problem, found) }

    decisions = branches.remove(branches.size - 1)
    attempt = complete(edit coverage, fallbacks, decisions) else continue
    if attempt.lower_bound >= best_bytes { continue }

    selection = without_spares(edit coverage, fallbacks, attempt)
    bytes = bytes_of(fallbacks, selection)
    if bytes < best_bytes {
      best = selection
      best_bytes = bytes
    }

    if attempt.lower_bound >= best_bytes { continue }

    // The largest fallback that was added is the likeliest to be a mistake.
    largest = attempt.added.max_by(at => fallbacks[at].bytes)
      else panic("with nothing added, the bound is the selection's own size")
    for decision in [Decision.selected, Decision.left_out] {
      var branch = copy decisions
      branch[largest] = decision
      branches.push(branch)
    }
  }

  chosen = best else panic("all of the fallbacks together serve every version")
  Found { selection: chosen, is_smallest: branches.is_empty(), work: coverage.work }
}

data Attempt {
  selection: Selection,  // It serves everyone, but may have fallbacks to spare.
  added: List<Size>,     // The open fallbacks that were put in it, in order.
  lower_bound: Int,      // No selection that follows the same decisions has fewer bytes.
}

// Adds open fallbacks to the selected ones until everyone is served. Returns none if that can't be
// done without one that's left out.
fn complete(edit coverage: Coverage, fallbacks: [Fallback], decisions: [Decision]) -> Attempt? {
  claim identical(coverage.problem, old coverage.problem)

  var selection = selections.selected_by(decisions), added = List<Size>()
  var lower_bound = bytes_of(fallbacks, selection)
  var uncounted = fallbacks.map(fallback => Int(fallback.bytes))

  for batch in 0..coverage.batch_count() {
    loop {
      gaps = coverage.gaps_after(batch, selection)
      all_ways = coverage.ways_forward(gaps, selection) else break
      ways = all_ways.filter(at => decisions[at] == :open)

      // Any answer has one of these, so it costs at least the cheapest. That much comes off each of
      // them, so that the bound never counts the same bytes twice.
      cheapest = copy (try ways.min_by(at => uncounted[at]))
      price = copy uncounted[cheapest]
      for at in ways { uncounted[at] -= price }
      lower_bound += price
      selection[cheapest] = true
      added.push(cheapest)
    }
  }

  Attempt { selection, added, lower_bound }
}

// Drops each fallback that the rest can do without, given all that are already loaded. Trying the
// latest first keeps the result close to the attempt's bound.
fn without_spares(edit coverage: Coverage, fallbacks: [Fallback], attempt: Attempt) -> Selection {
  proved require coverage.problem.fallbacks == fallbacks
  claim identical(coverage.problem, old coverage.problem)
  claim has_none_to_spare(coverage.problem, result)

  var selection = selections.shipping(fallbacks, at => attempt.selection[at])
  settled = positions_in(selection).filter(at => not attempt.added.has(at))
  candidates = attempt.added.reversed() + settled
  for next, at in candidates {
    // Dropping other fallbacks never makes one spare, so each only has to be tried once.
    invariant selection.size == fallbacks.size and every kept in 0..selection.size {
      if fallbacks[kept].is_already_loaded {
        selection[kept]
      } else if selection[kept] {
        candidates[next..].has(Size(kept)) or is_stuck_without(coverage.problem, selection, kept)
      }
    }

    if fallbacks[at].is_already_loaded { continue }

    was_selected = replace(edit selection[at], false)
    if not coverage.is_served_by(selection) { selection[at] = was_selected }
  }

  selection
}
