// Tries every subset of a few fallbacks, when branch and bound has run out of work. Each
// family's subsets are loaded apart and then combined, so no step has to load more than one
// family's waiting fallbacks.
part of triage

// With no more fallbacks to decide on than this, the best plan is found, unless many have to wait.
const most_for_a_full_search = 12

data Subset {
  selected: BitSet,  // Positions among all of the fallbacks.
  bytes: Int,
  unserved: BitSet,
}

// Returns the best plan, or none if trying every subset could take too long.
fn best_subset(rationing: Rationing, edit coverage: Coverage) -> Plan? {
  fallbacks = rationing.fallbacks
  if selections.count_to_decide(fallbacks) > most_for_a_full_search { return none }

  all = families.split(rationing.needs, rationing.natives, fallbacks)
  if all.any(family => family.has_many_waiting()) { return none }

  hopeless = coverage.unserved_by(List.filled(fallbacks.size, true))
  var subsets: List<Subset> = [Subset { selected: BitSet(), bytes: 0, unserved: hopeless }]
  for family in all {
    if family.needs.is_empty() { continue }

    shares = subsets_of(family, rationing)
    subsets = subsets.flat_map(subset => shares.map(share => subset.joined_with(share)))
    subsets.retain(subset => subset.bytes <= rationing.max_bytes)
  }

  best = subsets.min_by(subset => (rationing.visitors_on(subset.unserved), subset.bytes))
    else panic("the empty subset fits")
  selection = selections.shipping(fallbacks, at => best.selected.has(at))
  Plan { ..rationing.plan_of(selection, edit coverage), is_best: true }
}

fn Subset.joined_with(take self, other: Subset) -> Subset {
  @selected.add_all(other.selected)
  @bytes += other.bytes
  @unserved.add_all(other.unserved)
  self
}

// Those that fit, each with the versions in which it leaves one of the family's needs unmet.
fn subsets_of(family: Family, rationing: Rationing) -> List<Subset> {
  var fitting: List<Selection> = [selections.shipping_nothing(family.fallbacks)]
  for at in selections.to_decide(family.fallbacks) {
    var more = copy fitting
    for edit selection in more { selection[at] = true }
    fitting += more.filter(
      selection => bytes_of(family.fallbacks, selection) <= rationing.max_bytes
    )
  }

  var coverage = Coverage(family.needs, rationing.natives, family.fallbacks)
  fitting.map(selection => Subset {
    selected: BitSet.of(positions_in(selection).map(member => family.positions[member])),
    bytes: bytes_of(family.fallbacks, selection),
    unserved: coverage.unserved_by(selection),
  })
}
