// Tries every subset of a few fallbacks, when the search in triage.stet has run out of work. Each
// family's subsets are loaded apart and then combined, so no step has to load more than one
// family's waiting fallbacks.
part of triage

data Subset {
  shipped: BitSet,  // Positions among all of the fallbacks.
  bytes: Int,
  unserved: BitSet,
}

// The positions of the fallbacks that serve the most visitors, in the fewest bytes. `hopeless` has
// the versions that nothing could serve.
fn best_subset(
  all: [Family],
  natives: [Set<Text>],
  hopeless: BitSet,
  visitors: [Int],
  max_bytes: Int,
) -> BitSet {
  var subsets: List<Subset> = [Subset { shipped: BitSet(), bytes: 0, unserved: hopeless }]
  for family in all {
    if family.needs.is_empty() { continue }

    shares = subsets_of(family, natives, max_bytes)
    subsets = subsets.flat_map(subset => shares.map(share => subset.joined_with(share)))
    subsets.retain(subset => subset.bytes <= max_bytes)
  }

  best = subsets.min_by(subset => (subset.unserved.list().sum(at => visitors[at]), subset.bytes))
    else panic("the empty subset fits")
  best.shipped
}

fn Subset.joined_with(take self, other: Subset) -> Subset {
  @shipped.add_all(other.shipped)
  @bytes += other.bytes
  @unserved.add_all(other.unserved)
  self
}

// Those that fit, each with the versions in which it leaves one of the family's needs unmet.
fn subsets_of(family: Family, natives: [Set<Text>], max_bytes: Int) -> List<Subset> {
  var selections: List<Selection> = [family.fallbacks.map(member => member.is_already_loaded)]
  for at, member in family.fallbacks {
    if member.is_already_loaded { continue }

    var more = copy selections
    for edit selection in more { selection[at] = true }
    selections += more.filter(selection => bytes_of(family.fallbacks, selection) <= max_bytes)
  }

  var coverage = Coverage(family.needs, natives, family.fallbacks)
  selections.map(selection => Subset {
    shipped: BitSet.of(choice.positions_in(selection).map(member => family.positions[member])),
    bytes: bytes_of(family.fallbacks, selection),
    unserved: coverage.unserved_by(selection),
  })
}
