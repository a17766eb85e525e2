// What a Coverage's numbers and bits stand for, and why a selection that it rejects is too small.
part of coverage

spec fn are_numbers_of(numbers: [Size], features: [Text], names: [Text]) -> Bool {
  numbers.size == features.size and every at, number in numbers {
    number < names.size
      and every other, name in names { (name == features[at]) == (other == number) }
  }
}

spec fn Script.stands_for(self, fallback: Fallback, names: [Text]) -> Bool {
  are_numbers_of(@provides, fallback.provides, names)
    and are_numbers_of(@needs, fallback.needs, names)
}

spec fn are_scripts_of(scripts: [Script], fallbacks: [Fallback], names: [Text]) -> Bool {
  scripts.size == fallbacks.size
    and every at, script in scripts { script.stands_for(fallbacks[at], names) }
}

spec fn has_bit(bits: u64, version: Int) -> Bool {
  0 <= version < 64 and ((bits >> version) & 1) == 1
}

spec fn has_gap(gaps: [u64], feature: Int, version: Int) -> Bool {
  0 <= feature < gaps.size and has_bit(gaps[feature], version)
}

spec fn marks_only_lacking(bits: u64, feature: Str, batch: [Set<Text>]) -> Bool {
  every version in 0..64 {
    if has_bit(bits, version) { version < batch.size and not batch[version].has(feature) }
  }
}

// Each position in a batch stands for a version that has none of the features that are marked
// there.
spec fn is_batch_of(gaps: [u64], natives: [Set<Text>], names: [Text]) -> Bool {
  gaps.size == names.size and every version in 0..64 {
    any native in natives { lacks_gaps(native, gaps, version, names) }
  }
}

spec fn lacks_gaps(native: Set<Text>, gaps: [u64], version: Int, names: [Text]) -> Bool {
  every feature, name in names {
    if has_gap(gaps, feature, version) { not native.has(name) }
  }
}

spec fn is_within(gaps: [u64], wider: [u64]) -> Bool {
  gaps.size == wider.size and every feature, bits in gaps { (bits & ~wider[feature]) == 0 }
}

spec fn Script.cannot_fill(self, gaps: [u64]) -> Bool {
  every version in 0..64 {
    if any feature in @provides { has_gap(gaps, feature, version) } {
      any need in @needs { has_gap(gaps, need, version) }
    }
  }
}

spec fn Script.adds_nothing_to(self, gaps: [u64]) -> Bool {
  every feature in @provides { feature < gaps.size and gaps[feature] == 0 }
}

spec fn is_settled(gaps: [u64], scripts: [Script], selection: [Bool]) -> Bool {
  every at, script in scripts {
    if at < selection.size and selection[at] { script.cannot_fill(gaps) }
  }
}

spec fn Script.lacks_a_need(self, gaps: [u64], versions: u64) -> Bool {
  every version in 0..64 {
    if has_bit(versions, version) {
      any need in @needs { has_gap(gaps, need, version) }
    }
  }
}

spec fn lists(dependents: [List<Size>], feature: Int, at: Int) -> Bool {
  0 <= feature < dependents.size and any other in dependents[feature] { other == at }
}

spec fn are_dependents_of(dependents: [List<Size>], scripts: [Script]) -> Bool {
  every at, script in scripts {
    every need in script.needs { lists(dependents, need, at) }
  }
}

spec fn Turns.is_due(self, at: Int) -> Bool { 0 <= at < @is_queued.size and @is_queued[at] }

// Whether each selected script that could fill a gap has a turn to come.
spec fn Turns.covers(self, gaps: [u64], scripts: [Script], selection: [Bool]) -> Bool {
  every at, script in scripts {
    if at < selection.size and selection[at] { @is_due(at) or script.cannot_fill(gaps) }
  }
}

proof fn batch_is_right(gaps: [u64], natives: [Set<Text>], batch: [Set<Text>], names: [Text]) {
  require batch.size > 0 and every native in batch {
    any other in natives { identical(other, native) }
  }

  require gaps.size == names.size
    and every at, name in names { marks_only_lacking(gaps[at], name, batch) }
  claim is_batch_of(gaps, natives, names)

  // A position past the end has no gaps, so any version will do for it.
  prove every version in 0..64 {
    any native in natives { lacks_gaps(native, gaps, version, names) }
  }
}

// The features that one version lacks.
spec fn names_of_gaps(gaps: [u64], version: Int, names: [Text]) -> [Text] {
  claim result.size <= names.size
  claim every name: Text {
    result.has(name)
      == any feature in 0..names.size { names[feature] == name and has_gap(gaps, feature, version) }
  }

  last = names.last() else return []
  earlier = names_of_gaps(gaps, version, names[..names.size - 1])
  if has_gap(gaps, names.size - 1, version) { earlier + [last] } else { earlier }
}

proof fn numbers_agree(
  numbers: [Size],
  features: [Text],
  gaps: [u64],
  version: Int,
  names: [Text],
) {
  require are_numbers_of(numbers, features, names)
  claim (any number in numbers { has_gap(gaps, number, version) })
    == any feature in features { names_of_gaps(gaps, version, names).has(feature) }

  prove every at, number in numbers {
    has_gap(gaps, number, version) == names_of_gaps(gaps, version, names).has(features[at])
  }
}

proof fn gaps_are_a_shortfall(coverage: Coverage, batch: Gaps, gaps: Gaps, selection: Selection) {
  require is_batch_of(batch, coverage.problem.natives, coverage.names)
  require is_within(gaps, batch) and is_settled(gaps, coverage.scripts, selection)
  require any need in coverage.needs { gaps[need] != 0 }
  claim any shortfall: Shortfall { coverage.problem.is_stuck_on(shortfall, selection) }

  if coverage.needs.first_where(need => gaps[need] != 0) is some(unmet) {
    version = gaps[unmet].trailing_zeros()
    shortfall = Shortfall { features: names_of_gaps(gaps, version, coverage.names) }
    prove has_gap(gaps, unmet, version)

    prove every native in coverage.problem.natives {
      if lacks_gaps(native, batch, version, coverage.names) {
        every feature in shortfall.features { not native.has(feature) }
      }
    }

    prove every at, fallback in coverage.problem.fallbacks {
      if at < selection.size and selection[at] { fallback.is_held_back_by(shortfall.features) }
    } by {
      numbers_agree(coverage.scripts[at].provides, fallback.provides, gaps, version, coverage.names)
      numbers_agree(coverage.scripts[at].needs, fallback.needs, gaps, version, coverage.names)
    }
  }
}
