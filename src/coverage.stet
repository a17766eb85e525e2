// Tells quickly whether a selection of fallbacks serves a whole audience, for the search in
// choice.stet. It follows the rule in loading.stet, but for 64 versions at a time. A report never
// rests on it alone, since what's shipped is loaded again there.
part proofs/coverage

import ./loading { Fallback }

// For each feature's number, a bit for each of up to 64 versions, which is set if that one lacks
// it.
pub type Gaps = List<u64>

// For each fallback, whether it's selected.
pub type Selection = List<Bool>

// A fallback, with its features as numbers.
data Script { provides: List<Size>, needs: List<Size> }

// What a Coverage was made from.
pub data Problem { needs: List<Text>, natives: List<Set<Text>>, fallbacks: List<Fallback> }

// Features that a version may have to do without.
pub spec data Shortfall { features: List<Text> }

// Whether one of the versions has none of the features, and one of those is needed.
pub spec fn Shortfall.affects(self, needs: [Text], natives: [Set<Text>]) -> Bool {
  (any need in needs { @features.has(need) }) and any native in natives {
    every feature in @features { not native.has(feature) }
  }
}

// Whether a version has this shortfall, and no selected fallback can make a start on it.
pub spec fn Problem.is_stuck_on(self, shortfall: Shortfall, selection: [Bool]) -> Bool {
  shortfall.affects(@needs, @natives) and every at, fallback in @fallbacks {
    if at < selection.size and selection[at] { fallback.is_held_back_by(shortfall.features) }
  }
}

pub type Coverage {
  needs: List<Size>,
  scripts: List<Script>,
  providers: List<List<Size>>,  // For each feature, the scripts that provide it.
  batches: List<Gaps>,
  pub readonly work: Int = 0,  // Roughly how many steps have been taken so far.
  pub readonly problem: ProofOnly<Problem>,
  names: ProofOnly<List<Text>>,  // The feature that each number stands for.
}
  claim are_numbers_of(@needs, @problem.needs, @names)
  claim are_scripts_of(@scripts, @problem.fallbacks, @names)
  claim every gaps in @batches { is_batch_of(gaps, @problem.natives, @names) }

// `natives` has the features of each version.
pub fn Coverage.new(needs: [Text], natives: [Set<Text>], fallbacks: [Fallback]) -> Coverage {
  var names = Set.of(needs)
  for fallback in fallbacks { names.extend(fallback.provides + fallback.needs) }

  scripts = fallbacks.map(fallback => Script {
    provides: numbers_of(fallback.provides, names),
    needs: numbers_of(fallback.needs, names),
  })

  var providers = List.filled(names.size, List<Size>())
  for at, script in scripts {
    for feature in script.provides { providers[feature].push(at) }
  }

  Coverage {
    needs: numbers_of(needs, names),
    scripts,
    providers,
    batches: batches_of(natives, names),
    problem: proof_only(Problem { needs, natives, fallbacks }),
    names: proof_only(names.keys()),
  }
}

fn numbers_of(features: [Text], names: Set<Text>) -> List<Size> {
  claim are_numbers_of(result, features, names.keys())

  features.map(feature => Size(names.position(feature) else panic("every feature has a number")))
}

fn batches_of(natives: [Set<Text>], names: Set<Text>) -> List<Gaps> {
  claim every gaps in result { is_batch_of(gaps, natives, names.keys()) }

  var batches = List<Gaps>()
  for first in 0..natives.size by 64 {
    batch = natives[first..].first_items(64)
    gaps = names.keys().map(name => lacking(name, batch))
    proof batch_is_right(gaps, natives, batch, names.keys())
    batches.push(gaps)
  }

  batches
}

fn lacking(feature: Str, batch: [Set<Text>]) -> u64 {
  claim marks_only_lacking(result, feature, batch)

  var versions: u64 = 0
  for at, native in batch {
    if not native.has(feature) { versions |= u64(1) << at }
  }

  versions
}

pub fn Coverage.batch_count(self) -> Size { @batches.size }

// What a batch's versions still lack, once each has loaded all that it can of the selection.
pub fn Coverage.gaps_after(edit self, batch: Size, selection: Selection) -> Gaps {
  claim batch < @batches.size and is_within(result, @batches[batch])
  claim is_settled(result, @scripts, selection)

  var gaps = copy @batches[batch], has_changed = true
  while has_changed {
    has_changed = false
    @work += gaps.size + @scripts.size
    for at, script in @scripts {
      invariant has_changed or is_settled(gaps, @scripts[..at], selection)

      if not selection[at] { continue }
      @work += script.needs.size + script.provides.size
      if script.fill(edit gaps) { has_changed = true }
    }
  }

  gaps
}

// Fills the gaps that this script can, and returns whether there were any.
fn Script.fill(self, edit gaps: Gaps) -> Bool {
  claim is_within(gaps, old gaps)
  claim result or (gaps == old gaps and @cannot_fill(gaps))

  var cannot_run: u64 = 0, has_changed = false
  for need in @needs {
    invariant every version in 0..64 {
      if has_bit(cannot_run, version) {
        any other in @needs { has_gap(gaps, other, version) }
      }
    }

    cannot_run |= gaps[need]
  }

  for at, feature in @provides {
    invariant has_changed
      or (gaps == old gaps and every done in @provides[..at] {
        every version in 0..64 {
          if has_gap(gaps, done, version) { has_bit(cannot_run, version) }
        }
      })

    if (gaps[feature] & ~cannot_run) != 0 { has_changed = true }
    gaps[feature] &= cannot_run
  }

  has_changed
}

pub fn Coverage.is_met(self, gaps: Gaps) -> Bool { @needs.all(need => gaps[need] == 0) }

pub fn Coverage.is_served_by(edit self, selection: Selection) -> Bool {
  claim result or any shortfall: Shortfall { @problem.is_stuck_on(shortfall, selection) }

  for batch in 0..@batches.size {
    gaps = @gaps_after(batch, selection)
    if not @is_met(gaps) {
      proof gaps_are_a_shortfall(self, @batches[batch], gaps, selection)
      return false
    }
  }

  true
}

// Some fallbacks outside the selection, such that nothing serves the batch without one of them.
// `gaps` is what the selection leaves. Returns none if that already meets every need.
pub fn Coverage.ways_forward(self, gaps: Gaps, selection: Selection) -> List<Size>? {
  unmet = try @needs.first_where(need => gaps[need] != 0)
  version = u64(1) << gaps[unmet].trailing_zeros()

  // In that version, the need takes another provider, or help for a selected one that can't run.
  var wanted = Set.of([unmet]), ways = Set<Size>(), next = 0
  while next < wanted.size {
    feature = wanted.key_at(next)
    next += 1
    for at in @providers[feature] {
      if selection[at] {
        obstacle = @scripts[at].needs.first_where(need => (gaps[need] & version) != 0)
        wanted.add(obstacle else panic("a provider that could run would have filled the gap"))
      } else {
        ways.add(at)
      }
    }
  }

  ways.into_list()
}
