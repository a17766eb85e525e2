// Tells quickly whom in an audience a selection of fallbacks serves, for the searches in
// choice.stet and triage.stet. It follows the rule in loading.stet, but for 64 versions at a time.
// A report never rests on it alone, since what's shipped is loaded again there.
part proofs/coverage

import bitset { BitSet }
import ./fallback { Fallback }
import ./selections { Selection }

// For each feature's number, a bit for each of up to 64 versions, which is set if that one lacks
// it.
pub type Gaps = List<u64>

// A fallback, with its features as numbers.
data Script {
  provides: List<Size>,
  needs: List<Size>,
  is_already_loaded: Bool,
  is_skipped: Bool = false,  // If so, no version lacks anything that it provides.
}

// What a Coverage was made from.
pub data Problem { needs: List<Text>, natives: List<Set<Text>>, fallbacks: List<Fallback> }

// Features that a version may have to do without.
pub spec data Shortfall { features: List<Text> }

// Whether one of the versions has none of the features, and one of those is needed.
pub spec fn Shortfall.affects(self, needs: [Text], natives: [Set<Text>]) -> Bool {
  (any need in needs { @features.has(need) }) and any native in natives {
    every feature in @features { not native.has(feature) }
  }
}

// Whether a version has this shortfall, and no selected fallback can make a start on it.
pub spec fn Problem.is_stuck_on(self, shortfall: Shortfall, selection: [Bool]) -> Bool {
  shortfall.affects(@needs, @natives) and every at, fallback in @fallbacks {
    if at < selection.size and selection[at] { fallback.is_held_back_by(shortfall.features) }
  }
}

pub type Coverage {
  needs: List<Size>,
  scripts: List<Script>,
  providers: List<List<Size>>,   // For each feature, the scripts that provide it, each once.
  dependents: List<List<Size>>,  // For each feature, the scripts that need it.
  batches: List<Gaps>,
  version_count: Size,
  pub readonly work: Int = 0,  // Roughly how many steps have been taken so far.
  pub readonly problem: ProofOnly<Problem>,
  names: List<Text>,  // The feature that each number stands for.
}
  claim are_numbers_of(@needs, @problem.needs, @names)
  claim are_scripts_of(@scripts, @problem.fallbacks, @names)
  claim are_dependents_of(@dependents, @scripts)
  claim every gaps in @batches { is_batch_of(gaps, @problem.natives, @names) }
  claim every script in @scripts {
    if script.is_skipped {
      every gaps in @batches { script.adds_nothing_to(gaps) }
    }
  }

// `natives` has the features of each version.
pub fn Coverage.new(needs: [Text], natives: [Set<Text>], fallbacks: [Fallback]) -> Coverage {
  var names = Set.of(needs)
  for fallback in fallbacks { names.extend(fallback.provides + fallback.needs) }

  scripts = fallbacks.map(fallback => Script {
    provides: numbers_of(fallback.provides, names),
    needs: numbers_of(fallback.needs, names),
    is_already_loaded: fallback.is_already_loaded,
  })

  var providers = List.filled(names.size, List<Size>())
  for at, script in scripts {
    for feature in script.provides { providers[feature].push_unique(at) }
  }

  Coverage {
    needs: numbers_of(needs, names),
    scripts,
    providers,
    dependents: dependents_of(scripts, names.size),
    batches: batches_of(natives, names),
    version_count: natives.size,
    problem: proof_only(Problem { needs, natives, fallbacks }),
    names: names.keys(),
  }
}

fn numbers_of(features: [Text], names: Set<Text>) -> List<Size> {
  claim are_numbers_of(result, features, names.keys())

  features.map(feature => Size(names.position(feature) else panic("every feature has a number")))
}

fn dependents_of(scripts: [Script], feature_count: Size) -> List<List<Size>> {
  claim are_dependents_of(result, scripts)

  var dependents = List.filled(feature_count, List<Size>())
  for at, script in scripts {
    for feature in script.needs { dependents[feature].push(at) }
  }

  dependents
}

fn batches_of(natives: [Set<Text>], names: Set<Text>) -> List<Gaps> {
  claim every gaps in result { is_batch_of(gaps, natives, names.keys()) }

  var batches = List<Gaps>()
  for first in 0..natives.size by 64 {
    batch = natives[first..].first_items(64)
    gaps = names.keys().map(name => lacking(name, batch))
    proof batch_is_right(gaps, natives, batch, names.keys())
    batches.push(gaps)
  }

  batches
}

fn lacking(feature: Str, batch: [Set<Text>]) -> u64 {
  claim marks_only_lacking(result, feature, batch)

  var versions: u64 = 0
  for at, native in batch {
    if not native.has(feature) { versions |= u64(1) << at }
  }

  versions
}

pub fn Coverage.batch_count(self) -> Size { @batches.size }

// What a batch's versions still lack, once each has loaded all that it can of the selection.
pub fn Coverage.gaps_after(edit self, batch: Size, selection: Selection) -> Gaps {
  claim batch < @batches.size and is_within(result, @batches[batch])
  claim is_settled(result, @scripts, selection)

  var gaps = copy @batches[batch], turns = Turns(@scripts.size)
  @work += gaps.size + @scripts.size
  loop {
    invariant turns.covers(gaps, @scripts, selection) and is_within(gaps, @batches[batch])

    at = turns.next() else return gaps
    if not selection[at] { continue }

    script = @scripts[at]
    if script.is_skipped {
      prove script.adds_nothing_to(@batches[batch]) and script.adds_nothing_to(gaps)
      continue
    }

    @work += script.needs.size + script.provides.size
    cannot_run = script.cannot_run_in(gaps)
    for next, feature in script.provides {
      invariant every other, candidate in @scripts {
        other == at
          or other >= selection.size
          or not selection[other]
          or turns.is_due(other)
          or candidate.cannot_fill(gaps)
      }

      invariant turns.is_due(at) or script.lacks_a_need(gaps, cannot_run)
      invariant every done in script.provides[..next] {
        done < gaps.size and (gaps[done] & ~cannot_run) == 0
      }

      if (gaps[feature] & ~cannot_run) == 0 { continue }
      gaps[feature] &= cannot_run
      @work += @dependents[feature].size
      turns.repeat(@dependents[feature])
    }
  }
}

// Each script has one turn in order, and another only when one of its needs has changed since. So a
// long chain of them is quick in any order.
type Turns {
  first_untried: Size,
  again: Deque<Size>,
  is_queued: List<Bool>,  // For each script, whether it has a turn to come.
}
  claim every at, is_queued in @is_queued {
    if is_queued {
      at >= @first_untried or any other in @again { other == at }
    }
  }

fn Turns.new(count: Size) -> Turns {
  claim every at in 0..count { result.is_due(at) }

  Turns { first_untried: 0, again: Deque(), is_queued: List.filled(count, true) }
}

fn Turns.with_none_due(count: Size) -> Turns {
  Turns { first_untried: count, again: Deque(), is_queued: List.filled(count, false) }
}

fn Turns.next(edit self) -> Size? {
  claim every at: Int {
    if (old self).is_due(at) { result is some(next) and (next == at or @is_due(at)) }
  }

  var at = @first_untried
  if at < @is_queued.size { @first_untried += 1 } else { at = try @again.pop_front() }
  @is_queued[at] = false
  at
}

// This is in the searches' innermost loop, where a call slows a long chain by a few percent.
inline fn Turns.repeat(edit self, scripts: [Size]) {
  claim every at: Int {
    if (old self).is_due(at) { @is_due(at) }
  }

  claim every at in scripts { @is_due(at) }

  for at in scripts {
    if not @is_queued[at] {
      @is_queued[at] = true
      @again.push_back(at)
    }
  }
}

// The versions that lack one of this script's needs.
fn Script.cannot_run_in(self, gaps: Gaps) -> u64 {
  claim @lacks_a_need(gaps, result)

  var versions: u64 = 0
  for need in @needs { versions |= gaps[need] }

  versions
}

pub fn Coverage.is_met(self, gaps: Gaps) -> Bool { @needs.all(need => gaps[need] == 0) }

pub fn Coverage.is_served_by(edit self, selection: Selection) -> Bool {
  claim result or any shortfall: Shortfall { @problem.is_stuck_on(shortfall, selection) }

  for batch in 0..@batches.size {
    gaps = @gaps_after(batch, selection)
    if not @is_met(gaps) {
      proof gaps_are_a_shortfall(self, @batches[batch], gaps, selection)
      return false
    }
  }

  true
}

// From now on, each version starts with what the already loaded fallbacks give it. That isn't
// counted as work.
pub fn Coverage.start_with_already_loaded(edit self) {
  (work, selection) = (@work, @scripts.map(script => script.is_already_loaded))
  for batch in 0..@batches.size { @batches[batch] = @gaps_after(batch, selection) }
  @work = work
}

// From now on, no work is spent on an already loaded fallback that's idle, because every version
// starts with all that it provides. That doesn't change whom any selection serves.
pub fn Coverage.skip_idle(edit self) {
  for at in 0..@scripts.size {
    if not @scripts[at].is_already_loaded { continue }

    if @batches.all(gaps => @scripts[at].provides.all(feature => gaps[feature] == 0)) {
      @scripts[at].is_skipped = true
    }
  }
}

// What some version starts without, of the needs, and of the needs of each fallback that provides
// any of that.
pub fn Coverage.missed_features(self) -> Set<Text> {
  var missed = Set<Text>()
  for gaps in @batches {
    // These have the versions that miss each feature, and that have a use for each script.
    var missing = List.filled(gaps.size, u64(0)), users = List.filled(@scripts.size, u64(0))
    var due = Deque.of(@needs.map(need => (need, u64.max_value())))
    while due.pop_front() is some((feature, wanting)) {
      new = wanting & gaps[feature] & ~missing[feature]
      if new == 0 { continue }

      if missing[feature] == 0 { missed.add(@names[feature]) }
      missing[feature] |= new
      for at in @providers[feature] {
        more = new & ~users[at]
        if more == 0 { continue }

        users[at] |= more
        for need in @scripts[at].needs { due.push_back((need, more)) }
      }
    }
  }

  missed
}

// Some fallbacks outside the selection, such that nothing serves the batch without one of them.
// `gaps` is what the selection leaves. Returns none if that already meets every need.
pub fn Coverage.ways_forward(self, gaps: Gaps, selection: Selection) -> List<Size>? {
  unmet = try @needs.first_where(need => gaps[need] != 0)
  @ways_to_fill(unmet, u64(1) << gaps[unmet].trailing_zeros(), gaps, selection)
}

// The gap takes another provider, or help for a selected one that can't run in that version.
fn Coverage.ways_to_fill(
  self,
  unmet: Size,
  version: u64,
  gaps: Gaps,
  selection: Selection,
) -> List<Size> {
  var wanted = Set.of([unmet]), ways = Set<Size>(), next = 0
  while next < wanted.size {
    feature = wanted.key_at(next)
    next += 1
    for at in @providers[feature] {
      if selection[at] {
        obstacle = @scripts[at].needs.first_where(need => (gaps[need] & version) != 0)
        wanted.add(obstacle else panic("a provider that could run would have filled the gap"))
      } else {
        ways.add(at)
      }
    }
  }

  ways.into_list()
}

// A need, with the positions of the versions in which it isn't met, and of its providers.
pub data Want { need: Size, versions: BitSet, providers: List<Size> }

// The needs that a selection leaves unmet in some version.
pub fn Coverage.wants_after(edit self, selection: Selection) -> List<Want> {
  batches = List.filled_by(@batches.size, batch => @gaps_after(Size(batch), selection))
  @work += @needs.size * (batches.size + 20)
  @needs.filter(need => batches.any(gaps => gaps[need] != 0)).map(need => Want {
    need,
    versions: BitSet.of_words(batches.map(gaps => gaps[need])),
    providers: @providers[need],
  })
}

// The positions of the versions that a selection doesn't serve.
pub fn Coverage.unserved_by(edit self, selection: Selection) -> BitSet {
  var words = List.filled(@batches.size, u64(0))
  for batch, edit word in words {
    gaps = @gaps_after(batch, selection)
    for need in @needs { word |= gaps[need] }
  }

  BitSet.of_words(words)
}

// Some fallbacks outside the selection, such that nothing meets the need in the want's first
// version without one of them.
pub fn Coverage.ways_to_meet(edit self, want: Want, selection: Selection) -> List<Size> {
  version = want.versions.first_from(0) else panic("a want has a version")
  gaps = @gaps_after(version / 64, selection)
  @ways_to_fill(want.need, u64(1) << (version % 64), gaps, selection)
}

// Each version that's served by all of the fallbacks drops the candidates that it can do without,
// one at a time and in order. Returns, for each fallback, the versions that dropped it, or none if
// `work` reaches the limit first.
pub fn Coverage.dropped_by(
  edit self,
  candidates: [Size],
  work_limit: Int = Int.max_value(),
) -> List<BitSet>? {
  everything = List.filled_by(@scripts.size, at => Size(at))
  var batches = List<List<u64>>()
  for gaps in copy @batches {
    if @work >= work_limit { return none }

    var dropped = List.filled(@scripts.size, u64(0))
    for at in candidates { dropped[at] = u64.max_value() }
    @decide(candidates, @after_adding(everything, gaps, dropped), edit dropped)
    batches.push(dropped)
  }

  // The last batch may have bits that stand for no version.
  all = BitSet().complement(@version_count)
  List.filled_by(@scripts.size, at => {
    var versions = BitSet.of_words(batches.map(dropped => dropped[at]))
    versions.retain_all(all)
    versions
  })
}

// Settles which versions drop each candidate. `gaps` is what's left without any of them. Halving
// them lets each trial build on the last, where starting afresh would take seconds on a long chain.
fn Coverage.decide(edit self, candidates: [Size], gaps: Gaps, edit dropped: List<u64>) {
  decreases candidates.size

  if candidates.size <= 1 {
    for at in candidates {
      for need in @needs { dropped[at] &= ~gaps[need] }
    }

    return
  }

  (first, second) = (candidates[..candidates.size / 2], candidates[candidates.size / 2..])
  for at in second { dropped[at] = 0 }
  @decide(first, @after_adding(second, gaps, dropped), edit dropped)

  for at in second { dropped[at] = u64.max_value() }
  @decide(second, @after_adding(first, gaps, dropped), edit dropped)
}

// Loads these scripts, and any that they let run, except in the versions that have dropped each.
fn Coverage.after_adding(edit self, added: [Size], before: Gaps, dropped: [u64]) -> Gaps {
  var gaps = copy before, turns = Turns.with_none_due(@scripts.size)
  @work += gaps.size + @scripts.size
  turns.repeat(added)
  while turns.next() is some(at) {
    @work += @scripts[at].needs.size + @scripts[at].provides.size
    cannot_run = dropped[at] | @scripts[at].cannot_run_in(gaps)
    for feature in @scripts[at].provides {
      if (gaps[feature] & ~cannot_run) == 0 { continue }
      gaps[feature] &= cannot_run
      @work += @dependents[feature].size
      turns.repeat(@dependents[feature])
    }
  }

  gaps
}
