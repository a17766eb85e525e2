// Tells quickly whether a selection of fallbacks serves a whole audience, for the search in
// choice.stet. It follows the rule in loading.stet, but for 64 versions at a time. A report never
// rests on it alone, since what's shipped is loaded again there.
import ./loading { Fallback }

// For each feature's number, a bit for each of up to 64 versions, which is set if that one lacks
// it.
pub type Gaps = List<u64>

// For each fallback, whether it's selected.
pub type Selection = List<Bool>

// A fallback, with its features as numbers.
data Script { provides: List<Size>, needs: List<Size> }

pub type Coverage {
  needs: List<Size>,
  scripts: List<Script>,
  providers: List<List<Size>>,  // For each feature, the scripts that provide it.
  batches: List<Gaps>,
  pub readonly work: Int = 0,  // Roughly how many steps have been taken so far.
}

// `natives` has the features of each version.
pub fn Coverage.new(needs: [Text], natives: [Set<Text>], fallbacks: [Fallback]) -> Coverage {
  var names = Set.of(needs)
  for fallback in fallbacks { names.extend(fallback.provides + fallback.needs) }

  scripts = fallbacks.map(fallback => Script {
    provides: numbers_of(fallback.provides, names),
    needs: numbers_of(fallback.needs, names),
  })

  var providers = List.filled(names.size, List<Size>())
  for at, script in scripts {
    for feature in script.provides { providers[feature].push(at) }
  }

  batches = natives.chunks(64).map(batch => names.map(name => lacking(name, batch)))
  Coverage { needs: numbers_of(needs, names), scripts, providers, batches }
}

fn numbers_of(features: [Text], names: Set<Text>) -> List<Size> {
  features.map(feature => Size(names.position(feature) else panic("every feature has a number")))
}

fn lacking(feature: Str, batch: [Set<Text>]) -> u64 {
  var versions: u64 = 0
  for at, native in batch {
    if not native.has(feature) { versions |= u64(1) << at }
  }

  versions
}

pub fn Coverage.batch_count(self) -> Size { @batches.size }

// What a batch's versions still lack, once each has loaded all that it can of the selection.
pub fn Coverage.gaps_after(edit self, batch: Size, selection: Selection) -> Gaps {
  var gaps = copy @batches[batch], has_changed = true
  while has_changed {
    has_changed = false
    @work += gaps.size + @scripts.size
    for at, script in @scripts {
      if not selection[at] { continue }
      @work += script.needs.size + script.provides.size

      var cannot_run: u64 = 0
      for need in script.needs { cannot_run |= gaps[need] }
      for feature in script.provides {
        if (gaps[feature] & ~cannot_run) != 0 { has_changed = true }
        gaps[feature] &= cannot_run
      }
    }
  }

  gaps
}

pub fn Coverage.is_met(self, gaps: Gaps) -> Bool { @needs.all(need => gaps[need] == 0) }

pub fn Coverage.is_served_by(edit self, selection: Selection) -> Bool {
  for batch in 0..@batches.size {
    gaps = @gaps_after(batch, selection)
    if not @is_met(gaps) { return false }
  }

  true
}

// Some fallbacks outside the selection, such that nothing serves the batch without one of them.
// `gaps` is what the selection leaves. Returns none if that already meets every need.
pub fn Coverage.ways_forward(self, gaps: Gaps, selection: Selection) -> List<Size>? {
  unmet = try @needs.first_where(need => gaps[need] != 0)
  version = u64(1) << gaps[unmet].trailing_zeros()

  // In that version, the need takes another provider, or help for a selected one that can't run.
  var wanted = Set.of([unmet]), ways = Set<Size>(), next = 0
  while next < wanted.size {
    feature = wanted.key_at(next)
    next += 1
    for at in @providers[feature] {
      if selection[at] {
        obstacle = @scripts[at].needs.first_where(need => (gaps[need] & version) != 0)
        wanted.add(obstacle else panic("a provider that could run would have filled the gap"))
      } else {
        ways.add(at)
      }
    }
  }

  ways.into_list()
}
