// How one version of a browser fares with a set of needs, if any of the fallbacks may be shipped.
import ./fallback { Fallback }
import ./loading { is_out_of_reach, needs_more }

// What a version provides by itself.
pub data Abilities {
  certain: Set<Text>,   // The features that are recorded as present.
  possible: Set<Text>,  // Those, and the ones that the records say nothing of.
}

pub type Verdict =
  | fully_served
  | degraded
  | unsupported(blockers: List<Text>)  // The needs that nothing could meet.
  | unknown(in_doubt: List<Text>)      // The needs that more records would settle.

// A group whose version is in the catalog has both of these.
pub data Finding { native: Set<Text>, verdict: Verdict }

pub fn judge(needs: [Text], abilities: Abilities, fallbacks: [Fallback]) -> Verdict {
  claim (result is :fully_served) == every need in needs { abilities.certain.has(need) }

  claim if result is :degraded {
    every need in needs { not is_out_of_reach(abilities.certain, fallbacks, need) }
  }

  // Nobody is shut out by a guess: each blocker stays one even if every gap in the records turns
  // out well. And no blocker is left out.
  claim if result is :unsupported(blockers) {
    blockers.size > 0 and every feature: Text {
      blockers.has(feature)
        == (needs.has(feature) and is_out_of_reach(abilities.possible, fallbacks, feature))
    }
  }

  claim if has_no_repeats(needs) and result is :unsupported(blockers) { has_no_repeats(blockers) }

  // It's unknown only if the gaps in the records decide it.
  claim if result is :unknown(_) {
    needs_more(needs, abilities.certain, fallbacks)
      and not needs_more(needs, abilities.possible, fallbacks)
  }

  // The needs in doubt are just those that can't be met with what's certain.
  claim if result is :unknown(in_doubt) {
    every feature: Text {
      in_doubt.has(feature)
        == (needs.has(feature) and is_out_of_reach(abilities.certain, fallbacks, feature))
    }
  }

  if needs.all(need => abilities.certain.has(need)) { return :fully_served }

  in_doubt = out_of_reach(needs, abilities.certain, fallbacks)
  if in_doubt.is_empty() { return :degraded }

  blockers = out_of_reach(needs, abilities.possible, fallbacks)
  if blockers.is_empty() { :unknown(in_doubt) } else { :unsupported(blockers) }
}

pub spec fn has_no_repeats(features: [Text]) -> Bool {
  every later in 0..features.size {
    every earlier in 0..later { features[earlier] != features[later] }
  }
}

fn out_of_reach(needs: [Text], native: Set<Text>, fallbacks: [Fallback]) -> List<Text> {
  claim every feature: Text {
    result.has(feature) == (needs.has(feature) and is_out_of_reach(native, fallbacks, feature))
  }

  claim if has_no_repeats(needs) { has_no_repeats(result) }

  loaded = loading.load(native, fallbacks)
  needs.filter(need => not loaded.features.has(need))
}
