// A script that stands in for features that a browser lacks, and may need others to run.
import json { Json }
import sql { Row }

pub type ScriptSize = Int where 0 <= it <= 1_000_000_000

pub data Fallback {
  name: Text,
  bytes: ScriptSize,
  provides: List<Text>,
  needs: List<Text>,

  // Whether the adopter's site loads it anyway. That comes from a question, and isn't recorded.
  // Such a fallback is free and always at hand, but it only runs once its needs are met, like any.
  is_already_loaded: Bool = false,
}

pub Fallback is Json { skip is_already_loaded }
pub Fallback is Row { skip is_already_loaded }

// Whether the fallback can't provide any of these features without needing one of them first.
pub spec fn Fallback.is_held_back_by(self, features: [Text]) -> Bool {
  if any feature in @provides { features.has(feature) } {
    any need in @needs { features.has(need) }
  }
}

pub spec fn Fallback.would_add_to(self, features: Set<Text>) -> Bool {
  @provides.any(feature => not features.has(feature)) and @needs.all(need => features.has(need))
}
