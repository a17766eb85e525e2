// What fallbacks add to a browser. A fallback runs only once its own needs are met, by the browser
// or by fallbacks that were loaded before it. So two that need each other never run.
import json { Json }
import sql { Row }

pub type ScriptSize = Int where 0 <= it <= 1_000_000_000

pub data Fallback is Json, Row {
  name: Text,
  bytes: ScriptSize,
  provides: List<Text>,
  needs: List<Text>,
}

pub data Loaded {
  order: List<Size>,    // Positions in the list of fallbacks, in the order to load them.
  features: Set<Text>,  // All that works afterward, whether it's native or not.
}

// Whether the feature works in a browser that has `native`, once `order` has been loaded.
pub spec fn works(native: Set<Text>, fallbacks: [Fallback], order: [Size], feature: Text) -> Bool {
  native.has(feature)
    or any at in order { at < fallbacks.size and fallbacks[at].provides.has(feature) }
}

// Whether each fallback in `order` has all of its needs met by the time that it's loaded.
pub spec fn is_loadable(native: Set<Text>, fallbacks: [Fallback], order: [Size]) -> Bool {
  every step in 0..order.size {
    order[step] < fallbacks.size and every need in fallbacks[order[step]].needs {
      works(native, fallbacks, order[..step], need)
    }
  }
}

// Whether `order` can be loaded, and then every need works.
pub spec fn meets(needs: [Text], native: Set<Text>, fallbacks: [Fallback], order: [Size]) -> Bool {
  is_loadable(native, fallbacks, order)
    and every need in needs { works(native, fallbacks, order, need) }
}

// Whether there's no way to load fallbacks that makes the feature work.
pub spec fn is_out_of_reach(native: Set<Text>, fallbacks: [Fallback], feature: Text) -> Bool {
  every order: List<Size> {
    if is_loadable(native, fallbacks, order) { not works(native, fallbacks, order, feature) }
  }
}

// Whether the fallback can't provide any of these features without needing one of them first.
pub spec fn Fallback.is_held_back_by(self, features: [Text]) -> Bool {
  if any feature in @provides { features.has(feature) } {
    any need in @needs { features.has(need) }
  }
}

// Loads each fallback that can run and has something to add.
pub fn load(native: Set<Text>, fallbacks: [Fallback]) -> Loaded {
  claim is_loadable(native, fallbacks, result.order)
  claim every feature: Text {
    result.features.has(feature) == works(native, fallbacks, result.order, feature)
  }

  claim every feature: Text {
    result.features.has(feature) or is_out_of_reach(native, fallbacks, feature)
  } by {
    prove every order: List<Size> {
      if is_loadable(native, fallbacks, order) and works(native, fallbacks, order, feature) {
        result.features.has(feature)
      }
    } by {
      nothing_more_loads(native, fallbacks, result.features, order)
    }
  }

  var order = List<Size>(), features = copy native
  loop {
    invariant every feature: Text {
      features.has(feature) == works(native, fallbacks, order, feature)
    }

    loaded_before = order.size
    for at, fallback in fallbacks {
      // A fallback is only added once its needs are met.
      invariant is_loadable(native, fallbacks, order)

      invariant if order.size == loaded_before {
        every done in fallbacks[..at] { not done.would_add_to(features) }
      }

      if fallback.would_add_to(features) {
        order.push(at)
        features.extend(fallback.provides)
      }
    }

    if order.size == loaded_before { return Loaded { order, features } }
  }
}

// Leaves out of `order` each fallback that the needs can do without.
pub fn without_unused(
  needs: [Text],
  native: Set<Text>,
  fallbacks: [Fallback],
  order: [Size],
) -> List<Size> {
  proved require meets(needs, native, fallbacks, order)
  claim meets(needs, native, fallbacks, result)

  first_steps = first_steps_of(fallbacks, order)

  // Going backward, `wanted` is what has to work before the fallbacks that have been kept.
  var kept = List<Size>(), wanted = Set.of(needs)
  for step, at in reverse order {
    invariant meets(needs, wanted, fallbacks, kept)
    invariant every feature in wanted { works(native, fallbacks, order[..step], feature) }

    fallback = fallbacks[at]
    prove every need in fallback.needs { works(native, fallbacks, order[..step], need) }
    prove every feature in wanted {
      fallback.provides.has(feature) or works(native, fallbacks, order[..step], feature)
    }

    prove every feature in fallback.provides {
      first_steps.get(feature) == step or works(native, fallbacks, order[..step], feature)
    }

    if fallback.provides.any(
      feature => wanted.has(feature)
        and not native.has(feature)
        and first_steps.get(feature) == step
    ) {
      kept.insert(0, at)
      remove_all(edit wanted, fallback.provides)
      wanted.extend(fallback.needs)
    }
  }

  kept
}

fn remove_all(edit features: Set<Text>, removed: [Text]) {
  claim every feature: Text {
    features.has(feature) == ((old features).has(feature) and not removed.has(feature))
  }

  for feature in removed { features.swap_remove(feature) }
}

// For each feature that `order` provides, the first step that does.
fn first_steps_of(fallbacks: [Fallback], order: [Size]) -> Map<Text, Size> {
  claim every step, at in order {
    every feature in fallbacks[at].provides {
      result.get(feature) is some(first)
        and first <= step
        and fallbacks[order[first]].provides.has(feature)
    }
  }

  var first_steps = Map<Text, Size>()
  for step, at in order {
    for feature in fallbacks[at].provides {
      if not first_steps.has(feature) { first_steps[feature] = step }
    }
  }

  first_steps
}

fn Fallback.would_add_to(self, features: Set<Text>) -> Bool {
  @provides.any(feature => not features.has(feature)) and @needs.all(need => features.has(need))
}

// If no fallback can add to `features`, then no order of loading gets beyond them.
proof fn nothing_more_loads(
  native: Set<Text>,
  fallbacks: [Fallback],
  features: Set<Text>,
  order: [Size],
) {
  require every feature in native { features.has(feature) }
  require every fallback in fallbacks { not fallback.would_add_to(features) }
  claim if is_loadable(native, fallbacks, order) {
    every feature: Text {
      if works(native, fallbacks, order, feature) { features.has(feature) }
    }
  }

  if order.size > 0 {
    nothing_more_loads(native, fallbacks, features, order[..order.size - 1])
  }
}
