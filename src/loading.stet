// What fallbacks add to a browser. A fallback runs only once its own needs are met, by the browser
// or by fallbacks that were loaded before it. So two that need each other never run.
import ./fallback { Fallback }

pub data Loaded {
  order: List<Size>,        // Positions in the list of fallbacks, in the order to load them.
  added: List<List<Text>>,  // For each step of that, the features that only work from then on.
  features: Set<Text>,      // All that works afterward, whether it's native or not.
}

// Whether the feature works in a browser that has `native`, once `order` has been loaded.
pub spec fn works(native: Set<Text>, fallbacks: [Fallback], order: [Size], feature: Text) -> Bool {
  native.has(feature)
    or any at in order { at < fallbacks.size and fallbacks[at].provides.has(feature) }
}

// Whether each fallback in `order` has all of its needs met by the time that it's loaded.
pub spec fn is_loadable(native: Set<Text>, fallbacks: [Fallback], order: [Size]) -> Bool {
  every step in 0..order.size {
    order[step] < fallbacks.size and every need in fallbacks[order[step]].needs {
      works(native, fallbacks, order[..step], need)
    }
  }
}

// Whether `order` can be loaded, and then every need works.
pub spec fn meets(needs: [Text], native: Set<Text>, fallbacks: [Fallback], order: [Size]) -> Bool {
  is_loadable(native, fallbacks, order)
    and every need in needs { works(native, fallbacks, order, need) }
}

// Whether there's no way to load fallbacks that makes the feature work.
pub spec fn is_out_of_reach(native: Set<Text>, fallbacks: [Fallback], feature: Text) -> Bool {
  every order: List<Size> {
    if is_loadable(native, fallbacks, order) { not works(native, fallbacks, order, feature) }
  }
}

pub spec fn needs_more(needs: [Text], native: Set<Text>, fallbacks: [Fallback]) -> Bool {
  any need in needs { is_out_of_reach(native, fallbacks, need) }
}

// Loads each fallback that can run and has something to add.
pub fn load(native: Set<Text>, fallbacks: [Fallback]) -> Loaded {
  claim is_loadable(native, fallbacks, result.order)
  claim every feature: Text {
    result.features.has(feature) == works(native, fallbacks, result.order, feature)
  }

  claim every feature: Text {
    result.features.has(feature) or is_out_of_reach(native, fallbacks, feature)
  } by {
    prove every order: List<Size> {
      if is_loadable(native, fallbacks, order) and works(native, fallbacks, order, feature) {
        result.features.has(feature)
      }
    } by {
      nothing_more_loads(native, fallbacks, result.features, order)
    }
  }

  claim result.tells_what_was_added(native, fallbacks)

  load_from(all_positions(fallbacks), native, fallbacks)
}

fn all_positions(fallbacks: [Fallback]) -> List<Size> {
  claim every at: Size { result.has(at) == (at < fallbacks.size) }

  List.filled_by(fallbacks.size, at => Size(at))
}

// When a fallback that had to wait is tried again, once the need that it waited for works.
pub type Retry = after_the_rest | at_once

// Does as `load` does, with just the fallbacks at these positions, which are tried in order.
pub fn load_from(
  positions: [Size],
  native: Set<Text>,
  fallbacks: [Fallback],
  retry: Retry = :after_the_rest,
) -> Loaded {
  claim is_loadable(native, fallbacks, result.order)
  claim every feature: Text {
    result.features.has(feature) == works(native, fallbacks, result.order, feature)
  }

  claim every at, fallback in fallbacks {
    if positions.has(at) { not fallback.would_add_to(result.features) }
  }

  claim result.tells_what_was_added(native, fallbacks)

  var order = List<Size>(), added = List<List<Text>>(), features = copy native
  var turns = Turns(positions, retry), needs_met = List.filled(fallbacks.size, Size(0))
  loop {
    // A fallback is only added once its needs are met.
    invariant is_loadable(native, fallbacks, order)
    invariant every feature: Text {
      features.has(feature) == works(native, fallbacks, order, feature)
    }

    invariant needs_met.size == fallbacks.size and every at, fallback in fallbacks {
      every met in 0..needs_met[at] {
        met < fallback.needs.size and features.has(fallback.needs[met])
      }
    }

    // No fallback that could still add something is forgotten.
    invariant every at, fallback in fallbacks {
      if positions.has(at) { turns.remembers(at, fallback, features) }
    }

    at = turns.next() else return Loaded { order, added, features }
    fallback = fallbacks[at]
    unchecked = fallback.needs[needs_met[at]..]
    if unchecked.find_where(need => not features.has(need)) is some(unmet) {
      turns.wait(at, unchecked[unmet])
      needs_met[at] += unmet
      continue
    }

    new = fallback.provides.filter(feature => not features.has(feature))
    if new.is_empty() { continue }

    turns.wake(new)
    order.push(at)
    features.extend(new)
    added.push(new)
  }
}

// The positions of the fallbacks to try. One that can't run yet waits for one of its needs, and
// isn't looked at until that works. So a long chain of them is quick in any order.
type Turns { due: Deque<Size>, waiting: Map<Text, List<Size>>, retry: Retry }

spec fn Turns.is_due(self, at: Int) -> Bool {
  any other in @due { other == at }
}

spec fn Turns.is_waiting(self, at: Int, feature: Text) -> Bool {
  @waiting.get(feature) is some(positions) and any other in positions { other == at }
}

spec fn Turns.remembers(self, at: Int, fallback: Fallback, features: Set<Text>) -> Bool {
  @is_due(at)
    or (every feature in fallback.provides { features.has(feature) })
    or any need in fallback.needs { not features.has(need) and @is_waiting(at, need) }
}

fn Turns.new(positions: [Size], retry: Retry) -> Turns {
  claim every at in positions { result.is_due(at) }

  Turns { due: Deque.of(positions), waiting: Map(), retry }
}

fn Turns.next(edit self) -> Size? {
  claim identical(@waiting, old @waiting)
  claim every at: Int {
    if (old self).is_due(at) { result is some(next) and (next == at or @is_due(at)) }
  }

  @due.pop_front()
}

fn Turns.wait(edit self, at: Size, feature: Text) {
  claim identical(@due, old @due) and @is_waiting(at, feature)
  claim every other: Int {
    every need: Text {
      if (old self).is_waiting(other, need) { @is_waiting(other, need) }
    }
  }

  @waiting.get_or_insert(feature, []).push(at)
}

spec fn Turns.has_woken(self, before: Turns, features: [Text]) -> Bool {
  every at: Int {
    (if before.is_due(at) { @is_due(at) }) and every feature: Text {
      if before.is_waiting(at, feature) {
        @is_due(at) or (@is_waiting(at, feature) and not features.has(feature))
      }
    }
  }
}

fn Turns.wake(edit self, features: [Text]) {
  claim @has_woken(old self, features)

  for feature in features { @make_due(@waiting.swap_remove(feature) else continue) }
}

fn Turns.make_due(edit self, positions: [Size]) {
  claim identical(@waiting, old @waiting)
  claim every at: Int {
    if (old self).is_due(at) { @is_due(at) }
  }

  claim every at in positions { @is_due(at) }

  if @retry == :at_once {
    for at in reverse positions { @due.push_front(at) }
  } else {
    for at in positions { @due.push_back(at) }
  }
}

// Whether each step of `added` has all that its fallback provides, apart from what worked before.
pub spec fn Loaded.tells_what_was_added(self, native: Set<Text>, fallbacks: [Fallback]) -> Bool {
  @added.size == @order.size and every step, at in @order {
    at < fallbacks.size and every feature in fallbacks[at].provides {
      @added[step].has(feature) or works(native, fallbacks, @order[..step], feature)
    }
  }
}

// If none of an order's fallbacks can add to `features`, then loading it doesn't get beyond them.
pub proof fn nothing_more_loads(
  native: Set<Text>,
  fallbacks: [Fallback],
  features: Set<Text>,
  order: [Size],
) {
  require every feature in native { features.has(feature) }
  require every at in order {
    at >= fallbacks.size or not fallbacks[at].would_add_to(features)
  }

  claim if is_loadable(native, fallbacks, order) {
    every feature: Text {
      if works(native, fallbacks, order, feature) { features.has(feature) }
    }
  }

  if order.size > 0 {
    nothing_more_loads(native, fallbacks, features, order[..order.size - 1])
  }
}
