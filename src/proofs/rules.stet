part of rules

// The code works on a set that has only the features in play, and on positions in a list of
// fallbacks. That puts the same needs out of reach as the records do.
pub proof fn sets_agree(
  release: Release,
  outlook: Outlook,
  native: Set<Text>,
  needs: [Text],
  fallbacks: List<Fallback>,
) {
  require every feature: Text {
    native.has(feature) == (is_in_play(needs, fallbacks, feature) and release.has(outlook, feature))
  }

  claim every need in needs {
    loading.is_out_of_reach(native, fallbacks, need)
      == not can_work(release, outlook, fallbacks, need)
  }

  prove every positions: List<Size> {
    every need in needs {
      if loading.is_loadable(native, fallbacks, positions)
          and loading.works(native, fallbacks, positions, need) {
        can_work(release, outlook, fallbacks, need)
      }
    }
  } by {
    if loading.is_loadable(native, fallbacks, positions) {
      orders_agree(
        release,
        outlook,
        native,
        needs,
        fallbacks,
        positions,
        positions.map(at => fallbacks[at]),
      )
    }
  }

  prove every order: List<Fallback> {
    every need in needs {
      if (every fallback in order { fallbacks.has(fallback) })
          and runs(release, outlook, order)
          and works(release, outlook, order, need) {
        not loading.is_out_of_reach(native, fallbacks, need)
      }
    }
  } by {
    if every fallback in order { fallbacks.has(fallback) } {
      orders_agree(
        release,
        outlook,
        native,
        needs,
        fallbacks,
        order.map(fallback => Size(fallbacks.find(fallback) else 0)),
        order,
      )
    }
  }
}

// An order of loading means the same as positions as it does as fallbacks.
pub proof fn orders_agree(
  release: Release,
  outlook: Outlook,
  native: Set<Text>,
  needs: [Text],
  fallbacks: [Fallback],
  positions: List<Size>,
  order: List<Fallback>,
) {
  require every feature: Text {
    if is_in_play(needs, fallbacks, feature) {
      native.has(feature) == release.has(outlook, feature)
    }
  }

  require order.size == positions.size
  require every step, at in positions { at < fallbacks.size and order[step] == fallbacks[at] }
  claim every fallback in order { fallbacks.has(fallback) }
  claim loading.is_loadable(native, fallbacks, positions) == runs(release, outlook, order)
  claim every need in needs {
    loading.works(native, fallbacks, positions, need) == works(release, outlook, order, need)
  }
}

proof fn same_needs_are_unmet(
  excerpt: Catalog,
  partial: Release,
  whole: Catalog,
  full: Release,
  needs: [Text],
  outlook: Outlook,
) {
  require are_needs_of(excerpt, needs) and are_needs_of(whole, needs)
  require catalog.are_enough(excerpt.fallbacks, whole.fallbacks, needs)
  require has_same_support(partial, full, needs, excerpt.fallbacks)
  claim every feature: Text {
    is_unmet(excerpt, partial, outlook, feature) == is_unmet(whole, full, outlook, feature)
  }

  kept = excerpt.fallbacks
  prove every order: List<Fallback> {
    if (every fallback in order { kept.has(fallback) }) and runs(partial, outlook, order) {
      every need in needs {
        if works(partial, outlook, order, need) { can_work(full, outlook, whole.fallbacks, need) }
      }
    }
  }

  prove every order: List<Fallback> {
    if (every fallback in order { whole.fallbacks.has(fallback) }) and runs(full, outlook, order) {
      every need in needs {
        if works(full, outlook, order, need) { can_work(partial, outlook, kept, need) }
      }
    }
  } by {
    runs_without_the_rest(full, outlook, needs, kept, whole.fallbacks, order)
    runs_alike(partial, full, outlook, needs, kept, only(kept, order))
  }
}

// Loading the kept fallbacks only depends on the features in play.
proof fn runs_alike(
  partial: Release,
  full: Release,
  outlook: Outlook,
  needs: [Text],
  kept: [Fallback],
  order: [Fallback],
) {
  require has_same_support(partial, full, needs, kept)
  require every fallback in order { kept.has(fallback) }
  claim runs(partial, outlook, order) == runs(full, outlook, order)
  claim every need in needs {
    works(partial, outlook, order, need) == works(full, outlook, order, need)
  }
}

spec fn only(kept: [Fallback], order: [Fallback]) -> [Fallback] {
  order.filter(fallback => kept.has(fallback))
}

// An order still runs, and meets the same needs, once the fallbacks that aren't kept are dropped.
proof fn runs_without_the_rest(
  release: Release,
  outlook: Outlook,
  needs: [Text],
  kept: [Fallback],
  fallbacks: [Fallback],
  order: [Fallback],
) {
  require catalog.are_enough(kept, fallbacks, needs)
  require every fallback in order { fallbacks.has(fallback) }
  require runs(release, outlook, order)
  claim runs(release, outlook, only(kept, order))
  claim every feature: Text {
    if is_wanted(needs, kept, feature) and works(release, outlook, order, feature) {
      works(release, outlook, only(kept, order), feature)
    }
  }

  if order.last() is some(last) {
    earlier = order[..order.size - 1]
    runs_without_the_rest(release, outlook, needs, kept, fallbacks, earlier)
  }
}

// Fallbacks that are all held back by features that a version lacks never provide one of them.
pub proof fn shortfall_remains(release: Release, order: [Fallback], features: [Text]) {
  require runs(release, :certain, order)
  require every fallback in order {
    fallback.is_held_back_by(features) and every need in fallback.needs {
      if features.has(need) { not release.has(:certain, need) }
    }
  }

  claim every fallback in order {
    every feature in fallback.provides { not features.has(feature) }
  }

  if order.size > 0 {
    shortfall_remains(release, order[..order.size - 1], features)
  }
}

spec fn shipped_in(order: [Fallback]) -> [Fallback] {
  order.filter(fallback => not fallback.is_already_loaded)
}

// If an order begins with some already loaded fallbacks, all that can run may stand in for those.
proof fn already_loaded_do_as_much(
  records: Catalog,
  release: Release,
  already_loaded: [Fallback],
  order: [Fallback],
) {
  require is_all_that_can_run(records, release, already_loaded)
  require every fallback in order { records.fallbacks.has(fallback) }
  require runs(release, :certain, order) and has_already_loaded_first(order)
  claim runs(release, :certain, already_loaded + shipped_in(order))
  claim every feature: Text {
    if works(release, :certain, order, feature) {
      works(release, :certain, already_loaded + shipped_in(order), feature)
    }
  }

  claim if order.last() is some(last) and last.is_already_loaded { shipped_in(order).size == 0 }

  if order.size > 0 {
    already_loaded_do_as_much(records, release, already_loaded, order[..order.size - 1])
  }
}
