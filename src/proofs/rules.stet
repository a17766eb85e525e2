part of rules

// The code works on a set that has only the features in play, and on positions in a list of
// fallbacks. That puts the same needs out of reach as the records do.
pub proof fn sets_agree(
  release: Release,
  outlook: Outlook,
  native: Set<Text>,
  needs: [Text],
  fallbacks: List<Fallback>,
) {
  require every feature: Text {
    native.has(feature) == (is_in_play(needs, fallbacks, feature) and release.has(outlook, feature))
  }

  claim every need in needs {
    loading.is_out_of_reach(native, fallbacks, need)
      == not can_work(release, outlook, fallbacks, need)
  }

  prove every positions: List<Size> {
    every need in needs {
      if loading.is_loadable(native, fallbacks, positions)
          and loading.works(native, fallbacks, positions, need) {
        can_work(release, outlook, fallbacks, need)
      }
    }
  } by {
    if loading.is_loadable(native, fallbacks, positions) {
      orders_agree(
        release,
        outlook,
        native,
        needs,
        fallbacks,
        positions,
        positions.map(at => fallbacks[at]),
      )
    }
  }

  prove every order: List<Fallback> {
    every need in needs {
      if (every fallback in order { fallbacks.has(fallback) })
          and runs(release, outlook, order)
          and works(release, outlook, order, need) {
        not loading.is_out_of_reach(native, fallbacks, need)
      }
    }
  } by {
    if every fallback in order { fallbacks.has(fallback) } {
      orders_agree(
        release,
        outlook,
        native,
        needs,
        fallbacks,
        order.map(fallback => Size(fallbacks.find(fallback) else 0)),
        order,
      )
    }
  }
}

// An order of loading means the same as positions as it does as fallbacks.
pub proof fn orders_agree(
  release: Release,
  outlook: Outlook,
  native: Set<Text>,
  needs: [Text],
  fallbacks: [Fallback],
  positions: List<Size>,
  order: List<Fallback>,
) {
  require every feature: Text {
    if is_in_play(needs, fallbacks, feature) {
      native.has(feature) == release.has(outlook, feature)
    }
  }

  require order.size == positions.size
  require every step, at in positions { at < fallbacks.size and order[step] == fallbacks[at] }
  claim every fallback in order { fallbacks.has(fallback) }
  claim loading.is_loadable(native, fallbacks, positions) == runs(release, outlook, order)
  claim every need in needs {
    loading.works(native, fallbacks, positions, need) == works(release, outlook, order, need)
  }

  prove every step in 0..order.size {
    every need in order[step].needs {
      loading.works(native, fallbacks, positions[..step], need)
        == works(release, outlook, order[..step], need)
    }
  }
}
