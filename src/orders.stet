// Tells a degraded version's page what to run, as a line's `load` and `run_order`. It takes three
// steps, which follow `orders_for` in this file:
// 1. `spares_of` finds the shipped fallbacks that the already loaded make needless in a version.
// 2. `working_order` loads the rest, and keeps those that the needs call for.
// 3. `with_already_loaded_early` moves the already loaded ones to the front, or as near as it can.
import bitset { BitSet }
import ./catalog { Catalog }
import ./coverage { Coverage }
import ./fallback { Fallback }
import ./loading { Loaded, is_loadable, meets, works }
import ./report { Group }
import ./rules
import ./selections
import ./verdict { Finding }

pub data Orders {
  load: List<Text>,        // The shipped fallbacks, in order.
  run_order: List<Text>?,  // Those and the already loaded, if those can't all run first.
}

// `chosen` has the fallbacks that are shipped or already loaded, and `spares` is the version's
// share of step 1. The search isn't proved to ship enough, so its answer is put through the loading
// rule.
pub fn orders_for(
  records: ProofOnly<Catalog>,
  group: ProofOnly<Group>,
  native: Set<Text>,
  needs: [Text],
  chosen: [Fallback],
  spares: BitSet,
) -> Orders {
  proved require rules.are_needs_of(records, needs)
  proved require every fallback in chosen { records.fallbacks.has(fallback) }
  proved require records.release(group.browser, group.version) is some(release)
    and rules.is_native_of(records, needs, release, native)
  claim records.release(group.browser, group.version) is some(release)
    and rules.is_right_load(records, release, result.load, result.run_order)
  claim every name in result.load {
    any fallback in chosen { fallback.name == name and not fallback.is_already_loaded }
  }

  working = working_order(needs, native, chosen, spares)
    else panic("the chosen fallbacks serve every version that can be served")
  order = with_already_loaded_early(needs, native, chosen, working)
  proof {
    if records.release(group.browser, group.version) is some(release) {
      loaded = order.map(at => chosen[at])
      rules.orders_agree(release, :certain, native, needs, chosen, order, loaded)
      prove rules.serves(records, release, loaded)
      names_agree(chosen, order, loaded)

      // This is why a line can do without a `run_order`.
      prove runs_already_loaded_late(chosen, order) or rules.has_already_loaded_first(loaded)
    }
  }

  load = order.filter(at => not chosen[at].is_already_loaded).map(at => copy chosen[at].name)
  if not runs_already_loaded_late(chosen, order) { return Orders { load, run_order: none } }
  Orders { load, run_order: order.map(at => copy chosen[at].name) }
}

// Leaving out what's already loaded gives the same names, by positions as by fallbacks.
proof fn names_agree(chosen: [Fallback], positions: [Size], order: [Fallback]) {
  require order.size == positions.size
  require every step, at in positions { at < chosen.size and order[step] == chosen[at] }
  claim positions.filter(at => not chosen[at].is_already_loaded).map(at => chosen[at].name)
    == rules.names_to_load(order)

  if order.size > 0 {
    names_agree(chosen, positions[..order.size - 1], order[..order.size - 1])
  }
}

// ## Step 1: what a version can spare

// For each finding, the positions of the chosen fallbacks that its version is to do without. Step 2
// would miss these, since it only sees what came before each fallback, and an already loaded one
// may come to run later on. It's done for the whole audience at once, as that's far quicker.
pub fn spares_of(findings: [Finding?], needs: [Text], chosen: [Fallback]) -> List<BitSet> {
  var spares = List.filled(findings.size, BitSet()), provided = Set<Text>()
  for fallback in chosen {
    if fallback.is_already_loaded { provided.extend(fallback.provides) }
  }

  var helped = List<Size>(), natives = List<Set<Text>>()
  for at, found in findings {
    if found is some(Finding { native, verdict: :degraded }) and not native.has_all(provided) {
      helped.push(at)
      natives.push(native)
    }
  }

  if helped.is_empty() { return spares }

  shipped = selections.to_decide(chosen)
  var coverage = Coverage(needs, natives, chosen)
  dropped = coverage.dropped_by(shipped.reversed()) else panic("there's no limit on the work")
  for position, versions in dropped {
    for version in versions.list() { spares[helped[version]].add(position) }
  }

  spares
}

// ## Step 2: an order that works

// An order to load the fallbacks in that meets every need, if there is one. It has none to spare,
// and none whose position is in `skipped`.
pub fn working_order(
  needs: [Text],
  native: Set<Text>,
  fallbacks: [Fallback],
  skipped: BitSet = BitSet(),
) -> List<Size>? {
  claim if result is some(order) { meets(needs, native, fallbacks, order) }
  claim if result is none and skipped.is_empty() { loading.needs_more(needs, native, fallbacks) }

  loaded = if skipped.is_empty() {
    loading.load(native, fallbacks)
  } else {
    loading.load_from(skipped.complement(fallbacks.size).list(), native, fallbacks)
  }

  if not needs.all(need => loaded.features.has(need)) { return none }
  without_unneeded(loaded, needs, proof_only(native), fallbacks)
}

// The order of loading, without each fallback that the needs can do without.
fn without_unneeded(
  loaded: Loaded,
  needs: [Text],
  native: ProofOnly<Set<Text>>,
  fallbacks: [Fallback],
) -> List<Size> {
  proved require meets(needs, native, fallbacks, loaded.order)
    and loaded.tells_what_was_added(native, fallbacks)
  claim meets(needs, native, fallbacks, result)

  // Going backward, `wanted` is what has to work before the fallbacks that have been kept.
  var kept = List<Size>(), wanted = Set.of(needs)
  for step, at in reverse loaded.order {
    invariant meets(needs, wanted, fallbacks, kept)
    invariant every feature in wanted { works(native, fallbacks, loaded.order[..step], feature) }

    fallback = fallbacks[at]
    prove every need in fallback.needs { works(native, fallbacks, loaded.order[..step], need) }
    prove every feature in wanted {
      fallback.provides.has(feature) or works(native, fallbacks, loaded.order[..step], feature)
    }

    if loaded.added[step].any(feature => wanted.has(feature)) {
      kept.insert(0, at)
      remove_all(edit wanted, fallback.provides)
      wanted.extend(fallback.needs)
    }
  }

  kept
}

fn remove_all(edit features: Set<Text>, removed: [Text]) {
  claim every feature: Text {
    features.has(feature) == ((old features).has(feature) and not removed.has(feature))
  }

  for feature in removed { features.swap_remove(feature) }
}

// ## Step 3: the already loaded fallbacks in their places

// Keeps the shipped fallbacks in their order, and puts the already loaded before them all if that
// works. If it doesn't, each of those that has something to add comes as soon as it can run.
fn with_already_loaded_early(
  needs: [Text],
  native: Set<Text>,
  fallbacks: [Fallback],
  order: [Size],
) -> List<Size> {
  proved require meets(needs, native, fallbacks, order)
  claim meets(needs, native, fallbacks, result)

  if not runs_already_loaded_late(fallbacks, order) { return copy order }

  // The already loaded are tried first, and one that has to wait is retried at once. So by a
  // shipped one's turn, the earlier shipped ones have run, and so has every already loaded one that
  // can. All that worked at its place in `order` works by then, so it never waits, and none
  // overtakes it.
  already_loaded = selections.positions_in(selections.shipping_nothing(fallbacks))
  shipped = order.filter(at => not fallbacks[at].is_already_loaded)
  early = loading.load_from(already_loaded + shipped, native, fallbacks, retry: :at_once)
  proof loading.nothing_more_loads(native, fallbacks, early.features, order)

  // The page may do without those that had to wait, and then needs no `run_order`.
  ready = early.order.find_where(at => not fallbacks[at].is_already_loaded) else return early.order
  shipped_last = early.order[..ready] + shipped
  if is_enough(needs, native, fallbacks, shipped_last) { shipped_last } else { early.order }
}

// Whether an already loaded fallback comes after one that's shipped.
fn runs_already_loaded_late(fallbacks: [Fallback], order: [Size]) -> Bool {
  for step in 1..order.size {
    if fallbacks[order[step]].is_already_loaded
        and not fallbacks[order[step - 1]].is_already_loaded {
      return true
    }
  }

  false
}

fn is_enough(needs: [Text], native: Set<Text>, fallbacks: [Fallback], order: [Size]) -> Bool {
  claim result == meets(needs, native, fallbacks, order)

  var added = Set<Text>()
  for step, at in order {
    invariant is_loadable(native, fallbacks, order[..step])
    invariant every feature: Text {
      (native.has(feature) or added.has(feature))
        == works(native, fallbacks, order[..step], feature)
    }

    if not fallbacks[at].needs.all(need => native.has(need) or added.has(need)) { return false }
    added.extend(fallbacks[at].provides)
  }

  needs.all(need => native.has(need) or added.has(need))
}
