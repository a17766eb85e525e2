import ./examples { Few, Sketches, fallbacks_of, names }

const fetch = Fallback { name: "fetch", bytes: 9, provides: ["fetch"], needs: ["promise"] }

// The verdict on a version, for components that need fetch and grid.
fn verdict(present: List<Text>, unrecorded: List<Text> = []) -> Verdict {
  abilities = Abilities { certain: Set.of(present), possible: Set.of(present + unrecorded) }
  judge(["fetch", "grid"], abilities, [fetch])
}

expect verdict(["fetch", "grid"]) == :fully_served
expect verdict(["promise", "grid"]) == :degraded
expect verdict(["grid"]) == :unsupported(["fetch"])
expect verdict([]) == :unsupported(["fetch", "grid"])

test "a gap in the records makes it unknown, even in a fallback's needs" {
  expect verdict(["fetch"], unrecorded: ["grid"]) == :unknown(["grid"])
  expect verdict(["grid"], unrecorded: ["promise"]) == :unknown(["fetch"])
}

test "a gap doesn't matter if a fallback covers it, or another need shuts the version out" {
  expect verdict(["promise", "grid"], unrecorded: ["fetch"]) == :degraded
  expect verdict([], unrecorded: ["fetch"]) == :unsupported(["grid"])
}

test "there's an order to load only if it meets every need" {
  native = Set.of(List<Text>.filled(1, "promise"))
  expect load_order(["fetch"], native, [fetch]) is some([0])
  expect load_order(["fetch", "grid"], native, [fetch]) is none
}

fn serves(order: [Size], needs: [Text], native: [Text], fallbacks: [Fallback]) -> Bool {
  var working = copy native
  for at in order {
    if not fallbacks[at].needs.all(need => working.has(need)) { return false }
    working.extend(fallbacks[at].provides)
  }

  needs.all(need => working.has(need))
}

test "no fallback can be left out of an order to load" (
  needs: Few,
  native: Few,
  sketches: Sketches,
) {
  fallbacks = fallbacks_of(sketches)
  order = load_order(names(needs), Set.of(names(native)), fallbacks) else return
  expect serves(order, names(needs), names(native), fallbacks)
  for step, _ in order {
    expect not serves(order[..step] + order[step + 1..], names(needs), names(native), fallbacks)
  }
}
