import ./examples { Few, Sketches, fallbacks_of, names }

test "there's an order to load only if it meets every need" {
  fetch = Fallback { name: "fetch", bytes: 9, provides: ["fetch"], needs: ["promise"] }
  native = Set.of(List<Text>.filled(1, "promise"))
  expect working_order(["fetch"], native, [fetch]) is some([0])
  expect working_order(["fetch", "grid"], native, [fetch]) is none
}

fn serves(order: [Size], needs: [Text], native: [Text], fallbacks: [Fallback]) -> Bool {
  var working = copy native
  for at in order {
    if not fallbacks[at].needs.all(need => working.has(need)) { return false }
    working.extend(fallbacks[at].provides)
  }

  needs.all(need => working.has(need))
}

test "no fallback can be left out of an order to load" (
  needs: Few,
  native: Few,
  sketches: Sketches,
) {
  fallbacks = fallbacks_of(sketches)
  order = working_order(names(needs), Set.of(names(native)), fallbacks) else return
  expect serves(order, names(needs), names(native), fallbacks)
  for step, _ in order {
    expect not serves(order[..step] + order[step + 1..], names(needs), names(native), fallbacks)
  }
}
