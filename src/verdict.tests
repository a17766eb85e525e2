const fetch = Fallback { name: "fetch", bytes: 9, provides: ["fetch"], needs: ["promise"] }

// The verdict on a version, for components that need fetch and grid.
fn verdict(present: List<Text>, unrecorded: List<Text> = []) -> Verdict {
  abilities = Abilities { certain: Set.of(present), possible: Set.of(present + unrecorded) }
  judge(["fetch", "grid"], abilities, [fetch])
}

expect verdict(["fetch", "grid"]) == :fully_served
expect verdict(["promise", "grid"]) == :degraded
expect verdict(["grid"]) == :unsupported(["fetch"])
expect verdict([]) == :unsupported(["fetch", "grid"])

test "a gap in the records makes it unknown, even in a fallback's needs" {
  expect verdict(["fetch"], unrecorded: ["grid"]) == :unknown(["grid"])
  expect verdict(["grid"], unrecorded: ["promise"]) == :unknown(["fetch"])
}

test "a gap doesn't matter if a fallback covers it, or another need shuts the version out" {
  expect verdict(["promise", "grid"], unrecorded: ["fetch"]) == :degraded
  expect verdict([], unrecorded: ["fetch"]) == :unsupported(["grid"])
}
