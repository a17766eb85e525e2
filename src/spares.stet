// Keeps a line from loading what already loaded fallbacks make needless in its version. An order of
// loading only sees what came before each step, and one of those may come to run later on.
part of report

// For each finding, the positions of the chosen fallbacks that its version is to do without.
fn spares_of(findings: [Finding?], needs: [Text], chosen: [Fallback]) -> List<BitSet> {
  var spares = List.filled(findings.size, BitSet()), provided = Set<Text>()
  for fallback in chosen {
    if fallback.is_already_loaded { provided.extend(fallback.provides) }
  }

  var helped = List<Size>(), natives = List<Set<Text>>()
  for at, found in findings {
    if found is some(Finding { native, verdict: :degraded }) and not native.has_all(provided) {
      helped.push(at)
      natives.push(native)
    }
  }

  if helped.is_empty() { return spares }

  shipped = selections.to_decide(chosen)
  var coverage = Coverage(needs, natives, chosen)
  dropped = coverage.dropped_by(shipped.reversed()) else panic("there's no limit on the work")
  for position, versions in dropped {
    for version in versions.list() { spares[helped[version]].add(position) }
  }

  spares
}
