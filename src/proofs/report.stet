// Why a report ships nothing that its audience could do without.
part of report

spec fn is_degraded(finding: Finding?) -> Bool {
  finding is some(Finding { verdict: :degraded, .. })
}

spec fn is_degraded_with(records: Catalog, needs: [Text], line: Line, native: Set<Text>) -> Bool {
  line.outcome == :degraded
    and records.release(line.browser, line.version) is some(release)
    and is_native_of(records, needs, release, native)
}

// The shortfall that makes a fallback essential to the search belongs to one of the lines.
proof fn nothing_is_spare(
  records: Catalog,
  needs: [Text],
  natives: [Set<Text>],
  chosen: [Fallback],
  shipment: Shipment,
  lines: [Line],
) {
  require are_needs_of(records, needs)
  require every native in natives {
    any line in lines { is_degraded_with(records, needs, line, native) }
  }

  require every fallback in chosen {
    records.fallbacks.has(fallback)
      and (fallback.is_already_loaded or choice.is_essential(fallback, chosen, needs, natives))
  }

  require choice.keeps_already_loaded(chosen, records.fallbacks)
  require every shipped in shipment.fallbacks { is_one_of(shipped, chosen) }
  claim if rules.have_distinct_names(records.fallbacks) {
    rules.has_none_to_spare(records, shipment, lines)
  }

  if rules.have_distinct_names(records.fallbacks) {
    prove every fallback in records.fallbacks {
      if rules.is_at_hand(shipment, fallback) { chosen.has(fallback) }
    }

    prove every fallback in chosen {
      every shortfall: Shortfall {
        if shortfall.affects(needs, natives)
            and (every other in chosen {
              other == fallback or other.is_held_back_by(shortfall.features)
            }) {
          rules.is_depended_on(records, shipment, lines, fallback.name)
        }
      }
    } by {
      a_line_has_the_shortfall(records, needs, natives, shipment, lines, fallback.name, shortfall)
    }
  }
}

spec fn holds_back_the_others(
  records: Catalog,
  shipment: Shipment,
  name: Text,
  features: [Text],
) -> Bool {
  every other in records.fallbacks {
    if other.name != name and rules.is_at_hand(shipment, other) { other.is_held_back_by(features) }
  }
}

proof fn a_line_has_the_shortfall(
  records: Catalog,
  needs: [Text],
  natives: [Set<Text>],
  shipment: Shipment,
  lines: [Line],
  name: Text,
  shortfall: Shortfall,
) {
  require are_needs_of(records, needs)
  require every native in natives {
    any line in lines { is_degraded_with(records, needs, line, native) }
  }

  claim if shortfall.affects(needs, natives)
      and holds_back_the_others(records, shipment, name, shortfall.features) {
    rules.is_depended_on(records, shipment, lines, name)
  }

  features = shortfall.features
  if shortfall.affects(needs, natives)
      and holds_back_the_others(records, shipment, name, features)
      and natives.first_where(set => features.all(feature => not set.has(feature))) is some(native)
      and lines.first_where(candidate => is_degraded_with(records, needs, candidate, native))
        is some(line)
      and records.release(line.browser, line.version) is some(release) {
    prove every order: List<Fallback> {
      if every fallback in order {
        fallback.name != name and rules.is_at_hand(shipment, fallback)
      } {
        not rules.serves(records, release, order)
      }
    } by {
      if rules.serves(records, release, order) { rules.shortfall_remains(release, order, features) }
    }
  }
}
