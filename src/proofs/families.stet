// Why no fallback outside a family provides anything that the family calls for.
part of families

// Whether two fallbacks have the same label whenever one provides what the other provides or needs.
spec fn are_labels_of(labels: [Size], fallbacks: [Fallback]) -> Bool {
  labels.size == fallbacks.size and every one, provider in fallbacks {
    every other, fallback in fallbacks {
      every feature in provider.provides {
        if fallback.provides.has(feature) or fallback.needs.has(feature) {
          labels[one] == labels[other]
        }
      }
    }
  }
}

// Whether the fallback at this position is in a set with the feature's first provider, if it has
// one.
spec fn is_joined(related: UnionFind, providers: Providers, at: Int, feature: Text) -> Bool {
  if providers.get(feature) is some([first, ..]) {
    related.smallest_in_set(at) == related.smallest_in_set(first)
  }
}

spec fn is_joined_by_all(
  related: UnionFind,
  providers: Providers,
  at: Int,
  fallback: Fallback,
) -> Bool {
  (every feature in fallback.provides { is_joined(related, providers, at, feature) })
    and every feature in fallback.needs { is_joined(related, providers, at, feature) }
}

spec fn is_trimmed(trimmed: Fallback, fallback: Fallback, features: Set<Text>) -> Bool {
  trimmed.is_already_loaded == fallback.is_already_loaded and every feature: Text {
    trimmed.provides.has(feature) == (fallback.provides.has(feature) and features.has(feature))
      and if trimmed.needs.has(feature) { fallback.needs.has(feature) and features.has(feature) }
  }
}

// Whether the family's fallbacks are the ones at its positions, and they provide each of its needs.
spec fn Family.is_drawn_from(self, fallbacks: [Fallback]) -> Bool {
  @positions.size == @fallbacks.size
    and (every member, at in @positions {
      at < fallbacks.size and @fallbacks[member] == fallbacks[at]
    })
    and every need in @needs {
      any fallback in @fallbacks { fallback.provides.has(need) }
    }
}

// The family only calls for features that were kept, so all of their providers still show.
proof fn trimming_hides_no_provider(
  family: Family,
  needs: [Text],
  fallbacks: [Fallback],
  trimmed: [Fallback],
  kept: Set<Text>,
) {
  require trimmed.size == fallbacks.size
    and every at, fallback in fallbacks { is_trimmed(trimmed[at], fallback, kept) }
  require family.stands_alone(needs, trimmed) and family.is_drawn_from(trimmed)
  claim family.stands_alone(needs, fallbacks)
}
