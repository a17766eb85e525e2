// Sorts fallbacks into families, such that what's shipped from one has no effect on what has to be
// shipped from another.
import graph { UnionFind }
import ./catalog
import ./loading { Fallback }

pub data Family {
  positions: List<Size>,      // Where its fallbacks are among all of them.
  fallbacks: List<Fallback>,  // Those, with only the features that some version lacks.
  needs: List<Text>,          // The needs that they provide.
}

// `natives` has the features of each version to serve.
pub fn split(needs: [Text], natives: [Set<Text>], fallbacks: [Fallback]) -> List<Family> {
  lacking = lacking_features(needs, natives, fallbacks)
  trimmed = fallbacks.map(fallback => with_only(lacking, fallback))
  labels = labels_of(trimmed)
  Set.of(labels).keys().map(label => family_of(label, labels, needs, trimmed))
}

fn lacking_features(needs: [Text], natives: [Set<Text>], fallbacks: [Fallback]) -> Set<Text> {
  in_play = catalog.features_in_play(needs, fallbacks)
  Set.of(in_play.filter(feature => natives.any(native => not native.has(feature))))
}

fn with_only(features: Set<Text>, fallback: Fallback) -> Fallback {
  Fallback {
    name: fallback.name,
    bytes: fallback.bytes,
    provides: fallback.provides.filter(feature => features.has(feature)),
    needs: fallback.needs.filter(feature => features.has(feature)),
  }
}

// A number for each fallback. It's the same for two if one provides what the other provides or
// needs.
fn labels_of(fallbacks: [Fallback]) -> List<Size> {
  providers = catalog.providers_of(fallbacks)
  var related = UnionFind()
  for at, fallback in fallbacks {
    for feature in fallback.provides + fallback.needs {
      if providers.get(feature) is some([first, ..]) { _ = related.union(at, first) }
    }
  }

  related.labels(fallbacks.size)
}

fn family_of(label: Size, labels: [Size], needs: [Text], fallbacks: [Fallback]) -> Family {
  positions = List.filled_by(labels.size, at => Size(at)).filter(at => labels[at] == label)
  members = positions.map(at => copy fallbacks[at])
  provided = Set.of(members.flat_map(member => copy member.provides))
  Family { positions, needs: needs.filter(need => provided.has(need)), fallbacks: members }
}
