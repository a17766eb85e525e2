// Sorts fallbacks into families, such that what's shipped from one has no effect on what has to be
// shipped from another. Each is all or part of a family as README.md defines it.
part proofs/families

import graph { UnionFind }
import ./catalog { Providers, is_wanted }
import ./coverage { Coverage }
import ./fallback { Fallback }

pub data Family {
  positions: List<Size>,      // Where its fallbacks are among all of them.
  fallbacks: List<Fallback>,  // Those, with only the features that some version misses.
  needs: List<Text>,          // The needs that they provide.
}

// Every step of a search loads the waiting fallbacks again, and a chain of them may take many
// passes. So with more than this in a family, no search of it has to run to the end.
const most_waiting = 20

pub fn Family.has_many_waiting(self) -> Bool { @fallbacks.count(is_waiting) > most_waiting }

// Of a fallback that has only the features that some version misses. If one that's already loaded
// still provides any, it couldn't run from the start in that version.
fn is_waiting(trimmed: Fallback) -> Bool {
  trimmed.is_already_loaded and not trimmed.provides.is_empty()
}

// Whether the family is a part of these needs and fallbacks, and has every provider of the features
// that its own needs and fallbacks call for.
pub spec fn Family.stands_alone(self, needs: [Text], fallbacks: [Fallback]) -> Bool {
  (every need in @needs { needs.has(need) })
    and @positions.size == @fallbacks.size
    and (every member, at in @positions {
      at < fallbacks.size
        and @fallbacks[member].is_already_loaded == fallbacks[at].is_already_loaded
        and every need in @fallbacks[member].needs { fallbacks[at].needs.has(need) }
    })
    and every at, fallback in fallbacks {
      every feature in fallback.provides {
        if is_wanted(@needs, @fallbacks, feature) {
          any member, position in @positions {
            position == at and @fallbacks[member].provides.has(feature)
          }
        }
      }
    }
}

pub spec fn Family.has(self, at: Int) -> Bool {
  any position in @positions { position == at }
}

// `natives` has the features of each version to serve.
pub fn split(needs: [Text], natives: [Set<Text>], fallbacks: [Fallback]) -> List<Family> {
  claim every family in result { family.stands_alone(needs, fallbacks) }
  claim every at in 0..fallbacks.size {
    any family in result { family.has(at) }
  }

  missed = missed_features(needs, natives, fallbacks)
  trimmed = fallbacks.map(fallback => detached_if_idle(with_only(missed, fallback)))
  labels = labels_of(trimmed)
  found = Set.of(labels).keys().map(label => family_of(label, labels, needs, trimmed))
  prove every family in found { family.stands_alone(needs, fallbacks) } by {
    trimming_hides_no_provider(family, needs, fallbacks, trimmed, missed)
  }

  found
}

// A version misses a feature if it could have a use for it, and lacks it even with the fallbacks
// that are already loaded. No other gap may join two families, or a version that's degraded by one
// component could make the search for another's fallbacks too large.
fn missed_features(needs: [Text], natives: [Set<Text>], fallbacks: [Fallback]) -> Set<Text> {
  var coverage = Coverage(needs, natives, fallbacks)
  coverage.start_with_already_loaded()
  coverage.missed_features()
}

fn with_only(features: Set<Text>, fallback: Fallback) -> Fallback {
  claim is_trimmed(result, fallback, features)

  Fallback {
    name: fallback.name,
    bytes: fallback.bytes,
    provides: fallback.provides.filter(feature => features.has(feature)),
    needs: fallback.needs.filter(feature => features.has(feature)),
    is_already_loaded: fallback.is_already_loaded,
  }
}

// An already loaded fallback that isn't waiting has nothing left to add. Without its needs, it
// joins no family, where every step of a search would try it again.
fn detached_if_idle(take trimmed: Fallback) -> Fallback {
  if trimmed.is_already_loaded and not is_waiting(trimmed) { trimmed.needs.clear() }
  trimmed
}

// A number for each fallback, which it shares with the rest of its family.
fn labels_of(fallbacks: [Fallback]) -> List<Size> {
  claim are_labels_of(result, fallbacks)

  providers = catalog.providers_of(fallbacks)
  var related = UnionFind()
  for at, fallback in fallbacks {
    invariant every done in 0..at { is_joined_by_all(related, providers, done, fallbacks[done]) }

    features = fallback.provides + fallback.needs
    for next, feature in features {
      invariant every done in features[..next] { is_joined(related, providers, at, done) }

      if providers.get(feature) is some([first, ..]) { _ = related.union(at, first) }
    }
  }

  related.labels(fallbacks.size)
}

fn family_of(label: Size, labels: [Size], needs: [Text], fallbacks: [Fallback]) -> Family {
  proved require are_labels_of(labels, fallbacks)
  claim result.stands_alone(needs, fallbacks) and result.is_drawn_from(fallbacks)
  claim every at, other in labels { result.has(at) == (other == label) }

  positions = List.filled_by(labels.size, at => Size(at)).filter(at => labels[at] == label)
  members = positions.map(at => copy fallbacks[at])
  provided = Set.of(members.flat_map(member => copy member.provides))
  Family { positions, needs: needs.filter(need => provided.has(need)), fallbacks: members }
}
