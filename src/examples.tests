// Small generated catalogs, with few enough features that their needs often overlap.
import random
import ./fallback { Fallback }

pub type Feature = a | b | c | d | e | f
pub type Few = List<Feature> where it.size <= 3

pub data Sketch { bytes: u8, provides: Few, needs: Few }
pub type Sketches = List<Sketch> where it.size <= 8

pub fn names(features: [Feature]) -> List<Text> { features.map(feature => copy feature.name) }

pub fn fallbacks_of(sketches: [Sketch]) -> List<Fallback> {
  List.filled_by(sketches.size, at => Fallback {
    name: "script-{at}",
    bytes: sketches[at].bytes,
    provides: names(sketches[at].provides),
    needs: names(sketches[at].needs),
  })
}

// The same fallbacks, for a site that already loads about a third of them.
pub fn with_already_loaded(fallbacks: [Fallback], seed: u32) -> List<Fallback> {
  var rng = random.new(seed)
  fallbacks.map(fallback => Fallback { ..fallback, is_already_loaded: rng.below(3) == 0 })
}
