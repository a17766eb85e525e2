// What the tests of several modules build their examples from.
import random
import ./fallback { Fallback, ScriptSize }
import ./support { Record, Status }
import ./version { Version }

pub fn version(text: Str) -> Version { Version.parse(text) else panic("not a version") }
pub fn record(text: Str, status: Status) -> Record { Record { version: version(text), status } }

pub fn script(
  name: Str,
  bytes: ScriptSize,
  provides: List<Text>,
  needs: List<Text> = [],
) -> Fallback {
  Fallback { name, bytes, provides, needs }
}

pub fn already_loaded(fallback: Fallback) -> Fallback {
  Fallback { ..fallback, is_already_loaded: true }
}

pub fn every_subset(fallbacks: [Fallback]) -> List<List<Fallback>> {
  var subsets: List<List<Fallback>> = [[]]
  for fallback in fallbacks { subsets += subsets.map(subset => subset + [copy fallback]) }
  subsets
}

// ## Small generated catalogs
// They have few enough features that their needs often overlap.

pub type Feature = a | b | c | d | e | f
pub type Few = List<Feature> where it.size <= 3

pub data Sketch { bytes: u8, provides: Few, needs: Few }
pub type Sketches = List<Sketch> where it.size <= 8

pub fn names(features: [Feature]) -> List<Text> { features.map(feature => copy feature.name) }

pub fn fallbacks_of(sketches: [Sketch]) -> List<Fallback> {
  List.filled_by(sketches.size, at => Fallback {
    name: "script-{at}",
    bytes: sketches[at].bytes,
    provides: names(sketches[at].provides),
    needs: names(sketches[at].needs),
  })
}

// The same fallbacks, for a site that already loads about a third of them.
pub fn with_already_loaded(fallbacks: [Fallback], seed: u32) -> List<Fallback> {
  var rng = random.new(seed)
  fallbacks.map(fallback => Fallback { ..fallback, is_already_loaded: rng.below(3) == 0 })
}
